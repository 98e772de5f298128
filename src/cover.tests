import ./samples { actions, names, roles }

test "a proposal is completed, and the actions that no role allows are named" {
  cover = settle(roles("ab cd"), actions("axcy"), roles("ab"))
  expect names(cover.roles) == "ab cd" and cover.uncovered == actions("xy")
}

test "spare roles are removed, even one that's there twice or that only became spare" {
  all_roles = roles("ab bc ac abcd z")
  expect names(settle(all_roles, actions("abc"), roles("ab bc ac z ab")).roles) == "ab bc"
  expect names(settle(all_roles, actions("ad"), roles("ab")).roles) == "abcd"
}

test "nothing is offered for nothing, or from an empty catalog" {
  expect settle(roles("a"), [], roles("a")) == Cover { roles: [], uncovered: [] }
  expect settle([], actions("a"), []) == Cover { roles: [], uncovered: actions("a") }
}
