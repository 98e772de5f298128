import ./samples { ratings, roles }

test "each tier ends at its limit" {
  expect tier_for(1) == :automatic and tier_for(20) == :automatic
  expect tier_for(21) == :manager and tier_for(100) == :manager
  expect tier_for(101) == :security and tier_for(20_000_000) == :security
}

test "roles are as risky as the distinct actions that they allow" {
  expect assess(ratings([1, 10, 100]), catalog.actions_allowed_by(roles("ab bc ab"))).risk == 111
  expect assess(ratings(), Set()).risk == 0
}
