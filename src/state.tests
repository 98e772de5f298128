// These tests break each rule in `State.rules` on purpose. The routes never do, so nothing else
// would notice if a rule were weakened or removed.

// Returns the name or the message of the rule that this edit breaks, or "" if it breaks none.
fn broken_rule(
  before: State,
  user_id: Str,
  rank: Rank,
  make_edit: fn(edit State) fails catalog.Unrated,
) -> Text {
  var after = copy before, tx = saved_state.fake_tx(user_id, Moment.epoch(), role: rank.level)
  make_edit(edit after)
  saved_state.run_rules(before, after, edit tx)
  if tx.broken_rule is some(broken) { broken.text() } else { "" }
}

test "only an administrator changes the catalog" {
  rank = each(Rank.all)
  broken = broken_rule(State {}, "ann", rank, state => state.catalog.rate("a", 1))
  expect broken == if rank is :admin { "" } else { "only an administrator changes the catalog" }
}

test "the catalog has at most 20,000 actions" {
  var full = State {}
  for i in 0..20_000 { full.catalog.rate("a{i}", 1) }
  expect broken_rule(full, "root", :admin, state => state.catalog.rate("a0", 2)) == ""
  expect broken_rule(full, "root", :admin, state => state.catalog.rate("b", 2))
    == "The catalog is full."
}

test "the catalog has at most 5,000 roles, with 500,000 actions between them" {
  var full = State {}
  for i in 0..200 { full.catalog.rate("a{i}", 1) }
  (count, size) = each((5_000, 1), (2_500, 200))
  actions = Set.of(List.filled_by(size, i => "a{i}"))
  for i in 0..count { full.catalog.define("r{i}", actions, "v{i}") }

  expect broken_rule(full, "root", :admin, state => state.catalog.define("r0", Set.of(["a1"]), "v"))
    == ""
  expect broken_rule(
    full,
    "root",
    :admin,
    state => state.catalog.define("new", Set.of(["a1"]), "v"),
  ) == "The catalog is full."
  expect broken_rule(full, "ann", :security, state => state.catalog.retire("r0"))
    == "only an administrator changes the catalog"
}

test "a role's version never changes" {
  var before = State {}
  before.catalog.rate("a", 1)
  before.catalog.define("r", Set.of(["a"]), "v")
  expect broken_rule(before, "root", :admin, state => state.catalog = Catalog())
    == "a role's version never changes"
}
