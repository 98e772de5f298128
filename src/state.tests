// These tests break each rule in `State.rules` on purpose. The routes never do, so nothing else
// would notice if a rule were weakened or removed.

// Returns the name or the message of the rule that this edit breaks, or "" if it breaks none.
fn broken_rule(before: State, user_id: Str, rank: Rank, make_edit: fn(edit State)) -> Text {
  var after = copy before, tx = saved_state.fake_tx(user_id, Moment.epoch(), role: rank.level)
  make_edit(edit after)
  saved_state.run_rules(before, after, edit tx)
  if tx.broken_rule is some(broken) { broken.text() } else { "" }
}

test "only an administrator changes the catalog" {
  rank = each(Rank.all)
  broken = broken_rule(State {}, "ann", rank, state => state.catalog.rate("a", 1))
  expect broken == if rank is :admin { "" } else { "only an administrator changes the catalog" }
}

test "the catalog has at most 20,000 actions" {
  var full = State {}
  for i in 0..20_000 { full.catalog.rate("a{i}", 1) }
  expect broken_rule(full, "root", :admin, state => state.catalog.rate("a0", 2)) == ""
  expect broken_rule(full, "root", :admin, state => state.catalog.rate("b", 2))
    == "The catalog is full."
}
