// These tests break each rule in `State.rules` on purpose. The routes never do, so nothing else
// would notice if a rule were weakened or removed.
import ./elevation { Approval, End, Lease }

// Returns the name or the message of the rule that this edit breaks, or "" if it breaks none.
fn broken_rule(
  before: State,
  user_id: Str,
  rank: Rank,
  make_edit: fn(edit State) fails catalog.Unrated,
) -> Text {
  var after = copy before, tx = saved_state.fake_tx(user_id, Moment.epoch(), role: rank.level)
  make_edit(edit after)
  saved_state.run_rules(before, after, edit tx)
  if tx.broken_rule is some(broken) { broken.text() } else { "" }
}

test "only an administrator changes the catalog" {
  rank = each(Rank.all)
  broken = broken_rule(State {}, "ann", rank, state => state.catalog.rate("a", 1))
  expect broken == if rank is :admin { "" } else { "only an administrator changes the catalog" }
}

test "the catalog has at most 20,000 actions" {
  var full = State {}
  for i in 0..20_000 { full.catalog.rate("a{i}", 1) }
  expect broken_rule(full, "root", :admin, state => state.catalog.rate("a0", 2)) == ""
  expect broken_rule(full, "root", :admin, state => state.catalog.rate("b", 2))
    == "The catalog is full."
}

test "the catalog has at most 5,000 roles, with 500,000 actions between them" {
  var full = State {}
  for i in 0..200 { full.catalog.rate("a{i}", 1) }
  (count, size) = each((5_000, 1), (2_500, 200))
  actions = Set.of(List.filled_by(size, i => "a{i}"))
  for i in 0..count { full.catalog.define("r{i}", actions, "v{i}") }

  expect broken_rule(full, "root", :admin, state => state.catalog.define("r0", Set.of(["a1"]), "v"))
    == ""
  expect broken_rule(
    full,
    "root",
    :admin,
    state => state.catalog.define("new", Set.of(["a1"]), "v"),
  ) == "The catalog is full."
  expect broken_rule(full, "ann", :security, state => state.catalog.retire("r0"))
    == "only an administrator changes the catalog"
}

test "a role's version never changes" {
  var before = State {}
  before.catalog.rate("a", 1)
  before.catalog.define("r", Set.of(["a"]), "v")
  expect broken_rule(before, "root", :admin, state => state.catalog = Catalog())
    == "a role's version never changes"
}

const start = Moment.epoch()

// A request for one role, which has the same name as its only action.
fn request(employee: Str, role: Str) -> Elevation {
  leases: List<Lease> = [Lease { role, version: role, risk: 1 }]
  Elevation {
    employee,
    reason: "a test",
    refused: [role],
    extra: [],
    uncovered: [],
    leases,
    requested_at: start,
  }
}

// Ann is waiting for a role whose risk is 90, and there's another whose risk is 15.
fn with_request() -> State {
  var state = State {}
  for (name, risk) in [("big", 90), ("small", 15)] {
    state.catalog.rate(name, risk)
    state.catalog.define(name, Set.of([name]), name)
  }

  state.elevations.insert("1", request("ann", "big"))
  state
}

fn approve(edit state: State, id: Str, by: Text?, tier: policy.Tier) {
  _ = state.elevations.update(id, row => { row.approval = Approval(by, tier, 1, start) })
}

test "an employee asks only for themselves" {
  broken = broken_rule(
    with_request(),
    "bo",
    :admin,
    state => state.elevations.insert("2", request("ann", "small")),
  )
  expect broken == "an employee asks only for themselves"
}

test "a grant has the approval that the combined risk needs" {
  rule = "a grant has the approval that the combined risk needs"
  var before = with_request()
  expect broken_rule(before, "mia", :manager, state => approve(edit state, "1", "mia", :manager))
    == ""
  expect broken_rule(before, "mia", :manager, state => approve(edit state, "1", "mia", :automatic))
    == rule
  expect broken_rule(before, "mia", :manager, state => approve(edit state, "1", "sam", :manager))
    == rule
  expect broken_rule(before, "mia", :manager, state => approve(edit state, "1", none, :manager))
    == rule
  expect broken_rule(before, "ann", :admin, state => approve(edit state, "1", "ann", :manager))
    == rule
  expect broken_rule(before, "bo", :employee, state => approve(edit state, "1", "bo", :manager))
    == rule

  before.elevations.insert("2", request("ann", "small"))
  expect broken_rule(before, "mia", :manager, state => approve(edit state, "2", "mia", :security))
    == rule
  expect broken_rule(before, "sam", :security, state => approve(edit state, "2", "sam", :security))
    == ""
}

test "what was asked for, approved or ended stays so" {
  var before = with_request()
  approve(edit before, "1", "mia", :manager)
  var row = before.elevation("1")
  end = End { at: start, why: :revoked }
  match each(0..5) {
    0 => row.leases[0].version = "small"
    1 => row.approval = Approval("mia", :manager, 1, start + 1h)
    2 => row.reason = "something else"
    3 => _ = before.elevations.update("1", saved => { saved.ended = end })
    else => _ = before.elevations.update("1", saved => { saved.leases[0].dropped = end })
  }

  rule = "what was asked for, approved or ended stays so"
  expect broken_rule(before, "root", :admin, state => state.elevations.put("1", row)) == rule
  expect broken_rule(before, "root", :admin, state => state.elevations.remove("1")) == rule
}
