// These tests break each rule on purpose, apart from those that are only proved. The routes never
// do, so nothing else would notice if a rule were weakened or removed.
import server/members
import ./consent { Consent }
import ./elevation { Approval, Elevation, End, Lease }
import ./samples { change_by_member, roster }
import ./state { database }

// Returns the name or the message of the rule that this change breaks, or "" if it breaks none.
fn rule_broken_in(edit tx: Tx, before: State, after: State) -> Text {
  saved_state.run_rules(before, after, edit tx)
  if tx.broken_rule is some(broken) { broken.text() } else { "" }
}

// The same for an edit that this user makes.
fn broken_rule(
  before: State,
  user_id: Str,
  rank: Rank,
  make_edit: fn(edit State) fails catalog.Unrated | teams.AlreadyOwned,
) -> Text {
  var after = copy before, tx = saved_state.fake_tx(user_id, Moment.epoch(), role: rank.level)
  make_edit(edit after)
  rule_broken_in(edit tx, before, after)
}

test "only an administrator changes the catalog" {
  rank = each(Rank.all)
  broken = broken_rule(State {}, "ann", rank, state => state.catalog.rate("a", 1))
  expect broken == if rank is :admin { "" } else { "only an administrator changes the catalog" }
}

test "the catalog has at most 20,000 actions" {
  var full = State {}
  for i in 0..20_000 { full.catalog.rate("a{i}", 1) }
  expect broken_rule(full, "root", :admin, state => state.catalog.rate("a0", 2)) == ""
  expect broken_rule(full, "root", :admin, state => state.catalog.rate("b", 2))
    == "The catalog is full."
}

test "the catalog has at most 5,000 roles, with 500,000 actions between them" {
  var full = State {}
  for i in 0..200 { full.catalog.rate("a{i}", 1) }
  (count, size) = each((5_000, 1), (2_500, 200))
  actions = Set.of(List.filled_by(size, i => "a{i}"))
  for i in 0..count { full.catalog.define("r{i}", actions, "v{i}") }

  expect broken_rule(full, "root", :admin, state => state.catalog.define("r0", Set.of(["a1"]), "v"))
    == ""
  expect broken_rule(
    full,
    "root",
    :admin,
    state => state.catalog.define("new", Set.of(["a1"]), "v"),
  ) == "The catalog is full."
  expect broken_rule(full, "ann", :security, state => state.catalog.retire("r0"))
    == "only an administrator changes the catalog"
}

test "a role's version never changes" {
  var before = State {}
  before.catalog.rate("a", 1)
  before.catalog.define("r", Set.of(["a"]), "v")
  expect broken_rule(before, "root", :admin, state => state.catalog = Catalog())
    == "a role's version never changes"
}

const start = Moment.epoch()

// A request for one role, which has the same name as its only action.
fn request(employee: Str, role: Str) -> Elevation {
  leases: List<Lease> = [Lease { role, version: role, risk: 1 }]
  Elevation {
    employee,
    reason: "a test",
    refused: [role],
    extra: [],
    uncovered: [],
    leases,
    requested_at: start,
  }
}

// Ann is waiting for a role whose risk is 90, and there's another whose risk is 15.
fn with_request() -> State {
  var state = State {}
  for (name, risk) in [("big", 90), ("small", 15)] {
    state.catalog.rate(name, risk)
    state.catalog.define(name, Set.of([name]), name)
  }

  state.elevations.insert("1", request("ann", "big"))
  state
}

// The same, but the role that she's waiting for is payroll's. Olga owns that, and Pat is in it.
fn with_team() -> State {
  var state = with_request()
  state.teams.define("payroll", roster("olga", "pat"), Set.of(["big"]))
  state
}

fn approve(edit state: State, id: Str, by: Text?, tier: policy.Tier) {
  _ = state.elevations.update(id, row => { row.approval = Approval(by, tier, 1, start) })
}

test "an employee asks only for themselves" {
  broken = broken_rule(
    with_request(),
    "bo",
    :admin,
    state => state.elevations.insert("2", request("ann", "small")),
  )
  expect broken == "an employee asks only for themselves"
}

test "a new request is dated now, and hasn't been used or ended" {
  var row = request("ann", "small")
  expect broken_rule(with_request(), "ann", :employee, state => state.elevations.insert("2", row))
    == ""
  match each(0..4) {
    0 => row.requested_at = start - 1ms
    1 => row.ended = End { at: start, why: :withdrawn }
    2 => row.leases[0].last_used_at = start + 1h
    else => row.leases[0].dropped = End { at: start, why: :unused }
  }

  expect broken_rule(with_request(), "ann", :employee, state => state.elevations.insert("2", row))
    == "a new request is dated now, and hasn't been used or ended"
}

test "an employee can't change another's request" {
  var row = with_request().elevation("1")
  row.end(End { at: start, why: :withdrawn })
  rule = "an employee can't change another's request"
  (user_id, rank, broken) = each(
    ("ann", Rank.employee, ""),
    ("mia", Rank.manager, ""),
    ("olga", Rank.employee, ""),
    ("pat", Rank.employee, rule),
    ("bo", Rank.employee, rule),
    ("", Rank.employee, rule),
  )
  expect broken_rule(with_team(), user_id, rank, state => state.elevations.put("1", row)) == broken
}

// Returns the rule that's broken if this person saves an approval of Ann's request.
fn broken_by_grant(user_id: Str, rank: Rank, approval: Approval) -> Text {
  broken_rule(with_request(), user_id, rank, state => {
    _ = state.elevations.update("1", row => { row.approval = approval })
  })
}

test "a grant is made by someone else, whose rank allows it" {
  rule = "a grant is made by someone else, whose rank allows it"
  expect broken_by_grant("mia", :manager, Approval("mia", :manager, 1, start)) == ""
  expect broken_by_grant("mia", :manager, Approval("mia", :security, 1, start)) == rule
  expect broken_by_grant("mia", :manager, Approval("sam", :manager, 1, start)) == rule
  expect broken_by_grant("mia", :manager, Approval(none, :manager, 1, start)) == rule
  expect broken_by_grant("ann", :admin, Approval("ann", :manager, 1, start)) == rule
  expect broken_by_grant("gate", :gateway, Approval("gate", :manager, 1, start)) == rule
  expect broken_by_grant("bo", :employee, Approval("bo", :manager, 1, start))
    == "an employee can't change another's request"
}

test "a grant starts now, and has no more time than its approval allows" {
  var approval = Approval("sam", each(policy.Tier.manager, :security), 1, start)
  expect broken_by_grant("sam", :security, approval) == ""
  match each(0..3) {
    0 => approval.at += 1ms
    1 => approval.ends_at += 1ms
    else => approval.idle_limit += 1ms
  }

  expect broken_by_grant("sam", :security, approval)
    == "a grant starts now, and has no more time than its approval allows"
}

test "a grant has the approval that the combined risk needs" {
  rule = "a grant has the approval that the combined risk needs"
  expect broken_by_grant("mia", :manager, Approval("mia", :automatic, 1, start)) == rule
  expect broken_by_grant("ann", :employee, Approval(none, :automatic, 1, start)) == rule

  var before = with_request()
  before.elevations.insert("2", request("ann", "small"))
  expect broken_rule(before, "mia", :manager, state => approve(edit state, "2", "mia", :manager))
    == rule
  expect broken_rule(before, "mia", :manager, state => approve(edit state, "2", "mia", :security))
    == "a grant is made by someone else, whose rank allows it"
  expect broken_rule(before, "sam", :security, state => approve(edit state, "2", "sam", :security))
    == ""
}

// A manager approved Ann's request a while ago, so its role may go unused for an hour from then.
fn with_grant(ago: Duration) -> State {
  var state = with_request()
  _ = state.elevations.update("1", row => {
    row.approval = Approval("mia", :manager, 1, start - ago)
  })

  state
}

test "a grant within a day of a revocation isn't automatic" {
  (ago, broken) =
    each((24h - 1ms, "a grant has the approval that the combined risk needs"), (24h, ""))
  var before = with_request(), revoked = request("bo", "small")
  revoked.approval = Approval(none, :automatic, 15, start - 25h)
  revoked.end(End { at: start - ago, why: :revoked, by: "sam" })
  before.elevations.insert("2", revoked)
  again = Elevation { ..request("bo", "small"), approval: Approval(none, :automatic, 15, start) }
  expect broken_rule(before, "bo", :employee, state => state.elevations.insert("3", again))
    == broken
}

fn broken_by_use(before: State, rank: Rank, at: Moment) -> Text {
  broken_rule(before, "ann", rank, state => {
    _ = state.elevations.update("1", row => { row.leases[0].last_used_at = at })
  })
}

test "only a gateway keeps a role, by a use while it's held" {
  rule = "only a gateway keeps a role, by a use while it's held"
  rank = each(Rank.all)
  expect broken_by_use(with_grant(59m), rank, start) == if rank is :gateway { "" } else { rule }
  expect broken_by_use(with_grant(59m), :gateway, start + 1ms) == rule
  expect broken_by_use(with_grant(1h), :gateway, start) == rule
  expect broken_by_use(with_request(), :gateway, start) == rule
}

test "an ending isn't dated before the roles were lost" {
  (ago, lost_at) = each((30m, start), (3h, start - 2h))
  before = with_grant(ago)
  var row = before.elevation("1")
  row.end(End { at: lost_at, why: :released })
  expect broken_rule(before, "ann", :employee, state => state.elevations.put("1", row)) == ""

  early = End { at: lost_at - 1ms, why: :released }
  if each(true, false) { row.ended = early } else { row.leases[0].dropped = early }
  expect broken_rule(before, "ann", :employee, state => state.elevations.put("1", row))
    == "an ending isn't dated before the roles were lost"
}

test "what was asked for, approved or ended stays so" {
  var before = with_request()
  approve(edit before, "1", "mia", :manager)
  var row = before.elevation("1")
  end = End { at: start, why: :revoked }
  match each(0..13) {
    0 => row.leases[0].version = "small"
    1 => row.approval = Approval("mia", :manager, 1, start + 1h)
    2 => row.reason = "something else"
    3 => _ = before.elevations.update("1", saved => { saved.ended = end })
    4 => row.leases[0].role = "small"
    5 => row.leases[0].risk = 2
    6 => row.leases.push(row.leases[0])
    7 => row.refused = []
    8 => row.extra = ["small"]
    9 => row.uncovered = ["small"]
    10 => row.requested_at = start - 1h
    11 => row.employee = "root"
    else => _ = before.elevations.update("1", saved => { saved.leases[0].dropped = end })
  }

  rule = "what was asked for, approved or ended stays so"
  expect broken_rule(before, "root", :admin, state => state.elevations.put("1", row)) == rule
  expect broken_rule(before, "root", :admin, state => state.elevations.remove("1")) == rule
}

test "an administrator is still one after their own change" {
  var tx = change_by_member(:admin)
  expect rule_broken_in(edit tx, State {}, State {}) == ""
  if each(true, false) {
    members.disable(edit tx, tx.user_id, members.allowed_by_app(), database)
  } else {
    members.set_role(edit tx, tx.user_id, Rank.security.level, members.allowed_by_app(), database)
  }

  expect rule_broken_in(edit tx, State {}, State {})
    == "an administrator is still one after their own change"
}

test "nobody who's disabled or a gateway makes a request" {
  (rank, is_disabled) = (each(Rank.all), each(false, true))
  var tx = change_by_member(:employee), after = with_request()
  members.set_role(edit tx, tx.user_id, rank.level, members.allowed_by_app(), database)
  if is_disabled {
    members.disable(edit tx, tx.user_id, members.allowed_by_app(), database)
  }

  after.elevations.insert("2", request(tx.user_id, "small"))
  rule = "nobody who's disabled or a gateway makes a request"
  expect rule_broken_in(edit tx, with_request(), after)
    == if rank is :gateway or is_disabled { rule } else { "" }
}

test "someone who's made a gateway has no open elevation" {
  rank = each(Rank.all)
  var tx = change_by_member(:employee), state = with_request()
  state.elevations.insert("2", request(tx.user_id, "small"))
  members.set_role(edit tx, tx.user_id, rank.level, members.allowed_by_app(), database)
  expect rule_broken_in(edit tx, state, state)
    == if rank is :gateway { "someone who's made a gateway has no open elevation" } else { "" }
}

test "an employee's open elevations don't grow past their limit" {
  rule = "an employee's open elevations don't grow past their limit"
  (is_need, before) = (each(false, true), with_request())
  for (count, broken) in [(1_490, ""), (1_501, rule)] {
    var row = request("ann", "small")
    padding = List.filled(Size(count), "x".repeat(200))
    if is_need { row.needed_later = padding } else { row.extra = padding }
    expect broken_rule(before, "ann", :employee, state => state.elevations.insert("2", row))
      == broken

    // Someone who's already over it can still be approved.
    var saved = copy before
    saved.elevations.insert("2", row)
    expect broken_rule(saved, "sam", :security, state => approve(edit state, "2", "sam", :security))
      == ""
  }
}

test "only an administrator changes a team" {
  rank = each(Rank.all)
  (listed, actions) = each(("", Set<Text>.of(["big"])), ("pat", Set<Text>()))
  broken = broken_rule(with_team(), "olga", rank, state => {
    state.teams.define("payroll", roster("olga", listed), actions)
  })

  expect broken == if rank is :admin { "" } else { "only an administrator changes a team" }
}

fn broken_by_consent(before: State, user_id: Str, rank: Rank, id: Str, given: Consent) -> Text {
  broken_rule(before, user_id, rank, state => state.consents.put((id, "payroll"), given))
}

test "an owner consents to a pending request, for good" {
  rule = "an owner consents to a pending request, for good"
  (rank, given) = (each(Rank.all), Consent { by: "olga", at: start })
  expect broken_by_consent(with_team(), "olga", rank, "1", given)
    == if rank is :gateway { rule } else { "" }
  expect broken_by_consent(with_team(), "pat", rank, "1", Consent { ..given, by: "pat" }) == rule
  expect broken_by_consent(with_team(), "olga", rank, "1", Consent { ..given, by: "pat" }) == rule
  expect broken_by_consent(with_team(), "olga", rank, "2", given) == rule
  earlier = Consent { ..given, at: start - 1ms }
  expect broken_by_consent(with_team(), "olga", rank, "1", earlier) == rule

  var active = with_team(), consented = with_team()
  approve(edit active, "1", "mia", :manager)
  expect broken_by_consent(active, "olga", rank, "1", given) == rule
  consented.consents.put(("1", "payroll"), earlier)
  expect broken_by_consent(consented, "olga", rank, "1", given) == rule
  expect broken_rule(consented, "olga", rank, state => state.consents.remove(("1", "payroll")))
    == rule
}
