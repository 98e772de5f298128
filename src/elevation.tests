const start = Moment.epoch()

fn pending(role_names: [Str]) -> Elevation {
  Elevation {
    employee: "ann",
    reason: "a test",
    refused: ["a"],
    extra: [],
    uncovered: [],
    leases: role_names.map(role => Lease { role, version: role, risk: 1 }),
    requested_at: start,
  }
}

// It lasts for 4 hours, and a role may go unused for 1.
fn granted(role_names: [Str]) -> Elevation {
  Elevation { ..pending(role_names), approval: Approval("mia", :manager, 50, start) }
}

test "a request that nobody decides lapses after a day, and then no longer counts" {
  var waiting = pending(["r"])
  waiting.catch_up(start + 24h - 1ms)
  expect waiting.status() == :pending and waiting.counts_until() == start + 24h

  waiting.catch_up(start + 24h)
  expect waiting.ended == End { at: start + 24h, why: :lapsed }
  expect waiting.counts_until() is none and waiting.due() is none
}

test "an unused role drops away early, and a used one at the end" {
  var held = granted(["idle", "busy"])
  held.leases[1].last_used_at = start + 210m
  held.catch_up(start + 1h)
  expect held.leases.map(lease => lease.dropped) == [End { at: start + 1h, why: :unused }, none]
  expect held.status() == :active and held.due() == start + 4h

  held.catch_up(start + 100h)
  expect held.ended == End { at: start + 4h, why: :expired }
  expect held.counts_until() == start + 28h
}

test "an elevation ends with its last role, however late that's noticed" {
  var held = granted(["first", "last"])
  held.leases[1].last_used_at = start + 30m
  held.catch_up(start + each(90m, 1_000h))
  expect held.ended == End { at: start + 90m, why: :unused }
}

test "a role can't be used before it's approved, or from its deadline on" {
  var waiting = pending(["r"]), held = granted(["r"])
  expect waiting.use_role("r", start) is none
  expect held.use_role("other", start) is none and held.use_role("r", start + 1h) is none
  expect held.use_role("r", start + 1h - 1ms) == start + 2h - 1ms
}

test "an elevation records its first 500 needs, once each, and not what it began with" {
  var held = granted(["r"]), room = 600_000
  expect not held.note_need("a", edit room)
  for i in 0..500 {
    expect held.note_need("need{i}", edit room) and not held.note_need("need{i}", edit room)
  }

  expect not held.note_need("one-too-many", edit room)
  expect held.needed_later == List.filled_by(500, i => "need{i}")
}

test "an elevation whose last role is taken ends that way, even if another has just dropped" {
  var held = granted(each(["idle", "busy"], ["busy", "idle"]))
  expect held.use_role("busy", start + 30m) is not none
  held.catch_up(start + 1h)
  revoked = End { at: start + 1h, why: :revoked, by: "sam" }
  held.drop_roles(["busy"], revoked)
  expect held.ended == revoked
}
