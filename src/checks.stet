// Answers the company's systems, which ask here before they refuse an employee's action. That's how
// temporary roles take effect, and how the service knows which of them are being used.
import ./elevation { Elevation, Lease }
import ./headroom { room_for_needs }
import ./policy { longest_grant, longest_idle }
import ./record { all_are_only_used, all_wind_down, has_allowed_times }
import ./state { State }

// `until` is when the role drops away if it isn't used again.
pub data Permit { role: Text, until: Moment }

// Saving an elevation writes all of it while other writers wait, and an employee may have a hundred
// large ones. So a use or a refusal is saved on only this many.
const max_saved_per_use = 3
const max_saved_per_refusal = 10

// If several roles allow the action, only the least risky counts as used, so the others can drop.
pub fn check(edit state: State, employee: Str, action: Str, now: Moment) -> Permit? {
  claim (result is not none) == is_granted(old state, employee, action, now)
  claim if result is some(permit) and has_allowed_times((old state).elevations) {
    may_keep_until(permit.until, old state, employee, action, now)
  }

  claim if result is not none { keeps_only_roles_for(old state, state, employee, action) }
  claim if result is none { all_wind_down((old state).elevations, state.elevations, now) }
  claim if result is not none {
    all_are_only_used((old state).elevations, state.elevations, now)
  }

  lease = least_risky_lease(state, employee, action, now) else {
    note_refusals(edit state, employee, ["{action}"], now)
    return none
  }

  holders = last_to_end(state, employee, max_saved_per_use, row => {
    row.leases.any(held => held.version == lease.version and row.holds(held, now))
  })

  var until = now, room = room_for_needs(state, employee)
  for id in holders {
    invariant all_are_only_used((old state).elevations, state.elevations, now)
    invariant if has_allowed_times((old state).elevations) {
      may_keep_until(until, old state, employee, action, now)
    }

    var row = state.elevation(id)
    if row.use_role(lease.version, now) is some(deadline) {
      until = max(until, deadline)
      _ = row.note_need(action, edit room)  // A suggestion that's taken and used keeps being made.
      state.elevations.put(id, row)
    }
  }

  Permit { role: lease.role, until }
}

// Records that these refusals followed the employee's active elevations.
pub fn note_refusals(edit state: State, employee: Str, refused: [Text], now: Moment) {
  claim all_wind_down((old state).elevations, state.elevations, now)
  claim every id: Text {
    if (old state).elevations.row(id) is some(row) and row.employee != employee {
      state.elevations.row(id) == row
    }
  }

  active = last_to_end(state, employee, max_saved_per_refusal, row => {
    row.leases.any(lease => row.holds(lease, now))
  })

  var room = room_for_needs(state, employee)
  for id in active {
    var row = state.elevation(id).as_of(now), has_news = false
    if row.status() is not :active { continue }
    for action in refused {
      if row.note_need(action, edit room) { has_news = true }
    }

    if has_news { state.elevations.put(id, row) }
  }
}

// Of the employee's granted elevations that pass the test, returns the ids of those that end last.
fn last_to_end(
  state: State,
  employee: Str,
  count: Size,
  passes: fn(Elevation) -> Bool,
) -> List<Text> {
  claim every id in result { state.elevations.row(id)?.employee == employee }

  var found = List<(Moment, Text)>()
  for id in state.open_ids(employee) {
    invariant every one in found { state.elevations.row(one.1)?.employee == employee }

    row = state.elevation(id)
    if row.approval is some(approval) and passes(row) { found.push((approval.ends_at, id)) }
  }

  found.sorted().last_items(count).map(((_, id)) => id)
}

// Whether an approved elevation of this employee's allows the action, and hasn't run out in any
// way.
spec fn is_granted(state: State, employee: Str, action: Str, now: Moment) -> Bool {
  any id: Text {
    state.elevations.row(id) is some(row)
      and row.employee == employee
      and row.ended is none
      and row.approval is some(approval)
      and now < approval.ends_at
      and any lease in row.leases {
        lease.dropped is none
          and now < (lease.last_used_at else approval.at) + approval.idle_limit
          and state.catalog.version_allows(lease.version, action)
      }
  }
}

// Whether a gateway can allow the action from now until then, and give nobody more time than their
// approver could. This goes by who approved and when, and not by the saved limits.
spec fn may_keep_until(
  until: Moment,
  state: State,
  employee: Str,
  action: Str,
  now: Moment,
) -> Bool {
  any id: Text {
    state.elevations.row(id) is some(row)
      and row.employee == employee
      and row.ended is none
      and row.approval is some(approval)
      and now <= until <= approval.at + longest_grant(approval.tier)
      and until <= now + longest_idle(approval.tier)
      and any lease in row.leases {
        lease.dropped is none
          and now < (lease.last_used_at else approval.at) + longest_idle(approval.tier)
          and state.catalog.version_allows(lease.version, action)
      }
  }
}

// Whether each role that has been changed is this employee's, and allows the action.
spec fn keeps_only_roles_for(before: State, after: State, employee: Str, action: Str) -> Bool {
  every id: Text {
    if before.elevations.row(id) is some(earlier) and after.elevations.row(id) is some(later) {
      every at in 0..min(earlier.leases.size, later.leases.size) {
        later.leases[at] == earlier.leases[at]
          or (earlier.employee == employee
            and before.catalog.version_allows(earlier.leases[at].version, action))
      }
    }
  }
}

spec fn grants(state: State, row: Elevation, lease: Lease, action: Str, now: Moment) -> Bool {
  row.holds(lease, now) and state.catalog.version_allows(lease.version, action)
}

fn least_risky_lease(state: State, employee: Str, action: Str, now: Moment) -> Lease? {
  claim (result is not none) == is_granted(state, employee, action, now)
  claim if result is some(found) { state.catalog.version_allows(found.version, action) }

  var best: Lease? = none
  ids = state.open_ids(employee)
  for done, id in ids {
    invariant if best is some(found) {
      is_granted(state, employee, action, now)
        and state.catalog.version_allows(found.version, action)
    }

    invariant if best is none {
      every earlier in ids[..done] {
        state.elevations.row(earlier) is some(seen)
          and every one in seen.leases { not grants(state, seen, one, action, now) }
      }
    }

    row = state.elevation(id)
    spec had_none = best is none
    for at, lease in row.leases {
      invariant if best is some(found) {
        is_granted(state, employee, action, now)
          and state.catalog.version_allows(found.version, action)
      }

      invariant if best is none {
        had_none and every one in row.leases[..at] { not grants(state, row, one, action, now) }
      }

      if row.holds(lease, now) and state.catalog.actions_of(lease.version).has(action) {
        if not (best is some(other) and other.risk <= lease.risk) { best = lease }
      }
    }
  }

  best
}
