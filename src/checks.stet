// Answers the company's systems, which ask here before they refuse an employee's action. That's how
// temporary roles take effect, and how the service knows which of them are being used.
import ./elevation { Elevation, Lease }
import ./record { all_are_only_used, all_wind_down }
import ./state { State }

// `until` is when the role drops away if it isn't used again.
pub data Permit { role: Text, until: Moment }

// If several roles allow the action, only the least risky counts as used, so the others can drop.
pub fn check(edit state: State, employee: Str, action: Str, now: Moment) -> Permit? {
  claim if result is not none { is_granted(old state, employee, action, now) }
  claim if result is none { all_wind_down((old state).elevations, state.elevations, now) }
  claim if result is not none {
    all_are_only_used((old state).elevations, state.elevations, now)
  }

  lease = least_risky_lease(state, employee, action, now) else {
    note_refusals(edit state, employee, ["{action}"], now)
    return none
  }

  var until = now
  for id in state.open_ids(employee) {
    invariant all_are_only_used((old state).elevations, state.elevations, now)

    var row = state.elevation(id)
    if row.use_role(lease.version, now) is some(deadline) {
      until = max(until, deadline)
      _ = row.note_need(action)  // A suggestion that's taken and used keeps being made.
      state.elevations.put(id, row)
    }
  }

  Permit { role: lease.role, until }
}

// Records that these refusals followed each of the employee's active elevations.
pub fn note_refusals(edit state: State, employee: Str, refused: [Text], now: Moment) {
  claim all_wind_down((old state).elevations, state.elevations, now)
  claim every id: Text {
    if (old state).elevations.row(id) is some(row) and row.employee != employee {
      state.elevations.row(id) == row
    }
  }

  for id in state.open_ids(employee) {
    invariant all_wind_down((old state).elevations, state.elevations, now)
    invariant every other: Text {
      if (old state).elevations.row(other) is some(saved) and saved.employee != employee {
        state.elevations.row(other) == saved
      }
    }

    var row = state.elevation(id).as_of(now), has_news = false
    if row.status() is not :active { continue }
    for action in refused {
      invariant row.ended is none and elevation.only_winds_down(state.elevation(id), row, now)

      if row.note_need(action) { has_news = true }
    }

    if has_news { state.elevations.put(id, row) }
  }
}

// Whether an approved elevation of this employee's allows the action, and hasn't run out in any
// way.
spec fn is_granted(state: State, employee: Str, action: Str, now: Moment) -> Bool {
  any id: Text {
    state.elevations.row(id) is some(row)
      and row.employee == employee
      and row.ended is none
      and row.approval is some(approval)
      and now < approval.ends_at
      and any lease in row.leases {
        lease.dropped is none
          and now < (lease.last_used_at else approval.at) + approval.idle_limit
          and state.catalog.version_allows(lease.version, action)
      }
  }
}

fn least_risky_lease(state: State, employee: Str, action: Str, now: Moment) -> Lease? {
  claim if result is not none { is_granted(state, employee, action, now) }

  var best: Lease? = none
  for id in state.open_ids(employee) {
    invariant if best is not none { is_granted(state, employee, action, now) }

    row = state.elevation(id)
    for lease in row.leases {
      invariant if best is not none { is_granted(state, employee, action, now) }

      if row.holds(lease, now) and state.catalog.actions_of(lease.version).has(action) {
        if not (best is some(other) and other.risk <= lease.risk) { best = lease }
      }
    }
  }

  best
}
