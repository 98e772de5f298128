// Answers the company's systems, which ask here before they refuse an employee's action. That's how
// temporary roles take effect, and how the service knows which of them are being used.
import ./elevation { Elevation, Lease }
import ./state { State }

// `until` is when the role drops away if it isn't used again.
pub data Permit { role: Text, until: Moment }

// If several roles allow the action, only the least risky counts as used, so the others can drop.
pub fn check(edit state: State, employee: Str, action: Str, now: Moment) -> Permit? {
  lease = try least_risky_lease(state, employee, action, now)
  var until = now
  for id in state.open_ids(employee) {
    var row = state.elevation(id)
    if row.use_role(lease.version, now) is some(deadline) {
      until = max(until, deadline)
      state.elevations.put(id, row)
    }
  }

  Permit { role: lease.role, until }
}

fn least_risky_lease(state: State, employee: Str, action: Str, now: Moment) -> Lease? {
  var best: Lease? = none
  for id in state.open_ids(employee) {
    row = state.elevation(id)
    for lease in row.leases {
      if row.holds(lease, now) and state.catalog.actions_of(lease.version).has(action) {
        if not (best is some(other) and other.risk <= lease.risk) { best = lease }
      }
    }
  }

  best
}
