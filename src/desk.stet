// What the help desk does with elevations. Each of these is one change to the State.
import error
import ./catalog { Role, risk_of }
import ./cover { Cover }
import ./elevation { Approval, Elevation, Lease }
import ./policy
import ./state { State }

const max_requests_per_day = 100

pub data Wish { employee: Text, reason: Text, refused: List<Text>, extra: List<Text> }

// Saves a request for the roles in `found`, and grants it at once if nobody has to approve it.
pub fn submit(edit state: State, id: Str, wish: Wish, found: Cover, now: Moment) {
  if found.roles.is_empty() {
    fail error.new(422, "no role allows any of these actions", code: "no_role")
  }

  if not found.roles.all(role => state.catalog.is_current(role)) {
    fail error.conflict("the catalog has just changed, so try again", code: "catalog_changed")
  }

  if state.requests_since(wish.employee, now - 24h) >= max_requests_per_day {
    fail error.new(429, "you've made too many requests today", code: "too_many")
  }

  needed = state.assess(wish.employee, found.roles, now)
  state.elevations.insert(id, Elevation {
    employee: wish.employee,
    reason: wish.reason,
    refused: wish.refused,
    extra: wish.extra,
    uncovered: found.uncovered,
    leases: found.roles.map(role => lease_for(state, role)),
    requested_at: now,
    approval: if needed.tier is :automatic {
      Approval(none, :automatic, needed.risk, now)
    } else {
      none
    },
  })
}

fn lease_for(state: State, role: Role) -> Lease {
  Lease {
    role: role.name,
    version: role.version,
    risk: risk_of(state.catalog.ratings, role.actions.value),
  }
}

// The step that's run when an elevation comes due. Saving what has ended keeps it ended, even if
// the clock is later set back.
pub fn catch_up(edit state: State, id: Str, now: Moment) {
  _ = state.elevations.update(id, held => held.catch_up(now))
}
