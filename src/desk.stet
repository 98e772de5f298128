// What the help desk does with one elevation, from its request to its end. Each of these is one
// change to the State. removal.stet takes access away from many at once.
import error
import ./access { Viewer }
import ./catalog { Role, risk_of }
import ./combined_risk { is_enough_for_all, is_enough_if_granted }
import ./consent { Consent, holds_rightly }
import ./cover { Cover }
import ./elevation { Approval, Elevation, End, Ending, Lease }
import ./headroom { request_weight, room_for_requests }
import ./policy
import ./record { heeds_revocations }
import ./removal
import ./state { State }

const max_requests_per_day = 100

pub data Wish { employee: Text, reason: Text, refused: List<Text>, extra: List<Text> }

fn Wish.weight(self) -> Size { request_weight(@reason, @refused, @extra) }

// Saves a request for the roles in `found`, and grants it at once if it needs nobody's approval or
// consent.
pub fn submit(edit state: State, id: Str, wish: Wish, found: Cover, now: Moment) {
  claim if succeeds {
    state.elevations.row(id) is some(saved)
      and saved.employee == wish.employee
      and (saved.approval is none
        or is_enough_for_all(:automatic, old state, saved.employee, saved.versions(), now))
  }

  claim if succeeds { is_enough_if_granted(state, id, now) }
  claim if succeeds { heeds_revocations(state.elevations, id, now) }
  claim if succeeds { holds_rightly(state, id) }

  // What's saved is the offer, and the catalog still has each of its roles.
  claim if succeeds {
    state.elevations.row(id) is some(saved)
      and saved.refused == wish.refused
      and saved.extra == wish.extra
      and saved.uncovered == found.uncovered
      and saved.versions() == found.versions()
      and every lease in saved.leases { state.catalog.current.row(lease.role) == lease.version }
  }

  claim state.elevations.differs_only_at((old state).elevations, id)
  claim if succeeds { (old state).elevations.row(id) is none }

  // Nothing else is a reason to refuse it.
  claim fails
    == (found.roles.is_empty()
      or found.roles.any(role => (old state).catalog.current.row(role.name) != role.version)
      or (old state).requests_since(wish.employee, now - 24h) >= 100
      or wish.weight() > room_for_requests(old state, wish.employee))

  if found.roles.is_empty() {
    fail error.new(422, "no role allows any of these actions", code: "no_role")
  }

  if not found.roles.all(role => state.catalog.is_current(role)) {
    fail error.conflict("the catalog has just changed, so try again", code: "catalog_changed")
  }

  if state.requests_since(wish.employee, now - 24h) >= max_requests_per_day {
    fail error.new(429, "you've made too many requests today", code: "too_many")
  }

  if wish.weight() > room_for_requests(state, wish.employee) {
    fail error.new(
      429,
      "your open requests hold too much text, so end one first",
      code: "too_much_open",
    )
  }

  needed = combined_risk.assess(state, wish.employee, found.versions(), now)
  consents = consent.needed(state, wish.employee, consent.teams_of(state, found.versions()))
  state.elevations.insert(id, Elevation {
    employee: wish.employee,
    reason: wish.reason,
    refused: wish.refused,
    extra: wish.extra,
    uncovered: found.uncovered,
    leases: found.roles.map(role => lease_for(state, role)),
    requested_at: now,
    approval: if needed.tier is :automatic and consents.is_empty() {
      Approval(none, :automatic, needed.risk, now)
    } else {
      none
    },
  })
}

fn lease_for(state: State, role: Role) -> Lease {
  Lease {
    role: role.name,
    version: role.version,
    risk: risk_of(state.catalog.ratings, role.actions.value),
  }
}

// The risk is weighed again now, since other requests or new ratings may have changed it.
pub fn approve(edit state: State, viewer: Viewer, id: Str, now: Moment) {
  claim if succeeds {
    state.elevations.row(id) is some(saved)
      and saved.employee != viewer.id
      and saved.approval is some(approval)
      and is_enough_for_all(approval.tier, old state, saved.employee, saved.versions(), now)
      and (viewer.rank is :security | :admin
        or (viewer.rank is :manager and approval.tier is :manager))
  }

  claim if succeeds { is_enough_if_granted(state, id, now) }
  claim if succeeds { heeds_revocations(state.elevations, id, now) }
  claim if succeeds { holds_rightly(state, id) }

  // Security can approve anyone else's request, for as long as it waits and lacks no consent.
  claim if viewer.rank is :security | :admin
      and (old state).elevations.row(id) is some(asked)
      and asked.employee != viewer.id
      and asked.status() is :pending
      and now < asked.requested_at + 24h
      and is_consented(old state, id, asked) {
    succeeds
  }

  viewer.permit(:review)
  row = viewer.find(state, id, now)
  if row.employee == viewer.id {
    fail error.forbidden("someone else has to approve your request", code: "own_request")
  }

  if row.status() is not :pending { fail not_pending() }
  lacks_consent = not lacking_consents(state, id, row).is_empty()
  assessed = combined_risk.assess(state, row.employee, row.versions(), now)
  needed = assessed.while_pending(lacks_consent)
  if not policy.may_approve(viewer.rank, needed.tier) {
    fail error.forbidden("this much risk needs security's approval", code: "needs_security")
  }

  if lacks_consent {
    fail error.conflict("a team has yet to consent to it", code: "needs_consent")
  }

  state.elevations.put(id, Elevation {
    ..row,
    approval: Approval(viewer.id, needed.tier, needed.risk, now),
  })
}

spec fn is_consented(state: State, id: Str, row: Elevation) -> Bool {
  every lease in row.leases { consent.may_hold(state, id, row.employee, lease.version) }
}

fn lacking_consents(state: State, id: Str, pending: Elevation) -> List<Text> {
  claim result.is_empty() == is_consented(state, id, pending)

  consent.lacking(state, id, pending.employee, consent.teams_of(state, pending.versions()))
}

// Consents for each lacking team that the viewer owns. If those were the last, the risk is weighed
// again, and the request is granted if nobody has to approve it.
pub fn give_consent(edit state: State, viewer: Viewer, id: Str, now: Moment) {
  claim if succeeds { is_enough_if_granted(state, id, now) }
  claim if succeeds { heeds_revocations(state.elevations, id, now) }
  claim if succeeds { holds_rightly(state, id) }

  row = viewer.find(state, id, now)
  if row.status() is not :pending { fail not_pending() }
  lacking = lacking_consents(state, id, row)
  owned = lacking.filter(team => viewer.owns(state, team))
  if owned.is_empty() {
    fail error.conflict("it lacks no consent that you can give", code: "no_consent_to_give")
  }

  for team in owned {
    state.consents.put((id, team), Consent { by: viewer.id, at: now })
  }

  if not lacking.all(team => owned.has(team)) { return }

  needed = combined_risk.assess(state, row.employee, row.versions(), now)
  if needed.tier is :automatic {
    approval = Approval(none, :automatic, needed.risk, now)
    state.elevations.put(id, Elevation { ..row, approval })
  }
}

// Any approver may deny or revoke, whatever the risk, since that grants nothing. So may an owner of
// a team that has a say in it.
pub fn deny(edit state: State, viewer: Viewer, id: Str, now: Moment) {
  viewer.permit_denial(state, id)
  if viewer.find(state, id, now).status() is not :pending { fail not_pending() }
  end(edit state, viewer, id, now)
}

pub fn end(edit state: State, viewer: Viewer, id: Str, now: Moment) {
  // If it's someone else's, they're left with none of the roles that it held.
  claim if succeeds
      and (old state).elevations.row(id) is some(ended)
      and ended.employee != viewer.id {
    every lease in ended.leases {
      if ended.holds(lease, now) { removal.has_lost(state, ended.employee, lease.version) }
    }
  }

  var row = viewer.find(state, id, now)
  if row.ended is not none { fail error.conflict("it has already ended", code: "ended") }
  why = ending(is_own: row.employee == viewer.id, is_granted: row.approval is not none)
  if why is :revoked { return removal.revoke(edit state, row, viewer.id, now) }
  row.end(End { at: now, why, by: viewer.id })
  state.elevations.put(id, row)
}

table ending(is_own: Bool, is_granted: Bool) -> Ending {
  true  | true  => :released
  true  | false => :withdrawn
  false | true  => :revoked
  false | false => :denied
}

fn not_pending() -> error.Error {
  error.conflict("it isn't waiting for a decision", code: "not_pending")
}

// The step that's run when an elevation comes due. Saving what has ended keeps it ended, even if
// the clock is later set back.
pub fn catch_up(edit state: State, id: Str, now: Moment) {
  state.elevations.put(id, state.elevation(id).as_of(now))
}
