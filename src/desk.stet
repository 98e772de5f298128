// What the help desk does with elevations. Each of these is one change to the State.
import error
import ./access { Viewer }
import ./catalog { Catalog, Role, risk_of }
import ./combined_risk { is_enough_for_all, is_enough_if_granted }
import ./consent { Consent, all_hold_rightly, holds_rightly }
import ./cover { Cover }
import ./elevation { Approval, Elevation, End, Ending, Lease }
import ./policy
import ./record { all_wind_down, heeds_revocations }
import ./state { State }
import ./teams { Roster }

const max_requests_per_day = 100

pub data Wish { employee: Text, reason: Text, refused: List<Text>, extra: List<Text> }

fn Wish.weight(self) -> Size { elevation.request_weight(@reason, @refused, @extra) }

// Saves a request for the roles in `found`, and grants it at once if it needs nobody's approval or
// consent.
pub fn submit(edit state: State, id: Str, wish: Wish, found: Cover, now: Moment) {
  claim if succeeds {
    state.elevations.row(id) is some(saved)
      and saved.employee == wish.employee
      and (saved.approval is none
        or is_enough_for_all(:automatic, old state, saved.employee, saved.versions(), now))
  }

  claim if succeeds { is_enough_if_granted(state, id, now) }
  claim if succeeds { heeds_revocations(state.elevations, id, now) }
  claim if succeeds { holds_rightly(state, id) }

  // What's saved is the offer, and the catalog still has each of its roles.
  claim if succeeds {
    state.elevations.row(id) is some(saved)
      and saved.refused == wish.refused
      and saved.extra == wish.extra
      and saved.uncovered == found.uncovered
      and saved.versions() == found.versions()
      and every lease in saved.leases { state.catalog.current.row(lease.role) == lease.version }
  }

  claim state.elevations.differs_only_at((old state).elevations, id)
  claim if succeeds { (old state).elevations.row(id) is none }

  // Nothing else is a reason to refuse it.
  claim fails
    == (found.roles.is_empty()
      or found.roles.any(role => (old state).catalog.current.row(role.name) != role.version)
      or (old state).requests_since(wish.employee, now - 24h) >= 100
      or wish.weight() > (old state).room_for_requests(wish.employee))

  if found.roles.is_empty() {
    fail error.new(422, "no role allows any of these actions", code: "no_role")
  }

  if not found.roles.all(role => state.catalog.is_current(role)) {
    fail error.conflict("the catalog has just changed, so try again", code: "catalog_changed")
  }

  if state.requests_since(wish.employee, now - 24h) >= max_requests_per_day {
    fail error.new(429, "you've made too many requests today", code: "too_many")
  }

  if wish.weight() > state.room_for_requests(wish.employee) {
    fail error.new(
      429,
      "your open requests hold too much text, so end one first",
      code: "too_much_open",
    )
  }

  needed = combined_risk.assess(state, wish.employee, found.versions(), now)
  consents = consent.needed(state, wish.employee, consent.teams_of(state, found.versions()))
  state.elevations.insert(id, Elevation {
    employee: wish.employee,
    reason: wish.reason,
    refused: wish.refused,
    extra: wish.extra,
    uncovered: found.uncovered,
    leases: found.roles.map(role => lease_for(state, role)),
    requested_at: now,
    approval: if needed.tier is :automatic and consents.is_empty() {
      Approval(none, :automatic, needed.risk, now)
    } else {
      none
    },
  })
}

fn lease_for(state: State, role: Role) -> Lease {
  Lease {
    role: role.name,
    version: role.version,
    risk: risk_of(state.catalog.ratings, role.actions.value),
  }
}

// The risk is weighed again now, since other requests or new ratings may have changed it.
pub fn approve(edit state: State, viewer: Viewer, id: Str, now: Moment) {
  claim if succeeds {
    state.elevations.row(id) is some(saved)
      and saved.employee != viewer.id
      and saved.approval is some(approval)
      and is_enough_for_all(approval.tier, old state, saved.employee, saved.versions(), now)
      and (viewer.rank is :security | :admin
        or (viewer.rank is :manager and approval.tier is :manager))
  }

  claim if succeeds { is_enough_if_granted(state, id, now) }
  claim if succeeds { heeds_revocations(state.elevations, id, now) }
  claim if succeeds { holds_rightly(state, id) }

  // Security can approve anyone else's request, for as long as it waits and lacks no consent.
  claim if viewer.rank is :security | :admin
      and (old state).elevations.row(id) is some(asked)
      and asked.employee != viewer.id
      and asked.status() is :pending
      and now < asked.requested_at + 24h
      and is_consented(old state, id, asked) {
    succeeds
  }

  viewer.permit(:review)
  row = viewer.find(state, id, now)
  if row.employee == viewer.id {
    fail error.forbidden("someone else has to approve your request", code: "own_request")
  }

  if row.status() is not :pending { fail not_pending() }
  needed = combined_risk.assess_pending(state, row, now)
  if not policy.may_approve(viewer.rank, needed.tier) {
    fail error.forbidden("this much risk needs security's approval", code: "needs_security")
  }

  if not lacking_consents(state, id, row).is_empty() {
    fail error.conflict("a team has yet to consent to it", code: "needs_consent")
  }

  state.elevations.put(id, Elevation {
    ..row,
    approval: Approval(viewer.id, needed.tier, needed.risk, now),
  })
}

spec fn is_consented(state: State, id: Str, row: Elevation) -> Bool {
  every lease in row.leases { consent.may_hold(state, id, row.employee, lease.version) }
}

fn lacking_consents(state: State, id: Str, pending: Elevation) -> List<Text> {
  claim result.is_empty() == is_consented(state, id, pending)

  consent.lacking(state, id, pending.employee, consent.teams_of(state, pending.versions()))
}

// Consents for each lacking team that the viewer owns. If those were the last, the risk is weighed
// again, and the request is granted if nobody has to approve it.
pub fn give_consent(edit state: State, viewer: Viewer, id: Str, now: Moment) {
  claim if succeeds { is_enough_if_granted(state, id, now) }
  claim if succeeds { heeds_revocations(state.elevations, id, now) }
  claim if succeeds { holds_rightly(state, id) }

  row = viewer.find(state, id, now)
  if row.status() is not :pending { fail not_pending() }
  lacking = lacking_consents(state, id, row)
  owned = lacking.filter(team => viewer.owns(state, team))
  if owned.is_empty() {
    fail error.conflict("it lacks no consent that you can give", code: "no_consent_to_give")
  }

  for team in owned {
    state.consents.put((id, team), Consent { by: viewer.id, at: now })
  }

  if not lacking.all(team => owned.has(team)) { return }

  needed = combined_risk.assess(state, row.employee, row.versions(), now)
  if needed.tier is :automatic {
    approval = Approval(none, :automatic, needed.risk, now)
    state.elevations.put(id, Elevation { ..row, approval })
  }
}

// Any approver may deny or revoke, whatever the risk, since that grants nothing. So may an owner of
// a team that has a say in it.
pub fn deny(edit state: State, viewer: Viewer, id: Str, now: Moment) {
  viewer.permit_denial(state, id)
  if viewer.find(state, id, now).status() is not :pending { fail not_pending() }
  end(edit state, viewer, id, now)
}

pub fn end(edit state: State, viewer: Viewer, id: Str, now: Moment) {
  // If it's someone else's, they're left with none of the roles that it held.
  claim if succeeds
      and (old state).elevations.row(id) is some(ended)
      and ended.employee != viewer.id {
    every lease in ended.leases {
      if ended.holds(lease, now) { has_lost(state, ended.employee, lease.version) }
    }
  }

  var row = viewer.find(state, id, now)
  if row.ended is not none { fail error.conflict("it has already ended", code: "ended") }
  why = ending(is_own: row.employee == viewer.id, is_granted: row.approval is not none)
  if why is :revoked { return revoke(edit state, row, viewer.id, now) }
  row.end(End { at: now, why, by: viewer.id })
  state.elevations.put(id, row)
}

// Takes the roles that it still holds from all of the employee's active elevations. That ends this
// one, and any other that has no role left.
fn revoke(edit state: State, row: Elevation, by: Str, now: Moment) {
  claim all_wind_down((old state).elevations, state.elevations, now)
  claim every lease in row.leases {
    if lease.dropped is none { has_lost(state, row.employee, lease.version) }
  }

  claim every id: Text {
    if (old state).elevations.row(id) is some(other) {
      (other.employee == row.employee and other.status() is :active)
        or state.elevations.row(id) == other
    }
  }

  held = row.leases.filter(lease => lease.dropped is none).map(lease => lease.version)
  prove every lease in row.leases {
    if lease.dropped is none { held.has(lease.version) }
  }

  active = state.open_ids(row.employee).filter(id => state.elevation(id).approval is not none)
  prove every id: Text {
    if state.elevations.row(id) is some(other)
        and other.employee == row.employee
        and other.status() is :active {
      active.has(id)
    }
  }

  drop_roles(edit state, active, held, End { at: now, why: :revoked, by })
}

spec fn has_lost(state: State, employee: Str, version: Str) -> Bool {
  every id: Text {
    if state.elevations.row(id) is some(row)
        and row.employee == employee
        and row.approval is not none {
      row.is_without(version)
    }
  }
}

table ending(is_own: Bool, is_granted: Bool) -> Ending {
  true  | true  => :released
  true  | false => :withdrawn
  false | true  => :revoked
  false | false => :denied
}

fn not_pending() -> error.Error {
  error.conflict("it isn't waiting for a decision", code: "not_pending")
}

// Edits the catalog, and takes the role from those who have it if that changed or removed it. A
// system that goes by the role's name would otherwise allow them what nobody approved.
pub fn change_role<E>(
  edit state: State,
  name: Str,
  by: Str,
  now: Moment,
  change: fn(edit Catalog) fails E,
) {
  before = state.catalog.role(name)
  change(edit state.catalog)
  role = before else return
  if not state.catalog.is_current(role) { take_role_away(edit state, role.version, by, now) }
}

fn take_role_away(edit state: State, version: Str, by: Str, now: Moment) {
  claim all_wind_down((old state).elevations, state.elevations, now)
  claim every id: Text {
    if state.elevations.row(id) is some(left) { left.is_without(version) }
  }

  ids = open_with_role(state, version)
  drop_roles(edit state, ids, [version], End { at: now, why: :role_changed, by })
}

// When memory is full, there may be no room for a list of all the open elevations' ids.
fn open_with_role(state: State, version: Str) -> List<Text> {
  claim every id: Text {
    if state.elevations.row(id) is some(row) and not row.is_without(version) { result.has(id) }
  }

  var ids = List<Text>()
  for row in state.elevations.all_by(it => it.open) {
    invariant every id: Text {
      if state.elevations.row(id) is some(other) and not other.is_without(version) {
        ids.has(id) or _rest.rows_left().has(id)
      }
    }

    if row.read(open => open.versions().has(version)) { ids.push(row.key()) }
  }

  ids
}

// Adds or replaces a team, and drops each held role that then needs a consent which it doesn't
// have.
pub fn change_team(
  edit state: State,
  name: Str,
  roster: Roster,
  actions: Set<Text>,
  by: Str,
  now: Moment,
) {
  claim all_wind_down((old state).elevations, state.elevations, now)
  claim if succeeds and all_hold_rightly(old state) { all_hold_rightly(state) }

  state.teams.define(name, roster, actions)
  (ids, versions) = consent.held_without(state, name)
  drop_roles(edit state, ids, versions, End { at: now, why: :team_changed, by })
}

// Takes these versions of roles from each of these open elevations that has any of them.
fn drop_roles(edit state: State, ids: [Text], versions: [Text], end: End) {
  claim all_wind_down((old state).elevations, state.elevations, end.at)
  claim every id in ids { is_without_all(state, id, versions) }
  claim every id: Text {
    ids.has(id) or state.elevations.row(id) == (old state).elevations.row(id)
  }

  for done, id in ids {
    invariant every earlier in ids[..done] { is_without_all(state, earlier, versions) }
    invariant all_wind_down((old state).elevations, state.elevations, end.at)

    row = state.elevation(id)
    if row.ended is none and row.leases.any(lease => versions.has(lease.version)) {
      var changed = row.as_of(end.at)
      changed.drop_roles(versions, end)
      prove elevation.only_winds_down(state.elevation(id), changed, end.at)
      state.elevations.put(id, changed)
    }
  }
}

spec fn is_without_all(state: State, id: Str, versions: [Text]) -> Bool {
  state.elevations.row(id) is some(row) and every version in versions { row.is_without(version) }
}

// Ends all of the employee's pending and active elevations.
pub fn end_all(edit state: State, employee: Str, why: Ending, by: Str, now: Moment) {
  claim all_wind_down((old state).elevations, state.elevations, now)
  claim every id: Text {
    if state.elevations.row(id) is some(left) and left.employee == employee {
      left.ended is not none
    }
  }

  ids = state.open_ids(employee)
  for done, id in ids {
    invariant every other: Text {
      if state.elevations.row(other) is some(left)
          and left.employee == employee
          and left.ended is none {
        ids[done..].has(other)
      }
    }

    invariant all_wind_down((old state).elevations, state.elevations, now)

    var row = state.elevation(id).as_of(now)
    if row.ended is none { row.end(End { at: now, why, by }) }
    prove elevation.only_winds_down(state.elevation(id), row, now)
    state.elevations.put(id, row)
  }
}

// The step that's run when an elevation comes due. Saving what has ended keeps it ended, even if
// the clock is later set back.
pub fn catch_up(edit state: State, id: Str, now: Moment) {
  state.elevations.put(id, state.elevation(id).as_of(now))
}
