// Takes access away from many elevations in one change: one employee's, or those of everyone who
// has a role.
import ./catalog { Catalog }
import ./consent { all_hold_rightly }
import ./elevation { Elevation, End, Ending }
import ./record { all_wind_down }
import ./state { State }
import ./teams { Roster }

// Takes the roles that it still holds from all of the employee's active elevations. That ends this
// one, and any other that has no role left.
pub fn revoke(edit state: State, row: Elevation, by: Str, now: Moment) {
  claim all_wind_down((old state).elevations, state.elevations, now)
  claim every lease in row.leases {
    if lease.dropped is none { has_lost(state, row.employee, lease.version) }
  }

  claim every id: Text {
    if (old state).elevations.row(id) is some(other) {
      (other.employee == row.employee and other.status() is :active)
        or state.elevations.row(id) == other
    }
  }

  held = row.leases.filter(lease => lease.dropped is none).map(lease => lease.version)
  prove every lease in row.leases {
    if lease.dropped is none { held.has(lease.version) }
  }

  active = state.open_ids(row.employee).filter(id => state.elevation(id).approval is not none)
  prove every id: Text {
    if state.elevations.row(id) is some(other)
        and other.employee == row.employee
        and other.status() is :active {
      active.has(id)
    }
  }

  drop_roles(edit state, active, held, End { at: now, why: :revoked, by })
}

pub spec fn has_lost(state: State, employee: Str, version: Str) -> Bool {
  every id: Text {
    if state.elevations.row(id) is some(row)
        and row.employee == employee
        and row.approval is not none {
      row.is_without(version)
    }
  }
}

// Ends all of the employee's pending and active elevations.
pub fn end_all(edit state: State, employee: Str, why: Ending, by: Str, now: Moment) {
  claim all_wind_down((old state).elevations, state.elevations, now)
  claim every id: Text {
    if state.elevations.row(id) is some(left) and left.employee == employee {
      left.ended is not none
    }
  }

  ids = state.open_ids(employee)
  for done, id in ids {
    invariant every other: Text {
      if state.elevations.row(other) is some(left)
          and left.employee == employee
          and left.ended is none {
        ids[done..].has(other)
      }
    }

    invariant all_wind_down((old state).elevations, state.elevations, now)

    var row = state.elevation(id).as_of(now)
    if row.ended is none { row.end(End { at: now, why, by }) }
    prove elevation.only_winds_down(state.elevation(id), row, now)
    state.elevations.put(id, row)
  }
}

// Edits the catalog, and takes the role from those who have it if that changed or removed it. A
// system that goes by the role's name would otherwise allow them what nobody approved.
pub fn change_role<E>(
  edit state: State,
  name: Str,
  by: Str,
  now: Moment,
  change: fn(edit Catalog) fails E,
) {
  before = state.catalog.role(name)
  change(edit state.catalog)
  role = before else return
  if not state.catalog.is_current(role) { take_role_away(edit state, role.version, by, now) }
}

fn take_role_away(edit state: State, version: Str, by: Str, now: Moment) {
  claim all_wind_down((old state).elevations, state.elevations, now)
  claim every id: Text {
    if state.elevations.row(id) is some(left) { left.is_without(version) }
  }

  ids = open_with_role(state, version)
  drop_roles(edit state, ids, [version], End { at: now, why: :role_changed, by })
}

// When memory is full, there may be no room for a list of all the open elevations' ids.
fn open_with_role(state: State, version: Str) -> List<Text> {
  claim every id: Text {
    if state.elevations.row(id) is some(row) and not row.is_without(version) { result.has(id) }
  }

  var ids = List<Text>()
  for row in state.elevations.all_by(it => it.open) {
    invariant every id: Text {
      if state.elevations.row(id) is some(other) and not other.is_without(version) {
        ids.has(id) or _rest.rows_left().has(id)
      }
    }

    if row.read(open => open.versions().has(version)) { ids.push(row.key()) }
  }

  ids
}

// Adds or replaces a team, and drops each held role that then needs a consent which it doesn't
// have.
pub fn change_team(
  edit state: State,
  name: Str,
  roster: Roster,
  actions: Set<Text>,
  by: Str,
  now: Moment,
) {
  claim all_wind_down((old state).elevations, state.elevations, now)
  claim if succeeds and all_hold_rightly(old state) { all_hold_rightly(state) }

  state.teams.define(name, roster, actions)
  (ids, versions) = consent.held_without(state, name)
  drop_roles(edit state, ids, versions, End { at: now, why: :team_changed, by })
}

// Takes these versions of roles from each of these open elevations that has any of them.
fn drop_roles(edit state: State, ids: [Text], versions: [Text], end: End) {
  claim all_wind_down((old state).elevations, state.elevations, end.at)
  claim every id in ids { is_without_all(state, id, versions) }
  claim every id: Text {
    ids.has(id) or state.elevations.row(id) == (old state).elevations.row(id)
  }

  for done, id in ids {
    invariant every earlier in ids[..done] { is_without_all(state, earlier, versions) }
    invariant all_wind_down((old state).elevations, state.elevations, end.at)

    row = state.elevation(id)
    if row.ended is none and row.leases.any(lease => versions.has(lease.version)) {
      var changed = row.as_of(end.at)
      changed.drop_roles(versions, end)
      prove elevation.only_winds_down(state.elevation(id), changed, end.at)
      state.elevations.put(id, changed)
    }
  }
}

spec fn is_without_all(state: State, id: Str, versions: [Text]) -> Bool {
  state.elevations.row(id) is some(row) and every version in versions { row.is_without(version) }
}
