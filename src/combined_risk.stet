// Adds a request to the employee's other recent ones, so that splitting it gains nothing.
import ./catalog { total_rating }
import ./elevation { Elevation }
import ./policy { Assessment, Tier, is_enough }
import ./record { was_revoked_lately }
import ./state { State }

// Returns the approval that the employee needs for these versions of roles.
pub fn assess(state: State, employee: Str, versions: [Text], now: Moment) -> Assessment {
  claim is_enough_for_all(result.tier, state, employee, versions, now)
  claim result.is_after_revocation == was_revoked_lately(state.elevations, employee, now)
  claim if result.is_after_revocation { result.tier is not :automatic }

  var counted = counted_versions(state, employee, now)
  counted.extend(versions)
  needed = policy.assess(state.catalog.ratings, actions_of_all(state, counted.keys()))
  if not state.is_after_revocation(employee, now) { return needed }
  Assessment { ..needed.by_person(), is_after_revocation: true }
}

// Whether this approval would do for any job that the employee could piece together, out of these
// versions of roles and all their elevations that still count.
pub spec fn is_enough_for_all(
  tier: Tier,
  state: State,
  employee: Str,
  versions: [Text],
  now: Moment,
) -> Bool {
  every job: [Text] {
    if job.all_distinct(action => action)
        and every action in job { is_in_reach(action, state, employee, versions, now) } {
      is_enough(tier, total_rating(state.catalog.ratings, job))
    }
  }
}

// The same of a saved elevation's approval, if it has one.
pub spec fn is_enough_if_granted(state: State, id: Str, now: Moment) -> Bool {
  state.elevations.row(id) is not some(row)
    or row.approval is not some(approval)
    or is_enough_for_all(approval.tier, state, row.employee, row.versions(), now)
}

spec fn is_in_reach(
  action: Text,
  state: State,
  employee: Str,
  versions: [Text],
  now: Moment,
) -> Bool {
  any version: Text {
    state.catalog.version_allows(version, action)
      and (versions.has(version) or still_counts(version, state, employee, now))
  }
}

// A piece counts while it waits, while it's held, and for a day after. The times are written again
// here, so that a slip in `counts_until` can't hide.
pub spec fn counts_for(row: Elevation, employee: Str, now: Moment) -> Bool {
  if row.employee != employee { return false }
  approval = row.approval else return row.ended is none and now < row.requested_at + 24h
  now < (row.ended?.at else approval.ends_at) + 24h
}

spec fn still_counts(version: Text, state: State, employee: Str, now: Moment) -> Bool {
  any id: Text {
    state.elevations.row(id) is some(row)
      and counts_for(row, employee, now)
      and any lease in row.leases { lease.version == version }
  }
}

fn counted_versions(state: State, employee: Str, now: Moment) -> Set<Text> {
  claim every version: Text {
    if still_counts(version, state, employee, now) { result.has(version) }
  }

  var versions = Set<Text>()
  ids = counted_ids(state, employee, now)
  for done, id in ids {
    invariant every earlier in ids[..done] {
      state.elevations.row(earlier) is some(row)
        and every lease in row.leases { versions.has(lease.version) }
    }

    versions.extend(state.elevation(id).versions())
  }

  versions
}

// Returns the employee's elevations whose roles are added to a request of theirs now.
pub fn counted_ids(state: State, employee: Str, now: Moment) -> List<Text> {
  claim every id: Text {
    if state.elevations.row(id) is some(row) and counts_for(row, employee, now) { result.has(id) }
  }

  claim every id in result {
    state.elevations.row(id) is some(row) and counts_for(row, employee, now)
  }

  ids = state.elevations.all_by(it => it.counts_until).under(employee).after((employee, now)).keys()
  prove every id: Text {
    if state.elevations.row(id) is some(row) and row.counts_until() is some(until) {
      state.elevations.rows_with(it => it.counts_until, (row.employee, until)).has(id)
    }
  }

  prove every id: Text, until: Moment {
    if now < until
        and state.elevations.rows_with(it => it.counts_until, (employee, until)).has(id) {
      ids.has(id)
    }
  }

  ids
}

fn actions_of_all(state: State, versions: [Text]) -> Set<Text> {
  claim every version in versions {
    every action: Text {
      if state.catalog.version_allows(version, action) { result.has(action) }
    }
  }

  var actions = Set<Text>()
  for version in versions { actions.add_all(state.catalog.actions_of(version).value) }

  actions
}
