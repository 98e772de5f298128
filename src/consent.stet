// Finds the teams that have a say in a request, and those whose consent it lacks.
import server/store
import ./elevation { Status }
import ./state { State }

pub data Consent { by: Text, at: Moment }

// By the elevation's id and the team's name. They aren't in the elevation, since it may have 200,
// and taking access away rewrites all of it.
pub type Consents = store.Table<(Text, Text), Consent>

// The teams that own each role's actions, by the role's version. A role may have thousands of
// actions, so work that goes through many elevations keeps one of these. A function whose name
// ends in `_cached` reads and fills the cache that it's given.
pub type TeamCache = Map<Text, Set<Text>>

// Whether the team owns an action that this version of a role allows.
pub spec fn has_say(state: State, team: Text, version: Text) -> Bool {
  any action: Text {
    state.catalog.version_allows(version, action) and state.teams.owning.row(action) == team
  }
}

pub spec fn are_teams_of(found: Set<Text>, state: State, versions: [Text]) -> Bool {
  every version in versions { state.catalog.versions.row(version) is not none }
    and every team: Text {
      found.has(team) == any version in versions { has_say(state, team, version) }
    }
}

spec fn are_teams_of_role(found: Set<Text>, state: State, version: Text) -> Bool {
  state.catalog.versions.row(version) is not none
    and every team: Text { found.has(team) == has_say(state, team, version) }
}

pub spec fn is_up_to_date(cache: TeamCache, state: State) -> Bool {
  every version, found in cache { are_teams_of_role(found, state, version) }
}

// Returns the teams that own any action that these versions of roles allow.
pub fn teams_of(state: State, versions: [Text]) -> Set<Text> {
  claim are_teams_of(result, state, versions)

  var cache: TeamCache = Map()
  teams_of_cached(state, versions, edit cache)
}

pub fn teams_of_cached(state: State, versions: [Text], edit cache: TeamCache) -> Set<Text> {
  claim if is_up_to_date(old cache, state) {
    is_up_to_date(cache, state) and are_teams_of(result, state, versions)
  }

  var found = Set<Text>()
  for done, version in versions {
    invariant if is_up_to_date(old cache, state) {
      is_up_to_date(cache, state) and are_teams_of(found, state, versions[..done])
    }

    found.add_all(cache.get_or_insert_by(version, () => teams_of_role(state, version)))
  }

  found
}

fn teams_of_role(state: State, version: Str) -> Set<Text> {
  claim are_teams_of_role(result, state, version)

  var found = Set<Text>()
  actions = state.catalog.actions_of(version)
  for action in actions.value {
    invariant every team in found { has_say(state, team, version) }
    invariant every seen in actions.value {
      if not _rest.has(seen) and state.teams.owning.row(seen) is some(team) { found.has(team) }
    }

    if state.teams.owning.get(action) is some(team) { found.add(team) }
  }

  found
}

// Whether the employee is in each team that owns an action of this role, or else that team has
// consented to the elevation with this id.
pub spec fn may_hold(state: State, id: Text, employee: Text, version: Text) -> Bool {
  every action: Text {
    if state.catalog.version_allows(version, action)
        and state.teams.owning.row(action) is some(team) {
      is_in(state, team, employee) or state.consents.row((id, team)) is not none
    }
  }
}

// Whether each role that this elevation holds exists, and is one that its employee may hold.
pub spec fn holds_rightly(state: State, id: Text) -> Bool {
  state.elevations.row(id) is not some(row)
    or row.status() is not :active
    or every lease in row.leases {
      if lease.dropped is none {
        state.catalog.versions.row(lease.version) is not none
          and may_hold(state, id, row.employee, lease.version)
      }
    }
}

// This is so of any data that has no teams, and `State.rules` proves that every change keeps it so.
pub spec fn all_hold_rightly(state: State) -> Bool {
  every id: Text { holds_rightly(state, id) }
}

pub proof fn new_state_holds_rightly() { claim all_hold_rightly(State {}) }

pub spec fn is_in(state: State, team: Text, person: Text) -> Bool {
  state.teams.rosters.row(team) is some(roster)
    and (roster.owners.has(person) or roster.members.has(person))
}

// Of these teams, returns those whose consent a request of this employee's needs, sorted.
pub fn needed(state: State, employee: Str, concerned: Set<Text>) -> List<Text> {
  claim every team: Text {
    result.has(team) == (concerned.has(team) and not is_in(state, team, employee))
  }

  concerned.keys().filter(team => not state.teams.has_member(team, employee)).sorted()
}

// The same for a saved request, leaving out the teams that have consented to it.
pub fn lacking(state: State, id: Str, employee: Str, concerned: Set<Text>) -> List<Text> {
  claim every team: Text {
    result.has(team)
      == (concerned.has(team)
        and not is_in(state, team, employee)
        and state.consents.row((id, team)) is none)
  }

  needed(state, employee, concerned).filter(team => not state.consents.has((id, team)))
}

// Returns the active elevations that hold one of the team's actions without the consent that it
// needs, and the versions of the roles that allow those.
pub fn held_without(state: State, team: Str) -> (List<Text>, List<Text>) {
  claim every id: Text, version: Text {
    if is_held_without(state, team, id, version) { result.0.has(id) and result.1.has(version) }
  }

  var ids = List<Text>(), versions = Set<Text>(), cache: TeamCache = Map()
  for row in state.elevations.all_with_key(it => it.status, Status.active.name) {
    invariant every id: Text, version: Text {
      if is_held_without(state, team, id, version) {
        _rest.rows_left().has(id) or (ids.has(id) and versions.has(version))
      }
    }

    found = roles_held_without(state, team, row.key(), edit cache)
    if not found.is_empty() { ids.push(row.key()) }
    versions.extend(found)
  }

  (ids, versions.keys())
}

fn roles_held_without(state: State, team: Str, id: Str, edit cache: TeamCache) -> List<Text> {
  claim if is_up_to_date(old cache, state) {
    is_up_to_date(cache, state) and every version: Text {
      if is_held_without(state, team, id, version) { result.has(version) }
    }
  }

  row = state.elevation(id)
  if state.teams.has_member(team, row.employee) or state.consents.has((id, team)) { return [] }
  var found = List<Text>()
  for done, lease in row.leases {
    invariant if is_up_to_date(old cache, state) {
      is_up_to_date(cache, state) and every earlier in row.leases[..done] {
        if earlier.dropped is none and has_say(state, team, earlier.version) {
          found.has(earlier.version)
        }
      }
    }

    if lease.dropped is none and teams_of_cached(state, [lease.version], edit cache).has(team) {
      found.push(lease.version)
    }
  }

  found
}

spec fn is_held_without(state: State, team: Text, id: Text, version: Text) -> Bool {
  state.elevations.row(id) is some(row)
    and row.status() is :active
    and not row.is_without(version)
    and has_say(state, team, version)
    and not is_in(state, team, row.employee)
    and state.consents.row((id, team)) is none
}
