// Finds the teams that have a say in a request, and those whose consent it lacks.
import server/store
import ./elevation { Status }
import ./state { State }

pub data Consent { by: Text, at: Moment }

// By the elevation's id and the team's name. They aren't in the elevation, since it may have 200,
// and taking access away rewrites all of it.
pub type Consents = store.Table<(Text, Text), Consent>

// The teams that own each role's actions, by the role's version. A role may have thousands of
// actions, so work that goes through many elevations keeps one of these.
pub type KnownTeams = Map<Text, Set<Text>>

// Returns the teams that own any action that these versions of roles allow.
pub fn teams_of(state: State, versions: [Text]) -> Set<Text> {
  var known: KnownTeams = Map()
  recall_teams_of(state, versions, edit known)
}

pub fn recall_teams_of(state: State, versions: [Text], edit known: KnownTeams) -> Set<Text> {
  var found = Set<Text>()
  for version in versions {
    found.add_all(known.get_or_insert_by(version, () => teams_of_role(state, version)))
  }

  found
}

fn teams_of_role(state: State, version: Str) -> Set<Text> {
  var found = Set<Text>()
  for action in state.catalog.actions_of(version).value {
    if state.teams.owning.get(action) is some(team) { found.add(team) }
  }

  found
}

// Of these teams, returns those whose consent a request of this employee's needs, sorted.
pub fn needed(state: State, employee: Str, concerned: Set<Text>) -> List<Text> {
  concerned.keys().filter(team => not state.teams.has_member(team, employee)).sorted()
}

// The same for a saved request, leaving out the teams that have consented to it.
pub fn lacking(state: State, id: Str, employee: Str, concerned: Set<Text>) -> List<Text> {
  needed(state, employee, concerned).filter(team => not state.consents.has((id, team)))
}

// Returns the active elevations that hold one of the team's actions without the consent that it
// needs, and the versions of the roles that allow those.
pub fn held_without(state: State, team: Str) -> (List<Text>, List<Text>) {
  var ids = List<Text>(), versions = Set<Text>(), known: KnownTeams = Map()
  for row in state.elevations.all_with_key(it => it.status, Status.active.name) {
    (employee, held) = row.read(active => (active.employee, active.held_versions()))
    owned = held.filter(version => recall_teams_of(state, [version], edit known).has(team))
    if owned.is_empty() or state.teams.has_member(team, employee) { continue }
    if state.consents.has((row.key(), team)) { continue }
    ids.push(row.key())
    versions.extend(owned)
  }

  (ids, versions.keys())
}
