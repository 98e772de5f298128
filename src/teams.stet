// The teams, each of which has a say over the actions that it owns.
import server/store

pub const max_teams = 200
pub const max_owners = 20
pub const max_members = 2_000

// A team's people, by their ids. An owner counts as a member without being listed as one.
pub data Roster { owners: Frozen<Set<Text>>, members: Frozen<Set<Text>> }

// The actions are kept apart from the people, so that taking someone out of a team writes little.
pub type Teams {
  pub readonly rosters: store.Table<Text, Roster> = store.Table(),  // By the team's name.
  pub readonly owning: store.Table<Text, Text> = store.Table(),     // A team's name, by the action.
}

pub Teams is store.Tables

pub fn Teams.new() -> Teams { Teams {} }

pub fn Teams.has_member(self, team: Str, person: Str) -> Bool {
  @rosters.get(team) is some(roster) and (roster.members.has(person) or roster.owners.has(person))
}

// Returns the team whose consent this person needs for the action, if there is one.
pub fn Teams.consent_for(self, person: Str, action: Str) -> Text? {
  team = try @owning.get(action)
  if @has_member(team, person) { none } else { team }
}

pub fn Teams.has_owner(self, team: Str, person: Str) -> Bool {
  @rosters.get(team) is some(roster) and roster.owners.has(person)
}

pub fn Teams.is_an_owner(self, person: Str) -> Bool {
  claim result == any team: Text {
    @rosters.row(team) is some(roster) and roster.owners.has(person)
  }

  @rosters.all().values().any(roster => roster.owners.has(person))
}

pub data AlreadyOwned { action: Text }

// Adds the team, or replaces it.
pub fn Teams.define(edit self, name: Str, take roster: Roster, actions: Set<Text>) {
  claim @rosters.differs_only_at(old @rosters, name)
  claim every action: Text {
    if @owning.row(action) is some(team) and team != name { (old @owning).row(action) == team }
  }

  for action in actions {
    if @owning.get(action) is some(team) and team != name { fail AlreadyOwned { action } }
  }

  for action in @actions_of(name, action => not actions.has(action)) { @owning.remove(action) }
  for action in actions {
    if not @owning.has(action) { @owning.put(action, name) }
  }

  @rosters.put(name, roster)
}

// Returns the team's owners who would lose their say over some action, if it were replaced by this.
pub fn Teams.owners_who_lose(self, name: Str, roster: Roster, actions: Set<Text>) -> List<Text> {
  former = @rosters.get(name) else return []
  loses_action = not @actions_of(name, action => not actions.has(action)).is_empty()
  former.owners.keys().filter(owner => loses_action or not roster.owners.has(owner))
}

// Returns those of the team's actions that pass the test, in order.
pub fn Teams.actions_of(self, team: Str, passes: fn(Str) -> Bool) -> List<Text> {
  var actions = List<Text>()
  for row in @owning.all() {
    if row.read(owner => owner == team) and passes(row.key()) { actions.push(row.key()) }
  }

  actions
}
