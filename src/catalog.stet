// The company's catalog, which says how risky each action is, and which actions each role allows.
import server/store

// Actions are compared exactly. A `*` is refused so that nobody takes it for a wildcard.
pub type Action = Text
  where 1 <= it.size <= 200 and it.bytes.all(byte => byte is '!'..='~' and byte != '*'),
    "must be 1 to 200 printable ASCII characters, without spaces or *"

pub type RoleName = Text
  where 1 <= it.size <= 100
    and it.bytes.all(byte => byte.is_letter() or byte.is_digit() or byte is '-' | '_' | '.' | ':')

pub type Rating = Int where 1 <= it <= 1_000
pub type Ratings = store.Table<Text, Rating>

pub const max_actions = 20_000
pub const max_roles = 5_000
pub const max_entries = 500_000  // The sizes of all the roles, added up.

// One version of a role.
pub data Role { name: Text, version: Text, actions: Frozen<Set<Text>> }

// A version is never edited or removed, so an elevation that names one always means the actions
// that were asked for.
pub type Catalog {
  pub readonly ratings: Ratings = store.Table(),
  pub readonly current: store.Table<Text, Text> = store.Table(),  // A role's version, by its name.
  pub readonly versions: store.Table<Text, Frozen<Set<Text>>> = store.Table(),
  pub readonly entries: Int = 0,
}

pub Catalog is store.Tables

pub fn Catalog.new() -> Catalog { Catalog {} }

// An action can be rated again but never removed, so whatever has named it can still be weighed.
pub fn Catalog.rate(edit self, action: Action, risk: Rating) { @ratings.put(action, risk) }

pub data Unrated { action: Text }

// Saves a role as `new_version`, unless it already has just these actions.
pub fn Catalog.define(edit self, name: RoleName, take actions: Set<Text>, new_version: Str) {
  for action in actions {
    if not @ratings.has(action) { fail Unrated { action } }
  }

  if @role(name) is some(role) and role.actions.value == actions { return }
  @retire(name)
  @entries += actions.size
  @versions.insert(new_version, Frozen.of(actions))
  @current.insert(name, new_version)
}

pub fn Catalog.retire(edit self, name: Str) {
  role = @role(name) else return
  @entries -= role.actions.size
  @current.remove(name)
}

pub fn Catalog.actions_of(self, version: Str) -> Frozen<Set<Text>> {
  @versions.get(version) else panic("a role's versions are never removed")
}

pub spec fn Catalog.version_allows(self, version: Text, action: Text) -> Bool {
  @versions.row(version) is some(actions) and actions.has(action)
}

pub fn Catalog.role(self, name: Str) -> Role? {
  version = try @current.get(name)
  Role { name, actions: @actions_of(version), version }
}

pub fn Catalog.is_current(self, role: Role) -> Bool { @current.get(role.name) == role.version }

// Whether the catalog has this role today, with just these actions.
pub spec fn Catalog.lists(self, role: Role) -> Bool {
  @current.row(role.name) == role.version and every action: Text {
    role.actions.has(action) == @version_allows(role.version, action)
  }
}

// Whether any of today's roles allows the action.
pub spec fn Catalog.can_allow(self, action: Text) -> Bool {
  any name: Text {
    @current.row(name) is some(version) and @version_allows(version, action)
  }
}

// Returns today's roles, in the order of their names.
pub fn Catalog.roles(self) -> List<Role> {
  claim every role in result { @lists(role) }
  claim every action: Text {
    if @can_allow(action) { allows(result, action) }
  }

  @current.all()
    .to_list()
    .map(((name, version)) => Role { name, actions: @actions_of(version), version })
}

pub spec fn allows(roles: [Role], action: Text) -> Bool {
  any role in roles { role.actions.has(action) }
}

pub fn actions_allowed_by(roles: [Role]) -> Set<Text> {
  claim every action: Text { result.has(action) == allows(roles, action) }

  var actions = Set<Text>()
  for role in roles { actions.add_all(role.actions.value) }

  actions
}

pub fn rating_of(ratings: Ratings, action: Str) -> Rating {
  ratings.get(action) else panic("a role only has actions that are rated")
}

// The risk of being allowed all of these actions.
pub fn risk_of(ratings: Ratings, actions: Set<Text>) -> Int {
  claim result == total_rating(ratings, actions.keys())

  actions.keys().sum(action => rating_of(ratings, action))
}

pub spec fn total_rating(ratings: Ratings, actions: [Text]) -> Int {
  actions.sum(action => ratings.row(action) else 0)
}
