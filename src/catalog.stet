// The company's catalog, which says how risky each action is.
import server/store

// Actions are compared exactly. A `*` is refused so that nobody takes it for a wildcard.
pub type Action = Text
  where 1 <= it.size <= 200 and it.bytes.all(byte => byte is '!'..='~' and byte != '*'),
    "must be 1 to 200 printable ASCII characters, without spaces or *"

pub type Rating = Int where 1 <= it <= 1_000
pub type Ratings = store.Table<Text, Rating>

pub const max_actions = 20_000

pub type Catalog { pub readonly ratings: Ratings = store.Table() }
pub Catalog is store.Tables

pub fn Catalog.new() -> Catalog { Catalog {} }

// An action can be rated again but never removed, so whatever has named it can still be weighed.
pub fn Catalog.rate(edit self, action: Action, risk: Rating) { @ratings.put(action, risk) }
