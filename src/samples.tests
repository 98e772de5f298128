// Catalogs, requests and changes for the tests that need no server. In a small catalog, each action
// is one letter.
import random
import server/members
import server/saved_state { Tx }
import server/store
import ./catalog { Catalog, Rating, Role }
import ./desk { Wish }
import ./offer
import ./policy { Rank }
import ./state { State, database }
import ./teams { Roster }

pub fn actions(letters: Str) -> List<Text> { letters.char_list().map(letter => "{letter}") }

// A role that's named after the actions that it allows.
pub fn role(letters: Str) -> Role {
  Role { name: letters, version: letters, actions: Frozen.of(Set.of(actions(letters))) }
}

pub fn roles(names: Str) -> List<Role> { names.words().map(name => role(name)) }

pub fn names(of: [Role]) -> Text { of.map(one => one.name).join(" ") }

// Rates a, b, c and so on as given, and the rest of the alphabet as 1.
pub fn ratings(risks: [Rating] = []) -> catalog.Ratings {
  var rated: catalog.Ratings = store.Table()
  for at, action in actions("abcdefghijklmnopqrstuvwxyz") {
    rated.put(action, risks.get(at) else 1)
  }

  rated
}

// Rates a to h in the same way, and has these roles, each named after its actions.
pub fn catalog_of(role_names: Str, risks: [Rating] = []) -> Catalog {
  var stocked = Catalog()
  for at, action in actions("abcdefgh") { stocked.rate(action, risks.get(at) else 1) }
  for name in role_names.words() { stocked.define(name, Set.of(actions(name)), name) }

  stocked
}

// Generated tests draw a set of the first eight letters as the bits of a byte.
pub fn letters_in(bits: u8) -> Text {
  var letters = ""
  for at, letter in actions("abcdefgh") {
    if ((bits >> at) & 1) == 1 { letters.add(letter) }
  }

  letters
}

// Each of 30 wanted actions is in 10 roles, with three of 60 other actions.
pub fn tangled(seed: u64) -> Catalog {
  var rng = random.new(seed), stocked = Catalog()
  for at in 0..30 { stocked.rate("wanted{at}", 1) }
  for at in 0..60 { stocked.rate("other{at}", Rating(1 + rng.below(50))) }
  for at in 0..300 {
    others = List.filled_by(3, _ => "other{rng.below(60)}")
    stocked.define("r{at}", Set.of(others + ["wanted{at % 30}"]), "v{at}")
  }

  stocked
}

// A team's people, given as words.
pub fn roster(owners: Str, members: Str = "") -> Roster {
  Roster {
    owners: Frozen.of(Set.of(owners.words().map(id => "{id}"))),
    members: Frozen.of(Set.of(members.words().map(id => "{id}"))),
  }
}

// Asks for these actions as the route does, with the roles that an offer would have.
pub fn ask(edit state: State, id: Str, employee: Str, letters: Str, now: Moment) {
  wish = Wish { employee, reason: "job {id}", refused: actions(letters), extra: [] }
  found = offer.cover_for(state.catalog, state.teams, employee, wish.refused)
  desk.submit(edit state, id, wish, found, now)
}

// Returns a change that's made by a new member of this rank.
pub fn change_by_member(rank: Rank) -> Tx {
  var setup = saved_state.fake_tx("", Moment.epoch())
  id = members.add_account(edit setup, "ann", members.no_password(), database).id
  members.set_role(edit setup, id, rank.level, members.allowed_by_app(), database)
  var tx = saved_state.fake_tx(id, Moment.epoch(), role: rank.level)
  tx.members = setup.members
  tx
}
