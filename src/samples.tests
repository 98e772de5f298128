// Small catalogs for tests, in which each action is one letter.
import server/store
import ./catalog { Rating, Role }

pub fn actions(letters: Str) -> List<Text> { letters.char_list().map(letter => "{letter}") }

// A role that's named after the actions that it allows.
pub fn role(letters: Str) -> Role {
  Role { name: letters, version: letters, actions: Frozen.of(Set.of(actions(letters))) }
}

pub fn roles(names: Str) -> List<Role> { names.words().map(name => role(name)) }

pub fn names(of: [Role]) -> Text { of.map(one => one.name).join(" ") }

// Rates a, b, c and so on as given, and the rest of the alphabet as 1.
pub fn ratings(risks: [Rating] = []) -> catalog.Ratings {
  var rated: catalog.Ratings = store.Table()
  for at, action in actions("abcdefghijklmnopqrstuvwxyz") {
    rated.put(action, risks.get(at) else 1)
  }

  rated
}

// Generated tests draw a set of the first eight letters as the bits of a byte.
pub fn letters_in(bits: u8) -> Text {
  var letters = ""
  for at, letter in actions("abcdefgh") {
    if ((bits >> at) & 1) == 1 { letters.add(letter) }
  }

  letters
}
