// Small catalogs for tests, in which each action is one letter.
import ./catalog { Rating, Role }

pub fn actions(letters: Str) -> List<Text> { letters.char_list().map(letter => "{letter}") }

// A role that's named after the actions that it allows.
pub fn role(letters: Str) -> Role {
  Role { name: letters, version: letters, actions: Frozen.of(Set.of(actions(letters))) }
}

pub fn roles(names: Str) -> List<Role> { names.words().map(name => role(name)) }

pub fn names(of: [Role]) -> Text { of.map(one => one.name).join(" ") }
