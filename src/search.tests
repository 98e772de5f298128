import random
import ./samples { actions, letters_in, names, ratings, role, roles }

const plenty = 10_000_000

test "two narrow roles beat a broad one, unless what they add is riskier" {
  all_roles = roles("cdb ca da")
  expect names(Finder(all_roles, ratings([1, 5])).propose(actions("cd"), plenty)) == "ca da"
  expect names(Finder(all_roles, ratings([5, 1])).propose(actions("cd"), plenty)) == "cdb"
}

test "an extra action that several roles share is counted once" {
  finder = Finder(roles("ea fa ga eb fc gd"), ratings([5, 2, 2, 2]))
  expect names(finder.propose(actions("efg"), plenty).sorted_by(one => one.name)) == "ea fa ga"
}

test "of equally risky covers, the one with the fewest roles wins" {
  expect names(Finder(roles("a b c ab"), ratings()).propose(actions("abc"), plenty)) == "c ab"
}

test "with no effort, it still tries the first path and each single role" {
  finder = Finder(roles("da eb dec"), ratings([1, 10, 21]))
  expect names(finder.propose(actions("de"), 0)) == "da eb"
  expect names(Finder(roles("dea fb defc"), ratings([4, 4, 7])).propose(actions("def"), 0))
    == "defc"
}

// The plain version: the risk and the size of a set of roles, or none if it misses an action.
fn score(chosen: [Role], wanted: [Text], rated: Ratings) -> (Int, Int)? {
  is_allowed = actions("abcdefgh").filter(action => chosen.any(one => one.actions.has(action)))
  if not wanted.all(action => is_allowed.has(action)) { return none }
  (is_allowed.sum(action => rated.get(action) else 0), chosen.size)
}

test "it finds what trying every combination finds" (seed: u64) {
  var rng = random.new(seed)
  rated = ratings(List.filled_by(8, _ => 1 + rng.below(9)))
  all_roles =
    List.filled_by(rng.below(10), _ => role(letters_in(u8(rng.below(256) & rng.below(256)))))
  wanted = actions(letters_in(u8(rng.below(256))))
  coverable = wanted.filter(action => all_roles.any(one => one.actions.has(action)))

  var scores = List<(Int, Int)>()
  for bits in 0..(1 << all_roles.size) {
    var chosen = List<Role>()
    for at, one in all_roles {
      if ((bits >> at) & 1) == 1 { chosen.push(one) }
    }

    if score(chosen, coverable, rated) is some(found) { scores.push(found) }
  }

  finder = Finder(all_roles, rated)
  expect score(finder.propose(wanted, plenty), coverable, rated) == scores.min()
  expect score(finder.propose(wanted, 0), coverable, rated) is not none
}
