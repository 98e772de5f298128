// These go through `cover_for`, so they judge the search with the effort that an employee gets.
import random
import ./catalog { Rating, actions_allowed_by, risk_of }
import ./samples { actions, names, tangled }

fn catalog_of(role_names: Str, risks: [Rating]) -> Catalog {
  var stocked = Catalog()
  for at, action in actions("abcdefgh") { stocked.rate(action, risks.get(at) else 1) }
  for name in role_names.words() { stocked.define(name, Set.of(actions(name)), name) }

  stocked
}

test "the least risky roles are offered, even if each looks worse than another by itself" {
  found = cover_for(catalog_of("ea fa ga eb fc gd", [5, 2, 2, 2]), actions("efg"))
  expect names(found.roles) == "ea fa ga"
}

test "a role is offered as it is today, and not at all once it's removed" {
  var stocked = catalog_of("a ab c", [])
  stocked.define("a", Set.of(actions("ade")), "wider")
  stocked.retire("c")
  found = cover_for(stocked, actions("ac"))
  expect found.versions() == ["ab"] and found.uncovered == ["c"]
  expect cover_for(stocked, actions("d")).versions() == ["wider"]
}

// The plain version, in which a set of actions is the bits of a number. It lists every set that
// some roles allow between them, and returns the least risk and then the fewest roles.
fn best_possible(roles: [Int], risks: [Rating], wanted: Int) -> (Int, Int) {
  var fewest_roles = Map.of_pairs([(0, 0)]), coverable = 0
  for role in roles {
    coverable |= role & wanted
    for entry in fewest_roles.entry_list() {
      edit fewest = fewest_roles.get_or_insert(entry.key | role, entry.value + 1)
      fewest = min(fewest, entry.value + 1)
    }
  }

  scores = fewest_roles.filter_map((allowed, count) => {
    if (allowed & coverable) != coverable { return none }
    (positions_in(allowed).sum(at => risks[at]), count)
  })

  scores.min() else panic("all of the roles together cover it")
}

const action_count = 14

fn positions_in(bits: Int) -> List<Int> {
  List.filled_by(action_count, at => Int(at)).filter(at => ((bits >> at) & 1) == 1)
}

fn actions_in(bits: Int) -> List<Text> { positions_in(bits).map(at => "a{at}") }

test "from 40 roles, no combination is less risky than the offer" (seed: u64) {
  var rng = random.new(seed), stocked = Catalog()
  risks = List.filled_by(action_count, _ => Rating(1 + rng.below(50)))
  roles = List.filled_by(40, _ => rng.below(1 << action_count) & rng.below(1 << action_count))
  for at, risk in risks { stocked.rate("a{at}", risk) }
  for at, role in roles { stocked.define("r{at}", Set.of(actions_in(role)), "v{at}") }

  wanted = rng.below(1 << action_count)
  found = cover_for(stocked, actions_in(wanted))
  expect (risk_of(stocked.ratings, actions_allowed_by(found.roles)), Int(found.roles.size))
    == best_possible(roles, risks, wanted)
}

// The search can't finish these, so the limits are what it found when this was written. With a
// quarter of the effort it does worse on four of them, and with none, 10 to 25% worse on all.
test "an offer from a catalog that's too tangled to finish is no riskier than it used to be" {
  (seed, limit) = each((0, 494), (1, 445), (2, 443), (3, 472), (4, 410))
  stocked = tangled(u64(seed))
  found = cover_for(stocked, List.filled_by(30, at => "wanted{at}"))
  expect found.uncovered.is_empty()
  expect risk_of(stocked.ratings, actions_allowed_by(found.roles)) <= limit
}
