// These go through `cover_for`, so they judge the search with the effort that an employee gets.
import random
import ./catalog { Rating, actions_allowed_by, risk_of }
import ./samples { actions, catalog_of, names, roster, tangled }

fn without_teams(stocked: Catalog, wanted: [Text]) -> Cover {
  cover_for(stocked, Teams(), "ann", wanted)
}

test "the least risky roles are offered, even if each looks worse than another by itself" {
  found = without_teams(catalog_of("ea fa ga eb fc gd", [5, 2, 2, 2]), actions("efg"))
  expect names(found.roles) == "ea fa ga"
}

test "a role is offered as it is today, and not at all once it's removed" {
  var stocked = catalog_of("a ab c", [])
  stocked.define("a", Set.of(actions("ade")), "wider")
  stocked.retire("c")
  found = without_teams(stocked, actions("ac"))
  expect found.versions() == ["ab"] and found.uncovered == ["c"]
  expect without_teams(stocked, actions("d")).versions() == ["wider"]
}

// The plain version, in which a set of actions is the bits of a number. It lists every set that
// some roles allow between them, and returns the least risk and then the fewest roles. Each
// of `closed` is the actions of a team that the employee isn't in.
fn best_possible(roles: [Int], risks: [Rating], wanted: Int, closed: [Int] = []) -> (Int, Int) {
  var fewest_roles = Map.of_pairs([(0, 0)]), coverable = 0
  for role in roles {
    coverable |= role & wanted
    for entry in fewest_roles.entry_list() {
      edit fewest = fewest_roles.get_or_insert(entry.key | role, entry.value + 1)
      fewest = min(fewest, entry.value + 1)
    }
  }

  scores = fewest_roles.filter_map((allowed, count) => {
    if (allowed & coverable) != coverable { return none }
    consents = closed.count(owned => (owned & allowed) != 0)
    (positions_in(allowed).sum(at => risks[at]) + 20 * consents, count)
  })

  scores.min() else panic("all of the roles together cover it")
}

const action_count = 14

fn positions_in(bits: Int) -> List<Int> {
  List.filled_by(action_count, at => Int(at)).filter(at => ((bits >> at) & 1) == 1)
}

fn actions_in(bits: Int) -> List<Text> { positions_in(bits).map(at => "a{at}") }

test "from 40 roles, no combination is less risky than the offer" (seed: u64) {
  var rng = random.new(seed), stocked = Catalog()
  risks = List.filled_by(action_count, _ => Rating(1 + rng.below(50)))
  roles = List.filled_by(40, _ => rng.below(1 << action_count) & rng.below(1 << action_count))
  for at, risk in risks { stocked.rate("a{at}", risk) }
  for at, role in roles { stocked.define("r{at}", Set.of(actions_in(role)), "v{at}") }

  wanted = rng.below(1 << action_count)
  found = without_teams(stocked, actions_in(wanted))
  expect (risk_of(stocked.ratings, actions_allowed_by(found.roles)), Int(found.roles.size))
    == best_possible(roles, risks, wanted)
}

// The search can't finish these, so the limits are what it found when this was written. With a
// quarter of the effort it does worse on four of them, and with none, 10 to 25% worse on all.
test "an offer from a catalog that's too tangled to finish is no riskier than it used to be" {
  (seed, limit) = each((0, 494), (1, 445), (2, 443), (3, 472), (4, 410))
  stocked = tangled(u64(seed))
  found = without_teams(stocked, List.filled_by(30, at => "wanted{at}"))
  expect found.uncovered.is_empty()
  expect risk_of(stocked.ratings, actions_allowed_by(found.roles)) <= limit
}

fn sparse_bits(edit rng: random.Rng) -> Int {
  rng.below(1 << action_count) & rng.below(1 << action_count)
}

test "no combination is better than the offer, if each consent counts as 20" (seed: u64) {
  var rng = random.new(seed), stocked = Catalog(), teams = Teams(), closed = List<Int>()
  risks = List.filled_by(action_count, _ => Rating(1 + rng.below(30)))
  roles = List.filled_by(1 + rng.below(30), _ => sparse_bits(edit rng))
  for at, risk in risks { stocked.rate("a{at}", risk) }
  for at, role in roles { stocked.define("r{at}", Set.of(actions_in(role)), "v{at}") }

  var unowned = (1 << action_count) - 1
  for at, people in [roster("ann"), roster("bo", "ann"), roster("bo"), roster("bo"), roster("cy")] {
    owned = unowned & sparse_bits(edit rng)
    unowned &= ~owned
    teams.define("t{at}", people, Set.of(actions_in(owned)))
    if at >= 2 { closed.push(owned) }
  }

  wanted = sparse_bits(edit rng)
  found = cover_for(stocked, teams, "ann", actions_in(wanted))
  allowed = actions_allowed_by(found.roles)
  consents = closed.count(owned => actions_in(owned).any(action => allowed.has(action)))
  expect (risk_of(stocked.ratings, allowed) + 20 * consents, Int(found.roles.size))
    == best_possible(roles, risks, wanted, closed)
}

test "consents that every cover needs don't change the offer from a tangled catalog" {
  (stocked, wanted) = (tangled(0), List.filled_by(30, at => "wanted{at}"))
  var teams = Teams()
  for action in wanted { teams.define(action, roster("olga"), Set.of([action])) }
  expect cover_for(stocked, teams, "ann", wanted).versions()
    == without_teams(stocked, wanted).versions()
}
