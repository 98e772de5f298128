import random
import server/store
import ./offer
import ./samples { actions, letters_in, ratings, role, roles, tangled }
import ./teams

const z_is_risky: List<catalog.Rating> = List.filled(25, catalog.Rating(1)) + [100]

// Reports on jobs that have these needs, and none of whose roles are left.
fn report_on(all_roles: [Role], rated: Ratings, jobs: [List<Text>]) -> Report {
  report(all_roles, rated, jobs.map(needs => Outcome { needs, versions: ["gone"] }))
}

fn reported(catalog_roles: Str, jobs: Str) -> List<Text> {
  found =
    report_on(roles(catalog_roles), ratings(z_is_risky), jobs.words().map(job => actions(job)))
  found.missing_roles.map(
    one => "{one.actions.join("")} saves {one.avoided_excess} in {one.elevations}"
  )
}

test "the role that would have avoided the most comes first" {
  expect reported("az bc", "b a a b b") == ["a saves 200 in 2", "b saves 3 in 3"]
}

test "one role can serve jobs that differ" {
  expect reported("abcz", "ab bc ac").first() == "abc saves 300 in 3"
}

test "a role can replace one part of jobs that differ, or several roles that share their excess" {
  expect reported("az b c", "ab ac").first() == "a saves 200 in 2"
  expect reported("az bz", "ab") == ["ab saves 100 in 1"]
}

test "nothing is missing once it has been added, or if no role allows the job any more" {
  expect reported("az a", "a a").is_empty() and reported("bz", "a").is_empty()
  expect reported("az", "").is_empty()
}

// The plain version: what the jobs get needlessly, if each is covered as an offer would be.
fn total_excess(all_roles: [Role], rated: Ratings, jobs: [List<Text>]) -> Int {
  jobs.sum(job => {
    chosen = Finder(all_roles, rated).propose(job, 10_000_000)
    risk_of(rated, catalog.actions_allowed_by(chosen).difference(Set.of(job)))
  })
}

test "adding a reported role saves at least what was promised" (seed: u64) {
  var rng = random.new(seed)
  rated = ratings(List.filled_by(8, _ => 1 + rng.below(9)))
  all_roles = List.filled_by(1 + rng.below(6), _ => role(letters_in(u8(rng.below(256)))))
  jobs = List.filled_by(rng.below(6), _ => actions(letters_in(u8(rng.below(256) & rng.below(256)))))

  found = report_on(all_roles, rated, jobs)
  expect found.excess == total_excess(all_roles, rated, jobs)
  expect found.missing_roles.is_empty() == (found.excess == 0)
  for missing in found.missing_roles {
    improved = all_roles + [role(missing.actions.join(""))]
    expect found.excess - total_excess(improved, rated, jobs) >= missing.avoided_excess
  }
}

test "however tangled the catalog, no more excess is reported than was granted" {
  (stocked, size) = (tangled(u64(each(0..4))), each(12, 20, 30))
  needs = List.filled_by(size, at => "wanted{at}").sorted()
  granted = offer.cover_for(stocked, teams.Teams(), "ann", needs)
  needless = catalog.actions_allowed_by(granted.roles).difference(Set.of(needs))

  found =
    report(stocked.roles(), stocked.ratings, [Outcome { needs, versions: granted.versions() }])
  expect 0 < found.excess <= risk_of(stocked.ratings, needless)
  expect found.missing_roles[0].avoided_excess == found.excess
}

test "only the best 20 roles are listed" {
  letters = actions("abcdefghijklmnopqrstu")
  jobs = letters + letters[1..]  // Only the first is needed just once.
  found = reported(letters.map(letter => "{letter}z").join(" "), jobs.join(" "))
  expect found == letters[1..].map(letter => "{letter} saves 200 in 2")
}

test "the 200 most promising roles are tried" {
  // The role xy promises 198, and turns out to save 394. Each decoy promises 200, and saves that.
  decoys = each(199, 200)
  var rated = ratings([99, 100]), all_roles = roles("xa ya")
  var jobs = ["xy", "xy", "x", "y"].map(job => actions(job))
  for i in 0..decoys {
    name = "decoy{i}"
    rated.put(name, 1)
    all_roles.push(Role { name, version: name, actions: Frozen.of(Set.of([name, "b"])) })
    jobs += [[name], [name]]
  }

  best = report_on(all_roles, rated, jobs).missing_roles[0]
  expect best.avoided_excess == if decoys == 199 { 394 } else { 200 }
}

fn draw_from(edit rng: random.Rng, choices: [Text], count: Int) -> List<Text> {
  var shuffled = copy choices
  rng.shuffle(edit shuffled)
  shuffled.first_items(count).sorted()
}

// Draws up to six systems, and jobs that each keep to one. A few more span two, or are unrelated.
fn draw_systems(edit rng: random.Rng, edit rated: Ratings) -> (List<List<Text>>, List<List<Text>>) {
  systems = List.filled_by(1 + rng.below(6), system => {
    List.filled_by(3 + rng.below(12), at => "{system}:{at}")
  })

  var jobs = List<List<Text>>()
  for system in systems {
    (least_risk, spread) = (1 + rng.below(20), [1, 1, 30][rng.below(3)])
    for action in system {
      rated.put(action, catalog.Rating(least_risk + rng.below(spread)))
    }

    size = 1 + rng.below(8)
    for _ in 0..5 + rng.below(150) { jobs.push(draw_from(edit rng, system, size)) }
  }

  in_systems = systems.flat_map(system => copy system)
  for _ in 0..rng.below(6) { jobs.push(draw_from(edit rng, in_systems, 2)) }
  for at in 0..rng.below(4) {
    rated.put("odd:{at}", catalog.Rating([1, 50, 1_000][rng.below(3)]))
    jobs.push(draw_from(edit rng, in_systems, rng.below(2)) + ["odd:{at}"])
  }

  (systems, jobs)
}

fn excess_with(added: [Text], all_roles: [Role], rated: Ratings, jobs: [List<Text>]) -> Int {
  new = Role { name: "new", version: "new", actions: Frozen.of(Set.of(added)) }
  total_excess(all_roles + [new], rated, jobs)
}

// The search can miss the very best, so the seeds are fixed, and it may fall short by a tenth.
test "the first role is about as good as one for any system that a broad role serves" {
  var rng = random.new(u64(each(0..200))), rated: Ratings = store.Table()
  (systems, jobs) = draw_systems(edit rng, edit rated)
  broad = [Role { name: "all", version: "all", actions: Frozen.of(Set.of(rated.all().keys())) }]
  found = report_on(broad, rated, jobs)
  saving = found.missing_roles.first()?.avoided_excess else 0
  for system in systems {
    expect saving * 10 >= (found.excess - excess_with(system, broad, rated, jobs)) * 9
  }

  if found.missing_roles.first() is some(first) {
    expect saving <= found.excess - excess_with(first.actions, broad, rated, jobs)
  }
}
