// Finds the roles that the catalog lacks. Past jobs are covered again from today's catalog, so a
// role stops being reported once it has been added, or one that's as good.
import json { Json }
import ./catalog { Catalog, Ratings, Role, rating_of, risk_of }
import ./cover { Cover }
import ./elevation { Elevation }
import ./narrowing { Idea, Swap }
import ./search { Finder }

const effort_per_job = 200_000
const roles_reported = 20

// How many ideas of each kind are weighed.
const max_ideas_for_one_or_all = 200
const max_ideas_for_some = 20

// `avoided_excess` is for adding just this role, and `replaces` has the roles that it would spare.
pub data MissingRole {
  actions: List<Text>,
  risk: Int,
  avoided_excess: Int,
  elevations: Int,
  replaces: List<Text>,
}

// `excess` is the risk that today's catalog would give all of these elevations needlessly.
pub data Report { elevations: Int, excess: Int, missing_roles: List<MissingRole> }
pub Report is Json

// The actions that an elevation turned out to need, sorted, and the versions of its roles.
pub data Outcome { needs: List<Text>, versions: List<Text> }

// Actions that it was never granted are left out, and so is a suggestion that wasn't used.
pub fn outcome_of(catalog: Catalog, finished: Elevation) -> Outcome {
  granted = finished.leases.map(lease => catalog.actions_of(lease.version))
  needs = (finished.refused + finished.needed_later).filter(
    action => granted.any(actions => actions.has(action))
  )
  Outcome { needs: needs.sorted(), versions: finished.versions() }
}

// `count` elevations had just these needs.
data Job { needs: List<Text>, count: Int, excess: Int, swaps: List<Swap> }

// The swaps of all the jobs, by the sorted names of the roles that they'd replace.
type SwapsByRoles = Map<List<Text>, List<read Swap>>

pub fn report(all_roles: [Role], ratings: Ratings, past: [Outcome]) -> Report {
  var counts = Map<Outcome, Int>()
  for outcome in past { counts.increment(outcome) }
  finder = Finder(all_roles, ratings)
  jobs = counts.map((outcome, count) => replay(finder, outcome, count))

  by_roles = swaps_by_roles(jobs)
  var tried = Set.of(ideas_for_one_or_all(jobs, by_roles))
  tried.extend(ideas_for_some(by_roles, ratings))

  by_first_action = swaps_by_first_action(jobs)
  var missing = tried.keys()
    .map(actions => Set.of(actions))
    .filter(idea => not all_roles.any(role => role.actions.value == idea))
    .map(idea => weigh(idea, jobs, by_first_action, ratings))

  missing.retain(role => role.avoided_excess > 0)
  missing.sort_by(role => (-role.avoided_excess, role.risk))
  missing.truncate(roles_reported)
  Report {
    elevations: past.size,
    excess: jobs.sum(job => job.excess * job.count),
    missing_roles: missing,
  }
}

// This searches with far less effort than an offer does, so the roles that were granted may be
// better.
fn best_cover(finder: Finder, outcome: Outcome) -> Cover {
  needs = outcome.needs
  searched = cover.settle([], needs, finder.propose(needs, effort_per_job))
  granted = outcome.versions
    .filter_map(version => finder.role(version))
    .filter(role => needs.any(action => role.actions.has(action)))
  kept = cover.settle(searched.roles, needs, granted)
  if finder.excess_of(kept.roles, needs).total < finder.excess_of(searched.roles, needs).total {
    kept
  } else {
    searched
  }
}

// A new role might replace any one of a job's roles, or all of them.
fn replay(finder: Finder, outcome: Outcome, count: Int) -> Job {
  found = best_cover(finder, outcome)
  needs = outcome.needs.filter(action => not found.uncovered.has(action))
  excess = finder.excess_of(found.roles, needs)

  var swaps = List<Swap>()
  for at, role in found.roles {
    must_allow = needs.filter(action => cover.alone_allows(found.roles, at, action))
    swaps.push(Swap { roles: [role.name], must_allow, excess: excess.only_from[at], count })
  }

  if found.roles.size > 1 {
    swaps.push(Swap {
      roles: found.roles.map(role => role.name),
      must_allow: needs,
      excess: excess.total,
      count,
    })
  }

  Job { needs, count, excess: excess.total, swaps: swaps.filter(swap => swap.excess > 0) }
}

fn swaps_by_roles(jobs: [Job]) -> SwapsByRoles {
  var by_roles: SwapsByRoles = Map()
  for job in jobs {
    for swap in job.swaps { by_roles.get_or_insert(swap.roles.sorted(), []).push(swap) }
  }

  by_roles
}

// Returns the most promising of the roles that would serve one job, or all the jobs that took a
// role.
fn ideas_for_one_or_all(jobs: [Job], by_roles: SwapsByRoles) -> List<List<Text>> {
  var promises = Map<List<Text>, Int>()
  for job in jobs {
    for swap in job.swaps {
      promises.get_or_insert(swap.must_allow, 0) += swap.excess * swap.count
    }
  }

  for roles, swaps in by_roles {
    if roles.size > 1 { continue }
    cut = narrowing.cut_for_all(swaps)
    edit promise = promises.get_or_insert(cut.actions, 0)
    promise = max(promise, cut.promise)
  }

  ideas = promises.map((actions, promise) => Idea { actions, promise })
  most_promising(ideas, max_ideas_for_one_or_all)
}

// Returns the most promising of the roles that would serve just some of the jobs that took the same
// roles.
fn ideas_for_some(by_roles: SwapsByRoles, ratings: Ratings) -> List<List<Text>> {
  var ideas = List<Idea>()
  for _, swaps in by_roles { ideas.append(narrowing.cuts_for_some(swaps, ratings)) }
  most_promising(ideas, max_ideas_for_some)
}

fn most_promising(take ideas: List<Idea>, count: Size) -> List<List<Text>> {
  ideas.sort_by(idea => -idea.promise)
  ideas.first_items(count).map(idea => idea.actions)
}

// The position of a job, and of one of its swaps.
data SwapPlace { job: Size, swap: Size }

// Where each swap is, by the first action that it has to allow. A history may have 200,000 swaps,
// which are too many to try on every idea.
type SwapsByFirstAction = Map<Text, List<SwapPlace>>

fn swaps_by_first_action(jobs: [Job]) -> SwapsByFirstAction {
  var places: SwapsByFirstAction = Map()
  for job_at, job in jobs {
    for swap_at, swap in job.swaps {
      first = swap.must_allow.first() else panic("a cover has no spare role")
      places.get_or_insert(first, []).push(SwapPlace { job: job_at, swap: swap_at })
    }
  }

  places
}

// All of the idea that a job doesn't need is counted against it, so the saving is never overstated.
fn weigh(
  idea: Set<Text>,
  jobs: [Job],
  by_first_action: SwapsByFirstAction,
  ratings: Ratings,
) -> MissingRole {
  var possible = Map<Size, List<Size>>()  // The swaps that the idea allows, by the job.
  for action in idea {
    for place in by_first_action.get(action) else continue {
      if jobs[place.job].swaps[place.swap].must_allow.all(needed => idea.has(needed)) {
        possible.get_or_insert(place.job, []).push(place.swap)
      }
    }
  }

  risks = Map.of(idea.keys(), action => (action, rating_of(ratings, action)))
  risk = risk_of(ratings, idea)
  var avoided_excess = 0, elevations = 0, replaces = Set<Text>()
  for job_at, choices in possible {
    job = jobs[job_at]
    swap = job.swaps[choices.min_by(at => (-job.swaps[at].excess, at)) else continue]
    new_excess = risk - job.needs.sum(action => risks.get(action) else 0)
    if new_excess >= swap.excess { continue }
    avoided_excess += (swap.excess - new_excess) * job.count
    elevations += job.count
    replaces.extend(swap.roles)
  }

  MissingRole {
    actions: idea.keys().sorted(),
    risk,
    avoided_excess,
    elevations,
    replaces: replaces.keys().sorted(),
  }
}
