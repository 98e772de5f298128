// Finds the roles that the catalog lacks. Past jobs are covered again from today's catalog, so a
// role stops being reported once it has been added, or one that's as good.
import json { Json }
import ./catalog { Catalog, Ratings, Role, rating_of, risk_of }
import ./cover { Cover }
import ./elevation { Elevation }
import ./narrowing { Demand }
import ./search { Finder }

const effort_per_job = 200_000
const ideas_tried = 200
const roles_reported = 20

// `avoided_excess` is for adding just this role, and `replaces` has the roles that it would spare.
pub data MissingRole {
  actions: List<Text>,
  risk: Int,
  avoided_excess: Int,
  elevations: Int,
  replaces: List<Text>,
}

// `excess` is the risk that today's catalog would give all of these elevations needlessly.
pub data Report { elevations: Int, excess: Int, missing_roles: List<MissingRole> }
pub Report is Json

// The actions that an elevation turned out to need, sorted, and the versions of its roles.
pub data Outcome { needs: List<Text>, versions: List<Text> }

// Actions that it was never granted are left out, and so is a suggestion that wasn't used.
pub fn outcome_of(catalog: Catalog, finished: Elevation) -> Outcome {
  granted = finished.leases.map(lease => catalog.actions_of(lease.version))
  needs = (finished.refused + finished.needed_later).filter(
    action => granted.any(actions => actions.has(action))
  )
  Outcome { needs: needs.sorted(), versions: finished.versions() }
}

// `count` elevations had just these needs.
data Job { needs: List<Text>, count: Int, excess: Int, swaps: List<Swap> }

// A new role that allows all of `must_allow` could replace `roles`, and so avoid `excess`.
data Swap { roles: List<Text>, must_allow: List<Text>, excess: Int }

pub fn report(all_roles: [Role], ratings: Ratings, past: [Outcome]) -> Report {
  var counts = Map<Outcome, Int>()
  for outcome in past { counts.increment(outcome) }
  finder = Finder(all_roles, ratings)
  jobs = counts.map((outcome, count) => replay(finder, outcome, count))

  var tried = Set.of(ideas(jobs))
  tried.extend(shared_ideas(jobs, ratings))
  starts = swaps_by_first_action(jobs)
  var missing = tried.keys()
    .map(actions => Set.of(actions))
    .filter(idea => not all_roles.any(role => role.actions.value == idea))
    .map(idea => weigh(idea, jobs, starts, ratings))

  missing.retain(role => role.avoided_excess > 0)
  missing.sort_by(role => (-role.avoided_excess, role.risk))
  missing.truncate(roles_reported)
  Report {
    elevations: past.size,
    excess: jobs.sum(job => job.excess * job.count),
    missing_roles: missing,
  }
}

// This searches with far less effort than an offer does, so the roles that were granted may be
// better.
fn best_cover(finder: Finder, outcome: Outcome) -> Cover {
  needs = outcome.needs
  searched = cover.settle([], needs, finder.propose(needs, effort_per_job))
  granted = outcome.versions
    .filter_map(version => finder.role(version))
    .filter(role => needs.any(action => role.actions.has(action)))
  kept = cover.settle(searched.roles, needs, granted)
  if finder.excess_of(kept.roles, needs).total < finder.excess_of(searched.roles, needs).total {
    kept
  } else {
    searched
  }
}

// A new role might replace any one of a job's roles, or all of them.
fn replay(finder: Finder, outcome: Outcome, count: Int) -> Job {
  found = best_cover(finder, outcome)
  needs = outcome.needs.filter(action => not found.uncovered.has(action))
  excess = finder.excess_of(found.roles, needs)

  var swaps = List<Swap>()
  for at, role in found.roles {
    must_allow = needs.filter(action => cover.alone_allows(found.roles, at, action))
    swaps.push(Swap { roles: [role.name], must_allow, excess: excess.only_from[at] })
  }

  if found.roles.size > 1 {
    swaps.push(Swap {
      roles: found.roles.map(role => role.name),
      must_allow: needs,
      excess: excess.total,
    })
  }

  Job { needs, count, excess: excess.total, swaps: swaps.filter(swap => swap.excess > 0) }
}

// Returns the most promising new roles. Each is either just what one swap takes, or a role of
// today's that's been cut down to what all the jobs took it for.
fn ideas(jobs: [Job]) -> List<List<Text>> {
  var promise = Map<List<Text>, Int>(), cut_down = Map<Text, (Set<Text>, Int)>()
  for job in jobs {
    for swap in job.swaps {
      promise.get_or_insert(swap.must_allow, 0) += swap.excess * job.count
      [name] = swap.roles else continue
      edit role = cut_down.get_or_insert(name, (Set(), 0))
      role.0.extend(swap.must_allow)
      role.1 += swap.excess * job.count
    }
  }

  for _, (actions, excess) in cut_down {
    edit best = promise.get_or_insert(actions.keys().sorted(), 0)
    best = max(best, excess)
  }

  promise.entry_list()
    .sorted_by(entry => -entry.value)
    .first_items(ideas_tried)
    .map(entry => entry.key)
}

// Returns the best of the roles that serve only some of the jobs which took the same roles. One odd
// job can make a role for all of them as risky as what it would replace.
fn shared_ideas(jobs: [Job], ratings: Ratings) -> List<List<Text>> {
  var demands = Map<List<Text>, List<Demand>>()  // By the roles that would be replaced.
  for job in jobs {
    for swap in job.swaps {
      demand = Demand { actions: swap.must_allow, excess: swap.excess, count: job.count }
      demands.get_or_insert(swap.roles.sorted(), []).push(demand)
    }
  }

  var found = List<narrowing.Narrower>()
  for _, alike in demands { found.append(narrowing.narrower_roles(alike, ratings)) }
  found.sort_by(role => -role.saving)
  found.first_items(roles_reported).map(role => role.actions)
}

// The positions of each job and its swap, by the first action that the swap has to allow. A history
// may have 200,000 swaps, which are too many to try on every idea.
type Starts = Map<Text, List<(Size, Size)>>

fn swaps_by_first_action(jobs: [Job]) -> Starts {
  var starts: Starts = Map()
  for job_at, job in jobs {
    for at, swap in job.swaps {
      first = swap.must_allow.first() else panic("a cover has no spare role")
      starts.get_or_insert(first, []).push((job_at, at))
    }
  }

  starts
}

// All of the idea that a job doesn't need is counted against it, so the saving is never overstated.
fn weigh(idea: Set<Text>, jobs: [Job], starts: Starts, ratings: Ratings) -> MissingRole {
  var possible = Map<Size, List<Size>>()  // The swaps that the idea allows, by the job.
  for action in idea {
    for (job_at, at) in starts.get(action) else continue {
      if jobs[job_at].swaps[at].must_allow.all(needed => idea.has(needed)) {
        possible.get_or_insert(job_at, []).push(at)
      }
    }
  }

  risks = Map.of(idea.keys(), action => (action, rating_of(ratings, action)))
  risk = risk_of(ratings, idea)
  var avoided_excess = 0, elevations = 0, replaces = Set<Text>()
  for job_at, choices in possible {
    job = jobs[job_at]
    swap = job.swaps[choices.min_by(at => (-job.swaps[at].excess, at)) else continue]
    new_excess = risk - job.needs.sum(action => risks.get(action) else 0)
    if new_excess >= swap.excess { continue }
    avoided_excess += (swap.excess - new_excess) * job.count
    elevations += job.count
    replaces.extend(swap.roles)
  }

  MissingRole {
    actions: idea.keys().sorted(),
    risk,
    avoided_excess,
    elevations,
    replaces: replaces.keys().sorted(),
  }
}
