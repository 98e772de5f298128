// Learns from past elevations which further actions a job usually goes on to need.
// backlog.stet decides when each is learned from.
import json { Json }
import server/store
import ./elevation { Elevation }
import ./state { State }

const people_asked = 50  // For each action, only this many people count: those who asked last.
const least_people = 3   // So that one or two people can't plant a suggestion.

pub data LessonIndexes { newest: store.Index<(Text, Text)> }  // By action and elevation.

pub LessonIndexes is store.Indexes<(Text, Text), Text> {
  fn add_keys(edit self, key: (Text, Text), id: Text) { @newest.add((key.0, id)) }
}

// For each refused action and employee, the id of their last ended elevation that began with it.
// That gives everyone one vote, however often they ask.
pub type Lessons = store.Table<(Text, Text), Text, store.InMemory, LessonIndexes>

// Each elevation is compared with the one that counts so far, so an employee's have to come here in
// the order that they ended. One during which nothing was tried doesn't show what the job needs.
pub fn learn(edit state: State, id: Str, ended: Elevation) {
  if ended.needed_later.is_empty() and ended.leases.all(lease => lease.last_used_at is none) {
    return
  }

  needs = Set.of(ended.needed_later)
  for action in ended.refused {
    if state.lessons.get((action, ended.employee)) is some(last) and last < id {
      if state.elevations.read(last, earlier => shows_more(earlier, ended, needs)) == true {
        continue
      }
    }

    state.lessons.put((action, ended.employee), id)
  }
}

// A request that renews or adds to an earlier one starts partway through the job, so it can miss
// refusals that the earlier one met.
fn shows_more(earlier: Elevation, sequel: Elevation, sequel_needs: Set<Text>) -> Bool {
  is_same_job = earlier.counts_until() is some(until) and sequel.requested_at < until
  is_same_job and not earlier.needed_later.all(action => sequel_needs.has(action))
}

// Of `out_of` people who were refused `after`, and not yet `action`, `people` went on to need it.
pub data Suggestion { action: Text, after: Text, people: Int, out_of: Int }
pub Suggestion is Json

// Returns each action that usually follows one of these, with the likeliest first.
pub fn suggest(state: State, refused: [Text]) -> List<Suggestion> {
  var all = refused.flat_map(action => {
    newest = state.lessons.all_by(it => it.newest).under(action).reversed().limit(people_asked)
    usual_followers(action, newest.values().map(id => state.elevation(id)))
  })

  all.sort_by(found => (-F64(found.people) / F64(found.out_of), -found.people, found.action[..]))
  var seen = Set.of(refused), suggestions = List<Suggestion>()
  for found in all {
    if not seen.has(found.action) { suggestions.push(found) }
    seen.add(found.action)
  }

  suggestions
}

fn usual_followers(after: Str, jobs: [Elevation]) -> List<Suggestion> {
  var needed_later = Map<Text, Int>(), known_at_start = Map<Text, Int>()
  for job in jobs {
    for action in job.needed_later { needed_later.increment(action) }
    for action in job.refused { known_at_start.increment(action) }
  }

  needed_later.filter_map((action, people) => {
    out_of = jobs.size - (known_at_start.get(action) else 0)
    if people >= least_people and people * 2 > out_of {
      Suggestion { action, after, people, out_of }
    } else {
      none
    }
  })
}
