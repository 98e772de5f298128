// Learns from past elevations which further actions a job usually goes on to need.
import json { Json }
import server/store
import ./elevation { Elevation }
import ./state { Elevations }

const people_asked = 50  // For each action, only this many people's latest jobs are looked at.
const least_people = 3   // So that one or two people can't plant a suggestion.

pub data LessonIndexes { newest: store.Index<(Text, Text)> }  // By action and elevation.

pub LessonIndexes is store.Indexes<(Text, Text), Text> {
  fn add_keys(edit self, key: (Text, Text), id: Text) { @newest.add((key.0, id)) }
}

// For each refused action and employee, the id of their last ended elevation that began with it.
// That gives everyone one vote, however often they ask.
pub type Lessons = store.Table<(Text, Text), Text, store.InMemory, LessonIndexes>

pub data BacklogIndexes { due: store.Due }

pub BacklogIndexes is store.Indexes<Text, Moment> {
  fn add_keys(edit self, _id: Text, due: Moment) { @due.add(due) }
}

// The ids of ended elevations that are yet to be learned from, each with when that's due.
pub type Backlog = store.Table<Text, Moment, store.InMemory, BacklogIndexes>

// Each lesson can copy several KB of the table, which the store frees a little later, and one
// change may end hundreds of elevations when memory is full. So it learns from only this many
// refused actions. A background task does the rest, and takes `backlog_pace` over each.
const max_per_change = 200
const backlog_pace = 10ms

// Learns from the elevations that one change has ended, or leaves them in the backlog. `ended` has
// when each did, and its id.
pub fn take_up(
  edit lessons: Lessons,
  edit backlog: Backlog,
  rows: Elevations,
  ended: [(Moment, Text)],
  now: Moment,
) {
  var actions = 0, is_up_to_date = Map<Text, Bool>()  // By employee.
  for (_, id) in ended.sorted() {
    row = ended_row(rows, id)
    actions += row.refused.size
    is_next = actions <= max_per_change and is_up_to_date.get_or_insert_by(row.employee, () => {
      first_waiting(backlog, rows, row.employee) is none and not is_overdue(rows, row.employee, now)
    })

    if is_next {
      learn(edit lessons, rows, id, row)
    } else {
      backlog.put(id, now + backlog_pace * actions)
    }
  }
}

// The step that's run when an elevation's turn in the backlog comes. If one of the same employee's
// ended sooner, the two swap turns.
pub fn take_turn(
  edit lessons: Lessons,
  edit backlog: Backlog,
  rows: Elevations,
  id: Str,
  now: Moment,
) {
  if not backlog.has(id) { return }  // An earlier step has swapped with it.
  employee = ended_row(rows, id).employee
  if is_overdue(rows, employee, now) { return backlog.put(id, now + 1s) }

  first = first_waiting(backlog, rows, employee) else panic("this one is waiting")
  turn = backlog.get(first) else panic("it was found there")
  learn(edit lessons, rows, first, ended_row(rows, first))
  backlog.remove(first)
  if first != id { backlog.put(id, max(turn, now + 1ms)) }
}

fn ended_row(rows: Elevations, id: Str) -> Elevation {
  rows.get(id) else panic("elevations are never removed")
}

// Of the employee's elevations in the backlog, returns the one that ended first.
fn first_waiting(backlog: Backlog, rows: Elevations, employee: Str) -> Text? {
  if backlog.size() == 0 { return none }
  var waiting = List<(Moment, Text)>()
  for row in rows.all_by(it => it.requested).under(employee) {
    if backlog.has(row.key()) and row.read(one => one.ended?.at) is some(at) {
      waiting.push((at, row.key()))
    }
  }

  waiting.min()?.1
}

// Whether one of the employee's elevations may have ended without that being saved yet.
fn is_overdue(rows: Elevations, employee: Str, now: Moment) -> Bool {
  for row in rows.all_with_key(it => it.open, employee) {
    if row.read(open => open.due()) is some(due) and due <= now { return true }
  }

  false
}

// Each elevation is compared with the one that counts so far, so an employee's have to come here in
// the order that they ended. One during which nothing was tried doesn't show what the job needs.
fn learn(edit lessons: Lessons, rows: Elevations, id: Str, ended: Elevation) {
  if ended.needed_later.is_empty() and ended.leases.all(lease => lease.last_used_at is none) {
    return
  }

  needs = Set.of(ended.needed_later)
  for action in ended.refused {
    if lessons.get((action, ended.employee)) is some(last) and last < id {
      if rows.read(last, earlier => shows_more(earlier, ended, needs)) == true { continue }
    }

    lessons.put((action, ended.employee), id)
  }
}

// A request that renews or adds to an earlier one starts partway through the job, so it can miss
// refusals that the earlier one met.
fn shows_more(earlier: Elevation, sequel: Elevation, sequel_needs: Set<Text>) -> Bool {
  is_same_job = earlier.counts_until() is some(until) and sequel.requested_at < until
  is_same_job and not earlier.needed_later.all(action => sequel_needs.has(action))
}

// Of `out_of` people who were refused `after`, and not yet `action`, `people` went on to need it.
pub data Suggestion { action: Text, after: Text, people: Int, out_of: Int }
pub Suggestion is Json

// Returns each action that usually follows one of these, with the likeliest first.
pub fn suggest(
  lessons: Lessons,
  refused: [Text],
  elevation_for: fn(Str) -> Elevation,
) -> List<Suggestion> {
  var all = refused.flat_map(action => {
    ids = lessons.all_by(it => it.newest).under(action).reversed().limit(people_asked).values()
    usual_followers(action, ids.map(id => elevation_for(id)))
  })

  all.sort_by(found => (-F64(found.people) / F64(found.out_of), -found.people, found.action[..]))
  var seen = Set.of(refused), suggestions = List<Suggestion>()
  for found in all {
    if not seen.has(found.action) { suggestions.push(found) }
    seen.add(found.action)
  }

  suggestions
}

fn usual_followers(after: Str, jobs: [Elevation]) -> List<Suggestion> {
  var needed_later = Map<Text, Int>(), known_at_start = Map<Text, Int>()
  for job in jobs {
    for action in job.needed_later { needed_later.increment(action) }
    for action in job.refused { known_at_start.increment(action) }
  }

  needed_later.filter_map((action, people) => {
    out_of = jobs.size - (known_at_start.get(action) else 0)
    if people >= least_people and people * 2 > out_of {
      Suggestion { action, after, people, out_of }
    } else {
      none
    }
  })
}
