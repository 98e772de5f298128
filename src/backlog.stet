// Decides when each ended elevation is learned from. That's at once if possible, but always in the
// order that its employee's ended, and never so many in one change that it can't be saved.
import server/jobs
import server/store
import ./learning { learn }
import ./state { State, database }

pub data BacklogIndexes { due: store.Due }

pub BacklogIndexes is store.Indexes<Text, Moment> {
  fn add_keys(edit self, _id: Text, due: Moment) { @due.add(due) }
}

// The ids of ended elevations that are yet to be learned from, each with when that's due.
pub type Backlog = store.Table<Text, Moment, store.InMemory, BacklogIndexes>

// Each lesson can copy several KB of the table, which the store frees a little later, and one
// change may end hundreds of elevations when memory is full. So it learns from only this many
// refused actions. `work_through` does the rest, and takes `backlog_pace` over each.
const max_per_change = 200
const backlog_pace = 10ms

// Learns from the elevations that one change has ended, or leaves them in the backlog. `ended` has
// when each did, and its id.
pub fn take_up(edit state: State, ended: [(Moment, Text)], now: Moment) {
  var actions = 0, is_up_to_date = Map<Text, Bool>()  // By employee.
  for (_, id) in ended.sorted() {
    row = state.elevation(id)
    actions += row.refused.size
    is_next = actions <= max_per_change and is_up_to_date.get_or_insert_by(row.employee, () => {
      first_waiting(state, row.employee) is none and not is_overdue(state, row.employee, now)
    })

    if is_next {
      learn(edit state, id, row)
    } else {
      state.backlog.put(id, now + backlog_pace * actions)
    }
  }
}

// The background task, which runs for as long as the server does.
pub fn work_through() {
  jobs.when_due(
    database,
    state => state.backlog.times(it => it.due),
    (state, tx, id) => { take_turn(edit state, id, tx.now) },
  )
}

// The step that's run when an elevation's turn in the backlog comes. If one of the same employee's
// ended sooner, the two swap turns.
fn take_turn(edit state: State, id: Str, now: Moment) {
  if not state.backlog.has(id) { return }  // An earlier step has swapped with it.
  employee = state.elevation(id).employee
  if is_overdue(state, employee, now) { return state.backlog.put(id, now + 1s) }

  first = first_waiting(state, employee) else panic("this one is waiting")
  turn = state.backlog.get(first) else panic("it was found there")
  learn(edit state, first, state.elevation(first))
  state.backlog.remove(first)
  if first != id { state.backlog.put(id, max(turn, now + 1ms)) }
}

// Of the employee's elevations in the backlog, returns the one that ended first.
fn first_waiting(state: State, employee: Str) -> Text? {
  if state.backlog.size() == 0 { return none }
  var waiting = List<(Moment, Text)>()
  for row in state.elevations.all_by(it => it.requested).under(employee) {
    if state.backlog.has(row.key()) and row.read(one => one.ended?.at) is some(at) {
      waiting.push((at, row.key()))
    }
  }

  waiting.min()?.1
}

// Whether one of the employee's elevations may have ended without that being saved yet.
fn is_overdue(state: State, employee: Str, now: Moment) -> Bool {
  for row in state.elevations.all_with_key(it => it.open, employee) {
    if row.read(open => open.due()) is some(due) and due <= now { return true }
  }

  false
}
