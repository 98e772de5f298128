// Who may see and do what with elevations.
import error
import server/http { SignedIn }
import server/saved_state { Tx }
import ./elevation { Elevation }
import ./policy { Rank }
import ./state { State }

pub data Viewer { id: Text, rank: Rank }

pub fn viewer_for(caller: SignedIn<Text>) -> Viewer {
  Viewer { id: caller.id, rank: Rank.of_level(caller.role) }
}

pub fn writer_for(tx: Tx) -> Viewer { Viewer { id: tx.user_id, rank: Rank.of_level(tx.role) } }

pub type Task = ask | review | check

pub table may(rank: Rank, task: Task) -> Bool {
  :employee                       | :ask            => true
  :manager or :security or :admin | :ask or :review => true
  :gateway                        | :check          => true
  _                               | _               => false
}

pub fn Viewer.permit(self, task: Task) {
  if not may(@rank, task) { fail error.forbidden(code: "not_allowed") }
}

// `tx.role` is from when the request began, and the library refuses the change only if that level
// has since been lowered. But a gateway's is above an employee's and below a manager's, so someone
// can lose a right by being raised.
pub fn permit_writer(tx: Tx, task: Task) {
  writer_for(tx).permit(task)
  member = tx.members.get(tx.user_id) else panic("accounts are never removed")
  Viewer { id: member.id, rank: Rank.of_level(member.role) }.permit(task)
}

// Returns the elevation as it stands now. One that the viewer may not see gets 404.
pub fn Viewer.find(self, state: State, id: Str, now: Moment) -> Elevation {
  claim if succeeds {
    result.employee == @id or @rank is :manager | :security | :admin
  }

  found = error.found(state.elevations.get(id)).as_of(now)
  if found.employee != @id and not may(@rank, :review) { fail error.not_found() }
  found
}

type Outcome = found(Elevation) | refused(error.Error)

fn outcome_of(viewer: Viewer, state: State, id: Str, now: Moment) -> Outcome {
  :found(viewer.find(state, id, now) catch refusal { return :refused(refusal) })
}

// Nothing calls this. It proves that adding, changing or removing someone else's elevation makes no
// difference to what anyone but an approver gets from `find`, even if that's a refusal.
pub fn others_elevations_are_hidden(
  edit state: State,
  viewer: Viewer,
  asked_id: Str,
  now: Moment,
  id: Str,
  replacement: Elevation?,
) -> ProofOnly<Bool> fails nothing {
  claim result

  is_own = state.elevations.get(id)?.employee == viewer.id or replacement?.employee == viewer.id
  if is_own or viewer.rank is :manager | :security | :admin { return proof_only(true) }

  before = outcome_of(viewer, state, asked_id, now)
  if replacement is some(row) { state.elevations.put(id, row) } else { state.elevations.remove(id) }
  proof_only(identical(before, outcome_of(viewer, state, asked_id, now)))
}
