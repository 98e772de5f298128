// Who may see and do what with elevations.
import error
import server/http { SignedIn }
import server/saved_state { Tx }
import ./elevation { Elevation }
import ./policy { Rank }
import ./state { State }

pub data Viewer { id: Text, rank: Rank }

pub fn viewer_for(caller: SignedIn<Text>) -> Viewer {
  Viewer { id: caller.id, rank: Rank.of_level(caller.role) }
}

pub fn writer_for(tx: Tx) -> Viewer { Viewer { id: tx.user_id, rank: Rank.of_level(tx.role) } }

pub type Task = ask | review | check

pub table may(rank: Rank, task: Task) -> Bool {
  :employee                       | :ask            => true
  :manager or :security or :admin | :ask or :review => true
  :gateway                        | :check          => true
  _                               | _               => false
}

pub fn Viewer.permit(self, task: Task) {
  if not may(@rank, task) { fail error.forbidden(code: "not_allowed") }
}

// Returns the elevation as it stands now. One that the viewer may not see gets 404.
pub fn Viewer.find(self, state: State, id: Str, now: Moment) -> Elevation {
  claim if succeeds {
    result.employee == @id or @rank is :manager | :security | :admin
  }

  found = error.found(state.elevations.get(id)).as_of(now)
  if found.employee != @id and not may(@rank, :review) { fail error.not_found() }
  found
}
