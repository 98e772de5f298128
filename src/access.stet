// Who may see and do what with elevations.
import error
import server/http { SignedIn }
import server/saved_state { Tx }
import ./consent { TeamCache, is_up_to_date }
import ./elevation { Elevation }
import ./policy { Rank }
import ./state { State }

pub data Viewer { id: Text, rank: Rank }

pub fn viewer_for(caller: SignedIn<Text>) -> Viewer {
  Viewer { id: caller.id, rank: Rank.of_level(caller.role) }
}

pub type Task = ask | review | check

pub table may(rank: Rank, task: Task) -> Bool {
  :employee                       | :ask            => true
  :manager or :security or :admin | :ask or :review => true
  :gateway                        | :check          => true
  _                               | _               => false
}

pub fn Viewer.permit(self, task: Task) {
  if not may(@rank, task) { fail error.forbidden(code: "not_allowed") }
}

// Returns the writer's rank when their call began, and their rank now. The library refuses a change
// if the level was lowered in between. But a gateway's level is above an employee's and below a
// manager's, so someone can also lose a right by being raised.
//
// A writer has only the rights of both ranks. A gateway and a person share none, so no one rank can
// stand for someone who has been both. That's why a person's routes call `writer_for`, and a
// gateway's calls `permit_gateway`.
fn ranks_during(tx: Tx) -> (Rank, Rank) {
  member = tx.members.get(tx.user_id) else panic("accounts are never removed")
  (Rank.of_level(tx.role), Rank.of_level(member.role))
}

// Someone who was a gateway at either time acts as one here, and so has none of a person's rights.
pub fn writer_for(tx: Tx) -> Viewer {
  (first, latest) = ranks_during(tx)
  Viewer { id: tx.user_id, rank: if latest is :gateway { latest } else { first } }
}

// Refuses anyone who wasn't a gateway at both times.
pub fn permit_gateway(tx: Tx) {
  (first, latest) = ranks_during(tx)
  Viewer { id: tx.user_id, rank: first }.permit(:check)
  Viewer { id: tx.user_id, rank: latest }.permit(:check)
}

pub fn Viewer.owns(self, state: State, team: Str) -> Bool {
  @rank is not :gateway and state.teams.has_owner(team, @id)
}

// Whether its roles, held or not, allow an action of a team that the viewer owns.
fn Viewer.oversees(self, state: State, row: Elevation) -> Bool {
  claim result == @has_stake(state, row)

  var cache: TeamCache = Map()
  @oversees_cached(state, row, edit cache)
}

fn Viewer.oversees_cached(self, state: State, row: Elevation, edit cache: TeamCache) -> Bool {
  claim if is_up_to_date(old cache, state) {
    is_up_to_date(cache, state) and result == @has_stake(state, row)
  }

  concerned = consent.teams_of_cached(state, row.versions(), edit cache)
  proof stake_is_in_a_team(self, state, row, concerned)
  concerned.any(team => @owns(state, team))
}

proof fn stake_is_in_a_team(viewer: Viewer, state: State, row: Elevation, concerned: Set<Text>) {
  claim if consent.are_teams_of(concerned, state, row.versions()) {
    viewer.has_stake(state, row) == any team in concerned { viewer.owns(state, team) }
  }

  if consent.are_teams_of(concerned, state, row.versions()) {
    prove every lease in row.leases {
      every action: Text {
        if state.catalog.version_allows(lease.version, action)
            and state.teams.owning.row(action) is some(team) {
          concerned.has(team)
        }
      }
    }
  }
}

// Anyone else is refused in the same way whether or not there's such an elevation.
pub fn Viewer.permit_denial(self, state: State, id: Str) {
  if may(@rank, :review) { return }
  if not (state.elevations.get(id) is some(row) and @oversees(state, row)) { @permit(:review) }
}

// An approver may list any team's elevations, and an owner their own team's.
pub fn Viewer.permit_team_list(self, state: State, team: Str) {
  claim succeeds
    == (state.teams.rosters.row(team) is some(roster)
      and (@rank is :manager | :security | :admin
        or (@rank is :employee and roster.owners.has(@id))))

  if not @owns(state, team) { @permit(:review) }
  if not state.teams.rosters.has(team) { fail error.not_found() }
}

pub fn Viewer.may_see_all_of(self, employee: Str) -> Bool { employee == @id or may(@rank, :review) }

pub fn Viewer.may_see_cached(self, state: State, row: Elevation, edit cache: TeamCache) -> Bool {
  claim if is_up_to_date(old cache, state) {
    is_up_to_date(cache, state) and result == @is_entitled_to(state, row)
  }

  @may_see_all_of(row.employee) or @oversees_cached(state, row, edit cache)
}

// Returns the elevation as it stands now. One that the viewer may not see gets 404.
pub fn Viewer.find(self, state: State, id: Str, now: Moment) -> Elevation {
  claim if succeeds {
    result.employee == @id or @rank is :manager | :security | :admin or @has_stake(state, result)
  }

  found = error.found(state.elevations.get(id)).as_of(now)
  var cache: TeamCache = Map()
  if not @may_see_cached(state, found, edit cache) { fail error.not_found() }
  found
}

pub spec fn Viewer.is_entitled_to(self, state: State, row: Elevation) -> Bool {
  row.employee == @id or @rank is :manager | :security | :admin or @has_stake(state, row)
}

// Whether the viewer owns a team, and isn't a gateway, and one of the elevation's roles allows an
// action of that team's.
pub spec fn Viewer.has_stake(self, state: State, row: Elevation) -> Bool {
  @rank is not :gateway and any lease in row.leases {
    any action: Text {
      state.catalog.version_allows(lease.version, action)
        and state.teams.owning.row(action) is some(team)
        and state.teams.rosters.row(team) is some(roster)
        and roster.owners.has(@id)
    }
  }
}

type Outcome = found(Elevation) | refused(error.Error)

fn outcome_of(viewer: Viewer, state: State, id: Str, now: Moment) -> Outcome {
  :found(viewer.find(state, id, now) catch refusal { return :refused(refusal) })
}

// Nothing calls this. It proves that adding, changing or removing someone else's elevation makes no
// difference to what anyone but an approver gets from `find`, even if that's a refusal, unless it
// has an action of a team that they own.
pub fn others_elevations_are_hidden(
  edit state: State,
  viewer: Viewer,
  asked_id: Str,
  now: Moment,
  id: Str,
  replacement: Elevation?,
) -> ProofOnly<Bool> fails nothing {
  claim result

  is_own = state.elevations.get(id)?.employee == viewer.id or replacement?.employee == viewer.id
  if is_own or viewer.rank is :manager | :security | :admin { return proof_only(true) }
  has_stake = state.elevations.get(id) is some(saved) and viewer.oversees(state, saved)
  if has_stake or (replacement is some(new) and viewer.oversees(state, new)) {
    return proof_only(true)
  }

  before = outcome_of(viewer, state, asked_id, now)
  if replacement is some(row) { state.elevations.put(id, row) } else { state.elevations.remove(id) }
  after = outcome_of(viewer, state, asked_id, now)
  proof_only(identical(before, after))
}
