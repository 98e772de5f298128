// The routes by which elevations are asked for, looked at and decided.
import error
import json { Json }
import server/http { Created, Reply, Request, Response, SignedIn }
import server/jobs
import server/verbs { Verbs }
import ./access { Viewer }
import ./checks
import ./consent
import ./desk { Wish }
import ./elevation { Status }
import ./headroom
import ./offer { Extra, Refused }
import ./paging { Listing, Paging }
import ./state { State, database, read_with_people }
import ./views { ElevationView, ListCache }

pub fn add_routes(edit router: http.Router<Text>) {
  router.write("POST /elevations", submit)
  router.read("GET /elevations", list_own)
  router.read("GET /elevations/:id", show)
  router.read("GET /review", list_for_review)
  router.write("POST /elevations/:id/approve", approve)
  router.write("POST /elevations/:id/consent", give_consent)
  router.write("POST /elevations/:id/deny", deny)
  router.write("POST /elevations/:id/end", end)
  router.background(() => {
    jobs.when_due(
      database,
      state => state.elevations.times(it => it.due),
      (state, tx, id) => { desk.catch_up(edit state, id, tx.now) },
    )
  })
}

type Reason = Text
  where not it.is_blank() and it.size <= 1_000, "must be 1 to 1,000 bytes, and not blank"

data NewElevation is Json { refused: Refused, extra: Extra = [], reason: Reason }

fn submit(caller: SignedIn<Text>, request: Request, new: NewElevation) -> Response {
  access.viewer_for(caller).permit(:ask)
  refused = Set<Text>.of(new.refused).keys()
  extra = Set<Text>.of(new.extra).keys().filter(action => not refused.has(action))

  // The search comes before the change, so that other writers don't wait for it.
  found = database.read(request, state => {
    offer.cover_for(state.catalog, state.teams, caller.id, refused + extra)
  })

  has_memory = headroom.has_memory_for_request()
  database.write(request, caller, (state, tx) => {
    writer = access.writer_for(tx)
    writer.permit(:ask)
    if not has_memory { fail headroom.memory_is_full() }  // A repeat still gets its first response.
    checks.note_refusals(edit state, tx.user_id, refused, tx.now)
    id = tx.new_id()
    desk.submit(
      edit state,
      id,
      Wish { employee: tx.user_id, reason: new.reason, refused, extra },
      found,
      tx.now,
    )
    Created(views.show(state, tx.members, writer, id, tx.now)).respond()
  })
}

fn show(caller: SignedIn<Text>, request: Request, id: Str) -> ElevationView {
  viewer = access.viewer_for(caller)
  read_with_people(request, (state, people, now) => {
    _ = viewer.find(state, id, now)
    views.show(state, people, viewer, id, now)
  })
}

fn list_own(caller: SignedIn<Text>, request: Request, paging: Paging) -> Listing<ElevationView> {
  viewer = access.viewer_for(caller)
  read_with_people(request, (state, people, now) => {
    rows = state.elevations.all_by(it => it.requested).under(caller.id).reversed()
    var cache = ListCache {}
    page = rows.page(paging.from, paging.limit, (id, _) => {
      views.show_cached(state, people, viewer, id, now, edit cache)
    })

    Listing { items: page.items, next: page.next }
  })
}

data Filter is http.Query { status: Status = :pending, team: Text? = none }

// Lists everyone's elevations, or those that have one of a team's actions, with the oldest first.
fn list_for_review(
  caller: SignedIn<Text>,
  request: Request,
  filter: Filter,
  paging: Paging,
) -> Listing<ElevationView> {
  viewer = access.viewer_for(caller)
  if filter.team is none { viewer.permit(:review) }
  read_with_people(request, (state, people, now) => {
    if filter.team is some(team) { viewer.permit_team_list(state, team) }
    rows = state.elevations.all_with_key(it => it.status, filter.status.name)
    var cache = ListCache {}
    page = rows.page<ElevationView>(paging.from, paging.limit, (id, row) => {
      if filter.team is some(team) {
        if not consent.teams_of_cached(state, row.versions(), edit cache.teams).has(team) {
          return none
        }
      }

      views.show_cached(state, people, viewer, id, now, edit cache)
    })

    Listing { items: page.items, next: page.next }
  })
}

// Takes one of the desk's decisions, and replies with the elevation as that leaves it.
fn decide(
  caller: SignedIn<Text>,
  request: Request,
  id: Str,
  decision: pure fn(edit State, Viewer, Str, Moment) fails error.Error,
) -> Response {
  database.write(request, caller, (state, tx) => {
    writer = access.writer_for(tx)
    decision(edit state, writer, id, tx.now)
    http.json_of(200, views.show(state, tx.members, writer, id, tx.now))
  })
}

fn approve(caller: SignedIn<Text>, request: Request, id: Str) -> Response {
  decide(caller, request, id, desk.approve)
}

fn give_consent(caller: SignedIn<Text>, request: Request, id: Str) -> Response {
  decide(caller, request, id, desk.give_consent)
}

fn deny(caller: SignedIn<Text>, request: Request, id: Str) -> Response {
  decide(caller, request, id, desk.deny)
}

fn end(caller: SignedIn<Text>, request: Request, id: Str) -> Response {
  decide(caller, request, id, desk.end)
}
