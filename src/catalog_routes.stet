// The catalog's routes. Administrators keep it, and anyone who's signed in may read it.
import error
import json { Json }
import server/http { Request, Response, SignedIn, Staff }
import server/verbs { Verbs }
import ./catalog { Action, Rating, RoleName, Unrated, risk_of }
import ./headroom { takes_role_away }
import ./missing_roles { Report }
import ./paging { Listing, Paging }
import ./removal
import ./state { database }

pub fn add_routes(edit router: http.Router<Text>) {
  router.read("GET /actions", list_actions)
  router.read("GET /roles", list_roles)
  router.read("GET /roles/:name", show_role)
  router.with(takes_role_away, group => group.write("DELETE /roles/:name", retire_role))

  // The report holds several copies of up to 600,000 needs.
  router.with(http.Options { memory: 2 << 30 }, group => {
    group.read("GET /missing-roles", report_missing_roles)
  })

  // There's room here for every action in one body.
  router.with(http.Options { max_body: 5 << 20 }, group => {
    group.write("POST /actions", rate_actions)
    group.with(takes_role_away, inner => inner.write("PUT /roles/:name", define_role))
  })
}

data RatedAction is Json { action: Action, risk: Rating }
data NewRatings is Json { actions: List<RatedAction> }

fn rate_actions(caller: Staff<Text>, request: Request, new: NewRatings) -> Response {
  database.write(request, caller, (state, _) => {
    for rated in new.actions { state.catalog.rate(rated.action, rated.risk) }
    http.empty(204)
  })
}

fn list_actions(_: SignedIn<Text>, request: Request, paging: Paging) -> Listing<RatedAction> {
  database.read(request, state => {
    rows = state.catalog.ratings.all()
    page = rows.page(paging.from, paging.limit, (action, risk) => RatedAction { action, risk })
    Listing { items: page.items, next: page.next }
  })
}

data RoleSummary is Json { name: Text, risk: Int, action_count: Int }

fn list_roles(_: SignedIn<Text>, request: Request, paging: Paging) -> Listing<RoleSummary> {
  database.read(request, state => {
    page = state.catalog.current.all().page(paging.from, paging.limit, (name, version) => {
      actions = state.catalog.actions_of(version)
      RoleSummary {
        name,
        risk: risk_of(state.catalog.ratings, actions.value),
        action_count: actions.size,
      }
    })

    Listing { items: page.items, next: page.next }
  })
}

data RoleDetail is Json { name: Text, risk: Int, actions: List<Text> }

fn show_role(_: SignedIn<Text>, request: Request, name: Str) -> RoleDetail {
  database.read(request, state => {
    actions = error.found(state.catalog.role(name)).actions
    RoleDetail {
      name,
      risk: risk_of(state.catalog.ratings, actions.value),
      actions: actions.keys().sorted(),
    }
  })
}

type RoleActions = List<Action> where not it.is_empty(), "can't be empty"
data NewRole is Json { actions: RoleActions }

// Refuses a body because the action at this position in its `actions` has no rating.
pub fn unrated_refusal(at: Size) -> error.Error {
  error.with_field(error.bad_request("has no risk rating", code: "unrated"), "actions[{at}]")
}

fn define_role(caller: Staff<Text>, request: Request, name: RoleName, new: NewRole) -> Response {
  database.write(request, caller, (state, tx) => {
    version = tx.new_id()
    removal.change_role(edit state, name, tx.user_id, tx.now, edited => {
      edited.define(name, Set.of(new.actions), version)
    }) catch Unrated(unrated) {
      at = new.actions.find(Action(unrated.action)) else panic("the action came from this list")
      fail unrated_refusal(at)
    }

    http.empty(204)
  })
}

fn retire_role(caller: Staff<Text>, request: Request, name: Str) -> Response {
  database.write(request, caller, (state, tx) => {
    _ = error.found(state.catalog.role(name))
    removal.change_role(edit state, name, tx.user_id, tx.now, edited => edited.retire(name))
    http.empty(204)
  })
}

const elevations_in_report = 1_000

fn report_missing_roles(_: Staff<Text>, request: Request) -> Report {
  database.read(request, state => {
    ids = state.elevations.all_by(it => it.finished).reversed().limit(elevations_in_report).keys()
    past = ids.map(id => missing_roles.outcome_of(state.catalog, state.elevation(id)))
    missing_roles.report(state.catalog.roles(), state.catalog.ratings, past)
  })
}
