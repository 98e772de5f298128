// The routes by which administrators keep the catalog.
import json { Json }
import server/http { Request, Response, Staff }
import server/verbs { Verbs }
import ./catalog { Action, Rating }
import ./state { database }

pub fn add_routes(edit router: http.Router<Text>) {
  // There's room here for the whole catalog in one body.
  router.with(http.Options { max_body: 5 << 20, cpu: 2s }, group => {
    group.write("POST /actions", rate_actions)
  })
}

data RatedAction is Json { action: Action, risk: Rating }
data NewRatings is Json { actions: List<RatedAction> }

fn rate_actions(caller: Staff<Text>, request: Request, new: NewRatings) -> Response {
  database.write(request, caller, (state, _) => {
    for rated in new.actions { state.catalog.rate(rated.action, rated.risk) }
    http.empty(204)
  })
}
