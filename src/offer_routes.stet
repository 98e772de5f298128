// The route that shows an employee what they could ask for. It saves nothing.
import json { Json }
import server/http { Request, SignedIn }
import server/verbs { Verbs }
import ./access
import ./catalog { Action, actions_allowed_by, risk_of }
import ./combined_risk
import ./offer
import ./state { State, database }
import ./views { Terms }

pub fn add_routes(edit router: http.Router<Text>) { router.read("POST /offers", make_offers) }

pub type Refused = List<Action> where 1 <= it.size <= 100, "must have 1 to 100 actions"

data Question is Json { refused: Refused }

data OfferedRole is Json { name: Text, risk: Int, covers: List<Text> }

// `excess` is the part of `risk` that comes from actions which weren't asked for. An offer
// with no roles has no `needs`.
data Offer is Json {
  roles: List<OfferedRole>,
  uncovered: List<Text>,
  risk: Int,
  excess: Int,
  needs: Terms?,
}

data Offers is Json { basic: Offer }

fn make_offers(caller: SignedIn<Text>, request: Request, question: Question) -> Offers {
  access.viewer_for(caller).permit(:ask)
  (refused, now) = (Set.of(question.refused).keys(), Clock.now())
  database.read(request, state => Offers { basic: describe(state, caller.id, refused, now) })
}

fn describe(state: State, employee: Str, wanted: [Text], now: Moment) -> Offer {
  ratings = state.catalog.ratings
  found = offer.cover_for(state.catalog, wanted)
  allowed = actions_allowed_by(found.roles)
  Offer {
    roles: found.roles.map(role => OfferedRole {
      name: role.name,
      risk: risk_of(ratings, role.actions.value),
      covers: wanted.filter(action => role.actions.has(action)),
    }),
    uncovered: found.uncovered,
    risk: risk_of(ratings, allowed),
    excess: risk_of(ratings, allowed.difference(Set.of(wanted))),
    needs: if found.roles.is_empty() {
      none
    } else {
      views.terms(combined_risk.assess(state, employee, found.versions(), now))
    },
  }
}
