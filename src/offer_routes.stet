// The route that shows an employee what they could ask for. It saves nothing.
import json { Json }
import server/http { Request, SignedIn }
import server/verbs { Verbs }
import ./catalog { Action, actions_allowed_by, risk_of }
import ./offer
import ./state { State, database }

pub fn add_routes(edit router: http.Router<Text>) { router.read("POST /offers", make_offers) }

pub type Refused = List<Action> where 1 <= it.size <= 100, "must have 1 to 100 actions"

data Question is Json { refused: Refused }

data OfferedRole is Json { name: Text, risk: Int, covers: List<Text> }

// `excess` is the part of `risk` that comes from actions which weren't asked for.
data Offer is Json { roles: List<OfferedRole>, uncovered: List<Text>, risk: Int, excess: Int }

data Offers is Json { basic: Offer }

fn make_offers(_: SignedIn<Text>, request: Request, question: Question) -> Offers {
  refused = Set.of(question.refused).keys()
  database.read(request, state => Offers { basic: describe(state, refused) })
}

fn describe(state: State, wanted: [Text]) -> Offer {
  ratings = state.catalog.ratings
  found = offer.cover_for(state.catalog, wanted)
  allowed = actions_allowed_by(found.roles)
  Offer {
    roles: found.roles.map(role => OfferedRole {
      name: role.name,
      risk: risk_of(ratings, role.actions.value),
      covers: wanted.filter(action => role.actions.has(action)),
    }),
    uncovered: found.uncovered,
    risk: risk_of(ratings, allowed),
    excess: risk_of(ratings, allowed.difference(Set.of(wanted))),
  }
}
