// The route that shows an employee what they could ask for. It saves nothing.
import json { Json }
import server/http { Request, SignedIn }
import server/verbs { Verbs }
import ./access
import ./catalog { actions_allowed_by, risk_of }
import ./combined_risk
import ./consent
import ./cover { Cover }
import ./learning { Suggestion }
import ./offer { Refused }
import ./state { State, database }
import ./views { Terms }

pub fn add_routes(edit router: http.Router<Text>) { router.read("POST /offers", make_offers) }

data Question is Json { refused: Refused }

data OfferedRole is Json { name: Text, risk: Int, covers: List<Text> }

// `excess` is the part of `risk` that comes from actions which weren't asked for. An offer
// with no roles has no `needs`.
data Offer is Json {
  roles: List<OfferedRole>,
  uncovered: List<Text>,
  risk: Int,
  excess: Int,
  needs: Terms?,
}

// `extended` covers the suggestions too, and is left out if there are none.
data Offers is Json { basic: Offer, suggestions: List<Suggestion>, extended: Offer? }

fn make_offers(caller: SignedIn<Text>, request: Request, question: Question) -> Offers {
  access.viewer_for(caller).permit(:ask)
  (refused, now) = (Set.of(question.refused).keys(), Clock.now())
  database.read(request, state => {
    basic = offer.cover_for(state.catalog, state.teams, caller.id, refused)
    suggestions = suggestions_for(state, refused, basic)
    wanted = refused + suggestions.map(suggestion => suggestion.action)
    Offers {
      basic: describe(state, caller.id, refused, basic, now),
      extended: if suggestions.is_empty() {
        none
      } else {
        describe(
          state,
          caller.id,
          wanted,
          offer.cover_for(state.catalog, state.teams, caller.id, wanted),
          now,
        )
      },
      suggestions,
    }
  })
}

// Leaves out what the basic offer allows anyway, and what no role allows.
fn suggestions_for(state: State, refused: [Text], basic: Cover) -> List<Suggestion> {
  var usual = learning.suggest(state, refused)
  if usual.is_empty() { return usual }
  (possible, included) =
    (actions_allowed_by(state.catalog.roles()), actions_allowed_by(basic.roles))
  usual.retain(
    suggestion => possible.has(suggestion.action) and not included.has(suggestion.action)
  )
  usual.truncate(offer.max_actions)
  usual
}

fn describe(state: State, employee: Str, wanted: [Text], found: Cover, now: Moment) -> Offer {
  ratings = state.catalog.ratings
  allowed = actions_allowed_by(found.roles)
  Offer {
    roles: found.roles.map(role => OfferedRole {
      name: role.name,
      risk: risk_of(ratings, role.actions.value),
      covers: wanted.filter(action => role.actions.has(action)),
    }),
    uncovered: found.uncovered,
    risk: risk_of(ratings, allowed),
    excess: risk_of(ratings, allowed.difference(Set.of(wanted))),
    needs: if found.roles.is_empty() {
      none
    } else {
      views.terms(
        combined_risk.assess(state, employee, found.versions(), now),
        consent.needed(state, employee, consent.teams_of(state, found.versions())),
      )
    },
  }
}
