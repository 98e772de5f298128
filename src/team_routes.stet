// The teams' routes. Administrators keep the teams, and anyone who's signed in may read them.
import error
import json { Json }
import server/http { Request, Response, SignedIn, Staff }
import server/members { Members }
import server/verbs { Verbs }
import ./catalog { Action, RoleName }
import ./catalog_routes { unrated_refusal }
import ./headroom { takes_role_away }
import ./paging { Listing, Paging }
import ./removal
import ./state { database, read_with_people }
import ./teams { AlreadyOwned, Roster }
import ./views { name_of }

pub fn add_routes(edit router: http.Router<Text>) {
  router.read("GET /teams", list_teams)
  router.read("GET /teams/:name", show_team)

  // There's room here for every action, and the longest names of a full team.
  router.with(http.Options { max_body: 5 << 20 }, group => {
    group.with(takes_role_away, inner => inner.write("PUT /teams/:name", define_team))
  })
}

data TeamSummary is Json { name: Text }

fn list_teams(_: SignedIn<Text>, request: Request, paging: Paging) -> Listing<TeamSummary> {
  database.read(request, state => {
    rows = state.teams.rosters.all()
    page = rows.page(paging.from, paging.limit, (name, _) => TeamSummary { name })
    Listing { items: page.items, next: page.next }
  })
}

data TeamDetail is Json { name: Text, owners: List<Text>, members: List<Text>, actions: List<Text> }

fn show_team(_: SignedIn<Text>, request: Request, name: Str) -> TeamDetail {
  read_with_people(request, (state, people, _) => {
    roster = error.found(state.teams.rosters.get(name))
    TeamDetail {
      name,
      owners: roster.owners.keys().map(id => name_of(people, id)).sorted(),
      members: roster.members.keys().map(id => name_of(people, id)).sorted(),
      actions: state.teams.actions_of(name, _ => true),
    }
  })
}

data NewTeam is Json { owners: List<Text>, members: List<Text>, actions: List<Action> }

fn define_team(caller: Staff<Text>, request: Request, name: RoleName, new: NewTeam) -> Response {
  database.write(request, caller, (state, tx) => {
    roster = roster_for(tx.members, new)
    if new.actions.find_where(action => not state.catalog.ratings.has(action)) is some(at) {
      fail unrated_refusal(at)
    }

    // A stored response may show an elevation that they can no longer see.
    actions = Set<Text>.of(new.actions)
    for owner in state.teams.owners_who_lose(name, roster, actions) {
      tx.withhold_stored_responses(owner)
    }

    removal.change_team(
      edit state,
      name,
      roster,
      actions,
      tx.user_id,
      tx.now,
    ) catch AlreadyOwned(owned) {
      at = new.actions.find(Action(owned.action)) else panic("the action came from this list")
      taken = error.conflict("is another team's", code: "already_owned")
      fail error.with_field(taken, "actions[{at}]")
    }

    http.empty(204)
  })
}

// The limits are on accounts, so a name that's repeated or in another case counts once.
fn roster_for(people: Members, new: NewTeam) -> Roster {
  owners = ids_of(people, new.owners, "owners")
  if not 1 <= owners.size <= teams.max_owners {
    fail error.with_field(error.bad_request("must have 1 to 20 accounts"), "owners")
  }

  listed = ids_of(people, new.members, "members")
  if listed.size > teams.max_members {
    fail error.with_field(error.bad_request("must have at most 2,000 accounts"), "members")
  }

  Roster { owners: Frozen.of(owners), members: Frozen.of(listed) }
}

fn ids_of(people: Members, names: [Text], field: Str) -> Set<Text> {
  var ids = Set<Text>()
  for at, name in names {
    member = people.by_name(name) else {
      unknown = error.bad_request("isn't an account's name", code: "unknown_account")
      fail error.with_field(unknown, "{field}[{at}]")
    }

    ids.add(member.id)
  }

  ids
}
