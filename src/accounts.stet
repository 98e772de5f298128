// Logging in, and the accounts that administrators keep. Nobody can sign up, since a second account
// would be a way to split a request.
import error
import json { Json }
import server/account { Password }
import server/http { Anyone, Created, NoLimit, Reply, Request, Response, SignedIn, Staff }
import server/members { Member }
import server/saved_state { Draft }
import server/verbs { Verbs }
import ./paging { Listing, Paging }
import ./policy { Rank }
import ./removal
import ./sessions
import ./state { database }

pub fn add_routes(edit router: http.Router<Text>) {
  router.write("POST /logout", log_out)
  router.read("GET /people", list_people)
  router.write("PUT /people/:name/rank", set_rank)
  router.write("POST /people/:name/disable", disable)
  router.write("POST /people/:name/enable", enable)

  // These hash a password, so they get a longer time limit.
  router.with(members.slow, group => {
    group.write("POST /login", log_in)
    group.write("PUT /password", change_password)
    group.write("POST /people", add_person)
    group.write("PUT /people/:name/password", reset_password)
  })
}

data Person is Json { name: Text, rank: Rank, disabled: Bool }

fn person(member: Member) -> Person {
  Person { name: member.name, rank: Rank.of_level(member.role), disabled: member.disabled }
}

// server/members limits a guesser itself.
fn log_in(_: Anyone<NoLimit>, request: Request) -> Response {
  login = members.login_in(request, "name")
  members.log_in(request, login, database, (Draft { state, tx }, member) => {
    sessions.count_new(edit state.sessions, member.id, :login, tx.now)
    http.json_of(200, person(member))
  })
}

fn log_out(caller: SignedIn<Text>, request: Request) -> Response {
  members.log_out(request, caller, database)
}

data PasswordChange is Json { old_password: Password, password: Password }

fn change_password(caller: SignedIn<Text>, request: Request, change: PasswordChange) -> Response {
  members.new_password(
    request,
    caller,
    change.old_password,
    change.password,
    database,
    (Draft { state, tx }, member) => {
      sessions.count_new(edit state.sessions, member.id, :new_password, tx.now)
      http.json_of(200, person(member))
    },
  )
}

fn list_people(_: Staff<Text>, paging: Paging) -> Listing<Person> {
  page = database.members().list(paging.from, paging.limit)
  Listing { items: page.items.map(member => person(member)), next: page.next }
}

data NewPerson is Json { name: Text, password: Text, rank: Rank }

fn add_person(caller: Staff<Text>, request: Request, new: NewPerson) -> Response {
  hash = members.hash_password(new.password, database)
  database.write(request, caller, (_, tx) => {
    added = members.add_account(edit tx, new.name, hash, database)
    permission = members.as_staff(caller)

    // An administrator vouches for a name that's an email address, or it couldn't be looked up.
    if added.unconfirmed {
      members.confirm_address(edit tx, added.id, added.name, permission, database)
    }

    members.set_role(edit tx, added.id, new.rank.level, permission, database)
    Created(Person { name: added.name, rank: new.rank, disabled: false }).respond()
  })
}

// What lets an administrator disable, enable or re-rank this member. The library's own permission
// covers only lower ranks, so it's what refuses the caller's own account. The library checks the
// caller again as each change begins, so two administrators can't both shut the other out.
fn authority_over(member: Member, caller: Staff<Text>) -> members.Permission {
  if member.id == caller.id { members.as_staff(caller) } else { members.allowed_by_app() }
}

data NewRank is Json { rank: Rank }

fn set_rank(caller: Staff<Text>, request: Request, name: Str, new: NewRank) -> Response {
  database.write(request, caller, (state, tx) => {
    member = error.found(tx.members.by_name(name))
    members.set_role(edit tx, member.id, new.rank.level, authority_over(member, caller), database)
    if new.rank is :gateway {
      removal.end_all(edit state, member.id, :made_gateway, tx.user_id, tx.now)

      // The library does this only for a rank that's lowered, and an employee's is raised.
      if state.teams.is_an_owner(member.id) { tx.withhold_stored_responses(member.id) }
    }

    http.empty(204)
  })
}

data NewPassword is Json { password: Text }

fn reset_password(caller: Staff<Text>, request: Request, name: Str, new: NewPassword) -> Response {
  hash = members.hash_password(new.password, database)
  database.write(request, caller, (_, tx) => {
    member = error.found(tx.members.by_name(name))
    members.set_password(edit tx, member.id, hash, members.as_staff(caller), database)
    http.empty(204)
  })
}

// Accounts are never removed, so the record can always name who asked and who approved.
fn disable(caller: Staff<Text>, request: Request, name: Str) -> Response {
  database.write(request, caller, (state, tx) => {
    member = error.found(tx.members.by_name(name))
    members.disable(edit tx, member.id, authority_over(member, caller), database)
    removal.end_all(edit state, member.id, :disabled, tx.user_id, tx.now)
    http.empty(204)
  })
}

fn enable(caller: Staff<Text>, request: Request, name: Str) -> Response {
  database.write(request, caller, (_, tx) => {
    member = error.found(tx.members.by_name(name))
    members.enable(edit tx, member.id, authority_over(member, caller), database)
    http.empty(204)
  })
}
