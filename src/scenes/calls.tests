// The calls that scenes make to the server, and ways to read its replies. A list of actions or
// names is given as words, as in "logs:read db:write".
import json
import time
import server/scenarios { Reply, TestClient, anonymous, as_user }

// Turns words into a JSON list.
pub fn list_of(words: Str) -> Text { json.encode(words.words().map(word => "{word}")) }

// Returns so many actions, whose order is that of their numbers.
pub fn numbered(from: Int, count: Size) -> Text {
  List.filled_by(count, i => "step:{(from + i).zero_pad(3)}").join(" ")
}

// Returns so many actions of this length, which all begin with `mark`.
pub fn padding(mark: Str, count: Size, size: Size) -> Text {
  List.filled_by(count, i => "{mark}:{i}:".pad_end(size, 'x')).join(" ")
}

// Reading replies.

pub fn path_of(shown: Reply) -> Text { "/elevations/{shown.text_at("id")}" }

pub fn moment_at(reply: Reply, field: Str) -> Moment {
  time.parse(reply.text_at(field)) else panic("it isn't a time")
}

// Returns the path of each item of a list, as in "roles.0" and "roles.1".
pub fn items_of(reply: Reply, list: Str) -> List<Text> {
  List.filled_by(Size(reply.int_at("{list}.size")), i => "{list}.{i}")
}

// Returns this field of each item of a list.
pub fn fields_of(reply: Reply, list: Str, field: Str) -> List<Text> {
  items_of(reply, list).map(item => reply.text_at("{item}.{field}"))
}

// Says how an elevation or one of its roles ended, as in "revoked by sam".
pub fn ending(shown: Reply, field: Str = "ended") -> Text {
  "{shown.text_at("{field}.why")} by {shown.text_at("{field}.by")}"
}

// Accounts. Ann's password is "ann password", and so on.

pub fn try_login(name: Str) -> Reply {
  anonymous().post("/login", "name={name}&password={name}+password", :form)
}

pub fn log_in(name: Str) -> TestClient { as_user(name).with_login(try_login(name)) }

pub fn add_person(by: TestClient, name: Str, rank: Str = "employee") -> Reply {
  body = json.object().put("name", name).put("password", "{name} password").put("rank", rank)
  by.post("/people", body.finish())
}

pub fn hire(root: TestClient, name: Str, rank: Str = "employee") -> TestClient {
  expect add_person(root, name, rank).status() == 201
  log_in(name)
}

pub fn set_rank_of(by: TestClient, name: Str, rank: Str) -> Reply {
  by.put("/people/{name}/rank", json.object().put("rank", rank).finish())
}

// Disables or enables someone, or gives them the rank that `change` names.
pub fn change_account(by: TestClient, name: Str, change: Str) -> Reply {
  if change is "disable" | "enable" { return by.post("/people/{name}/{change}", "") }
  set_rank_of(by, name, change)
}

// The catalog and the teams.

pub fn post_ratings(by: TestClient, ratings: [(Text, Int)]) -> Reply {
  rated =
    ratings.map(((action, risk)) => json.object().put("action", action).put("risk", risk).finish())
  by.post("/actions", `{"actions":[` + rated.join(",") + "]}")
}

// Gives each of the actions this rating, which has to be accepted.
pub fn rate(root: TestClient, actions: Str, risk: Int) {
  expect post_ratings(root, actions.words().map(action => ("{action}", risk))).status() == 204
}

pub fn define(by: TestClient, role: Str, actions: Str) -> Reply {
  by.put("/roles/{role}", `{"actions":` + list_of(actions) + "}")
}

pub fn set_team(by: TestClient, name: Str, owners: Str, listed: Str, actions: Str) -> Reply {
  people = `{"owners":` + list_of(owners) + `,"members":` + list_of(listed)
  by.put("/teams/{name}", people + `,"actions":` + list_of(actions) + "}")
}

// Requests and checks.

pub fn offers(client: TestClient, refused: Str) -> Reply {
  client.post("/offers", `{"refused":` + list_of(refused) + "}")
}

pub fn ask(client: TestClient, refused: Str, extra: Str = "", reason: Str = "an outage") -> Reply {
  lists = `{"refused":` + list_of(refused) + `,"extra":` + list_of(extra)
  client.post("/elevations", lists + `,"reason":` + json.quote(reason) + "}")
}

// Has someone ask for these actions, and an administrator approve them if somebody has to.
pub fn granted(root: TestClient, person: TestClient, refused: Str) -> Reply {
  asked = ask(person, refused)
  if asked.text_at("status") == "active" { return asked }
  root.post("{path_of(asked)}/approve", "")
}

pub fn consent_to(owner: TestClient, path: Str) -> Reply { owner.post("{path}/consent", "") }

pub fn attempt(gate: TestClient, employee: Str, action: Str) -> Reply {
  gate.post("/checks", json.object().put("employee", employee).put("action", action).finish())
}

pub fn is_allowed(gate: TestClient, employee: Str, action: Str) -> Bool {
  attempt(gate, employee, action).json_at("allowed") == "true"
}

// Does a whole job, which begins with app:restart and is then refused each of the `needs`.
pub fn restart_and_need(gate: TestClient, person: TestClient, needs: Str) -> Reply {
  path = path_of(ask(person, "app:restart"))
  for action in needs.words() { expect not is_allowed(gate, person.name, action) }

  person.post("{path}/end", "")
}
