// The limit on how fast one account starts sessions.
import json
import tasks
import server/scenarios { Reply, TestClient, anonymous, as_user, move_clock, wait }
import ../sessions { Entrance }
import ./calls { try_login }
import ./company { Company, with_company }

with scenarios

fn start_session(client: TestClient, entrance: Entrance, password: Str) -> Reply {
  body = json.object().put("password", password)
  match entrance {
    :login => anonymous().post("/login", body.put("name", client.name.upper_ascii()).finish())
    :new_password => client.put("/password", body.put("old_password", password).finish())
  }
}

// Starts and uses so many sessions, and returns the last.
fn after_sessions(client: TestClient, entrance: Entrance, count: Int) -> TestClient {
  var latest = copy client
  for _ in 0..count {
    reply = start_session(latest, entrance, "{client.name} password")
    expect reply.status() == 200
    latest = as_user(client.name).with_login(reply)
    expect latest.get("/teams").status() == 200
  }

  latest
}

test "each way of starting a session works 1,000 times in ten minutes, and no more" {
  set_time_limit(120s)
  (entrance, other) = each((Entrance.login, Entrance.new_password), (:new_password, :login))
  with_company(Company { ann, bo, .. } => {
    wait(10m)
    latest = after_sessions(bo, entrance, 1_000)
    refused = start_session(latest, entrance, "bo password")
    expect refused.status() == 429 and refused.text_at("error") == "too_many"
    expect latest.get("/teams").status() == 200

    // Nobody else is held up, and someone whose password is being misused can still change it.
    _ = after_sessions(ann, entrance, 1)
    last = after_sessions(latest, other, 1)
    wait(9m)
    expect start_session(last, entrance, "bo password").status() == 429
    wait(1m)
    _ = after_sessions(last, entrance, 1)
  })
}

test "wrong passwords use up no sessions, and logins that come together get no extra ones" {
  set_time_limit(120s)
  with_company(Company { bo, .. } => {
    wait(10m)
    _ = after_sessions(bo, :login, 998)
    statuses = tasks.map_index(8, i => {
      start_session(bo, :login, if i < 3 { "a wrong guess" } else { "bo password" }).status()
    })

    expect statuses.sorted() == [200, 200, 401, 401, 401, 429, 429, 429]
    expect start_session(bo, :login, "a wrong guess").status() == 401

    move_clock(-24h)  // That mustn't make it a day's wait.
    wait(10m)
    expect try_login("bo").status() == 200
  })
}
