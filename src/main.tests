// These tests run the real server on a simulated network, disk and clock.
import json
import server/scenarios { TestClient, anonymous, as_user }

with scenarios

fn with_server(scene: fn()) {
  scenarios.run(main, settings: ["ADMIN_NAME=root", "ADMIN_PASSWORD=root password"], scene)
}

fn log_in(name: Str) -> TestClient {
  as_user(name)
    .with_login(anonymous().post("/login", "name={name}&password={name}+password", :form))
}

fn hire(root: TestClient, name: Str, rank: Str = "employee") -> TestClient {
  body = json.object().put("name", name).put("password", "{name} password").put("rank", rank)
  expect root.post("/people", body.finish()).status() == 201
  log_in(name)
}

fn rating(action: Str, risk: Int) -> Text {
  `{"actions":[{"action":"` + action + `","risk":` + "{risk}}]}"
}

test "an administrator rates actions, and bad names and ratings are refused" {
  with_server(() => {
    root = log_in("root")
    expect root.post("/actions", rating("logs:read", 2)).status() == 204
    expect anonymous().post("/actions", rating("logs:read", 2)).status() == 401
    for (action, risk) in [
      ("logs:read", 0),
      ("logs:read", 1_001),
      ("", 1),
      ("a b", 1),
      ("logs:*", 1),
    ] {
      expect root.post("/actions", rating(action, risk)).status() == 400
    }
  })
}

test "only an administrator adds people, and a new rank applies at once" {
  with_server(() => {
    root = log_in("root")
    ann = hire(root, "ann@example.com", "security")
    twin = `{"name":"ann2","password":"ann2 password","rank":"employee"}`
    expect ann.post("/people", twin).status() == 403
    expect ann.put("/people/ann@example.com/rank", `{"rank":"admin"}`).status() == 403
    expect root.put("/people/nobody/rank", `{"rank":"admin"}`).status() == 404

    expect root.put("/people/ann@example.com/rank", `{"rank":"admin"}`).status() == 204
    expect ann.post("/people", twin).status() == 201
    expect ann.post("/people", twin).status() == 409
    expect ann.get("/people").text_at("items.2.rank") == "employee"
  })
}

test "a disabled person is shut out until they're enabled" {
  with_server(() => {
    root = log_in("root")
    ann = hire(root, "ann")
    expect root.post("/people/ann/disable", "").status() == 204
    expect ann.post("/logout", "").status() == 401
    expect anonymous().post("/login", "name=ann&password=ann+password", :form).status() == 403

    expect root.post("/people/ann/enable", "").status() == 204
    expect log_in("ann").post("/logout", "").status() == 204
  })
}

test "a password is changed by its owner, or reset by an administrator" {
  with_server(() => {
    root = log_in("root")
    change = `{"old_password":"ann password","password":"only ann knows"}`
    expect hire(root, "ann").put("/password", change).status() == 200
    expect anonymous().post("/login", "name=ann&password=ann+password", :form).status() == 401

    expect root.put("/people/ann/password", `{"password":"ann password"}`).status() == 204
    expect log_in("ann").post("/logout", "").status() == 204
  })
}
