// These tests run the real server on a simulated network, disk and clock.
import server/scenarios { TestClient, anonymous, as_user }

with scenarios

fn with_server(scene: fn()) {
  scenarios.run(main, settings: ["ADMIN_NAME=root", "ADMIN_PASSWORD=root password"], scene)
}

fn log_in(name: Str) -> TestClient {
  as_user(name)
    .with_login(anonymous().post("/login", "name={name}&password={name}+password", :form))
}

fn rating(action: Str, risk: Int) -> Text {
  `{"actions":[{"action":"` + action + `","risk":` + "{risk}}]}"
}

test "an administrator rates actions, and bad names and ratings are refused" {
  with_server(() => {
    root = log_in("root")
    expect root.post("/actions", rating("logs:read", 2)).status() == 204
    expect anonymous().post("/actions", rating("logs:read", 2)).status() == 401
    for (action, risk) in [
      ("logs:read", 0),
      ("logs:read", 1_001),
      ("", 1),
      ("a b", 1),
      ("logs:*", 1),
    ] {
      expect root.post("/actions", rating(action, risk)).status() == 400
    }
  })
}
