// The company that the scenes run in. A scene starts from one of three stages, each of which adds
// to the last: `with_server` in main.tests, `with_catalog` and `with_company`. A race is tried in
// more orders if its scene is short, so it should start from the earliest that will do.
import server/scenarios { TestClient }
import ../main { with_server }
import ./calls { define, hire, log_in, post_ratings, set_team }

const ratings: List<(Text, Int)> = [
  ("logs:read", 5),
  ("logs:export", 10),
  ("app:status", 1),
  ("app:restart", 14),
  ("app:deploy", 60),
  ("db:read", 19),
  ("db:write", 71),
  ("db:drop", 500),
  ("pay:read", 8),
  ("pay:write", 40),
  ("stats:read", 6),
  ("vault:open", 900),  // No role allows this.
]

// Each role's risk is beside it.
const roles: List<(Text, Text)> = [
  ("logs", "logs:read"),                              // 5
  ("logs-all", "logs:read logs:export"),              // 15
  ("operator", "app:status app:restart"),             // 15
  ("deployer", "app:status app:restart app:deploy"),  // 75
  ("db-reader", "db:read"),                           // 19
  ("db-writer", "db:read db:write"),                  // 90
  ("pay-reader", "pay:read"),                         // 8
  ("pay", "pay:read pay:write"),                      // 48
  ("stats", "stats:read"),                            // 6
  (
    "everything",  // 680
    "logs:read logs:export app:status app:restart app:deploy db:read db:write db:drop",
  ),
]

// Fills the catalog, and gives the scene the administrator.
pub fn with_catalog(scene: fn(TestClient)) {
  with_server(() => {
    root = log_in("root")
    expect post_ratings(root, ratings).status() == 204
    for (role, actions) in roles { expect define(root, role, actions).status() == 204 }
    scene(root)
  })
}

pub data Company {
  root: TestClient,  // An administrator.
  mia: TestClient,   // A manager.
  sam: TestClient,   // Security.
  gate: TestClient,  // A gateway.
  olga: TestClient,  // She owns the team payroll, which has pay:read and pay:write.
  pat: TestClient,   // A member of payroll.
  dan: TestClient,   // He owns the team data, which has stats:read.
  ann: TestClient,   // Ann and Bo are in no team.
  bo: TestClient,
}

// Adds the people and their teams to the catalog.
pub fn with_company(scene: fn(Company)) {
  with_catalog(root => {
    company = Company {
      ann: hire(root, "ann"),
      bo: hire(root, "bo"),
      pat: hire(root, "pat"),
      olga: hire(root, "olga"),
      dan: hire(root, "dan"),
      mia: hire(root, "mia", "manager"),
      sam: hire(root, "sam", "security"),
      gate: hire(root, "gate", "gateway"),
      root,
    }

    expect set_team(root, "payroll", "olga", "pat", "pay:read pay:write").status() == 204
    expect set_team(root, "data", "dan", "", "stats:read").status() == 204
    scene(company)
  })
}
