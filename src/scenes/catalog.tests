// Rating actions and defining roles. removal.tests has what that does to a role's holders.
import server/scenarios { anonymous }
import ../main { with_server }
import ./calls { define, hire, log_in, post_ratings }
import ./company { with_catalog }

with scenarios

test "an administrator rates actions, and bad names and ratings are refused" {
  with_server(() => {
    root = log_in("root")
    expect post_ratings(root, [("logs:read", 2)]).status() == 204
    expect post_ratings(anonymous(), [("logs:read", 2)]).status() == 401
    for (action, risk) in [
      ("logs:read", 0),
      ("logs:read", 1_001),
      ("", 1),
      ("a b", 1),
      ("logs:*", 1),
    ] {
      expect post_ratings(root, [(action, risk)]).status() == 400
    }
  })
}

test "an administrator keeps the roles, and an employee reads them" {
  with_catalog(root => {
    ann = hire(root, "ann")
    expect define(ann, "mine", "db:drop").status() == 403
    expect ann.delete("/roles/operator").status() == 403
    expect post_ratings(ann, [("db:drop", 1)]).status() == 403
    expect ann.get("/actions").int_at("items.size") == 12

    expect define(root, "typo", "db:read db:raed").text_at("field") == "actions[1]"
    expect define(root, "empty", "").status() == 400
    expect define(root, "operator", "logs:read app:restart logs:read").status() == 204
    expect ann.get("/roles/operator").body
      == `{"name":"operator","risk":19,"actions":["app:restart","logs:read"]}`

    expect root.delete("/roles/operator").status() == 204
    expect ann.get("/roles/operator").status() == 404
    next = ann.get("/roles?limit=8").text_at("next")
    expect ann.get("/roles?from={next}").body
      == `{"items":[{"name":"stats","risk":6,"action_count":1}]}`
  })
}
