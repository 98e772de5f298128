// Defining teams. removal.tests has what that does to the roles that people hold.
import tasks
import server/scenarios { anonymous }
import ./calls { add_person, define, hire, list_of, set_team }
import ./company { Company, with_catalog, with_company }

with scenarios

test "anyone who's signed in reads the teams, whose lists are sorted and have no repeats" {
  with_company(Company { root, ann, gate, .. } => {
    for reader in [ann, gate] {
      expect reader.get("/teams/payroll").body
        == `{"name":"payroll","owners":["olga"],"members":["pat"],`
          + `"actions":["pay:read","pay:write"]}`
      expect reader.get("/teams").body == `{"items":[{"name":"data"},{"name":"payroll"}]}`
    }

    expect ann.get("/teams/nobody").status() == 404 and anonymous().get("/teams").status() == 401
    next = ann.get("/teams?limit=1").text_at("next")
    expect ann.get("/teams?from={next}").body == `{"items":[{"name":"payroll"}]}`

    expect set_team(root, "data", "pat dan PAT", "pat bo ann bo", "stats:read logs:read logs:read")
        .status()
      == 204
    expect ann.get("/teams/data").body
      == `{"name":"data","owners":["dan","pat"],"members":["ann","bo","pat"],`
        + `"actions":["logs:read","stats:read"]}`
  })
}

test "only an administrator replaces a team, with known people and rated actions of no other team's" {
  with_company(Company { root, olga, sam, .. } => {
    before = [root.get("/teams/payroll").body, root.get("/teams/data").body]
    for other in [olga, sam] {
      expect set_team(other, "payroll", "olga", "", "").status() == 403
    }

    for (owners, listed, actions, field) in [
      ("", "pat", "pay:read", "owners"),
      ("olga nobody", "pat", "pay:read", "owners[1]"),
      ("olga", "nobody", "pay:read", "members[0]"),
      ("olga", "pat", "stats:read pay:raed", "actions[1]"),
    ] {
      refused = set_team(root, "payroll", owners, listed, actions)
      expect refused.status() == 400 and refused.text_at("field") == field
    }

    expect root.put("/teams/payroll", `{"owners":["olga"],"members":[]}`).status() == 400
    expect set_team(root, "a*", "olga", "", "").status()
      == define(root, "a*", "stats:read").status()
    taken = set_team(root, "data", "dan", "", "logs:read pay:read")
    expect taken.status() == 409 and taken.text_at("error") == "already_owned"
    expect [root.get("/teams/payroll").body, root.get("/teams/data").body] == before

    expect set_team(root, "payroll", "olga", "pat", "pay:write").status() == 204
    expect set_team(root, "data", "dan", "", "logs:read pay:read").status() == 204
    expect root.get("/teams/data").json_at("actions") == list_of("logs:read pay:read")
  })
}

test "a refused team or role names its first bad field, and changes nothing" {
  with_company(Company { root, .. } => {
    (before, unrated) = (root.get("/roles/logs").body, "logs:read x y x")
    owned = "logs:read pay:write pay:read"
    for (refused, status, code, field) in [
      (define(root, "logs", unrated), 400, "unrated", "actions[1]"),
      (set_team(root, "ops", "bo", "", unrated), 400, "unrated", "actions[1]"),
      (set_team(root, "ops", "nobody", "", unrated), 400, "unknown_account", "owners[0]"),
      (set_team(root, "ops", "bo", "", owned), 409, "already_owned", "actions[1]"),
    ] {
      expect refused.status() == status and refused.text_at("error") == code
      expect refused.text_at("field") == field
    }

    expect root.get("/roles/logs").body == before and root.get("/teams/ops").status() == 404
  })
}

test "there may be 200 teams, and a team may have 20 owners" {
  with_company(Company { root, .. } => {
    for i in 0..198 {
      expect set_team(root, "team{i}", "dan", "", "").status() == 204
    }

    expect set_team(root, "one-too-many", "dan", "", "").status() == 409

    owners = List.filled_by(20, i => hire(root, "owner{i}").name).join(" ")
    expect set_team(root, "data", "{owners} owner0", "", "").status() == 204
    expect set_team(root, "data", "{owners} dan", "", "").status() == 400
  })
}

test "a team may have 2,000 members besides its owners" {
  set_time_limit(120s)
  with_company(Company { root, .. } => {
    names = List.filled_by(2_000, i => "member{i}")
    for name in names { expect add_person(root, name).status() == 201 }

    listed = names.join(" ")
    expect set_team(root, "data", "dan", "{listed} member0", "stats:read").status() == 204
    expect set_team(root, "data", "dan", "{listed} ann", "stats:read").status() == 400
    expect root.get("/teams/data").int_at("members.size") == 2_000
  })
}

test "of two teams that are given an action at once, just one gets it" {
  with_catalog(root => {
    expect add_person(root, "dan").status() == 201
    statuses = simulate(only: [], () => tasks.map_index(2, i => {
      set_team(root, "team{i}", "dan", "", "logs:read").status()
    }))

    expect statuses.sorted() == [204, 409]
  })
}
