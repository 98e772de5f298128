// Which requests need a team's consent, and what giving it does.
import tasks
import server/scenarios { Reply, power_loss, start, wait }
import ./calls {
  ask, consent_to, define, is_allowed, items_of, list_of, moment_at, offers, path_of, rate,
  set_team,
}
import ./company { Company, with_company }

with scenarios

// Says who has consented, as in "data by dan, payroll by olga".
fn consents_in(shown: Reply) -> Text {
  items_of(shown, "consents")
    .map(item => "{shown.text_at("{item}.team")} by {shown.text_at("{item}.by")}")
    .join(", ")
}

test "a team's own people get its actions as usual, and anyone else waits for its consent" {
  with_company(Company { root, ann, pat, olga, sam, gate, .. } => {
    for member in [pat, olga] {
      held = ask(member, "pay:read")
      expect held.text_at("approval.approver") == "automatic"
      expect held.int_at("approval.combined_risk") == 8
        and is_allowed(gate, member.name, "pay:read")
    }

    needs = `{"combined_risk":8,"approver":"automatic","minutes":480,"consents":["payroll"]}`
    for outsider in [ann, root] {
      expect offers(outsider, "pay:read").json_at("basic.needs") == needs
      asked = ask(outsider, "pay:read")
      expect asked.text_at("status") == "pending" and asked.json_at("needs") == needs
      expect not is_allowed(gate, outsider.name, "pay:read")
      refused = sam.post("{path_of(asked)}/approve", "")
      expect refused.status() == 409 and refused.text_at("error") == "needs_consent"
    }
  })
}

test "a consent is needed for an action that a role allows, even if it wasn't asked for" {
  with_company(Company { root, ann, .. } => {
    expect define(root, "operator", "app:restart pay:read stats:read").status() == 204
    expect ask(ann, "app:restart").json_at("needs.consents") == list_of("data payroll")
  })
}

test "each pending request in a list has its own consents, and other refusals come first" {
  with_company(Company { root, ann, mia, .. } => {
    paths = ["pay:read", "stats:read", "db:read"].map(action => path_of(ask(ann, action)))
    expect ann.post("{paths[2]}/end", "").status() == 200
    expect ask(ann, "logs:read").text_at("status") == "active"
    rate(root, "db:read", 100)
    heavy = path_of(ask(ann, "db:read"))
    expect mia.post("{paths[0]}/approve", "").text_at("error") == "needs_security"
    rate(root, "db:read", 1)

    listed = mia.get("/review")
    automatic = `{"combined_risk":20,"approver":"automatic","minutes":480,"consents":`
    expect listed.json_at("items.0.needs") == automatic + `["payroll"]}`
    expect listed.json_at("items.1.needs") == automatic + `["data"]}`
    expect listed.json_at("items.2.needs")
      == `{"combined_risk":20,"approver":"manager","minutes":240}`
    expect mia.post("{heavy}/approve", "").status() == 200
    expect mia.post("{path_of(ask(mia, "pay:read"))}/approve", "").text_at("error") == "own_request"
  })
}

test "an owner's consent grants a low-risk request from that moment, and a renewal needs another" {
  with_company(Company { ann, pat, olga, dan, sam, gate, .. } => {
    asked = ask(ann, "pay:read")
    path = path_of(asked)
    expect not asked.contains(`"consents":[{`)
    for (other, status) in [(sam, 409), (ann, 409), (pat, 404), (dan, 404), (gate, 404)] {
      expect consent_to(other, path).status() == status
    }

    wait(30m)
    given = consent_to(olga, path)
    expect given.status() == 200 and given.text_at("status") == "active"
    expect given.text_at("approval.approver") == "automatic"
    expect given.int_at("approval.combined_risk") == 8 and consents_in(given) == "payroll by olga"
    expect moment_at(given, "consents.0.at") >= moment_at(asked, "requested_at") + 30m
    expect moment_at(given, "approval.ends_at") == moment_at(given, "consents.0.at") + 8h
    expect is_allowed(gate, "ann", "pay:read") and consent_to(olga, path).status() == 409

    again = path_of(ask(ann, "pay:read"))
    expect ann.get(again).text_at("status") == "pending"
    wait(24h)
    expect consent_to(olga, again).status() == 409
    expect ann.get(again).text_at("ended.why") == "lapsed"
      and not ann.get(again).contains("consents")
  })
}

test "a request needs every team's consent, and then its approval" {
  with_company(Company { root, ann, bo, olga, dan, mia, .. } => {
    needs = `{"combined_risk":54,"approver":"manager","minutes":240`
    asked = ask(ann, "pay:write stats:read")
    path = path_of(asked)
    expect asked.json_at("needs") == needs + `,"consents":["data","payroll"]}`
    expect consent_to(olga, path).json_at("needs.consents") == list_of("data")
    expect consent_to(olga, path).status() == 409

    power_loss()
    start([])
    expect mia.post("{path}/approve", "").text_at("error") == "needs_consent"
    last = consent_to(dan, path)
    expect last.text_at("status") == "pending" and last.json_at("needs") == needs + "}"
    expect consents_in(last) == "data by dan, payroll by olga"
    expect dan.post("{path}/approve", "").status() == 403
    approved = mia.post("{path}/approve", "")
    expect approved.text_at("approval.approver") == "manager"
    expect approved.int_at("approval.combined_risk") == 54

    expect set_team(root, "data", "olga", "", "stats:read").status() == 204
    both = consent_to(olga, path_of(ask(bo, "pay:write stats:read")))
    expect consents_in(both) == "data by olga, payroll by olga"
  })
}

test "an approver who owns the team gives the consent and then the approval, by two calls" {
  with_company(Company { root, ann, mia, .. } => {
    expect set_team(root, "payroll", "mia", "", "pay:read pay:write").status() == 204
    path = path_of(ask(ann, "pay:write"))
    early = mia.post("{path}/approve", "")
    expect early.status() == 409 and early.text_at("error") == "needs_consent"

    consented = consent_to(mia, path)
    expect consented.text_at("status") == "pending"
    expect consented.json_at("needs") == `{"combined_risk":48,"approver":"manager","minutes":240}`
    approved = mia.post("{path}/approve", "")
    expect approved.text_at("status") == "active" and approved.text_at("approval.by") == "mia"
    expect consents_in(approved) == "payroll by mia"
  })
}

test "if a team's only owner is disabled, its consent waits for a new owner" {
  with_company(Company { root, ann, bo, mia, .. } => {
    path = path_of(ask(ann, "pay:write"))
    expect root.post("/people/olga/disable", "").status() == 204
    expect root.get("/teams/payroll").json_at("owners") == list_of("olga")
    for (step, code) in [("consent", "no_consent_to_give"), ("approve", "needs_consent")] {
      refused = root.post("{path}/{step}", "")
      expect refused.status() == 409 and refused.text_at("error") == code
    }

    expect set_team(root, "payroll", "bo", "", "pay:read pay:write").status() == 204
    expect consent_to(bo, path).status() == 200
    expect mia.post("{path}/approve", "").text_at("status") == "active"
  })
}

test "a consent doesn't stand in for the approval that the combined risk or a revocation calls for" {
  with_company(Company { ann, bo, olga, sam, .. } => {
    (first, second) = (path_of(ask(ann, "pay:read")), ask(ann, "app:restart"))
    at_23 = `{"combined_risk":23,"approver":"manager","minutes":240}`
    expect second.json_at("needs") == at_23 and consent_to(olga, first).json_at("needs") == at_23
    expect ann.post("{path_of(second)}/end", "").status() == 200
    expect ann.get(first).json_at("needs")
      == `{"combined_risk":8,"approver":"manager","minutes":240}`
    expect consent_to(olga, first).status() == 409

    expect sam.post("{path_of(ask(bo, "logs:read"))}/end", "").status() == 200
    asked = ask(bo, "pay:read")
    needs = `{"combined_risk":13,"approver":"manager","minutes":240,"after_revocation":true`
    expect asked.json_at("needs") == needs + `,"consents":["payroll"]}`
    given = consent_to(olga, path_of(asked))
    expect given.text_at("status") == "pending" and given.json_at("needs") == needs + "}"
  })
}

test "whatever fails, two owners who consent at once grant the request, and only together" {
  with_company(Company { ann, olga, dan, gate, .. } => {
    (path, owners) = (path_of(ask(ann, "pay:read stats:read")), [dan, olga])
    replies = simulate(() => tasks.map_index(2, i => consent_to(owners[i], path)))
    shown = ann.get(path)
    saved = ["dan", "olga"].map(name => shown.contains(`"by":"` + name + `"`))
    for i in 0..2 {
      if replies[i].end is :status(200) { expect saved[i] }
    }

    expect is_allowed(gate, "ann", "pay:read") == (saved[0] and saved[1])
  })
}

test "a consent covers what its team comes to own, and doesn't follow an action to another team" {
  with_company(Company { root, ann, olga, gate, .. } => {
    path = path_of(consent_to(olga, path_of(ask(ann, "pay:read logs:read"))))
    expect set_team(root, "payroll", "olga", "", "logs:read").status() == 204
    expect is_allowed(gate, "ann", "logs:read") and is_allowed(gate, "ann", "pay:read")
    expect set_team(root, "data", "olga", "", "pay:read").status() == 204
    expect is_allowed(gate, "ann", "logs:read") and not is_allowed(gate, "ann", "pay:read")
    expect consents_in(ann.get(path)) == "payroll by olga"
  })
}
