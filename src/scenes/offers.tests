// Which roles are offered.
import server/scenarios { Reply }
import ./calls {
  ask, define, fields_of, granted, hire, list_of, offers, path_of, rate, restart_and_need,
}
import ./company { Company, with_catalog, with_company }

with scenarios

// Says what a basic offer has, as in "logs: 5, excess 0".
fn summary_of(offered: Reply) -> Text {
  chosen = fields_of(offered, "basic.roles", "name")
  "{chosen.join(" ")}: {offered.int_at("basic.risk")}, excess {offered.int_at("basic.excess")}"
}

test "an offer has narrow roles, and names the actions that no role allows" {
  with_catalog(root => {
    ann = hire(root, "ann")
    reply = offers(ann, "app:restart vault:open logs:read Logs:Read app:restart")
    expect reply.json_at("basic.roles")
      == `[{"name":"logs","risk":5,"covers":["logs:read"]},`
        + `{"name":"operator","risk":15,"covers":["app:restart"]}]`

    expect reply.json_at("basic.uncovered") == list_of("vault:open Logs:Read")
    expect reply.int_at("basic.risk") == 20 and reply.int_at("basic.excess") == 1

    expect offers(ann, "logs:read db:drop").int_at("basic.roles.size") == 1
    expect offers(ann, "vault:open").int_at("basic.roles.size") == 0
    expect offers(ann, "").status() == 400
  })
}

test "the roles that are offered and then granted are the least risky together" {
  with_catalog(root => {
    // A watcher adds less risk than a logger, but the three loggers add the same action.
    rate(root, "audit:read", 2)
    for site in ["a", "b", "c"] {
      rate(root, "{site}:edit {site}:status", 1)
      expect define(root, "{site}-watcher", "{site}:edit {site}:status").status() == 204
      expect define(root, "{site}-logger", "{site}:edit audit:read").status() == 204
    }

    ann = hire(root, "ann")
    expect offers(ann, "a:edit b:edit c:edit").int_at("basic.risk") == 5
    expect ask(ann, "a:edit b:edit c:edit").int_at("approval.combined_risk") == 5
  })
}

test "in choosing roles, a consent counts as 20 more risk, which isn't shown" {
  with_company(Company { root, ann, pat, .. } => {
    for (action, risk) in [("wiki:edit", 2), ("wiki:admin", 27)] { rate(root, action, risk) }

    expect define(root, "wiki-pay", "wiki:edit pay:read").status() == 204
    expect define(root, "wiki-all", "wiki:edit wiki:admin").status() == 204
    (anns, pats) = (offers(ann, "wiki:edit"), offers(pat, "wiki:edit"))
    expect summary_of(anns) == "wiki-all: 29, excess 27"
    expect anns.json_at("basic.needs") == `{"combined_risk":29,"approver":"manager","minutes":240}`
    expect summary_of(pats) == "wiki-pay: 10, excess 8"
    expect pats.text_at("basic.needs.approver") == "automatic"
    expect summary_of(offers(ann, "wiki:edit pay:read")) == "wiki-pay: 10, excess 0"

    asked = ask(ann, "wiki:edit")
    expect asked.json_at("roles") == `[{"name":"wiki-all","risk":29}]`
    expect ann.post("{path_of(asked)}/end", "").status() == 200

    rate(root, "wiki:admin", 29)
    expect summary_of(offers(ann, "wiki:edit")) == "wiki-pay: 10, excess 8"
    expect offers(ann, "wiki:edit").json_at("basic.needs")
      == `{"combined_risk":10,"approver":"automatic","minutes":480,"consents":["payroll"]}`

    // The riskiest role still comes last, and the report goes by the least risky one.
    expect summary_of(offers(ann, "app:restart wiki:edit")) == "wiki-pay operator: 25, excess 9"
    rate(root, "wiki:admin", 27)
    expect ann.post("{path_of(granted(root, ann, "wiki:edit"))}/end", "").status() == 200
    expect root.get("/missing-roles").int_at("excess") == 8
  })
}

test "an extended offer avoids a consent as a basic one does" {
  with_company(Company { root, ann, pat, bo, dan, gate, .. } => {
    rate(root, "wiki:edit", 2)
    expect define(root, "wiki-stats", "wiki:edit stats:read").status() == 204
    expect define(root, "wiki-pay", "wiki:edit pay:read").status() == 204
    for person in [ann, bo, dan] {
      expect restart_and_need(gate, person, "wiki:edit").status() == 200
    }

    (anns, pats) = (offers(ann, "app:restart"), offers(pat, "app:restart"))
    expect anns.text_at("extended.roles.0.name") == "wiki-stats"
    expect anns.json_at("extended.needs.consents") == list_of("data")
    expect pats.text_at("extended.roles.0.name") == "wiki-pay" and not pats.contains("consents")
  })
}
