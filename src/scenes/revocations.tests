// Revoking an elevation, and the 24 hours that follow.
import tasks
import server/scenarios { kill, start, wait }
import ./calls { ask, attempt, ending, hire, is_allowed, moment_at, offers, path_of, rate }
import ./company { Company, with_catalog, with_company }

with scenarios

test "a revoked role is taken from the employee's other elevations, and nothing else is" {
  with_company(Company { ann, bo, sam, gate, .. } => {
    (first, second) = (ask(ann, "logs:read"), ask(ann, "logs:read app:restart"))
    expect first.int_at("approval.combined_risk") == 5
    expect second.int_at("approval.combined_risk") == 20
    waiting = path_of(ask(ann, "logs:read db:write"))
    expect ask(bo, "logs:read").status() == 201

    expect ending(sam.post("{path_of(first)}/end", "")) == "revoked by sam"
    expect not is_allowed(gate, "ann", "logs:read")
    expect is_allowed(gate, "ann", "app:restart") and is_allowed(gate, "bo", "logs:read")
    shown = ann.get(path_of(second))
    expect shown.text_at("status") == "active" and shown.text_at("roles.0.name") == "logs"
    expect ending(shown, "roles.0.dropped") == "revoked by sam"
    expect ann.get(waiting).text_at("status") == "pending"
    expect not ann.get(waiting).contains("dropped")
  })
}

test "an elevation whose last role is revoked ends that way" {
  with_company(Company { ann, sam, .. } => {
    paths = [path_of(ask(ann, "logs:read")), path_of(ask(ann, "logs:read app:restart"))]
    expect sam.post("{paths[1]}/end", "").status() == 200
    for path in paths { expect ending(ann.get(path)) == "revoked by sam" }
  })
}

test "giving a role back, or revoking an elevation that has lost it, leaves it in the others" {
  with_company(Company { ann, sam, gate, .. } => {
    (first, second) = (path_of(ask(ann, "logs:read")), path_of(ask(ann, "logs:read app:restart")))
    expect ending(ann.post("{first}/end", "")) == "released by ann"
    expect not ann.get(second).contains("dropped")

    wait(90m)
    expect is_allowed(gate, "ann", "app:restart")
    wait(90m)  // The second has lost logs, which wasn't used.
    expect ask(ann, "logs:read").text_at("status") == "active"
    expect ending(sam.post("{second}/end", "")) == "revoked by sam"
    expect is_allowed(gate, "ann", "logs:read")
  })
}

test "a revocation takes roles, so another role can still allow the same action" {
  with_company(Company { ann, mia, gate, .. } => {
    (narrow, wide) = (path_of(ask(ann, "logs:read")), path_of(ask(ann, "logs:export")))
    expect attempt(gate, "ann", "logs:read").text_at("role") == "logs"
    expect ending(mia.post("{narrow}/end", "")) == "revoked by mia"
    expect ann.get(wide).text_at("status") == "active"
    expect attempt(gate, "ann", "logs:read").text_at("role") == "logs-all"
  })
}

test "after a revocation, what would have been automatic needs a manager, and has a manager's times" {
  with_company(Company { ann, bo, mia, sam, gate, .. } => {
    expect sam.post("{path_of(ask(ann, "logs:read"))}/end", "").status() == 200
    expect offers(ann, "app:restart").json_at("basic.needs")
      == `{"combined_risk":20,"approver":"manager","minutes":240,"after_revocation":true}`
    expect offers(bo, "app:restart").json_at("basic.needs")
      == `{"combined_risk":15,"approver":"automatic","minutes":480}`

    again = ask(ann, "logs:read")
    expect again.text_at("status") == "pending" and not is_allowed(gate, "ann", "logs:read")
    approved = mia.post("{path_of(again)}/approve", "")
    expect approved.text_at("approval.approver") == "manager"
    expect approved.int_at("approval.combined_risk") == 5
    approved_at = moment_at(approved, "approval.at")
    expect moment_at(approved, "approval.ends_at") == approved_at + 4h

    wait(1h)
    dropped = ann.get(path_of(again))
    expect dropped.text_at("ended.why") == "unused"
    expect moment_at(dropped, "ended.at") == approved_at + 1h
    expect ask(ann, "logs:read").text_at("status") == "pending"
  })
}

test "an approver is told of a revocation for 24 hours, whatever the request needs" {
  with_company(Company { root, ann, mia, sam, .. } => {
    (held, earlier) = (path_of(ask(ann, "logs:read")), path_of(ask(ann, "db:write")))
    expect not mia.get(earlier).contains("after_revocation")
    expect sam.post("{held}/end", "").status() == 200
    expect mia.get("/review").json_at("items.0.needs")
      == `{"combined_risk":95,"approver":"manager","minutes":240,"after_revocation":true}`

    wait(23h)
    rate(root, "db:write", 400)
    later = ask(ann, "db:write")
    expect later.json_at("needs")
      == `{"combined_risk":424,"approver":"security","minutes":60,"after_revocation":true}`
    wait(1h)
    expect mia.get(path_of(later)).json_at("needs")
      == `{"combined_risk":419,"approver":"security","minutes":60}`
  })
}

test "a revocation counts for 24 hours, across a restart, and other endings don't" {
  with_company(Company { ann, bo, mia, sam, .. } => {
    expect sam.post("{path_of(ask(ann, "logs:read"))}/end", "").status() == 200
    kill()
    start([])
    wait(24h - 1m)
    expect offers(ann, "logs:read").json_at("basic.needs")
      == `{"combined_risk":5,"approver":"manager","minutes":240,"after_revocation":true}`
    wait(2m)
    expect offers(ann, "logs:read").json_at("basic.needs")
      == `{"combined_risk":5,"approver":"automatic","minutes":480}`

    expect ending(bo.post("{path_of(ask(bo, "logs:read"))}/end", "")) == "released by bo"
    expect ending(mia.post("{path_of(ask(bo, "db:write"))}/deny", "")) == "denied by mia"
    next = ask(bo, "logs:read")
    expect next.text_at("approval.approver") == "automatic"
    expect next.int_at("approval.combined_risk") == 5
  })
}

test "a request that races a revocation doesn't keep the role" {
  with_catalog(root => {
    (ann, gate) = (hire(root, "ann"), hire(root, "gate", "gateway"))
    sam = hire(root, "sam", "security")
    path = path_of(ask(ann, "logs:read"))
    statuses = simulate(only: [], () => tasks.map_index(2, i => {
      (if i == 0 { ask(ann, "logs:read") } else { sam.post("{path}/end", "") }).status()
    }))

    expect statuses == [201, 200] and not is_allowed(gate, "ann", "logs:read")
  })
}
