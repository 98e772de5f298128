// Taking access away by changing a role, an account or a team, and that a removal lasts.
import tasks
import server/scenarios { Reply, TestClient, power_loss, start, wait }
import ./calls {
  ask, attempt, change_account, consent_to, define, ending, granted, hire, is_allowed, log_in,
  path_of, set_rank_of, set_team,
}
import ./company { Company, with_catalog, with_company }

with scenarios

type Removal = revoke | disable | make_gateway | retire | give_to_team

fn take_away(root: TestClient, path: Str, how: Removal) -> Reply {
  match how {
    :revoke => root.post("{path}/end", "")
    :disable => root.post("/people/ann/disable", "")
    :make_gateway => set_rank_of(root, "ann", "gateway")
    :retire => root.delete("/roles/db-writer")
    :give_to_team => set_team(root, "data", "root", "", "db:write")
  }
}

test "a role that's changed or removed is taken from those who hold it or wait for it" {
  with_catalog(root => {
    (ann, bo, gate) = (hire(root, "ann"), hire(root, "bo"), hire(root, "gate", "gateway"))
    held = path_of(ask(ann, "logs:read app:restart"))
    waiting = path_of(ask(bo, "db:write app:restart"))
    expect define(root, "operator", "app:restart app:status").status() == 204  // It's the same.
    expect is_allowed(gate, "ann", "app:restart")

    expect define(root, "operator", "app:restart app:status db:drop").status() == 204
    expect not is_allowed(gate, "ann", "db:drop") and not is_allowed(gate, "ann", "app:restart")
    expect is_allowed(gate, "ann", "logs:read")
    expect bo.get(waiting).text_at("ended.why") == "role_changed"

    expect root.delete("/roles/logs").status() == 204
    expect ann.get(held).text_at("ended.why") == "role_changed"
  })
}

test "a role that's widened during a request is never granted unweighed" {
  with_catalog(root => {
    (ann, gate) = (hire(root, "ann"), hire(root, "gate", "gateway"))
    statuses = simulate(only: [], () => tasks.map_index(2, i => {
      (if i == 0 {
        ask(ann, "db:read")
      } else {
        define(root, "db-reader", "db:read db:drop")
      }).status()
    }))

    expect statuses == [201, 204] or statuses == [409, 204]
    expect not is_allowed(gate, "ann", "db:read") and not is_allowed(gate, "ann", "db:drop")
  })
}

test "disabling someone ends their elevations for good, and doesn't reset their risk" {
  with_catalog(root => {
    (ann, gate) = (hire(root, "ann"), hire(root, "gate", "gateway"))
    paths = [path_of(ask(ann, "db:read")), path_of(ask(ann, "db:write"))]
    expect root.post("/people/ann/disable", "").status() == 204
    expect root.post("/people/ann/enable", "").status() == 204
    for path in paths { expect root.get(path).text_at("ended.why") == "disabled" }
    expect not is_allowed(gate, "ann", "db:read")
    expect ask(log_in("ann"), "app:restart").text_at("status") == "pending"
  })
}

test "making someone a gateway ends their elevations, and another change of rank doesn't" {
  with_company(Company { root, ann, sam, gate, .. } => {
    paths = [path_of(ask(ann, "logs:read")), path_of(ask(ann, "db:write"))]
    before = paths.map(path => root.get(path).body)
    for rank in ["manager", "security", "admin", "employee", "manager"] {
      expect set_rank_of(root, "ann", rank).status() == 204
      expect paths.map(path => root.get(path).body) == before
    }

    expect set_rank_of(root, "ann", "gateway").status() == 204
    for path in paths { expect ending(root.get(path)) == "made_gateway by root" }
    expect not is_allowed(gate, "ann", "logs:read")
    expect sam.post("{paths[1]}/approve", "").status() == 409
  })
}

test "someone who's disabled during their request is left with no role" {
  with_catalog(root => {
    (ann, gate) = (hire(root, "ann"), hire(root, "gate", "gateway"))
    statuses = simulate(only: [], () => tasks.map_index(2, i => {
      (if i == 0 { ask(ann, "db:read") } else { root.post("/people/ann/disable", "") }).status()
    }))

    expect statuses == [201, 204] or statuses == [401, 204]
    expect not is_allowed(gate, "ann", "db:read")
  })
}

test "someone who's disabled or made a gateway as they ask, or are approved, is left with nothing" {
  rank = each("employee", "manager", "admin")
  change = each("disable", "gateway")
  with_company(Company { root, sam, .. } => {
    cy = hire(root, "cy", rank)
    waiting = path_of(ask(cy, "db:write"))
    replies = simulate(only: [], () => tasks.map_index(3, i => match i {
      0 => ask(cy, "logs:read")
      1 => sam.post("{waiting}/approve", "")
      else => change_account(root, "cy", change)
    }))

    refusal = if change == "disable" { 401 } else { 403 }
    expect [201, refusal].has(replies[0].status())
    expect replies[1].status() is 200 | 409 and replies[2].status() == 204
    for status in ["pending", "active"] {
      expect root.get("/review?status={status}").int_at("items.size") == 0
    }
  })
}

test "changing a team drops the roles that lack its consent, and grants nothing" {
  with_company(Company { root, ann, bo, pat, olga, dan, gate, .. } => {
    (held, waiting) = (ask(pat, "pay:read logs:read"), ask(pat, "pay:write"))
    expect held.int_at("approval.combined_risk") == 13
    expect waiting.int_at("needs.combined_risk") == 53
    anns = path_of(consent_to(olga, path_of(ask(ann, "pay:read"))))

    expect set_team(root, "payroll", "dan", "", "pay:read pay:write").status() == 204
    shown = pat.get(path_of(held))
    expect shown.text_at("status") == "active" and shown.text_at("roles.1.name") == "pay-reader"
    expect ending(shown, "roles.1.dropped") == "team_changed by root"
    expect is_allowed(gate, "pat", "logs:read") and not is_allowed(gate, "pat", "pay:read")
    needs = `{"combined_risk":53,"approver":"manager","minutes":240`
    expect pat.get(path_of(waiting)).json_at("needs") == needs + `,"consents":["payroll"]}`
    expect is_allowed(gate, "ann", "pay:read") and olga.get(anns).status() == 404
    expect consent_to(dan, path_of(held)).status() == 409

    expect set_team(root, "data", "dan", "", "stats:read logs:read").status() == 204
    expect ending(pat.get(path_of(held))) == "team_changed by root"
    expect set_team(root, "payroll", "dan", "pat", "pay:read pay:write").status() == 204
    expect not is_allowed(gate, "pat", "pay:read")
    expect pat.get(path_of(waiting)).json_at("needs") == needs + "}"

    bos = path_of(ask(bo, "stats:read"))
    expect set_team(root, "data", "dan", "bo", "stats:read logs:read").status() == 204
    expect bo.get(bos).json_at("needs") == `{"combined_risk":6,"approver":"manager","minutes":240}`
    expect consent_to(dan, bos).status() == 409 and not is_allowed(gate, "bo", "stats:read")
  })
}

test "someone who's taken out of a team as they ask, or are approved, is left with none of its roles" {
  with_company(Company { root, pat, mia, gate, .. } => {
    waiting = path_of(ask(pat, "pay:write"))
    statuses = simulate(only: [], () => tasks.map_index(3, i => match i {
      0 => ask(pat, "pay:read").status()
      1 => mia.post("{waiting}/approve", "").status()
      else => set_team(root, "payroll", "olga", "", "pay:read pay:write").status()
    }))

    expect statuses == [201, 200, 204] or statuses == [201, 409, 204]
    expect not is_allowed(gate, "pat", "pay:read") and not is_allowed(gate, "pat", "pay:write")
  })
}

test "an approval, a use and a removal each survive a power failure" {
  how = each(Removal.all)
  with_catalog(root => {
    (ann, gate) = (hire(root, "ann"), hire(root, "gate", "gateway"))
    path = path_of(granted(root, ann, "db:write"))

    // The second check is in time only if the first one's use was kept.
    for _ in 0..2 {
      power_loss()
      wait(40m)
      start([])
      expect is_allowed(gate, "ann", "db:write")
    }

    expect take_away(root, path, how).status() is 200 | 204
    power_loss()
    start([])
    expect not is_allowed(gate, "ann", "db:write")
    expect root.get(path).text_at("status") == "ended"
  })
}

test "whatever fails, a check that races a removal never brings the role back" {
  how = each(Removal.all)
  with_catalog(root => {
    (ann, gate) = (hire(root, "ann"), hire(root, "gate", "gateway"))
    path = path_of(granted(root, ann, "db:write"))
    replies = simulate(() => tasks.map_index(2, i => {
      if i == 0 { take_away(root, path, how) } else { attempt(gate, "ann", "db:write") }
    }))

    has_ended = root.get(path).text_at("status") == "ended"
    if replies[0].end is :status(200 | 204) { expect has_ended }
    expect is_allowed(gate, "ann", "db:write") == not has_ended
  })
}
