// A scene runs the real server on a simulated network, disk and clock. scenes/ has a file of them
// for each subject, with their calls in calls.tests and their set-up in company.tests.
import json
import server/access_test { Customer }
import server/request_search
import server/scenarios { Reply, TestClient, anonymous, kill, move_clock, start, wait }
import server/two_worlds
import ./scenes/calls {
  add_person, ask, attempt, consent_to, granted, hire, is_allowed, items_of, log_in, offers,
  path_of, rate, restart_and_need, set_rank_of, set_team,
}
import ./scenes/company { Company, with_catalog, with_company }

with scenarios

// Starts the server with nothing in it but an administrator.
pub fn with_server(admin: Str = "root", scene: fn()) {
  scenarios.run(main, settings: ["ADMIN_NAME={admin}", "ADMIN_PASSWORD={admin} password"], scene)
}

test "an elevation is seen only by its employee and by approvers" {
  with_catalog(root => {
    (ann, bo, gate) = (hire(root, "ann"), hire(root, "bo"), hire(root, "gate", "gateway"))
    path = path_of(ask(ann, "db:write"))
    expect ann.get(path).status() == 200 and hire(root, "mia", "manager").get(path).status() == 200
    expect bo.get(path).status() == 404 and gate.get(path).status() == 404
    expect bo.get("/elevations").int_at("items.size") == 0
    expect ask(gate, "logs:read").status() == 403
  })
}

// The library runs each of these scenes many times, so they have just part of the company.
fn with_staff(scene: fn()) {
  with_catalog(root => {
    for (name, rank) in [("mia", "manager"), ("gate", "gateway"), ("olga", "employee")] {
      expect add_person(root, name, rank).status() == 201
    }

    expect set_team(root, "payroll", "olga", "", "pay:read vault:open").status() == 204
    scene()
  })
}

// One employee, with an elevation in each state. The next two tests find every route by themselves.
fn set_up_employee(name: Str) -> Customer {
  (root, mia, gate) = (log_in("root"), log_in("mia"), log_in("gate"))
  same_password =
    json.object().put("old_password", "{name} password").put("password", "{name} password")
  _ = hire(root, name).put("/password", same_password.finish())
  for change in ["disable", "enable"] { _ = root.post("/people/{name}/{change}", "") }
  (employee, spare) = (log_in(name), log_in(name))

  // The owner has a team for long enough to consent to one request.
  owner = hire(root, "{name}-owner")
  _ = set_team(root, "payroll", owner.name, "", "pay:read")
  _ = consent_to(owner, path_of(ask(employee, "pay:read")))
  _ = set_team(root, "payroll", "olga", "", "pay:read vault:open")
  _ = ask(employee, "pay:read")

  _ = offers(employee, "db:write {name}:first")
  approved = path_of(ask(employee, "db:write {name}:first"))
  _ = mia.post("{approved}/approve", "")
  for action in ["db:read", "{name}:later"] { _ = attempt(gate, name, action) }
  _ = employee.post("{approved}/end", "")
  _ = mia.post("{path_of(ask(employee, "db:drop"))}/deny", "")
  _ = ask(employee, "logs:read")
  Customer {
    people: [employee, owner],
    staff: [root, mia, gate, log_in("olga")],
    staff_only: [
      "/people/*", "/review", "/checks", "/missing-roles", "/elevations/:id/approve",
      "/elevations/:id/deny",
    ],
    refused: [(employee, "POST PUT DELETE /actions /roles/* /teams/*")],
    leavers: [(spare, spare.new_request("POST", "/logout", ""))],
  }
}

test "each route keeps employees apart" {
  set_time_limit(5m)
  access_test.run(with_staff, set_up_employee, [
    :shared("/actions"),
    :shared("/roles/*"),
    :shared("/teams/*"),
  ])
}

test "no sequence of requests breaks a rule" (seed: request_search.Seed) {
  set_time_limit(120s)
  request_search.run(with_staff, seed, set_up_employee)
}

test "other employees can't tell that Ann has made a request, or what became of it" {
  two_worlds.run(with_staff, worlds => {
    (root, mia, gate) = (log_in("root"), log_in("mia"), log_in("gate"))
    (ann, bo) = (hire(root, "ann"), hire(root, "bo"))
    outsiders: List<TestClient> = [bo, log_in("olga"), anonymous()]  // Olga owns a team.
    secret = worlds.secretly(owner: ann, outsiders, () => {
      finished = path_of(ask(ann, "db:write"))
      expect mia.post("{finished}/approve", "").status() == 200
      expect is_allowed(gate, "ann", "db:write") and not is_allowed(gate, "ann", "logs:read")
      expect ann.post("{finished}/end", "").status() == 200
      expect mia.post("{path_of(ask(ann, "app:restart"))}/deny", "").status() == 200
      expect ask(ann, "db:read").text_at("status") == "pending"
      granted(root, ann, "db:drop")
    })

    for outsider in outsiders { _ = consent_to(outsider, path_of(secret)) }
    for action in ["db:write", "db:read"] {
      expect offers(bo, action).status() == 200 and ask(bo, action).status() == 201
    }
  })
}

test "an offer gives away nothing that only two people have needed" {
  two_worlds.run(with_staff, worlds => {
    (root, gate) = (log_in("root"), log_in("gate"))
    (ann, bo, cy) = (hire(root, "ann"), hire(root, "bo"), hire(root, "cy"))
    expect restart_and_need(gate, bo, "logs:read").status() == 200
    secret = worlds.secretly(owner: ann, outsiders: [bo, cy], () => {
      expect restart_and_need(gate, ann, "logs:read").status() == 200
      restart_and_need(gate, ann, "logs:read")
    })

    for outsider in [bo, cy] {
      expect offers(outsider, "app:restart").status() == 200
      expect consent_to(outsider, path_of(secret)).status() == 404
    }
  })
}

test "a suggestion doesn't give away whose job it came from, or what else they needed" {
  two_worlds.run(with_staff, worlds => {
    (root, gate) = (log_in("root"), log_in("gate"))
    (ann, bo, cy, di) = (hire(root, "ann"), hire(root, "bo"), hire(root, "cy"), hire(root, "di"))
    for person in [bo, cy] {
      expect restart_and_need(gate, person, "logs:read").status() == 200
    }

    secret = worlds.secretly_either(
      owner: ann,
      outsiders: [bo, cy],
      () => restart_and_need(gate, ann, "logs:read db:drop"),
      () => restart_and_need(gate, di, "db:read logs:read"),
    )
    expect offers(bo, "app:restart").int_at("suggestions.0.people") == 3
    for outsider in [bo, cy] { expect consent_to(outsider, path_of(secret)).status() == 404 }
  })
}

test "an owner can't tell that Ann has made requests without their team's actions" {
  two_worlds.run(with_staff, worlds => {
    (root, olga) = (log_in("root"), log_in("olga"))
    (ann, bo) = (hire(root, "ann"), hire(root, "bo"))
    expect ask(bo, "pay:read").status() == 201
    secret = worlds.secretly(owner: ann, outsiders: [olga], () => {
      expect ann.post("{path_of(ask(ann, "db:read"))}/end", "").status() == 200
      expect ask(ann, "db:read").text_at("status") == "active"
      ask(ann, "db:write")
    })

    for step in ["consent", "approve", "deny", "end"] {
      _ = olga.post("{path_of(secret)}/{step}", "")
    }

    worlds.also_get(
      ["pending", "active", "ended"].map(status => "/review?team=payroll&limit=1&status={status}")
    )
  })
}

// Says what's counted with a request, as in "B pending, A active, 2 more". The letters stand for
// the replies in `asked`, in turn.
fn counted_in(shown: Reply, asked: [Reply], prefix: Str = "") -> Text {
  var parts = List<Text>()
  for entry in items_of(shown, "{prefix}counted_with") {
    at = asked.find_where(one => one.text_at("id") == shown.text_at("{entry}.id"))
    letter = "ABCDEFGH".char_list()[at else panic("another elevation is listed")]
    parts.push("{letter} {shown.text_at("{entry}.status")}")
  }

  if shown.contains("counted_more") { parts.push("{shown.int_at("{prefix}counted_more")} more") }
  parts.join(", ")
}

fn has_neither_field(shown: Reply) -> Bool {
  shown.status() < 300 and not shown.contains("counted_")
}

// Says what a request needs, as in "manager at 95".
fn needs_in(shown: Reply) -> Text {
  "{shown.text_at("needs.approver")} at {shown.int_at("needs.combined_risk")}"
}

test "wherever a pending request is shown, so is what else counts toward its risk" {
  with_company(Company { ann, bo, mia, sam, .. } => {
    expect ask(bo, "logs:read").status() == 201
    a = ann.post("/elevations", `{"refused":["db:write"],"reason":"Mend order 17"}`)
    expect a.text_at("status") == "pending" and has_neither_field(a)
    expect mia.post("{path_of(a)}/approve", "").status() == 200
    expect ann.post("{path_of(a)}/end", "").status() == 200
    expect has_neither_field(offers(ann, "app:restart"))

    b = ask(ann, "app:restart")
    expect needs_in(b) == "security at 105"
    expected = `[{"id":"`
      + a.text_at("id")
      + `","status":"ended","reason":"Mend order 17","roles":[{"name":"db-writer","risk":90}]}]`
    for (shown, prefix) in [
      (b, ""),
      (ann.get("/elevations"), "items.0."),
      (mia.get("/review"), "items.0."),
      (sam.get(path_of(b)), ""),
    ] {
      expect shown.json_at("{prefix}counted_with") == expected
        and not shown.contains("counted_more")
    }

    expect has_neither_field(sam.post("{path_of(b)}/approve", ""))
    expect has_neither_field(ann.get("/elevations"))
  })
}

test "what's waiting or active is counted with a request, and what was denied or withdrawn isn't" {
  with_company(Company { ann, mia, .. } => {
    asked = "logs:read db:write app:restart".words().map(action => ask(ann, action))
    (b, c) = (path_of(asked[1]), path_of(asked[2]))
    expect counted_in(mia.get(c), asked) == "B pending, A active"
    expect counted_in(mia.get(b), asked) == "C pending, A active"

    expect has_neither_field(mia.post("{b}/deny", ""))
    expect needs_in(mia.get(c)) == "manager at 20" and counted_in(mia.get(c), asked) == "A active"
    expect has_neither_field(ann.post("{c}/end", ""))
    again = ask(ann, "db:write")
    expect needs_in(again) == "manager at 95" and counted_in(again, asked) == "A active"
  })
}

test "an elevation that was given back is listed for as long as it counts" {
  with_company(Company { ann, .. } => {
    a = ask(ann, "logs:read")
    expect ann.post("{path_of(a)}/end", "").status() == 200
    wait(23h)
    b = ask(ann, "db:write")
    expect needs_in(b) == "manager at 95" and counted_in(b, [a]) == "A ended"
    wait(2h)
    later = ann.get(path_of(b))
    expect needs_in(later) == "manager at 90" and has_neither_field(later)
  })
}

test "the five with the riskiest roles are listed, the latest of equals first, and the rest counted" {
  with_company(Company { ann, sam, .. } => {
    var asked = "app:restart logs:read logs:read logs:read logs:read db:write".words()
      .map(action => ask(ann, action))
    expect needs_in(asked[5]) == "security at 110"
    expect counted_in(asked[5], asked) == "A active, E active, D active, C active, B active"

    for _ in 0..2 { asked.push(ask(ann, "logs:read")) }
    with_f = "A active, H pending, G pending, E active, D active, 2 more"
    with_h = "F pending, A active, G pending, E active, D active, 2 more"
    expect counted_in(sam.get(path_of(asked[5])), asked) == with_f
    expect counted_in(sam.get(path_of(asked[7])), asked) == with_h
    queue = sam.get("/review")
    expect counted_in(queue, asked, "items.0.") == with_f
    expect counted_in(queue, asked, "items.2.") == with_h
  })
}

test "a listed elevation has the roles and figures that it shows itself, held or not" {
  with_company(Company { root, ann, .. } => {
    expect set_team(root, "payroll", "olga", "", "").status() == 204
    a = ask(ann, "logs:read pay:read")
    expect root.delete("/roles/pay-reader").status() == 204
    rate(root, "logs:read", 7)
    b = ask(ann, "db:write")
    expect needs_in(b) == "security at 105" and counted_in(b, [a]) == "A active"
    expect a.text_at("roles.0.name") == "logs" and a.text_at("roles.1.name") == "pay-reader"
    expect b.json_at("counted_with.0.roles")
      == `[{"name":"logs","risk":5},{"name":"pay-reader","risk":8}]`

    kill()
    start([])
    expect ann.get(path_of(b)).body == b.body
  })
}

test "an owner is shown what's counted with a request, as they review it and consent to it" {
  with_company(Company { ann, olga, .. } => {
    a = ask(ann, "pay:read")
    expect has_neither_field(consent_to(olga, path_of(a)))
    b = path_of(ask(ann, "pay:write"))
    (queue, consented) = (olga.get("/review?team=payroll"), consent_to(olga, b))
    expect needs_in(consented) == "manager at 48"
    for (shown, prefix) in [(queue, "items.0."), (consented, "")] {
      expect counted_in(shown, [a], prefix) == "A active"
      expect shown.json_at("{prefix}counted_with.0.roles") == `[{"name":"pay-reader","risk":8}]`
    }
  })
}

test "a request is shown to an owner with just the elevations that they could open" {
  with_company(Company { root, ann, olga, dan, mia, .. } => {
    expect set_team(root, "data", "dan", "", "app:restart").status() == 204
    var asked = "pay:read app:restart".words().map(action => ask(ann, action))
    for _ in 0..5 { asked.push(ask(ann, "db:write")) }
    asked.push(ask(ann, "pay:write"))
    path = path_of(asked[7])
    all = "G pending, F pending, E pending, D pending, C pending, 2 more"
    for reader in [ann, mia] { expect counted_in(reader.get(path), asked) == all }
    expect counted_in(mia.get("/review?team=payroll"), asked, "items.1.") == all

    expect counted_in(olga.get(path), asked) == "A pending"
    expect counted_in(olga.get("/review?team=payroll"), asked, "items.1.") == "A pending"
    expect counted_in(consent_to(olga, path), asked) == "A pending"
    expect needs_in(olga.get(path)) == "security at 153"
    expect has_neither_field(dan.get(path_of(asked[1])))

    expect set_team(root, "data", "dan olga", "", "app:restart").status() == 204
    expect counted_in(olga.get("/review?team=payroll"), asked, "items.1.") == "B pending, A pending"

    // Her own are all hers to see.
    own = "logs:read db:write".words().map(action => ask(olga, action))
    expect counted_in(own[1], own) == "A active"
  })
}

test "an owner learns nothing of Ann's other requests from one of their team's, apart from the risk" {
  two_worlds.run(with_staff, worlds => {
    (olga, ann) = (log_in("olga"), hire(log_in("root"), "ann"))
    secret = worlds.secretly_either(
      owner: ann,
      outsiders: [olga],
      () => ask(ann, "db:read", reason: "r".repeat(10)),
      () => {
        for _ in 0..6 { expect ask(ann, "db:read").status() == 201 }
        ask(ann, "db:read")
      },
    )

    for step in ["consent", "end"] {
      expect olga.post("{path_of(secret)}/{step}", "").status() == 404
    }

    paths = List.filled_by(2, _ => path_of(ask(ann, "pay:read app:restart")))
    expect consent_to(olga, paths[0]).int_at("counted_with.size") == 1
    worlds.also_get(paths + ["/review?team=payroll"])
  })
}

test "a repeated consent doesn't list an elevation that its giver can no longer see" {
  is_approver = each(false, true)
  with_company(Company { root, ann, olga, .. } => {
    expect set_team(root, "data", "olga", "", "stats:read").status() == 204
    if is_approver { expect set_rank_of(root, "olga", "manager").status() == 204 }
    other = ask(ann, if is_approver { "logs:read" } else { "stats:read" }).text_at("id")
    (path, repeater) = (path_of(ask(ann, "pay:write")), olga.with_header("idempotency-key", "same"))
    expect consent_to(repeater, path).text_at("counted_with.0.id") == other

    demoted = if is_approver {
      set_rank_of(root, "olga", "employee")
    } else {
      set_team(root, "data", "dan", "", "stats:read")
    }

    expect demoted.status() == 204 and has_neither_field(olga.get(path))
    expect consent_to(repeater, path).text_at("error")
      == if is_approver { "role_lowered" } else { "already_done" }
  })
}

test "of equals, the one that was asked for last is listed first, even if the clock was set back" {
  with_company(Company { ann, .. } => {
    a = ask(ann, "logs:read")
    move_clock(-10m)
    b = ask(ann, "logs:read")
    expect counted_in(ask(ann, "db:write"), [a, b]) == "B active, A active"
  })
}

// Has Ann ask for `logs:read`, which is no team's, and be refused. The other actions end in `mark`.
fn do_hidden_work(ann: TestClient, gate: TestClient, mark: Str) -> Reply {
  expect not is_allowed(gate, "ann", "refused:{mark}")
  ask(ann, "logs:read asked:{mark}", extra: "extra:{mark}")
}

test "whenever Ann's other requests and refusals come, an owner can't tell what they're for" {
  set_time_limit(120s)
  steps_before = each(0..=3)
  two_worlds.run(with_staff, worlds => {
    (olga, gate, ann) = (log_in("olga"), log_in("gate"), hire(log_in("root"), "ann"))
    var paths = List<Text>()
    for step in 0..=3 {
      if step == steps_before {
        secret = worlds.secretly_either(
          owner: ann,
          outsiders: [olga],
          () => do_hidden_work(ann, gate, "one"),
          () => do_hidden_work(ann, gate, "other"),
        )

        expect olga.post("{path_of(secret)}/end", "").status() == 404
      }

      match step {
        0 => paths = List.filled_by(3, _ => path_of(ask(ann, "pay:read")))
        1 => expect consent_to(olga, paths[0]).text_at("status") == "active"
        2 => expect olga.post("{paths[1]}/deny", "").status() == 200
        else => expect olga.post("{paths[0]}/end", "").status() == 200
      }
    }

    lists = ["pending", "active", "ended"].map(status => "/review?team=payroll&status={status}")
    worlds.also_get(paths + lists)
  })
}
