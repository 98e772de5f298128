// A scene runs the real server on a simulated network, disk and clock. scenes/ has a file of them
// for each subject, with their calls in calls.tests and their set-up in company.tests.
import json
import random
import server/access_test { Customer }
import server/request_search
import server/scenarios { Reply, TestClient, anonymous, kill, move_clock, power_loss, start, wait }
import server/two_worlds
import ./scenes/calls {
  add_person, ask, attempt, consent_to, define, fields_of, granted, hire, is_allowed, items_of,
  list_of, log_in, moment_at, numbered, offers, padding, path_of, rate, restart_and_need,
  set_rank_of, set_team,
}
import ./scenes/company { Company, with_catalog, with_company }

with scenarios

// Starts the server with nothing in it but an administrator.
pub fn with_server(admin: Str = "root", scene: fn()) {
  scenarios.run(main, settings: ["ADMIN_NAME={admin}", "ADMIN_PASSWORD={admin} password"], scene)
}

test "an elevation is seen only by its employee and by approvers" {
  with_catalog(root => {
    (ann, bo, gate) = (hire(root, "ann"), hire(root, "bo"), hire(root, "gate", "gateway"))
    path = path_of(ask(ann, "db:write"))
    expect ann.get(path).status() == 200 and hire(root, "mia", "manager").get(path).status() == 200
    expect bo.get(path).status() == 404 and gate.get(path).status() == 404
    expect bo.get("/elevations").int_at("items.size") == 0
    expect ask(gate, "logs:read").status() == 403
  })
}

test "refusals that usually follow are suggested, and go on being so once they're taken" {
  with_catalog(root => {
    gate = hire(root, "gate", "gateway")
    (ann, bo, cy) = (hire(root, "ann"), hire(root, "bo"), hire(root, "cy"))
    for person in [ann, bo, cy] {
      expect ask(person, "app:restart").status() == 201
      expect is_allowed(gate, person.name, "app:status")      // The basic offer has this.
      expect not is_allowed(gate, person.name, "vault:open")  // No role has this.
    }

    // A refusal is learned from the gateway, or from the employee's next request.
    expect not is_allowed(gate, "ann", "logs:read") and not is_allowed(gate, "bo", "logs:read")
    expect ask(cy, "logs:read").status() == 201
    expect offers(ann, "app:restart").json_at("suggestions") == "[]"  // They aren't past yet.

    for _ in 0..2 {
      wait(30h)
      reply = offers(root, "app:restart")
      expect reply.json_at("suggestions")
        == `[{"action":"logs:read","after":"app:restart","people":3,"out_of":3}]`
      expect reply.int_at("basic.roles.size") == 1 and reply.int_at("extended.risk") == 20
      expect reply.int_at("extended.excess") == 1
      for person in [ann, bo, cy] {
        expect ask(person, "app:restart", extra: "logs:read").text_at("status") == "active"
        expect is_allowed(gate, person.name, "logs:read")
      }
    }

    // A suggestion that's taken and then not used is dropped.
    wait(30h)
    expect ask(ann, "app:restart", extra: "logs:read").status() == 201
    expect is_allowed(gate, "ann", "app:restart")
    wait(3h)
    expect offers(root, "app:restart").json_at("suggestions") == "[]"
  })
}

test "a refusal is learned from people who then send their whole list again" {
  with_catalog(root => {
    gate = hire(root, "gate", "gateway")
    for name in ["ann", "bo", "cy"] {
      person = hire(root, name)
      expect ask(person, "app:restart").status() == 201
      expect not is_allowed(gate, name, "logs:read")
      expect ask(person, "app:restart logs:read").status() == 201
      wait(1m)
      expect is_allowed(gate, name, "logs:read")
    }

    wait(3h)
    expect offers(root, "app:restart").json_at("suggestions")
      == `[{"action":"logs:read","after":"app:restart","people":3,"out_of":3}]`
  })
}

test "what a job needed is learned, however it's renewed or added to, and whichever part ends last" {
  again = each("app:restart", "logs:read", "app:restart logs:read")
  first_ends_after = each(0..=2)  // How many of the further requests end before the first does.
  with_catalog(root => {
    gate = hire(root, "gate", "gateway")
    for name in ["ann", "bo", "cy"] {
      person = hire(root, name)
      first = path_of(ask(person, "app:restart"))
      expect not is_allowed(gate, name, "logs:read")
      for done in 0..3 {
        if done == first_ends_after { expect person.post("{first}/end", "").status() == 200 }
        if done == 2 { break }
        further = path_of(ask(person, again))
        for action in again.words() { expect is_allowed(gate, name, action) }
        expect person.post("{further}/end", "").status() == 200
      }
    }

    expect offers(root, "app:restart").json_at("suggestions")
      == `[{"action":"logs:read","after":"app:restart","people":3,"out_of":3}]`
  })
}

test "a refusal is recorded only while an elevation is active, and only on that employee's" {
  with_catalog(root => {
    (ann, gate) = (hire(root, "ann"), hire(root, "gate", "gateway"))
    (path, bos) = (path_of(ask(ann, "db:write")), path_of(ask(hire(root, "bo"), "db:read")))
    expect not is_allowed(gate, "ann", "too:early") and ask(ann, "logs:read").status() == 201
    expect root.post("{path}/approve", "").json_at("needed_later") == "[]"

    expect not is_allowed(gate, "ann", "in:time") and ask(ann, "app:status").status() == 201
    wait(1h)
    expect not is_allowed(gate, "ann", "too:late")
    expect ann.get(path).json_at("needed_later") == list_of("in:time app:status")
    expect root.get(bos).json_at("needed_later") == "[]"
  })
}

test "at most 100 actions are suggested, and they can all be asked for" {
  with_catalog(root => {
    rate(root, numbered(0, 101), 1)
    expect define(root, "stepper", numbered(0, 101)).status() == 204
    for name in ["ann", "bo", "cy"] {
      person = hire(root, name)
      expect ask(person, "logs:read").text_at("status") == "active"
      for later in [numbered(0, 100), numbered(100, 1)] {
        expect ask(person, later).status() == 201
      }
    }

    wait(3h)
    reply = offers(root, "logs:read")
    expect reply.int_at("suggestions.size") == 100
    suggested = fields_of(reply, "suggestions", "action").join(" ")
    expect suggested == numbered(0, 100)
    expect ask(root, "logs:read", extra: suggested).status() == 201
  })
}

test "an administrator sees which role is missing, until it's added" {
  with_catalog(root => {
    gate = hire(root, "gate", "gateway")
    for name in ["ann", "bo"] {
      path = path_of(ask(hire(root, name), "db:drop", extra: "db:write"))
      expect root.post("{path}/approve", "").status() == 200
      expect is_allowed(gate, name, "db:read") and not is_allowed(gate, name, "vault:open")
    }

    expect root.post("{path_of(ask(hire(root, "cy"), "db:drop"))}/deny", "").status() == 200
    wait(2h)
    expect hire(root, "sam", "security").get("/missing-roles").status() == 403
    expect root.get("/missing-roles").json_at("missing_roles")
      == `[{"actions":["db:drop","db:read"],"risk":519,"avoided_excess":322,"elevations":2,`
        + `"replaces":["everything"]}]`

    expect define(root, "db-dropper", "db:drop db:read").status() == 204
    expect root.get("/missing-roles").body == `{"elevations":2,"excess":0,"missing_roles":[]}`
  })
}

test "the report doesn't promise to avoid more excess than was granted" {
  set_time_limit(120s)
  with_server(() => {
    // The catalog is too tangled for a search to finish.
    (root, wanted) = (log_in("root"), numbered(0, 30))
    var rng = random.new(1)
    rate(root, wanted, 1)
    for i in 0..60 { rate(root, "other:{i}", 1 + rng.below(50)) }

    for i in 0..300 {
      others = List.filled_by(3, _ => "other:{rng.below(60)}").join(" ")
      expect define(root, "role{i}", "{numbered(i % 30, 1)} {others}").status() == 204
    }

    ann = hire(root, "ann")
    excess = offers(ann, wanted).int_at("basic.excess")
    expect ann.post("{path_of(granted(root, ann, wanted))}/end", "").status() == 200
    expect root.get("/missing-roles").int_at("missing_roles.0.avoided_excess") == excess
  })
}

test "the report covers the last 1,000 elevations that finished" {
  set_time_limit(120s)
  with_catalog(root => {
    expect ask(hire(root, "ann"), "app:status").status() == 201  // This has an excess of 14.
    wait(1h)
    for i in 0..10 {
      person = hire(root, "person{i}")
      for _ in 0..if i == 0 { 99 } else { 100 } { expect ask(person, "logs:read").status() == 201 }
    }

    wait(3h)
    report = root.get("/missing-roles")
    expect report.int_at("elevations") == 1_000 and report.int_at("excess") == 14

    expect root.post("{path_of(ask(root, "logs:read"))}/end", "").status() == 200
    expect root.get("/missing-roles").body == `{"elevations":1000,"excess":0,"missing_roles":[]}`
  })
}

// The library runs each of these scenes many times, so they have just part of the company.
fn with_staff(scene: fn()) {
  with_catalog(root => {
    for (name, rank) in [("mia", "manager"), ("gate", "gateway"), ("olga", "employee")] {
      expect add_person(root, name, rank).status() == 201
    }

    expect set_team(root, "payroll", "olga", "", "pay:read vault:open").status() == 204
    scene()
  })
}

// One employee, with an elevation in each state. The next two tests find every route by themselves.
fn set_up_employee(name: Str) -> Customer {
  (root, mia, gate) = (log_in("root"), log_in("mia"), log_in("gate"))
  same_password =
    json.object().put("old_password", "{name} password").put("password", "{name} password")
  _ = hire(root, name).put("/password", same_password.finish())
  for change in ["disable", "enable"] { _ = root.post("/people/{name}/{change}", "") }
  (employee, spare) = (log_in(name), log_in(name))

  // The owner has a team for long enough to consent to one request.
  owner = hire(root, "{name}-owner")
  _ = set_team(root, "payroll", owner.name, "", "pay:read")
  _ = consent_to(owner, path_of(ask(employee, "pay:read")))
  _ = set_team(root, "payroll", "olga", "", "pay:read vault:open")
  _ = ask(employee, "pay:read")

  _ = offers(employee, "db:write {name}:first")
  approved = path_of(ask(employee, "db:write {name}:first"))
  _ = mia.post("{approved}/approve", "")
  for action in ["db:read", "{name}:later"] { _ = attempt(gate, name, action) }
  _ = employee.post("{approved}/end", "")
  _ = mia.post("{path_of(ask(employee, "db:drop"))}/deny", "")
  _ = ask(employee, "logs:read")
  Customer {
    people: [employee, owner],
    staff: [root, mia, gate, log_in("olga")],
    staff_only: [
      "/people/*", "/review", "/checks", "/missing-roles", "/elevations/:id/approve",
      "/elevations/:id/deny",
    ],
    refused: [(employee, "POST PUT DELETE /actions /roles/* /teams/*")],
    leavers: [(spare, spare.new_request("POST", "/logout", ""))],
  }
}

test "each route keeps employees apart" {
  set_time_limit(5m)
  access_test.run(with_staff, set_up_employee, [
    :shared("/actions"),
    :shared("/roles/*"),
    :shared("/teams/*"),
  ])
}

test "no sequence of requests breaks a rule" (seed: request_search.Seed) {
  set_time_limit(120s)
  request_search.run(with_staff, seed, set_up_employee)
}

test "other employees can't tell that Ann has made a request, or what became of it" {
  two_worlds.run(with_staff, worlds => {
    (root, mia, gate) = (log_in("root"), log_in("mia"), log_in("gate"))
    (ann, bo) = (hire(root, "ann"), hire(root, "bo"))
    outsiders: List<TestClient> = [bo, log_in("olga"), anonymous()]  // Olga owns a team.
    secret = worlds.secretly(owner: ann, outsiders, () => {
      finished = path_of(ask(ann, "db:write"))
      expect mia.post("{finished}/approve", "").status() == 200
      expect is_allowed(gate, "ann", "db:write") and not is_allowed(gate, "ann", "logs:read")
      expect ann.post("{finished}/end", "").status() == 200
      expect mia.post("{path_of(ask(ann, "app:restart"))}/deny", "").status() == 200
      expect ask(ann, "db:read").text_at("status") == "pending"
      granted(root, ann, "db:drop")
    })

    for outsider in outsiders { _ = consent_to(outsider, path_of(secret)) }
    for action in ["db:write", "db:read"] {
      expect offers(bo, action).status() == 200 and ask(bo, action).status() == 201
    }
  })
}

test "an offer gives away nothing that only two people have needed" {
  two_worlds.run(with_staff, worlds => {
    (root, gate) = (log_in("root"), log_in("gate"))
    (ann, bo, cy) = (hire(root, "ann"), hire(root, "bo"), hire(root, "cy"))
    expect restart_and_need(gate, bo, "logs:read").status() == 200
    secret = worlds.secretly(owner: ann, outsiders: [bo, cy], () => {
      expect restart_and_need(gate, ann, "logs:read").status() == 200
      restart_and_need(gate, ann, "logs:read")
    })

    for outsider in [bo, cy] {
      expect offers(outsider, "app:restart").status() == 200
      expect consent_to(outsider, path_of(secret)).status() == 404
    }
  })
}

test "a suggestion doesn't give away whose job it came from, or what else they needed" {
  two_worlds.run(with_staff, worlds => {
    (root, gate) = (log_in("root"), log_in("gate"))
    (ann, bo, cy, di) = (hire(root, "ann"), hire(root, "bo"), hire(root, "cy"), hire(root, "di"))
    for person in [bo, cy] {
      expect restart_and_need(gate, person, "logs:read").status() == 200
    }

    secret = worlds.secretly_either(
      owner: ann,
      outsiders: [bo, cy],
      () => restart_and_need(gate, ann, "logs:read db:drop"),
      () => restart_and_need(gate, di, "db:read logs:read"),
    )
    expect offers(bo, "app:restart").int_at("suggestions.0.people") == 3
    for outsider in [bo, cy] { expect consent_to(outsider, path_of(secret)).status() == 404 }
  })
}

test "all that many elevations show is learned, if they end at once and the power then fails" {
  with_company(Company { root, ann, bo, mia, sam, gate, .. } => {
    for person in [ann, bo, mia] {
      for job in 0..3 {
        expect ask(person, "logs:read {padding("job{job}", 99, 10)}").status() == 201
      }

      expect not is_allowed(gate, person.name, "app:restart")
    }

    expect root.delete("/roles/logs").status() == 204
    power_loss()
    start([])
    wait(10s)
    for job in 0..3 {
      expect offers(sam, padding("job{job}", 1, 10)).int_at("suggestions.0.people") == 3
    }
  })
}

test "an owner can't tell that Ann has made requests without their team's actions" {
  two_worlds.run(with_staff, worlds => {
    (root, olga) = (log_in("root"), log_in("olga"))
    (ann, bo) = (hire(root, "ann"), hire(root, "bo"))
    expect ask(bo, "pay:read").status() == 201
    secret = worlds.secretly(owner: ann, outsiders: [olga], () => {
      expect ann.post("{path_of(ask(ann, "db:read"))}/end", "").status() == 200
      expect ask(ann, "db:read").text_at("status") == "active"
      ask(ann, "db:write")
    })

    for step in ["consent", "approve", "deny", "end"] {
      _ = olga.post("{path_of(secret)}/{step}", "")
    }

    worlds.also_get(
      ["pending", "active", "ended"].map(status => "/review?team=payroll&limit=1&status={status}")
    )
  })
}

// Says what's counted with a request, as in "B pending, A active, 2 more". The letters stand for
// the replies in `asked`, in turn.
fn counted_in(shown: Reply, asked: [Reply], prefix: Str = "") -> Text {
  var parts = List<Text>()
  for entry in items_of(shown, "{prefix}counted_with") {
    at = asked.find_where(one => one.text_at("id") == shown.text_at("{entry}.id"))
    letter = "ABCDEFGH".char_list()[at else panic("another elevation is listed")]
    parts.push("{letter} {shown.text_at("{entry}.status")}")
  }

  if shown.contains("counted_more") { parts.push("{shown.int_at("{prefix}counted_more")} more") }
  parts.join(", ")
}

fn has_neither_field(shown: Reply) -> Bool {
  shown.status() < 300 and not shown.contains("counted_")
}

// Says what a request needs, as in "manager at 95".
fn needs_in(shown: Reply) -> Text {
  "{shown.text_at("needs.approver")} at {shown.int_at("needs.combined_risk")}"
}

test "wherever a pending request is shown, so is what else counts toward its risk" {
  with_company(Company { ann, bo, mia, sam, .. } => {
    expect ask(bo, "logs:read").status() == 201
    a = ann.post("/elevations", `{"refused":["db:write"],"reason":"Mend order 17"}`)
    expect a.text_at("status") == "pending" and has_neither_field(a)
    expect mia.post("{path_of(a)}/approve", "").status() == 200
    expect ann.post("{path_of(a)}/end", "").status() == 200
    expect has_neither_field(offers(ann, "app:restart"))

    b = ask(ann, "app:restart")
    expect needs_in(b) == "security at 105"
    expected = `[{"id":"`
      + a.text_at("id")
      + `","status":"ended","reason":"Mend order 17","roles":[{"name":"db-writer","risk":90}]}]`
    for (shown, prefix) in [
      (b, ""),
      (ann.get("/elevations"), "items.0."),
      (mia.get("/review"), "items.0."),
      (sam.get(path_of(b)), ""),
    ] {
      expect shown.json_at("{prefix}counted_with") == expected
        and not shown.contains("counted_more")
    }

    expect has_neither_field(sam.post("{path_of(b)}/approve", ""))
    expect has_neither_field(ann.get("/elevations"))
  })
}

test "what's waiting or active is counted with a request, and what was denied or withdrawn isn't" {
  with_company(Company { ann, mia, .. } => {
    asked = "logs:read db:write app:restart".words().map(action => ask(ann, action))
    (b, c) = (path_of(asked[1]), path_of(asked[2]))
    expect counted_in(mia.get(c), asked) == "B pending, A active"
    expect counted_in(mia.get(b), asked) == "C pending, A active"

    expect has_neither_field(mia.post("{b}/deny", ""))
    expect needs_in(mia.get(c)) == "manager at 20" and counted_in(mia.get(c), asked) == "A active"
    expect has_neither_field(ann.post("{c}/end", ""))
    again = ask(ann, "db:write")
    expect needs_in(again) == "manager at 95" and counted_in(again, asked) == "A active"
  })
}

test "an elevation that was given back is listed for as long as it counts" {
  with_company(Company { ann, .. } => {
    a = ask(ann, "logs:read")
    expect ann.post("{path_of(a)}/end", "").status() == 200
    wait(23h)
    b = ask(ann, "db:write")
    expect needs_in(b) == "manager at 95" and counted_in(b, [a]) == "A ended"
    wait(2h)
    later = ann.get(path_of(b))
    expect needs_in(later) == "manager at 90" and has_neither_field(later)
  })
}

test "the five with the riskiest roles are listed, the latest of equals first, and the rest counted" {
  with_company(Company { ann, sam, .. } => {
    var asked = "app:restart logs:read logs:read logs:read logs:read db:write".words()
      .map(action => ask(ann, action))
    expect needs_in(asked[5]) == "security at 110"
    expect counted_in(asked[5], asked) == "A active, E active, D active, C active, B active"

    for _ in 0..2 { asked.push(ask(ann, "logs:read")) }
    with_f = "A active, H pending, G pending, E active, D active, 2 more"
    with_h = "F pending, A active, G pending, E active, D active, 2 more"
    expect counted_in(sam.get(path_of(asked[5])), asked) == with_f
    expect counted_in(sam.get(path_of(asked[7])), asked) == with_h
    queue = sam.get("/review")
    expect counted_in(queue, asked, "items.0.") == with_f
    expect counted_in(queue, asked, "items.2.") == with_h
  })
}

test "a listed elevation has the roles and figures that it shows itself, held or not" {
  with_company(Company { root, ann, .. } => {
    expect set_team(root, "payroll", "olga", "", "").status() == 204
    a = ask(ann, "logs:read pay:read")
    expect root.delete("/roles/pay-reader").status() == 204
    rate(root, "logs:read", 7)
    b = ask(ann, "db:write")
    expect needs_in(b) == "security at 105" and counted_in(b, [a]) == "A active"
    expect a.text_at("roles.0.name") == "logs" and a.text_at("roles.1.name") == "pay-reader"
    expect b.json_at("counted_with.0.roles")
      == `[{"name":"logs","risk":5},{"name":"pay-reader","risk":8}]`

    kill()
    start([])
    expect ann.get(path_of(b)).body == b.body
  })
}

test "an owner is shown what's counted with a request, as they review it and consent to it" {
  with_company(Company { ann, olga, .. } => {
    a = ask(ann, "pay:read")
    expect has_neither_field(consent_to(olga, path_of(a)))
    b = path_of(ask(ann, "pay:write"))
    (queue, consented) = (olga.get("/review?team=payroll"), consent_to(olga, b))
    expect needs_in(consented) == "manager at 48"
    for (shown, prefix) in [(queue, "items.0."), (consented, "")] {
      expect counted_in(shown, [a], prefix) == "A active"
      expect shown.json_at("{prefix}counted_with.0.roles") == `[{"name":"pay-reader","risk":8}]`
    }
  })
}

test "a request is shown to an owner with just the elevations that they could open" {
  with_company(Company { root, ann, olga, dan, mia, .. } => {
    expect set_team(root, "data", "dan", "", "app:restart").status() == 204
    var asked = "pay:read app:restart".words().map(action => ask(ann, action))
    for _ in 0..5 { asked.push(ask(ann, "db:write")) }
    asked.push(ask(ann, "pay:write"))
    path = path_of(asked[7])
    all = "G pending, F pending, E pending, D pending, C pending, 2 more"
    for reader in [ann, mia] { expect counted_in(reader.get(path), asked) == all }
    expect counted_in(mia.get("/review?team=payroll"), asked, "items.1.") == all

    expect counted_in(olga.get(path), asked) == "A pending"
    expect counted_in(olga.get("/review?team=payroll"), asked, "items.1.") == "A pending"
    expect counted_in(consent_to(olga, path), asked) == "A pending"
    expect needs_in(olga.get(path)) == "security at 153"
    expect has_neither_field(dan.get(path_of(asked[1])))

    expect set_team(root, "data", "dan olga", "", "app:restart").status() == 204
    expect counted_in(olga.get("/review?team=payroll"), asked, "items.1.") == "B pending, A pending"

    // Her own are all hers to see.
    own = "logs:read db:write".words().map(action => ask(olga, action))
    expect counted_in(own[1], own) == "A active"
  })
}

test "an owner learns nothing of Ann's other requests from one of their team's, apart from the risk" {
  two_worlds.run(with_staff, worlds => {
    (olga, ann) = (log_in("olga"), hire(log_in("root"), "ann"))
    secret = worlds.secretly_either(
      owner: ann,
      outsiders: [olga],
      () => ask(ann, "db:read", reason: "r".repeat(10)),
      () => {
        for _ in 0..6 { expect ask(ann, "db:read").status() == 201 }
        ask(ann, "db:read")
      },
    )

    for step in ["consent", "end"] {
      expect olga.post("{path_of(secret)}/{step}", "").status() == 404
    }

    paths = List.filled_by(2, _ => path_of(ask(ann, "pay:read app:restart")))
    expect consent_to(olga, paths[0]).int_at("counted_with.size") == 1
    worlds.also_get(paths + ["/review?team=payroll"])
  })
}

test "a repeated consent doesn't list an elevation that its giver can no longer see" {
  is_approver = each(false, true)
  with_company(Company { root, ann, olga, .. } => {
    expect set_team(root, "data", "olga", "", "stats:read").status() == 204
    if is_approver { expect set_rank_of(root, "olga", "manager").status() == 204 }
    other = ask(ann, if is_approver { "logs:read" } else { "stats:read" }).text_at("id")
    (path, repeater) = (path_of(ask(ann, "pay:write")), olga.with_header("idempotency-key", "same"))
    expect consent_to(repeater, path).text_at("counted_with.0.id") == other

    demoted = if is_approver {
      set_rank_of(root, "olga", "employee")
    } else {
      set_team(root, "data", "dan", "", "stats:read")
    }

    expect demoted.status() == 204 and has_neither_field(olga.get(path))
    expect consent_to(repeater, path).text_at("error")
      == if is_approver { "role_lowered" } else { "already_done" }
  })
}

test "of equals, the one that was asked for last is listed first, even if the clock was set back" {
  with_company(Company { ann, .. } => {
    a = ask(ann, "logs:read")
    move_clock(-10m)
    b = ask(ann, "logs:read")
    expect counted_in(ask(ann, "db:write"), [a, b]) == "B active, A active"
  })
}

// Returns a system's ten actions, as words.
fn actions_of(system: Str) -> Text { List.filled_by(10, i => "{system}:{i}").join(" ") }

// Returns each set of so many of a system's actions, as words.
fn sets_of(system: Str, size: Int) -> List<Text> {
  List
    .filled_by(1 << 10, bits => List.filled_by(10, i => i).filter(i => ((bits >> i) & 1) == 1))
    .filter(set => set.size == size)
    .map(set => set.map(i => "{system}:{i}").join(" "))
}

// Has each job approved and given back, by new people whose names begin with `team`.
fn do_jobs(root: TestClient, team: Str, jobs: [Text]) {
  for at, share in jobs.chunks(100).list() {
    person = hire(root, "{team}{at}")
    for job in share {
      expect person.post("{path_of(granted(root, person, job))}/end", "").status() == 200
    }
  }
}

test "one unrelated job doesn't hide the best missing role" {
  (last_job, excess) = each(("iam:grant", 124_250), ("db:0 iam:grant", 124_245))
  with_server(() => {
    root = log_in("root")
    rate(root, actions_of("db"), 5)
    rate(root, "iam:grant", 1_000)
    expect define(root, "admin", "{actions_of("db")} iam:grant").status() == 204
    do_jobs(root, "dba", sets_of("db", 3) + [last_job])

    report = root.get("/missing-roles")
    expect report.int_at("elevations") == 121 and report.int_at("excess") == excess
    expect report.json_at("missing_roles.0")
      == `{"actions":`
        + list_of(actions_of("db"))
        + `,"risk":50,"avoided_excess":120000,"elevations":120,"replaces":["admin"]}`
  })
}

test "a missing role is found when one role serves five systems, and a few jobs span two" {
  with_server(() => {
    (root, others) = (log_in("root"), ["app", "logs", "pay", "net"])
    all = "db app logs pay net".words().map(system => actions_of(system)).join(" ")
    rate(root, all, 5)
    expect define(root, "admin", all).status() == 204
    for (team, jobs, excess) in [
      ("first", sets_of("db", 3) + others.flat_map(system => sets_of(system, 2)), 71_400),
      ("second", others.map(system => "db:0 {system}:0"), 72_360),
    ] {
      do_jobs(root, team, jobs)
      report = root.get("/missing-roles")
      expect report.int_at("excess") == excess
      expect report.int_at("missing_roles.0.avoided_excess") >= 24_000
      expect report.body.contains(list_of(actions_of("db")) + `,"risk":50,"avoided_excess":24000`)
    }
  })
}

// Has Ann ask for `logs:read`, which is no team's, and be refused. The other actions end in `mark`.
fn do_hidden_work(ann: TestClient, gate: TestClient, mark: Str) -> Reply {
  expect not is_allowed(gate, "ann", "refused:{mark}")
  ask(ann, "logs:read asked:{mark}", extra: "extra:{mark}")
}

test "whenever Ann's other requests and refusals come, an owner can't tell what they're for" {
  set_time_limit(120s)
  steps_before = each(0..=3)
  two_worlds.run(with_staff, worlds => {
    (olga, gate, ann) = (log_in("olga"), log_in("gate"), hire(log_in("root"), "ann"))
    var paths = List<Text>()
    for step in 0..=3 {
      if step == steps_before {
        secret = worlds.secretly_either(
          owner: ann,
          outsiders: [olga],
          () => do_hidden_work(ann, gate, "one"),
          () => do_hidden_work(ann, gate, "other"),
        )

        expect olga.post("{path_of(secret)}/end", "").status() == 404
      }

      match step {
        0 => paths = List.filled_by(3, _ => path_of(ask(ann, "pay:read")))
        1 => expect consent_to(olga, paths[0]).text_at("status") == "active"
        2 => expect olga.post("{paths[1]}/deny", "").status() == 200
        else => expect olga.post("{paths[0]}/end", "").status() == 200
      }
    }

    lists = ["pending", "active", "ended"].map(status => "/review?team=payroll&status={status}")
    worlds.also_get(paths + lists)
  })
}

// Has each of these people ask for logs:read, and be refused all of the `needs`.
fn form_habit(root: TestClient, gate: TestClient, names: Str, needs: Str) {
  for name in names.words() {
    expect ask(hire(root, name), "logs:read").status() == 201
    for action in needs.words() { expect not is_allowed(gate, name, action) }
  }
}

test "a suggestion counts the elevation that ended last, whether or not the server was up" {
  (gap, is_down) = each((30m, true), (30m, false), (2s, false), (2s, true))
  with_catalog(root => {
    gate = hire(root, "gate", "gateway")
    form_habit(root, gate, "ann cy di", "stats:read")
    (bo, mia) = (hire(root, "bo"), hire(root, "mia", "manager"))
    for refused in ["logs:read stats:read", "logs:read"] { expect ask(bo, refused).status() == 201 }
    expect is_allowed(gate, "bo", "logs:read")
    wait(gap)
    expect is_allowed(gate, "bo", "stats:read")

    if is_down { kill() }
    wait(3h)
    if is_down { start([]) }
    wait(1m)
    expect offers(mia, "logs:read").json_at("suggestions")
      == `[{"action":"stats:read","after":"logs:read","people":3,"out_of":3}]`
  })
}

// What Bo does, or has happen to him. An outage may be followed at once by another step.
type Event = ask(u8) | try_action(u8) | give_back(u8) | lose_role | wait(u8) | outage(u8) | next_day

fn later_needs(shown: Reply) -> List<Text> {
  items_of(shown, "needed_later").map(item => shown.text_at(item))
}

// The plain version: goes through one person's elevations in the order that they ended, and returns
// the needs of the one that counts. `asked` is in the order of asking.
fn needs_that_count(asked: [Reply]) -> List<Text> {
  var counted: Size? = none
  for at in List.filled_by(asked.size, i => i).sorted_by(i => moment_at(asked[i], "ended.at")) {
    needs = later_needs(asked[at])
    if needs.is_empty() and not asked[at].contains("last_used_at") { continue }
    is_partial = counted is some(earlier)
      and earlier < at
      and moment_at(asked[at], "requested_at") < moment_at(asked[earlier], "ended.at") + 24h
      and later_needs(asked[earlier]).any(action => not needs.has(action))
    if not is_partial { counted = at }
  }

  later_needs(asked[counted else return []])
}

// Two others have needed every action, so what's suggested is just what Bo's elevation needed. If
// his requests are padded, three that end at once are too much to learn from in one change.
fn check_suggestions(events: [Event], is_padded: Bool) {
  actions = ["logs:read", "stats:read", "pay:read", "db:read"]
  requests = ["logs:read", "logs:read stats:read", "logs:read pay:read"]
  with_catalog(root => {
    gate = hire(root, "gate", "gateway")
    form_habit(root, gate, "ann cy", "stats:read pay:read db:read")
    (bo, pad) = (hire(root, "bo"), padding("pad", if is_padded { 98 } else { 0 }, 8))
    var paths = List<Text>()
    for event in events {
      match event {
        :ask(n) => paths.push(path_of(ask(bo, "{requests[n % 3]} {pad}")))
        :try_action(n) => _ = is_allowed(gate, "bo", actions[n % 4])
        :give_back(n) => if not paths.is_empty() { _ = bo.post("{paths[n % paths.size]}/end", "") }
        :lose_role => {
          expect root.delete("/roles/logs").status() == 204
          expect define(root, "logs", "logs:read").status() == 204
        }
        :wait(minutes) => wait(1m * (minutes % 90))
        :outage(minutes) => {
          kill()
          wait(1m * minutes)
          start([])
        }
        :next_day => wait(23h)
      }

      wait(10ms)  // So that endings are at the same moment only if they're saved together.
    }

    kill()
    wait(9h)
    start([])
    wait(1m)
    suggested = fields_of(offers(root, "logs:read"), "suggestions", "action")
    expect suggested == needs_that_count(paths.map(path => bo.get(path))).sorted()
  })
}

test "whenever endings are saved or learned from, suggestions go by when they happened" (
  seed: u64,
) {
  set_time_limit(120s)
  var rng = random.new(seed)
  events = List.filled_by(25, _ => {
    n = u8(rng.below(256))
    match rng.below(20) {
      0..=5 => Event.ask(n)
      6..=11 => :try_action(n)
      12..=14 => :give_back(n)
      15 => :lose_role
      16 | 17 => :wait(n)
      18 => :outage(n)
      else => if n < 64 { :next_day } else { :outage(n) }
    }
  })

  check_suggestions(events, is_padded: rng.below(2) == 0)
}

test "an elevation that waits to be learned from doesn't replace one that ended after it" {
  // The last of the three that lose their role needed stats:read. The one after that needed
  // pay:read too.
  piled_up: List<Event> = [:ask(0), :ask(0), :ask(0), :try_action(1), :lose_role]
  check_suggestions(
    piled_up + [:ask(0), :try_action(1), :try_action(2), :give_back(3)],
    is_padded: true,
  )
}
