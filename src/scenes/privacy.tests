// That nobody learns of, or meddles in, requests that aren't theirs to see.
import json
import server/access_test { Customer }
import server/request_search
import server/scenarios { Reply, TestClient, anonymous }
import server/two_worlds
import ./calls {
  add_person, ask, attempt, consent_to, granted, hire, is_allowed, log_in, offers, path_of,
  restart_and_need, set_team,
}
import ./company { with_catalog }

with scenarios

// The library runs each of these scenes many times, so they have just part of the company.
fn with_staff(scene: fn()) {
  with_catalog(root => {
    for (name, rank) in [("mia", "manager"), ("gate", "gateway"), ("olga", "employee")] {
      expect add_person(root, name, rank).status() == 201
    }

    expect set_team(root, "payroll", "olga", "", "pay:read vault:open").status() == 204
    scene()
  })
}

// One employee, with an elevation in each state. The next two tests find every route by themselves.
fn set_up_employee(name: Str) -> Customer {
  (root, mia, gate) = (log_in("root"), log_in("mia"), log_in("gate"))
  same_password =
    json.object().put("old_password", "{name} password").put("password", "{name} password")
  _ = hire(root, name).put("/password", same_password.finish())
  for change in ["disable", "enable"] { _ = root.post("/people/{name}/{change}", "") }
  (employee, spare) = (log_in(name), log_in(name))

  // The owner has a team for long enough to consent to one request.
  owner = hire(root, "{name}-owner")
  _ = set_team(root, "payroll", owner.name, "", "pay:read")
  _ = consent_to(owner, path_of(ask(employee, "pay:read")))
  _ = set_team(root, "payroll", "olga", "", "pay:read vault:open")
  _ = ask(employee, "pay:read")

  _ = offers(employee, "db:write {name}:first")
  approved = path_of(ask(employee, "db:write {name}:first"))
  _ = mia.post("{approved}/approve", "")
  for action in ["db:read", "{name}:later"] { _ = attempt(gate, name, action) }
  _ = employee.post("{approved}/end", "")
  _ = mia.post("{path_of(ask(employee, "db:drop"))}/deny", "")
  _ = ask(employee, "logs:read")
  Customer {
    people: [employee, owner],
    staff: [root, mia, gate, log_in("olga")],
    staff_only: [
      "/people/*", "/review", "/checks", "/missing-roles", "/elevations/:id/approve",
      "/elevations/:id/deny",
    ],
    refused: [(employee, "POST PUT DELETE /actions /roles/* /teams/*")],
    leavers: [(spare, spare.new_request("POST", "/logout", ""))],
  }
}

// Has Ann ask for `logs:read`, which is no team's, and be refused. The other actions end in `mark`.
fn do_hidden_work(ann: TestClient, gate: TestClient, mark: Str) -> Reply {
  expect not is_allowed(gate, "ann", "refused:{mark}")
  ask(ann, "logs:read asked:{mark}", extra: "extra:{mark}")
}

test "an elevation is seen only by its employee and by approvers" {
  with_catalog(root => {
    (ann, bo, gate) = (hire(root, "ann"), hire(root, "bo"), hire(root, "gate", "gateway"))
    path = path_of(ask(ann, "db:write"))
    expect ann.get(path).status() == 200 and hire(root, "mia", "manager").get(path).status() == 200
    expect bo.get(path).status() == 404 and gate.get(path).status() == 404
    expect bo.get("/elevations").int_at("items.size") == 0
    expect ask(gate, "logs:read").status() == 403
  })
}

test "each route keeps employees apart" {
  set_time_limit(5m)
  access_test.run(with_staff, set_up_employee, [
    :shared("/actions"),
    :shared("/roles/*"),
    :shared("/teams/*"),
  ])
}

test "no sequence of requests breaks a rule" (seed: request_search.Seed) {
  set_time_limit(120s)
  request_search.run(with_staff, seed, set_up_employee)
}

test "other employees can't tell that Ann has made a request, or what became of it" {
  two_worlds.run(with_staff, worlds => {
    (root, mia, gate) = (log_in("root"), log_in("mia"), log_in("gate"))
    (ann, bo) = (hire(root, "ann"), hire(root, "bo"))
    outsiders: List<TestClient> = [bo, log_in("olga"), anonymous()]  // Olga owns a team.
    secret = worlds.secretly(owner: ann, outsiders, () => {
      finished = path_of(ask(ann, "db:write"))
      expect mia.post("{finished}/approve", "").status() == 200
      expect is_allowed(gate, "ann", "db:write") and not is_allowed(gate, "ann", "logs:read")
      expect ann.post("{finished}/end", "").status() == 200
      expect mia.post("{path_of(ask(ann, "app:restart"))}/deny", "").status() == 200
      expect ask(ann, "db:read").text_at("status") == "pending"
      granted(root, ann, "db:drop")
    })

    for outsider in outsiders { _ = consent_to(outsider, path_of(secret)) }
    for action in ["db:write", "db:read"] {
      expect offers(bo, action).status() == 200 and ask(bo, action).status() == 201
    }
  })
}

test "an offer gives away nothing that only two people have needed" {
  two_worlds.run(with_staff, worlds => {
    (root, gate) = (log_in("root"), log_in("gate"))
    (ann, bo, cy) = (hire(root, "ann"), hire(root, "bo"), hire(root, "cy"))
    expect restart_and_need(gate, bo, "logs:read").status() == 200
    secret = worlds.secretly(owner: ann, outsiders: [bo, cy], () => {
      expect restart_and_need(gate, ann, "logs:read").status() == 200
      restart_and_need(gate, ann, "logs:read")
    })

    for outsider in [bo, cy] {
      expect offers(outsider, "app:restart").status() == 200
      expect consent_to(outsider, path_of(secret)).status() == 404
    }
  })
}

test "a suggestion doesn't give away whose job it came from, or what else they needed" {
  two_worlds.run(with_staff, worlds => {
    (root, gate) = (log_in("root"), log_in("gate"))
    (ann, bo, cy, di) = (hire(root, "ann"), hire(root, "bo"), hire(root, "cy"), hire(root, "di"))
    for person in [bo, cy] {
      expect restart_and_need(gate, person, "logs:read").status() == 200
    }

    secret = worlds.secretly_either(
      owner: ann,
      outsiders: [bo, cy],
      () => restart_and_need(gate, ann, "logs:read db:drop"),
      () => restart_and_need(gate, di, "db:read logs:read"),
    )
    expect offers(bo, "app:restart").int_at("suggestions.0.people") == 3
    for outsider in [bo, cy] { expect consent_to(outsider, path_of(secret)).status() == 404 }
  })
}

test "an owner can't tell that Ann has made requests without their team's actions" {
  two_worlds.run(with_staff, worlds => {
    (root, olga) = (log_in("root"), log_in("olga"))
    (ann, bo) = (hire(root, "ann"), hire(root, "bo"))
    expect ask(bo, "pay:read").status() == 201
    secret = worlds.secretly(owner: ann, outsiders: [olga], () => {
      expect ann.post("{path_of(ask(ann, "db:read"))}/end", "").status() == 200
      expect ask(ann, "db:read").text_at("status") == "active"
      ask(ann, "db:write")
    })

    for step in ["consent", "approve", "deny", "end"] {
      _ = olga.post("{path_of(secret)}/{step}", "")
    }

    worlds.also_get(
      ["pending", "active", "ended"].map(status => "/review?team=payroll&limit=1&status={status}")
    )
  })
}

test "an owner learns nothing of Ann's other requests from one of their team's, apart from the risk" {
  two_worlds.run(with_staff, worlds => {
    (olga, ann) = (log_in("olga"), hire(log_in("root"), "ann"))
    secret = worlds.secretly_either(
      owner: ann,
      outsiders: [olga],
      () => ask(ann, "db:read", reason: "r".repeat(10)),
      () => {
        for _ in 0..6 { expect ask(ann, "db:read").status() == 201 }
        ask(ann, "db:read")
      },
    )

    for step in ["consent", "end"] {
      expect olga.post("{path_of(secret)}/{step}", "").status() == 404
    }

    paths = List.filled_by(2, _ => path_of(ask(ann, "pay:read app:restart")))
    expect consent_to(olga, paths[0]).int_at("counted_with.size") == 1
    worlds.also_get(paths + ["/review?team=payroll"])
  })
}

test "whenever Ann's other requests and refusals come, an owner can't tell what they're for" {
  set_time_limit(120s)
  steps_before = each(0..=3)
  two_worlds.run(with_staff, worlds => {
    (olga, gate, ann) = (log_in("olga"), log_in("gate"), hire(log_in("root"), "ann"))
    var paths = List<Text>()
    for step in 0..=3 {
      if step == steps_before {
        secret = worlds.secretly_either(
          owner: ann,
          outsiders: [olga],
          () => do_hidden_work(ann, gate, "one"),
          () => do_hidden_work(ann, gate, "other"),
        )

        expect olga.post("{path_of(secret)}/end", "").status() == 404
      }

      match step {
        0 => paths = List.filled_by(3, _ => path_of(ask(ann, "pay:read")))
        1 => expect consent_to(olga, paths[0]).text_at("status") == "active"
        2 => expect olga.post("{paths[1]}/deny", "").status() == 200
        else => expect olga.post("{paths[0]}/end", "").status() == 200
      }
    }

    lists = ["pending", "active", "ended"].map(status => "/review?team=payroll&status={status}")
    worlds.also_get(paths + lists)
  })
}
