// Asking for roles, the risk that a request is weighed at, and deciding it.
import tasks
import server/scenarios { wait }
import ./calls { ask, hire, list_of, moment_at, numbered, offers, path_of, rate }
import ./company { with_catalog }

with scenarios

test "the risk decides the approver and the duration" {
  with_catalog(root => {
    ann = hire(root, "ann")
    expect offers(ann, "db:read").json_at("basic.needs")
      == `{"combined_risk":19,"approver":"automatic","minutes":480}`
    expect offers(ann, "db:write").json_at("basic.needs")
      == `{"combined_risk":90,"approver":"manager","minutes":240}`
    expect offers(ann, "db:drop").json_at("basic.needs")
      == `{"combined_risk":680,"approver":"security","minutes":60}`

    small = ask(ann, "logs:read vault:open")
    expect small.status() == 201 and small.text_at("status") == "active"
    expect small.json_at("uncovered") == list_of("vault:open")
    expect ask(ann, "logs:read", extra: "db:write").text_at("needs.approver") == "manager"
    expect ask(ann, "vault:open").text_at("error") == "no_role"
    expect ann.get("/elevations").text_at("items.1.id") == small.text_at("id")
  })
}

test "a request has up to 100 refused and 100 extra actions, and a reason of up to 1,000 bytes" {
  with_catalog(root => {
    ann = hire(root, "ann")
    (most, too_many) = ("logs:read {numbered(0, 99)}", "logs:read {numbered(0, 100)}")
    expect offers(ann, most).status() == 200 and offers(ann, too_many).status() == 400
    expect ask(ann, most, extra: numbered(100, 100)).status() == 201
    expect ask(ann, too_many).status() == 400 and ask(ann, most, extra: too_many).status() == 400
    for (reason, status) in [
      ("r".repeat(1_000), 201),
      ("r".repeat(1_001), 400),
      (" ".repeat(1), 400),
    ] {
      expect ask(ann, "logs:read", reason: reason).status() == status
    }
  })
}

test "an employee may make 100 requests in a day" {
  with_catalog(root => {
    ann = hire(root, "ann")
    for _ in 0..100 { expect ask(ann, "logs:read").status() == 201 }
    expect ask(ann, "logs:read").status() == 429
    wait(24h)
    expect ask(ann, "logs:read").status() == 201
  })
}

test "a piece of a request counts while it waits, while it's held and for a day after" {
  with_catalog(root => {
    (ann, bo) = (hire(root, "ann"), hire(root, "bo"))
    expect ask(ann, "db:read").text_at("status") == "active"
    expect ask(ann, "db:read").text_at("status") == "active"  // It adds nothing.
    expect ask(bo, "db:write").text_at("needs.approver") == "manager"
    expect ask(bo, "app:restart").text_at("needs.approver") == "security"

    // Ann's role drops away after two hours, and Bo's requests lapse after a day.
    wait(26h - 1m)
    expect offers(ann, "app:restart").int_at("basic.needs.combined_risk") == 34
    expect offers(bo, "app:restart").int_at("basic.needs.combined_risk") == 15
    wait(2m)
    expect ask(ann, "app:restart").text_at("status") == "active"
  })
}

test "of pieces that are sent at the same time, only one is granted automatically" {
  with_catalog(root => {
    ann = hire(root, "ann")
    pieces = ["db:read", "app:restart", "logs:export"]
    replies = simulate(only: [], () => tasks.map_index(3, i => ask(ann, pieces[i])))
    expect replies.map(reply => reply.text_at("status")).sorted()
      == ["active", "pending", "pending"]
  })
}

test "a piece that's asked for while another is approved isn't granted with it" {
  with_catalog(root => {
    (ann, mia) = (hire(root, "ann"), hire(root, "mia", "manager"))
    path = path_of(ask(ann, "db:write"))
    replies = simulate(only: [], () => tasks.map_index(2, i => {
      if i == 0 { ask(ann, "app:restart") } else { mia.post("{path}/approve", "") }
    }))

    expect replies[0].text_at("needs.approver") == "security"
    if replies[1].status() == 200 {
      expect replies[1].int_at("approval.combined_risk") == 90
    } else {
      expect replies[1].text_at("error") == "needs_security"
    }
  })
}

test "a request is approved once, by someone else whose rank is high enough" {
  with_catalog(root => {
    (ann, mia, sam) =
      (hire(root, "ann"), hire(root, "mia", "manager"), hire(root, "sam", "security"))
    (anns, sams) = (path_of(ask(ann, "db:write")), path_of(ask(sam, "db:drop")))
    queue = mia.get("/review")
    expect queue.int_at("items.size") == 2 and ann.get("/review").status() == 403
    expect queue.int_at("items.0.needs.combined_risk") == 90
    expect queue.int_at("items.1.needs.combined_risk") == 680
    expect ann.post("{anns}/approve", "").text_at("error") == "not_allowed"
    expect sam.post("{sams}/approve", "").text_at("error") == "own_request"
    expect mia.post("{sams}/approve", "").text_at("error") == "needs_security"
    expect root.post("{sams}/approve", "").text_at("approval.approver") == "security"

    wait(23h)
    approved = mia.post("{anns}/approve", "")
    expect approved.text_at("approval.by") == "mia"
    expect moment_at(approved, "approval.ends_at") - moment_at(approved, "approval.at") == 4h
    expect sam.post("{anns}/approve", "").text_at("error") == "not_pending"
    expect mia.get("/review?status=active").text_at("items.0.employee") == "ann"
    expect mia.get("/review").int_at("items.size") == 0
  })
}

test "a request is weighed again when it's approved" {
  with_catalog(root => {
    (ann, mia) = (hire(root, "ann"), hire(root, "mia", "manager"))
    (first, second) = (path_of(ask(ann, "db:write")), path_of(ask(ann, "app:deploy")))
    for path in [first, second] { expect mia.post("{path}/approve", "").status() == 403 }

    expect mia.post("{second}/deny", "").text_at("ended.why") == "denied"
    rate(root, "db:write", 82)
    expect mia.post("{first}/approve", "").status() == 403
    rate(root, "db:write", 1)
    expect mia.post("{first}/approve", "").text_at("approval.approver") == "manager"
  })
}

test "when two approvers decide at the same time, only one decision is saved" {
  with_catalog(root => {
    (ann, mia) = (hire(root, "ann"), hire(root, "mia", "manager"))
    path = path_of(ask(ann, "db:write"))
    statuses = simulate(only: [], () => tasks.map_index(2, i => {
      (if i == 0 { mia.post("{path}/approve", "") } else { root.post("{path}/deny", "") }).status()
    }))

    expect statuses.sorted() == [200, 409]
    expect ann.get(path).text_at("status") == if statuses[0] == 200 { "active" } else { "ended" }
  })
}

test "an elevation can be ended early, and giving it back doesn't reset the risk" {
  with_catalog(root => {
    (ann, bo, mia) = (hire(root, "ann"), hire(root, "bo"), hire(root, "mia", "manager"))
    held = path_of(ask(ann, "db:read"))
    expect bo.post("{held}/end", "").status() == 404 and mia.post("{held}/deny", "").status() == 409
    expect ann.post("{held}/end", "").text_at("ended.why") == "released"
    expect ann.post("{held}/end", "").status() == 409

    waiting = path_of(ask(ann, "app:restart"))
    expect ann.post("{waiting}/end", "").text_at("ended.why") == "withdrawn"
    expect mia.post("{waiting}/approve", "").status() == 409
    expect mia.post("{path_of(ask(bo, "db:read"))}/end", "").text_at("ended.why") == "revoked"

    forgotten = path_of(ask(bo, "db:write"))
    wait(24h)
    expect mia.post("{forgotten}/approve", "").status() == 409
    expect bo.get(forgotten).text_at("ended.why") == "lapsed"
  })
}

test "whatever fails, a confirmed request is kept, and a retry neither repeats nor splits it" {
  with_catalog(root => {
    ann = hire(root, "ann")
    pieces = ["db:read", "app:restart"]
    replies = simulate(
      () => tasks.map_index(2, i => ask(ann.with_header("idempotency-key", "key-{i}"), pieces[i]))
    )
    for reply in replies {
      if reply.end is :status(201) {
        expect ann.get(path_of(reply)).text_at("status") == reply.text_at("status")
      }
    }

    retries = tasks.map_index(2, i => ask(ann.with_header("idempotency-key", "key-{i}"), pieces[i]))
    expect retries.map(reply => reply.text_at("status")).sorted() == ["active", "pending"]
    expect ann.get("/elevations").int_at("items.size") == 2
  })
}
