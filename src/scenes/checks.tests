// What a gateway is told, and how long a role lasts.
import server/scenarios { becomes_true, kill, move_clock, start, wait }
import ./calls { ask, attempt, granted, hire, is_allowed, moment_at, offers, path_of, rate }
import ./company { with_catalog }

with scenarios

// An action for each approver, with how long it's granted for and how long it may go unused.
const terms: List<(Text, Duration, Duration)> = [
  ("db:read", 8h, 2h),
  ("db:write", 4h, 1h),
  ("db:drop", 1h, 20m),
]

test "a gateway is told yes only for what has been granted to that employee" {
  with_catalog(root => {
    (ann, gate) = (hire(root, "ann"), hire(root, "gate", "gateway"))
    path = path_of(ask(ann, "db:write"))
    expect not is_allowed(gate, "ann", "db:write")
    expect root.post("{path}/approve", "").status() == 200
    expect attempt(gate, "ann", "db:write").text_at("role") == "db-writer"
    expect not is_allowed(gate, "ann", "db:drop") and not is_allowed(gate, "root", "db:write")
    expect attempt(gate, "nobody", "db:write").status() == 404
    for other in [ann, root] { expect attempt(other, "ann", "db:write").status() == 403 }

    repeater = gate.with_header("idempotency-key", "same")
    expect is_allowed(repeater, "ann", "db:read")
    expect ann.post("{path}/end", "").status() == 200
    expect not is_allowed(repeater, "ann", "db:read")
  })
}

test "an unused role drops away early, and a busy one lasts to the end and no longer" {
  with_catalog(root => {
    (ann, gate) = (hire(root, "ann"), hire(root, "gate", "gateway"))
    path = path_of(ask(ann, "logs:read app:restart"))
    for _ in 0..7 {
      wait(68m)
      expect is_allowed(gate, "ann", "logs:read")
    }

    expect not is_allowed(gate, "ann", "app:restart")
    expect ann.get(path).text_at("roles.1.dropped.why") == "unused"

    kill()
    wait(4m)
    start([])
    expect not is_allowed(gate, "ann", "logs:read")
    expect ann.get(path).text_at("ended.why") == "expired"
    expect becomes_true(1m, () => root.get("/review?status=ended").int_at("items.size") == 1)
  })
}

test "a gateway is told exactly when a role drops away, which is never after the grant ends" {
  (action, lasts, idle_limit) = each(terms)
  with_catalog(root => {
    (ann, gate) = (hire(root, "ann"), hire(root, "gate", "gateway"))
    grant = granted(root, ann, action)
    ends_at = moment_at(grant, "approval.at") + lasts
    var until = moment_at(grant, "approval.at") + idle_limit
    expect moment_at(grant, "roles.0.until") == until

    while until < ends_at {
      wait(idle_limit - 1m)
      until = moment_at(attempt(gate, "ann", action), "until")
      shown = ann.get(path_of(grant))
      expect until == min(moment_at(shown, "roles.0.last_used_at") + idle_limit, ends_at)
      expect moment_at(shown, "roles.0.until") == until
    }

    wait(ends_at - Clock.now() - 5s)
    expect moment_at(attempt(gate, "ann", action), "until") == ends_at
    wait(5s)
    expect attempt(gate, "ann", action).body == `{"allowed":false}`
  })
}

test "a role that's held twice lasts as long as the longer grant" {
  with_catalog(root => {
    (ann, gate) = (hire(root, "ann"), hire(root, "gate", "gateway"))
    longer = path_of(ask(ann, "db:read"))
    expect ask(ann, "db:drop").text_at("status") == "pending"
    expect granted(root, ann, "db:read").text_at("approval.approver") == "security"

    until = moment_at(attempt(gate, "ann", "db:read"), "until")
    expect until == moment_at(ann.get(longer), "roles.0.last_used_at") + 2h
  })
}

test "a grant runs its course, even if its action is rated higher and its approver is disabled" {
  with_catalog(root => {
    (ann, gate) = (hire(root, "ann"), hire(root, "gate", "gateway"))
    path = path_of(ask(ann, "pay:write"))
    approved = hire(root, "mia", "manager").post("{path}/approve", "")
    rate(root, "pay:write", 900)
    expect root.post("/people/mia/disable", "").status() == 204

    expect ann.get(path).body == approved.body and approved.int_at("roles.0.risk") == 48
    expect is_allowed(gate, "ann", "pay:write")
    expect offers(ann, "logs:read").json_at("basic.needs")
      == `{"combined_risk":913,"approver":"security","minutes":60}`
  })
}

test "one use of a role doesn't rewrite every elevation that has it" {
  with_catalog(root => {
    (ann, gate) = (hire(root, "ann"), hire(root, "gate", "gateway"))
    paths = List.filled_by(20, _ => path_of(ask(ann, "logs:read")))
    expect is_allowed(gate, "ann", "logs:read")
    expect paths.filter(path => ann.get(path).contains("last_used_at")) == paths[17..]
  })
}

test "whoever approved it, a role drops away at its idle limit" {
  (action, _, idle_limit) = each(terms)
  is_used_once = each(false, true)
  with_catalog(root => {
    (ann, gate) = (hire(root, "ann"), hire(root, "gate", "gateway"))
    path = path_of(granted(root, ann, action))
    if is_used_once {
      wait(idle_limit - 5s)
      expect is_allowed(gate, "ann", action)
    }

    wait(idle_limit)
    expect not is_allowed(gate, "ann", action)
    expect ann.get(path).text_at("ended.why") == "unused"
  })
}

test "a role that has dropped away stays gone if the clock is set back" {
  with_catalog(root => {
    (ann, gate) = (hire(root, "ann"), hire(root, "gate", "gateway"))
    expect ask(ann, "db:read").text_at("status") == "active"
    wait(2h + 1m)
    move_clock(-1h)
    expect not is_allowed(gate, "ann", "db:read")
  })
}

test "a broad role isn't kept by uses that a narrower one allows" {
  with_catalog(root => {
    (ann, gate) = (hire(root, "ann"), hire(root, "gate", "gateway"))
    for action in ["logs:export", "logs:read"] { expect ask(ann, action).status() == 201 }
    for _ in 0..2 {
      wait(90m)
      expect attempt(gate, "ann", "logs:read").text_at("role") == "logs"
    }

    expect not is_allowed(gate, "ann", "logs:export")
  })
}

test "a renewal by a wider role drops away while the narrower one is used" {
  with_catalog(root => {
    (ann, gate) = (hire(root, "ann"), hire(root, "gate", "gateway"))
    expect ask(ann, "logs:read").status() == 201
    wait(30m)
    wider = ask(ann, "logs:read logs:export")
    for gap in [60m, 90m] {
      wait(gap)
      expect attempt(gate, "ann", "logs:read").text_at("role") == "logs"
    }

    shown = ann.get(path_of(wider))
    expect shown.text_at("status") == "ended" and shown.text_at("ended.why") == "unused"
    expect moment_at(shown, "ended.at") == moment_at(wider, "requested_at") + 2h
    expect not is_allowed(gate, "ann", "logs:export")
  })
}
