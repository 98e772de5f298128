// The other elevations that a pending request is shown with.
import server/scenarios { Reply, kill, move_clock, start, wait }
import ./calls { ask, consent_to, items_of, offers, path_of, rate, set_rank_of, set_team }
import ./company { Company, with_company }

with scenarios

// Says what's counted with a request, as in "B pending, A active, 2 more". The letters stand for
// the replies in `asked`, in turn.
fn counted_in(shown: Reply, asked: [Reply], prefix: Str = "") -> Text {
  var parts = List<Text>()
  for entry in items_of(shown, "{prefix}counted_with") {
    at = asked.find_where(one => one.text_at("id") == shown.text_at("{entry}.id"))
    letter = "ABCDEFGH".char_list()[at else panic("another elevation is listed")]
    parts.push("{letter} {shown.text_at("{entry}.status")}")
  }

  if shown.contains("counted_more") { parts.push("{shown.int_at("{prefix}counted_more")} more") }
  parts.join(", ")
}

fn has_neither_field(shown: Reply) -> Bool {
  shown.status() < 300 and not shown.contains("counted_")
}

// Says what a request needs, as in "manager at 95".
fn needs_in(shown: Reply) -> Text {
  "{shown.text_at("needs.approver")} at {shown.int_at("needs.combined_risk")}"
}

test "wherever a pending request is shown, so is what else counts toward its risk" {
  with_company(Company { ann, bo, mia, sam, .. } => {
    expect ask(bo, "logs:read").status() == 201
    a = ann.post("/elevations", `{"refused":["db:write"],"reason":"Mend order 17"}`)
    expect a.text_at("status") == "pending" and has_neither_field(a)
    expect mia.post("{path_of(a)}/approve", "").status() == 200
    expect ann.post("{path_of(a)}/end", "").status() == 200
    expect has_neither_field(offers(ann, "app:restart"))

    b = ask(ann, "app:restart")
    expect needs_in(b) == "security at 105"
    expected = `[{"id":"`
      + a.text_at("id")
      + `","status":"ended","reason":"Mend order 17","roles":[{"name":"db-writer","risk":90}]}]`
    for (shown, prefix) in [
      (b, ""),
      (ann.get("/elevations"), "items.0."),
      (mia.get("/review"), "items.0."),
      (sam.get(path_of(b)), ""),
    ] {
      expect shown.json_at("{prefix}counted_with") == expected
        and not shown.contains("counted_more")
    }

    expect has_neither_field(sam.post("{path_of(b)}/approve", ""))
    expect has_neither_field(ann.get("/elevations"))
  })
}

test "what's waiting or active is counted with a request, and what was denied or withdrawn isn't" {
  with_company(Company { ann, mia, .. } => {
    asked = "logs:read db:write app:restart".words().map(action => ask(ann, action))
    (b, c) = (path_of(asked[1]), path_of(asked[2]))
    expect counted_in(mia.get(c), asked) == "B pending, A active"
    expect counted_in(mia.get(b), asked) == "C pending, A active"

    expect has_neither_field(mia.post("{b}/deny", ""))
    expect needs_in(mia.get(c)) == "manager at 20" and counted_in(mia.get(c), asked) == "A active"
    expect has_neither_field(ann.post("{c}/end", ""))
    again = ask(ann, "db:write")
    expect needs_in(again) == "manager at 95" and counted_in(again, asked) == "A active"
  })
}

test "an elevation that was given back is listed for as long as it counts" {
  with_company(Company { ann, .. } => {
    a = ask(ann, "logs:read")
    expect ann.post("{path_of(a)}/end", "").status() == 200
    wait(23h)
    b = ask(ann, "db:write")
    expect needs_in(b) == "manager at 95" and counted_in(b, [a]) == "A ended"
    wait(2h)
    later = ann.get(path_of(b))
    expect needs_in(later) == "manager at 90" and has_neither_field(later)
  })
}

test "the five with the riskiest roles are listed, the latest of equals first, and the rest counted" {
  with_company(Company { ann, sam, .. } => {
    var asked = "app:restart logs:read logs:read logs:read logs:read db:write".words()
      .map(action => ask(ann, action))
    expect needs_in(asked[5]) == "security at 110"
    expect counted_in(asked[5], asked) == "A active, E active, D active, C active, B active"

    for _ in 0..2 { asked.push(ask(ann, "logs:read")) }
    with_f = "A active, H pending, G pending, E active, D active, 2 more"
    with_h = "F pending, A active, G pending, E active, D active, 2 more"
    expect counted_in(sam.get(path_of(asked[5])), asked) == with_f
    expect counted_in(sam.get(path_of(asked[7])), asked) == with_h
    queue = sam.get("/review")
    expect counted_in(queue, asked, "items.0.") == with_f
    expect counted_in(queue, asked, "items.2.") == with_h
  })
}

test "of equals, the one that was asked for last is listed first, even if the clock was set back" {
  with_company(Company { ann, .. } => {
    a = ask(ann, "logs:read")
    move_clock(-10m)
    b = ask(ann, "logs:read")
    expect counted_in(ask(ann, "db:write"), [a, b]) == "B active, A active"
  })
}

test "a listed elevation has the roles and figures that it shows itself, held or not" {
  with_company(Company { root, ann, .. } => {
    expect set_team(root, "payroll", "olga", "", "").status() == 204
    a = ask(ann, "logs:read pay:read")
    expect root.delete("/roles/pay-reader").status() == 204
    rate(root, "logs:read", 7)
    b = ask(ann, "db:write")
    expect needs_in(b) == "security at 105" and counted_in(b, [a]) == "A active"
    expect a.text_at("roles.0.name") == "logs" and a.text_at("roles.1.name") == "pay-reader"
    expect b.json_at("counted_with.0.roles")
      == `[{"name":"logs","risk":5},{"name":"pay-reader","risk":8}]`

    kill()
    start([])
    expect ann.get(path_of(b)).body == b.body
  })
}

test "an owner is shown what's counted with a request, as they review it and consent to it" {
  with_company(Company { ann, olga, .. } => {
    a = ask(ann, "pay:read")
    expect has_neither_field(consent_to(olga, path_of(a)))
    b = path_of(ask(ann, "pay:write"))
    (queue, consented) = (olga.get("/review?team=payroll"), consent_to(olga, b))
    expect needs_in(consented) == "manager at 48"
    for (shown, prefix) in [(queue, "items.0."), (consented, "")] {
      expect counted_in(shown, [a], prefix) == "A active"
      expect shown.json_at("{prefix}counted_with.0.roles") == `[{"name":"pay-reader","risk":8}]`
    }
  })
}

test "a request is shown to an owner with just the elevations that they could open" {
  with_company(Company { root, ann, olga, dan, mia, .. } => {
    expect set_team(root, "data", "dan", "", "app:restart").status() == 204
    var asked = "pay:read app:restart".words().map(action => ask(ann, action))
    for _ in 0..5 { asked.push(ask(ann, "db:write")) }
    asked.push(ask(ann, "pay:write"))
    path = path_of(asked[7])
    all = "G pending, F pending, E pending, D pending, C pending, 2 more"
    for reader in [ann, mia] { expect counted_in(reader.get(path), asked) == all }
    expect counted_in(mia.get("/review?team=payroll"), asked, "items.1.") == all

    expect counted_in(olga.get(path), asked) == "A pending"
    expect counted_in(olga.get("/review?team=payroll"), asked, "items.1.") == "A pending"
    expect counted_in(consent_to(olga, path), asked) == "A pending"
    expect needs_in(olga.get(path)) == "security at 153"
    expect has_neither_field(dan.get(path_of(asked[1])))

    expect set_team(root, "data", "dan olga", "", "app:restart").status() == 204
    expect counted_in(olga.get("/review?team=payroll"), asked, "items.1.") == "B pending, A pending"

    // Her own are all hers to see.
    own = "logs:read db:write".words().map(action => ask(olga, action))
    expect counted_in(own[1], own) == "A active"
  })
}

test "a repeated consent doesn't list an elevation that its giver can no longer see" {
  is_approver = each(false, true)
  with_company(Company { root, ann, olga, .. } => {
    expect set_team(root, "data", "olga", "", "stats:read").status() == 204
    if is_approver { expect set_rank_of(root, "olga", "manager").status() == 204 }
    other = ask(ann, if is_approver { "logs:read" } else { "stats:read" }).text_at("id")
    (path, repeater) = (path_of(ask(ann, "pay:write")), olga.with_header("idempotency-key", "same"))
    expect consent_to(repeater, path).text_at("counted_with.0.id") == other

    demoted = if is_approver {
      set_rank_of(root, "olga", "employee")
    } else {
      set_team(root, "data", "dan", "", "stats:read")
    }

    expect demoted.status() == 204 and has_neither_field(olga.get(path))
    expect consent_to(repeater, path).text_at("error")
      == if is_approver { "role_lowered" } else { "already_done" }
  })
}
