// What a team's owners can see and do, besides consenting.
import server/scenarios { Reply, TestClient }
import ./calls {
  ask, consent_to, ending, fields_of, is_allowed, list_of, offers, path_of, set_rank_of, set_team,
}
import ./company { Company, with_company }

with scenarios

// Returns the body, less these fields, which are given as words.
fn without(shown: Reply, fields: Str) -> Text {
  var body = shown.body
  for field in fields.words() {
    body = body.replace(",\"{field}\":{shown.json_at(field)}", "")
  }

  body
}

// Returns the ids in a list, by following its pages.
fn ids_in(client: TestClient, query: Str) -> List<Text> {
  var ids = List<Text>(), from = ""
  loop {
    page = client.get("/review?{query}&from={from}")
    ids += fields_of(page, "items", "id")
    if not page.contains(`"next"`) { return ids }
    from = page.text_at("next")
  }
}

type Dismissal = replace_owner | remove_action | make_gateway

test "an owner sees, denies and revokes what has their team's actions, and nothing else" {
  with_company(Company { root, ann, pat, olga, dan, mia, gate, .. } => {
    (logs, waiting) = (path_of(ask(ann, "logs:read")), path_of(ask(ann, "pay:read")))
    held = path_of(ask(pat, "pay:read"))

    // All that's counted with it is `logs`.
    expect olga.get(waiting).body == without(mia.get(waiting), "needed_later counted_with")
    expect olga.get(held).body == without(mia.get(held), "needed_later")
    for path in [waiting, held] {
      expect dan.get(path).status() == 404
      expect olga.post("{path}/approve", "").text_at("error") == "not_allowed"
    }

    expect pat.get(waiting).status() == 404 and pat.post("{waiting}/deny", "").status() == 403
    for path in [logs, path_of(ask(dan, "stats:read")), "/elevations/none"] {
      expect olga.get(path).status() == 404 and olga.post("{path}/end", "").status() == 404
      expect olga.post("{path}/deny", "").status() == 403
    }

    expect olga.post("{held}/deny", "").text_at("error") == "not_pending"
    expect ending(olga.post("{waiting}/deny", "")) == "denied by olga"
    expect ending(olga.get(waiting)) == "denied by olga"
    expect ending(olga.post("{held}/end", "")) == "revoked by olga"
    expect not is_allowed(gate, "pat", "pay:read")
    expect offers(pat, "pay:read").json_at("basic.needs.after_revocation") == "true"

    next = path_of(ask(ann, "pay:read"))
    expect set_rank_of(root, "olga", "gateway").status() == 204
    expect olga.get(waiting).status() == 404 and olga.post("{next}/end", "").status() == 404
    expect olga.post("{next}/deny", "").status() == 403
  })
}

test "an owner revokes an elevation that has lost the team's role, with all the usual effects" {
  with_company(Company { root, pat, olga, gate, .. } => {
    (mixed, other) = (path_of(ask(pat, "pay:read logs:read")), path_of(ask(pat, "logs:read")))
    expect root.delete("/roles/pay-reader").status() == 204
    expect ending(olga.post("{mixed}/end", "")) == "revoked by olga"
    expect ending(pat.get(other)) == "revoked by olga" and olga.get(other).status() == 404
    expect not is_allowed(gate, "pat", "logs:read")

    expect set_team(root, "payroll", "olga", "pat", "logs:read").status() == 204
    expect olga.get(other).status() == 200
    expect set_team(root, "payroll", "olga", "pat", "pay:write").status() == 204
    expect olga.get(mixed).status() == 404
  })
}

test "later needs are shown to the employee and to approvers, and not to an owner" {
  with_company(Company { root, ann, olga, mia, gate, .. } => {
    expect set_team(root, "payroll", "olga", "", "pay:read").status() == 204
    a = path_of(ask(ann, "pay:read"))
    consented = consent_to(olga, a)
    b = path_of(ask(ann, "logs:read secret:thing"))
    expect not is_allowed(gate, "ann", "hr:complaint")
    needs = list_of("logs:read secret:thing hr:complaint")
    for reader in [ann, mia] { expect reader.get(a).json_at("needed_later") == needs }

    expect olga.get(b).status() == 404
    (shown, listed) = (olga.get(a), olga.get("/review?team=payroll&status=active"))
    for reply in [consented, shown, listed, olga.post("{a}/end", "")] {
      expect reply.status() == 200 and reply.contains("pay:read")
      expect not reply.contains("needed_later")
    }

    own = path_of(ask(olga, "pay:read"))
    expect not is_allowed(gate, "olga", "hr:complaint")
    expect olga.get(own).json_at("needed_later") == list_of("hr:complaint")
    expect olga.get("/review?team=payroll&status=active").json_at("items.0.needed_later")
      == list_of("hr:complaint")

    expect set_rank_of(root, "olga", "manager").status() == 204
    expect olga.get(a).json_at("needed_later") == needs
  })
}

test "a team's elevations are listed for its owners and for approvers" {
  with_company(Company { root, ann, pat, olga, mia, .. } => {
    expect ask(ann, "logs:read").status() == 201
    (waiting, held) = (ask(ann, "pay:read"), ask(pat, "pay:read"))
    for (reviewer, shown) in [
      (olga, without(waiting, "needed_later counted_with")),
      (mia, waiting.body),
    ] {
      expect reviewer.get("/review?team=payroll").body == `{"items":[` + shown + "]}"
      expect ids_in(reviewer, "team=payroll&status=active") == [held.text_at("id")]
    }

    expect pat.get("/review?team=payroll").status() == 403
    for query in ["", "team=", "team=data", "team=nobody"] {
      expect olga.get("/review?{query}").status() == 403
    }

    expect mia.get("/review?team=nobody").status() == 404 and ids_in(mia, "team=data") == []
    expect olga.post("{path_of(held)}/end", "").status() == 200
    expect ids_in(olga, "team=payroll&status=ended") == [held.text_at("id")]
    expect set_rank_of(root, "olga", "gateway").status() == 204
    expect olga.get("/review?team=payroll").status() == 403
  })
}

test "a team's list has full pages, and no page after its last elevation" {
  with_company(Company { ann, olga, .. } => {
    ids = List.filled_by(4, _ => {
      id = ask(ann, "pay:read").text_at("id")
      for _ in 0..3 { expect ask(ann, "stats:read").status() == 201 }
      id
    })

    expect ids_in(olga, "team=payroll&limit=3") == ids
    expect olga.get("/review?team=payroll&limit=3").int_at("items.size") == 3
    expect not olga.get("/review?team=payroll&limit=4").contains(`"next"`)
  })
}

test "a repeated consent is answered as before, until its giver can no longer see the request" {
  how = each(Dismissal.all)
  with_company(Company { root, ann, olga, .. } => {
    (path, repeater) = (path_of(ask(ann, "pay:read")), olga.with_header("idempotency-key", "same"))
    first = consent_to(repeater, path)
    expect set_team(root, "payroll", "olga dan", "", "pay:read pay:write logs:read").status() == 204
    expect first.status() == 200 and consent_to(repeater, path).body == first.body

    dismissed = match how {
      :replace_owner => set_team(root, "payroll", "dan", "olga", "pay:read pay:write logs:read")
      :remove_action => set_team(root, "payroll", "olga", "", "pay:write")
      :make_gateway => set_rank_of(root, "olga", "gateway")
    }

    expect dismissed.status() == 204
      and consent_to(repeater, path).text_at("error") == "already_done"
  })
}
