// The limits that keep room for taking access away. The scripts in test/ fill the real memory.
import runtime
import server/scenarios
import ./calls { ask, define, is_allowed, list_of, padding, path_of, rate, set_team }
import ./company { Company, with_company }

with scenarios

test "100 open requests of 20 actions fit, however much has been needed" {
  set_time_limit(120s)
  with_company(Company { root, bo, .. } => {
    known = padding("known", 1, 60)
    rate(root, known, 1)
    expect define(root, "r".repeat(100), known).status() == 204
    for i in 0..100 {
      expect ask(bo, "{known} {padding("{i}", 19, 60)}", reason: "r".repeat(200)).status() == 201
    }
  })
}

test "a person's open requests may weigh 600,000, and one that has ended doesn't count" {
  with_company(Company { ann, bo, .. } => {
    // Each of these is pending, and weighs 208 + 99 * 400 + 192 = 40,000.
    heavy = "db:write {padding("pad", 99, 200)}"
    paths = List.filled_by(14, _ => path_of(ask(ann, heavy, reason: "r".repeat(192))))
    refused = ask(ann, heavy, reason: "r".repeat(193))
    expect refused.status() == 429 and refused.text_at("error") == "too_much_open"
    expect ask(ann, "db:write", extra: padding("pad", 100, 200)).status() == 429
    expect ask(ann, heavy, reason: "r".repeat(192)).status() == 201
    expect ask(ann, "logs:read").status() == 429 and ask(bo, "logs:read").status() == 201

    expect ann.post("{paths[0]}/end", "").status() == 200
    expect ask(ann, heavy, reason: "r".repeat(192)).status() == 201
  })
}

test "needs stop being recorded once they weigh 600,000, and checks go on" {
  with_company(Company { ann, gate, .. } => {
    paths = List.filled_by(10, _ => path_of(ask(ann, "logs:read")))
    for action in padding("need", 151, 200).words() { expect not is_allowed(gate, "ann", action) }
    newest = path_of(ask(ann, "logs:read", extra: "app:restart"))
    expect is_allowed(gate, "ann", "app:restart") and ann.get(newest).contains("last_used_at")
    expect ann.get(newest).json_at("needed_later") == "[]"
    for path in paths { expect ann.get(path).int_at("needed_later.size") == 150 }

    expect ann.post("{paths[0]}/end", "").status() == 200
    expect is_allowed(gate, "ann", "app:restart")
    expect ann.get(newest).json_at("needed_later") == list_of("app:restart")
  })
}

test "when memory is full, a new request gets 507 whoever makes it, and a repeat is answered" {
  with_company(Company { root, ann, .. } => {
    repeater = ann.with_header("idempotency-key", "same")
    first = ask(repeater, "logs:read")
    runtime.simulate_memory_shortage(true)
    for person in [ann, root] {
      refused = ask(person, "logs:read")
      expect refused.status() == 507 and refused.text_at("error") == "memory"
    }

    expect ask(repeater, "logs:read").body == first.body
    runtime.simulate_memory_shortage(false)
    expect ask(ann, "logs:read").status() == 201
  })
}

test "when memory is short, someone is taken out of a team, even if no elevation ends" {
  with_company(Company { root, pat, gate, .. } => {
    expect ask(pat, "pay:read logs:read").text_at("status") == "active"
    runtime.simulate_memory_shortage(true)
    expect set_team(root, "payroll", "olga", "", "pay:read pay:write").status() == 204
    expect not is_allowed(gate, "pat", "pay:read")
  })
}
