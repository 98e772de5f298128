// The report on the roles that the catalog lacks.
import random
import server/scenarios { TestClient, wait }
import ../main { with_server }
import ./calls {
  ask, define, granted, hire, is_allowed, list_of, log_in, numbered, offers, path_of, rate,
}
import ./company { with_catalog }

with scenarios

// Returns a system's ten actions, as words.
fn actions_of(system: Str) -> Text { List.filled_by(10, i => "{system}:{i}").join(" ") }

// Returns each set of so many of a system's actions, as words.
fn sets_of(system: Str, size: Int) -> List<Text> {
  List
    .filled_by(1 << 10, bits => List.filled_by(10, i => i).filter(i => ((bits >> i) & 1) == 1))
    .filter(set => set.size == size)
    .map(set => set.map(i => "{system}:{i}").join(" "))
}

// Has each job approved and given back, by new people whose names begin with `team`.
fn do_jobs(root: TestClient, team: Str, jobs: [Text]) {
  for at, share in jobs.chunks(100).list() {
    person = hire(root, "{team}{at}")
    for job in share {
      expect person.post("{path_of(granted(root, person, job))}/end", "").status() == 200
    }
  }
}

test "an administrator sees which role is missing, until it's added" {
  with_catalog(root => {
    gate = hire(root, "gate", "gateway")
    for name in ["ann", "bo"] {
      path = path_of(ask(hire(root, name), "db:drop", extra: "db:write"))
      expect root.post("{path}/approve", "").status() == 200
      expect is_allowed(gate, name, "db:read") and not is_allowed(gate, name, "vault:open")
    }

    expect root.post("{path_of(ask(hire(root, "cy"), "db:drop"))}/deny", "").status() == 200
    wait(2h)
    expect hire(root, "sam", "security").get("/missing-roles").status() == 403
    expect root.get("/missing-roles").json_at("missing_roles")
      == `[{"actions":["db:drop","db:read"],"risk":519,"avoided_excess":322,"elevations":2,`
        + `"replaces":["everything"]}]`

    expect define(root, "db-dropper", "db:drop db:read").status() == 204
    expect root.get("/missing-roles").body == `{"elevations":2,"excess":0,"missing_roles":[]}`
  })
}

test "the report doesn't promise to avoid more excess than was granted" {
  set_time_limit(120s)
  with_server(() => {
    // The catalog is too tangled for a search to finish.
    (root, wanted) = (log_in("root"), numbered(0, 30))
    var rng = random.new(1)
    rate(root, wanted, 1)
    for i in 0..60 { rate(root, "other:{i}", 1 + rng.below(50)) }

    for i in 0..300 {
      others = List.filled_by(3, _ => "other:{rng.below(60)}").join(" ")
      expect define(root, "role{i}", "{numbered(i % 30, 1)} {others}").status() == 204
    }

    ann = hire(root, "ann")
    excess = offers(ann, wanted).int_at("basic.excess")
    expect ann.post("{path_of(granted(root, ann, wanted))}/end", "").status() == 200
    expect root.get("/missing-roles").int_at("missing_roles.0.avoided_excess") == excess
  })
}

test "the report covers the last 1,000 elevations that finished" {
  set_time_limit(120s)
  with_catalog(root => {
    expect ask(hire(root, "ann"), "app:status").status() == 201  // This has an excess of 14.
    wait(1h)
    for i in 0..10 {
      person = hire(root, "person{i}")
      for _ in 0..if i == 0 { 99 } else { 100 } { expect ask(person, "logs:read").status() == 201 }
    }

    wait(3h)
    report = root.get("/missing-roles")
    expect report.int_at("elevations") == 1_000 and report.int_at("excess") == 14

    expect root.post("{path_of(ask(root, "logs:read"))}/end", "").status() == 200
    expect root.get("/missing-roles").body == `{"elevations":1000,"excess":0,"missing_roles":[]}`
  })
}

test "one unrelated job doesn't hide the best missing role" {
  (last_job, excess) = each(("iam:grant", 124_250), ("db:0 iam:grant", 124_245))
  with_server(() => {
    root = log_in("root")
    rate(root, actions_of("db"), 5)
    rate(root, "iam:grant", 1_000)
    expect define(root, "admin", "{actions_of("db")} iam:grant").status() == 204
    do_jobs(root, "dba", sets_of("db", 3) + [last_job])

    report = root.get("/missing-roles")
    expect report.int_at("elevations") == 121 and report.int_at("excess") == excess
    expect report.json_at("missing_roles.0")
      == `{"actions":`
        + list_of(actions_of("db"))
        + `,"risk":50,"avoided_excess":120000,"elevations":120,"replaces":["admin"]}`
  })
}

test "a missing role is found when one role serves five systems, and a few jobs span two" {
  with_server(() => {
    (root, others) = (log_in("root"), ["app", "logs", "pay", "net"])
    all = "db app logs pay net".words().map(system => actions_of(system)).join(" ")
    rate(root, all, 5)
    expect define(root, "admin", all).status() == 204
    for (team, jobs, excess) in [
      ("first", sets_of("db", 3) + others.flat_map(system => sets_of(system, 2)), 71_400),
      ("second", others.map(system => "db:0 {system}:0"), 72_360),
    ] {
      do_jobs(root, team, jobs)
      report = root.get("/missing-roles")
      expect report.int_at("excess") == excess
      expect report.int_at("missing_roles.0.avoided_excess") >= 24_000
      expect report.body.contains(list_of(actions_of("db")) + `,"risk":50,"avoided_excess":24000`)
    }
  })
}
