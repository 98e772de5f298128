// The needs that are recorded, and what's suggested from them.
import random
import server/scenarios { Reply, TestClient, kill, power_loss, start, wait }
import ./calls {
  ask, define, fields_of, hire, is_allowed, items_of, list_of, moment_at, numbered, offers, padding,
  path_of, rate,
}
import ./company { Company, with_catalog, with_company }

with scenarios

// Has each of these people ask for logs:read, and be refused all of the `needs`.
fn form_habit(root: TestClient, gate: TestClient, names: Str, needs: Str) {
  for name in names.words() {
    expect ask(hire(root, name), "logs:read").status() == 201
    for action in needs.words() { expect not is_allowed(gate, name, action) }
  }
}

// What Bo does, or has happen to him. An outage may be followed at once by another step.
type Event = ask(u8) | try_action(u8) | give_back(u8) | lose_role | wait(u8) | outage(u8) | next_day

fn later_needs(shown: Reply) -> List<Text> {
  items_of(shown, "needed_later").map(item => shown.text_at(item))
}

// The plain version: goes through one person's elevations in the order that they ended, and returns
// the needs of the one that counts. `asked` is in the order of asking.
fn needs_that_count(asked: [Reply]) -> List<Text> {
  var counted: Size? = none
  for at in List.filled_by(asked.size, i => i).sorted_by(i => moment_at(asked[i], "ended.at")) {
    needs = later_needs(asked[at])
    if needs.is_empty() and not asked[at].contains("last_used_at") { continue }
    is_partial = counted is some(earlier)
      and earlier < at
      and moment_at(asked[at], "requested_at") < moment_at(asked[earlier], "ended.at") + 24h
      and later_needs(asked[earlier]).any(action => not needs.has(action))
    if not is_partial { counted = at }
  }

  later_needs(asked[counted else return []])
}

// Two others have needed every action, so what's suggested is just what Bo's elevation needed. If
// his requests are padded, three that end at once are too much to learn from in one change.
fn check_suggestions(events: [Event], is_padded: Bool) {
  actions = ["logs:read", "stats:read", "pay:read", "db:read"]
  requests = ["logs:read", "logs:read stats:read", "logs:read pay:read"]
  with_catalog(root => {
    gate = hire(root, "gate", "gateway")
    form_habit(root, gate, "ann cy", "stats:read pay:read db:read")
    (bo, pad) = (hire(root, "bo"), padding("pad", if is_padded { 98 } else { 0 }, 8))
    var paths = List<Text>()
    for event in events {
      match event {
        :ask(n) => paths.push(path_of(ask(bo, "{requests[n % 3]} {pad}")))
        :try_action(n) => _ = is_allowed(gate, "bo", actions[n % 4])
        :give_back(n) => if not paths.is_empty() { _ = bo.post("{paths[n % paths.size]}/end", "") }
        :lose_role => {
          expect root.delete("/roles/logs").status() == 204
          expect define(root, "logs", "logs:read").status() == 204
        }
        :wait(minutes) => wait(1m * (minutes % 90))
        :outage(minutes) => {
          kill()
          wait(1m * minutes)
          start([])
        }
        :next_day => wait(23h)
      }

      wait(10ms)  // So that endings are at the same moment only if they're saved together.
    }

    kill()
    wait(9h)
    start([])
    wait(1m)
    suggested = fields_of(offers(root, "logs:read"), "suggestions", "action")
    expect suggested == needs_that_count(paths.map(path => bo.get(path))).sorted()
  })
}

test "a refusal is recorded only while an elevation is active, and only on that employee's" {
  with_catalog(root => {
    (ann, gate) = (hire(root, "ann"), hire(root, "gate", "gateway"))
    (path, bos) = (path_of(ask(ann, "db:write")), path_of(ask(hire(root, "bo"), "db:read")))
    expect not is_allowed(gate, "ann", "too:early") and ask(ann, "logs:read").status() == 201
    expect root.post("{path}/approve", "").json_at("needed_later") == "[]"

    expect not is_allowed(gate, "ann", "in:time") and ask(ann, "app:status").status() == 201
    wait(1h)
    expect not is_allowed(gate, "ann", "too:late")
    expect ann.get(path).json_at("needed_later") == list_of("in:time app:status")
    expect root.get(bos).json_at("needed_later") == "[]"
  })
}

test "refusals that usually follow are suggested, and go on being so once they're taken" {
  with_catalog(root => {
    gate = hire(root, "gate", "gateway")
    (ann, bo, cy) = (hire(root, "ann"), hire(root, "bo"), hire(root, "cy"))
    for person in [ann, bo, cy] {
      expect ask(person, "app:restart").status() == 201
      expect is_allowed(gate, person.name, "app:status")      // The basic offer has this.
      expect not is_allowed(gate, person.name, "vault:open")  // No role has this.
    }

    // A refusal is learned from the gateway, or from the employee's next request.
    expect not is_allowed(gate, "ann", "logs:read") and not is_allowed(gate, "bo", "logs:read")
    expect ask(cy, "logs:read").status() == 201
    expect offers(ann, "app:restart").json_at("suggestions") == "[]"  // They aren't past yet.

    for _ in 0..2 {
      wait(30h)
      reply = offers(root, "app:restart")
      expect reply.json_at("suggestions")
        == `[{"action":"logs:read","after":"app:restart","people":3,"out_of":3}]`
      expect reply.int_at("basic.roles.size") == 1 and reply.int_at("extended.risk") == 20
      expect reply.int_at("extended.excess") == 1
      for person in [ann, bo, cy] {
        expect ask(person, "app:restart", extra: "logs:read").text_at("status") == "active"
        expect is_allowed(gate, person.name, "logs:read")
      }
    }

    // A suggestion that's taken and then not used is dropped.
    wait(30h)
    expect ask(ann, "app:restart", extra: "logs:read").status() == 201
    expect is_allowed(gate, "ann", "app:restart")
    wait(3h)
    expect offers(root, "app:restart").json_at("suggestions") == "[]"
  })
}

test "a refusal is learned from people who then send their whole list again" {
  with_catalog(root => {
    gate = hire(root, "gate", "gateway")
    for name in ["ann", "bo", "cy"] {
      person = hire(root, name)
      expect ask(person, "app:restart").status() == 201
      expect not is_allowed(gate, name, "logs:read")
      expect ask(person, "app:restart logs:read").status() == 201
      wait(1m)
      expect is_allowed(gate, name, "logs:read")
    }

    wait(3h)
    expect offers(root, "app:restart").json_at("suggestions")
      == `[{"action":"logs:read","after":"app:restart","people":3,"out_of":3}]`
  })
}

test "what a job needed is learned, however it's renewed or added to, and whichever part ends last" {
  again = each("app:restart", "logs:read", "app:restart logs:read")
  first_ends_after = each(0..=2)  // How many of the further requests end before the first does.
  with_catalog(root => {
    gate = hire(root, "gate", "gateway")
    for name in ["ann", "bo", "cy"] {
      person = hire(root, name)
      first = path_of(ask(person, "app:restart"))
      expect not is_allowed(gate, name, "logs:read")
      for done in 0..3 {
        if done == first_ends_after { expect person.post("{first}/end", "").status() == 200 }
        if done == 2 { break }
        further = path_of(ask(person, again))
        for action in again.words() { expect is_allowed(gate, name, action) }
        expect person.post("{further}/end", "").status() == 200
      }
    }

    expect offers(root, "app:restart").json_at("suggestions")
      == `[{"action":"logs:read","after":"app:restart","people":3,"out_of":3}]`
  })
}

test "at most 100 actions are suggested, and they can all be asked for" {
  with_catalog(root => {
    rate(root, numbered(0, 101), 1)
    expect define(root, "stepper", numbered(0, 101)).status() == 204
    for name in ["ann", "bo", "cy"] {
      person = hire(root, name)
      expect ask(person, "logs:read").text_at("status") == "active"
      for needs in [numbered(0, 100), numbered(100, 1)] {
        expect ask(person, needs).status() == 201
      }
    }

    wait(3h)
    reply = offers(root, "logs:read")
    expect reply.int_at("suggestions.size") == 100
    suggested = fields_of(reply, "suggestions", "action").join(" ")
    expect suggested == numbered(0, 100)
    expect ask(root, "logs:read", extra: suggested).status() == 201
  })
}

test "all that many elevations show is learned, if they end at once and the power then fails" {
  with_company(Company { root, ann, bo, mia, sam, gate, .. } => {
    for person in [ann, bo, mia] {
      for job in 0..3 {
        expect ask(person, "logs:read {padding("job{job}", 99, 10)}").status() == 201
      }

      expect not is_allowed(gate, person.name, "app:restart")
    }

    expect root.delete("/roles/logs").status() == 204
    power_loss()
    start([])
    wait(10s)
    for job in 0..3 {
      expect offers(sam, padding("job{job}", 1, 10)).int_at("suggestions.0.people") == 3
    }
  })
}

test "a suggestion counts the elevation that ended last, whether or not the server was up" {
  (gap, is_down) = each((30m, true), (30m, false), (2s, false), (2s, true))
  with_catalog(root => {
    gate = hire(root, "gate", "gateway")
    form_habit(root, gate, "ann cy di", "stats:read")
    (bo, mia) = (hire(root, "bo"), hire(root, "mia", "manager"))
    for refused in ["logs:read stats:read", "logs:read"] { expect ask(bo, refused).status() == 201 }
    expect is_allowed(gate, "bo", "logs:read")
    wait(gap)
    expect is_allowed(gate, "bo", "stats:read")

    if is_down { kill() }
    wait(3h)
    if is_down { start([]) }
    wait(1m)
    expect offers(mia, "logs:read").json_at("suggestions")
      == `[{"action":"stats:read","after":"logs:read","people":3,"out_of":3}]`
  })
}

test "of two elevations that end together, the one that was asked for later counts" {
  with_catalog(root => {
    gate = hire(root, "gate", "gateway")
    for name in ["ann", "cy", "olga"] {
      person = hire(root, name)
      path = path_of(ask(person, "logs:read"))
      expect not is_allowed(gate, name, "logs:export")
      expect person.post("{path}/end", "").status() == 200
    }

    bo = hire(root, "bo")
    for refused in ["logs:read logs:export", "logs:read"] {
      expect ask(bo, refused).status() == 201
    }

    expect is_allowed(gate, "bo", "logs:read") and is_allowed(gate, "bo", "logs:export")
    expect root.post("/people/bo/disable", "").status() == 204
    expect offers(hire(root, "mia", "manager"), "logs:read").json_at("suggestions")
      == `[{"action":"logs:export","after":"logs:read","people":3,"out_of":4}]`
  })
}

test "a suggestion comes from the 50 people who asked last, whenever their elevations ended" {
  with_catalog(root => {
    gate = hire(root, "gate", "gateway")
    people = List.filled_by(51, i => hire(root, "p{i + 1}"))
    paths = people.map(person => path_of(ask(person, "logs:read")))
    for at, person in people {
      expect not is_allowed(gate, person.name, if at < 25 { "pay:read" } else { "logs:export" })
    }

    for at, person in reverse people { expect person.post("{paths[at]}/end", "").status() == 200 }
    expect offers(hire(root, "mia", "manager"), "logs:read").json_at("suggestions")
      == `[{"action":"logs:export","after":"logs:read","people":26,"out_of":50}]`
  })
}

test "an elevation that waits to be learned from doesn't replace one that ended after it" {
  // The last of the three that lose their role needed stats:read. The one after that needed
  // pay:read too.
  piled_up: List<Event> = [:ask(0), :ask(0), :ask(0), :try_action(1), :lose_role]
  check_suggestions(
    piled_up + [:ask(0), :try_action(1), :try_action(2), :give_back(3)],
    is_padded: true,
  )
}

test "whenever endings are saved or learned from, suggestions go by when they happened" (
  seed: u64,
) {
  set_time_limit(120s)
  var rng = random.new(seed)
  events = List.filled_by(25, _ => {
    n = u8(rng.below(256))
    match rng.below(20) {
      0..=5 => Event.ask(n)
      6..=11 => :try_action(n)
      12..=14 => :give_back(n)
      15 => :lose_role
      16 | 17 => :wait(n)
      18 => :outage(n)
      else => if n < 64 { :next_day } else { :outage(n) }
    }
  })

  check_suggestions(events, is_padded: rng.below(2) == 0)
}
