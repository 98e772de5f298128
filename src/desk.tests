// Runs random histories, and watches them only as a gateway could, by asking what's allowed.
import ./checks
import ./offer
import ./removal { change_team }
import ./samples { actions, ask, catalog_of, letters_in, roster }

const risks: List<catalog.Rating> = [4, 9, 12, 20, 35, 50, 70, 120]

type Step = ask(u8, u8) | approve(u8, Approver) | give_back(u8) | use(u8) | wait(u8) | wait_long(u8)

type Approver = manager | security

fn stocked() -> State {
  State { catalog: catalog_of("a b c d ab ce ef g abcdefgh", risks) }
}

test "whatever someone gets within a day was approved for all of it together" (steps: List<Step>) {
  var state = stocked(), now = Moment.epoch() + 48h, ids = List<Text>()
  var last_allowed = Map<Text, Moment>()
  ann = Viewer { id: "ann", rank: :employee }
  for at, step in steps {
    var trusted_with: Int? = none  // The most risk that this step's grant may add up to.
    match step {
      :ask(some_bits, more_bits) => {
        letters = letters_in(some_bits & more_bits)
        if letters.is_empty() or ids.size == max_requests_per_day { continue }
        ask(edit state, "{at}", "ann", letters, now)
        ids.push("{at}")
        if state.elevation("{at}").status() is :active { trusted_with = 20 }
      }
      :approve(which, approver) => if not ids.is_empty() {
        viewer = Viewer { id: "mia", rank: if approver is :manager { :manager } else { :security } }
        approve(edit state, viewer, ids[which % ids.size], now) catch error.Error { status: 403
            | 409, .. } {
          continue
        }

        if approver is :manager { trusted_with = 100 }
      }
      :give_back(which) => if not ids.is_empty() {
        end(edit state, ann, ids[which % ids.size], now) catch error.Error { status: 409, .. } {
          continue
        }
      }
      :use(bits) => for action in actions(letters_in(bits)) {
        _ = checks.check(edit state, "ann", action, now)
      }
      :wait(minutes) => now += 1m * minutes
      :wait_long(hours) => now += 1h * (hours % 30)
    }

    var lately = 0
    for number, action in actions("abcdefgh") {
      var probed = copy state  // A check counts as a use, so it's made on a copy.
      if checks.check(edit probed, "ann", action, now) is not none { last_allowed[action] = now }
      if last_allowed.get(action) is some(then) and now - then < 24h { lately += risks[number] }
    }

    if trusted_with is some(limit) { expect lately <= limit }
  }
}

test "an offer isn't saved if one of its roles has changed or gone since it was made" {
  var state = stocked()
  wish = Wish { employee: "ann", reason: "a test", refused: actions("ag"), extra: [] }
  found = offer.cover_for(state.catalog, state.teams, wish.employee, wish.refused)
  if each(true, false) {
    state.catalog.retire("g")
  } else {
    state.catalog.define("g", Set.of(actions("gh")), "wider")
  }

  expect submit(edit state, "1", wish, found, Moment.epoch()) fails error.Error { status: 409, .. }
}

type Move =
  | ask(Bool, u8)
  | approve(u8)
  | give_back(u8)
  | revoke(u8)
  | use(u8)
  | wait(u8)
  | wait_long

// The roles that someone holds, each with the elevation that it's held through.
fn held_roles(state: State, ids: [Text], now: Moment) -> List<(Text, Text)> {
  ids.flat_map(id => {
    row = state.elevation(id)
    row.leases.filter(lease => row.holds(lease, now)).map(lease => (id, lease.role))
  })
}

test "a revocation takes just its roles, and for a day nothing is automatic" (moves: List<Move>) {
  var state = State { catalog: catalog_of("a b c") }  // So only a revocation makes a request wait.
  var now = Moment.epoch(), ids = List<Text>(), revoked_at = Map<Text, Moment>()
  sam = Viewer { id: "sam", rank: :security }
  for at, move in moves {
    match move {
      :ask(is_ann, bits) => if ids.size < max_requests_per_day {
        employee = if is_ann { "ann" } else { "bo" }
        ask(edit state, "{at}", employee, letters_in(1 + bits % 7), now)
        ids.push("{at}")
        has_to_wait = revoked_at.get(employee) is some(then) and now - then < 24h
        expect state.elevation("{at}").status() == if has_to_wait { :pending } else { :active }
      }
      :approve(which) => if not ids.is_empty() {
        id = ids[which % ids.size]
        if state.elevation(id).as_of(now).status() is :pending { approve(edit state, sam, id, now) }
      }
      :give_back(which) | :revoke(which) => if not ids.is_empty() {
        id = ids[which % ids.size]
        row = state.elevation(id).as_of(now)
        if row.status() is :ended { continue }
        is_revocation = move is :revoke(_) and row.status() is :active
        before = held_roles(state, ids, now)
        expected = before.filter(((through, role)) => {
          is_same = state.elevation(through).employee == row.employee and before.has((id, role))
          through != id and not (is_revocation and is_same)
        })

        waiting = ids.filter(other => other != id and state.elevation(other).status() is :pending)
        owner = Viewer { id: row.employee, rank: :employee }
        end(edit state, if move is :revoke(_) { sam } else { owner }, id, now)
        expect held_roles(state, ids, now) == expected
        expect waiting.all(other => state.elevation(other).status() is :pending)
        if is_revocation { revoked_at[row.employee] = now }
      }
      :use(bits) => for action in actions(letters_in(bits % 8)) {
        _ = checks.check(edit state, "ann", action, now)
      }
      :wait(minutes) => now += 1m * (minutes % 90)
      :wait_long => now += 12h
    }
  }
}

type Turn =
  | ask(u8)
  | consent(u8, u8)
  | approve(u8)
  | end(u8, u8)
  | set_team(Bool, u8, u8, u8)
  | wait(u8)

const staff: List<Text> = ["ann", "bo", "cy"]

// The plain version of a team, and of what Ann has asked for.
data PlainTeam { owner: Text, member: Text, letters: Text }
data PlainRequest { roles: List<Text>, consents: Set<Text> = Set(), lost: Set<Text> = Set() }

// The teams whose consent is missing for these roles, which are named after their actions.
fn missing(plain: Map<Text, PlainTeam>, asked: PlainRequest, roles: [Text]) -> List<Text> {
  plain.filter_map((name, team) => {
    has_say = actions(team.letters).any(letter => roles.any(role => role.contains(letter)))
    is_outside = team.owner != "ann" and team.member != "ann"
    if has_say and is_outside and not asked.consents.has(name) { name } else { none }
  })
}

fn works(step: fn() fails error.Error) -> Bool {
  step() catch error.Error { status: 404 | 409, .. } { return false }
  true
}

test "Ann holds just what a plain version of the teams and consents allows" (turns: List<Turn>) {
  var state = State { catalog: catalog_of("a b bc cd") }
  var now = Moment.epoch(), plain = Map<Text, PlainTeam>()
  var asked = List<PlainRequest>(), active = Set<Size>(), pending = Set<Size>()
  var was_revoked = false
  for turn in turns.first_items(100) {
    match turn {
      :ask(bits) => {
        ask(edit state, "{asked.size}", "ann", letters_in(1 + bits % 15), now)
        request = PlainRequest { roles: state.elevation("{asked.size}").versions() }
        has_to_wait = was_revoked or not missing(plain, request, request.roles).is_empty()
        if has_to_wait { pending.add(asked.size) } else { active.add(asked.size) }
        asked.push(request)
      }
      :consent(who, which) => if not asked.is_empty() {
        (at, viewer) = (Size(which % asked.size), Viewer { id: staff[who % 3], rank: :employee })
        lacking = if pending.has(at) { missing(plain, asked[at], asked[at].roles) } else { [] }
        owned = lacking.filter(name => plain.get(name)?.owner == viewer.id)
        expect works(() => give_consent(edit state, viewer, "{at}", now)) == not owned.is_empty()
        asked[at].consents.extend(owned)
        if not owned.is_empty() and owned == lacking and not was_revoked {
          pending.swap_remove(at)
          active.add(at)
        }
      }
      :approve(which) => if not asked.is_empty() {
        (at, sam) = (Size(which % asked.size), Viewer { id: "sam", rank: :security })
        is_ready = pending.has(at) and missing(plain, asked[at], asked[at].roles).is_empty()
        expect works(() => approve(edit state, sam, "{at}", now)) == is_ready
        if is_ready {
          pending.swap_remove(at)
          active.add(at)
        }
      }
      :end(who, which) => if not asked.is_empty() {
        (at, viewer) =
          (Size(which % asked.size), Viewer { id: staff[1 + who % 2], rank: :employee })
        has_say = plain.any((_, team) => {
          team.owner == viewer.id
            and actions(team.letters)
              .any(letter => asked[at].roles.any(role => role.contains(letter)))
        })

        may_end = has_say and (pending.has(at) or active.has(at))
        expect works(() => end(edit state, viewer, "{at}", now)) == may_end
        if may_end and not pending.swap_remove(at) {
          was_revoked = true
          held = asked[at].roles.filter(role => not asked[at].lost.has(role))
          for other in active { asked[other].lost.extend(held) }
        }
      }
      :set_team(is_first, owner, member, bits) => {
        (name, other) = if is_first { ("first", "second") } else { ("second", "first") }
        letters = actions(letters_in(bits % 16)).filter(
          letter => not (plain.get(other) is some(rival) and rival.letters.contains(letter))
        )
        team = PlainTeam {
          owner: staff[owner % 3],
          member: staff[member % 3],
          letters: letters.join(""),
        }

        change_team(edit state, name, roster(team.owner, team.member), Set.of(letters), "root", now)
        plain[name] = team
        for at in active {
          lost = asked[at].roles.filter(role => not missing(plain, asked[at], [role]).is_empty())
          asked[at].lost.extend(lost)
        }
      }
      :wait(seconds) => now += 1s * (seconds % 30)  // No role has time to drop away.
    }

    active.retain(at => asked[at].roles.any(role => not asked[at].lost.has(role)))
    for at, request in asked {
      row = state.elevation("{at}")
      expected = if active.has(at) {
        request.roles.filter(role => not request.lost.has(role))
      } else {
        []
      }

      expect row.leases.filter(lease => row.holds(lease, now)).map(lease => lease.role) == expected
      expect (row.status() is :pending) == pending.has(at)
    }
  }
}
