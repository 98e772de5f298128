import random
import ./access { Viewer }
import ./catalog
import ./desk
import ./samples { ask, catalog_of }

// Ann is granted a, b or both every 10 s. Partway through, their rating changes, and so do her
// times.
fn with_grants(edit rng: random.Rng, count: Int) -> State {
  var state = State { catalog: catalog_of("a b") }
  for at in 0..count {
    (id, now) = ("{at}", Moment.epoch() + 10s * at)
    if rng.below(10) == 0 {
      state.catalog.rate("a", catalog.Rating(1 + 60 * rng.below(3)))
    }

    ask(edit state, id, "ann", ["a", "b", "ab"][rng.below(3)], now)
    if state.elevation(id).status() is :pending {
      desk.approve(edit state, Viewer { id: "sam", rank: :security }, id, now)
    }
  }

  state
}

fn ends_at(state: State, id: Str) -> Moment {
  state.elevation(id).approval?.ends_at else panic("they're all granted")
}

test "a use is saved on the 3 grants that end last, and a refusal on 10" (seed: u64) {
  var rng = random.new(seed)
  before = with_grants(edit rng, 1 + Int(seed % 40))
  now = Moment.epoch() + 15m + 1m * rng.below(60)
  for (action, limit) in [("a", 3), ("b", 3), ("z", 10)] {
    var after = copy before
    is_allowed = check(edit after, "ann", action, now) is not none
    ids = before.open_ids("ann")
    concerned = ids.filter(id => {
      leases = before.elevation(id).as_of(now).leases
      leases.any(lease => lease.dropped is none and (lease.role == action or not is_allowed))
    })

    saved = ids.filter(id => after.elevation(id) != before.elevation(id))
    expect saved.size <= 10 and saved.all(id => concerned.has(id))
    if not is_allowed and action != "z" { continue }  // That's no news to those that began with it.

    expect saved.map(id => ends_at(before, id)).sorted()
      == concerned.map(id => ends_at(before, id)).sorted().last_items(limit)
  }
}
