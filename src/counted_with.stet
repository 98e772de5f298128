// Picks the other elevations that a pending request is shown with, to explain its combined risk.
import ./access { Viewer }
import ./combined_risk { counts_for }
import ./consent { TeamCache, is_up_to_date }
import ./elevation { Elevation }
import ./state { State }

const max_listed = 5

// Whether these are just the employee's elevations that count now, and that the viewer may open.
pub spec fn are_counted(
  ids: [Text],
  state: State,
  viewer: Viewer,
  employee: Str,
  now: Moment,
) -> Bool {
  every id: Text { ids.has(id) == is_counted(id, state, viewer, employee, now) }
}

pub spec fn is_counted(id: Text, state: State, viewer: Viewer, employee: Str, now: Moment) -> Bool {
  state.elevations.row(id) is some(row)
    and counts_for(row, employee, now)
    and viewer.is_entitled_to(state, row)
}

// Returns the ids of the employee's elevations that count now, in the order that they're listed.
// Those that the viewer couldn't open are left out here, so that even a count gives none away.
pub fn ranked(
  state: State,
  viewer: Viewer,
  employee: Str,
  now: Moment,
  edit cache: TeamCache,
) -> List<Text> {
  claim if is_up_to_date(old cache, state) {
    is_up_to_date(cache, state) and are_counted(result, state, viewer, employee, now)
  }

  var found = List<(Int, Text)>()
  ids = combined_risk.counted_ids(state, employee, now)
  for done, id in ids {
    invariant if is_up_to_date(old cache, state) {
      is_up_to_date(cache, state)
        and every pair in found { is_counted(pair.1, state, viewer, employee, now) }
        and every earlier in ids[..done] {
          if is_counted(earlier, state, viewer, employee, now) {
            any pair in found { pair.1 == earlier }
          }
        }
    }

    row = state.elevation(id)
    if viewer.may_see_cached(state, row, edit cache) { found.push((highest_risk(row), id)) }
  }

  // Ids are in the order of asking, even if the clock was set back.
  found.sorted().reversed().map(((_, id)) => id)
}

fn highest_risk(row: Elevation) -> Int {
  row.leases.map(lease => lease.risk).max() else panic("a request has at least one role")
}

// Of these ids, returns those to list with this request, and how many more there are.
pub fn others_than(id: Str, ids: [Text]) -> (List<Text>, Size) {
  claim every other in result.0 { other != id and ids.has(other) }
  claim result.0.size == min(5, ids.count(other => other != id))
  claim result.0.size + result.1 == ids.count(other => other != id)

  others = ids.filter(other => other != id)
  listed = others.first_items(max_listed)
  (copy listed, others.size - listed.size)
}
