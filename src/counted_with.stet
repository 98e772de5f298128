// Picks the other elevations that a pending request is shown with, to explain its combined risk.
import ./access { Viewer }
import ./combined_risk
import ./consent { KnownTeams }
import ./elevation { Elevation }
import ./state { State }

const max_listed = 5

// Returns the ids of the employee's elevations that count now, in the order that they're listed.
// Those that the viewer couldn't open are left out here, so that even a count gives none away.
pub fn ranked(
  state: State,
  viewer: Viewer,
  employee: Str,
  now: Moment,
  edit known: KnownTeams,
) -> List<Text> {
  var found = List<(Int, Text)>()
  for id in combined_risk.counted_ids(state, employee, now) {
    row = state.elevation(id)
    if viewer.may_see(state, row, edit known) { found.push((highest_risk(row), id)) }
  }

  // Ids are in the order of asking, even if the clock was set back.
  found.sorted().reversed().map(((_, id)) => id)
}

fn highest_risk(row: Elevation) -> Int {
  row.leases.map(lease => lease.risk).max() else panic("a request has at least one role")
}

// Of these ids, returns those to list with this request, and how many more there are.
pub fn others_than(id: Str, ids: [Text]) -> (List<Text>, Size) {
  others = ids.filter(other => other != id)
  listed = others.first_items(max_listed)
  (copy listed, others.size - listed.size)
}
