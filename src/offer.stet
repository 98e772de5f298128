// Turns wanted actions into an offer of roles from the catalog.
import ./catalog { Action, Catalog, allows }
import ./cover { Cover, is_needed }
import ./search { Finder }
import ./teams { Teams }

pub const max_actions = 100

pub type Refused = List<Action> where 1 <= it.size <= max_actions, "must have 1 to 100 actions"
pub type Extra = List<Action> where it.size <= max_actions, "must have at most 100 actions"

const effort = 20_000_000  // Some tens of milliseconds.

// In choosing roles, each consent that the employee would need counts as this much risk.
const consent_risk = 20

pub fn cover_for(catalog: Catalog, teams: Teams, employee: Str, wanted: [Text]) -> Cover {
  claim every action in wanted { allows(result.roles, action) != result.uncovered.has(action) }
  claim every action in result.uncovered { wanted.has(action) and not catalog.can_allow(action) }
  claim every at in 0..result.roles.size { is_needed(result.roles, at, wanted) }
  claim every role in result.roles { catalog.lists(role) }

  all_roles = catalog.roles()
  useful = all_roles.filter(role => wanted.any(action => role.actions.has(action)))

  // Every cover needs these consents, and counting them would only weaken the search's bounds.
  unavoidable = wanted.filter_map(action => {
    team = try teams.consent_for(employee, action)
    if useful.any(role => role.actions.has(action)) { team } else { none }
  })

  var finder = Finder(useful, catalog.ratings)
  finder.add_surcharges(consent_risk, action => {
    team = try teams.consent_for(employee, action)
    if unavoidable.has(team) { none } else { team }
  })

  proposed = finder.propose(wanted, effort)
  prove every role in proposed { all_roles.has(role) }
  found = cover.settle(all_roles, wanted, proposed)
  prove every role in found.roles { all_roles.has(role) }
  prove every role in found.roles {
    any listed in all_roles { listed == role and catalog.lists(listed) }
  }

  found
}
