// Turns wanted actions into an offer of roles from the catalog.
import ./catalog { Action, Catalog, allows }
import ./cover { Cover, is_needed }
import ./search { Finder }

pub const max_actions = 100

pub type Refused = List<Action> where 1 <= it.size <= max_actions, "must have 1 to 100 actions"
pub type Extra = List<Action> where it.size <= max_actions, "must have at most 100 actions"

const effort = 20_000_000  // Some tens of milliseconds.

pub fn cover_for(catalog: Catalog, wanted: [Text]) -> Cover {
  claim every action in wanted { allows(result.roles, action) != result.uncovered.has(action) }
  claim every action in result.uncovered { wanted.has(action) and not catalog.can_allow(action) }
  claim every at in 0..result.roles.size { is_needed(result.roles, at, wanted) }
  claim every role in result.roles { catalog.lists(role) }

  all_roles = catalog.roles()
  useful = all_roles.filter(role => wanted.any(action => role.actions.has(action)))
  cover.settle(all_roles, wanted, Finder(useful, catalog.ratings).propose(wanted, effort))
}
