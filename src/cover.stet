// What makes a set of roles fit to offer. A search proposes the roles, and this module has the last
// word, so no mistake in the search can leave an action out or a spare role in.
import ./catalog { Role, allows }

// `uncovered` has the wanted actions that no role allows.
pub data Cover { roles: List<Role>, uncovered: List<Text> }

pub fn Cover.versions(self) -> List<Text> { @roles.map(role => role.version) }

// Whether some wanted action would be lost without the role at this position.
pub spec fn is_needed(roles: [Role], at: Int, wanted: [Text]) -> Bool {
  any action in wanted { is_only_role_for(roles, at, action) }
}

spec fn is_only_role_for(roles: [Role], at: Int, action: Text) -> Bool {
  every i in 0..roles.size { roles[i].actions.has(action) == (i == at) }
}

// Adds roles to the proposal until it covers all that it can, and then removes those that are
// spare.
pub fn settle(all_roles: [Role], wanted: [Text], proposed: [Role]) -> Cover {
  claim every action in wanted { allows(result.roles, action) != result.uncovered.has(action) }
  claim every action in result.uncovered { wanted.has(action) }
  claim every action in result.uncovered { not allows(all_roles, action) }
  claim every at in 0..result.roles.size { is_needed(result.roles, at, wanted) }
  claim every role in result.roles { proposed.has(role) or all_roles.has(role) }

  roles = without_spares(completed(all_roles, wanted, proposed), wanted)
  Cover {
    uncovered: wanted.filter(action => not roles.any(role => role.actions.has(action))),
    roles,
  }
}

fn completed(all_roles: [Role], wanted: [Text], proposed: [Role]) -> List<Role> {
  claim every action in wanted {
    if allows(all_roles, action) { allows(result, action) }
  }

  claim every role in result { proposed.has(role) or all_roles.has(role) }

  var roles = copy proposed
  for done, action in wanted {
    invariant every earlier in wanted[..done] {
      if allows(all_roles, earlier) { allows(roles, earlier) }
    }

    if roles.any(role => role.actions.has(action)) { continue }
    if all_roles.first_where(role => role.actions.has(action)) is some(role) { roles.push(role) }
  }

  roles
}

// Of several roles that could each be spared, the last one goes first.
fn without_spares(given: [Role], wanted: [Text]) -> List<Role> {
  claim every action in wanted {
    if allows(given, action) { allows(result, action) }
  }

  claim every at in 0..result.size { is_needed(result, at, wanted) }
  claim every role in result { given.has(role) }

  var roles = copy given
  loop {
    at = find_spare(roles, wanted) else return roles
    _ = roles.remove(at)
  }
}

fn find_spare(roles: [Role], wanted: [Text]) -> Size? {
  claim if result is some(at) { at < roles.size and not is_needed(roles, at, wanted) }
  claim if result is none {
    every at in 0..roles.size { is_needed(roles, at, wanted) }
  }

  for at in reverse 0..roles.size {
    invariant every later in at..roles.size { is_needed(roles, later, wanted) }

    if not wanted.any(action => alone_allows(roles, at, action)) { return at }
  }

  none
}

pub fn alone_allows(roles: [Role], at: Size, action: Text) -> Bool {
  require at < roles.size
  claim result == is_only_role_for(roles, at, action)

  roles[at].actions.has(action)
    and not roles[..at].any(role => role.actions.has(action))
    and not roles[at + 1..].any(role => role.actions.has(action))
}
