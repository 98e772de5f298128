// The stored data, and the rules that every change to it has to pass.
import server/saved_state { Tx }
import server/store
import ./catalog { Catalog }
import ./policy { Rank }

pub type State { pub catalog: Catalog = Catalog() }
pub State is store.Tables

pub const database = saved_state.Database<State>.new()

pub State is saved_state.Stored {
  keeps_members = true

  fn rules(before: State, after: State, edit tx: Tx) {
    State { catalog: _ } = after  // A new table won't compile until it's listed here.
    guard_catalog(before.catalog, after.catalog, edit tx)
  }
}

fn guard_catalog(before: Catalog, after: Catalog, edit tx: Tx) {
  is_admin = Rank.of_level(tx.role) is :admin
  only_admins = after.ratings.all_changes(before.ratings, (_, _, _) => is_admin)
    and after.current.all_changes(before.current, (_, _, _) => is_admin)
  tx.guard_rule("only an administrator changes the catalog", only_admins)

  versions_stay = after.versions.all_old_rows(before.versions, _ => false)
  tx.guard_rule("a role's version never changes", versions_stay)

  has_room = after.ratings.size() <= catalog.max_actions
    and after.current.size() <= catalog.max_roles
    and after.entries <= catalog.max_entries
  tx.guard_rule("the catalog has a size limit", has_room, message: "The catalog is full.")
}
