// The rules that every change to the data has to pass, by subject. `State.rules` lists them all.
//
// A rule that calls `guard_rule` is tested on every change, and one that calls `keeps_rule` is also
// proved of every route and background task. The spec functions at the end are only proved.
//
// This is what keeps each of the rules in NOTES.md:
//    1, 2  Offers          the claims of `cover.settle` and `offer.cover_for`
//    3     Splitting       `guard_approvals`, `grants_cover_combined_risk`, and `guard_times`
//    4     Approvers       `guard_approvals`
//    5     Time limits     `guard_times`, `times_stay_allowed`, `guard_catalog`, and `checks.check`
//    6     The record      `guard_requests`, and the store's log
//    7     Privacy         `guard_requests`, `employees_stay_in_reach`, access.stet and views.stet
//    8     Revocations     `guard_approvals`, `grants_heed_revocations`, and `removal.revoke`
//    9     Administrators  `guard_accounts`
//    10    Being shut out  `guard_accounts`, and `removal.end_all`
//    11    Consents        `guard_consents`, `holders_stay_consented`, and what keeps 3 and 8
//    12    counted_with    the claims of `counted_with.ranked` and `views.show`
//    13    Headroom        `guard_headroom`, and headroom.stet
//    14    Suggestions     backlog.stet
import server/saved_state { Tx }
import ./access { Viewer }
import ./catalog { Catalog }
import ./combined_risk
import ./consent { all_hold_rightly }
import ./headroom { room_for_needs, room_for_requests }
import ./policy { Rank }
import ./record { all_edits, all_grants, has_allowed_times }
import ./state { State }
import ./teams { Teams }

pub fn guard_catalog(before: Catalog, after: Catalog, edit tx: Tx) {
  is_admin = Rank.of_level(tx.role) is :admin
  only_admins = after.ratings.all_changes(before.ratings, (_, _, _) => is_admin)
    and after.current.all_changes(before.current, (_, _, _) => is_admin)
  tx.guard_rule("only an administrator changes the catalog", only_admins)

  has_room = after.ratings.size() <= catalog.max_actions
    and after.current.size() <= catalog.max_roles
    and after.entries <= catalog.max_entries
  tx.guard_rule("the catalog has a size limit", has_room, message: "The catalog is full.")

  fixed = after.versions.all_old_rows(before.versions, _ => false)
  kept_fixed = tx.keeps_rule("a role's version never changes", fixed)
  proved require kept_fixed
}

pub fn guard_teams(before: Teams, after: Teams, edit tx: Tx) {
  is_admin = Rank.of_level(tx.role) is :admin
  only_admins = after.rosters.all_changes(before.rosters, (_, _, _) => is_admin)
    and after.owning.all_changes(before.owning, (_, _, _) => is_admin)
  tx.guard_rule("only an administrator changes a team", only_admins)

  has_room = after.rosters.size() <= teams.max_teams
  tx.guard_rule(
    "the number of teams has a limit",
    has_room,
    message: "There are 200 teams already.",
  )
}

pub fn guard_accounts(before: State, after: State, edit tx: Tx) {
  // Nobody else changes a rank or disables an account, so there's always an administrator left.
  stays_admin = tx.role != Rank.admin.level
    or tx.members.get(tx.user_id) is not some(admin)
    or (admin.role == Rank.admin.level and not admin.disabled)
  tx.guard_rule("an administrator is still one after their own change", stays_admin)

  only_people = after.elevations.all_new_values(
    before.elevations,
    row => row.employee,
    id => {
      tx.members.get(id) is not some(asker)
        or (asker.role != Rank.gateway.level and not asker.disabled)
    },
  )

  tx.guard_rule("nobody who's disabled or a gateway makes a request", only_people)

  left_none = tx.members.new_roles().all(new => {
    new.role != Rank.gateway.level or after.open_ids(new.id).is_empty()
  })

  tx.guard_rule("someone who's made a gateway has no open elevation", left_none)
}

// Who may add or edit an elevation, and what of it can never be edited.
pub fn guard_requests(before: State, after: State, edit tx: Tx) {
  (rows, old_rows) = (after.elevations, before.elevations)
  own_requests = rows.all_new_values(old_rows, row => row.employee, id => id == tx.user_id)
  kept_own_requests = tx.keeps_rule("an employee asks only for themselves", own_requests)
  proved require kept_own_requests

  fresh = rows.all_changes(old_rows, (_, old_row, new_row) => {
    old_row is not none or new_row is not some(row) or record.is_fresh(row, tx.now)
  })

  kept_fresh = tx.keeps_rule("a new request is dated now, and hasn't been used or ended", fresh)
  proved require kept_fresh

  no_meddling =
    all_edits(before, after, (earlier, later) => record.may_edit(tx, before, earlier, later))
  kept_no_meddling = tx.keeps_rule("an employee can't change another's request", no_meddling)
  proved require kept_no_meddling

  stays = rows.all_changes(old_rows, (_, old_row, new_row) => match (old_row, new_row) {
    (some(earlier), some(later)) => record.only_moves_on(earlier, later)
    (some(_), none) => false
    (none, _) => true
  })

  kept_stays = tx.keeps_rule("what was asked for, approved or ended stays so", stays)
  proved require kept_stays
}

// Who may grant a request, and how much approval it takes.
pub fn guard_approvals(before: State, after: State, edit tx: Tx) {
  rightful = all_grants(before, after, (row, approval) => record.may_grant(tx, row, approval))
  kept_rightful = tx.keeps_rule("a grant is made by someone else, whose rank allows it", rightful)
  proved require kept_rightful

  enough = all_grants(before, after, (row, approval) => {
    record.is_approved_enough(after, row, approval, tx.now)
  })

  tx.guard_rule("a grant has the approval that the combined risk needs", enough)
}

// When a grant starts, what keeps it going, and how its end is dated.
pub fn guard_times(before: State, after: State, edit tx: Tx) {
  timed = all_grants(before, after, (_, approval) => record.is_rightly_timed(approval, tx.now))
  kept_timed =
    tx.keeps_rule("a grant starts now, and has no more time than its approval allows", timed)
  proved require kept_timed

  used = all_edits(before, after, (earlier, later) => record.has_only_real_uses(tx, earlier, later))
  kept_used = tx.keeps_rule("only a gateway keeps a role, by a use while it's held", used)
  proved require kept_used

  dated = all_edits(before, after, (earlier, later) => record.ends_truly(earlier, later, tx.now))
  kept_dated = tx.keeps_rule("an ending isn't dated before the roles were lost", dated)
  proved require kept_dated
}

pub fn guard_consents(before: State, after: State, edit tx: Tx) {
  by_owners = after.consents.all_changes(before.consents, ((id, team), old_row, new_row) => {
    old_row is none and new_row is some(given) and record.may_consent(tx, before, id, team, given)
  })

  kept_by_owners = tx.keeps_rule("an owner consents to a pending request, for good", by_owners)
  proved require kept_by_owners
}

pub fn guard_headroom(before: State, after: State, edit tx: Tx) {
  within_limit = after.elevations.all_changes(before.elevations, (_, _, new_row) => {
    employee = new_row?.employee else return true
    room_for_requests(after, employee) >= min(0, room_for_requests(before, employee))
      and room_for_needs(after, employee) >= min(0, room_for_needs(before, employee))
  })

  tx.guard_rule("an employee's open elevations don't grow past their limit", within_limit)
}

// The rules that are only proved. What they call has README.md's limits written out again, so that
// a slip in the code can't hide.

// Someone of the rank `employee` edits another's elevation only as an owner, or to save what has
// come due.
pub spec fn employees_stay_in_reach(before: State, after: State, tx: Tx) -> Bool {
  tx.role != Rank.employee.level or every id: Text {
    if before.elevations.row(id) is some(earlier)
        and after.elevations.row(id) is some(later)
        and later != earlier {
      earlier.employee == tx.user_id
        or record.is_in_owners_reach(before, Viewer { id: tx.user_id, rank: :employee }, earlier)
        or later == earlier.as_of(tx.now)
    }
  }
}

// Each new grant's approval would do for all that its employee could piece together.
pub spec fn grants_cover_combined_risk(before: State, after: State, now: Moment) -> Bool {
  every id: Text {
    if before.elevations.row(id)?.approval is none {
      combined_risk.is_enough_if_granted(after, id, now)
    }
  }
}

// For a day after a revocation, each new grant is another person's.
pub spec fn grants_heed_revocations(before: State, after: State, now: Moment) -> Bool {
  every id: Text {
    if before.elevations.row(id)?.approval is none {
      record.heeds_revocations(after.elevations, id, now)
    }
  }
}

// No grant comes to have a longer duration or idle limit than its approver's.
pub spec fn times_stay_allowed(before: State, after: State) -> Bool {
  not has_allowed_times(before.elevations) or has_allowed_times(after.elevations)
}

// Nobody comes to hold a team's action from outside it, without its consent.
pub spec fn holders_stay_consented(before: State, after: State) -> Bool {
  not all_hold_rightly(before) or all_hold_rightly(after)
}
