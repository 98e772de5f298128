// The stored data, and the rules that every change to it has to pass.
import error
import server/http { Request }
import server/members { Members }
import server/saved_state { Tx }
import server/store
import ./access { Viewer }
import ./backlog { Backlog }
import ./catalog { Catalog }
import ./combined_risk
import ./consent { Consents }
import ./elevation { Elevation }
import ./headroom { request_weight, room_for_needs, room_for_requests, total_weight }
import ./learning { Lessons }
import ./policy { Rank }
import ./record { all_edits, all_grants }
import ./sessions { Tallies }
import ./teams { Teams }

pub data ElevationIndexes {
  // These are by employee.
  requested: store.Index<(Text, Moment)>,
  counts_until: store.Index<(Text, Moment)>,
  after_revocation_until: store.Index<(Text, Moment)>,
  open: store.Index<Text>,        // Until it has ended, with the weight of its request.
  open_needs: store.Index<Text>,  // The same, with the weight of its needs.

  status: store.Index<Text>,
  finished: store.Index<Moment>,  // An elevation is finished if it was granted and has ended.
  due: store.Due,
}

pub ElevationIndexes is store.Indexes<Text, Elevation> {
  fn add_keys(edit self, _id: Text, row: Elevation) {
    @requested.add((row.employee, row.requested_at))
    if row.counts_until() is some(until) { @counts_until.add((row.employee, until)) }
    if row.after_revocation_until() is some(until) {
      @after_revocation_until.add((row.employee, until))
    }

    if row.ended is none {
      @open.add_amount(row.employee, request_weight(row.reason, row.refused, row.extra))
      @open_needs.add_amount(row.employee, total_weight(row.needed_later))
    }

    @status.add(row.status().name)
    if row.approval is not none and row.ended is some(end) { @finished.add(end.at) }
    @due.add(row.due())
  }
}

pub type Elevations = store.Table<Text, Elevation, store.InMemory, ElevationIndexes>

pub type State {
  pub catalog: Catalog = Catalog(),
  pub elevations: Elevations = store.Table(),
  pub lessons: Lessons = store.Table(),
  pub backlog: Backlog = store.Table(),
  pub teams: Teams = Teams(),
  pub consents: Consents = store.Table(),
  pub sessions: Tallies = store.Table(),
}

pub State is store.Tables

pub const database = saved_state.Database<State>.new()

// Like `database.read`, for a reply that names people. They're read after the State, so they
// include everyone that it names. `reply` is also given the time.
pub fn read_with_people<T: Copy + Owned>(
  request: Request,
  reply: pure fn(State, Members, Moment) -> T fails error.Error,
) -> T {
  (saved, people, now) = (database.state(), database.members(), Clock.now())
  saved_state.read(request, saved, state => reply(state, people.value, now))
}

pub fn State.elevation(self, id: Str) -> Elevation {
  @elevations.get(id) else panic("elevations are never removed")
}

pub fn State.open_ids(self, employee: Str) -> List<Text> {
  @elevations.all_with_key(it => it.open, employee).keys()
}

pub fn State.requests_since(self, employee: Str, since: Moment) -> Size {
  @elevations.all_by(it => it.requested).under(employee).after((employee, since)).count()
}

pub fn State.is_after_revocation(self, employee: Str, now: Moment) -> Bool {
  claim result == record.was_revoked_lately(@elevations, employee, now)

  ids = @elevations
    .all_by(it => it.after_revocation_until)
    .under(employee)
    .after((employee, now))
    .keys()
  prove every id: Text {
    if @elevations.row(id) is some(row) and row.after_revocation_until() is some(until) {
      @elevations.rows_with(it => it.after_revocation_until, (row.employee, until)).has(id)
    }
  }

  prove every id: Text, until: Moment {
    if now < until
        and @elevations.rows_with(it => it.after_revocation_until, (employee, until)).has(id) {
      ids.has(id)
    }
  }

  not ids.is_empty()
}

pub State is saved_state.Stored {
  keeps_members = true

  // There are many ways for an elevation to end, and this follows all of them.
  fn add_to_change(before: State, edit after: State, edit tx: Tx) {
    var ended = List<(Moment, Text)>()
    _ = after.elevations.all_changes(before.elevations, (id, old_row, new_row) => {
      if new_row?.ended is some(end) and old_row?.ended is none {
        ended.push((end.at, id))
        tx.allow_when_full()  // Checks go on when memory is full, so revoking has to as well.
      }

      true
    })

    backlog.take_up(edit after, ended, tx.now)
  }

  fn rules(before: State, after: State, edit tx: Tx) {
    // A new table won't compile until it's listed here.
    State {
      catalog: _,
      elevations: _,
      lessons: _,
      backlog: _,
      teams: _,
      consents: _,
      sessions: _,
    } = after

    guard_catalog(before.catalog, after.catalog, edit tx)
    guard_teams(before.teams, after.teams, edit tx)

    // Nobody else changes a rank or disables an account, so there's always an administrator left.
    stays_admin = tx.role != Rank.admin.level
      or tx.members.get(tx.user_id) is not some(admin)
      or (admin.role == Rank.admin.level and not admin.disabled)
    tx.guard_rule("an administrator is still one after their own change", stays_admin)

    fixed = after.catalog.versions.all_old_rows(before.catalog.versions, _ => false)
    kept_fixed = tx.keeps_rule("a role's version never changes", fixed)
    proved require kept_fixed

    (rows, old_rows) = (after.elevations, before.elevations)
    only_people = rows.all_new_values(
      old_rows,
      row => row.employee,
      id => {
        tx.members.get(id) is not some(asker)
          or (asker.role != Rank.gateway.level and not asker.disabled)
      },
    )

    tx.guard_rule("nobody who's disabled or a gateway makes a request", only_people)

    left_none = tx.members.new_roles().all(new => {
      new.role != Rank.gateway.level or after.open_ids(new.id).is_empty()
    })

    tx.guard_rule("someone who's made a gateway has no open elevation", left_none)

    own_requests = rows.all_new_values(old_rows, row => row.employee, id => id == tx.user_id)
    kept_own_requests = tx.keeps_rule("an employee asks only for themselves", own_requests)
    proved require kept_own_requests

    within_limit = rows.all_changes(old_rows, (_, _, new_row) => {
      employee = new_row?.employee else return true
      room_for_requests(after, employee) >= min(0, room_for_requests(before, employee))
        and room_for_needs(after, employee) >= min(0, room_for_needs(before, employee))
    })

    tx.guard_rule("an employee's open elevations don't grow past their limit", within_limit)

    fresh = rows.all_changes(old_rows, (_, old_row, new_row) => {
      old_row is not none or new_row is not some(row) or record.is_fresh(row, tx.now)
    })

    kept_fresh = tx.keeps_rule("a new request is dated now, and hasn't been used or ended", fresh)
    proved require kept_fresh

    no_meddling =
      all_edits(before, after, (earlier, later) => record.may_edit(tx, before, earlier, later))
    kept_no_meddling = tx.keeps_rule("an employee can't change another's request", no_meddling)
    proved require kept_no_meddling

    stays = rows.all_changes(old_rows, (_, old_row, new_row) => match (old_row, new_row) {
      (some(earlier), some(later)) => record.only_moves_on(earlier, later)
      (some(_), none) => false
      (none, _) => true
    })

    kept_stays = tx.keeps_rule("what was asked for, approved or ended stays so", stays)
    proved require kept_stays

    rightful = all_grants(before, after, (row, approval) => record.may_grant(tx, row, approval))
    kept_rightful = tx.keeps_rule("a grant is made by someone else, whose rank allows it", rightful)
    proved require kept_rightful

    by_owners = after.consents.all_changes(before.consents, ((id, team), old_row, new_row) => {
      old_row is none and new_row is some(given) and record.may_consent(tx, before, id, team, given)
    })

    kept_by_owners = tx.keeps_rule("an owner consents to a pending request, for good", by_owners)
    proved require kept_by_owners

    timed = all_grants(before, after, (_, approval) => record.is_rightly_timed(approval, tx.now))
    kept_timed =
      tx.keeps_rule("a grant starts now, and has no more time than its approval allows", timed)
    proved require kept_timed

    enough = all_grants(before, after, (row, approval) => {
      record.is_approved_enough(after, row, approval, tx.now)
    })

    tx.guard_rule("a grant has the approval that the combined risk needs", enough)

    used =
      all_edits(before, after, (earlier, later) => record.has_only_real_uses(tx, earlier, later))
    kept_used = tx.keeps_rule("only a gateway keeps a role, by a use while it's held", used)
    proved require kept_used

    dated = all_edits(before, after, (earlier, later) => record.ends_truly(earlier, later, tx.now))
    kept_dated = tx.keeps_rule("an ending isn't dated before the roles were lost", dated)
    proved require kept_dated

    // These are only proved. They have README.md's limits written out.
    if not tx.skips_proof {
      proved require if consent.all_hold_rightly(before) { consent.all_hold_rightly(after) }
      proved require if record.has_allowed_times(old_rows) { record.has_allowed_times(rows) }
      proved require every id: Text {
        if old_rows.row(id)?.approval is none {
          combined_risk.is_enough_if_granted(after, id, tx.now)
        }
      }

      proved require every id: Text {
        if old_rows.row(id)?.approval is none { record.heeds_revocations(rows, id, tx.now) }
      }

      proved require tx.role != Rank.employee.level or every id: Text {
        if old_rows.row(id) is some(earlier) and rows.row(id) is some(later) and later != earlier {
          earlier.employee == tx.user_id
            or record.is_in_owners_reach(
              before,
              Viewer { id: tx.user_id, rank: :employee },
              earlier,
            )
            or later == earlier.as_of(tx.now)
        }
      }
    }
  }
}

fn guard_catalog(before: Catalog, after: Catalog, edit tx: Tx) {
  is_admin = Rank.of_level(tx.role) is :admin
  only_admins = after.ratings.all_changes(before.ratings, (_, _, _) => is_admin)
    and after.current.all_changes(before.current, (_, _, _) => is_admin)
  tx.guard_rule("only an administrator changes the catalog", only_admins)

  has_room = after.ratings.size() <= catalog.max_actions
    and after.current.size() <= catalog.max_roles
    and after.entries <= catalog.max_entries
  tx.guard_rule("the catalog has a size limit", has_room, message: "The catalog is full.")
}

fn guard_teams(before: Teams, after: Teams, edit tx: Tx) {
  is_admin = Rank.of_level(tx.role) is :admin
  only_admins = after.rosters.all_changes(before.rosters, (_, _, _) => is_admin)
    and after.owning.all_changes(before.owning, (_, _, _) => is_admin)
  tx.guard_rule("only an administrator changes a team", only_admins)

  has_room = after.rosters.size() <= teams.max_teams
  tx.guard_rule(
    "the number of teams has a limit",
    has_room,
    message: "There are 200 teams already.",
  )
}
