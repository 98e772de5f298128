// The stored data. rules.stet has the rules that every change to it has to pass.
import error
import server/http { Request }
import server/members { Members }
import server/saved_state { Tx }
import server/store
import ./backlog { Backlog }
import ./catalog { Catalog }
import ./consent { Consents }
import ./elevation { Elevation }
import ./headroom { request_weight, total_weight }
import ./learning { Lessons }
import ./record
import ./rules
import ./sessions { Tallies }
import ./teams { Teams }

pub data ElevationIndexes {
  // These are by employee.
  requested: store.Index<(Text, Moment)>,
  counts_until: store.Index<(Text, Moment)>,
  after_revocation_until: store.Index<(Text, Moment)>,
  open: store.Index<Text>,        // Until it has ended, with the weight of its request.
  open_needs: store.Index<Text>,  // The same, with the weight of its needs.

  status: store.Index<Text>,
  finished: store.Index<Moment>,  // An elevation is finished if it was granted and has ended.
  due: store.Due,
}

pub ElevationIndexes is store.Indexes<Text, Elevation> {
  fn add_keys(edit self, _id: Text, row: Elevation) {
    @requested.add((row.employee, row.requested_at))
    if row.counts_until() is some(until) { @counts_until.add((row.employee, until)) }
    if row.after_revocation_until() is some(until) {
      @after_revocation_until.add((row.employee, until))
    }

    if row.ended is none {
      @open.add_amount(row.employee, request_weight(row.reason, row.refused, row.extra))
      @open_needs.add_amount(row.employee, total_weight(row.needed_later))
    }

    @status.add(row.status().name)
    if row.approval is not none and row.ended is some(end) { @finished.add(end.at) }
    @due.add(row.due())
  }
}

pub type Elevations = store.Table<Text, Elevation, store.InMemory, ElevationIndexes>

pub type State {
  pub catalog: Catalog = Catalog(),
  pub elevations: Elevations = store.Table(),
  pub lessons: Lessons = store.Table(),
  pub backlog: Backlog = store.Table(),
  pub teams: Teams = Teams(),
  pub consents: Consents = store.Table(),
  pub sessions: Tallies = store.Table(),
}

pub State is store.Tables

pub const database = saved_state.Database<State>.new()

// Like `database.read`, for a reply that names people. They're read after the State, so they
// include everyone that it names. `reply` is also given the time.
pub fn read_with_people<T: Copy + Owned>(
  request: Request,
  reply: pure fn(State, Members, Moment) -> T fails error.Error,
) -> T {
  (saved, people, now) = (database.state(), database.members(), Clock.now())
  saved_state.read(request, saved, state => reply(state, people.value, now))
}

pub fn State.elevation(self, id: Str) -> Elevation {
  @elevations.get(id) else panic("elevations are never removed")
}

pub fn State.open_ids(self, employee: Str) -> List<Text> {
  @elevations.all_with_key(it => it.open, employee).keys()
}

pub fn State.requests_since(self, employee: Str, since: Moment) -> Size {
  @elevations.all_by(it => it.requested).under(employee).after((employee, since)).count()
}

pub fn State.is_after_revocation(self, employee: Str, now: Moment) -> Bool {
  claim result == record.was_revoked_lately(@elevations, employee, now)

  ids = @elevations
    .all_by(it => it.after_revocation_until)
    .under(employee)
    .after((employee, now))
    .keys()
  prove every id: Text {
    if @elevations.row(id) is some(row) and row.after_revocation_until() is some(until) {
      @elevations.rows_with(it => it.after_revocation_until, (row.employee, until)).has(id)
    }
  }

  prove every id: Text, until: Moment {
    if now < until
        and @elevations.rows_with(it => it.after_revocation_until, (employee, until)).has(id) {
      ids.has(id)
    }
  }

  not ids.is_empty()
}

pub State is saved_state.Stored {
  keeps_members = true

  // There are many ways for an elevation to end, and this follows all of them.
  fn add_to_change(before: State, edit after: State, edit tx: Tx) {
    var ended = List<(Moment, Text)>()
    _ = after.elevations.all_changes(before.elevations, (id, old_row, new_row) => {
      if new_row?.ended is some(end) and old_row?.ended is none {
        ended.push((end.at, id))
        tx.allow_when_full()  // Checks go on when memory is full, so revoking has to as well.
      }

      true
    })

    backlog.take_up(edit after, ended, tx.now)
  }

  fn rules(before: State, after: State, edit tx: Tx) {
    // A new table won't compile until it's listed here.
    State {
      catalog: _,
      elevations: _,
      lessons: _,
      backlog: _,
      teams: _,
      consents: _,
      sessions: _,
    } = after

    // A change is refused for the first rule that it breaks.
    rules.guard_catalog(before.catalog, after.catalog, edit tx)
    rules.guard_teams(before.teams, after.teams, edit tx)
    rules.guard_accounts(before, after, edit tx)
    rules.guard_requests(before, after, edit tx)
    rules.guard_approvals(before, after, edit tx)
    rules.guard_times(before, after, edit tx)
    rules.guard_consents(before, after, edit tx)
    rules.guard_headroom(before, after, edit tx)

    // These are only proved. At least one has to stay here, or the rules that are proved in the
    // functions above wouldn't be passed on to the routes.
    if not tx.skips_proof {
      proved require rules.employees_stay_in_reach(before, after, tx)
      proved require rules.grants_cover_combined_risk(before, after, tx.now)
      proved require rules.grants_heed_revocations(before, after, tx.now)
      proved require rules.times_stay_allowed(before, after)
      proved require rules.holders_stay_consented(before, after)
    }
  }
}
