// How an elevation is shown to clients.
import json { Json }
import server/members { Members }
import ./access { Viewer }
import ./combined_risk
import ./consent { TeamCache }
import ./counted_with { are_counted, is_counted }
import ./elevation { Elevation, End, Ending, Lease, Status }
import ./policy { Assessment, Tier }
import ./state { State }

// `combined_risk` counts the employee's other requests too. `after_revocation` is true or left out,
// and `consents` is left out if no team's is lacking.
pub data Terms {
  combined_risk: Int,
  approver: Tier,
  minutes: Int,
  after_revocation: Bool?,
  consents: List<Text>?,
}

pub Terms is Json

pub fn terms(needed: Assessment, take lacking: List<Text>) -> Terms {
  Terms {
    combined_risk: needed.risk,
    approver: needed.tier,
    minutes: minutes(needed.tier.duration),
    after_revocation: if needed.is_after_revocation { true } else { none },
    consents: if lacking.is_empty() { none } else { lacking },
  }
}

fn minutes(duration: Duration) -> Int { duration.seconds() / 60 }

data EndView { at: Moment, why: Ending, by: Text? }
data LeaseView { name: Text, risk: Int, last_used_at: Moment?, until: Moment?, dropped: EndView? }
data ConsentView { team: Text, by: Text, at: Moment }
data ApprovalView { approver: Tier, by: Text?, combined_risk: Int, at: Moment, ends_at: Moment }
data CountedRole { name: Text, risk: Int }
data CountedView { id: Text, status: Status, reason: Text, roles: List<CountedRole> }

pub data ElevationView {
  id: Text,
  employee: Text,
  status: Status,
  reason: Text,
  refused: List<Text>,
  extra: List<Text>,
  uncovered: List<Text>,
  needed_later: List<Text>?,
  roles: List<LeaseView>,
  requested_at: Moment,
  needs: Terms?,
  counted_with: List<CountedView>?,
  counted_more: Int?,
  consents: List<ConsentView>?,
  approval: ApprovalView?,
  ended: EndView?,
}

pub ElevationView is Json

// What one viewer's list works out only once. An employee's pending requests all count toward each
// other, so they have the same risk, and the same elevations count toward it.
pub data ListCache {
  risks: Map<Text, Assessment> = Map(),
  counted: Map<Text, List<Text>> = Map(),
  teams: TeamCache = Map(),
}

spec fn ListCache.is_right_for(self, state: State, viewer: Viewer, now: Moment) -> Bool {
  consent.is_up_to_date(@teams, state)
    and every employee, ids in @counted { are_counted(ids, state, viewer, employee, now) }
}

// Whether all that's listed with this elevation is another of the same employee's, which counts now
// and which the viewer may open.
spec fn lists_rightly(
  shown: ElevationView,
  state: State,
  viewer: Viewer,
  id: Str,
  now: Moment,
) -> Bool {
  shown.counted_with is not some(entries)
    or (state.elevations.row(id) is some(row) and every entry in entries {
      entry.id != id and is_counted(entry.id, state, viewer, row.employee, now)
    })
}

// Later needs name the actions of the employee's other requests, so they're for just those who
// could open all of them.
spec fn shows_needs_rightly(shown: ElevationView, state: State, viewer: Viewer, id: Str) -> Bool {
  state.elevations.row(id) is some(row)
    and (shown.needed_later is not none)
      == (row.employee == viewer.id or viewer.rank is :manager | :security | :admin)
}

pub fn show(state: State, people: Members, viewer: Viewer, id: Str, now: Moment) -> ElevationView {
  claim lists_rightly(result, state, viewer, id, now)
  claim shows_needs_rightly(result, state, viewer, id)

  var cache = ListCache {}
  show_cached(state, people, viewer, id, now, edit cache)
}

pub fn show_cached(
  state: State,
  people: Members,
  viewer: Viewer,
  id: Str,
  now: Moment,
  edit cache: ListCache,
) -> ElevationView {
  claim if (old cache).is_right_for(state, viewer, now) {
    cache.is_right_for(state, viewer, now) and lists_rightly(result, state, viewer, id, now)
  }

  claim shows_needs_rightly(result, state, viewer, id)

  shown = state.elevation(id).as_of(now)
  (listed, more) = if shown.status() is :pending {
    others_counted(state, viewer, id, shown.employee, now, edit cache)
  } else {
    (List<Text>(), 0)
  }

  ElevationView {
    id,
    employee: name_of(people, shown.employee),
    status: shown.status(),
    reason: shown.reason,
    refused: shown.refused,
    extra: shown.extra,
    uncovered: shown.uncovered,
    needed_later: if viewer.may_see_all_of(shown.employee) { shown.needed_later } else { none },
    roles: shown.leases.map(lease => show_lease(people, shown, lease)),
    requested_at: shown.requested_at,
    needs: if shown.status() is :pending {
      needs_of(state, id, shown, now, edit cache)
    } else {
      none
    },
    counted_with: if listed.is_empty() {
      none
    } else {
      listed.map(other => show_counted(state, other, now))
    },
    counted_more: if more == 0 { none } else { more },
    consents: show_consents(state, people, id),
    approval: shown.approval.map(approval => ApprovalView {
      approver: approval.tier,
      by: approval.by.map(by => name_of(people, by)),
      combined_risk: approval.combined_risk,
      at: approval.at,
      ends_at: approval.ends_at,
    }),
    ended: shown.ended.map(end => show_end(people, end)),
  }
}

fn needs_of(
  state: State,
  id: Str,
  pending: Elevation,
  now: Moment,
  edit cache: ListCache,
) -> Terms {
  concerned = consent.teams_of_cached(state, pending.versions(), edit cache.teams)
  lacking = consent.lacking(state, id, pending.employee, concerned)
  needed = cache.risks.get_or_insert_by(
    pending.employee,
    () => combined_risk.assess(state, pending.employee, pending.versions(), now),
  )

  terms(needed.while_pending(lacks_consent: not lacking.is_empty()), lacking)
}

fn others_counted(
  state: State,
  viewer: Viewer,
  id: Str,
  employee: Str,
  now: Moment,
  edit cache: ListCache,
) -> (List<Text>, Size) {
  claim if (old cache).is_right_for(state, viewer, now) {
    cache.is_right_for(state, viewer, now) and every other in result.0 {
      other != id and is_counted(other, state, viewer, employee, now)
    }
  }

  ranked = cache.counted.get_or_insert_by(
    employee,
    () => counted_with.ranked(state, viewer, employee, now, edit cache.teams),
  )

  counted_with.others_than(id, ranked)
}

fn show_counted(state: State, id: Str, now: Moment) -> CountedView {
  shown = state.elevation(id).as_of(now)
  CountedView {
    id,
    status: shown.status(),
    reason: shown.reason,
    roles: shown.leases.map(lease => CountedRole { name: lease.role, risk: lease.risk }),
  }
}

fn show_consents(state: State, people: Members, id: Str) -> List<ConsentView>? {
  given = state.consents.all().under(id).to_list()
  if given.is_empty() { return none }
  given.map((((_, team), one)) => ConsentView { team, by: name_of(people, one.by), at: one.at })
}

fn show_lease(people: Members, shown: Elevation, lease: Lease) -> LeaseView {
  LeaseView {
    name: lease.role,
    risk: lease.risk,
    last_used_at: lease.last_used_at,
    until: if lease.dropped is none {
      shown.approval.map(approval => lease.deadline(approval))
    } else {
      none
    },
    dropped: lease.dropped.map(end => show_end(people, end)),
  }
}

fn show_end(people: Members, end: End) -> EndView {
  EndView { at: end.at, why: end.why, by: end.by.map(by => name_of(people, by)) }
}

pub fn name_of(people: Members, id: Str) -> Text {
  (people.get(id) else panic("accounts are never removed")).name
}
