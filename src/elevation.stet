// One request for temporary roles, from when it's made until it ends.
import json { Json }
import server/store
import ./headroom { weight_of }
import ./policy { Tier }

const approval_wait = 24h  // A request lapses if nobody has decided it by then.

// An elevation still counts toward later requests for this long after it ends.
const cooling_off = 24h

// Nothing of an employee's is automatic for this long after a revocation.
const after_revocation_period = 24h

pub type Ending =
  | denied
  | withdrawn
  | lapsed
  | released
  | revoked
  | expired
  | unused
  | role_changed
  | disabled
  | made_gateway
  | team_changed

pub Ending is Json

// `by` is who ended it, if a person did.
pub data End { at: Moment, why: Ending, by: Text? = none }

// One role of an elevation, with the risk that it had when it was asked for.
pub data Lease {
  role: Text,
  version: Text,
  risk: Int,
  last_used_at: Moment? = none,
  dropped: End? = none,
}

// `by` is none if no person had to approve. The times are saved, so a new policy can't extend them.
pub data Approval {
  by: Text?,
  tier: Tier,
  combined_risk: Int,
  at: Moment,
  ends_at: Moment,
  idle_limit: Duration,
}

pub fn Approval.new(take by: Text?, tier: Tier, combined_risk: Int, now: Moment) -> Approval {
  Approval {
    by,
    tier,
    combined_risk,
    at: now,
    ends_at: now + tier.duration,
    idle_limit: tier.idle_limit,
  }
}

// `extra` is what was asked for up front, though it hadn't been refused yet. `needed_later` is what
// the employee went on to need while it was active, apart from what's in `refused`.
pub data Elevation {
  employee: Text,
  reason: Text,
  refused: List<Text>,
  extra: List<Text>,
  uncovered: List<Text>,
  leases: List<Lease>,
  requested_at: Moment,
  approval: Approval? = none,
  ended: End? = none,
  needed_later: List<Text> = [],
}

pub Elevation is store.Row { needed_later as "later" }  // That's its name in the saved data.

pub type Status = pending | active | ended
pub Status is Json

pub fn Elevation.status(self) -> Status {
  if @ended is not none { :ended } else if @approval is none { :pending } else { :active }
}

pub fn Elevation.versions(self) -> List<Text> { @leases.map(lease => lease.version) }

// When the role drops away, unless it's used before then.
pub fn Lease.deadline(self, approval: Approval) -> Moment {
  min(approval.ends_at, (@last_used_at else approval.at) + approval.idle_limit)
}

// This goes by the time, so a role is refused from its deadline on, even before that's been saved.
pub fn Elevation.holds(self, lease: Lease, now: Moment) -> Bool {
  approval = @approval else return false
  @ended is none and lease.dropped is none and now < lease.deadline(approval)
}

// Whether all that has happened, apart from noting needs, is that some held roles have been used.
pub spec fn is_only_used(earlier: Elevation, later: Elevation, now: Moment) -> Bool {
  if earlier.ended is not none { return later == earlier }
  later == Elevation { ..earlier, leases: later.leases, needed_later: later.needed_later }
    and later.leases.size == earlier.leases.size
    and every at in 0..earlier.leases.size {
      later.leases[at] == earlier.leases[at]
        or (earlier.holds(earlier.leases[at], now)
          and later.leases[at] == Lease { ..earlier.leases[at], last_used_at: now })
    }
}

// Records a use of this role, if it's held, and returns its new deadline.
pub fn Elevation.use_role(edit self, version: Str, now: Moment) -> Moment? {
  claim is_only_used(old self, self, now)
  claim every at in 0..@leases.size {
    @leases[at] == (old @leases)[at] or @leases[at].version == version
  }

  claim if result is some(until) {
    @approval is some(approval)
      and until == min(approval.ends_at, now + approval.idle_limit)
      and any lease in old @leases { lease.version == version and (old self).holds(lease, now) }
  }

  approval = try @approval
  at = try @leases.find_where(lease => lease.version == version and @holds(lease, now))
  @leases[at].last_used_at = now
  @leases[at].deadline(approval)
}

const max_needs = 500

// Records a need, if it's news and its weight fits in `room`. Returns whether it did.
pub fn Elevation.note_need(edit self, action: Str, edit room: Int) -> Bool {
  if @refused.has(action) or @needed_later.has(action) or @needed_later.size >= max_needs {
    return false
  }

  if weight_of(action) > room { return false }
  room -= weight_of(action)
  @needed_later.push(action)
  true
}

// When the elevation next changes by itself.
pub fn Elevation.due(self) -> Moment? {
  if @ended is not none { return none }
  approval = @approval else return @requested_at + approval_wait
  @leases.filter(lease => lease.dropped is none).map(lease => lease.deadline(approval)).min()
}

// Until when its roles are added to the employee's other requests. It's none if they were never
// granted and no longer can be.
pub fn Elevation.counts_until(self) -> Moment? {
  match (@approval, @ended) {
    (none, none) => @requested_at + approval_wait
    (none, some(_)) => none
    (some(approval), none) => approval.ends_at + cooling_off
    (some(_), some(end)) => end.at + cooling_off
  }
}

// Until when a person has to approve all of the employee's requests, if this one was revoked.
pub fn Elevation.after_revocation_until(self) -> Moment? {
  if @ended is some(end) and end.why is :revoked { end.at + after_revocation_period } else { none }
}

// Whether all that has happened, apart from noting needs, is that some roles or the whole elevation
// have ended, and none of that is dated before the role was lost.
pub spec fn only_winds_down(earlier: Elevation, later: Elevation, now: Moment) -> Bool {
  if earlier.ended is not none { return later == earlier }
  later == Elevation {
    ..earlier,
    leases: later.leases,
    ended: later.ended,
    needed_later: later.needed_later,
  }
    and (later.ended is none or every lease in later.leases { lease.dropped is not none })
    and later.leases.size == earlier.leases.size
    and every at in 0..earlier.leases.size {
      only_drops(earlier.leases[at], later.leases[at])
        and (earlier.approval is not some(approval)
          or (earlier.leases[at].held_until(approval, now)
              <= (later.leases[at].dropped?.at else now)
            and earlier.leases[at].held_until(approval, now) <= (later.ended?.at else now)))
    }
}

spec fn only_drops(earlier: Lease, later: Lease) -> Bool {
  later == Lease { ..earlier, dropped: earlier.dropped else later.dropped }
}

spec fn Lease.held_until(self, approval: Approval, now: Moment) -> Moment {
  min(now, @dropped?.at else @deadline(approval))
}

// Applies whatever has come due, at the time that it was due.
pub fn Elevation.catch_up(edit self, now: Moment) {
  claim only_winds_down(old self, self, now)

  // Nothing ends before its time.
  claim if @approval is none and now < @requested_at + 24h { self == old self }
  claim every at, lease in old @leases {
    if (old self).holds(lease, now) { @holds(@leases[at], now) }
  }

  due = @due() else return
  if now < due { return }
  approval = @approval else return @end(End { at: due, why: :lapsed })
  for edit lease in @leases {
    at = lease.deadline(approval)
    if lease.dropped is none and at <= now {
      lease.dropped = End { at, why: if at == approval.ends_at { :expired } else { :unused } }
    }
  }

  @end_if_no_role_is_left()
}

pub fn Elevation.as_of(take self, now: Moment) -> Elevation {
  claim only_winds_down(old self, result, now)

  @catch_up(now)
  self
}

// Whether it neither holds this role nor waits for it.
pub spec fn Elevation.is_without(self, version: Str) -> Bool {
  @ended is not none
    or every lease in @leases { lease.version != version or lease.dropped is not none }
}

// A request that's still waiting ends altogether, since it no longer covers what it says.
pub fn Elevation.drop_roles(edit self, versions: [Text], end: End) {
  claim if (old @ended) is none { only_winds_down(old self, self, end.at) }
  claim if (old @leases).all(lease => lease.dropped is not none) { self == old self }
  claim every version in versions { @is_without(version) }

  if not @leases.any(lease => versions.has(lease.version) and lease.dropped is none) { return }
  if @approval is none { return @end(end) }
  for edit lease in @leases {
    if versions.has(lease.version) and lease.dropped is none { lease.dropped = end }
  }

  if @leases.all(lease => lease.dropped is not none) { @ended = end }
}

fn Elevation.end_if_no_role_is_left(edit self) {
  claim self == Elevation { ..old self, ended: @ended }
  claim @ended == old @ended or every lease in @leases {
    lease.dropped is some(drop) and @ended is some(end) and drop.at <= end.at
  }

  if @leases.all(lease => lease.dropped is not none) {
    @ended = @leases.filter_map(lease => lease.dropped).max_by(end => end.at)
  }
}

pub fn Elevation.end(edit self, end: End) {
  require @ended is none
  claim self == Elevation { ..old self, leases: @leases, ended: end }
  claim @leases.size == (old @leases).size
  claim every at in 0..@leases.size {
    @leases[at] == Lease { ..(old @leases)[at], dropped: (old @leases)[at].dropped else end }
  }

  for edit lease in @leases {
    if lease.dropped is none { lease.dropped = end }
  }

  @ended = end
}
