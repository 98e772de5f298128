// The rules for the record of elevations, which `State.rules` applies to every change.
import server/saved_state { Tx }
import ./combined_risk
import ./elevation { Approval, Elevation, Lease }
import ./policy { Rank }
import ./state { State }

pub fn guard(before: State, after: State, edit tx: Tx) {
  (rows, old_rows) = (after.elevations, before.elevations)
  own_requests = rows.all_new_values(old_rows, row => row.employee, id => id == tx.user_id)
  tx.guard_rule("an employee asks only for themselves", own_requests)

  start_afresh = rows.all_changes(old_rows, (_, old_row, new_row) => {
    old_row is not none or new_row is not some(row) or is_fresh(row, tx.now)
  })

  tx.guard_rule("a new request is dated now, and hasn't been used or ended", start_afresh)

  no_meddling = all_edits(before, after, (earlier, later) => may_edit(tx, earlier, later))
  tx.guard_rule("an employee can't change another's request", no_meddling)

  record_stays = rows.all_changes(old_rows, (_, old_row, new_row) => match (old_row, new_row) {
    (some(earlier), some(later)) => only_moves_on(earlier, later)
    (some(_), none) => false
    (none, _) => true
  })

  tx.guard_rule("what was asked for, approved or ended stays so", record_stays)

  by_approvers = all_grants(before, after, (row, approval) => may_grant(tx, row, approval))
  tx.guard_rule("a grant is made by someone else, whose rank allows it", by_approvers)

  rightly_timed = all_grants(before, after, (_, approval) => is_rightly_timed(approval, tx.now))
  tx.guard_rule("a grant starts now, and has no more time than its approval allows", rightly_timed)

  approved_enough = all_grants(before, after, (row, approval) => {
    Int(approval.tier)
      >= Int(combined_risk.assess(after, row.employee, row.versions(), tx.now).tier)
  })

  tx.guard_rule("a grant has the approval that the combined risk needs", approved_enough)

  real_uses = all_edits(before, after, (earlier, later) => has_only_real_uses(tx, earlier, later))
  tx.guard_rule("only a gateway keeps a role, by a use while it's held", real_uses)

  true_endings = all_edits(before, after, (earlier, later) => ends_truly(earlier, later, tx.now))
  tx.guard_rule("an ending isn't dated before the roles were lost", true_endings)
}

// Tests each elevation that the change has edited, as it was before and after.
fn all_edits(before: State, after: State, rule: fn(Elevation, Elevation) -> Bool) -> Bool {
  after.elevations.all_changes(before.elevations, (_, old_row, new_row) => {
    old_row is not some(earlier) or new_row is not some(later) or rule(earlier, later)
  })
}

// Tests each elevation that the change has granted.
fn all_grants(before: State, after: State, rule: fn(Elevation, Approval) -> Bool) -> Bool {
  after.elevations.all_changes(before.elevations, (_, old_row, new_row) => {
    row = new_row else return true
    old_row?.approval is not none or row.approval is not some(approval) or rule(row, approval)
  })
}

fn is_fresh(row: Elevation, now: Moment) -> Bool {
  row.requested_at == now
    and row.ended is none
    and row.leases.all(lease => lease.last_used_at is none and lease.dropped is none)
}

// A job has an employee's rank, and all that it does is to save what has come due.
fn may_edit(tx: Tx, earlier: Elevation, later: Elevation) -> Bool {
  earlier.employee == tx.user_id or tx.role != Rank.employee.level or later == earlier.as_of(tx.now)
}

fn only_moves_on(earlier: Elevation, later: Elevation) -> Bool {
  if earlier.ended is not none { return later == earlier }
  if earlier.approval is not none and later.approval != earlier.approval { return false }
  if earlier.leases.size != later.leases.size { return false }

  (earlier.employee, earlier.requested_at) == (later.employee, later.requested_at)
    and earlier.reason == later.reason
    and earlier.refused == later.refused
    and earlier.extra == later.extra
    and earlier.uncovered == later.uncovered
    and every at in 0..earlier.leases.size { is_same_lease(earlier.leases[at], later.leases[at]) }
}

fn is_same_lease(earlier: Lease, later: Lease) -> Bool {
  if earlier.dropped is not none { return later == earlier }
  earlier.role == later.role and earlier.version == later.version and earlier.risk == later.risk
}

fn may_grant(tx: Tx, row: Elevation, approval: Approval) -> Bool {
  by = approval.by else return approval.tier is :automatic
  by == tx.user_id
    and by != row.employee
    and policy.may_approve(Rank.of_level(tx.role), approval.tier)
}

fn is_rightly_timed(approval: Approval, now: Moment) -> Bool {
  approval.at == now
    and approval.ends_at <= now + approval.tier.duration
    and approval.idle_limit <= approval.tier.idle_limit
}

fn has_only_real_uses(tx: Tx, earlier: Elevation, later: Elevation) -> Bool {
  every at in 0..min(earlier.leases.size, later.leases.size) {
    later.leases[at].last_used_at == earlier.leases[at].last_used_at
      or (tx.role == Rank.gateway.level
        and later.leases[at].last_used_at == tx.now
        and earlier.holds(earlier.leases[at], tx.now))
  }
}

// An elevation counts for a day from its ending, so an early date would let a request be split.
fn ends_truly(earlier: Elevation, later: Elevation, now: Moment) -> Bool {
  approval = earlier.approval else return true
  every at in 0..min(earlier.leases.size, later.leases.size) {
    lost_at = min(now, earlier.leases[at].dropped?.at else earlier.leases[at].deadline(approval))
    lost_at <= (later.leases[at].dropped?.at else now) and lost_at <= (later.ended?.at else now)
  }
}
