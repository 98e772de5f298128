// Who has to approve how much risk, and for how long it's then granted.
import json
import ./catalog { Ratings, risk_of, total_rating }

// `level` is what server/members saves as a member's role, so a rank has to keep its number.
pub table Rank | level: Int {
  employee     | 0
  gateway      | 1
  manager      | 2
  security     | 3
  admin        | 4
}

pub Rank is json.Json

pub fn Rank.of_level(level: Int) -> Rank {
  claim result.level == level

  Rank.all.first_where(rank => rank.level == level) else panic("every saved level is a rank's")
}

// The approval that a request needs. A role drops away once it has gone unused for `idle_limit`.
pub table Tier | duration: Duration | idle_limit: Duration {
  automatic    | 8h                 | 2h
  manager      | 4h                 | 1h
  security     | 1h                 | 20m
}

pub Tier is json.Json

pub fn tier_for(risk: Int) -> Tier {
  if risk <= 20 { :automatic } else if risk <= 100 { :manager } else { :security }
}

pub table may_approve(rank: Rank, tier: Tier) -> Bool {
  :security or :admin | _                      => true
  :manager            | :automatic or :manager => true
  _                   | _                      => false
}

pub data Assessment { risk: Int, tier: Tier, is_after_revocation: Bool = false }

// The same, but a person has to approve it however low its risk is.
pub fn Assessment.by_person(self) -> Assessment {
  Assessment { ..self, tier: if @tier is :automatic { :manager } else { @tier } }
}

// A request that waits, and lacks no consent, is decided by a person even if its risk has fallen.
// Until then, its last consent may still grant it automatically.
pub fn Assessment.while_pending(self, lacks_consent: Bool) -> Assessment {
  claim every risk: Int {
    if is_enough(@tier, risk) { is_enough(result.tier, risk) }
  }

  if lacks_consent { self } else { @by_person() }
}

// Weighs these actions together. The answer is enough for any job that can be done with them.
pub fn assess(ratings: Ratings, allowed: Set<Text>) -> Assessment {
  claim result.tier == tier_for(result.risk)
  claim every job: [Text] {
    if job.all_distinct(action => action) and every action in job { allowed.has(action) } {
      is_enough(result.tier, total_rating(ratings, job))
    }
  }

  risk = risk_of(ratings, allowed)
  prove every job: [Text] {
    if job.all_distinct(action => action) and every action in job { allowed.has(action) } {
      total_rating(ratings, job) <= risk
    }
  } by {
    part_is_no_riskier(ratings, job, allowed.keys())
  }

  Assessment { risk, tier: tier_for(risk) }
}

// The limits are written again here, so that a slip in `tier_for` can't hide.
pub spec fn is_enough(tier: Tier, risk: Int) -> Bool {
  match tier {
    :automatic => risk <= 20
    :manager => risk <= 100
    :security => true
  }
}

// So are the times, so that a slip in the table of tiers can't.
pub spec fn longest_grant(tier: Tier) -> Duration {
  match tier {
    :automatic => 8h
    :manager => 4h
    :security => 1h
  }
}

pub spec fn longest_idle(tier: Tier) -> Duration {
  match tier {
    :automatic => 2h
    :manager => 1h
    :security => 20m
  }
}

proof fn part_is_no_riskier(ratings: Ratings, part: [Text], whole: [Text]) {
  require part.all_distinct(action => action), every action in part { whole.has(action) }
  claim total_rating(ratings, part) <= total_rating(ratings, whole)

  if part.last() is some(last) and whole.find(last) is some(at) {
    part_is_no_riskier(ratings, part[..part.size - 1], whole.without(at))
  }
}

// Whoever may approve a risk may approve a smaller one, and only security staff approve over 100.
pub proof fn approvers_are_in_order(rank: Rank, lower: Int, higher: Int) {
  require lower <= higher, may_approve(rank, tier_for(higher))
  claim may_approve(rank, tier_for(lower))
  claim rank is :security | :admin or (rank is :manager and higher <= 100)
}
