// Limits how fast one account starts sessions. The library remembers each for some minutes, even
// after it has ended, in the memory that's kept spare for taking access away.
//
// server/rate can't be called in a change, which is the only place where the password is known to
// be right and the session hasn't yet begun. So the counts are a table of the State's.
import error
import server/store

const max_per_period = 1_000
const period = 10m

// These are counted apart, so that whoever misuses a password can't stop it from being changed.
pub type Entrance = login | new_password

pub data Tally { since: Moment, count: Int }

// By the account's id and the entrance's name.
pub type Tallies = store.Table<(Text, Text), Tally, store.Unsaved>

// Counts a new session, or fails with 429. A period also ends if the clock is set back past its
// start.
pub fn count_new(edit tallies: Tallies, account: Str, entrance: Entrance, now: Moment) {
  var tally = Tally { since: now, count: 0 }
  if tallies.get((account, entrance.name)) is some(last)
      and last.since <= now < last.since + period {
    tally = last
  }

  if tally.count >= max_per_period {
    refusal = error.new(429, "this account has started too many sessions", code: "too_many")
    fail error.with_retry_after(refusal, tally.since + period - now)
  }

  tallies.put((account, entrance.name), Tally { ..tally, count: tally.count + 1 })
}
