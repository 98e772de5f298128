// The kinds of account.

import json

// `level` is what server/members saves as a member's role, so a rank has to keep its number.
pub table Rank | level: Int {
  employee     | 0
  gateway      | 1
  manager      | 2
  security     | 3
  admin        | 4
}

pub Rank is json.Json

pub fn Rank.of_level(level: Int) -> Rank {
  claim result.level == level

  Rank.all.first_where(rank => rank.level == level) else panic("every saved level is a rank's")
}
