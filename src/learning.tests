import ./elevation { Approval, End }
import ./samples { actions }

// Each job is an employee, what they were refused at first, and what they needed later. It ends as
// soon as it's asked for, and the next comes after `gap`.
fn suggested(jobs: [(Text, Text, Text)], refused: Str, gap: Duration = 0s) -> Text {
  var state = State {}
  for at, (employee, first, needs) in jobs {
    now = Moment.epoch() + gap * at
    row = Elevation {
      employee,
      reason: "a test",
      refused: actions(first),
      extra: [],
      uncovered: [],
      leases: [],
      requested_at: now,
      approval: Approval(none, :automatic, 1, now),
      ended: End { at: now, why: :released },
      needed_later: actions(needs),
    }

    learn(edit state, at.zero_pad(4), row)
    state.elevations.put(at.zero_pad(4), row)
  }

  found = suggest(state, actions(refused))
  found.map(one => "{one.after}>{one.action} {one.people}/{one.out_of}").join(", ")
}

fn by_people(count: Size, team: Str, first: Str, needs: Str) -> List<(Text, Text, Text)> {
  List.filled_by(count, i => ("{team}{i}", "{first}", "{needs}"))
}

test "an action is suggested if more than half needed it, and at least three people" {
  expect suggested(by_people(2, "p", "a", "b"), "a") == ""
  expect suggested(by_people(3, "p", "a", "b") + by_people(2, "q", "a", "c"), "a") == "a>b 3/5"
  expect suggested(by_people(3, "p", "a", "b") + by_people(3, "q", "a", "c"), "a") == ""
  expect suggested(by_people(3, "p", "a", "b"), "b") == ""
}

test "one person's many jobs are one vote" {
  expect suggested(List.filled_by(60, _ => ("eve", "a", "z")), "a") == ""
  expect suggested(by_people(3, "p", "a", "b") + List.filled_by(60, _ => ("eve", "a", "z")), "a")
    == "a>b 3/4"
}

test "neither an idle job nor one that began with both actions counts against a suggestion" {
  jobs = by_people(3, "p", "a", "b") + by_people(9, "q", "a", "")
  expect suggested(jobs + by_people(1, "r", "ab", "c") + by_people(2, "s", "ab", "d"), "a")
    == "a>b 3/3"
}

test "old habits are forgotten" {
  expect suggested(by_people(60, "p", "a", "b") + by_people(26, "q", "a", "c"), "a") == "a>c 26/50"
}

test "each action is suggested once, for its best reason, and never if it was asked for" {
  jobs = by_people(3, "p", "a", "bcd") + by_people(1, "q", "a", "z") + by_people(3, "r", "b", "d")
  expect suggested(jobs, "ab") == "b>d 3/3, a>c 3/4"
}

test "for a day, a job keeps its vote against a sequel that doesn't show all that it needed" {
  jobs = by_people(2, "p", "a", "bc") + by_people(1, "q", "a", "b")
  sequel = by_people(1, "q", "a", "c")
  expect suggested(jobs + sequel, "a", gap: 24h - 1ms) == "a>b 3/3"
  expect suggested(jobs + sequel, "a", gap: 24h) == "a>c 3/3"
  expect suggested(jobs + by_people(1, "q", "a", "cb"), "a") == "a>b 3/3, a>c 3/3"
}
