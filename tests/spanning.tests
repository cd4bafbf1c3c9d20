// Combined issues that span volumes, in the histories that the owner gave as examples.

import /holdings { expand, look_up_date, summarize }
import /src/history { History, Period }
import /src/issue { Issue }
import /src/problem { Problem }
import /src/samples { combined, number, period, running_on, year }
import ./helpers { ask }

// v.1-2 have 12 numbers each, which run on from no.1.
fn two_volumes_and(more_periods: [Period], special_issues: [Issue]) -> History {
  History { periods: [running_on(1, 2, 12, 1)] + more_periods, special_issues }
}

// Returns the statement for a shelf that has to have nothing missing.
fn complete(shelf: [Issue], history: History) -> Text {
  summary = summarize(shelf, history)
  expect summary.sentence == "The library has every issue that was published."
  summary.statement
}

test "a double issue that opens a volume with no period replaces the number before it" {
  double = combined(3, 24, 25)
  history = History { ..two_volumes_and([], [double]), still_coming_out: [3] }
  statement = complete(expand("v.1-v.2 no.23, v.3", history), history)
  expect statement == "v.1-2, v.3 no.24/25"
  expect expand("v.1-3", history).size == 24
  expect ask(statement, history, 2, 24) == :held(double)
}

test "so does one whose volume's period begins after it" {
  double = combined(3, 24, 25)
  history = two_volumes_and([running_on(3, 3, 11, 26)], [double])
  expect expand("v.1-3", history).size == 35
  expect ask("v.1-3", history, 2, 24) == :held(double)
}

test "a double issue that follows its volume's period replaces the next volume's first number" {
  history = History {
    periods: [running_on(1, 1, 12, 1), running_on(2, 2, 11, 13), running_on(3, 3, 12, 25)],
    special_issues: [combined(2, 24, 25)],
  }

  expect complete(expand("v.1-2, v.3 no.26-36", history), history) == "v.1-3"
  expect ask("v.1-3", history, 3, 25) == :held(combined(2, 24, 25))
  expect expand("v.3 no.25", history) fails Problem { reason: :not_published, .. }
}

test "where the numbering starts again, nothing is replaced" {
  expect expand("v.2", History { periods: [period(1, 2, 4)], special_issues: [combined(3, 4, 5)] })
    == [1, 2, 3, 4].map(n => number(2, n))

  periods: List<Period> = [each(period(1, 1, 1), running_on(1, 1, 1, 1)), running_on(2, 2, 2, 3)]
  expect expand("v.1-2", History { periods, special_issues: [combined(2, 1, 2)] }).size == 4
}

// v.3 was skipped, and v.4 runs on from no.25.
fn without_v3(special_issues: [Issue]) -> History {
  two_volumes_and([running_on(4, 4, 12, 25)], special_issues)
}

test "a double issue reaches past a volume that was skipped" {
  history = without_v3([combined(2, 24, 25)])
  expect complete(expand("v.1-2, v.4 no.26-36", history), history) == "v.1-4"
  expect ask("v.1-4", history, 4, 25) == :held(combined(2, 24, 25))
  expect ask("v.1-4", history, 3, 25) == :not_published
}

test "it does so from the later volume too" {
  history = without_v3([combined(4, 24, 25)])
  expect expand("v.1-4", history).size == 35
  expect ask("v.1-4", history, 2, 24) == :held(combined(4, 24, 25))
}

// Returns the volumes under which a lookup finds the issue.
fn spanned_by(issue: Issue, periods: List<Period>) -> List<Int> {
  history = History { periods: each(periods, periods.reversed()), special_issues: [issue] }
  [0, 1, 2, 3, 4, 5].filter(volume => ask("", history, volume, issue.first) == :missing(issue))
}

test spanned_by {
  // It has to carry the neighbor's nearest number, and one beyond it.
  combined(2, 3, 4), [running_on(1, 1, 4, 1)]                         => [2]
  combined(2, 5, 6), [running_on(1, 1, 4, 1)]                         => [2]
  combined(2, 5, 6), [running_on(3, 3, 4, 5)]                         => [2]
  combined(2, 3, 4), [running_on(3, 3, 4, 5)]                         => [2]

  // With no period of its own, it goes by the neighbor's period that has the number.
  combined(2, 4, 5), [running_on(1, 1, 4, 1), running_on(4, 4, 4, 5)] => [1, 2, 4]
  combined(2, 4, 5), [period(1, 1, 2), running_on(1, 1, 2, 3)]        => [1, 2]
  combined(2, 4, 5), [period(1, 1, 4), running_on(1, 1, 1, 0)]        => [2]
  combined(2, 0, 1), [running_on(3, 3, 4, 1)]                         => [2, 3]
  combined(2, 0, 1), [period(3, 3, 4)]                                => [2]

  // With one, it goes by where that begins or ends.
  combined(2, 4, 5), [period(1, 1, 4), running_on(2, 2, 4, 6)]        => [1, 2]
  combined(2, 4, 5), [running_on(1, 1, 4, 1), running_on(2, 2, 4, 4)] => [2]
  combined(2, 4, 5), [period(2, 2, 5), running_on(3, 3, 4, 5)]        => [2]

  // It goes on to further neighbors, but never past one that it doesn't span.
  combined(5, 2, 4), [period(1, 1, 2), running_on(3, 3, 1, 3)]        => [1, 3, 5]
  combined(0, 2, 4), [running_on(2, 2, 1, 3), running_on(4, 4, 2, 4)] => [0, 2, 4]
  combined(3, 4, 5), [running_on(1, 1, 4, 1), running_on(2, 2, 4, 1)] => [2, 3]
  combined(3, 4, 5), [running_on(1, 1, 4, 1), running_on(2, 2, 2, 1)] => [3]

  // No.1 reaches back only along with its own volume's first number.
  combined(2, 1, 2), [running_on(1, 1, 1, 1)]                         => [2]
  combined(2, 1, 2), [period(1, 1, 1), running_on(2, 2, 3, 2)]        => [1, 2]
}

test "a double issue that's given under both of its volumes is refused" {
  periods: List<Period> = each([], [running_on(3, 3, 12, 25)])
  history = two_volumes_and(periods, [combined(2, 24, 25), combined(3, 24, 25)])
  expect expand("v.1", history) fails Problem { reason: :bad_history, .. }
  expect ask("v.1", history, 1, 1) fails Problem { reason: :bad_history, .. }

  expect look_up_date("v.1", history, year(1997)) fails Problem { reason: :bad_history, .. }
  expect summarize([], history, each(false, true), each(false, true)) fails Problem {
    reason: :bad_history,
    message: "the history has both v.2 no.24/25 and v.3 no.24/25, which are one issue in two volumes",
  }
}

test "where the numbering starts again, two volumes may each have the same double issue" {
  special_issues: List<Issue> = [combined(2, 9, 10), combined(3, 9, 10)]
  expect expand("v.2-3", History { periods: [period(1, 3, 12)], special_issues }).size == 22
}
