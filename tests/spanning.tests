// Combined issues that span volumes, in examples and then in generated magazines.

import /holdings { expand, look_up, look_up_date, summarize }
import /src/history { History }
import /src/issue { Issue }
import /src/lookup { Query }
import /src/periods { Period }
import /src/problem { Problem }
import /src/samples {
  combined, dated, dates_in, day, issues_in, month, number, numbered_on, period, running_on, skip,
  year,
}
import ./helpers { ask, joined }
import ./model/calendar { Timing, add_dates }
import ./model/comparing { compare_dates, compare_lookups, compare_summaries }
import ./model/magazines { Run, Runs, Telling, lay_out_loosely, lay_out_runs }

// v.1-2 have 12 numbers each, which run on from no.1.
fn two_volumes_and(more_periods: [Period], special_issues: [Issue]) -> History {
  History { periods: [running_on(1, 2, 12, 1)] + more_periods, special_issues }
}

// Returns the statement for a shelf that has to have nothing missing.
fn complete(shelf: [Issue], history: History) -> Text {
  summary = summarize(shelf, history)
  expect summary.sentence == "The library has every issue that was published."
  summary.statement
}

test "a combined issue replaces its numbers in each volume that it spans" {
  expect issues_in(History {
    periods: [running_on(1, 5, 1, 1)],
    special_issues: [combined(3, 2, 4)],
  }) == "v.1 no.1, v.3 no.2/4, v.5 no.5"

  // The numbering begins to run on at v.2, and the history may already skip the other number.
  expect issues_in(History {
    periods: [period(1, 1, 2), running_on(2, 2, 2, 3)],
    special_issues: [combined(1, 2, 3)],
    unpublished: each([], [skip(2, 3, 3)]),
  }) == "v.1 no.1, v.1 no.2/3, v.2 no.4"
}

test "a special issue that doesn't span two volumes takes nothing from the other" {
  // The numbering starts again, in a volume that may change its frequency after no.2.
  steady: List<Period> = [period(1, 1, 2), period(2, 2, 3)]
  changing: List<Period> = [period(1, 1, 2), period(2, 2, 2), running_on(2, 2, 1, 3)]
  periods = each(steady, changing)
  expect issues_in(History { periods, special_issues: [combined(1, 2, 3)] })
    == "v.1 no.1, v.1 no.2/3, v.2 no.1, v.2 no.2, v.2 no.3"

  // A number that was used twice, and a supplement.
  expect issues_in(History {
    periods: [running_on(1, 2, 1, 1)],
    special_issues: [number(1, 2), Issue { ..combined(1, 1, 2), series: :supplement }],
  }) == "v.1 no.1, v.1 no.2, v.1 suppl.1/2, v.2 no.2"
}

test "a double issue across the end of a volume leaves neither number missing" {
  double = combined(each(1, 2), 4, 5)
  periods = [running_on(1, 2, 4, 1)]
  shelf = [1, 2, 3].map(n => number(1, n)) + [double] + [6, 7, 8].map(n => number(2, n))
  summary = summarize(shelf, History { periods, special_issues: [double] })
  expect summary.sentence == "The library has every issue that was published."
  expect summary.statement == "v.1-2"
}

test "a double issue that opens a volume with no period replaces the number before it" {
  double = combined(3, 24, 25)
  history = History { ..two_volumes_and([], [double]), still_coming_out: [3] }
  statement = complete(expand("v.1-v.2 no.23, v.3", history), history)
  expect statement == "v.1-2, v.3 no.24/25"
  expect expand("v.1-3", history).size == 24
  expect ask(statement, history, 2, 24) == :held(double)
}

test "so does one whose volume's period begins after it" {
  double = combined(3, 24, 25)
  history = two_volumes_and([running_on(3, 3, 11, 26)], [double])
  expect expand("v.1-3", history).size == 35
  expect ask("v.1-3", history, 2, 24) == :held(double)
}

test "a double issue that follows its volume's period replaces the next volume's first number" {
  history = History {
    periods: [running_on(1, 1, 12, 1), running_on(2, 2, 11, 13), running_on(3, 3, 12, 25)],
    special_issues: [combined(2, 24, 25)],
  }

  expect complete(expand("v.1-2, v.3 no.26-36", history), history) == "v.1-3"
  expect ask("v.1-3", history, 3, 25) == :held(combined(2, 24, 25))
  expect expand("v.3 no.25", history) fails Problem { reason: :not_published, .. }
}

test "where the numbering starts again, nothing is replaced" {
  expect expand("v.2", History { periods: [period(1, 2, 4)], special_issues: [combined(3, 4, 5)] })
    == [1, 2, 3, 4].map(n => number(2, n))

  periods: List<Period> = [each(period(1, 1, 1), running_on(1, 1, 1, 1)), running_on(2, 2, 2, 3)]
  expect expand("v.1-2", History { periods, special_issues: [combined(2, 1, 2)] }).size == 4
}

// v.3 was skipped, and v.4 runs on from no.25.
fn without_v3(special_issues: [Issue]) -> History {
  two_volumes_and([running_on(4, 4, 12, 25)], special_issues)
}

test "a double issue reaches past a volume that was skipped" {
  history = without_v3([combined(2, 24, 25)])
  expect complete(expand("v.1-2, v.4 no.26-36", history), history) == "v.1-4"
  expect ask("v.1-4", history, 4, 25) == :held(combined(2, 24, 25))
  expect ask("v.1-4", history, 3, 25) == :not_published
}

test "it does so from the later volume too" {
  history = without_v3([combined(4, 24, 25)])
  expect expand("v.1-4", history).size == 35
  expect ask("v.1-4", history, 2, 24) == :held(combined(4, 24, 25))
}

// Returns the volumes under which a lookup finds the issue.
fn spanned_by(issue: Issue, periods: List<Period>) -> List<Int> {
  history = History { periods: each(periods, periods.reversed()), special_issues: [issue] }
  [0, 1, 2, 3, 4, 5].filter(volume => ask("", history, volume, issue.first) == :missing(issue))
}

test spanned_by {
  // It has to carry the neighbor's nearest number, and one beyond it.
  combined(2, 3, 4), [running_on(1, 1, 4, 1)]                         => [2]
  combined(2, 5, 6), [running_on(1, 1, 4, 1)]                         => [2]
  combined(2, 5, 6), [running_on(3, 3, 4, 5)]                         => [2]
  combined(2, 3, 4), [running_on(3, 3, 4, 5)]                         => [2]

  // With no period of its own, it goes by the neighbor's period that has the number.
  combined(2, 4, 5), [running_on(1, 1, 4, 1), running_on(4, 4, 4, 5)] => [1, 2, 4]
  combined(2, 4, 5), [period(1, 1, 2), running_on(1, 1, 2, 3)]        => [1, 2]
  combined(2, 4, 5), [period(1, 1, 4), running_on(1, 1, 1, 0)]        => [2]
  combined(2, 0, 1), [running_on(3, 3, 4, 1)]                         => [2, 3]
  combined(2, 0, 1), [period(3, 3, 4)]                                => [2]

  // With one, it goes by where that begins or ends.
  combined(2, 4, 5), [period(1, 1, 4), running_on(2, 2, 4, 6)]        => [1, 2]
  combined(2, 4, 5), [running_on(1, 1, 4, 1), running_on(2, 2, 4, 4)] => [2]
  combined(2, 4, 5), [period(2, 2, 5), running_on(3, 3, 4, 5)]        => [2]

  // It goes on to further neighbors, but never past one that it doesn't span.
  combined(5, 2, 4), [period(1, 1, 2), running_on(3, 3, 1, 3)]        => [1, 3, 5]
  combined(0, 2, 4), [running_on(2, 2, 1, 3), running_on(4, 4, 2, 4)] => [0, 2, 4]
  combined(3, 4, 5), [running_on(1, 1, 4, 1), running_on(2, 2, 4, 1)] => [2, 3]
  combined(3, 4, 5), [running_on(1, 1, 4, 1), running_on(2, 2, 2, 1)] => [3]

  // No.1 reaches back only along with its own volume's first number.
  combined(2, 1, 2), [running_on(1, 1, 1, 1)]                         => [2]
  combined(2, 1, 2), [period(1, 1, 1), running_on(2, 2, 3, 2)]        => [1, 2]
}

fn with_double() -> History {
  History { ..numbered_on(), special_issues: [combined(2, 24, 25)] }
}

test "a double issue is found by either number, under either volume" {
  query = Query { volume: each(2, 3), number: each(24, 25) }
  expect look_up("v.1-2", with_double(), query) == :held(combined(2, 24, 25))
  expect look_up("v.3", with_double(), query) == :missing(combined(2, 24, 25))
}

test "a double issue isn't found under another volume, or as a supplement" {
  expect ask("v.1-3", with_double(), each(1, 4), 25) == :not_published
  expect ask("v.1-3", with_double(), 3, 25, :supplement) == :not_published
}

test "a statement or a shelf list has to name a double issue under its own volume" {
  expect expand("v.3 no.25-36", with_double()) fails Problem { reason: :not_published, .. }
  expect summarize([combined(3, 24, 25)], with_double()) fails Problem {
    reason: :not_published,
    ..,
  }
}

test "a volume is all missing even if the other volume's double issue is held" {
  expect summarize(expand("v.1-2", with_double()), with_double()).sentence
    == "The library is missing all of volume 3."
  expect ask("v.1-2", with_double(), 3, 25) == :held(combined(2, 24, 25))
}

test "a volume whose only number is in another's double issue counts as never published" {
  history = History { periods: [running_on(1, 6, 1, 1)], special_issues: [combined(5, 5, 6)] }
  expect expand("v.1-6", history) fails Problem { reason: :not_published, .. }
  expect ask("v.1-5", history, 6, 6) == :held(combined(5, 5, 6))
}

test "a double issue under the wrong volume is taken as it's given" {
  history = two_volumes_and([], [combined(1, 15, 16)])
  expect summarize(expand("v.1, v.2 no.13-14, 17-24", history), history).sentence
    == "The library is missing numbers 15 and 16 of volume 2."
}

test "what the history says of the volume that's asked for comes first" {
  skipping = History { ..with_double(), unpublished: [skip(3, 25, 25)] }
  expect ask("v.1-3", skipping, 3, 25) == :not_published
  expect ask("v.1-3", skipping, 2, 25) == :held(combined(2, 24, 25))
  expect ask("v.1-3", skipping, 3, 24) == :held(combined(2, 24, 25))

  reusing = History { ..numbered_on(), special_issues: [combined(2, 24, 25), number(3, 25)] }
  expect ask("v.1-2", reusing, 3, 25) == :missing(number(3, 25))
}

test "of two issues that span a volume with one number, the first on the shelf is found" {
  doubles: List<Issue> = [combined(1, 1, 2), combined(3, 2, 3)]
  history = History {
    periods: [running_on(1, 3, 1, 1)],
    special_issues: each(doubles, doubles.reversed()),
  }

  expect ask("v.3", history, 2, 2) == :missing(combined(1, 1, 2))
}

test "a double issue across the end of a volume joins when it's held, and only then" {
  history = History { periods: [running_on(1, 2, 12, 1)], special_issues: [combined(1, 12, 13)] }

  expect joined("v.1 no.12/13, v.2 no.14-15", history) == "v.1 no.12/13-v.2 no.15"
  expect joined("v.1 no.11, v.2", history) == "v.1 no.11, v.2"
}

fn double_between(earlier: Period, later: Period) -> Text {
  history = History {
    periods: [earlier, later],
    special_issues: [combined(1, 1, 2)],
    unpublished: each([], [skip(2, 2, 2)]),
  }

  dates_in(history).join(", ")
}

test "an issue across two periods runs from the earliest date to the latest, in either unit" {
  (v1, v2) = (running_on(1, 1, 1, 1), running_on(2, 2, 1, 2))
  december = dated(v1, month(1997, 12), [1])
  expect double_between(december, dated(v2, day(1998, 1, 5), [7])) == "1997:Dec./1998:Jan.5"
  expect double_between(december, dated(v2, month(1997, 2), [1])) == "1997:Feb./Dec."
  expect double_between(december, v2) == "1997:Dec."
  expect double_between(v1, dated(v2, month(1998, 1), [1])) == "1998:Jan."
  expect double_between(v1, v2) == "undated"
}

test "a double issue that's given under both of its volumes is refused" {
  periods: List<Period> = each([], [running_on(3, 3, 12, 25)])
  history = two_volumes_and(periods, [combined(2, 24, 25), combined(3, 24, 25)])
  expect expand("v.1", history) fails Problem { reason: :bad_history, .. }
  expect ask("v.1", history, 1, 1) fails Problem { reason: :bad_history, .. }

  expect look_up_date("v.1", history, year(1997)) fails Problem { reason: :bad_history, .. }
  expect summarize([], history, each(false, true), each(false, true)) fails Problem {
    reason: :bad_history,
    message: "the history has both v.2 no.24/25 and v.3 no.24/25, which are one issue in two volumes",
  }
}

test "an issue that's given twice is reported after a bad skip, and before a bad listed volume" {
  history = History {
    ..numbered_on(),
    special_issues: [combined(2, 24, 25), combined(3, 24, 25)],
    still_coming_out: [9],
  }

  expect expand("", history) fails Problem {
    reason: :bad_history,
    message: "the history has both v.2 no.24/25 and v.3 no.24/25, which are one issue in two volumes",
  }

  expect expand("", History { ..history, unpublished: [skip(1, 13, 13)] }) fails Problem {
    reason: :bad_history,
    message: "the history skips v.1 no.13-13, but its periods don't give that volume all of those numbers",
  }
}

test "where the numbering starts again, two volumes may each have the same double issue" {
  special_issues: List<Issue> = [combined(2, 9, 10), combined(3, 9, 10)]
  expect expand("v.2-3", History { periods: [period(1, 3, 12)], special_issues }).size == 22
}

test "each number that runs on is in one issue, wherever the volumes end" (runs: Runs) {
  compare_summaries(lay_out_runs(runs))
}

test "an issue is found under each volume that it spans, and no other" (runs: Runs) {
  compare_lookups(lay_out_runs(runs), runs.sum(run => run.sizes.size))
}

test "skipped volumes and short periods change neither what's missing nor what's found" (
  run: Run,
  tellings: List<Telling>,
) {
  model = lay_out_loosely(run, tellings)
  compare_summaries(model)
  compare_lookups(model, 2 * run.sizes.size)
}

test "an issue can't be given again in any volume that it spans" (
  run: Run,
  tellings: List<Telling>,
) {
  model = lay_out_loosely(run, tellings)
  for entry in model.entries {
    for volume in entry.spanned.filter(volume => volume != entry.issue.volume) {
      again = Issue { ..entry.issue, volume }
      both =
        [entry.issue, again].sorted_by(issue => issue.volume).map(issue => "{issue}").join(" and ")
      special_issues = model.history.special_issues + [again]
      expect expand("", History { ..model.history, special_issues }) fails Problem {
        reason: :bad_history,
        message: "the history has both {both}, which are one issue in two volumes",
      }
    }
  }
}

test "an issue is dated by its numbers, wherever the volumes end" (
  runs: Runs,
  timings: List<Timing?>,
) {
  compare_dates(add_dates(lay_out_runs(runs), timings))
}

test "an issue is dated by its numbers, where volumes were skipped or periods are short" (
  run: Run,
  tellings: List<Telling>,
  timings: List<Timing?>,
) {
  compare_dates(add_dates(lay_out_loosely(run, tellings), timings))
}
