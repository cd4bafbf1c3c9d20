import ./date { Date }
import ./samples {
  combined, dated, day, issues_in, month, number, period, running_on, skip, span, supplement, year,
}

fn complaint(periods: [Period], special_issues: [Issue], unpublished: [Numbers]) -> Text {
  complaint_about(History { periods, special_issues, unpublished })
}

fn complaint_about(history: History) -> Text {
  _ = history.issues() catch problem {
    expect problem.reason == :bad_history
    return problem.message.trim_prefix("the history ")
  }

  "accepted"
}

test "a malformed history is refused" {
  expect complaint([period(3, 2, 4)], [], []) == "has a period v.3-2 that is negative or backwards"
  expect complaint([period(-1, 2, 4)], [], [])
    == "has a period v.-1-2 that is negative or backwards"
  expect complaint([period(1, 2, 0)], [], [])
    == "has a period v.1-2 that needs at least one number per volume"
  expect complaint([running_on(1, 2, 4, -1)], [], [])
    == "has a period v.1-2 that begins at a negative number"
  expect complaint([running_on(1, 2, 4, Int.max_value() - 6)], [], [])
    == "has a period v.1-2 that has numbers that are too large"
  expect complaint([period(0, Int.max_value(), 1)], [], [])
    == "has a period v.0-9223372036854775807 that is too long"
  expect complaint([], [combined(1, 5, 4)], []) == "has v.1 no.5/4, which is negative or backwards"
  expect complaint([], [], [skip(1, 5, 0)]) == "skips v.1 no.5-0, which is negative or backwards"
}

test "a negative volume or number is refused, wherever it is" {
  expect complaint([], [], [skip(-1, 1, 1)]) == "skips v.-1 no.1-1, which is negative or backwards"
  expect complaint([], [], [skip(1, -1, 1)]) == "skips v.1 no.-1-1, which is negative or backwards"
  expect complaint([], [number(-1, 1)], []) == "has v.-1 no.1, which is negative or backwards"
  expect complaint([], [supplement(1, -1)], [])
    == "has v.1 suppl.-1, which is negative or backwards"
}

test "unpublished numbers can't run past the volume, or be in one that has no period" {
  skipped = each(skip(2, 2, Int.max_value()), skip(7, 1, 1), skip(1, 0, 1))
  expect complaint([period(1, 2, 4)], [], [skipped])
    == "skips {skipped}, but its periods don't give that volume all of those numbers"
}

test "two periods can share a volume, if they share no number that came out" {
  periods = [period(1, 1, 2), running_on(1, 1, 2, 2)]
  expect issues_in(History { periods, unpublished: [skip(1, 2, 2)] }) == "v.1 no.1, v.1 no.3"
  expect complaint(periods, [], []) == "has both v.1 no.2 and v.1 no.2, which share a number"
}

test "a history that contradicts itself is refused" {
  expect complaint([period(1, 3, 4), period(3, 5, 12)], [], [])
    == "has both v.3 no.1 and v.3 no.1, which share a number"
  expect complaint([], [combined(1, 2, 3), combined(1, 1, 2)], [])
    == "has both v.1 no.1/2 and v.1 no.2/3, which share a number"
  expect complaint([], [combined(1, 2, 3)], [skip(1, 3, 4)])
    == "has v.1 no.2/3, but also lists a number of it as unpublished"
}

type Small = Int where 0 <= it <= 3

// The periods may share volumes, overlap, leave holes, and come in any order. Every number of
// theirs is skipped, so that only the last skip can be at fault.
test "a skip is accepted exactly when the periods have each of its numbers" (
  plans: List<(Small, Small, Small, Small)>,
) {
  var history = History { periods: [] }, given = Set<(Int, Int)>()
  for (first_volume, more_volumes, more_numbers, start) in plans.first_items(5) {
    history.periods.push(
      running_on(first_volume, first_volume + more_volumes, more_numbers + 1, start)
    )
    var next: Int = start
    for volume in first_volume..=first_volume + more_volumes {
      for _ in 0..=more_numbers {
        given.add((volume, next))
        history.unpublished.push(skip(volume, next, next))
        next += 1
      }
    }
  }

  for volume in 0..=4 {
    for first in 0..=8 {
      var are_all_given = true
      for last in first..=8 {
        are_all_given = are_all_given and given.has((volume, last))
        answer = complaint(history.periods, [], history.unpublished + [skip(volume, first, last)])
        if are_all_given {
          expect answer == "accepted"
        } else {
          expect answer.starts_with("skips v.{volume} no.{first}-{last}, but")
        }
      }
    }
  }
}

// Says what's wrong with a volume of two numbers that's dated like this.
fn schedule_fault(first: Date, steps: List<Int>) -> Text {
  complaint([dated(period(1, 1, 2), first, steps)], [], []).trim_prefix("has a period v.1-1 that ")
}

test schedule_fault {
  month(1997, 1), []                      => "has a date, but no steps"
  month(1997, 1), [1, 0]                  => "has a step under 1"
  day(1997, 1, 1), [7, 7, -7]             => "has a step under 1"
  day(1900, 2, 29), [7]                   => "begins on an impossible date, year 1900 month 2 day 29"
  month(999, 12), [1]                     => "begins on an impossible date, year 999 month 12"
  year(1997), [1]                         => "begins in 1997, with no month"
  month(9999, 12), [1]                    => "runs past the year 9999"
  month(9999, 11), [1, 2]                 => "runs past the year 9999"
  day(9999, 12, 25), [7]                  => "runs past the year 9999"
  month(1997, 1), [Int.max_value()]       => "runs past the year 9999"
  day(2000, 2, 22), [7]                   => "accepted"
  month(1000, 1), [1]                     => "accepted"
  month(9999, 11), [1, 1, 500]            => "accepted"
  day(9999, 12, 24), [7, Int.max_value()] => "accepted"
}

test "a period's steps run on across its volumes, and its skipped numbers take theirs" {
  expect complaint([dated(period(1, 3, 2), month(9999, 1), [1, 1, 1, 7])], [], []) == "accepted"
  expect complaint([dated(period(1, 3, 2), month(9999, 2), [1, 1, 1, 7])], [], [skip(3, 2, 2)])
    == "has a period v.1-3 that runs past the year 9999"
}

test "a dated period that's far too long is refused, and doesn't fill the memory" {
  top = Int.max_value()
  expect complaint([dated(period(1, top, each(12, top)), month(1997, 1), [1])], [], [])
    == "has a period v.1-{top} that runs past the year 9999"
}

fn special_date_fault(special_dates: [DatedIssue]) -> Text {
  special_issues: List<Issue> = [combined(1, 1, 2)]
  complaint_about(History { periods: [period(1, 1, 4)], special_issues, special_dates })
}

fn double_dated(first: Date, last: Date) -> Text {
  special_date_fault([DatedIssue { issue: combined(1, 1, 2), date: span(first, last) }])
    .trim_prefix("dates v.1 no.1/2 as ")
}

test double_dated {
  month(1997, 2), month(1997, 2)    => "accepted"
  day(1997, 2, 3), day(1997, 2, 10) => "accepted"
  day(1997, 2, 3), month(1997, 3)   => "accepted"
  day(1997, 2, 10), day(1997, 2, 3) => "1997:Feb.10/3, which is impossible or backwards"
  month(1997, 2), day(1997, 2, 29)  => "1997:Feb./year 1997 month 2 day 29, which is impossible or backwards"
  year(1997), month(1997, 2)        => "1997/1997:Feb., which needs a month"
  month(1997, 2), year(1997)        => "1997:Feb./1997, which needs a month"
}

test "only a special issue has a date of its own, and it has just one" {
  given = DatedIssue { issue: combined(1, 1, 2), date: month(1997, 2).span() }
  expect special_date_fault([given, given]) == "accepted"
  expect special_date_fault([given, DatedIssue { ..given, date: month(1997, 3).span() }])
    == "dates v.1 no.1/2 as 1997:Feb., and also 1997:Mar."

  issue = each(number(1, 1), number(1, 3), supplement(1, 1))
  expect special_date_fault([DatedIssue { ..given, issue }])
    == "dates {issue} as 1997:Feb., but has no such special issue"
}
