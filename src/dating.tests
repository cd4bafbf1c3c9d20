import ./samples {
  combined, dated, dates_in, day, month, number, period, running_on, skip, supplement,
}

test "a number in months has all of its step, and the steps repeat across volumes" {
  expect dates_in(History { periods: [dated(period(1, 2, 2), month(1999, 10), [1, 3, 2])] })
    == ["1999:Oct.", "1999:Nov./2000:Jan.", "2000:Feb./Mar.", "2000:Apr."]
}

test "a number in days has the first day of its step" {
  expect dates_in(History { periods: [dated(period(1, 1, 2), day(2000, 2, 22), [7])] })
    == ["2000:Feb.22", "2000:Feb.29"]
  expect dates_in(History { periods: [dated(running_on(1, 3, 1, 50), day(1900, 2, 22), [7, 1])] })
    == ["1900:Feb.22", "1900:Mar.1", "1900:Mar.2"]

  last = dated(period(1, 1, 2), day(9999, 12, 24), [7, Int.max_value()])
  expect dates_in(History { periods: [last] }) == ["9999:Dec.24", "9999:Dec.31"]
}

test "a skipped number takes its step, and a special issue has the dates of what it replaces" {
  expect dates_in(History {
    periods: [dated(period(1, 1, 6), month(1997, 1), [1])],
    special_issues: [number(1, 0), combined(1, 3, 4), combined(1, 6, 9), supplement(1, 1)],
    unpublished: [skip(1, 2, 2)],
  }) == ["undated", "1997:Jan.", "1997:Mar./Apr.", "1997:May", "1997:Jun.", "undated"]
}

test "a special issue's own date comes first" {
  expect dates_in(History {
    periods: [dated(period(1, 1, 2), month(1997, 1), [1])],
    special_issues: [combined(1, 1, 2)],
    special_dates: [DatedIssue { issue: combined(1, 1, 2), date: day(1950, 5, 5).span() }],
  }) == ["1950:May 5"]
}
