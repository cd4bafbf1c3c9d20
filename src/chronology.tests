import ./history { DatedIssue }
import ./samples { combined, dated, month, number, period, skip, supplement }

// v.1 runs from December 1996 to March 1997, and v.2 from there to March 1998. v.3 has no dates.
fn sample() -> History {
  History {
    periods: [dated(period(1, 2, 4), month(1996, 12), [1, 1, 1, 1, 1, 1, 1, 9]), period(3, 3, 4)],
  }
}

fn date_in(history: History, place: Place) -> Text {
  dates_of_places([place], Magazine(history))[0].map(date => "{date}") else "undated"
}

test "a volume's years run from its earliest issue to its latest" {
  expect date_in(sample(), :volume(1)) == "1996/1997"
  expect date_in(sample(), :volume(2)) == "1997/1998"
  expect date_in(sample(), :volume(3)) == "undated"
  expect date_in(History { ..sample(), unpublished: [skip(1, 1, 1)] }, :volume(1)) == "1997"
}

fn with_extra(issue: Issue) -> History {
  given = DatedIssue { issue, date: month(1950, 6).span() }
  History { ..sample(), special_issues: [issue], special_dates: [given] }
}

test "any dated issue counts toward a volume's years, except a supplement" {
  expect date_in(with_extra(number(1, each(0, 2, 5))), :volume(1)) == "1950/1997"
  expect date_in(with_extra(number(3, 2)), :volume(3)) == "1950"
  expect date_in(with_extra(supplement(1, 1)), :volume(1)) == "1996/1997"
  expect date_in(with_extra(supplement(3, 1)), :volume(3)) == "undated"
}

test "a combined issue has one date, however it's named" {
  history = History { ..sample(), special_issues: [combined(1, 1, 2)] }
  expect date_in(history, :issue(each(combined(1, 1, 2), number(1, 1), number(1, 2))))
    == "1996:Dec./1997:Jan."
}
