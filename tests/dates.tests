// Dates in statements, and lookups by date.

import /holdings { expand, look_up_date, summarize }
import /src/date { Date }
import /src/history { DatedIssue, History }
import /src/problem { Problem }
import /src/samples {
  combined, dated, day, example_statement, month, names, number, period, running_on,
  school_magazine, supplement, went_monthly, year,
}
import ./helpers { ask, dated_statement }

fn without_dates() -> History {
  History { ..went_monthly(), periods: [period(1, 7, 4), period(8, 8, 12)] }
}

fn with_dated_supplement() -> History {
  given = DatedIssue { issue: supplement(5, 1), date: month(1995, 2).span() }
  History { ..went_monthly(), special_dates: [given] }
}

// A weekly, with a double issue across the end of its first volume.
fn weekly() -> History {
  History {
    periods: [dated(running_on(1, 2, 52, 1), day(1997, 1, 6), [7])],
    special_issues: [combined(1, 52, 53)],
  }
}

test "a statement with dates expands as it does without them" {
  statement = each(
    "v.3(1992)-v.7(1996), v.8:no.1(1997:Jan.)-v.8:no.4(1997:Apr.), 9/10 (1997: sept/October)",
    "v.3-7(1992-1996), v.8 no.1-4(1997:Jan.-Apr.), 9/10",
  )

  history = each(went_monthly(), without_dates())
  expect expand(statement, history) == expand(example_statement, history)
  expect expand(statement, history).size == 26
  expect expand("v.3(1992)-", history) == expand("v.3-", history)
}

test "a date only has to overlap the history's, if that has one" {
  expect names(expand("v.3 no.1(1992:Feb.)", went_monthly())) == "v.3 no.1"
  expect names(expand("v.5 suppl.1(1950)", went_monthly())) == "v.5 suppl.1"
  expect names(expand("v.8 no.9(1997:Oct.31/1999)", went_monthly())) == "v.8 no.9/10"
  expect expand(each("v.1(2000)", "v.1(2001)"), school_magazine())
    == school_magazine().issues()[..10]
}

fn expect_refusal(statement: Str, history: History, message: Text) {
  expect expand(statement, history) fails Problem { reason: :not_published, message }
  expect ask(statement, history, 1, 1) fails Problem { reason: :not_published, message }

  expect look_up_date(statement, history, year(1990)) fails Problem {
    reason: :not_published,
    message,
  }
}

test "a date that isn't the history's is refused, with both dates" {
  for (statement, named, date) in [
    ("v.3(1993)", "v.3(1993)", "1992"),
    ("v.8 no.3(1997:Apr.)", "v.8 no.3(1997:Apr.)", "1997:Mar."),
    ("v.3-7(1992-1995)", "v.7(1995)", "1996"),
    ("v.3-7(1991-1996)", "v.3(1991)", "1992"),
    ("v.1, v.3(1993)-", "v.3(1993)", "1992"),
    ("v.5 suppl.1(1950)", "v.5 suppl.1(1950)", "1995:Feb."),
  ] {
    message = "the statement has {named}, but the history dates that {date}"
    expect_refusal(statement, with_dated_supplement(), message)
  }

  expect expand(
    each("v.3(1993)", "v.8 no.3(1997:Apr.)", "v.3-7(1992-1995)"),
    went_monthly(),
  ) fails Problem { reason: :not_published, .. }
}

test "what isn't a date for that place makes a bad statement, under any history" {
  statement = each(
    "v.8(1997:Jan.)",
    "v.3(lacks no.2)",
    "v.3(92)",
    "v.3(1993/1992)",
    "v.3(1992-1996)",
    "v.8 no.2(1997:Feb.30)",
    "v.3 no.2(1992:Spring)",
  )

  expect expand(statement, each(went_monthly(), without_dates())) fails Problem {
    reason: :bad_statement,
    ..,
  }
}

test "a statement has dates on request, and only then" {
  shelf = expand(example_statement, went_monthly())
  expect dated_statement(shelf, went_monthly())
    == "v.3(1992)-7(1996), v.8 no.1(1997:Jan.)-4(1997:Apr.), 9/10(1997:Sep./Oct.)"
  expect summarize(shelf, went_monthly()).statement == example_statement
  expect dated_statement(shelf, without_dates()) == example_statement
  expect dated_statement([], went_monthly()) == ""
}

test "an undated issue is written with no date, and a supplement's isn't its volume's" {
  expect dated_statement(
    [number(5, 2), supplement(5, 1), number(8, 5), number(8, 7)],
    went_monthly(),
  ) == "v.5 no.2(1994:Apr./Jun.), suppl.1, v.8 no.5(1997:May)-7(1997:Jul.)"
  expect dated_statement(expand("v.5", went_monthly()), with_dated_supplement()) == "v.5(1994)"
}

test "a date that runs into the next year is written with both" {
  expect dated_statement(school_magazine().issues(), school_magazine())
    == "v.1(2000/2001), v.2 no.1(2001:Sep.)-10(2002:Jul./Aug.)"
  expect dated_statement([combined(1, 52, 53)], weekly()) == "v.1 no.52/53(1997:Dec.29/1998:Jan.5)"
  expect dated_statement(weekly().issues(), weekly()) == "v.1(1997/1998)-2(1998)"
}

fn asked(statement: Str, history: History, date: Date) -> List<Text> {
  answer = look_up_date(statement, history, date)
  answer.found.map(one => "{one.issue}({one.date}) {if one.is_held { "held" } else { "missing" }}")
    + ["{answer.undated} undated"]
}

test "a lookup by date gives what came out then, and counts what has no date" {
  expect asked(example_statement, went_monthly(), month(1997, 3))
    == ["v.8 no.3(1997:Mar.) held", "1 undated"]
  expect asked(example_statement, went_monthly(), day(1997, 10, 15))
    == ["v.8 no.9/10(1997:Sep./Oct.) held", "1 undated"]
  expect asked(example_statement, went_monthly(), month(1997, 6)) == ["1 undated"]
  expect asked(example_statement, went_monthly(), year(1991)) == [
    "v.2 no.1(1991:Jan./Mar.) missing",
    "v.2 no.2(1991:Apr./Jun.) missing",
    "v.2 no.3(1991:Jul./Sep.) missing",
    "v.2 no.4(1991:Oct./Dec.) missing",
    "1 undated",
  ]

  expect asked(example_statement, without_dates(), month(1997, 3)) == ["39 undated"]
}

test "what came out at one time is given in shelf order" {
  expect asked(example_statement, with_dated_supplement(), month(1995, 2))
    == ["v.5 suppl.1(1995:Feb.) held", "v.6 no.1(1995:Jan./Mar.) held", "0 undated"]
}

test "an issue that runs into the next year is found in it" {
  expect asked(
    dated_statement(school_magazine().issues(), school_magazine()),
    school_magazine(),
    month(2001, 1),
  ) == ["v.1 no.4(2000:Dec./2001:Jan.) held", "0 undated"]
}

test "a weekly is found on its day, and not in the rest of its week" {
  statement = "v.1 no.10(1997:Mar.10)"
  expect asked(statement, weekly(), month(1997, 3)) == [
    "v.1 no.9(1997:Mar.3) missing",
    "v.1 no.10(1997:Mar.10) held",
    "v.1 no.11(1997:Mar.17) missing",
    "v.1 no.12(1997:Mar.24) missing",
    "v.1 no.13(1997:Mar.31) missing",
    "0 undated",
  ]

  expect asked(statement, weekly(), day(1997, 3, 11)) == ["0 undated"]
  expect asked(statement, weekly(), day(1998, 1, 5))
    == ["v.1 no.52/53(1997:Dec.29/1998:Jan.5) missing", "0 undated"]
}

test "an issue with only one of its numbers dated counts as fully dated" {
  history = History {
    periods: [dated(period(1, 1, 3), month(1997, 1), [1])],
    special_issues: [combined(1, 3, 4)],
  }

  expect asked("v.1", history, month(1997, 3)) == ["v.1 no.3/4(1997:Mar.) held", "0 undated"]
  expect asked("v.1", history, month(1997, 4)) == ["0 undated"]
}

test "a first date with a day makes the steps days, even if it's the first of a month" {
  history = History { periods: [dated(period(1, 1, 12), day(1997, 1, 1), [1])] }
  expect look_up_date("v.1", history, month(1997, 1)).found.size == 12
  expect asked("v.1", history, month(1997, 3)) == ["0 undated"]
}

test "an impossible date is an error of its own, after those of the history and the statement" {
  history = History { periods: [dated(period(1, 1, 2), day(2000, 2, 22), [7])] }
  expect asked("", history, day(2000, 2, 29)) == ["v.1 no.2(2000:Feb.29) missing", "0 undated"]
  expect look_up_date("", history, month(2000, 13)) fails Problem {
    reason: :bad_date,
    message: "the lookup asks for an impossible date, year 2000 month 13",
  }

  date = each(year(999), month(2000, 0), day(2000, 2, 30), Date { year: 2000, day: 22 })
  expect look_up_date("v.1", history, date) fails Problem { reason: :bad_date, .. }
  expect look_up_date("v.2", history, date) fails Problem { reason: :not_published, .. }
  expect look_up_date("v.", history, date) fails Problem { reason: :bad_statement, .. }
  expect look_up_date("v.", History { ..history, still_coming_out: [2] }, date) fails Problem {
    reason: :bad_history,
    ..,
  }
}
