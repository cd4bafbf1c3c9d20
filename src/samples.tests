// What the tests share.

import ./date { Date, DateSpan }
import ./history { History }
import ./issue { Issue }
import ./numbers { Numbers }
import ./periods { Period }
import ./schedule { Schedule }

pub fn number(volume: Int, first: Int) -> Issue { Issue { volume, first, last: first } }
pub fn combined(volume: Int, first: Int, last: Int) -> Issue { Issue { volume, first, last } }

pub fn supplement(volume: Int, first: Int) -> Issue {
  Issue { volume, series: :supplement, first, last: first }
}

pub fn period(first_volume: Int, last_volume: Int, numbers_per_volume: Int) -> Period {
  Period { first_volume, last_volume, numbers_per_volume }
}

pub fn running_on(first_volume: Int, last_volume: Int, size: Int, start: Int) -> Period {
  Period { ..period(first_volume, last_volume, size), continuous_from: start }
}

pub fn skip(volume: Int, first: Int, last: Int) -> Numbers { Numbers { volume, first, last } }

pub fn year(number: Int) -> Date { Date { year: number } }
pub fn month(in_year: Int, number: Int) -> Date { Date { year: in_year, month: number } }

pub fn day(in_year: Int, in_month: Int, number: Int) -> Date {
  Date { year: in_year, month: in_month, day: number }
}

pub fn span(first: Date, last: Date) -> DateSpan { DateSpan { first, last } }

pub fn dated(undated: Period, first: Date, steps: [Int]) -> Period {
  Period { ..undated, dates: Schedule { first, steps } }
}

pub fn names(issues: [Issue]) -> Text { issues.map(issue => "{issue}").join(", ") }

pub fn issues_in(history: History) -> Text { names(history.issues()) }

pub fn dates_in(history: History) -> List<Text> {
  history.dates_of(history.issues()).map(date => date.map(known => "{known}") else "undated")
}

// A quarterly that went monthly in v.8. It had no v.10, and is three issues into v.12.
pub fn gazette() -> History {
  History {
    periods: [period(1, 7, 4), period(8, 9, 12), period(11, 11, 12), period(12, 12, 3)],
    special_issues: [combined(8, 9, 10), supplement(5, 1), supplement(9, 1), supplement(9, 2)],
    unpublished: [skip(9, 6, 6)],
  }
}

// A monthly that has brought out `so_far` numbers of v.12.
pub fn monthly(so_far: Int) -> History {
  History { periods: [period(1, 11, 12), period(12, 12, so_far)] }
}

pub fn quarterly() -> History {
  History {
    periods: [period(1, 7, 4)],
    special_issues: [supplement(5, 1), supplement(5, 2), supplement(7, 1)],
  }
}

// Three volumes of 12, whose numbers run on from no.1 to no.36.
pub fn numbered_on() -> History { History { periods: [running_on(1, 3, 12, 1)] } }

// A quarterly from 1990 that went monthly in 1997.
pub fn went_monthly() -> History {
  History {
    periods: [
      dated(period(1, 7, 4), month(1990, 1), [3]),
      dated(period(8, 8, 12), month(1997, 1), [1]),
    ],
    special_issues: [combined(8, 9, 10), supplement(5, 1)],
    unpublished: [skip(8, 6, 6)],
  }
}

// Ten issues to each school year.
pub fn school_magazine() -> History {
  History {
    periods: [dated(period(1, 2, 10), month(2000, 9), [1, 1, 1, 2, 1, 1, 1, 1, 1, 2])],
    still_coming_out: [2],
  }
}

// The statement that SPEC.md gives.
pub const example_statement = "v.3-7, v.8 no.1-4, 9/10"
