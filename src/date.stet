// A year, a month or a day, and a span of them.

import time

pub const first_year = 1000
pub const last_year = 9999

// It's a whole year if it has no month, and a whole month if it has no day.
pub data Date { year: Int, month: Int? = none, day: Int? = none }

// All the time from the start of `first` to the end of `last`. For a single date, they're equal.
pub data DateSpan { first: Date, last: Date }

// Whether it's a Gregorian date in the years that we allow.
pub fn Date.is_real(self) -> Bool {
  // Which histories and statements are refused rests on this, so it's stated a second way.
  claim result
    == (1000 <= @year <= 9999 and match (@month, @day) {
      (none, day) => day is none
      (some(month), none) => 1 <= month <= 12
      (some(month), some(day)) => 1 <= month <= 12 and 1 <= day <= days_in(@year, month)
    })

  first_year <= @year <= last_year
    and (@day is none or @month is not none)
    and time.Date.of(@year, @month else 1, @day else 1) is not none
}

spec fn days_in(year: Int, month: Int) -> Int {
  is_leap = year % 400 == 0 or (year % 4 == 0 and year % 100 != 0)
  match month {
    2 => if is_leap { 29 } else { 28 }
    4 | 6 | 9 | 11 => 30
    else => 31
  }
}

// These two put real dates in order. A year or a month starts just before its first day, and ends
// just after its last, so that no two dates tie.
pub fn Date.start(self) -> (Int, Int, Int) { (@year, @month else 0, @day else 0) }
pub fn Date.end(self) -> (Int, Int, Int) { (@year, @month else 13, @day else 32) }

pub fn Date.span(self) -> DateSpan { DateSpan { first: self, last: self } }

pub fn DateSpan.is_well_formed(self) -> Bool {
  @first.is_real() and @last.is_real() and @first.start() <= @last.end()
}

pub fn DateSpan.overlaps(self, other: DateSpan) -> Bool {
  @first.start() <= other.last.end() and other.first.start() <= @last.end()
}

// The claims about dates rest on `overlaps`, so this says what it means on a calendar.
pub proof fn overlapping_spans_share_a_day(a: DateSpan, b: DateSpan) {
  require a.is_well_formed(), b.is_well_formed()
  claim a.overlaps(b) == any day: time.Date { has_day(a, day) and has_day(b, day) }

  // If they overlap, both have the first day of the one that starts later.
  later = if a.first.start() < b.first.start() { b.first } else { a.first }
  if time.Date.of(later.year, later.month else 1, later.day else 1) is some(day) {
    prove if a.overlaps(b) { has_day(a, day) and has_day(b, day) }
  }
}

spec fn has_day(span: DateSpan, day: time.Date) -> Bool {
  (first, last) = (span.first, span.last)
  (first.year, first.month else 1, first.day else 1) <= (day.year, day.month, day.day)
    and (day.year, day.month, day.day) <= (last.year, last.month else 12, last.day else 31)
}

// Whether all of the other span is inside this one.
pub spec fn DateSpan.takes_in(self, other: DateSpan) -> Bool {
  @first.start() <= other.first.start() and other.last.end() <= @last.end()
}

// Returns the span from the earliest to the latest date of the two.
pub fn DateSpan.joined_to(self, other: DateSpan?) -> DateSpan {
  more = other else return self
  DateSpan {
    first: if more.first.start() < @first.start() { more.first } else { @first },
    last: if more.last.end() > @last.end() { more.last } else { @last },
  }
}

pub fn DateSpan.years(self) -> DateSpan {
  DateSpan { first: Date { year: @first.year }, last: Date { year: @last.year } }
}

pub Date is Shown {
  fn text(self) -> Text { @text_after(none) }
}

pub DateSpan is Shown {
  fn text(self) -> Text {
    if @first == @last { "{@first}" } else { "{@first}/{@last.text_after(@first)}" }
  }
}

// Returns "1997:Mar.10", less whatever repeats the `previous` date.
fn Date.text_after(self, previous: Date?) -> Text {
  if not @is_real() { return @in_numbers() }
  month = @month else return "{@year}"

  name = time.month_names[month - 1].first_bytes(3)
  (period, space) = if name == "May" { ("", " ") } else { (".", "") }
  in_year = if @day is some(day) { "{name}{period}{space}{day}" } else { "{name}{period}" }
  if previous is some(before) and before.year == @year and before.month is not none {
    if before.month == month and before.day is not none and @day is some(day) { return "{day}" }
    return in_year
  }

  "{@year}:{in_year}"
}

// An error has to show an impossible date too, whose month may have no name.
fn Date.in_numbers(self) -> Text {
  var text = "year {@year}"
  if @month is some(month) { text.add(" month {month}") }
  if @day is some(day) { text.add(" day {day}") }
  text
}
