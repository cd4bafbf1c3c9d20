// Dates a generated magazine by turning a calendar's pages one at a time, and spells its dates.

import /src/date { Date, DateSpan }
import /src/history { DatedIssue }
import /src/issue { Issue }
import /src/schedule { Schedule }
import ./magazines { Entry, Model }

fn month_length(year: Int, month: Int) -> Int {
  is_leap = year % 400 == 0 or (year % 4 == 0 and year % 100 != 0)
  [31, if is_leap { 29 } else { 28 }, 31, 30, 31, 30, 31, 31, 30, 31, 30, 31][month - 1]
}

// Returns the next day after a day, or the next month after a month.
fn next(date: Date) -> Date {
  month = date.month else panic("a year has no steps")
  if date.day is some(day) and day < month_length(date.year, month) {
    return Date { ..date, day: day + 1 }
  }

  Date { year: date.year + month / 12, month: month % 12 + 1, day: date.day.map(_ => 1) }
}

pub fn after(date: Date, count: Int) -> Date {
  var later = date
  for _ in 0..count { later = next(later) }
  later
}

// These two return a day as a number, such as 19970310.
fn first_day(date: Date) -> Int {
  date.year * 10_000 + (date.month else 1) * 100 + (date.day else 1)
}

fn last_day(date: Date) -> Int {
  month = date.month else 12
  date.year * 10_000 + month * 100 + (date.day else month_length(date.year, month))
}

pub fn share_a_day(span: DateSpan, date: Date) -> Bool {
  max(first_day(span.first), first_day(date)) <= min(last_day(span.last), last_day(date))
}

// A month comes ahead of a day that begins or ends with it.
fn earliest_to_latest(spans: [DateSpan]) -> DateSpan? {
  earliest = try spans.min_by(span => (first_day(span.first), span.first.day is not none))
  latest = try spans.max_by(span => (last_day(span.last), span.last.day is none))
  DateSpan { first: earliest.first, last: latest.last }
}

pub type Step = Int where 1 <= it <= 14
pub type Steps = List<Step> where 1 <= it.size <= 4
pub type Delay = Int where 0 <= it <= 100

// The dates are close together, so that they often overlap, and are in no order.
pub data Timing { is_in_days: Bool, delay: Delay, steps: Steps }

fn Timing.first(self) -> Date {
  if @is_in_days {
    after(Date { year: 1999, month: 12, day: 1 }, @delay)
  } else {
    after(Date { year: 1999, month: 1 }, @delay / 5)
  }
}

pub data Calendar { model: Model, dates: Map<Issue, DateSpan> }

// The periods take the timings in turn, and then the special issues do.
pub fn add_dates(take model: Model, timings: [Timing?]) -> Calendar {
  var turn = 0, numbers = Map<(Int, Int), DateSpan>()
  for edit period in model.history.periods {
    turn += 1
    timing = timing_at(timings, turn) else continue
    period.dates = Schedule { first: timing.first(), steps: timing.steps.map(step => Int(step)) }

    var first = timing.first(), number = period.continuous_from else 1, taken = 0
    for volume in period.first_volume..=period.last_volume {
      if period.continuous_from is none { number = 1 }
      for _ in 0..period.numbers_per_volume {
        step = timing.steps[taken % timing.steps.size]
        last = if timing.is_in_days { first } else { after(first, step - 1) }
        numbers[(volume, number)] = DateSpan { first, last }
        first = after(first, step)
        number += 1
        taken += 1
      }
    }
  }

  var dates = Map<Issue, DateSpan>()
  for entry in model.entries {
    if date_from_numbers(entry, numbers) is some(date) { dates[entry.issue] = date }
  }

  for issue in model.history.special_issues {
    turn += 1
    timing = timing_at(timings, turn) else continue
    date = DateSpan { first: timing.first(), last: after(timing.first(), timing.steps[0] - 1) }
    model.history.special_dates.push(DatedIssue { issue, date })
    dates[issue] = date
  }

  Calendar { model, dates }
}

fn timing_at(timings: [Timing?], turn: Int) -> Timing? {
  if timings.is_empty() { none } else { timings[turn % timings.size] }
}

fn date_from_numbers(entry: Entry, numbers: Map<(Int, Int), DateSpan>) -> DateSpan? {
  if entry.issue.series is :supplement { return none }

  var spans = List<DateSpan>()
  for number in entry.issue.first..=entry.issue.last {
    volume = entry.spanned.get(number - entry.issue.first) else entry.issue.volume
    if numbers.get((volume, number)) is some(span) { spans.push(span) }
  }

  earliest_to_latest(spans)
}

const month_labels: List<Text> = [
  "Jan.", "Feb.", "Mar.", "Apr.", "May", "Jun.", "Jul.", "Aug.", "Sep.", "Oct.", "Nov.", "Dec.",
]

// Returns the pieces of a date's text, such as "1997:", "May " and "5".
fn pieces(date: Date) -> List<Text> {
  month = date.month else return ["{date.year}"]
  day = date.day else return ["{date.year}:", month_labels[month - 1]]
  ["{date.year}:", month_labels[month - 1] + if month == 5 { " " } else { "" }, "{day}"]
}

pub fn in_parentheses(date: DateSpan?) -> Text {
  span = date else return ""
  (first, last) = (pieces(span.first), pieces(span.last))
  if first == last { return "({first.join("")})" }

  var repeats = 0
  while repeats < min(first.size, last.size) - 1 and first[repeats] == last[repeats] {
    repeats += 1
  }

  "({first.join("")}/{last[repeats..].join("")})"
}

pub fn Calendar.years(self, volume: Int) -> DateSpan? {
  dates = @dates.filter_map(
    (issue, date) => if issue.volume == volume and issue.series is :regular { date } else { none }
  )
  span = try earliest_to_latest(dates)
  DateSpan { first: Date { year: span.first.year }, last: Date { year: span.last.year } }
}
