// Compares the library's dates with a plain model, which turns a calendar's pages one at a time,
// and calls none of the library's helpers.

import /holdings { DateAnswer, Found, Summary, expand, look_up_date, summarize }
import /src/date { Date, DateSpan }
import /src/history { DatedIssue, Period }
import /src/issue { Issue }
import /src/schedule { Schedule }
import ./model/magazines {
  Entry, Model, Run, Runs, Slot, Telling, Volume, Volumes, lay_out, lay_out_loosely, lay_out_runs,
}
import ./model/statements { joined_statement, plain_statement, statement_with }

fn month_length(year: Int, month: Int) -> Int {
  is_leap = year % 400 == 0 or (year % 4 == 0 and year % 100 != 0)
  [31, if is_leap { 29 } else { 28 }, 31, 30, 31, 30, 31, 31, 30, 31, 30, 31][month - 1]
}

// Returns the next day after a day, or the next month after a month.
fn next(date: Date) -> Date {
  month = date.month else panic("a year has no steps")
  if date.day is some(day) and day < month_length(date.year, month) {
    return Date { ..date, day: day + 1 }
  }

  Date { year: date.year + month / 12, month: month % 12 + 1, day: date.day.map(_ => 1) }
}

fn after(date: Date, count: Int) -> Date {
  var later = date
  for _ in 0..count { later = next(later) }
  later
}

// These two return a day as a number, such as 19970310.
fn first_day(date: Date) -> Int {
  date.year * 10_000 + (date.month else 1) * 100 + (date.day else 1)
}

fn last_day(date: Date) -> Int {
  month = date.month else 12
  date.year * 10_000 + month * 100 + (date.day else month_length(date.year, month))
}

fn share_a_day(span: DateSpan, date: Date) -> Bool {
  max(first_day(span.first), first_day(date)) <= min(last_day(span.last), last_day(date))
}

// A month comes ahead of a day that begins or ends with it.
fn earliest_to_latest(spans: [DateSpan]) -> DateSpan? {
  earliest = try spans.min_by(span => (first_day(span.first), span.first.day is not none))
  latest = try spans.max_by(span => (last_day(span.last), span.last.day is none))
  DateSpan { first: earliest.first, last: latest.last }
}

type Step = Int where 1 <= it <= 14
type Steps = List<Step> where 1 <= it.size <= 4
type Delay = Int where 0 <= it <= 100

// The dates are close together, so that they often overlap, and are in no order.
data Timing { is_in_days: Bool, delay: Delay, steps: Steps }

fn Timing.first(self) -> Date {
  if @is_in_days {
    after(Date { year: 1999, month: 12, day: 1 }, @delay)
  } else {
    after(Date { year: 1999, month: 1 }, @delay / 5)
  }
}

data Calendar { model: Model, dates: Map<Issue, DateSpan> }

// The periods take the timings in turn, and then the special issues do.
fn with_dates(take model: Model, timings: [Timing?]) -> Calendar {
  var turn = 0, numbers = Map<(Int, Int), DateSpan>()
  for edit period in model.history.periods {
    turn += 1
    timing = timing_at(timings, turn) else continue
    period.dates = Schedule { first: timing.first(), steps: timing.steps.map(step => Int(step)) }

    var first = timing.first(), number = period.continuous_from else 1, taken = 0
    for volume in period.first_volume..=period.last_volume {
      if period.continuous_from is none { number = 1 }
      for _ in 0..period.numbers_per_volume {
        step = timing.steps[taken % timing.steps.size]
        last = if timing.is_in_days { first } else { after(first, step - 1) }
        numbers[(volume, number)] = DateSpan { first, last }
        first = after(first, step)
        number += 1
        taken += 1
      }
    }
  }

  var dates = Map<Issue, DateSpan>()
  for entry in model.entries {
    if date_from_numbers(entry, numbers) is some(date) { dates[entry.issue] = date }
  }

  for issue in model.history.special_issues {
    turn += 1
    timing = timing_at(timings, turn) else continue
    date = DateSpan { first: timing.first(), last: after(timing.first(), timing.steps[0] - 1) }
    model.history.special_dates.push(DatedIssue { issue, date })
    dates[issue] = date
  }

  Calendar { model, dates }
}

fn timing_at(timings: [Timing?], turn: Int) -> Timing? {
  if timings.is_empty() { none } else { timings[turn % timings.size] }
}

fn date_from_numbers(entry: Entry, numbers: Map<(Int, Int), DateSpan>) -> DateSpan? {
  if entry.issue.series is :supplement { return none }

  var spans = List<DateSpan>()
  for number in entry.issue.first..=entry.issue.last {
    volume = entry.spanned.get(number - entry.issue.first) else entry.issue.volume
    if numbers.get((volume, number)) is some(span) { spans.push(span) }
  }

  earliest_to_latest(spans)
}

// Returns the years, months and days at the ends of these spans, and just outside them.
fn dates_around(spans: [DateSpan]) -> List<Date> {
  var dates = Set.of([Date { year: 1998 }])
  for span in spans {
    for date in [span.first, span.last, next(span.last)] {
      dates.extend([
        date,
        Date { year: date.year },
        Date { ..date, day: none },
        Date { ..date, day: max((date.day else 1) - 1, 1) },
      ])
    }
  }

  dates.keys()
}

fn compare_lookups(calendar: Calendar) {
  model = calendar.model
  statement = plain_statement(model)
  undated = model.entries.count(entry => not calendar.dates.has(entry.issue))
  for asked in dates_around(calendar.dates.values()) {
    found = model.entries.filter_map(entry => {
      date = try calendar.dates.get(entry.issue)
      if not share_a_day(date, asked) { return none }
      Found { issue: entry.issue, date, is_held: entry.is_held }
    })

    expect look_up_date(statement, model.history, asked) == DateAnswer { found, undated }
  }
}

const month_labels: List<Text> = [
  "Jan.", "Feb.", "Mar.", "Apr.", "May", "Jun.", "Jul.", "Aug.", "Sep.", "Oct.", "Nov.", "Dec.",
]

// Returns the pieces of a date's text, such as "1997:", "May " and "5".
fn pieces(date: Date) -> List<Text> {
  month = date.month else return ["{date.year}"]
  day = date.day else return ["{date.year}:", month_labels[month - 1]]
  ["{date.year}:", month_labels[month - 1] + if month == 5 { " " } else { "" }, "{day}"]
}

fn in_parentheses(date: DateSpan?) -> Text {
  span = date else return ""
  (first, last) = (pieces(span.first), pieces(span.last))
  if first == last { return "({first.join("")})" }

  var repeats = 0
  while repeats < min(first.size, last.size) - 1 and first[repeats] == last[repeats] {
    repeats += 1
  }

  "({first.join("")}/{last[repeats..].join("")})"
}

fn Calendar.years(self, volume: Int) -> DateSpan? {
  dates = @dates.filter_map(
    (issue, date) => if issue.volume == volume and issue.series is :regular { date } else { none }
  )
  span = try earliest_to_latest(dates)
  DateSpan { first: Date { year: span.first.year }, last: Date { year: span.last.year } }
}

fn compare_summaries(calendar: Calendar) {
  model = calendar.model
  statement = statement_with(
    model,
    volume => in_parentheses(calendar.years(volume)),
    issue => in_parentheses(calendar.dates.get(issue)),
  )

  plain = summarize(model.held(), model.history)
  expect plain.statement == plain_statement(model)
  expect summarize(model.held(), model.history, with_dates: true) == Summary { ..plain, statement }
  expect expand(statement, model.history) == model.held()

  joined = joined_statement(
    model,
    volume => in_parentheses(calendar.years(volume)),
    issue => in_parentheses(calendar.dates.get(issue)),
  )

  expect summarize(model.held(), model.history, with_dates: true, is_joined: true)
    == Summary { ..plain, statement: joined }
  expect expand(joined, model.history) == model.held()
}

fn compare(calendar: Calendar) {
  compare_lookups(calendar)
  compare_summaries(calendar)
}

test "lookups by date, and dated statements, agree with the model" (
  volumes: Volumes,
  is_continuous: Bool,
  timings: List<Timing?>,
) {
  compare(with_dates(lay_out(volumes, is_continuous), timings))
}

test "an issue is dated by its numbers, wherever the volumes end" (
  runs: Runs,
  timings: List<Timing?>,
) {
  compare(with_dates(lay_out_runs(runs), timings))
}

test "an issue is dated by its numbers, where volumes were skipped or periods are short" (
  run: Run,
  tellings: List<Telling>,
  timings: List<Timing?>,
) {
  compare(with_dates(lay_out_loosely(run, tellings), timings))
}

test "a dated statement outlasts the growth of the latest volume" (
  volumes: Volumes,
  growth: Slot,
  timing: Timing,
) {
  var model = lay_out(volumes, false), grown = volumes
  latest = model.entries.last()?.issue.volume else return
  model.history.still_coming_out.push(latest)
  plan = grown[latest - 1]
  grown[latest - 1] = Volume {
    regular: (plan.regular + [growth]).first_items(5),
    supplements: (plan.supplements + [growth]).first_items(3),
  }

  history = with_dates(apart(model), [timing]).model.history
  later = with_dates(apart(lay_out(grown, false)), [timing]).model.history
  for is_joined in [false, true] {
    statement = summarize(model.held(), history, with_dates: true, is_joined).statement
    expect expand(statement, later) == model.held()
  }
}

// Gives each volume its own period, so that one can grow without moving the dates of another.
fn apart(take model: Model) -> Model {
  var periods = List<Period>()
  for period in model.history.periods {
    for volume in period.first_volume..=period.last_volume {
      periods.push(Period { ..period, first_volume: volume, last_volume: volume })
    }
  }

  model.history.periods = periods
  model
}
