// Expects the library to answer as the model does.

import /holdings { expand, look_up, look_up_date, summarize }
import /src/date { Date, DateSpan }
import /src/issue { Issue, Series }
import /src/lookup { DateAnswer, Found, Query }
import /src/summary { Summary }
import ./calendar { Calendar, after, in_parentheses, share_a_day }
import ./magazines { Entry, Model }
import ./sentences { numbers_on, reported_missing }
import ./statements { joined_statement, plain_statement, statement_with }

pub fn compare_summaries(model: Model) {
  published = model.published()
  held = model.held()
  missing = published.filter(issue => not held.has(issue))

  summary = summarize(held.reversed() + held.first_items(1), model.history)
  expect summary.statement == plain_statement(model)
  expect expand(summary.statement, model.history) == held
  expect summary.missing == missing
  expect reported_missing(summary.sentence, published) == numbers_on(missing)

  statement = joined_statement(model, _ => "", _ => "")
  expect summarize(held, model.history, is_joined: true) == Summary { ..summary, statement }
  expect expand(statement, model.history) == held
}

fn is_asked_for(entry: Entry, query: Query) -> Bool {
  volumes = entry.spanned + [entry.issue.volume]
  numbers_on(volumes.map(volume => Issue { ..entry.issue, volume })).has(query)
}

pub fn compare_lookups(model: Model, last_volume: Int) {
  statement = plain_statement(model)
  for volume in 0..=last_volume + 1 {
    for series in Series.all {
      for number in 0..=21 {
        query = Query { volume, series, number }
        expect look_up(statement, model.history, query)
          == match model.entries.first_where(entry => is_asked_for(entry, query)) {
            some(entry) => if entry.is_held { :held(entry.issue) } else { :missing(entry.issue) }
            none => :not_published
          }
      }
    }
  }
}

// Returns the years, months and days at the ends of these spans, and just outside them.
fn dates_around(spans: [DateSpan]) -> List<Date> {
  var dates = Set.of([Date { year: 1998 }])
  for span in spans {
    for date in [span.first, span.last, after(span.last, 1)] {
      dates.extend([
        date,
        Date { year: date.year },
        Date { ..date, day: none },
        Date { ..date, day: max((date.day else 1) - 1, 1) },
      ])
    }
  }

  dates.keys()
}

fn compare_lookups_by_date(calendar: Calendar) {
  model = calendar.model
  statement = plain_statement(model)
  undated = model.entries.count(entry => not calendar.dates.has(entry.issue))
  for asked in dates_around(calendar.dates.values()) {
    found = model.entries.filter_map(entry => {
      date = try calendar.dates.get(entry.issue)
      if not share_a_day(date, asked) { return none }
      Found { issue: entry.issue, date, is_held: entry.is_held }
    })

    expect look_up_date(statement, model.history, asked) == DateAnswer { found, undated }
  }
}

fn compare_dated_summaries(calendar: Calendar) {
  model = calendar.model
  statement = statement_with(
    model,
    volume => in_parentheses(calendar.years(volume)),
    issue => in_parentheses(calendar.dates.get(issue)),
  )

  plain = summarize(model.held(), model.history)
  expect plain.statement == plain_statement(model)
  expect summarize(model.held(), model.history, with_dates: true) == Summary { ..plain, statement }
  expect expand(statement, model.history) == model.held()

  joined = joined_statement(
    model,
    volume => in_parentheses(calendar.years(volume)),
    issue => in_parentheses(calendar.dates.get(issue)),
  )

  expect summarize(model.held(), model.history, with_dates: true, is_joined: true)
    == Summary { ..plain, statement: joined }
  expect expand(joined, model.history) == model.held()
}

pub fn compare_dates(calendar: Calendar) {
  compare_lookups_by_date(calendar)
  compare_dated_summaries(calendar)
}
