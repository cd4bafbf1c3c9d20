// Expects the library to answer as the model does.

import /holdings { Query, Summary, expand, look_up, summarize }
import /src/issue { Issue, Series }
import ./magazines { Entry, Model }
import ./sentences { numbers_on, reported_missing }
import ./statements { joined_statement, plain_statement }

pub fn compare_summaries(model: Model) {
  published = model.published()
  held = model.held()
  missing = published.filter(issue => not held.has(issue))

  summary = summarize(held.reversed() + held.first_items(1), model.history)
  expect summary.statement == plain_statement(model)
  expect expand(summary.statement, model.history) == held
  expect summary.missing == missing
  expect reported_missing(summary.sentence, published) == numbers_on(missing)

  statement = joined_statement(model, _ => "", _ => "")
  expect summarize(held, model.history, is_joined: true) == Summary { ..summary, statement }
  expect expand(statement, model.history) == held
}

fn is_asked_for(entry: Entry, query: Query) -> Bool {
  volumes = entry.spanned + [entry.issue.volume]
  numbers_on(volumes.map(volume => Issue { ..entry.issue, volume })).has(query)
}

pub fn compare_lookups(model: Model, last_volume: Int) {
  statement = plain_statement(model)
  for volume in 0..=last_volume + 1 {
    for series in Series.all {
      for number in 0..=21 {
        query = Query { volume, series, number }
        expect look_up(statement, model.history, query)
          == match model.entries.first_where(entry => is_asked_for(entry, query)) {
            some(entry) => if entry.is_held { :held(entry.issue) } else { :missing(entry.issue) }
            none => :not_published
          }
      }
    }
  }
}
