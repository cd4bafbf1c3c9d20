// Shorthand for the library's calls, which the tests share.

import /holdings { expand, look_up, summarize }
import /src/history { History }
import /src/issue { Issue, Series }
import /src/lookup { Answer, Query }
import /src/summary { Summary }

pub fn ask(
  statement: Str,
  history: History,
  volume: Int,
  number: Int,
  series: Series = :regular,
) -> Answer {
  look_up(statement, history, Query { volume, series, number })
}

// Summarizes a shelf that has every issue.
pub fn full_shelf(history: History, is_joined: Bool = false) -> Summary {
  summarize(history.issues(), history, with_dates: false, is_joined)
}

// Joins the shelf that has this plain statement, and checks that only the statement changes.
pub fn joined(statement: Str, history: History, with_dates: Bool = false) -> Text {
  shelf = expand(statement, history)
  plain = summarize(shelf, history)
  expect plain.statement == statement

  summary = summarize(shelf, history, with_dates, is_joined: true)
  expect Summary { ..summary, statement } == plain
  expect expand(summary.statement, history) == shelf
  summary.statement
}

pub fn dated_statement(shelf: [Issue], history: History) -> Text {
  summarize(shelf, history, with_dates: true).statement
}
