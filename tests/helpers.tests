// Shorthand for the library's calls, which the tests share.

import /holdings { Answer, Query, Summary, look_up, summarize }
import /src/history { History }
import /src/issue { Series }

pub fn ask(
  statement: Str,
  history: History,
  volume: Int,
  number: Int,
  series: Series = :regular,
) -> Answer {
  look_up(statement, history, Query { volume, series, number })
}

// Summarizes a shelf that has every issue.
pub fn full_shelf(history: History, is_joined: Bool = false) -> Summary {
  summarize(history.issues(), history, with_dates: false, is_joined)
}
