// Finds the issue that a cardholder means by a number, or the issues of a date.

import ./date { Date, DateSpan }
import ./history { History, is_dated, stands_in, was_published }
import ./issue { Issue, Series, are_in_order, carries }
import ./magazine { Magazine }

// The issue that a cardholder asks for.
pub data Query { volume: Int, series: Series = :regular, number: Int }

// The issue in an answer is the one that carries the number, and may be a combined one.
pub type Answer = held(Issue) | missing(Issue) | not_published

// Whether the volume that's asked for has this as its own issue with that number.
spec fn is_own(query: Query, issue: Issue, history: History) -> Bool {
  was_published(history, issue) and carries(issue, query.volume, query.series, query.number)
}

// Whether the query means this issue. It only means another volume's if its own has none.
pub spec fn is_meant(query: Query, issue: Issue, history: History) -> Bool {
  is_own(query, issue, history)
    or (query.series is :regular
      and stands_in(history, issue, query.volume, query.number)
      and every own: Issue { not is_own(query, own, history) })
}

// Returns the position of the issue that a query means, or none if it was never published.
pub fn find_meant(query: Query, magazine: Magazine) -> Size? {
  claim if result is some(at) {
    at < magazine.issues.size and is_meant(query, magazine.issues[at], magazine.history)
  }

  claim if result is none {
    every issue: Issue { not is_meant(query, issue, magazine.history) }
  }

  if magazine.find_number(query.volume, query.series, query.number) is some(at) { return at }
  if query.series is :supplement { return none }
  issue = try magazine.history.stand_in(query.volume, query.number)
  magazine.find_number(issue.volume, :regular, query.number)
}

// An issue that came out at the time that a cardholder asks about.
pub data Found { issue: Issue, date: DateSpan, is_held: Bool }

pub data DateAnswer {
  found: List<Found>,
  // How many of the history's issues have no date. Any of them may have come out then too.
  undated: Int,
}

pub spec fn is_undated(history: History, issue: Issue) -> Bool {
  every date: DateSpan { not is_dated(history, issue, date) }
}

// `is_held` has a mark for each of the magazine's issues.
pub fn find_dated(date: Date, magazine: Magazine, is_held: [Bool]) -> DateAnswer {
  proved require is_held.size == magazine.issues.size
  claim are_in_order(result.found.map(found => found.issue))
  claim every found: Found {
    result.found.has(found)
      == (is_dated(magazine.history, found.issue, found.date)
        and found.date.overlaps(date.span())
        and any at, issue in magazine.issues {
          issue == found.issue and is_held[at] == found.is_held
        })
  }

  claim result.undated == magazine.issues.count(issue => is_undated(magazine.history, issue))

  dates = magazine.history.dates_of(magazine.issues)
  var found = List<Found>()
  for at, issue in magazine.issues {
    invariant every one in found {
      one.date.overlaps(date.span()) and any i in 0..at {
        magazine.issues[i] == one.issue and dates[i] == one.date and is_held[i] == one.is_held
      }
    }

    invariant every i in 0..at {
      if dates[i] is some(known) and known.overlaps(date.span()) {
        found.has(Found { issue: magazine.issues[i], date: known, is_held: is_held[i] })
      }
    }

    if dates[at] is some(known) and known.overlaps(date.span()) {
      found.push(Found { issue, date: known, is_held: is_held[at] })
    }
  }

  prove every at, issue in magazine.issues {
    (dates[at] is none) == is_undated(magazine.history, issue)
  }

  DateAnswer { found, undated: dates.count(known => known is none) }
}
