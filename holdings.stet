// Reads and writes a library's statements of which issues of a magazine it owns.
//
// This file has the four calls with their promises, and then the promises that compare several
// calls. The terms that they use are defined in src/.

must only panic explicitly

import ./src/acceptance { is_accepted, is_true_reason, mark_statement }
import ./src/chronology {
  agrees, are_dates_of_ends, date_outlasts_growth, dates_of_ends, keeps_dates,
}
import ./src/date { Date }
import ./src/grouping { missing_ranges }
import ./src/growth { claims_growth, has_grown, is_unchanged, range_outlasts_growth }
import ./src/history {
  History, dates_publish_nothing, differ_only_in_dates, is_dated, is_due, is_skipped,
  is_unpublished, is_valid, stands_in, was_published,
}
import ./src/issue { Issue, are_in_order }
import ./src/joining { has_ends_of }
import ./src/lookup {
  Answer, DateAnswer, Found, Query, find_dated, find_meant, is_meant, is_undated,
}
import ./src/magazine { Magazine }
import ./src/problem { Problem, Reason }
import ./src/range { DatedPlace, Range, Statement, any_covers, covers, shows_bare }
import ./src/reader { read_statement }
import ./src/sentence { describe_gaps, wording }
import ./src/summary {
  Summary, gap_is_true, is_compact, is_fully_joined, is_true_gap, statement_ranges,
}
import ./src/writer { write_statement }

// Returns the issues that a statement stands for, once each and in shelf order.
export fn expand(statement: Str, history: History) -> List<Issue> fails Problem {
  claim never panics
  claim terminates
  claim succeeds == is_accepted(statement, history)
  claim if fails problem { is_true_reason(problem.reason, statement, history) }
  claim if succeeds { are_in_order(result) }
  claim if succeeds {
    every issue: Issue {
      result.has(issue)
        == (was_published(history, issue) and any_covers(read_statement(statement).ranges, issue))
    }
  }

  magazine = Magazine(history)
  magazine.select(mark_statement(statement, magazine), true)
}

// Says whether the library has one issue. The whole statement has to be accepted, and not just the
// part about that issue.
export fn look_up(statement: Str, history: History, query: Query) -> Answer fails Problem {
  claim never panics
  claim terminates
  claim succeeds == is_accepted(statement, history)
  claim if fails problem { is_true_reason(problem.reason, statement, history) }
  claim if succeeds and result is :held(issue) | :missing(issue) {
    was_published(history, issue)
      and is_meant(query, issue, history)
      and (result is :held(_)) == any_covers(read_statement(statement).ranges, issue)
  }

  claim if succeeds and result is :not_published {
    every issue: Issue { not is_meant(query, issue, history) }
  }

  // Nobody is told that a number of the periods wasn't published, unless the history skips it.
  claim if succeeds and query.series is :regular and is_due(history, query.volume, query.number) {
    (result is :not_published) == is_skipped(history, query.volume, query.number)
  }

  magazine = Magazine(history)
  is_held = mark_statement(statement, magazine)
  at = find_meant(query, magazine) else return :not_published
  if is_held[at] { :held(magazine.issues[at]) } else { :missing(magazine.issues[at]) }
}

// Says which issues came out in a year, in a month or on a day, and whether the library has each.
export fn look_up_date(statement: Str, history: History, date: Date) -> DateAnswer fails Problem {
  claim never panics
  claim terminates
  claim succeeds == (is_accepted(statement, history) and date.is_real())
  claim if fails problem {
    if is_accepted(statement, history) {
      problem.reason is :bad_date
    } else {
      is_true_reason(problem.reason, statement, history)
    }
  }

  claim if succeeds { are_in_order(result.found.map(found => found.issue)) }
  claim if succeeds {
    every found: Found {
      result.found.has(found)
        == (was_published(history, found.issue)
          and is_dated(history, found.issue, found.date)
          and found.date.overlaps(date.span())
          and found.is_held == any_covers(read_statement(statement).ranges, found.issue))
    }
  }

  claim if succeeds {
    result.undated == history.issues().count(issue => is_undated(history, issue))
  }

  // Nobody is told that every issue has a date while one doesn't.
  claim if succeeds and result.undated == 0 {
    every issue: Issue {
      not (was_published(history, issue) and is_undated(history, issue))
    }
  }

  magazine = Magazine(history)
  is_held = mark_statement(statement, magazine)
  if not date.is_real() {
    fail Problem { reason: :bad_date, message: "the lookup asks for an impossible date, {date}" }
  }

  find_dated(date, magazine, is_held)
}

// Describes a shelf list, which may be in any order, and may have several copies of an issue.
export fn summarize(
  shelf: [Issue],
  history: History,
  with_dates: Bool = false,
  is_joined: Bool = false,
) -> Summary fails Problem {
  // Only the writer's check of its own text can panic.
  claim never panics except [write_statement]
  claim terminates

  // It's refused only for a bad history, or for an issue that was never published.
  claim succeeds == (is_valid(history) and every issue in shelf { was_published(history, issue) })
  claim if fails problem {
    problem.reason == if is_valid(history) { Reason.not_published } else { Reason.bad_history }
  }

  // The statement expands to exactly the issues supplied.
  claim if succeeds { is_accepted(result.statement, history) }
  claim if succeeds {
    every issue: Issue {
      expand(result.statement, history).has(issue) == shelf.has(issue)
    }
  }

  // A volume is shown without issue numbers only when every issue published in it is held.
  claim if succeeds {
    every range in read_statement(result.statement).ranges {
      every issue: Issue {
        if was_published(history, issue) and shows_bare(range, issue.volume) { shelf.has(issue) }
      }
    }
  }

  // A volume that's still coming out is never shown without them.
  claim if succeeds {
    every range in read_statement(result.statement).ranges {
      every volume in history.still_coming_out { not shows_bare(range, volume) }
    }
  }

  // Nor does a range run past where that volume's later issues would be shelved, or across a hole.
  claim if succeeds {
    every range in read_statement(result.statement).ranges { not claims_growth(range, history) }
  }

  claim if succeeds and not is_joined {
    is_compact(read_statement(result.statement).ranges, result.missing, history)
  }

  claim if succeeds and is_joined {
    is_fully_joined(read_statement(result.statement).ranges, result.missing, history)
  }

  // On request, each issue or bare volume that it names has its date, if the history gives it one.
  claim if succeeds {
    stated = read_statement(result.statement)
    if with_dates {
      are_dates_of_ends(stated.dates, stated.ranges, history)
    } else {
      stated.dates.is_empty()
    }
  }

  // What's missing is all that was published and isn't held, once each, and nothing else.
  claim if succeeds { are_in_order(result.missing) }
  claim if succeeds {
    every issue: Issue {
      result.missing.has(issue) == (was_published(history, issue) and not shelf.has(issue))
    }
  }

  // A number that was never published is never reported as missing.
  claim if succeeds {
    every issue in result.missing { not is_unpublished(history, issue) }
  }

  // Nor is one that a combined issue replaces, unless the history gives it as a special issue too.
  claim if succeeds {
    every issue in result.missing {
      history.special_issues.has(issue) or every special in history.special_issues {
        not stands_in(history, special, issue.volume, issue.first)
      }
    }
  }

  // The sentence words gaps that are all true, and that leave out nothing that's missing.
  claim if succeeds {
    any said: List<Range> {
      result.sentence == wording(said)
        and (every gap in said { is_true_gap(gap, shelf, history) })
        and every issue in result.missing { any_covers(said, issue) }
    }
  }

  // A cardholder is told that the library has everything exactly when it does.
  claim if succeeds {
    (result.sentence == "The library has every issue that was published.")
      == result.missing.is_empty()
  }

  magazine = Magazine(history)
  is_held = magazine.mark_shelf(shelf)
  gaps = missing_ranges(magazine, is_held)
  prove every gap in gaps { is_true_gap(gap, shelf, history) } by {
    gap_is_true(gap, magazine, shelf)
  }

  missing = magazine.select(is_held, false)
  prove if gaps.first() is some(gap) {
    any issue in magazine.issues { covers(gap, issue) and missing.has(issue) }
  }

  ranges = statement_ranges(magazine, is_held, is_joined)
  dates: List<DatedPlace> = if with_dates { dates_of_ends(ranges, magazine) } else { [] }
  Summary {
    statement: write_statement(Statement { ranges, dates }),
    sentence: describe_gaps(gaps),
    missing,
  }
}

// Adding, changing or removing dates, in a statement or its history, can only get it refused.
pub proof fn dates_never_change_coverage(a: Str, a_history: History, b: Str, b_history: History) {
  require differ_only_in_dates(a_history, b_history)
  claim if expand(a, a_history) returns a_issues and expand(b, b_history) returns b_issues {
    read_statement(a).ranges != read_statement(b).ranges
      or every issue: Issue { a_issues.has(issue) == b_issues.has(issue) }
  }

  dates_publish_nothing(a_history, b_history)
}

// Asking for dates adds them to the statement, and changes nothing else.
pub proof fn dates_are_only_added(shelf: [Issue], history: History, is_joined: Bool) {
  claim if summarize(shelf, history, false, is_joined) returns plain
      and summarize(shelf, history, true, is_joined) returns dated {
    read_statement(dated.statement).ranges == read_statement(plain.statement).ranges
      and dated.sentence == plain.sentence
      and dated.missing == plain.missing
  }
}

// Joining changes neither the sentence nor the missing issues, and makes up no end of a range.
pub proof fn only_ranges_are_joined(shelf: [Issue], history: History, with_dates: Bool) {
  claim if summarize(shelf, history, with_dates, false) returns plain
      and summarize(shelf, history, with_dates, true) returns joined {
    joined.sentence == plain.sentence
      and joined.missing == plain.missing
      and every range in read_statement(joined.statement).ranges {
        has_ends_of(range, read_statement(plain.statement).ranges)
      }
  }
}

// A stored statement is still accepted, and still means the same shelf, as listed volumes grow.
pub proof fn statement_outlasts_growth(
  shelf: [Issue],
  history: History,
  later: History,
  with_dates: Bool,
  is_joined: Bool,
) {
  require is_valid(later) and has_grown(history, later)
  require not with_dates or keeps_dates(history, later)
  claim if summarize(shelf, history, with_dates, is_joined) returns summary {
    is_accepted(summary.statement, later) and every issue: Issue {
      expand(summary.statement, later).has(issue) == shelf.has(issue)
    }
  }

  if summarize(shelf, history, with_dates, is_joined) returns summary {
    if read_statement(summary.statement) returns stated {
      prove every range in stated.ranges { is_unchanged(range, history, later) } by {
        range_outlasts_growth(range, history, later)
      }

      prove every dated in stated.dates { agrees(later, dated) } by {
        date_outlasts_growth(dated, history, later)
      }
    }
  }
}
