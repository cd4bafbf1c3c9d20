// The dates of what a statement names, which are an issue's date and a bare volume's years.

import ./date { DateSpan }
import ./history { History, is_dated, is_valid, was_published }
import ./issue { Issue, carries }
import ./magazine { Magazine }
import ./problem { Problem }
import ./range { DatedPlace, Place, Range, is_end }

// Whether this is the date that the history gives a place. An undated place has no such date.
pub spec fn is_date_of(history: History, place: Place, date: DateSpan) -> Bool {
  match place {
    :volume(volume) => are_years_of(history, volume, date)
    :issue(named) => any issue: Issue {
      was_published(history, issue)
        and carries(issue, named.volume, named.series, named.first)
        and is_dated(history, issue, date)
    }
  }
}

spec fn are_years_of(history: History, volume: Int, years: DateSpan) -> Bool {
  years == years.years()
    and (any date: DateSpan {
      is_in_volume(history, volume, date) and date.first.year == years.first.year
    })
    and (any date: DateSpan {
      is_in_volume(history, volume, date) and date.last.year == years.last.year
    })
    and every date: DateSpan {
      not is_in_volume(history, volume, date) or years.takes_in(date)
    }
}

// Whether one of the volume's issues has this date, leaving out its supplements.
spec fn is_in_volume(history: History, volume: Int, date: DateSpan) -> Bool {
  any issue: Issue {
    was_published(history, issue)
      and (issue.volume, issue.series) == (volume, :regular)
      and is_dated(history, issue, date)
  }
}

// Whether a statement's date overlaps the history's, or the history has none to compare it with.
pub spec fn agrees(history: History, dated: DatedPlace) -> Bool {
  every date: DateSpan {
    not is_date_of(history, dated.place, date) or date.overlaps(dated.date)
  }
}

// Either the number or the date of such a place is wrong, and we can't tell which.
pub fn check_dates(dates: [DatedPlace], magazine: Magazine) fails Problem {
  claim succeeds == every dated in dates { agrees(magazine.history, dated) }
  claim if fails { fails Problem { reason: :not_published, .. } }

  true_dates = dates_of_places(dates.map(dated => dated.place), magazine)
  for at, dated in dates {
    if true_dates[at] is some(date) and not date.overlaps(dated.date) {
      message = "the statement has {dated}, but the history dates that {date}"
      fail Problem { reason: :not_published, message }
    }
  }
}

// Whether these are the history's dates for the ends of the ranges, with none left out.
pub spec fn are_dates_of_ends(dates: [DatedPlace], ranges: [Range], history: History) -> Bool {
  every dated: DatedPlace {
    dates.has(dated)
      == ((any range in ranges { is_end(range, dated.place) })
        and is_date_of(history, dated.place, dated.date))
  }
}

// Returns the dates that are written with these ranges.
pub fn dates_of_ends(ranges: [Range], magazine: Magazine) -> List<DatedPlace> {
  claim are_dates_of_ends(result, ranges, magazine.history)
  claim every dated in result { agrees(magazine.history, dated) }

  places = ranges.flat_map(range => range.ends())
  var dates = List<DatedPlace>()
  found = dates_of_places(places, magazine)
  prove every place: Place {
    places.has(place) == any range in ranges { is_end(range, place) }
  }

  for at, date in found {
    invariant every dated in dates {
      places.has(dated.place)
        and is_date_of(magazine.history, dated.place, dated.date)
        and agrees(magazine.history, dated)
    }

    invariant every i in 0..at {
      found[i] is not some(known) or dates.has(DatedPlace { place: places[i], date: known })
    }

    if date is some(known) { dates.push(DatedPlace { place: places[at], date: known }) }
  }

  dates
}

// Returns the date of each place, or none for one that's undated.
fn dates_of_places(places: [Place], magazine: Magazine) -> List<DateSpan?> {
  claim result.size == places.size
  claim every at, place in places {
    every date: DateSpan {
      (result[at] == date) == is_date_of(magazine.history, place, date)
    }
  }

  claim every date in result { date is not some(known) or known.overlaps(known) }

  // A statement with no dates doesn't have to wait for all of the magazine's to be worked out.
  if places.is_empty() { return [] }

  dates = magazine.history.dates_of(magazine.issues)
  years = years_by_volume(magazine.issues, dates)
  proof years_are_right(years, magazine, dates)
  places.map(place => match place {
    :volume(volume) => years.get(volume)
    :issue(named) => date_of_issue(named, magazine, dates)
  })
}

fn date_of_issue(named: Issue, magazine: Magazine, dates: [DateSpan?]) -> DateSpan? {
  proved require dates.size == magazine.issues.size
  claim never panics
  claim terminates
  claim every date: DateSpan {
    (result == date) == any at, issue in magazine.issues {
      carries(issue, named.volume, named.series, named.first) and dates[at] == date
    }
  }

  dates[try magazine.find_number(named.volume, named.series, named.first)]
}

fn years_by_volume(issues: [Issue], dates: [DateSpan?]) -> Map<Int, DateSpan> {
  proved require dates.size == issues.size
  proved require every date in dates { date is not some(known) or known.is_well_formed() }
  claim have_ends_among(result, issues, dates) and years_take_in(result, issues, dates, issues.size)

  var years = Map<Int, DateSpan>()
  for at, issue in issues {
    invariant have_ends_among(years, issues, dates) and years_take_in(years, issues, dates, at)

    if issue.series is :regular and dates[at] is some(date) {
      years[issue.volume] = date.years().joined_to(years.get(issue.volume))
    }
  }

  years
}

// Whether each volume's first and last years are those of regular issues of it.
spec fn have_ends_among(years: Map<Int, DateSpan>, issues: [Issue], dates: [DateSpan?]) -> Bool {
  every volume, span in years {
    span == span.years()
      and span.overlaps(span)
      and (any at in 0..issues.size {
        counted(issues, dates, at, volume) is some(date) and date.first.year == span.first.year
      })
      and any at in 0..issues.size {
        counted(issues, dates, at, volume) is some(date) and date.last.year == span.last.year
      }
  }
}

// Whether the years take in the dates of the regular issues before position `end`.
spec fn years_take_in(
  years: Map<Int, DateSpan>,
  issues: [Issue],
  dates: [DateSpan?],
  end: Int,
) -> Bool {
  every at, issue in issues {
    if at < end and counted(issues, dates, at, issue.volume) is some(date) {
      years.get(issue.volume) is some(span) and span.takes_in(date)
    }
  }
}

// The date of the issue at this position, if it counts toward the volume's years.
spec fn counted(issues: [Issue], dates: [DateSpan?], at: Int, volume: Int) -> DateSpan? {
  issue = try issues.get(at)
  if issue.volume == volume and issue.series is :regular { try dates.get(at) } else { none }
}

proof fn years_are_right(years: Map<Int, DateSpan>, magazine: Magazine, dates: [DateSpan?]) {
  require dates.size == magazine.issues.size
  require every at, issue in magazine.issues {
    every date: DateSpan {
      (dates[at] == date) == is_dated(magazine.history, issue, date)
    }
  }

  require have_ends_among(years, magazine.issues, dates),
    years_take_in(years, magazine.issues, dates, magazine.issues.size)
  claim every volume: Int {
    every date: DateSpan {
      (years.get(volume) == date) == are_years_of(magazine.history, volume, date)
    }
  }

  prove every volume: Int {
    every date: DateSpan {
      is_in_volume(magazine.history, volume, date)
        == any at in 0..magazine.issues.size { counted(magazine.issues, dates, at, volume) == date }
    }
  }

  prove every volume, span in years { are_years_of(magazine.history, volume, span) }
}

// Whether each issue that had a date is still there, with one that overlaps it.
pub spec fn keeps_dates(history: History, later: History) -> Bool {
  every issue: Issue {
    every date: DateSpan {
      if was_published(history, issue) and is_dated(history, issue, date) {
        was_published(later, issue)
          and any kept: DateSpan { is_dated(later, issue, kept) and kept.overlaps(date) }
      }
    }
  }
}

pub proof fn date_outlasts_growth(dated: DatedPlace, history: History, later: History) {
  require is_valid(later), keeps_dates(history, later), is_date_of(history, dated.place, dated.date)
  claim agrees(later, dated)

  if dated.place is :issue(named) {
    prove every a: Issue {
      every b: Issue {
        if was_published(later, a)
            and was_published(later, b)
            and carries(a, named.volume, named.series, named.first)
            and carries(b, named.volume, named.series, named.first) {
          a == b
        }
      }
    }
  }
}
