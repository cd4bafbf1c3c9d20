// A magazine's numbering history, and the issues that it stands for.

part refusals, listing, dating

import ./date { DateSpan }
import ./issue { Issue, Series, are_in_order, carries }
import ./numbers { Numbers, is_among, is_in_any, merged }
import ./periods { Period, is_scheduled, opening_number }
import ./problem { Problem }
import ./schedule { can_date, date_at }
import ./spanning {
  Alias, aliases_of, are_aliases_of, dates_never_change_spanning, replaced_by, replaces, spans,
  takes_number,
}

pub data DatedIssue { issue: Issue, date: DateSpan }

pub data History {
  periods: List<Period>,
  // Combined issues, supplements and extras. Each replaces any numbers of a period that it carries,
  // in its own volume and in any other that it spans.
  special_issues: List<Issue> = [],
  // Numbers that were skipped. Each has to be one that the periods give that volume.
  unpublished: List<Numbers> = [],
  // Volumes that may gain more issues, so a statement always gives their numbers.
  still_coming_out: List<Int> = [],
  // The special issues that have dates of their own. Any other is dated by the numbers it replaces.
  special_dates: List<DatedIssue> = [],
}

// Whether the history says that this very issue came out. It's the meaning of a History.
pub spec fn was_published(history: History, issue: Issue) -> Bool {
  history.special_issues.has(issue)
    or (is_single_number(issue)
      and (any period in history.periods { is_scheduled(period, issue.volume, issue.first) })
      and not is_excepted(history, issue.volume, issue.first))
}

// Whether a special issue came out in place of this number, in a volume that it spans.
pub spec fn stands_in(history: History, issue: Issue, volume: Int, number: Int) -> Bool {
  history.special_issues.has(issue)
    and replaces(issue, history.periods, volume, number)
    and not is_skipped(history, volume, number)
}

// Whether the periods give a volume this number.
pub spec fn is_due(history: History, volume: Int, number: Int) -> Bool {
  any period in history.periods { is_scheduled(period, volume, number) }
}

// Whether an issue of the volume carries this number, or its periods give it.
pub spec fn has_number(history: History, volume: Int, series: Series, number: Int) -> Bool {
  (series is :regular and is_due(history, volume, number)) or any issue: Issue {
    was_published(history, issue) and carries(issue, volume, series, number)
  }
}

pub spec fn is_skipped(history: History, volume: Int, number: Int) -> Bool {
  is_among(history.unpublished, volume, number)
}

spec fn is_single_number(issue: Issue) -> Bool {
  issue.series is :regular and issue.first == issue.last
}

spec fn is_excepted(history: History, volume: Int, number: Int) -> Bool {
  is_among(history.unpublished, volume, number)
    or any issue in history.special_issues { replaces(issue, history.periods, volume, number) }
}

// Whether the history lists any of the issue's numbers as unpublished.
pub spec fn is_unpublished(history: History, issue: Issue) -> Bool {
  issue.series is :regular and any skipped in history.unpublished {
    skipped.volume == issue.volume and skipped.first <= issue.last and issue.first <= skipped.last
  }
}

// Returns every issue that was published, in shelf order.
pub fn History.issues(self) -> List<Issue> fails Problem {
  claim succeeds == is_valid(self)
  claim if fails { fails Problem { reason: :bad_history, .. } }
  claim if succeeds { are_in_order(result) }
  claim if succeeds {
    every issue: Issue { result.has(issue) == was_published(self, issue) }
  }

  // However the history is put together, no issue carries a number that it lists as unpublished.
  claim if succeeds {
    every issue in result { not is_unpublished(self, issue) }
  }

  // No skip is without effect, which would leave the number that was meant to be called missing.
  claim if succeeds {
    every volume: Int {
      every number: Int {
        not is_skipped(self, volume, number) or is_due(self, volume, number)
      }
    }
  }

  @check_skips()
  for period in @periods { check_period(period) }
  @check_skips_are_due()
  @check_dates()

  // Working out the volumes that each issue spans is slow, so it's done once for both of its uses.
  aliases = aliases_of(@special_issues, @periods)
  @check_issues_are_given_once(aliases)
  issues = checked_in_shelf_order(@special_issues + single_issues(@periods, @exceptions(aliases)))
  check_still_coming_out(@still_coming_out, issues)
  issues
}

// Returns the numbers that the periods give these volumes.
pub fn History.due_in(self, volumes: [Int]) -> List<Numbers> {
  proved require volumes.is_sorted() and every period in @periods { period.is_well_formed() }
  claim every run in result { run.first <= run.last }
  claim every volume in volumes {
    every number: Int {
      is_among(result, volume, number) == is_due(self, volume, number)
    }
  }

  var due = List<Numbers>()
  for at, period in @periods {
    invariant every volume in volumes {
      every number: Int {
        is_among(due, volume, number)
          == any earlier in @periods[..at] { is_scheduled(earlier, volume, number) }
      }
    }

    due.append(period.numbers_in_each(volumes))
  }

  due
}

// Returns the special issue that came out in place of a volume's number. If several did, it's the
// one in the earliest volume, so that the order of the history's entries doesn't matter.
pub fn History.stand_in(self, volume: Int, number: Int) -> Issue? {
  proved require is_valid(self)
  claim if result is some(issue) { stands_in(self, issue, volume, number) }
  claim if result is none {
    every issue in @special_issues { not stands_in(self, issue, volume, number) }
  }

  if is_in_any(@unpublished, volume, number) { return none }

  @special_issues
    .filter(issue => takes_number(issue, @periods, volume, number))
    .min_by(issue => issue.volume)
}
