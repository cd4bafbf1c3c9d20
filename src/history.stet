// A magazine's numbering history, and the issues that it stands for.

part dating, growth

import ./date { DateSpan }
import ./issue { Issue, Series, are_in_order, carries }
import ./numbers { Numbers, are_apart, is_among, is_in_any, lowest_in, merged }
import ./periods { Period, is_scheduled, opening_number }
import ./problem { Problem }
import ./schedule { can_date, date_at }
import ./spanning {
  Alias, aliases_of, are_aliases_of, dates_never_change_spanning, replaced_by, replaces, spans,
  takes_number,
}

pub data DatedIssue { issue: Issue, date: DateSpan }

pub data History {
  periods: List<Period>,
  // Combined issues, supplements and extras. Each replaces any numbers of a period that it carries,
  // in its own volume and in any other that it spans.
  special_issues: List<Issue> = [],
  // Numbers that were skipped. Each has to be one that the periods give that volume.
  unpublished: List<Numbers> = [],
  // Volumes that may gain more issues, so a statement always gives their numbers.
  still_coming_out: List<Int> = [],
  // The special issues that have dates of their own. Any other is dated by the numbers it replaces.
  special_dates: List<DatedIssue> = [],
}

// Whether the history says that this very issue came out. It's the meaning of a History.
pub spec fn was_published(history: History, issue: Issue) -> Bool {
  history.special_issues.has(issue)
    or (is_single_number(issue)
      and (any period in history.periods { is_scheduled(period, issue.volume, issue.first) })
      and not is_excepted(history, issue.volume, issue.first))
}

// Whether a special issue came out in place of this number, in a volume that it spans.
pub spec fn stands_in(history: History, issue: Issue, volume: Int, number: Int) -> Bool {
  history.special_issues.has(issue)
    and replaces(issue, history.periods, volume, number)
    and not is_skipped(history, volume, number)
}

// Whether the periods give a volume this number.
pub spec fn is_due(history: History, volume: Int, number: Int) -> Bool {
  any period in history.periods { is_scheduled(period, volume, number) }
}

// Whether an issue of the volume carries this number, or its periods give it.
pub spec fn has_number(history: History, volume: Int, series: Series, number: Int) -> Bool {
  (series is :regular and is_due(history, volume, number)) or any issue: Issue {
    was_published(history, issue) and carries(issue, volume, series, number)
  }
}

pub spec fn is_skipped(history: History, volume: Int, number: Int) -> Bool {
  is_among(history.unpublished, volume, number)
}

spec fn is_single_number(issue: Issue) -> Bool {
  issue.series is :regular and issue.first == issue.last
}

spec fn is_excepted(history: History, volume: Int, number: Int) -> Bool {
  is_among(history.unpublished, volume, number)
    or any issue in history.special_issues { replaces(issue, history.periods, volume, number) }
}

// Whether the history lists any of the issue's numbers as unpublished.
pub spec fn is_unpublished(history: History, issue: Issue) -> Bool {
  issue.series is :regular and any skipped in history.unpublished {
    skipped.volume == issue.volume and skipped.first <= issue.last and issue.first <= skipped.last
  }
}

// Whether a history is well formed, and doesn't contradict itself.
pub spec fn is_valid(history: History) -> Bool {
  is_consistent(history)
    and gives_each_issue_once(history)
    and has_sound_dates(history)
    and (every skipped in history.unpublished { are_all_due(history, skipped) })
    and every volume in history.still_coming_out {
      any issue: Issue { was_published(history, issue) and issue.volume == volume }
    }
}

// Two periods may share a volume, but can't both bring out one number.
spec fn is_consistent(history: History) -> Bool {
  (every period in history.periods { period.is_well_formed() })
    and (every skipped in history.unpublished { skipped.is_well_formed() })
    and (every issue in history.special_issues {
      issue.is_well_formed() and not is_unpublished(history, issue)
    })
    and share_no_number(history.special_issues)
    and every issue: Issue {
      if is_single_number(issue) and not is_excepted(history, issue.volume, issue.first) {
        times_scheduled(history.periods, issue) <= 1
      }
    }
}

// Whether no combined issue is given again, in another volume that it spans.
spec fn gives_each_issue_once(history: History) -> Bool {
  every issue in history.special_issues {
    every other in history.special_issues {
      if issue.series is :regular and other == Issue { ..issue, volume: other.volume } {
        other == issue or not spans(issue, history.periods, other.volume)
      }
    }
  }
}

spec fn are_all_due(history: History, run: Numbers) -> Bool {
  every number in run.first..=run.last { is_due(history, run.volume, number) }
}

spec fn share_no_number(issues: [Issue]) -> Bool {
  every j in 0..issues.size {
    every i in 0..j {
      issues[i].precedes(issues[j]) or issues[j].precedes(issues[i])
    }
  }
}

spec fn times_scheduled(periods: [Period], issue: Issue) -> Int {
  periods.count(period => is_scheduled(period, issue.volume, issue.first))
}

// Returns every issue that was published, in shelf order.
pub fn History.issues(self) -> List<Issue> fails Problem {
  claim succeeds == is_valid(self)
  claim if fails { fails Problem { reason: :bad_history, .. } }
  claim if succeeds { are_in_order(result) }
  claim if succeeds {
    every issue: Issue { result.has(issue) == was_published(self, issue) }
  }

  // However the history is put together, no issue carries a number that it lists as unpublished.
  claim if succeeds {
    every issue in result { not is_unpublished(self, issue) }
  }

  // No skip is without effect, which would leave the number that was meant to be called missing.
  claim if succeeds {
    every volume: Int {
      every number: Int {
        not is_skipped(self, volume, number) or is_due(self, volume, number)
      }
    }
  }

  @check_skips()
  for period in @periods { check_period(period) }
  @check_skips_are_due()
  @check_dates()

  // Working out the volumes that each issue spans is slow, so it's done once for both of its uses.
  aliases = aliases_of(@special_issues, @periods)
  @check_issues_are_given_once(aliases)
  issues = in_shelf_order(@special_issues + single_issues(@periods, @exceptions(aliases)))
  check_still_coming_out(@still_coming_out, issues)
  issues
}

// A mistyped volume would leave the real one to be written bare.
fn check_still_coming_out(volumes: [Int], issues: [Issue]) fails Problem {
  proved require are_in_order(issues)
  claim succeeds == every volume in volumes {
    any issue in issues { issue.volume == volume }
  }

  claim if fails { fails Problem { reason: :bad_history, .. } }

  for volume in volumes {
    at = issues.partition_point(issue => issue.volume < volume)
    if at == issues.size or issues[at].volume != volume {
      fail bad_history("lists v.{volume} as still coming out, but has no issue of it")
    }
  }
}

fn History.check_skips(self) fails Problem {
  claim succeeds
    == ((every skipped in @unpublished { skipped.is_well_formed() })
      and every issue in @special_issues { not is_unpublished(self, issue) })
  claim if fails { fails Problem { reason: :bad_history, .. } }

  for skipped in @unpublished {
    if not (0 <= skipped.volume and 0 <= skipped.first <= skipped.last) {
      fail bad_history("skips {skipped}, which is negative or backwards")
    }
  }

  skips_by_volume = @unpublished.group_by(skipped => skipped.volume)
  for issue in @special_issues {
    if issue.series is :regular and skips_by_volume.get(issue.volume) is some(skips) {
      if skips.any(skipped => skipped.first <= issue.last and issue.first <= skipped.last) {
        fail bad_history("has {issue}, but also lists a number of it as unpublished")
      }
    }
  }
}

// A skip under the wrong volume would leave the real number to be reported as missing.
fn History.check_skips_are_due(self) fails Problem {
  proved require every period in @periods { period.is_well_formed() }
  proved require every skipped in @unpublished { skipped.is_well_formed() }
  claim succeeds == every skipped in @unpublished { are_all_due(self, skipped) }
  claim if fails { fails Problem { reason: :bad_history, .. } }

  volumes = Set.of(@unpublished.map(skipped => skipped.volume)).keys().sorted()
  due = merged(@due_in(volumes))
  for skipped in @unpublished {
    if not skipped.is_within(due) {
      fail bad_history(
        "skips {skipped}, but its periods don't give that volume all of those numbers"
      )
    }
  }
}

// Returns the numbers that the periods give these volumes.
fn History.due_in(self, volumes: [Int]) -> List<Numbers> {
  proved require volumes.is_sorted() and every period in @periods { period.is_well_formed() }
  claim every run in result { run.first <= run.last }
  claim every volume in volumes {
    every number: Int {
      is_among(result, volume, number) == is_due(self, volume, number)
    }
  }

  var due = List<Numbers>()
  for at, period in @periods {
    invariant every volume in volumes {
      every number: Int {
        is_among(due, volume, number)
          == any earlier in @periods[..at] { is_scheduled(earlier, volume, number) }
      }
    }

    due.append(period.numbers_in_each(volumes))
  }

  due
}

// One issue that's given under two volumes would count twice, and one of them would be missing.
fn History.check_issues_are_given_once(self, aliases: [Alias]) fails Problem {
  proved require are_aliases_of(aliases, @special_issues, @periods)
  claim succeeds == gives_each_issue_once(self)
  claim if fails { fails Problem { reason: :bad_history, .. } }

  if aliases.is_empty() { return }
  given = Set.of(@special_issues)
  for alias in aliases {
    (issue, again) = (alias.issue, Issue { ..alias.issue, volume: alias.volume })
    if given.has(again) {
      (earlier, later) = if issue.precedes(again) { (issue, again) } else { (again, issue) }
      fail bad_history("has both {earlier} and {later}, which are one issue in two volumes")
    }
  }
}

// Returns the regular numbers that didn't come out as a period's single issues.
fn History.exceptions(self, take aliases: List<Alias>) -> List<Numbers> {
  proved require are_aliases_of(aliases, @special_issues, @periods)
  claim every volume: Int {
    every number: Int {
      is_among(result, volume, number) == is_excepted(self, volume, number)
    }
  }

  var exceptions = @unpublished
  exceptions.append(@special_issues.filter_map(issue => if issue.series is :regular {
    numbers_under(issue.volume, issue)
  } else {
    none
  }))

  exceptions.append(aliases.map(alias => numbers_under(alias.volume, alias.issue)))
  exceptions
}

fn numbers_under(volume: Int, issue: Issue) -> Numbers {
  Numbers { volume, first: issue.first, last: issue.last }
}

// Returns the special issue that came out in place of a volume's number. If several did, it's the
// one in the earliest volume, so that the order of the history's entries doesn't matter.
pub fn History.stand_in(self, volume: Int, number: Int) -> Issue? {
  proved require is_valid(self)
  claim if result is some(issue) { stands_in(self, issue, volume, number) }
  claim if result is none {
    every issue in @special_issues { not stands_in(self, issue, volume, number) }
  }

  if is_in_any(@unpublished, volume, number) { return none }

  @special_issues
    .filter(issue => takes_number(issue, @periods, volume, number))
    .min_by(issue => issue.volume)
}

// Returns an issue for each number of the periods that isn't an exception.
fn single_issues(periods: [Period], exceptions: [Numbers]) -> List<Issue> {
  proved require every period in periods { period.is_well_formed() }
  claim every issue: Issue {
    if is_single_number(issue) and not is_among(exceptions, issue.volume, issue.first) {
      result.count_of(issue) == times_scheduled(periods, issue)
    }
  }

  claim every issue: Issue {
    result.has(issue)
      == (is_single_number(issue)
        and (any period in periods { is_scheduled(period, issue.volume, issue.first) })
        and not is_among(exceptions, issue.volume, issue.first))
  }

  exceptions_by_volume = exceptions.group_by(numbers => numbers.volume)
  var issues = List<Issue>()
  for at, period in periods {
    invariant every issue: Issue {
      if is_single_number(issue) and not is_among(exceptions, issue.volume, issue.first) {
        issues.count_of(issue) == times_scheduled(periods[..at], issue)
      }
    }

    spec before = issues
    for offset in 0..period.last_volume - period.first_volume + 1 {
      invariant every issue: Issue {
        issues.has(issue)
          == (before.has(issue)
            or (is_single_number(issue)
              and issue.volume < period.first_volume + offset
              and is_scheduled(period, issue.volume, issue.first)
              and not is_among(exceptions, issue.volume, issue.first)))
      }

      invariant every issue: Issue {
        if is_single_number(issue) and not is_among(exceptions, issue.volume, issue.first) {
          issues.count_of(issue)
            == before.count_of(issue)
              + if issue.volume < period.first_volume + offset
                  and is_scheduled(period, issue.volume, issue.first) {
                    1
                  } else {
                    0
                  }
        }
      }

      volume = period.first_volume + offset
      in_volume = exceptions_by_volume.get(volume) else []
      issues.append(single_issues_in(period.numbers_in(volume), in_volume))
    }
  }

  issues
}

fn check_period(period: Period) fails Problem {
  claim succeeds == period.is_well_formed()
  claim if fails { fails Problem { reason: :bad_history, .. } }

  if not 0 <= period.first_volume <= period.last_volume {
    fail bad_period(period, "is negative or backwards")
  }

  if period.numbers_per_volume < 1 {
    fail bad_period(period, "needs at least one number per volume")
  }

  volumes = (period.last_volume - period.first_volume).checked_add(1)
    else fail bad_period(period, "is too long")
  if period.continuous_from is some(start) {
    if start < 0 { fail bad_period(period, "begins at a negative number") }
    if i128(start) + i128(volumes) * i128(period.numbers_per_volume) - 1 > i128(Int.max_value()) {
      fail bad_period(period, "has numbers that are too large")
    }
  }
}

fn bad_period(period: Period, fault: Str) -> Problem {
  bad_history("has a period v.{period.first_volume}-{period.last_volume} that {fault}")
}

// Returns an issue for each of these numbers that isn't an exception.
fn single_issues_in(run: Numbers, exceptions: [Numbers]) -> List<Issue> {
  proved require 0 <= run.first <= run.last and run.last - run.first < Int.max_value()
  proved require every exception in exceptions { exception.volume == run.volume }
  claim every issue: Issue { result.count_of(issue) <= 1 }
  claim every issue: Issue {
    result.has(issue)
      == (is_single_number(issue)
        and issue.volume == run.volume
        and run.first <= issue.first <= run.last
        and not is_among(exceptions, run.volume, issue.first))
  }

  var is_left_out = List.filled(run.last - run.first + 1, false)
  for at, exception in exceptions {
    invariant every offset, is_out in is_left_out {
      is_out == is_among(exceptions[..at], run.volume, run.first + offset)
    }

    first = max(exception.first, run.first)
    last = min(exception.last, run.last)
    if first <= last {
      is_left_out[first - run.first..last - run.first + 1].fill(true)
    }
  }

  var issues = List<Issue>()
  for offset, is_out in is_left_out {
    number = run.first + offset
    if not is_out {
      issues.push(Issue { volume: run.volume, first: number, last: number })
    }
  }

  issues
}

// Sorts the issues, and fails unless each is well formed and has its numbers to itself.
fn in_shelf_order(take issues: List<Issue>) -> List<Issue> fails Problem {
  claim succeeds
    == ((every issue in old issues { issue.is_well_formed() }) and share_no_number(old issues))
  claim if fails { fails Problem { reason: :bad_history, .. } }
  claim if succeeds { are_in_order(result) }
  claim if succeeds {
    every issue: Issue { result.has(issue) == (old issues).has(issue) }
  }

  issues.sort_by(issue => (issue.volume, Int(issue.series), issue.first))
  for at, issue in issues {
    if not issue.is_well_formed() {
      fail bad_history("has {issue}, which is negative or backwards")
    }

    if at > 0 and not issues[at - 1].precedes(issue) {
      fail bad_history("has both {issues[at - 1]} and {issue}, which share a number")
    }
  }

  issues
}

fn bad_history(fault: Str) -> Problem {
  Problem { reason: :bad_history, message: "the history {fault}" }
}
