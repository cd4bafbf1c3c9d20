// A magazine's numbering history, and the issues that it stands for.

part dating, growth

import ./date { DateSpan }
import ./issue { Issue, Series, are_in_order, carries }
import ./numbers { Numbers, are_apart, is_among, is_in_any, lowest_in, merged }
import ./periods { Period, closing_number, is_in, is_scheduled, opening_number }
import ./problem { Problem }
import ./schedule { can_date, date_at }

pub data DatedIssue { issue: Issue, date: DateSpan }

pub data History {
  periods: List<Period>,
  // Combined issues, supplements and extras. Each replaces any numbers of a period that it carries,
  // in its own volume and in any other that it spans.
  special_issues: List<Issue> = [],
  // Numbers that were skipped. Each has to be one that the periods give that volume.
  unpublished: List<Numbers> = [],
  // Volumes that may gain more issues, so a statement always gives their numbers.
  still_coming_out: List<Int> = [],
  // The special issues that have dates of their own. Any other is dated by the numbers it replaces.
  special_dates: List<DatedIssue> = [],
}

// Whether the history says that this very issue came out. It's the meaning of a History.
pub spec fn was_published(history: History, issue: Issue) -> Bool {
  history.special_issues.has(issue)
    or (is_single_number(issue)
      and (any period in history.periods { is_scheduled(period, issue.volume, issue.first) })
      and not is_excepted(history, issue.volume, issue.first))
}

// Whether a special issue came out in place of this number, in a volume that it spans.
pub spec fn stands_in(history: History, issue: Issue, volume: Int, number: Int) -> Bool {
  history.special_issues.has(issue)
    and replaces(issue, history.periods, volume, number)
    and not is_skipped(history, volume, number)
}

// Whether the periods give a volume this number.
pub spec fn is_due(history: History, volume: Int, number: Int) -> Bool {
  any period in history.periods { is_scheduled(period, volume, number) }
}

// Whether an issue of the volume carries this number, or its periods give it.
pub spec fn has_number(history: History, volume: Int, series: Series, number: Int) -> Bool {
  (series is :regular and is_due(history, volume, number)) or any issue: Issue {
    was_published(history, issue) and carries(issue, volume, series, number)
  }
}

pub spec fn is_skipped(history: History, volume: Int, number: Int) -> Bool {
  is_among(history.unpublished, volume, number)
}

spec fn is_single_number(issue: Issue) -> Bool {
  issue.series is :regular and issue.first == issue.last
}

spec fn is_excepted(history: History, volume: Int, number: Int) -> Bool {
  is_among(history.unpublished, volume, number)
    or any issue in history.special_issues { replaces(issue, history.periods, volume, number) }
}

spec fn replaces(issue: Issue, periods: [Period], volume: Int, number: Int) -> Bool {
  issue.series is :regular and spans(issue, periods, volume) and issue.first <= number <= issue.last
}

// Whether a volume is the issue's own, or the issue reaches it from neighbor to neighbor.
spec fn spans(issue: Issue, periods: [Period], volume: Int) -> Bool {
  can_span(issue, periods, volume)
    and crosses_all(issue, periods, min(issue.volume, volume), max(issue.volume, volume))
}

// Only a combined issue spans a volume other than its own, and only one that has a period.
spec fn can_span(issue: Issue, periods: [Period], volume: Int) -> Bool {
  volume == issue.volume or (issue.first < issue.last and has_period(periods, volume))
}

spec fn crosses_all(issue: Issue, periods: [Period], earliest: Int, latest: Int) -> Bool {
  every earlier in earliest..latest {
    every later in earlier + 1..=latest {
      if can_span(issue, periods, earlier)
          and can_span(issue, periods, later)
          and has_none_between(periods, earlier, later) {
        if later <= issue.volume {
          reaches_back(issue, periods, earlier, later)
        } else {
          reaches_on(issue, periods, earlier, later)
        }
      }
    }
  }
}

// Whether the issue carries the earlier volume's last number and a higher one, and the numbering
// runs on from there.
spec fn reaches_back(issue: Issue, periods: [Period], earlier: Int, later: Int) -> Bool {
  not may_be_fresh_start(issue, periods) and any last in issue.first..issue.last {
    ends_at(periods, earlier, last)
      and if has_period(periods, later) {
        every period in periods {
          not is_in(period, later) or last < opening_number(period, later)
        }
      } else {
        is_continuous_at(periods, earlier, last)
      }
  }
}

// Whether the issue carries the later volume's first number and a lower one, and the numbering
// runs on to there.
spec fn reaches_on(issue: Issue, periods: [Period], earlier: Int, later: Int) -> Bool {
  any first in issue.first + 1..=issue.last {
    begins_at(periods, later, first)
      and if has_period(periods, earlier) {
        every period in periods {
          not is_in(period, earlier) or closing_number(period, earlier) < first
        }
      } else {
        is_continuous_at(periods, later, first)
      }
  }
}

// Whether the issue carries no.1, and not the first number of its own volume's periods.
spec fn may_be_fresh_start(issue: Issue, periods: [Period]) -> Bool {
  issue.first <= 1 <= issue.last
    and every number in issue.first..=issue.last { not begins_at(periods, issue.volume, number) }
}

spec fn is_continuous_at(periods: [Period], volume: Int, number: Int) -> Bool {
  any period in periods {
    period.continuous_from is not none and is_scheduled(period, volume, number)
  }
}

spec fn has_period(periods: [Period], volume: Int) -> Bool {
  any period in periods { is_in(period, volume) }
}

spec fn has_none_between(periods: [Period], earlier: Int, later: Int) -> Bool {
  every volume in earlier + 1..later { not has_period(periods, volume) }
}

spec fn begins_at(periods: [Period], volume: Int, number: Int) -> Bool {
  (any period in periods {
    is_in(period, volume) and opening_number(period, volume) == number
  })
    and every period in periods {
      not is_in(period, volume) or number <= opening_number(period, volume)
    }
}

spec fn ends_at(periods: [Period], volume: Int, number: Int) -> Bool {
  (any period in periods {
    is_in(period, volume) and closing_number(period, volume) == number
  })
    and every period in periods {
      not is_in(period, volume) or closing_number(period, volume) <= number
    }
}

// Whether the history lists any of the issue's numbers as unpublished.
pub spec fn is_unpublished(history: History, issue: Issue) -> Bool {
  issue.series is :regular and any skipped in history.unpublished {
    skipped.volume == issue.volume and skipped.first <= issue.last and issue.first <= skipped.last
  }
}

// Whether a history is well formed, and doesn't contradict itself.
pub spec fn is_valid(history: History) -> Bool {
  is_consistent(history)
    and gives_each_issue_once(history)
    and has_sound_dates(history)
    and (every skipped in history.unpublished { are_all_due(history, skipped) })
    and every volume in history.still_coming_out {
      any issue: Issue { was_published(history, issue) and issue.volume == volume }
    }
}

// Two periods may share a volume, but can't both bring out one number.
spec fn is_consistent(history: History) -> Bool {
  (every period in history.periods { period.is_well_formed() })
    and (every skipped in history.unpublished { skipped.is_well_formed() })
    and (every issue in history.special_issues {
      issue.is_well_formed() and not is_unpublished(history, issue)
    })
    and share_no_number(history.special_issues)
    and every issue: Issue {
      if is_single_number(issue) and not is_excepted(history, issue.volume, issue.first) {
        times_scheduled(history.periods, issue) <= 1
      }
    }
}

// Whether no combined issue is given again, in another volume that it spans.
spec fn gives_each_issue_once(history: History) -> Bool {
  every issue in history.special_issues {
    every other in history.special_issues {
      if issue.series is :regular and other == Issue { ..issue, volume: other.volume } {
        other == issue or not spans(issue, history.periods, other.volume)
      }
    }
  }
}

spec fn are_all_due(history: History, run: Numbers) -> Bool {
  every number in run.first..=run.last { is_due(history, run.volume, number) }
}

spec fn share_no_number(issues: [Issue]) -> Bool {
  every j in 0..issues.size {
    every i in 0..j {
      issues[i].precedes(issues[j]) or issues[j].precedes(issues[i])
    }
  }
}

spec fn times_scheduled(periods: [Period], issue: Issue) -> Int {
  periods.count(period => is_scheduled(period, issue.volume, issue.first))
}

// Returns every issue that was published, in shelf order.
pub fn History.issues(self) -> List<Issue> fails Problem {
  claim succeeds == is_valid(self)
  claim if fails { fails Problem { reason: :bad_history, .. } }
  claim if succeeds { are_in_order(result) }
  claim if succeeds {
    every issue: Issue { result.has(issue) == was_published(self, issue) }
  }

  // However the history is put together, no issue carries a number that it lists as unpublished.
  claim if succeeds {
    every issue in result { not is_unpublished(self, issue) }
  }

  // No skip is without effect, which would leave the number that was meant to be called missing.
  claim if succeeds {
    every volume: Int {
      every number: Int {
        not is_skipped(self, volume, number) or is_due(self, volume, number)
      }
    }
  }

  @check_exceptions()
  for period in @periods { check_period(period) }
  @check_skips_are_due()
  @check_dates()
  issues = in_shelf_order(@special_issues + single_issues(@periods, @exceptions()))
  check_still_coming_out(@still_coming_out, issues)
  issues
}

// A mistyped volume would leave the real one to be written bare.
fn check_still_coming_out(volumes: [Int], issues: [Issue]) fails Problem {
  proved require are_in_order(issues)
  claim succeeds == every volume in volumes {
    any issue in issues { issue.volume == volume }
  }

  claim if fails { fails Problem { reason: :bad_history, .. } }

  for volume in volumes {
    at = issues.partition_point(issue => issue.volume < volume)
    if at == issues.size or issues[at].volume != volume {
      fail bad_history("lists v.{volume} as still coming out, but has no issue of it")
    }
  }
}

fn History.check_exceptions(self) fails Problem {
  claim succeeds
    == ((every skipped in @unpublished { skipped.is_well_formed() })
      and every issue in @special_issues { not is_unpublished(self, issue) })
  claim if fails { fails Problem { reason: :bad_history, .. } }

  for skipped in @unpublished {
    if not (0 <= skipped.volume and 0 <= skipped.first <= skipped.last) {
      fail bad_history("skips {skipped}, which is negative or backwards")
    }
  }

  skips_by_volume = @unpublished.group_by(skipped => skipped.volume)
  for issue in @special_issues {
    if issue.series is :regular and skips_by_volume.get(issue.volume) is some(skips) {
      if skips.any(skipped => skipped.first <= issue.last and issue.first <= skipped.last) {
        fail bad_history("has {issue}, but also lists a number of it as unpublished")
      }
    }
  }
}

// A skip under the wrong volume would leave the real number to be reported as missing.
fn History.check_skips_are_due(self) fails Problem {
  proved require every period in @periods { period.is_well_formed() }
  proved require every skipped in @unpublished { skipped.is_well_formed() }
  claim succeeds == every skipped in @unpublished { are_all_due(self, skipped) }
  claim if fails { fails Problem { reason: :bad_history, .. } }

  volumes = Set.of(@unpublished.map(skipped => skipped.volume)).keys().sorted()
  due = merged(@due_in(volumes))
  for skipped in @unpublished {
    if not skipped.is_within(due) {
      fail bad_history(
        "skips {skipped}, but its periods don't give that volume all of those numbers"
      )
    }
  }
}

// Returns the numbers that the periods give these volumes.
fn History.due_in(self, volumes: [Int]) -> List<Numbers> {
  proved require volumes.is_sorted() and every period in @periods { period.is_well_formed() }
  claim every run in result { run.first <= run.last }
  claim every volume in volumes {
    every number: Int {
      is_among(result, volume, number) == is_due(self, volume, number)
    }
  }

  var due = List<Numbers>()
  for at, period in @periods {
    invariant every volume in volumes {
      every number: Int {
        is_among(due, volume, number)
          == any earlier in @periods[..at] { is_scheduled(earlier, volume, number) }
      }
    }

    due.append(period.numbers_in_each(volumes))
  }

  due
}

// Returns the regular numbers that didn't come out as a period's single issues. It also checks that
// no combined issue is given twice, since working out the volumes that each spans is slow.
fn History.exceptions(self) -> List<Numbers> fails Problem {
  proved require every period in @periods { period.is_well_formed() }
  claim succeeds == gives_each_issue_once(self)
  claim if fails { fails Problem { reason: :bad_history, .. } }
  claim if succeeds {
    every volume: Int {
      every number: Int {
        is_among(result, volume, number) == is_excepted(self, volume, number)
      }
    }
  }

  var exceptions = @unpublished, aliases = List<Alias>()
  for at, issue in @special_issues {
    invariant every volume: Int {
      every number: Int {
        is_among(exceptions, volume, number)
          == (is_among(@unpublished, volume, number)
            or any earlier in @special_issues[..at] { replaces(earlier, @periods, volume, number) })
      }
    }

    invariant every alias: Alias {
      aliases.has(alias) == (@special_issues[..at].has(alias.issue) and is_alias(alias, @periods))
    }

    if issue.series is :supplement { continue }
    replaced = replaced_by(issue, @periods)
    aliases.append(replaced.filter_map(run => if run.volume == issue.volume {
      none
    } else {
      Alias { issue, volume: run.volume }
    }))

    exceptions.append(replaced)
  }

  check_aliases(aliases, @special_issues)
  exceptions
}

// A combined issue, and a volume other than its own that it spans.
data Alias { issue: Issue, volume: Int }

spec fn is_alias(alias: Alias, periods: [Period]) -> Bool {
  alias.issue.series is :regular
    and alias.volume != alias.issue.volume
    and spans(alias.issue, periods, alias.volume)
}

// One issue that's given under two volumes would count twice, and one of them would be missing.
fn check_aliases(aliases: [Alias], special_issues: [Issue]) fails Problem {
  claim succeeds == every alias in aliases {
    not special_issues.has(Issue { ..alias.issue, volume: alias.volume })
  }

  claim if fails { fails Problem { reason: :bad_history, .. } }

  if aliases.is_empty() { return }
  given = Set.of(special_issues)
  for alias in aliases {
    (issue, again) = (alias.issue, Issue { ..alias.issue, volume: alias.volume })
    if given.has(again) {
      (earlier, later) = if issue.precedes(again) { (issue, again) } else { (again, issue) }
      fail bad_history("has both {earlier} and {later}, which are one issue in two volumes")
    }
  }
}

// Returns the special issue that came out in place of a volume's number. If several did, it's the
// one in the earliest volume, so that the order of the history's entries doesn't matter.
pub fn History.stand_in(self, volume: Int, number: Int) -> Issue? {
  proved require is_valid(self)
  claim if result is some(issue) { stands_in(self, issue, volume, number) }
  claim if result is none {
    every issue in @special_issues { not stands_in(self, issue, volume, number) }
  }

  if is_in_any(@unpublished, volume, number) { return none }

  @special_issues
    .filter(issue => takes_number(issue, @periods, volume, number))
    .min_by(issue => issue.volume)
}

fn takes_number(issue: Issue, periods: [Period], volume: Int, number: Int) -> Bool {
  proved require every period in periods { period.is_well_formed() }
  claim result == replaces(issue, periods, volume, number)

  // Working out the volumes is slow, so it's only done for an issue that has the number.
  issue.series is :regular
    and issue.first <= number <= issue.last
    and is_in_any(replaced_by(issue, periods), volume, number)
}

// Returns the issue's numbers, in each volume that it spans.
fn replaced_by(issue: Issue, periods: [Period]) -> List<Numbers> {
  proved require every period in periods { period.is_well_formed() }
  claim every volume: Int {
    spans(issue, periods, volume) == any run in result { run.volume == volume }
  }

  claim every volume: Int {
    every number: Int {
      is_among(result, volume, number)
        == (spans(issue, periods, volume) and issue.first <= number <= issue.last)
    }
  }

  own = Numbers { volume: issue.volume, first: issue.first, last: issue.last }
  var replaced: List<Numbers> = [own], earliest = issue.volume, latest = issue.volume
  loop {
    decreases (earliest - Int.min_value()) + (Int.max_value() - latest)
    invariant earliest <= issue.volume <= latest
    invariant every volume: Int {
      (any run in replaced { run.volume == volume })
        == (earliest <= volume <= latest and can_span(issue, periods, volume))
    }

    invariant spans(issue, periods, earliest) and spans(issue, periods, latest)
    invariant every volume: Int {
      every number: Int {
        is_among(replaced, volume, number)
          == (earliest <= volume <= latest
            and can_span(issue, periods, volume)
            and issue.first <= number <= issue.last)
      }
    }

    if neighbor_before(periods, earliest) is some(earlier)
        and runs_back(issue, periods, earlier, earliest) {
      earliest = earlier
      replaced.push(Numbers { ..own, volume: earliest })
    } else if neighbor_after(periods, latest) is some(later)
        and runs_on(issue, periods, latest, later) {
      latest = later
      replaced.push(Numbers { ..own, volume: latest })
    } else {
      return replaced
    }
  }
}

// Returns the nearest volume before this one that has a period.
fn neighbor_before(periods: [Period], volume: Int) -> Int? {
  proved require every period in periods { period.is_well_formed() }
  claim result is not some(found) or (found < volume and has_period(periods, found))
  claim every other: Int {
    if other < volume and has_period(periods, other) { result is some(found) and other <= found }
  }

  var nearest: Int? = none
  for period in periods {
    if period.first_volume >= volume { continue }
    candidate = min(period.last_volume, volume - 1)
    nearest = max(candidate, nearest else candidate)
  }

  nearest
}

// Returns the nearest volume after this one that has a period.
fn neighbor_after(periods: [Period], volume: Int) -> Int? {
  proved require every period in periods { period.is_well_formed() }
  claim result is not some(found) or (volume < found and has_period(periods, found))
  claim every other: Int {
    if volume < other and has_period(periods, other) { result is some(found) and found <= other }
  }

  var nearest: Int? = none
  for period in periods {
    if period.last_volume <= volume { continue }
    candidate = max(period.first_volume, volume + 1)
    nearest = min(candidate, nearest else candidate)
  }

  nearest
}

// Whether the issue runs from a volume that it spans into the neighbor before it.
fn runs_back(issue: Issue, periods: [Period], earlier: Int, later: Int) -> Bool {
  proved require every period in periods { period.is_well_formed() }
  claim result == reaches_back(issue, periods, earlier, later)

  ending = extent_of(periods, earlier) else return false
  if not issue.first <= ending.last < issue.last { return false }

  // No.1 may be a fresh start, after a volume that had only a no.1 of its own.
  if issue.first <= 1 <= issue.last {
    own = extent_of(periods, issue.volume) else return false
    if not issue.first <= own.first <= issue.last { return false }
  }

  opening = extent_of(periods, later) else return gives_continuously(periods, earlier, ending.last)
  ending.last < opening.first
}

// Whether the issue runs from a volume that it spans into the neighbor after it.
fn runs_on(issue: Issue, periods: [Period], earlier: Int, later: Int) -> Bool {
  proved require every period in periods { period.is_well_formed() }
  claim result == reaches_on(issue, periods, earlier, later)

  opening = extent_of(periods, later) else return false
  if not issue.first < opening.first <= issue.last { return false }
  ending = extent_of(periods, earlier) else return gives_continuously(periods, later, opening.first)
  ending.last < opening.first
}

fn gives_continuously(periods: [Period], volume: Int, number: Int) -> Bool {
  proved require every period in periods { period.is_well_formed() }
  claim result == is_continuous_at(periods, volume, number)

  periods.any(
    period => period.continuous_from is not none
      and period.first_volume <= volume <= period.last_volume
      and period.numbers_in(volume).first <= number <= period.numbers_in(volume).last
  )
}

// Returns the lowest and highest numbers that the periods give a volume, or none if it's in none.
fn extent_of(periods: [Period], volume: Int) -> Numbers? {
  proved require every period in periods { period.is_well_formed() }
  claim (result is none) == every period in periods { not is_in(period, volume) }
  claim if result is some(found) {
    begins_at(periods, volume, found.first) and ends_at(periods, volume, found.last)
  }

  var extent: Numbers? = none
  for at, period in periods {
    invariant (extent is none) == every earlier in periods[..at] { not is_in(earlier, volume) }
    invariant if extent is some(found) {
      begins_at(periods[..at], volume, found.first) and ends_at(periods[..at], volume, found.last)
    }

    if not period.first_volume <= volume <= period.last_volume { continue }
    numbers = period.numbers_in(volume)
    so_far = extent else numbers
    extent = Numbers {
      volume,
      first: min(so_far.first, numbers.first),
      last: max(so_far.last, numbers.last),
    }
  }

  extent
}

// Returns an issue for each number of the periods that isn't an exception.
fn single_issues(periods: [Period], exceptions: [Numbers]) -> List<Issue> {
  proved require every period in periods { period.is_well_formed() }
  claim every issue: Issue {
    if is_single_number(issue) and not is_among(exceptions, issue.volume, issue.first) {
      result.count_of(issue) == times_scheduled(periods, issue)
    }
  }

  claim every issue: Issue {
    result.has(issue)
      == (is_single_number(issue)
        and (any period in periods { is_scheduled(period, issue.volume, issue.first) })
        and not is_among(exceptions, issue.volume, issue.first))
  }

  exceptions_by_volume = exceptions.group_by(numbers => numbers.volume)
  var issues = List<Issue>()
  for at, period in periods {
    invariant every issue: Issue {
      if is_single_number(issue) and not is_among(exceptions, issue.volume, issue.first) {
        issues.count_of(issue) == times_scheduled(periods[..at], issue)
      }
    }

    spec before = issues
    for offset in 0..period.last_volume - period.first_volume + 1 {
      invariant every issue: Issue {
        issues.has(issue)
          == (before.has(issue)
            or (is_single_number(issue)
              and issue.volume < period.first_volume + offset
              and is_scheduled(period, issue.volume, issue.first)
              and not is_among(exceptions, issue.volume, issue.first)))
      }

      invariant every issue: Issue {
        if is_single_number(issue) and not is_among(exceptions, issue.volume, issue.first) {
          issues.count_of(issue)
            == before.count_of(issue)
              + if issue.volume < period.first_volume + offset
                  and is_scheduled(period, issue.volume, issue.first) {
                    1
                  } else {
                    0
                  }
        }
      }

      volume = period.first_volume + offset
      in_volume = exceptions_by_volume.get(volume) else []
      issues.append(single_issues_in(period.numbers_in(volume), in_volume))
    }
  }

  issues
}

fn check_period(period: Period) fails Problem {
  claim succeeds == period.is_well_formed()
  claim if fails { fails Problem { reason: :bad_history, .. } }

  if not 0 <= period.first_volume <= period.last_volume {
    fail bad_period(period, "is negative or backwards")
  }

  if period.numbers_per_volume < 1 {
    fail bad_period(period, "needs at least one number per volume")
  }

  volumes = (period.last_volume - period.first_volume).checked_add(1)
    else fail bad_period(period, "is too long")
  if period.continuous_from is some(start) {
    if start < 0 { fail bad_period(period, "begins at a negative number") }
    if i128(start) + i128(volumes) * i128(period.numbers_per_volume) - 1 > i128(Int.max_value()) {
      fail bad_period(period, "has numbers that are too large")
    }
  }
}

fn bad_period(period: Period, fault: Str) -> Problem {
  bad_history("has a period v.{period.first_volume}-{period.last_volume} that {fault}")
}

// Returns an issue for each of these numbers that isn't an exception.
fn single_issues_in(run: Numbers, exceptions: [Numbers]) -> List<Issue> {
  proved require 0 <= run.first <= run.last and run.last - run.first < Int.max_value()
  proved require every exception in exceptions { exception.volume == run.volume }
  claim every issue: Issue { result.count_of(issue) <= 1 }
  claim every issue: Issue {
    result.has(issue)
      == (is_single_number(issue)
        and issue.volume == run.volume
        and run.first <= issue.first <= run.last
        and not is_among(exceptions, run.volume, issue.first))
  }

  var is_left_out = List.filled(run.last - run.first + 1, false)
  for at, exception in exceptions {
    invariant every offset, is_out in is_left_out {
      is_out == is_among(exceptions[..at], run.volume, run.first + offset)
    }

    first = max(exception.first, run.first)
    last = min(exception.last, run.last)
    if first <= last {
      is_left_out[first - run.first..last - run.first + 1].fill(true)
    }
  }

  var issues = List<Issue>()
  for offset, is_out in is_left_out {
    number = run.first + offset
    if not is_out {
      issues.push(Issue { volume: run.volume, first: number, last: number })
    }
  }

  issues
}

// Sorts the issues, and fails unless each is well formed and has its numbers to itself.
fn in_shelf_order(take issues: List<Issue>) -> List<Issue> fails Problem {
  claim succeeds
    == ((every issue in old issues { issue.is_well_formed() }) and share_no_number(old issues))
  claim if fails { fails Problem { reason: :bad_history, .. } }
  claim if succeeds { are_in_order(result) }
  claim if succeeds {
    every issue: Issue { result.has(issue) == (old issues).has(issue) }
  }

  issues.sort_by(issue => (issue.volume, Int(issue.series), issue.first))
  for at, issue in issues {
    if not issue.is_well_formed() {
      fail bad_history("has {issue}, which is negative or backwards")
    }

    if at > 0 and not issues[at - 1].precedes(issue) {
      fail bad_history("has both {issues[at - 1]} and {issue}, which share a number")
    }
  }

  issues
}

fn bad_history(fault: Str) -> Problem {
  Problem { reason: :bad_history, message: "the history {fault}" }
}
