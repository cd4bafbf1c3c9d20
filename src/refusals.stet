// Which histories are valid, and the checks that refuse the rest. `History.issues` makes the
// checks, in the order that they have here.

part of history

// Whether a history is well formed, and doesn't contradict itself.
pub spec fn is_valid(history: History) -> Bool {
  is_consistent(history)
    and gives_each_issue_once(history)
    and has_valid_dates(history)
    and (every skipped in history.unpublished { are_all_due(history, skipped) })
    and every volume in history.still_coming_out {
      any issue: Issue { was_published(history, issue) and issue.volume == volume }
    }
}

// Two periods may share a volume, but can't both bring out one number.
spec fn is_consistent(history: History) -> Bool {
  (every period in history.periods { period.is_well_formed() })
    and (every skipped in history.unpublished { skipped.is_well_formed() })
    and (every issue in history.special_issues {
      issue.is_well_formed() and not is_unpublished(history, issue)
    })
    and share_no_number(history.special_issues)
    and every issue: Issue {
      if is_single_number(issue) and not is_excepted(history, issue.volume, issue.first) {
        times_scheduled(history.periods, issue) <= 1
      }
    }
}

// Whether no combined issue is given again, in another volume that it spans.
spec fn gives_each_issue_once(history: History) -> Bool {
  every issue in history.special_issues {
    every other in history.special_issues {
      if issue.series is :regular and other == Issue { ..issue, volume: other.volume } {
        other == issue or not spans(issue, history.periods, other.volume)
      }
    }
  }
}

spec fn are_all_due(history: History, run: Numbers) -> Bool {
  every number in run.first..=run.last { is_due(history, run.volume, number) }
}

spec fn share_no_number(issues: [Issue]) -> Bool {
  every j in 0..issues.size {
    every i in 0..j {
      issues[i].precedes(issues[j]) or issues[j].precedes(issues[i])
    }
  }
}

spec fn times_scheduled(periods: [Period], issue: Issue) -> Int {
  periods.count(period => is_scheduled(period, issue.volume, issue.first))
}

// Whether every date that the history gives, or that its periods work out, is one that we allow.
// Only a special issue has a date of its own, and it can't have two.
spec fn has_valid_dates(history: History) -> Bool {
  (every period in history.periods { has_valid_schedule(period) })
    and every given in history.special_dates {
      is_month_or_day(given.date)
        and history.special_issues.has(given.issue)
        and every other in history.special_dates { other.issue != given.issue or other == given }
    }
}

spec fn has_valid_schedule(period: Period) -> Bool {
  volumes = period.last_volume - period.first_volume + 1
  period.dates is not some(schedule) or can_date(schedule, volumes * period.numbers_per_volume)
}

spec fn is_month_or_day(date: DateSpan) -> Bool {
  date.is_well_formed() and date.first.month is not none and date.last.month is not none
}

fn History.check_skips(self) fails Problem {
  claim succeeds
    == ((every skipped in @unpublished { skipped.is_well_formed() })
      and every issue in @special_issues { not is_unpublished(self, issue) })
  claim if fails { fails Problem { reason: :bad_history, .. } }

  for skipped in @unpublished {
    if not (0 <= skipped.volume and 0 <= skipped.first <= skipped.last) {
      fail bad_history("skips {skipped}, which is negative or backwards")
    }
  }

  skips_by_volume = @unpublished.group_by(skipped => skipped.volume)
  for issue in @special_issues {
    if issue.series is :regular and skips_by_volume.get(issue.volume) is some(skips) {
      if skips.any(skipped => skipped.first <= issue.last and issue.first <= skipped.last) {
        fail bad_history("has {issue}, but also lists a number of it as unpublished")
      }
    }
  }
}

fn check_period(period: Period) fails Problem {
  claim succeeds == period.is_well_formed()
  claim if fails { fails Problem { reason: :bad_history, .. } }

  if not 0 <= period.first_volume <= period.last_volume {
    fail bad_period(period, "is negative or backwards")
  }

  if period.numbers_per_volume < 1 {
    fail bad_period(period, "needs at least one number per volume")
  }

  volumes = (period.last_volume - period.first_volume).checked_add(1)
    else fail bad_period(period, "is too long")
  if period.continuous_from is some(start) {
    if start < 0 { fail bad_period(period, "begins at a negative number") }
    if i128(start) + i128(volumes) * i128(period.numbers_per_volume) - 1 > i128(Int.max_value()) {
      fail bad_period(period, "has numbers that are too large")
    }
  }
}

// A skip under the wrong volume would leave the real number to be reported as missing.
fn History.check_skips_are_due(self) fails Problem {
  proved require every period in @periods { period.is_well_formed() }
  proved require every skipped in @unpublished { skipped.is_well_formed() }
  claim succeeds == every skipped in @unpublished { are_all_due(self, skipped) }
  claim if fails { fails Problem { reason: :bad_history, .. } }

  volumes = Set.of(@unpublished.map(skipped => skipped.volume)).keys().sorted()
  due = merged(@due_in(volumes))
  for skipped in @unpublished {
    if not skipped.is_within(due) {
      fail bad_history(
        "skips {skipped}, but its periods don't give that volume all of those numbers"
      )
    }
  }
}

fn History.check_dates(self) fails Problem {
  proved require every period in @periods { period.is_well_formed() }
  claim succeeds == has_valid_dates(self)
  claim if fails { fails Problem { reason: :bad_history, .. } }

  for period in @periods {
    if period.dates is some(schedule) and schedule.fault(period.count()) is some(fault) {
      fail bad_period(period, fault)
    }
  }

  if @special_dates.is_empty() { return }
  special_issues = Set.of(@special_issues)
  own_dates = @own_dates()
  for given in @special_dates {
    if not given.date.is_well_formed() {
      fail bad_special_date(given, "which is impossible or backwards")
    }

    if given.date.first.month is none or given.date.last.month is none {
      fail bad_special_date(given, "which needs a month")
    }

    if not special_issues.has(given.issue) {
      fail bad_special_date(given, "but has no such special issue")
    }

    if own_dates[given.issue] != given.date {
      fail bad_special_date(given, "and also {own_dates[given.issue]}")
    }
  }
}

// One issue that's given under two volumes would count twice, and one of them would be missing.
fn History.check_issues_are_given_once(self, aliases: [Alias]) fails Problem {
  proved require are_aliases_of(aliases, @special_issues, @periods)
  claim succeeds == gives_each_issue_once(self)
  claim if fails { fails Problem { reason: :bad_history, .. } }

  if aliases.is_empty() { return }
  given = Set.of(@special_issues)
  for alias in aliases {
    (issue, again) = (alias.issue, Issue { ..alias.issue, volume: alias.volume })
    if given.has(again) {
      (earlier, later) = if issue.precedes(again) { (issue, again) } else { (again, issue) }
      fail bad_history("has both {earlier} and {later}, which are one issue in two volumes")
    }
  }
}

// Sorts the issues, and fails unless each is well formed and has its numbers to itself.
fn checked_in_shelf_order(take issues: List<Issue>) -> List<Issue> fails Problem {
  claim succeeds
    == ((every issue in old issues { issue.is_well_formed() }) and share_no_number(old issues))
  claim if fails { fails Problem { reason: :bad_history, .. } }
  claim if succeeds { are_in_order(result) }
  claim if succeeds {
    every issue: Issue { result.has(issue) == (old issues).has(issue) }
  }

  issues.sort_by(issue => (issue.volume, Int(issue.series), issue.first))
  for at, issue in issues {
    if not issue.is_well_formed() {
      fail bad_history("has {issue}, which is negative or backwards")
    }

    if at > 0 and not issues[at - 1].precedes(issue) {
      fail bad_history("has both {issues[at - 1]} and {issue}, which share a number")
    }
  }

  issues
}

// A mistyped volume would leave the real one to be written bare.
fn check_still_coming_out(volumes: [Int], issues: [Issue]) fails Problem {
  proved require are_in_order(issues)
  claim succeeds == every volume in volumes {
    any issue in issues { issue.volume == volume }
  }

  claim if fails { fails Problem { reason: :bad_history, .. } }

  for volume in volumes {
    at = issues.partition_point(issue => issue.volume < volume)
    if at == issues.size or issues[at].volume != volume {
      fail bad_history("lists v.{volume} as still coming out, but has no issue of it")
    }
  }
}

fn bad_period(period: Period, fault: Str) -> Problem {
  bad_history("has a period v.{period.first_volume}-{period.last_volume} that {fault}")
}

fn bad_special_date(given: DatedIssue, fault: Str) -> Problem {
  bad_history("dates {given.issue} as {given.date}, {fault}")
}

fn bad_history(fault: Str) -> Problem {
  Problem { reason: :bad_history, message: "the history {fault}" }
}
