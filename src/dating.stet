// The dates that a history gives its issues.

part of history

// Whether every date that the history gives, or that its periods work out, is one that we allow.
// Only a special issue has a date of its own, and it can't have two.
spec fn has_sound_dates(history: History) -> Bool {
  (every period in history.periods { is_soundly_dated(period) })
    and every given in history.special_dates {
      is_month_or_day(given.date)
        and history.special_issues.has(given.issue)
        and every other in history.special_dates { other.issue != given.issue or other == given }
    }
}

spec fn is_soundly_dated(period: Period) -> Bool {
  volumes = period.last_volume - period.first_volume + 1
  period.dates is not some(schedule) or can_date(schedule, volumes * period.numbers_per_volume)
}

spec fn is_month_or_day(date: DateSpan) -> Bool {
  date.is_well_formed() and date.first.month is not none and date.last.month is not none
}

fn History.check_dates(self) fails Problem {
  proved require every period in @periods { is_sound(period) }
  claim succeeds == has_sound_dates(self)
  claim if fails { fails Problem { reason: :bad_history, .. } }

  for period in @periods {
    if period.dates is some(schedule) and schedule.fault(period.count()) is some(fault) {
      fail period.problem(fault)
    }
  }

  if @special_dates.is_empty() { return }
  special_issues = Set.of(@special_issues)
  own_dates = @own_dates()
  for given in @special_dates {
    if not given.date.is_well_formed() { fail given.problem("which is impossible or backwards") }
    if given.date.first.month is none or given.date.last.month is none {
      fail given.problem("which needs a month")
    }

    if not special_issues.has(given.issue) { fail given.problem("but has no such special issue") }
    if own_dates[given.issue] != given.date {
      fail given.problem("and also {own_dates[given.issue]}")
    }
  }
}

fn DatedIssue.problem(self, fault: Str) -> Problem {
  bad_history("dates {@issue} as {@date}, {fault}")
}

// Returns how many numbers the period has, in all its volumes.
fn Period.count(self) -> i128 {
  proved require is_sound(self)

  i128(@last_volume - @first_volume + 1) * i128(@numbers_per_volume)
}

fn History.own_dates(self) -> Map<Issue, DateSpan> {
  claim every given in @special_dates { result.has(given.issue) }
  claim every issue, date in result { @special_dates.has(DatedIssue { issue, date }) }

  Map.of(@special_dates, given => (given.issue, given.date))
}
