// The dates that a history gives its issues.

part of history

// Whether this is the date that the history gives an issue. An undated issue has no such date.
pub spec fn is_dated(history: History, issue: Issue, date: DateSpan) -> Bool {
  if any given in history.special_dates { given.issue == issue } {
    history.special_dates.has(DatedIssue { issue, date })
  } else {
    is_dated_by_its_numbers(history, issue, date)
  }
}

// Whether the span runs from the earliest to the latest date of the numbers that the issue stands
// for.
spec fn is_dated_by_its_numbers(history: History, issue: Issue, date: DateSpan) -> Bool {
  (any one: DatedNumber {
    stands_for(history, issue, one) and one.date.first == date.first
  })
    and (any one: DatedNumber {
      stands_for(history, issue, one) and one.date.last == date.last
    })
    and every one: DatedNumber {
      not stands_for(history, issue, one) or date.takes_in(one.date)
    }
}

// One of a period's numbers, whether or not it came out as a single issue.
data DatedNumber { volume: Int, number: Int, date: DateSpan }

// Whether the issue is this number, or replaces it.
spec fn stands_for(history: History, issue: Issue, one: DatedNumber) -> Bool {
  (any period in history.periods { gives(period, one) })
    and replaces(issue, history.periods, one.volume, one.number)
}

spec fn gives(period: Period, one: DatedNumber) -> Bool {
  position = (one.volume - period.first_volume) * period.numbers_per_volume
    + (one.number - opening_number(period, one.volume))
  is_scheduled(period, one.volume, one.number)
    and period.dates is some(schedule)
    and date_at(schedule, position) == one.date
}

fn History.own_dates(self) -> Map<Issue, DateSpan> {
  claim every given in @special_dates { result.has(given.issue) }
  claim every issue, date in result { @special_dates.has(DatedIssue { issue, date }) }

  Map.of(@special_dates, given => (given.issue, given.date))
}

// Returns the date of each of these issues, or none for one that's undated.
pub fn History.dates_of(self, issues: [Issue]) -> List<DateSpan?> {
  proved require is_valid(self)
  claim result.size == issues.size
  claim every at, issue in issues {
    every date: DateSpan { (result[at] == date) == is_dated(self, issue, date) }
  }

  claim every date in result { date is not some(known) or known.is_well_formed() }

  own_dates = @own_dates()
  numbers = @dated_numbers()
  issues.map(issue => own_dates.get(issue) else @date_from_numbers(issue, numbers))
}

// Returns all the numbers of the periods that have dates, sorted by volume and number.
fn History.dated_numbers(self) -> List<DatedNumber> {
  proved require every period in @periods { period.is_well_formed() and has_valid_schedule(period) }
  claim are_sorted(result)
  claim every one: DatedNumber {
    result.has(one) == any period in @periods { gives(period, one) }
  }

  var numbers = @periods.flat_map(period => dated_numbers_of(period))
  numbers.sort_by(one => (one.volume, one.number))
  numbers
}

spec fn are_sorted(numbers: [DatedNumber]) -> Bool {
  every j in 0..numbers.size {
    every i in 0..j {
      (numbers[i].volume, numbers[i].number) <= (numbers[j].volume, numbers[j].number)
    }
  }
}

fn dated_numbers_of(period: Period) -> List<DatedNumber> {
  proved require period.is_well_formed() and has_valid_schedule(period)
  claim every one: DatedNumber { result.has(one) == gives(period, one) }

  schedule = period.dates else return []
  dates = schedule.dates(Int(period.count()))
  List.filled_by(dates.size, position => {
    volume = period.first_volume + position / period.numbers_per_volume
    number = period.numbers_in(volume).first + position % period.numbers_per_volume
    DatedNumber { volume, number, date: dates[position] }
  })
}

// Returns the date of an issue that has none of its own.
fn History.date_from_numbers(self, issue: Issue, numbers: [DatedNumber]) -> DateSpan? {
  proved require are_sorted(numbers) and every period in @periods { period.is_well_formed() }
  proved require every one: DatedNumber {
    numbers.has(one) == any period in @periods { gives(period, one) }
  }

  claim result is not some(date) or date.is_well_formed()
  claim every date: DateSpan {
    (result == date) == is_dated_by_its_numbers(self, issue, date)
  }

  if issue.series is :supplement { return none }

  // Working out the volumes is slow, and a single number is only ever in its own.
  if issue.first == issue.last {
    date_of_runs([Numbers { volume: issue.volume, first: issue.first, last: issue.last }], numbers)
  } else {
    date_of_runs(replaced_by(issue, @periods), numbers)
  }
}

// Returns the span from the earliest to the latest date of the numbers that are in these runs.
fn date_of_runs(runs: [Numbers], numbers: [DatedNumber]) -> DateSpan? {
  proved require are_sorted(numbers)
  claim has_ends_among(result, runs, numbers) and takes_in_all(result, runs, numbers)

  var date: DateSpan? = none
  for at, run in runs {
    start = numbers.partition_point(one => (one.volume, one.number) < (run.volume, run.first))
    for next in start..numbers.size {
      invariant takes_in_all(date, runs[..at], numbers)
      invariant every i in start..next { date is some(span) and span.takes_in(numbers[i].date) }

      one = numbers[next]
      if (one.volume, one.number) > (run.volume, run.last) { break }
      date = one.date.joined_to(date)
    }
  }

  date
}

spec fn has_ends_among(date: DateSpan?, runs: [Numbers], numbers: [DatedNumber]) -> Bool {
  span = date else return true
  (any one in numbers {
    is_among(runs, one.volume, one.number) and one.date.first == span.first
  })
    and any one in numbers {
      is_among(runs, one.volume, one.number) and one.date.last == span.last
    }
}

spec fn takes_in_all(date: DateSpan?, runs: [Numbers], numbers: [DatedNumber]) -> Bool {
  every one in numbers {
    not is_among(runs, one.volume, one.number) or (date is some(span) and span.takes_in(one.date))
  }
}

// Whether two histories are the same apart from their dates.
pub spec fn differ_only_in_dates(a: History, b: History) -> Bool {
  a.special_issues == b.special_issues
    and a.unpublished == b.unpublished
    and a.periods.size == b.periods.size
    and every at, period in a.periods {
      b.periods[at] == Period { ..period, dates: b.periods[at].dates }
    }
}

pub proof fn dates_publish_nothing(a: History, b: History) {
  require differ_only_in_dates(a, b)
  claim every issue: Issue { was_published(a, issue) == was_published(b, issue) }

  dates_never_change_spanning(a.periods, b.periods)
}

// No issue has two dates.
pub proof fn has_one_date(history: History, issue: Issue, a: DateSpan, b: DateSpan) {
  require is_valid(history), is_dated(history, issue, a), is_dated(history, issue, b)
  claim a == b
}
