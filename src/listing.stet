// Lists the single issues of a history's periods.

part of history

// Returns the regular numbers that didn't come out as a period's single issues.
fn History.exceptions(self, take aliases: List<Alias>) -> List<Numbers> {
  proved require are_aliases_of(aliases, @special_issues, @periods)
  claim every volume: Int {
    every number: Int {
      is_among(result, volume, number) == is_excepted(self, volume, number)
    }
  }

  var exceptions = @unpublished
  for at, issue in @special_issues {
    invariant every volume: Int {
      every number: Int {
        is_among(exceptions, volume, number)
          == (is_among(@unpublished, volume, number)
            or any earlier in @special_issues[..at] { carries(earlier, volume, :regular, number) })
      }
    }

    if issue.series is :regular { exceptions.push(numbers_under(issue.volume, issue)) }
  }

  exceptions.append(aliases.map(alias => numbers_under(alias.volume, alias.issue)))
  exceptions
}

fn numbers_under(volume: Int, issue: Issue) -> Numbers {
  Numbers { volume, first: issue.first, last: issue.last }
}

// Returns an issue for each number of the periods that isn't an exception.
fn single_issues(periods: [Period], exceptions: [Numbers]) -> List<Issue> {
  proved require every period in periods { period.is_well_formed() }
  claim every issue: Issue {
    if is_single_number(issue) and not is_among(exceptions, issue.volume, issue.first) {
      result.count_of(issue) == times_scheduled(periods, issue)
    }
  }

  claim every issue: Issue {
    result.has(issue)
      == (is_single_number(issue)
        and (any period in periods { is_scheduled(period, issue.volume, issue.first) })
        and not is_among(exceptions, issue.volume, issue.first))
  }

  exceptions_by_volume = exceptions.group_by(numbers => numbers.volume)
  var issues = List<Issue>()
  for at, period in periods {
    invariant every issue: Issue {
      if is_single_number(issue) and not is_among(exceptions, issue.volume, issue.first) {
        issues.count_of(issue) == times_scheduled(periods[..at], issue)
      }
    }

    spec before = issues
    for offset in 0..period.last_volume - period.first_volume + 1 {
      invariant every issue: Issue {
        issues.has(issue)
          == (before.has(issue)
            or (is_single_number(issue)
              and issue.volume < period.first_volume + offset
              and is_scheduled(period, issue.volume, issue.first)
              and not is_among(exceptions, issue.volume, issue.first)))
      }

      invariant every issue: Issue {
        if is_single_number(issue) and not is_among(exceptions, issue.volume, issue.first) {
          issues.count_of(issue)
            == before.count_of(issue)
              + if issue.volume < period.first_volume + offset
                  and is_scheduled(period, issue.volume, issue.first) {
                    1
                  } else {
                    0
                  }
        }
      }

      volume = period.first_volume + offset
      in_volume = exceptions_by_volume.get(volume) else []
      issues.append(single_issues_in(period.numbers_in(volume), in_volume))
    }
  }

  issues
}

// Returns an issue for each of these numbers that isn't an exception.
fn single_issues_in(run: Numbers, exceptions: [Numbers]) -> List<Issue> {
  proved require 0 <= run.first <= run.last and run.last - run.first < Int.max_value()
  proved require every exception in exceptions { exception.volume == run.volume }
  claim every issue: Issue { result.count_of(issue) <= 1 }
  claim every issue: Issue {
    result.has(issue)
      == (is_single_number(issue)
        and issue.volume == run.volume
        and run.first <= issue.first <= run.last
        and not is_among(exceptions, run.volume, issue.first))
  }

  var is_left_out = List.filled(run.last - run.first + 1, false)
  for at, exception in exceptions {
    invariant every offset, is_out in is_left_out {
      is_out == is_among(exceptions[..at], run.volume, run.first + offset)
    }

    first = max(exception.first, run.first)
    last = min(exception.last, run.last)
    if first <= last {
      is_left_out[first - run.first..last - run.first + 1].fill(true)
    }
  }

  var issues = List<Issue>()
  for offset, is_out in is_left_out {
    number = run.first + offset
    if not is_out {
      issues.push(Issue { volume: run.volume, first: number, last: number })
    }
  }

  issues
}
