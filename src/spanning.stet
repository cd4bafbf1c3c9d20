// Which volumes a combined issue spans. The rule comes first, and then the code that's proved to
// follow it.

import ./issue { Issue }
import ./numbers { Numbers, is_among, is_in_any }
import ./periods { Period, closing_number, is_in, is_scheduled, opening_number }

// Whether the issue carries this number, and spans this volume.
pub spec fn replaces(issue: Issue, periods: [Period], volume: Int, number: Int) -> Bool {
  issue.series is :regular and spans(issue, periods, volume) and issue.first <= number <= issue.last
}

// Whether a volume is the issue's own, or the issue reaches it from neighbor to neighbor.
pub spec fn spans(issue: Issue, periods: [Period], volume: Int) -> Bool {
  can_span(issue, periods, volume)
    and crosses_all(issue, periods, min(issue.volume, volume), max(issue.volume, volume))
}

// Only a combined issue spans a volume other than its own, and only one that has a period.
spec fn can_span(issue: Issue, periods: [Period], volume: Int) -> Bool {
  volume == issue.volume or (issue.first < issue.last and has_period(periods, volume))
}

spec fn crosses_all(issue: Issue, periods: [Period], earliest: Int, latest: Int) -> Bool {
  every earlier in earliest..latest {
    every later in earlier + 1..=latest {
      if can_span(issue, periods, earlier)
          and can_span(issue, periods, later)
          and has_none_between(periods, earlier, later) {
        if later <= issue.volume {
          reaches_back(issue, periods, earlier, later)
        } else {
          reaches_on(issue, periods, earlier, later)
        }
      }
    }
  }
}

// Whether the issue carries the earlier volume's last number and a higher one, and the numbering
// runs on from there.
spec fn reaches_back(issue: Issue, periods: [Period], earlier: Int, later: Int) -> Bool {
  not may_be_fresh_start(issue, periods) and any last in issue.first..issue.last {
    ends_at(periods, earlier, last)
      and if has_period(periods, later) {
        every period in periods {
          not is_in(period, later) or last < opening_number(period, later)
        }
      } else {
        is_continuous_at(periods, earlier, last)
      }
  }
}

// Whether the issue carries the later volume's first number and a lower one, and the numbering
// runs on to there.
spec fn reaches_on(issue: Issue, periods: [Period], earlier: Int, later: Int) -> Bool {
  any first in issue.first + 1..=issue.last {
    begins_at(periods, later, first)
      and if has_period(periods, earlier) {
        every period in periods {
          not is_in(period, earlier) or closing_number(period, earlier) < first
        }
      } else {
        is_continuous_at(periods, later, first)
      }
  }
}

// Whether the issue carries no.1, and not the first number of its own volume's periods.
spec fn may_be_fresh_start(issue: Issue, periods: [Period]) -> Bool {
  issue.first <= 1 <= issue.last
    and every number in issue.first..=issue.last { not begins_at(periods, issue.volume, number) }
}

spec fn is_continuous_at(periods: [Period], volume: Int, number: Int) -> Bool {
  any period in periods {
    period.continuous_from is not none and is_scheduled(period, volume, number)
  }
}

spec fn has_period(periods: [Period], volume: Int) -> Bool {
  any period in periods { is_in(period, volume) }
}

spec fn has_none_between(periods: [Period], earlier: Int, later: Int) -> Bool {
  every volume in earlier + 1..later { not has_period(periods, volume) }
}

spec fn begins_at(periods: [Period], volume: Int, number: Int) -> Bool {
  (any period in periods {
    is_in(period, volume) and opening_number(period, volume) == number
  })
    and every period in periods {
      not is_in(period, volume) or number <= opening_number(period, volume)
    }
}

spec fn ends_at(periods: [Period], volume: Int, number: Int) -> Bool {
  (any period in periods {
    is_in(period, volume) and closing_number(period, volume) == number
  })
    and every period in periods {
      not is_in(period, volume) or closing_number(period, volume) <= number
    }
}

pub fn takes_number(issue: Issue, periods: [Period], volume: Int, number: Int) -> Bool {
  proved require every period in periods { period.is_well_formed() }
  claim result == replaces(issue, periods, volume, number)

  // Working out the volumes is slow, so it's only done for an issue that has the number.
  issue.series is :regular
    and issue.first <= number <= issue.last
    and is_in_any(replaced_by(issue, periods), volume, number)
}

// A combined issue, and a volume other than its own that it spans.
pub data Alias { issue: Issue, volume: Int }

pub spec fn are_aliases_of(aliases: [Alias], issues: [Issue], periods: [Period]) -> Bool {
  every alias: Alias {
    aliases.has(alias)
      == (issues.has(alias.issue)
        and alias.issue.series is :regular
        and alias.volume != alias.issue.volume
        and spans(alias.issue, periods, alias.volume))
  }
}

pub fn aliases_of(issues: [Issue], periods: [Period]) -> List<Alias> {
  proved require every period in periods { period.is_well_formed() }
  claim are_aliases_of(result, issues, periods)

  var aliases = List<Alias>()
  for issue in issues {
    if issue.series is :supplement { continue }
    aliases.append(replaced_by(issue, periods).filter_map(run => if run.volume == issue.volume {
      none
    } else {
      Alias { issue, volume: run.volume }
    }))
  }

  aliases
}

// Returns the issue's numbers, in each volume that it spans.
pub fn replaced_by(issue: Issue, periods: [Period]) -> List<Numbers> {
  proved require every period in periods { period.is_well_formed() }
  claim every volume: Int {
    spans(issue, periods, volume) == any run in result { run.volume == volume }
  }

  claim every volume: Int {
    every number: Int {
      is_among(result, volume, number)
        == (spans(issue, periods, volume) and issue.first <= number <= issue.last)
    }
  }

  own = Numbers { volume: issue.volume, first: issue.first, last: issue.last }
  var replaced: List<Numbers> = [own], earliest = issue.volume, latest = issue.volume
  loop {
    decreases (earliest - Int.min_value()) + (Int.max_value() - latest)
    invariant earliest <= issue.volume <= latest
    invariant every volume: Int {
      (any run in replaced { run.volume == volume })
        == (earliest <= volume <= latest and can_span(issue, periods, volume))
    }

    invariant spans(issue, periods, earliest) and spans(issue, periods, latest)
    invariant every volume: Int {
      every number: Int {
        is_among(replaced, volume, number)
          == (earliest <= volume <= latest
            and can_span(issue, periods, volume)
            and issue.first <= number <= issue.last)
      }
    }

    if neighbor_before(periods, earliest) is some(earlier)
        and runs_back(issue, periods, earlier, earliest) {
      earliest = earlier
      replaced.push(Numbers { ..own, volume: earliest })
    } else if neighbor_after(periods, latest) is some(later)
        and runs_on(issue, periods, latest, later) {
      latest = later
      replaced.push(Numbers { ..own, volume: latest })
    } else {
      return replaced
    }
  }
}

// Returns the nearest volume before this one that has a period.
fn neighbor_before(periods: [Period], volume: Int) -> Int? {
  proved require every period in periods { period.is_well_formed() }
  claim result is not some(found) or (found < volume and has_period(periods, found))
  claim every other: Int {
    if other < volume and has_period(periods, other) { result is some(found) and other <= found }
  }

  var nearest: Int? = none
  for period in periods {
    if period.first_volume >= volume { continue }
    candidate = min(period.last_volume, volume - 1)
    nearest = max(candidate, nearest else candidate)
  }

  nearest
}

// Returns the nearest volume after this one that has a period.
fn neighbor_after(periods: [Period], volume: Int) -> Int? {
  proved require every period in periods { period.is_well_formed() }
  claim result is not some(found) or (volume < found and has_period(periods, found))
  claim every other: Int {
    if volume < other and has_period(periods, other) { result is some(found) and found <= other }
  }

  var nearest: Int? = none
  for period in periods {
    if period.last_volume <= volume { continue }
    candidate = max(period.first_volume, volume + 1)
    nearest = min(candidate, nearest else candidate)
  }

  nearest
}

// Whether the issue runs from a volume that it spans into the neighbor before it.
fn runs_back(issue: Issue, periods: [Period], earlier: Int, later: Int) -> Bool {
  proved require every period in periods { period.is_well_formed() }
  claim result == reaches_back(issue, periods, earlier, later)

  ending = extent_of(periods, earlier) else return false
  if not issue.first <= ending.last < issue.last { return false }

  // No.1 may be a fresh start, after a volume that had only a no.1 of its own.
  if issue.first <= 1 <= issue.last {
    own = extent_of(periods, issue.volume) else return false
    if not issue.first <= own.first <= issue.last { return false }
  }

  opening = extent_of(periods, later) else return gives_continuously(periods, earlier, ending.last)
  ending.last < opening.first
}

// Whether the issue runs from a volume that it spans into the neighbor after it.
fn runs_on(issue: Issue, periods: [Period], earlier: Int, later: Int) -> Bool {
  proved require every period in periods { period.is_well_formed() }
  claim result == reaches_on(issue, periods, earlier, later)

  opening = extent_of(periods, later) else return false
  if not issue.first < opening.first <= issue.last { return false }
  ending = extent_of(periods, earlier) else return gives_continuously(periods, later, opening.first)
  ending.last < opening.first
}

fn gives_continuously(periods: [Period], volume: Int, number: Int) -> Bool {
  proved require every period in periods { period.is_well_formed() }
  claim result == is_continuous_at(periods, volume, number)

  periods.any(
    period => period.continuous_from is not none
      and period.first_volume <= volume <= period.last_volume
      and period.numbers_in(volume).first <= number <= period.numbers_in(volume).last
  )
}

// Returns the lowest and highest numbers that the periods give a volume, or none if it's in none.
fn extent_of(periods: [Period], volume: Int) -> Numbers? {
  proved require every period in periods { period.is_well_formed() }
  claim (result is none) == every period in periods { not is_in(period, volume) }
  claim if result is some(found) {
    begins_at(periods, volume, found.first) and ends_at(periods, volume, found.last)
  }

  var extent: Numbers? = none
  for at, period in periods {
    invariant (extent is none) == every earlier in periods[..at] { not is_in(earlier, volume) }
    invariant if extent is some(found) {
      begins_at(periods[..at], volume, found.first) and ends_at(periods[..at], volume, found.last)
    }

    if not period.first_volume <= volume <= period.last_volume { continue }
    numbers = period.numbers_in(volume)
    so_far = extent else numbers
    extent = Numbers {
      volume,
      first: min(so_far.first, numbers.first),
      last: max(so_far.last, numbers.last),
    }
  }

  extent
}

// Which volumes an issue spans doesn't depend on the periods' dates.
pub proof fn dates_never_change_spanning(a: [Period], b: [Period]) {
  require a.size == b.size,
    every at, period in a { b[at] == Period { ..period, dates: b[at].dates } }
  claim every issue: Issue {
    every volume: Int { spans(issue, a, volume) == spans(issue, b, volume) }
  }

  prove every volume: Int { has_period(a, volume) == has_period(b, volume) }

  prove every volume: Int {
    every number: Int {
      begins_at(a, volume, number) == begins_at(b, volume, number)
        and ends_at(a, volume, number) == ends_at(b, volume, number)
        and is_continuous_at(a, volume, number) == is_continuous_at(b, volume, number)
    }
  }

  prove every issue: Issue {
    every earlier: Int {
      every later: Int {
        reaches_back(issue, a, earlier, later) == reaches_back(issue, b, earlier, later)
          and reaches_on(issue, a, earlier, later) == reaches_on(issue, b, earlier, later)
      }
    }
  }

  prove every issue: Issue {
    every volume: Int { spans(issue, a, volume) == spans(issue, b, volume) }
  } by {
    prove every earlier: Int {
      every later: Int {
        has_none_between(a, earlier, later) == has_none_between(b, earlier, later)
      }
    }

    prove every other: Int { can_span(issue, a, other) == can_span(issue, b, other) }
  }
}
