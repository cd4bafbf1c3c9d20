// Groups some of a magazine's issues into as few ranges as the rules allow.

import ./growth { Growth }
import ./issue { Issue, carries }
import ./magazine { Magazine }
import ./range {
  Place, Range, any_covers, covers, has_full_ends, is_simple, lasts_until, starts_by,
}

// A statement's ranges run across what was never published, since a comma there would look like a
// gap, and keep out of the places where the magazine may grow. Gaps stop at what was never
// published, since "numbers 5 to 7" would report a skipped number 6 as missing.
type Purpose = statement(read Growth) | gaps

// Returns the ranges of a plain statement.
pub fn held_ranges(magazine: Magazine, is_held: [Bool], growth: Growth) -> List<Range> {
  proved require is_held.size == magazine.issues.size and growth.is_of(magazine)
  claim every at, issue in magazine.issues { any_covers(result, issue) == is_held[at] }
  claim every range in result { is_simple(range) and magazine.fits(range) }
  claim every range in result { has_full_ends(magazine.issues, range) }
  claim every range in result {
    needs_its_numbers(magazine.issues, is_held, :statement(growth), range)
  }

  claim every range in result { not growth.is_claimed_by(range) }
  claim are_kept_apart(magazine.issues, is_held, growth, result)
  claim are_in_shelf_order(magazine.issues, result)

  group(magazine, is_held, :statement(growth))
}

// Returns the gaps that the sentence reports.
pub fn missing_ranges(magazine: Magazine, is_held: [Bool]) -> List<Range> {
  proved require is_held.size == magazine.issues.size
  claim every at, issue in magazine.issues { any_covers(result, issue) == not is_held[at] }
  claim every range in result { is_simple(range) and magazine.fits(range) }
  claim every range in result { has_full_ends(magazine.issues, range) }
  claim every range in result { is_all_published(magazine.issues, range) }

  group(magazine, is_held.map(held => not held), :gaps)
}

// Returns ranges that cover exactly the marked issues, in shelf order.
fn group(magazine: Magazine, marks: [Bool], purpose: Purpose) -> List<Range> {
  proved require marks.size == magazine.issues.size
  proved require purpose is not :statement(growth) or growth.is_of(magazine)
  claim every at, issue in magazine.issues { any_covers(result, issue) == marks[at] }
  claim every range in result { is_simple(range) and magazine.fits(range) }
  claim every range in result { has_full_ends(magazine.issues, range) }
  claim if purpose is :gaps {
    every range in result { is_all_published(magazine.issues, range) }
  }

  claim every range in result { needs_its_numbers(magazine.issues, marks, purpose, range) }
  claim if purpose is :statement(growth) {
    are_kept_apart(magazine.issues, marks, growth, result)
      and every range in result { not growth.is_claimed_by(range) }
  }

  claim are_in_shelf_order(magazine.issues, result)

  issues = magazine.issues
  numbered = numbered_volumes(issues, marks, purpose)
  var ranges = List<Range>(), first = 0
  while first < issues.size {
    decreases issues.size - first
    invariant every at, issue in issues { any_covers(ranges, issue) == (at < first and marks[at]) }
    invariant every range in ranges { needs_its_numbers(issues, marks, purpose, range) }
    invariant if purpose is :statement(growth) {
      every range in ranges { not growth.is_claimed_by(range) }
    }

    invariant are_in_shelf_order(issues, ranges)
    invariant if 0 < first < issues.size {
      numbered.has(issues[first].volume) or issues[first - 1].volume < issues[first].volume
    }

    invariant every range in ranges {
      range.to is some(end)
        and every at, issue in issues { at < first or not lasts_until(end, issue) }
    }

    invariant if purpose is :statement(growth) {
      are_kept_apart(issues, marks, growth, ranges)
        and every range in ranges { is_closed(range, issues, marks, growth, numbered, first) }
    }

    if not marks[first] {
      first += 1
      continue
    }

    is_whole = not numbered.has(issues[first].volume)
    var last = first
    while last + 1 < issues.size
        and marks[last + 1]
        and goes_on(issues[last], issues[last + 1], is_whole, numbered, purpose) {
      invariant first <= last < issues.size
      invariant every at in first..=last { marks[at] }
      invariant if purpose is :statement(growth) {
        every at in first + 1..=last { not growth.has_hole_before(issues[at]) }
      }

      invariant if is_whole {
        every at in first..=last { not numbered.has(issues[at].volume) }
      } else {
        are_alike(issues[first], issues[last])
      }

      invariant if purpose is :gaps {
        is_all_published(issues, range_of(issues[first], issues[last], is_whole))
      }

      last += 1
    }

    run = range_of(issues[first], issues[last], is_whole)
    prove if purpose is :statement(growth) {
      is_closed(run, issues, marks, growth, numbered, last + 1)
    }

    prove every at, issue in issues { covers(run, issue) == (first <= at <= last) }
    prove every at, issue in issues { starts_by(run.from, issue) == (first <= at) }
    prove run.to is some(end)
      and every at, issue in issues { lasts_until(end, issue) == (at <= last) }
    prove every range in ranges { ends_before(issues, range, run.from) }
    ranges.push(run)
    first = last + 1
  }

  ranges
}

// Whether each range ends before any later one begins.
pub spec fn are_in_shelf_order(issues: [Issue], ranges: [Range]) -> Bool {
  every j in 0..ranges.size {
    every i in 0..j { ends_before(issues, ranges[i], ranges[j].from) }
  }
}

pub spec fn ends_before(issues: [Issue], range: Range, start: Place) -> Bool {
  range.to is some(end)
    and every issue in issues { not (lasts_until(end, issue) and starts_by(start, issue)) }
}

// Whether every volume, or every number, from one end of a simple range to the other was published.
pub spec fn is_all_published(issues: [Issue], range: Range) -> Bool {
  match (range.from, range.to) {
    (:volume(from), some(:volume(to))) => every volume in from..=to {
      any issue in issues { issue.volume == volume }
    }
    (:issue(from), some(:issue(to))) => every number in from.first..=to.last {
      any issue in issues { carries(issue, from.volume, from.series, number) }
    }
    else => false
  }
}

// Whether a range is whole volumes, or else is in one that's listed or has an unmarked issue.
spec fn needs_its_numbers(issues: [Issue], marks: [Bool], purpose: Purpose, range: Range) -> Bool {
  range.from is not :issue(from)
    or is_listed(purpose, from.volume)
    or any at, issue in issues { issue.volume == from.volume and marks.get(at) == false }
}

spec fn is_listed(purpose: Purpose, volume: Int) -> Bool {
  purpose is :statement(growth) and growth.listed.has(volume)
}

// Whether no two of the ranges could be written as one simple range.
pub spec fn are_kept_apart(
  issues: [Issue],
  marks: [Bool],
  growth: Growth,
  ranges: [Range],
) -> Bool {
  every j in 0..ranges.size {
    every i in 0..j {
      cannot_be_one_range(issues, marks, growth, ranges[i].from, ranges[j].to)
    }
  }
}

// Whether no range that ends at position `start`, or later, could be joined to this one.
spec fn is_closed(
  range: Range,
  issues: [Issue],
  marks: [Bool],
  growth: Growth,
  numbered: Set<Int>,
  start: Int,
) -> Bool {
  every at, issue in issues {
    end: Place = if numbered.has(issue.volume) { :issue(issue) } else { :volume(issue.volume) }
    at < start or cannot_be_one_range(issues, marks, growth, range.from, end)
  }
}

spec fn cannot_be_one_range(
  issues: [Issue],
  marks: [Bool],
  growth: Growth,
  from: Place,
  to: Place?,
) -> Bool {
  not is_simple(Range { from, to })
    or growth.is_claimed_by(Range { from, to })
    or any at, issue in issues { covers(Range { from, to }, issue) and marks.get(at) == false }
}

// Returns the volumes that are given with their numbers, which are those that have an unmarked
// issue, and in a statement, those that are listed.
fn numbered_volumes(issues: [Issue], marks: [Bool], purpose: Purpose) -> Set<Int> {
  proved require marks.size == issues.size
  claim every at, issue in issues { marks[at] or result.has(issue.volume) }
  claim every volume: Int { not is_listed(purpose, volume) or result.has(volume) }
  claim every volume in result {
    is_listed(purpose, volume)
      or any at, issue in issues { issue.volume == volume and not marks[at] }
  }

  var volumes = if purpose is :statement(growth) { growth.listed } else { Set<Int>() }
  for at, issue in issues {
    if not marks[at] { volumes.add(issue.volume) }
  }

  volumes
}

// Whether a range that has reached `issue` may go on to the marked issue that's shelved next.
fn goes_on(
  issue: Issue,
  next: Issue,
  is_whole_volumes: Bool,
  numbered: Set<Int>,
  purpose: Purpose,
) -> Bool {
  proved require issue.is_well_formed() and next.is_well_formed()

  if is_whole_volumes {
    return not numbered.has(next.volume)
      and (purpose is :statement(_) or next.volume - issue.volume <= 1)
  }

  are_alike(issue, next) and match purpose {
    :statement(growth) => not growth.has_hole_before(next)
    :gaps => issue.runs_into(next)
  }
}

fn are_alike(a: Issue, b: Issue) -> Bool { a.volume == b.volume and a.series == b.series }

fn range_of(first: Issue, last: Issue, is_whole_volumes: Bool) -> Range {
  if is_whole_volumes {
    Range { from: :volume(first.volume), to: :volume(last.volume) }
  } else {
    Range { from: :issue(first), to: :issue(last) }
  }
}
