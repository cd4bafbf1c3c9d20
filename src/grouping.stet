// Groups some of a magazine's issues into as few ranges as the rules allow.

import ./issue { Issue, carries }
import ./magazine { Magazine }
import ./range { Place, Range, any_covers, covers }

// What a range does when it comes to a number or a volume that was never published.
type AtUnpublished = run_across | stop

// Returns the ranges of a statement. They run across what was never published, since a break there
// would look like a gap.
pub fn held_ranges(magazine: Magazine, is_held: [Bool]) -> List<Range> {
  proved require is_held.size == magazine.issues.size
  claim every at, issue in magazine.issues { any_covers(result, issue) == is_held[at] }
  claim every range in result { is_simple(range) and magazine.fits(range) }
  claim every range in result { has_full_ends(magazine.issues, range) }
  claim every range in result { needs_its_numbers(magazine.issues, is_held, range) }
  claim are_kept_apart(magazine.issues, is_held, result)

  group(magazine, is_held, :run_across)
}

// Returns the gaps. They stop at what was never published, since "numbers 5 to 7" would report a
// skipped number 6 as missing.
pub fn missing_ranges(magazine: Magazine, is_held: [Bool]) -> List<Range> {
  proved require is_held.size == magazine.issues.size
  claim every at, issue in magazine.issues { any_covers(result, issue) == not is_held[at] }
  claim every range in result { is_simple(range) and magazine.fits(range) }
  claim every range in result { has_full_ends(magazine.issues, range) }
  claim every range in result { is_all_published(magazine.issues, range) }

  group(magazine, is_held.map(held => not held), :stop)
}

// Returns ranges that cover exactly the marked issues, in shelf order.
fn group(magazine: Magazine, marks: [Bool], at_unpublished: AtUnpublished) -> List<Range> {
  proved require marks.size == magazine.issues.size
  claim every at, issue in magazine.issues { any_covers(result, issue) == marks[at] }
  claim every range in result { is_simple(range) and magazine.fits(range) }
  claim every range in result { has_full_ends(magazine.issues, range) }
  claim if at_unpublished is :stop {
    every range in result { is_all_published(magazine.issues, range) }
  }

  claim every range in result { needs_its_numbers(magazine.issues, marks, range) }
  claim if at_unpublished is :run_across { are_kept_apart(magazine.issues, marks, result) }

  issues = magazine.issues
  partial = partial_volumes(issues, marks)
  var ranges = List<Range>(), first = 0
  while first < issues.size {
    decreases issues.size - first
    invariant every at, issue in issues { any_covers(ranges, issue) == (at < first and marks[at]) }
    invariant every range in ranges { needs_its_numbers(issues, marks, range) }
    invariant if at_unpublished is :run_across {
      are_kept_apart(issues, marks, ranges)
        and every range in ranges { is_closed(range, issues, marks, partial, first) }
    }

    if not marks[first] {
      first += 1
      continue
    }

    is_whole = not partial.has(issues[first].volume)
    var last = first
    while last + 1 < issues.size
        and marks[last + 1]
        and joins(issues[last], issues[last + 1], partial, at_unpublished) {
      invariant first <= last < issues.size
      invariant every at in first..=last { marks[at] }
      invariant if is_whole {
        not partial.has(issues[last].volume)
      } else {
        are_alike(issues[first], issues[last])
      }

      invariant if at_unpublished is :stop {
        is_all_published(issues, range_of(issues[first], issues[last], is_whole))
      }

      last += 1
    }

    run = range_of(issues[first], issues[last], is_whole)
    prove if at_unpublished is :run_across { is_closed(run, issues, marks, partial, last + 1) }
    ranges.push(run)
    first = last + 1
  }

  ranges
}

// Whether a range is whole volumes, or stays inside one series of one volume.
pub spec fn is_simple(range: Range) -> Bool {
  match range.from {
    :volume(_) => range.to is some(:volume(_))
    :issue(from) =>
      range.to is some(:issue(to)) and (from.volume, from.series) == (to.volume, to.series)
  }
}

// Whether a combined issue at either end is given in full, and not by one of its numbers.
pub spec fn has_full_ends(issues: [Issue], range: Range) -> Bool {
  (range.from is not :issue(from) or issues.has(from))
    and (range.to is not some(:issue(to)) or issues.has(to))
}

// Whether every volume, or every number, from one end of a simple range to the other was published.
pub spec fn is_all_published(issues: [Issue], range: Range) -> Bool {
  match (range.from, range.to) {
    (:volume(from), some(:volume(to))) => every volume in from..=to {
      any issue in issues { issue.volume == volume }
    }
    (:issue(from), some(:issue(to))) => every number in from.first..=to.last {
      any issue in issues { carries(issue, from.volume, from.series, number) }
    }
    else => false
  }
}

// Whether a range is whole volumes, or else is in a volume that has an unmarked issue.
pub spec fn needs_its_numbers(issues: [Issue], marks: [Bool], range: Range) -> Bool {
  range.from is not :issue(from)
    or any at, issue in issues { issue.volume == from.volume and marks.get(at) == false }
}

// Whether no two of the ranges could be written as one simple range.
pub spec fn are_kept_apart(issues: [Issue], marks: [Bool], ranges: [Range]) -> Bool {
  every j in 0..ranges.size {
    every i in 0..j { cannot_join(issues, marks, ranges[i].from, ranges[j].to) }
  }
}

// Whether no range that ends at position `start`, or later, could be joined to this one.
spec fn is_closed(
  range: Range,
  issues: [Issue],
  marks: [Bool],
  partial: Set<Int>,
  start: Int,
) -> Bool {
  every at, issue in issues {
    end: Place = if partial.has(issue.volume) { :issue(issue) } else { :volume(issue.volume) }
    at < start or cannot_join(issues, marks, range.from, end)
  }
}

spec fn cannot_join(issues: [Issue], marks: [Bool], from: Place, to: Place?) -> Bool {
  not is_simple(Range { from, to })
    or any at, issue in issues { covers(Range { from, to }, issue) and marks.get(at) == false }
}

// Returns the volumes that have an unmarked issue.
fn partial_volumes(issues: [Issue], marks: [Bool]) -> Set<Int> {
  proved require marks.size == issues.size
  claim every at, issue in issues { marks[at] or result.has(issue.volume) }
  claim every volume in result {
    any at, issue in issues { issue.volume == volume and not marks[at] }
  }

  var volumes = Set<Int>()
  for at, issue in issues {
    if not marks[at] { volumes.add(issue.volume) }
  }

  volumes
}

// Whether a range that has reached `issue` may go on to the marked issue that's shelved next.
fn joins(issue: Issue, next: Issue, partial: Set<Int>, at_unpublished: AtUnpublished) -> Bool {
  proved require issue.is_well_formed() and next.is_well_formed()

  may_skip = at_unpublished is :run_across
  if partial.has(issue.volume) {
    are_alike(issue, next) and (may_skip or issue.runs_into(next))
  } else {
    not partial.has(next.volume) and (may_skip or next.volume - issue.volume <= 1)
  }
}

fn are_alike(a: Issue, b: Issue) -> Bool { a.volume == b.volume and a.series == b.series }

fn range_of(first: Issue, last: Issue, is_whole_volumes: Bool) -> Range {
  if is_whole_volumes {
    Range { from: :volume(first.volume), to: :volume(last.volume) }
  } else {
    Range { from: :issue(first), to: :issue(last) }
  }
}
