// Groups some of a magazine's issues into as few ranges as the rules allow.

import ./issue { Issue, carries }
import ./magazine { Magazine }
import ./range {
  Place, Range, any_covers, covers, lasts_until, runs_into_any, shows_bare, starts_by,
}

// What a range does when it comes to a number or a volume that was never published.
type AtUnpublished = run_across | stop

// Returns the ranges of a statement. They run across what was never published, since a break there
// would look like a gap. The volumes in `never_bare` keep their numbers even if they're complete,
// and a range may begin at one of their issues in `breaks`, but never runs into it.
pub fn held_ranges(
  magazine: Magazine,
  is_held: [Bool],
  never_bare: [Int],
  breaks: Set<Issue>,
) -> List<Range> {
  proved require is_held.size == magazine.issues.size
  proved require every issue in breaks {
    magazine.issues.has(issue) and never_bare.has(issue.volume)
  }

  proved require every volume in never_bare {
    any issue in magazine.issues { issue.volume == volume }
  }

  claim every at, issue in magazine.issues { any_covers(result, issue) == is_held[at] }
  claim every range in result { is_simple(range) and magazine.fits(range) }
  claim every range in result { has_full_ends(magazine.issues, range) }
  claim every range in result {
    needs_its_numbers(magazine.issues, is_held, never_bare, range)
  }

  claim every range in result { shows_none_bare(range, never_bare) }
  claim every range in result { not runs_into_any(range, breaks) }
  claim are_kept_apart(magazine.issues, is_held, never_bare, breaks, result)
  claim are_in_shelf_order(magazine.issues, result)

  group(magazine, is_held, never_bare, breaks, :run_across)
}

// Returns the gaps. They stop at what was never published, since "numbers 5 to 7" would report a
// skipped number 6 as missing.
pub fn missing_ranges(magazine: Magazine, is_held: [Bool]) -> List<Range> {
  proved require is_held.size == magazine.issues.size
  claim every at, issue in magazine.issues { any_covers(result, issue) == not is_held[at] }
  claim every range in result { is_simple(range) and magazine.fits(range) }
  claim every range in result { has_full_ends(magazine.issues, range) }
  claim every range in result { is_all_published(magazine.issues, range) }

  group(magazine, is_held.map(held => not held), [], Set(), :stop)
}

// Returns ranges that cover exactly the marked issues, in shelf order.
fn group(
  magazine: Magazine,
  marks: [Bool],
  never_bare: [Int],
  breaks: Set<Issue>,
  at_unpublished: AtUnpublished,
) -> List<Range> {
  proved require marks.size == magazine.issues.size
  proved require every issue in breaks {
    magazine.issues.has(issue) and never_bare.has(issue.volume)
  }

  proved require every volume in never_bare {
    any issue in magazine.issues { issue.volume == volume }
  }

  claim every at, issue in magazine.issues { any_covers(result, issue) == marks[at] }
  claim every range in result { is_simple(range) and magazine.fits(range) }
  claim every range in result { has_full_ends(magazine.issues, range) }
  claim if at_unpublished is :stop {
    every range in result { is_all_published(magazine.issues, range) }
  }

  claim every range in result { needs_its_numbers(magazine.issues, marks, never_bare, range) }
  claim every range in result { shows_none_bare(range, never_bare) }
  claim every range in result { not runs_into_any(range, breaks) }
  claim if at_unpublished is :run_across {
    are_kept_apart(magazine.issues, marks, never_bare, breaks, result)
  }

  claim are_in_shelf_order(magazine.issues, result)

  issues = magazine.issues
  numbered = numbered_volumes(issues, marks, never_bare)
  var ranges = List<Range>(), first = 0
  while first < issues.size {
    decreases issues.size - first
    invariant every at, issue in issues { any_covers(ranges, issue) == (at < first and marks[at]) }
    invariant every range in ranges { needs_its_numbers(issues, marks, never_bare, range) }
    invariant every range in ranges { shows_none_bare(range, never_bare) }
    invariant every range in ranges { not runs_into_any(range, breaks) }
    invariant are_in_shelf_order(issues, ranges)
    invariant if 0 < first < issues.size {
      numbered.has(issues[first].volume) or issues[first - 1].volume < issues[first].volume
    }

    invariant every range in ranges {
      range.to is some(end)
        and every at, issue in issues { at < first or not lasts_until(end, issue) }
    }

    invariant if at_unpublished is :run_across {
      are_kept_apart(issues, marks, never_bare, breaks, ranges) and every range in ranges {
        is_closed(range, issues, marks, never_bare, breaks, numbered, first)
      }
    }

    if not marks[first] {
      first += 1
      continue
    }

    is_whole = not numbered.has(issues[first].volume)
    var last = first
    while last + 1 < issues.size
        and marks[last + 1]
        and not breaks.has(issues[last + 1])
        and joins(issues[last], issues[last + 1], numbered, at_unpublished) {
      invariant first <= last < issues.size
      invariant every at in first..=last { marks[at] }
      invariant every at in first + 1..=last { not breaks.has(issues[at]) }
      invariant if is_whole {
        every at in first..=last { not numbered.has(issues[at].volume) }
      } else {
        are_alike(issues[first], issues[last])
      }

      invariant if at_unpublished is :stop {
        is_all_published(issues, range_of(issues[first], issues[last], is_whole))
      }

      last += 1
    }

    run = range_of(issues[first], issues[last], is_whole)
    prove if at_unpublished is :run_across {
      is_closed(run, issues, marks, never_bare, breaks, numbered, last + 1)
    }

    prove every at, issue in issues { covers(run, issue) == (first <= at <= last) }
    prove every at, issue in issues { starts_by(run.from, issue) == (first <= at) }
    prove run.to is some(end)
      and every at, issue in issues { lasts_until(end, issue) == (at <= last) }
    prove every range in ranges { ends_before(issues, range, run.from) }
    ranges.push(run)
    first = last + 1
  }

  ranges
}

// Whether a range is whole volumes, or stays inside one series of one volume.
pub spec fn is_simple(range: Range) -> Bool {
  match range.from {
    :volume(_) => range.to is some(:volume(_))
    :issue(from) =>
      range.to is some(:issue(to)) and (from.volume, from.series) == (to.volume, to.series)
  }
}

// Whether each range ends before any later one begins.
pub spec fn are_in_shelf_order(issues: [Issue], ranges: [Range]) -> Bool {
  every j in 0..ranges.size {
    every i in 0..j { ends_before(issues, ranges[i], ranges[j].from) }
  }
}

pub spec fn ends_before(issues: [Issue], range: Range, start: Place) -> Bool {
  range.to is some(end)
    and every issue in issues { not (lasts_until(end, issue) and starts_by(start, issue)) }
}

// Whether a combined issue at either end is given in full, and not by one of its numbers.
pub spec fn has_full_ends(issues: [Issue], range: Range) -> Bool {
  (range.from is not :issue(from) or issues.has(from))
    and (range.to is not some(:issue(to)) or issues.has(to))
}

// Whether every volume, or every number, from one end of a simple range to the other was published.
pub spec fn is_all_published(issues: [Issue], range: Range) -> Bool {
  match (range.from, range.to) {
    (:volume(from), some(:volume(to))) => every volume in from..=to {
      any issue in issues { issue.volume == volume }
    }
    (:issue(from), some(:issue(to))) => every number in from.first..=to.last {
      any issue in issues { carries(issue, from.volume, from.series, number) }
    }
    else => false
  }
}

pub spec fn shows_none_bare(range: Range, volumes: [Int]) -> Bool {
  every volume in volumes { not shows_bare(range, volume) }
}

// Whether a range is whole volumes, or else is in one that's never bare or has an unmarked issue.
pub spec fn needs_its_numbers(
  issues: [Issue],
  marks: [Bool],
  never_bare: [Int],
  range: Range,
) -> Bool {
  range.from is not :issue(from)
    or never_bare.has(from.volume)
    or any at, issue in issues { issue.volume == from.volume and marks.get(at) == false }
}

// Whether no two of the ranges could be written as one simple range.
pub spec fn are_kept_apart(
  issues: [Issue],
  marks: [Bool],
  never_bare: [Int],
  breaks: Set<Issue>,
  ranges: [Range],
) -> Bool {
  every j in 0..ranges.size {
    every i in 0..j {
      cannot_join(issues, marks, never_bare, breaks, ranges[i].from, ranges[j].to)
    }
  }
}

// Whether no range that ends at position `start`, or later, could be joined to this one.
spec fn is_closed(
  range: Range,
  issues: [Issue],
  marks: [Bool],
  never_bare: [Int],
  breaks: Set<Issue>,
  numbered: Set<Int>,
  start: Int,
) -> Bool {
  every at, issue in issues {
    end: Place = if numbered.has(issue.volume) { :issue(issue) } else { :volume(issue.volume) }
    at < start or cannot_join(issues, marks, never_bare, breaks, range.from, end)
  }
}

spec fn cannot_join(
  issues: [Issue],
  marks: [Bool],
  never_bare: [Int],
  breaks: Set<Issue>,
  from: Place,
  to: Place?,
) -> Bool {
  not is_simple(Range { from, to })
    or not shows_none_bare(Range { from, to }, never_bare)
    or runs_into_any(Range { from, to }, breaks)
    or any at, issue in issues { covers(Range { from, to }, issue) and marks.get(at) == false }
}

// Returns the volumes that have an unmarked issue, along with those that are never bare.
fn numbered_volumes(issues: [Issue], marks: [Bool], never_bare: [Int]) -> Set<Int> {
  proved require marks.size == issues.size
  claim every at, issue in issues { marks[at] or result.has(issue.volume) }
  claim every volume in never_bare { result.has(volume) }
  claim every volume in result {
    never_bare.has(volume) or any at, issue in issues { issue.volume == volume and not marks[at] }
  }

  var volumes = Set.of(never_bare)
  for at, issue in issues {
    if not marks[at] { volumes.add(issue.volume) }
  }

  volumes
}

// Whether a range that has reached `issue` may go on to the marked issue that's shelved next.
fn joins(issue: Issue, next: Issue, numbered: Set<Int>, at_unpublished: AtUnpublished) -> Bool {
  proved require issue.is_well_formed() and next.is_well_formed()

  may_skip = at_unpublished is :run_across
  if numbered.has(issue.volume) {
    are_alike(issue, next) and (may_skip or issue.runs_into(next))
  } else {
    not numbered.has(next.volume) and (may_skip or next.volume - issue.volume <= 1)
  }
}

fn are_alike(a: Issue, b: Issue) -> Bool { a.volume == b.volume and a.series == b.series }

fn range_of(first: Issue, last: Issue, is_whole_volumes: Bool) -> Range {
  if is_whole_volumes {
    Range { from: :volume(first.volume), to: :volume(last.volume) }
  } else {
    Range { from: :issue(first), to: :issue(last) }
  }
}
