// Groups some of a magazine's issues into as few ranges as the rules allow.

import ./issue { Issue }
import ./magazine { Magazine }
import ./range { Place, Range, any_covers, covers }

// Returns ranges that cover exactly the marked issues, in shelf order. Each is either whole
// volumes, or some issues of one series in one volume. A range runs across what was never
// published, since that isn't a gap.
pub fn group(magazine: Magazine, marks: [Bool]) -> List<Range> {
  proved require marks.size == magazine.issues.size
  claim every at, issue in magazine.issues { any_covers(result, issue) == marks[at] }
  claim every range in result { is_simple(range) and magazine.fits(range) }

  issues = magazine.issues
  partial = partial_volumes(issues, marks)
  var ranges = List<Range>(), first = 0
  while first < issues.size {
    invariant 0 <= first <= issues.size
    invariant every at, issue in issues { any_covers(ranges, issue) == (at < first and marks[at]) }
    invariant every range in ranges { is_simple(range) and magazine.fits(range) }

    if not marks[first] {
      first += 1
      continue
    }

    is_whole = not partial.has(issues[first].volume)
    var last = first
    while last + 1 < issues.size
        and marks[last + 1]
        and joins(issues[last], issues[last + 1], partial) {
      invariant first <= last < issues.size
      invariant every at in first..=last { marks[at] }
      invariant if is_whole {
        not partial.has(issues[last].volume)
      } else {
        are_alike(issues[first], issues[last])
      }

      last += 1
    }

    ranges.push(Range {
      from: place_of(issues[first], is_whole),
      to: place_of(issues[last], is_whole),
    })

    first = last + 1
  }

  ranges
}

// Whether a range is whole volumes, or stays inside one series of one volume.
pub spec fn is_simple(range: Range) -> Bool {
  match range.from {
    :volume(_) => range.to is some(:volume(_))
    :issue(from) => range.to is some(:issue(to)) and are_alike(from, to)
  }
}

// Returns the volumes that have an unmarked issue.
fn partial_volumes(issues: [Issue], marks: [Bool]) -> Set<Int> {
  proved require marks.size == issues.size
  claim every at, issue in issues { marks[at] or result.has(issue.volume) }

  var volumes = Set<Int>()
  for at, issue in issues {
    invariant every i in 0..at { marks[i] or volumes.has(issues[i].volume) }

    if not marks[at] { volumes.add(issue.volume) }
  }

  volumes
}

// Whether a range that has reached `issue` may go on to the marked issue that's shelved next.
fn joins(issue: Issue, next: Issue, partial: Set<Int>) -> Bool {
  if partial.has(issue.volume) { are_alike(issue, next) } else { not partial.has(next.volume) }
}

fn are_alike(a: Issue, b: Issue) -> Bool { a.volume == b.volume and a.series == b.series }

fn place_of(issue: Issue, is_whole_volume: Bool) -> Place {
  if is_whole_volume { :volume(issue.volume) } else { :issue(issue) }
}
