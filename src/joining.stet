// Joins the ranges of a statement that have no gap between them.

import ./magazine { Magazine }
import ./range { Range }

// The ranges are as `grouping.held_ranges` returns them.
pub fn join_ranges(ranges: [Range], magazine: Magazine, still_coming_out: [Int]) -> List<Range> {
  growing = Set.of(still_coming_out)
  var joined = List<Range>()
  for next in ranges {
    if joined.last() is some(range) and takes_in(range, next, magazine, growing) {
      joined[joined.size - 1].to = next.to
    } else {
      joined.push(next)
    }
  }

  joined
}

fn takes_in(range: Range, next: Range, magazine: Magazine, growing: Set<Int>) -> Bool {
  // The reader refuses a range that begins at a supplement and goes on past that volume's.
  if range.from is :issue(start) and start.series is :supplement { return false }

  // A growing volume's later issues would be shelved between the two, and then be claimed.
  if range.to is some(:issue(end)) and growing.has(end.volume) { return false }
  if next.from is :issue(start) and start.series is :supplement and growing.has(start.volume) {
    return false
  }

  range.to is some(end) and magazine.are_adjacent(end, next.from)
}
