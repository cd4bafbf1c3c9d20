// Joins the ranges of a statement that have no gap between them.

import ./grouping { are_in_shelf_order, are_kept_apart, ends_before, held_ranges }
import ./growth { Growth }
import ./issue { Issue }
import ./magazine { Magazine }
import ./range {
  Range, any_covers, begins_at_supplement, covers, covers_its_bare_volumes, has_full_ends,
  is_simple, lasts_until, starts_by,
}

// Returns the ranges of a joined statement. Each takes in those after it, for as long as it may.
pub fn joined_ranges(magazine: Magazine, is_held: [Bool], growth: Growth) -> List<Range> {
  proved require is_held.size == magazine.issues.size and growth.is_of(magazine)
  claim every at, issue in magazine.issues { any_covers(result, issue) == is_held[at] }
  claim every range in result { magazine.fits(range) and covers_its_bare_volumes(range) }
  claim every range in result { has_full_ends(magazine.issues, range) }
  claim every range in result { not growth.is_claimed_by(range) }
  claim every range in result { has_ends_of(range, held_ranges(magazine, is_held, growth)) }

  claim every i in 1..result.size {
    must_stay_apart(result[i - 1], result[i], magazine.issues, is_held, growth)
  }

  ranges = held_ranges(magazine, is_held, growth)
  var joined = List<Range>()
  for at, next in ranges {
    invariant every issue in magazine.issues {
      any_covers(joined, issue) == any_covers(ranges[..at], issue)
    }

    invariant every range in joined { magazine.fits(range) and has_ends_of(range, ranges) }
    invariant every range in joined { covers_its_bare_volumes(range) }
    invariant every range in joined { not growth.is_claimed_by(range) }
    invariant if at == 0 {
      joined.is_empty()
    } else {
      joined.last() is some(last) and last.to == ranges[at - 1].to
    }

    invariant every i in 1..joined.size {
      must_stay_apart(joined[i - 1], joined[i], magazine.issues, is_held, growth)
    }

    if joined.last() is some(range) and can_join(range, next, magazine, growth) {
      proof join_claims_no_growth(range, next, magazine, growth)
      joined[joined.size - 1].to = next.to
    } else {
      prove if joined.last() is some(range) {
        must_stay_apart(range, next, magazine.issues, is_held, growth)
      } by {
        if joined.last() is some(range) {
          comma_is_needed(range, ranges, at, magazine, is_held, growth)
        }
      }

      joined.push(next)
    }
  }

  joined
}

// Whether a range and the next may be written as one, with no comma between them.
fn can_join(range: Range, next: Range, magazine: Magazine, growth: Growth) -> Bool {
  // The reader refuses a range that begins at a supplement and goes on past that volume's.
  if range.from is :issue(start) and start.series is :supplement { return false }
  if growth.may_come_between(range, next) { return false }
  range.to is some(end) and magazine.are_adjacent(end, next.from)
}

// Whether a range begins as one of these does, and ends as one does.
pub spec fn has_ends_of(range: Range, ranges: [Range]) -> Bool {
  (any first in ranges { first.from == range.from }) and any last in ranges { last.to == range.to }
}

// Whether one range in place of these two would begin at a supplement, or claim what isn't held.
spec fn must_stay_apart(
  range: Range,
  next: Range,
  issues: [Issue],
  is_held: [Bool],
  growth: Growth,
) -> Bool {
  both = Range { from: range.from, to: next.to }
  begins_at_supplement(both)
    or growth.is_claimed_by(both)
    or any at, issue in issues { covers(both, issue) and is_held.get(at) == false }
}

// Two ranges that keep out of where the magazine may grow still do so as one, if they can join.
proof fn join_claims_no_growth(range: Range, next: Range, magazine: Magazine, growth: Growth) {
  require growth.is_of(magazine), magazine.fits(range), magazine.fits(next), is_simple(next)
  require has_full_ends(magazine.issues, range), has_full_ends(magazine.issues, next)
  require not growth.is_claimed_by(range), not growth.is_claimed_by(next)
  require can_join(range, next, magazine, growth)
  claim not growth.is_claimed_by(Range { from: range.from, to: next.to })

  prove every volume in growth.listed {
    any issue in magazine.issues { issue.volume == volume }
  }
}

// A range that ends where `ranges[at - 1]` does takes in the next one, unless it has a reason not
// to.
proof fn comma_is_needed(
  range: Range,
  ranges: [Range],
  at: Int,
  magazine: Magazine,
  is_held: [Bool],
  growth: Growth,
) {
  require 0 < at < ranges.size, range.to == ranges[at - 1].to, magazine.fits(range)
  require is_held.size == magazine.issues.size, growth.is_of(magazine)
  require every i, issue in magazine.issues { any_covers(ranges, issue) == is_held[i] }
  require every one in ranges { is_simple(one) and magazine.fits(one) }
  require every one in ranges { not growth.is_claimed_by(one) }
  require are_in_shelf_order(magazine.issues, ranges)
  require are_kept_apart(magazine.issues, is_held, growth, ranges)
  claim can_join(range, ranges[at], magazine, growth)
    or must_stay_apart(range, ranges[at], magazine.issues, is_held, growth)

  prove ends_before(magazine.issues, ranges[at - 1], ranges[at].from)

  prove if ranges[at].from is :issue(start) and growth.has_hole_before(start) {
    growth.is_claimed_by(Range { from: range.from, to: ranges[at].to })
  }

  prove if growth.is_claimed_by(Range { from: ranges[at - 1].from, to: ranges[at].to }) {
    growth.is_claimed_by(Range { from: range.from, to: ranges[at].to })
  }

  if range.to is some(end) {
    prove every issue in magazine.issues {
      if not lasts_until(end, issue) and not starts_by(ranges[at].from, issue) {
        covers(Range { from: range.from, to: ranges[at].to }, issue)
      }
    }

    prove every issue in magazine.issues {
      if not lasts_until(end, issue) and not starts_by(ranges[at].from, issue) {
        every i in 0..ranges.size { not covers(ranges[i], issue) }
      }
    }
  }
}
