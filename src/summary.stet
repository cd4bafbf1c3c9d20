// The ranges and the gaps that describe a shelf, and the terms in which `summarize` promises them.

import ./acceptance { fits, is_published }
import ./grouping { held_ranges, is_all_published }
import ./growth { Growth, claims_growth, growth_is_claimed_alike, runs_across_hole }
import ./history { History, was_published }
import ./issue { Issue, carries }
import ./joining { joined_ranges }
import ./magazine { Magazine }
import ./range {
  Range, any_covers, begins_at_supplement, covers, covers_its_bare_volumes, has_full_ends,
  is_simple, shows_bare,
}

pub data Summary {
  // The compact statement, which is empty if the shelf is.
  statement: Text,
  // One plain sentence about what's missing.
  sentence: Text,
  // The issues that were published and aren't on the shelf, in shelf order.
  missing: List<Issue>,
}

// Whether only a volume that lacks an issue, or is still coming out, has issue numbers. And no two
// ranges could be written as one simple range, without taking in an issue that's missing or may yet
// come out, or showing such a volume bare.
pub spec fn is_compact(ranges: [Range], missing: [Issue], history: History) -> Bool {
  (every range in ranges {
    is_simple(range)
      and (range.from is not :issue(from)
        or history.still_coming_out.has(from.volume)
        or any issue in missing { issue.volume == from.volume })
  })
    and every j in 0..ranges.size {
      every i in 0..j {
        joined = Range { from: ranges[i].from, to: ranges[j].to }
        not is_simple(joined)
          or (any volume in history.still_coming_out { shows_bare(joined, volume) })
          or runs_across_hole(joined, history)
          or any issue in missing { covers(joined, issue) }
      }
    }
}

// Whether no range could take in the next, unless it begins at a supplement, without claiming an
// issue that's missing or that may come out later.
pub spec fn is_fully_joined(ranges: [Range], missing: [Issue], history: History) -> Bool {
  every i in 1..ranges.size {
    both = Range { from: ranges[i - 1].from, to: ranges[i].to }
    begins_at_supplement(both)
      or claims_growth(both, history)
      or any issue in missing { covers(both, issue) }
  }
}

// Whether all that a gap's words take in is missing. That's each volume or each number from one end
// to the other, so each has to have been published, and none can be on the shelf.
pub spec fn is_true_gap(gap: Range, shelf: [Issue], history: History) -> Bool {
  match (gap.from, gap.to) {
    (:volume(from), some(:volume(to))) => from <= to and every volume in from..=to {
      is_published(history, :volume(volume)) and every issue in shelf { issue.volume != volume }
    }
    (:issue(from), some(:issue(to))) => from.volume == to.volume
      and from.series == to.series
      and from.first <= to.last
      and every number in from.first..=to.last {
        (any issue: Issue {
          was_published(history, issue) and carries(issue, from.volume, from.series, number)
        }) and every issue in shelf { not carries(issue, from.volume, from.series, number) }
      }
    else => false
  }
}

// Returns the ranges of the statement. `is_held` has a mark for each of the magazine's issues.
pub fn statement_ranges(magazine: Magazine, is_held: [Bool], is_joined: Bool) -> List<Range> {
  proved require is_held.size == magazine.issues.size
  claim every at, issue in magazine.issues { any_covers(result, issue) == is_held[at] }
  claim every range in result {
    fits(magazine.history, range) and covers_its_bare_volumes(range)
  }

  claim every range in result { not claims_growth(range, magazine.history) }
  claim every range in result {
    every volume in magazine.history.still_coming_out { not shows_bare(range, volume) }
  }

  claim if is_joined {
    is_fully_joined(result, magazine.select(is_held, false), magazine.history)
  }

  claim if not is_joined {
    is_compact(result, magazine.select(is_held, false), magazine.history)
  }

  growth = Growth(magazine)
  proof growth_is_claimed_alike(growth, magazine)
  if is_joined {
    joined_ranges(magazine, is_held, growth)
  } else {
    held_ranges(magazine, is_held, growth)
  }
}

// What `missing_ranges` claims of a gap makes it true of the shelf and the history.
pub proof fn gap_is_true(gap: Range, magazine: Magazine, shelf: [Issue]) {
  require every issue in shelf { magazine.issues.has(issue) and not covers(gap, issue) }
  require is_simple(gap), magazine.fits(gap), is_all_published(magazine.issues, gap)
  require has_full_ends(magazine.issues, gap)
  claim is_true_gap(gap, shelf, magazine.history)
}
