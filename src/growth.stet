// Where a volume that's listed as still coming out may grow: after its last number, after its last
// supplement, and in its holes. A written statement keeps out of those places, and so outlasts
// that.

import ./acceptance { fits }
import ./history { History, has_number, is_due, is_valid, was_published }
import ./issue { Issue, Series }
import ./magazine { Magazine }
import ./numbers { Numbers, are_apart, is_among, lowest_in, merged }
import ./range { Range, covers, has_full_ends }

// Whether the range would take in an issue that a listed volume may yet gain.
pub spec fn claims_growth(range: Range, history: History) -> Bool {
  (any volume in history.still_coming_out { runs_past_an_end(range, volume) })
    or runs_across_hole(range, history)
}

spec fn runs_past_an_end(range: Range, volume: Int) -> Bool {
  runs_past(range, volume, :regular) or runs_past(range, volume, :supplement)
}

// Whether the range runs past the end of one series of a volume, however long that gets.
spec fn runs_past(range: Range, volume: Int, series: Series) -> Bool {
  begins_by = match range.from {
    :volume(first) => first <= volume
    :issue(first) => (first.volume, Int(first.series)) <= (volume, Int(series))
  }

  begins_by and match range.to {
    none => true
    some(:volume(last)) => volume <= last
    some(:issue(last)) => (volume, Int(series)) < (last.volume, Int(last.series))
  }
}

pub spec fn runs_across_hole(range: Range, history: History) -> Bool {
  any late: Issue { is_hole(history, late) and covers(range, late) }
}

// Whether a listed volume lacks this single number or supplement, and has a lower one.
spec fn is_hole(history: History, late: Issue) -> Bool {
  history.still_coming_out.has(late.volume)
    and late.first == late.last
    and not has_number(history, late.volume, late.series, late.first)
    and any lower: Int {
      lower < late.first and has_number(history, late.volume, late.series, lower)
    }
}

// Whether there's a hole in the issue's own series, between it and the issue before it.
spec fn follows_hole(history: History, issue: Issue, previous: Issue?) -> Bool {
  any late: Issue {
    is_hole(history, late)
      and (late.volume, late.series) == (issue.volume, issue.series)
      and late.precedes(issue)
      and (previous is not some(before) or before.precedes(late))
  }
}

// The places where one magazine may grow, in a form that's quick to ask about.
pub type Growth { pub readonly listed: Set<Int>, after_holes: Set<Issue> }

// Whether it has exactly the magazine's listed volumes, and exactly its issues that follow a hole.
pub spec fn Growth.is_of(self, magazine: Magazine) -> Bool {
  (every volume: Int {
    @listed.has(volume) == magazine.history.still_coming_out.has(volume)
  })
    and (every issue in @after_holes { magazine.issues.has(issue) and @listed.has(issue.volume) })
    and every at, issue in magazine.issues {
      @after_holes.has(issue) == follows_hole(magazine.history, issue, magazine.issues.get(at - 1))
    }
}

// The same as `claims_growth`, as `growth_is_claimed_alike` shows, but easier to prove of a loop.
pub spec fn Growth.is_claimed_by(self, range: Range) -> Bool {
  (any volume in @listed { runs_past_an_end(range, volume) })
    or any issue in @after_holes { covers(range, issue) and range.from != :issue(issue) }
}

pub fn Growth.has_hole_before(self, issue: Issue) -> Bool { @after_holes.has(issue) }

// Whether a listed volume's later issue could be shelved between a range and the next one.
pub fn Growth.may_come_between(self, range: Range, next: Range) -> Bool {
  if range.to is some(:issue(end)) and @listed.has(end.volume) { return true }
  next.from is :issue(start)
    and ((start.series is :supplement and @listed.has(start.volume)) or @has_hole_before(start))
}

pub fn Growth.new(magazine: Magazine) -> Growth {
  claim result.is_of(magazine)

  listed = Set.of(magazine.history.still_coming_out)
  due = merged(magazine.history.due_in(listed.keys().sorted()))
  var after_holes = Set<Issue>()
  for at, issue in magazine.issues {
    invariant every one in after_holes { magazine.issues.has(one) and listed.has(one.volume) }
    invariant every i, one in magazine.issues {
      after_holes.has(one)
        == (i < at and follows_hole(magazine.history, one, magazine.issues.get(i - 1)))
    }

    if listed.has(issue.volume) and finds_hole_before(at, magazine, due) { after_holes.add(issue) }
  }

  Growth { listed, after_holes }
}

// `due` has the numbers that the periods give the issue's volume.
fn finds_hole_before(at: Int, magazine: Magazine, due: [Numbers]) -> Bool {
  proved require 0 <= at < magazine.issues.size and are_apart(due)
  proved require magazine.history.still_coming_out.has(magazine.issues[at].volume)
  proved require every number: Int {
    volume = magazine.issues[at].volume
    is_among(due, volume, number) == is_due(magazine.history, volume, number)
  }

  claim result == follows_hole(magazine.history, magazine.issues[at], magazine.issues.get(at - 1))

  issue = magazine.issues[at]
  below = if magazine.issues.get(at - 1) is some(previous)
      and (previous.volume, previous.series) == (issue.volume, issue.series) {
    previous.last
  } else if issue.series is :regular and lowest_in(due, issue.volume) is some(lowest) {
    // The periods' numbers may all have been skipped or replaced, and so be below the first issue.
    lowest
  } else {
    return false
  }

  if below >= issue.first - 1 { return false }
  between = Numbers { volume: issue.volume, first: below + 1, last: issue.first - 1 }
  prove has_number(magazine.history, issue.volume, issue.series, below)
  prove every number in between.first..=between.last {
    is_hole(magazine.history, Issue { ..issue, first: number, last: number })
      == (issue.series is :supplement or not is_among(due, issue.volume, number))
  }

  issue.series is :supplement or not between.is_within(due)
}

pub proof fn growth_is_claimed_alike(growth: Growth, magazine: Magazine) {
  require growth.is_of(magazine)
  claim every range: Range {
    if has_full_ends(magazine.issues, range) {
      growth.is_claimed_by(range) == claims_growth(range, magazine.history)
    }
  }

  prove every range: Range {
    if has_full_ends(magazine.issues, range) and not growth.is_claimed_by(range) {
      not runs_across_hole(range, magazine.history)
    }
  } by {
    holes_are_left_out(range, growth, magazine)
  }
}

// A range that ends beyond a hole runs into the issue that follows it.
proof fn holes_are_left_out(range: Range, growth: Growth, magazine: Magazine) {
  require growth.is_of(magazine),
    has_full_ends(magazine.issues, range),
    not growth.is_claimed_by(range)
  claim not runs_across_hole(range, magazine.history)

  prove every late: Issue {
    not (is_hole(magazine.history, late) and covers(range, late))
  } by {
    if is_hole(magazine.history, late) and covers(range, late) {
      prove range.to is some(:issue(end))
        and (end.volume, end.series) == (late.volume, late.series)
        and late.precedes(end)
      prove every issue in magazine.issues { issue.precedes(late) or late.precedes(issue) }
      if magazine.issues.find_where(issue => late.precedes(issue)) is some(at) {
        prove growth.after_holes.has(magazine.issues[at])
        prove covers(range, magazine.issues[at])
      }
    }
  }
}

// Whether `later` has all the issues of `history`, and any others are foreseen.
pub spec fn has_grown(history: History, later: History) -> Bool {
  (every issue: Issue {
    not was_published(history, issue) or was_published(later, issue)
  })
    and every issue: Issue {
      if was_published(later, issue) and not was_published(history, issue) {
        is_foreseen(history, issue)
      }
    }
}

// Whether a new issue is in a listed volume, and is a supplement, or follows all of that volume's
// issues, or has a number above its lowest that its periods didn't give it.
spec fn is_foreseen(history: History, issue: Issue) -> Bool {
  history.still_coming_out.has(issue.volume)
    and (issue.series is :supplement
      or (every earlier: Issue {
        if was_published(history, earlier)
            and (earlier.volume, earlier.series) == (issue.volume, issue.series) {
          earlier.last < issue.first
        }
      })
      or any number in issue.first..=issue.last {
        not is_due(history, issue.volume, number) and any lower: Int {
          lower < number and has_number(history, issue.volume, :regular, lower)
        }
      })
}

// Whether a range still fits, and takes in no issue that's new.
pub spec fn is_unchanged(range: Range, history: History, later: History) -> Bool {
  fits(later, range) and every issue: Issue {
    if was_published(later, issue) and covers(range, issue) { was_published(history, issue) }
  }
}

pub proof fn range_outlasts_growth(range: Range, history: History, later: History) {
  require is_valid(later), has_grown(history, later), fits(history, range)
  require not claims_growth(range, history)
  claim is_unchanged(range, history, later)

  prove every issue: Issue {
    if was_published(later, issue) and not was_published(history, issue) {
      not covers(range, issue)
    }
  } by {
    gain_is_left_out(range, issue, history, later)
  }
}

proof fn gain_is_left_out(range: Range, issue: Issue, history: History, later: History) {
  require is_valid(later), has_grown(history, later), fits(history, range)
  require not claims_growth(range, history)
  require was_published(later, issue), not was_published(history, issue)
  claim not covers(range, issue)

  prove is_foreseen(history, issue)
  prove issue.is_well_formed()
  prove every other: Issue {
    if was_published(history, other) {
      other.is_well_formed() and (other.precedes(issue) or issue.precedes(other))
    }
  }

  prove every number in issue.first..=issue.last {
    not covers(range, issue) or not is_hole(history, Issue { ..issue, first: number, last: number })
  }
}
