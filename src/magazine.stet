// The issues that a magazine published, and which of them a statement names.

import ./history { History, is_valid, was_published }
import ./issue { Issue, Series, are_in_order, carries }
import ./problem { Problem, Reason }
import ./range { Place, Range, any_covers, covers, lasts_until, refers_to, starts_by }

// A valid history, along with its issues in shelf order.
pub type Magazine { pub readonly history: read History, pub readonly issues: List<Issue> }
  claim is_valid(@history) and are_in_order(@issues)
  claim every issue: Issue { @issues.has(issue) == was_published(@history, issue) }

// The positions in `issues` from `start` up to, but not including, `end`.
data Positions { start: Size, end: Size }

pub fn Magazine.new(history: History) -> Magazine fails Problem {
  claim succeeds == is_valid(history)
  claim if succeeds {
    identical(result.history, history) and result.issues == history.issues()
  }

  Magazine { history, issues: history.issues() }
}

// Whether both ends of a range were published, and are in order.
pub spec fn Magazine.fits(self, range: Range) -> Bool {
  @has_ends(range) and any issue in @issues { covers(range, issue) }
}

// Why a range that doesn't fit is refused.
spec fn Magazine.reason_against(self, range: Range) -> Reason {
  if @has_ends(range) { :bad_statement } else { :not_published }
}

spec fn Magazine.has_ends(self, range: Range) -> Bool {
  @has(range.from) and (range.to is not some(to) or @has(to))
}

spec fn Magazine.has(self, place: Place) -> Bool {
  any issue in @issues { refers_to(place, issue) }
}

// Returns a mark for each issue, which is true if it's on the shelf.
pub fn Magazine.mark_shelf(self, shelf: [Issue]) -> List<Bool> fails Problem {
  claim succeeds == every issue in shelf { @issues.has(issue) }
  claim if fails { fails Problem { reason: :not_published, .. } }
  claim if succeeds { result.size == @issues.size }
  claim if succeeds {
    every at, issue in @issues { result[at] == shelf.has(issue) }
  }

  var marks = List.filled(@issues.size, false)
  for issue in shelf {
    // Half of a combined issue is refused too, since no statement would expand to just that.
    at = @find(:issue(issue)).start
    if @issues.get(at) != issue { fail @not_published("the shelf list", :issue(issue)) }
    marks[at] = true
  }

  marks
}

// Returns a mark for each issue, which is true if one of the ranges covers it.
pub fn Magazine.mark_ranges(self, ranges: [Range]) -> List<Bool> fails Problem {
  claim succeeds == every range in ranges { @fits(range) }
  claim if fails problem {
    any range in ranges {
      not @fits(range) and problem.reason == @reason_against(range)
    }
  }

  claim if succeeds { result.size == @issues.size }
  claim if succeeds {
    every at, issue in @issues { result[at] == any_covers(ranges, issue) }
  }

  var marks = List.filled(@issues.size, false)
  for range in ranges {
    found = @positions_of(range)
    marks[found.start..found.end].fill(true)
  }

  marks
}

// Returns the issues whose mark is `wanted`, in shelf order.
pub fn Magazine.select(self, marks: [Bool], wanted: Bool) -> List<Issue> {
  proved require marks.size == @issues.size
  claim every at, issue in @issues { result.has(issue) == (marks[at] == wanted) }
  claim every issue in result { @issues.has(issue) }
  claim are_in_order(result)

  var selected = List<Issue>()
  for at, issue in @issues {
    if marks[at] == wanted { selected.push(issue) }
  }

  selected
}

// Returns the position of the issue that carries a number, or none if it was never published.
pub fn Magazine.find_number(self, volume: Int, series: Series, number: Int) -> Size? {
  claim if result is some(at) {
    at < @issues.size and carries(@issues[at], volume, series, number)
  }

  claim if result is none {
    every issue in @issues { not carries(issue, volume, series, number) }
  }

  found = @find(:issue(Issue { volume, series, first: number, last: number }))
  if found.start < found.end { found.start } else { none }
}

// Whether the first issue at `start` is shelved right after the last one at `end`.
pub fn Magazine.are_adjacent(self, end: Place, start: Place) -> Bool {
  claim result == every issue in @issues { lasts_until(end, issue) != starts_by(start, issue) }

  @find(end).end == @find(start).start
}

fn Magazine.positions_of(self, range: Range) -> Positions fails Problem {
  claim succeeds == @fits(range)
  claim if fails problem { problem.reason == @reason_against(range) }
  claim if succeeds { result.start < result.end <= @issues.size }
  claim if succeeds {
    every at, issue in @issues { (result.start <= at < result.end) == covers(range, issue) }
  }

  start = @find_published(range.from).start
  to = range.to else return Positions { start, end: @issues.size }
  end = @find_published(to).end
  if end <= start {
    message = "the statement's range from {range.from} to {to} runs backwards"
    fail Problem { reason: :bad_statement, message }
  }

  Positions { start, end }
}

// A statement that names what was never published has a typo, or was written for another history.
// Either way, the rest of it can't be trusted.
fn Magazine.find_published(self, place: Place) -> Positions fails Problem {
  claim succeeds == @has(place)
  claim if fails { fails Problem { reason: :not_published, .. } }
  claim if succeeds { result == @find(place) and result.start < result.end }

  found = @find(place)
  if found.end <= found.start
      or (place is :issue(named) and not names(named, @issues[found.start])) {
    fail @not_published("the statement", place)
  }

  found
}

// A statement may name a combined issue in full, or by any one of its numbers.
fn names(named: Issue, issue: Issue) -> Bool { named == issue or named.first == named.last }

// Returns the issues that are in a volume, or that share a number with an issue.
fn Magazine.find(self, place: Place) -> Positions {
  claim result.start <= @issues.size and result.end <= @issues.size
  claim every at, issue in @issues { (result.start <= at) == starts_by(place, issue) }
  claim every at, issue in @issues { (at < result.end) == lasts_until(place, issue) }

  match place {
    :volume(volume) => Positions {
      start: @issues.partition_point(issue => issue.volume < volume),
      end: @issues.partition_point(issue => issue.volume <= volume),
    }
    :issue(named) => Positions {
      start: @issues.partition_point(issue => issue.precedes(named)),
      end: @issues.partition_point(issue => not named.precedes(issue)),
    }
  }
}

fn Magazine.not_published(self, source: Str, place: Place) -> Problem {
  found = @find(place)
  hint = if found.start < found.end { " (it has {@issues[found.start]})" } else { "" }
  message = "{source} has {place}, but the history doesn't{hint}"
  Problem { reason: :not_published, message }
}
