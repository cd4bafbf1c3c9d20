// The holes in a volume that's still coming out, which a later number or supplement may fill.

part of history

// Whether a listed volume lacks this single number or supplement, and has a lower one.
pub spec fn is_hole(history: History, late: Issue) -> Bool {
  history.still_coming_out.has(late.volume)
    and late.first == late.last
    and not has_number(history, late.volume, late.series, late.first)
    and any lower: Int {
      lower < late.first and has_number(history, late.volume, late.series, lower)
    }
}

// Whether there's a hole in the issue's own series, between it and the issue before it.
spec fn follows_hole(history: History, issue: Issue, previous: Issue?) -> Bool {
  any late: Issue {
    is_hole(history, late)
      and (late.volume, late.series) == (issue.volume, issue.series)
      and late.precedes(issue)
      and (previous is not some(before) or before.precedes(late))
  }
}

// Whether `breaks` has exactly those of the issues that follow a hole.
pub spec fn are_after_holes(breaks: Set<Issue>, issues: [Issue], history: History) -> Bool {
  (every issue in breaks {
    issues.has(issue) and history.still_coming_out.has(issue.volume)
  })
    and every at, issue in issues {
      breaks.has(issue) == follows_hole(history, issue, issues.get(at - 1))
    }
}

// Returns the issues that are shelved just after a hole.
pub fn History.issues_after_holes(self, issues: [Issue]) -> Set<Issue> {
  proved require is_valid(self) and are_in_order(issues)
  proved require every issue: Issue { issues.has(issue) == was_published(self, issue) }
  claim are_after_holes(result, issues, self)

  listed = Set.of(@still_coming_out)
  due = merged(@due_in(listed.keys().sorted()))
  var found = Set<Issue>()
  for at, issue in issues {
    invariant every one in found { issues.has(one) and @still_coming_out.has(one.volume) }
    invariant every i, one in issues {
      found.has(one) == (i < at and follows_hole(self, one, issues.get(i - 1)))
    }

    if listed.has(issue.volume) and @has_hole_before(issues, at, due) { found.add(issue) }
  }

  found
}

// `due` has the numbers that the periods give the issue's volume.
fn History.has_hole_before(self, issues: [Issue], at: Int, due: [Numbers]) -> Bool {
  proved require 0 <= at < issues.size and @still_coming_out.has(issues[at].volume)
  proved require are_in_order(issues) and are_apart(due)
  proved require every issue: Issue { issues.has(issue) == was_published(self, issue) }
  proved require every number: Int {
    is_among(due, issues[at].volume, number) == is_due(self, issues[at].volume, number)
  }

  claim result == follows_hole(self, issues[at], issues.get(at - 1))

  issue = issues[at]
  below = if issues.get(at - 1) is some(previous)
      and (previous.volume, previous.series) == (issue.volume, issue.series) {
    previous.last
  } else if issue.series is :regular and lowest_in(due, issue.volume) is some(lowest) {
    // The periods' numbers may all have been skipped or replaced, and so be below the first issue.
    lowest
  } else {
    return false
  }

  if below >= issue.first - 1 { return false }
  between = Numbers { volume: issue.volume, first: below + 1, last: issue.first - 1 }
  prove has_number(self, issue.volume, issue.series, below)
  prove every number in between.first..=between.last {
    is_hole(self, Issue { ..issue, first: number, last: number })
      == (issue.series is :supplement or not is_among(due, issue.volume, number))
  }

  issue.series is :supplement or not between.is_within(due)
}
