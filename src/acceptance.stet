// Which statements a history accepts, and why it refuses the rest.

import ./chronology { agrees, check_dates }
import ./history { History, is_valid, was_published }
import ./issue { Issue }
import ./magazine { Magazine }
import ./problem { Problem, Reason }
import ./range { Place, Range, any_covers, covers, refers_to }
import ./reader { read_statement }

// Whether the history is valid, and the statement can be read, and all of its ranges and dates fit.
pub spec fn is_accepted(statement: Str, history: History) -> Bool {
  is_valid(history)
    and read_statement(statement) returns stated
    and (every range in stated.ranges { fits(history, range) })
    and every dated in stated.dates { agrees(history, dated) }
}

// Whether both ends of a range were published, and are in order.
pub spec fn fits(history: History, range: Range) -> Bool {
  has_ends(history, range) and not is_backwards(history, range)
}

spec fn has_ends(history: History, range: Range) -> Bool {
  is_published(history, range.from) and (range.to is not some(to) or is_published(history, to))
}

spec fn is_backwards(history: History, range: Range) -> Bool {
  has_ends(history, range)
    and every issue: Issue { not (was_published(history, issue) and covers(range, issue)) }
}

pub spec fn is_published(history: History, place: Place) -> Bool {
  any issue: Issue { was_published(history, issue) and refers_to(place, issue) }
}

// Whether the reason for a refusal names a fault that's really there. The history's come first.
pub spec fn is_true_reason(reason: Reason, statement: Str, history: History) -> Bool {
  if not is_valid(history) { return reason is :bad_history }
  stated = read_statement(statement) catch _ { return reason is :bad_statement }
  match reason {
    :bad_history | :bad_date => false
    :bad_statement => any range in stated.ranges { is_backwards(history, range) }
    :not_published => (any range in stated.ranges { not has_ends(history, range) })
      or any dated in stated.dates { not agrees(history, dated) }
  }
}

// Returns a mark for each issue, which is true if the statement covers it.
pub fn mark_statement(statement: Str, magazine: Magazine) -> List<Bool> fails Problem {
  claim succeeds == is_accepted(statement, magazine.history)
  claim if fails problem { is_true_reason(problem.reason, statement, magazine.history) }
  claim if succeeds { result.size == magazine.issues.size }
  claim if succeeds {
    every at, issue in magazine.issues {
      result[at] == any_covers(read_statement(statement).ranges, issue)
    }
  }

  stated = read_statement(statement)
  marks = magazine.mark_ranges(stated.ranges)
  check_dates(stated.dates, magazine)
  marks
}
