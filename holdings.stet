// Reads and writes a library's statements of which issues of a magazine it owns.

must only panic explicitly

import ./src/history { History, was_published }
import ./src/issue { Issue, are_in_order }
import ./src/magazine { Magazine }
import ./src/problem { Problem }
import ./src/range { any_covers }
import ./src/reader { read_ranges }

// Returns the issues that a statement stands for, once each and in shelf order.
export fn expand(statement: Str, history: History) -> List<Issue> fails Problem {
  claim if succeeds { are_in_order(result) }
  claim if succeeds {
    every issue: Issue {
      result.has(issue)
        == (was_published(history, issue) and any_covers(read_ranges(statement), issue))
    }
  }

  magazine = Magazine(history)
  magazine.select(magazine.mark_ranges(read_ranges(statement)), true)
}
