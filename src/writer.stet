// Writes ranges as the text of a statement.

import ./range { Place, Range, Statement }
import ./reader { read_statement }

pub fn write_ranges(ranges: [Range]) -> Text {
  claim read_statement(result) == Statement { ranges }

  var statement = "", previous: Place? = none
  for range in ranges {
    if previous is not none { statement.add(", ") }
    statement.add(abbreviate(range.from, previous))
    if range.to != range.from { statement.add("-") }
    if range.to is some(to) and to != range.from {
      statement.add(
        if range.from is :volume(_) and to is :volume(last) {
          "{last}"
        } else {
          abbreviate(to, range.from)
        }
      )
    }

    previous = range.to
  }

  // The catalog will store this in place of the shelf list, so a slip here has to be caught now.
  read_back = read_statement(statement) catch problem {
    panic("wrote what can't be read: {problem}")
  }

  if read_back.ranges != ranges or not read_back.dates.is_empty() {
    panic("wrote a statement that reads back differently")
  }

  statement
}

// Leaves out the volume and the caption where the `previous` issue gives them.
fn abbreviate(place: Place, previous: Place?) -> Text {
  if place is :issue(issue) and previous is some(:issue(before)) and before.volume == issue.volume {
    caption = if before.series == issue.series { "" } else { issue.series.caption }
    return "{caption}{issue.numbers()}"
  }

  "{place}"
}
