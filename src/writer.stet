// Writes ranges, and any dates, as the text of a statement.

import ./range { DatedPlace, Place, Range, Statement }
import ./reader { read_statement }

pub fn write_statement(statement: Statement) -> Text {
  claim read_statement(result) == statement

  var text = "", previous: Place? = none, dates = Deque.of(statement.dates)
  for range in statement.ranges {
    if previous is not none { text.add(", ") }
    text.add(abbreviate(range.from, if leaves_its_volume(range) { none } else { previous }))
    add_date(edit text, edit dates, range.from)
    if range.to != range.from { text.add("-") }
    if range.to is some(to) and to != range.from {
      text.add(
        if range.from is :volume(_) and to is :volume(last) {
          "{last}"
        } else {
          abbreviate(to, range.from)
        }
      )
      add_date(edit text, edit dates, to)
    }

    previous = range.to
  }

  // The catalog will store this in place of the shelf list, so a slip here has to be caught now.
  read_back = read_statement(text) catch problem { panic("wrote what can't be read: {problem}") }
  if read_back != statement { panic("wrote a statement that reads back differently") }
  text
}

// Whether a range that begins at an issue ends outside its volume, and so has to name it.
fn leaves_its_volume(range: Range) -> Bool {
  range.from is :issue(from) and not (range.to is some(:issue(to)) and to.volume == from.volume)
}

// Writes the next of the dates that are left, if it belongs to this place.
fn add_date(edit text: Text, edit dates: Deque<DatedPlace>, place: Place) {
  if dates.first() is some(next) and next.place == place {
    text.add("({next.date})")
    _ = dates.pop_front()
  }
}

// Leaves out the volume and the caption where the `previous` issue gives them.
fn abbreviate(place: Place, previous: Place?) -> Text {
  if place is :issue(issue) and previous is some(:issue(before)) and before.volume == issue.volume {
    caption = if before.series == issue.series { "" } else { issue.series.caption }
    return "{caption}{issue.numbers()}"
  }

  "{place}"
}
