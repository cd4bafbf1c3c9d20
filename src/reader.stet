// Reads the text of a statement as ranges and dates. Whether those were published is for Magazine
// to say.

part parentheses

import scan { Scanner }
import ./date { Date, DateSpan, first_year }
import ./issue { Issue, Series }
import ./problem { Problem }
import ./range { DatedPlace, Place, Range, Statement, keeps_to_supplements }

const digits = ascii_set("0123456789")
const letters = ascii_set_where(c => c is 'a'..='z' | 'A'..='Z')

type Caption = volume | series(Series)

table caption_for(word: Str) -> Caption? {
  "v" or "vol" or "vols"        => :volume
  "no" or "nos"                 => :series(:regular)
  "suppl" or "suppls" or "supp" => :series(:supplement)
  else                          => none
}

// Each word means what NOTES.md says, and no other word is a caption. Reading a supplement as a
// number would tell a cardholder that we own an issue that we don't.
claim every word: Text {
  (caption_for(word) == :volume) == (word is "v" | "vol" | "vols")
    and (caption_for(word) == :series(:regular)) == (word is "no" | "nos")
    and (caption_for(word) == :series(:supplement)) == (word is "supp" | "suppl" | "suppls")
}

// A blank statement has no ranges.
pub fn read_statement(text: Str) -> Statement fails Problem {
  claim if fails { fails Problem { reason: :bad_statement, .. } }
  claim if succeeds {
    every range in result.ranges { keeps_to_supplements(range) }
  }

  claim if succeeds { result.dates.all(is_allowed) }
  claim never panics
  claim terminates

  var scanner = scan.new(text), statement = Statement {}, previous: Place? = none
  if scanner.skip_to_token() is none { return statement }

  loop {
    decreases scanner.remaining()

    from = read_place(edit scanner, previous)
    undated_from = if scanner.skip_to_token() == '(' { none } else { from }
    read_parentheses(edit scanner, edit statement.dates, from, none)
    var to = from
    if eat_dash(edit scanner) {
      if has_ended(scanner) {
        statement.ranges.push(checked_range(from, none))
        return statement
      }

      to = read_place(edit scanner, from)
      read_parentheses(edit scanner, edit statement.dates, to, undated_from)
    }

    statement.ranges.push(checked_range(from, to))
    previous = to
    if not (scanner.eat_token(",") or scanner.eat_token(";")) { break }
  }

  if not has_ended(scanner) { fail expected("a comma or the end", scanner) }
  statement
}

fn eat_dash(edit scanner: Scanner) -> Bool { scanner.eat_token("-") or scanner.eat_token("–") }

// "v.5 suppl.1-v.7 suppl.1" may mean just the supplements, or all that's shelved between them. A
// guess could tell a cardholder that we own regular issues that we don't.
fn checked_range(from: Place, to: Place?) -> Range fails Problem {
  claim if succeeds { keeps_to_supplements(result) }
  claim if fails { fails Problem { reason: :bad_statement, .. } }

  if from is :issue(start) and start.series is :supplement {
    if not (to is some(:issue(end)) and end.series is :supplement and end.volume == start.volume) {
      fail bad_statement("range from {from} has to end at a supplement of the same volume")
    }
  }

  Range { from, to }
}

// Whether nothing is left but spaces, and perhaps a final period.
fn has_ended(take scanner: Scanner) -> Bool {
  _ = scanner.eat_token(".")
  scanner.skip_to_token() is none
}

// Reads one end of a range. It takes whatever it leaves out from the `previous` one.
fn read_place(edit scanner: Scanner, previous: Place?) -> Place fails Problem {
  claim scanner.remaining() <= old scanner.remaining()
  claim if fails { fails Problem { reason: :bad_statement, .. } }

  start = scanner
  caption = read_caption(edit scanner)
  if caption is some(:volume) { return read_from_volume(edit scanner) }

  match previous {
    none => fail expected(`a volume, such as "v.1",`, start)
    some(:volume(_)) => {
      // "v.8, no.3" may cite one issue, or list all of v.8 and then one more. A guess could tell a
      // cardholder that we own a whole volume.
      if caption is not none {
        fail expected("the volume that this number belongs to", start)
      }

      read_from_volume(edit scanner)
    }
    some(:issue(issue)) => {
      series = if caption is some(:series(named)) { named } else { issue.series }
      read_issue(edit scanner, issue.volume, series)
    }
  }
}

// Reads "8", "8 no.3" or "8:no.3".
fn read_from_volume(edit scanner: Scanner) -> Place fails Problem {
  claim scanner.remaining() <= old scanner.remaining()
  claim if fails { fails Problem { reason: :bad_statement, .. } }

  volume = read_number(edit scanner)
  has_colon = scanner.eat_token(":")
  start = scanner
  match read_caption(edit scanner) {
    some(:series(series)) => read_issue(edit scanner, volume, series)
    some(:volume) => fail expected("a comma or the end", start)
    none => if has_colon { fail expected(`"no." or "suppl."`, start) } else { :volume(volume) }
  }
}

// Reads "9", "9/10" or "7/8/9".
fn read_issue(edit scanner: Scanner, volume: Int, series: Series) -> Place fails Problem {
  claim scanner.remaining() <= old scanner.remaining()
  claim if fails { fails Problem { reason: :bad_statement, .. } }

  first = read_number(edit scanner)
  var last = first
  while scanner.eat_token("/") {
    decreases scanner.remaining()

    start = scanner
    next = read_number(edit scanner)
    if next <= last { fail expected("a number above {last}", start) }
    last = next
  }

  :issue(Issue { volume, series, first, last })
}

fn read_caption(edit scanner: Scanner) -> Caption? fails Problem {
  claim scanner.remaining() <= old scanner.remaining()
  claim if fails { fails Problem { reason: :bad_statement, .. } }

  start = scanner
  word = scanner.eat_word(letters)
  if word.is_empty() { return none }

  caption = caption_for(word.lower_ascii()) else fail expected(`"v.", "no." or "suppl."`, start)
  _ = scanner.eat_token(".")
  caption
}

fn read_number(edit scanner: Scanner) -> Int fails Problem {
  claim scanner.remaining() <= old scanner.remaining()
  claim if fails { fails Problem { reason: :bad_statement, .. } }

  start = scanner
  word = scanner.eat_word(digits)
  if word.is_empty() { fail expected("a number", start) }
  word.to_int() else fail expected("a smaller number", start)
}

// Says what should have come next, and at which character, counting from 1.
fn expected(what: Str, take scanner: Scanner) -> Problem {
  place = match scanner.skip_to_token() {
    none => "its end"
    some(_) => "character {scanner.text_since(0).char_count() + 1}"
  }

  Problem { reason: :bad_statement, message: "the statement needs {what} at {place}" }
}

fn bad_statement(fault: Str) -> Problem {
  Problem { reason: :bad_statement, message: "the statement's {fault}" }
}
