// Reads the dates in a statement. Whether they're the history's is for chronology.stet to say.

part of reader

table month_for(word: Str) -> Int? {
  "jan" or "january"             => 1
  "feb" or "february"            => 2
  "mar" or "march"               => 3
  "apr" or "april"               => 4
  "may"                          => 5
  "jun" or "june"                => 6
  "jul" or "july"                => 7
  "aug" or "august"              => 8
  "sep" or "sept" or "september" => 9
  "oct" or "october"             => 10
  "nov" or "november"            => 11
  "dec" or "december"            => 12
  else                           => none
}

// Reads any parentheses that follow a place, and adds its date. If the place ends a range that
// began at `undated_from`, they may give the dates of both ends.
fn read_parentheses(
  edit scanner: Scanner,
  edit dates: List<DatedPlace>,
  place: Place,
  undated_from: Place?,
) fails Problem {
  claim scanner.remaining() <= old scanner.remaining()
  claim if fails { fails Problem { reason: :bad_statement, .. } }
  claim if old dates.all(is_allowed) { dates.all(is_allowed) }

  if not scanner.eat_token("(") { return }

  var date = read_date_span(edit scanner, none)
  if undated_from is some(from) and eat_dash(edit scanner) {
    later = read_date_span(edit scanner, date.last)
    if not DateSpan { first: date.first, last: later.last }.is_well_formed() {
      fail bad_statement("dates from {date} to {later} run backwards")
    }

    dates.push(checked_date(from, date))
    date = later
  }

  if not scanner.eat_token(")") { fail expected(`")"`, scanner) }
  dates.push(checked_date(place, date))
}

// Whether the date is possible, and has no month if it's on a bare volume.
spec fn is_allowed(dated: DatedPlace) -> Bool {
  dated.date.is_well_formed() and (dated.place is :issue(_) or dated.date == dated.date.years())
}

// "v.8(1997:Jan.)" may mean just January's issue. A guess could tell a cardholder that we own the
// whole volume.
fn checked_date(place: Place, date: DateSpan) -> DatedPlace fails Problem {
  if not date.is_well_formed() { fail bad_statement("date {date} runs backwards") }
  if place is :volume(_) and date != date.years() {
    fail bad_statement("date for {place} can't have a month, since that's a whole volume")
  }

  DatedPlace { place, date }
}

// Reads "1997:Mar.10" or "1997:Mar.10/17".
fn read_date_span(edit scanner: Scanner, previous: Date?) -> DateSpan fails Problem {
  claim scanner.remaining() <= old scanner.remaining()
  claim if fails { fails Problem { reason: :bad_statement, .. } }

  first = read_date(edit scanner, previous)
  DateSpan {
    first,
    last: if scanner.eat_token("/") { read_date(edit scanner, first) } else { first },
  }
}

// Reads "1997", "1997:Mar." or "1997:Mar.10". It takes whatever it leaves out from the `previous`
// one.
fn read_date(edit scanner: Scanner, previous: Date?) -> Date fails Problem {
  claim scanner.remaining() <= old scanner.remaining()
  claim if fails { fails Problem { reason: :bad_statement, .. } }

  date = if is_at_digit(scanner) {
    number = read_number(edit scanner)
    if previous is some(before) and before.day is not none and number < first_year {
      Date { ..before, day: number }
    } else if scanner.eat_token(":") {
      read_from_month(edit scanner, number)
    } else {
      Date { year: number }
    }
  } else if previous is some(before) and before.month is not none {
    read_from_month(edit scanner, before.year)
  } else {
    fail expected("a year", scanner)
  }

  if not date.is_real() { fail bad_statement("date is impossible: {date}") }
  date
}

// Reads "Mar." or "Mar.10".
fn read_from_month(edit scanner: Scanner, year: Int) -> Date fails Problem {
  claim scanner.remaining() <= old scanner.remaining()
  claim if fails { fails Problem { reason: :bad_statement, .. } }

  start = scanner
  month = month_for(scanner.eat_word(letters).lower_ascii()) else fail expected("a month", start)
  _ = scanner.eat_token(".")
  Date { year, month, day: if is_at_digit(scanner) { read_number(edit scanner) } else { none } }
}

fn is_at_digit(take scanner: Scanner) -> Bool { not scanner.eat_word(digits).is_empty() }
