// Compares the reader's dates with a plain model, which cuts a list of tokens at its dash and its
// slashes, and checks that they never change the ranges.

import time
import /src/date { Date, DateSpan }
import /src/range { DatedPlace, Statement }
import /src/reader { read_statement }

type Token = year(Int) | month(Int) | day(Int) | colon | slash | dash

fn spelled(tokens: [Token]) -> Text {
  words: List<Text> = tokens.map(token => match token {
    :year(number) | :day(number) => "{number}"
    :month(number) => "{time.month_names[number - 1]}"
    :colon => ":"
    :slash => "/"
    :dash => "-"
  })

  words.join(" ")
}

// Fills in what the tokens leave out, and reads them as a date that's written in full.
fn plain_date(tokens: [Token], previous: Date?) -> Date? {
  left_out: List<Token> = match (
    try tokens.first(),
    previous?.year,
    previous?.month,
    previous?.day,
  ) {
    (:month(_), some(year), some(_), _) => [:year(year), :colon]
    (:day(_), some(year), some(month), some(_)) => [:year(year), :colon, :month(month)]
    else => []
  }

  match left_out + tokens {
    [:year(year)] => Date { year }
    [:year(year), :colon, :month(month)] => Date { year, month }
    [:year(year), :colon, :month(month), :day(day)]
      if time.Date.of(year, month, day) is not none => Date { year, month, day }
    else => none
  }
}

fn ends_before(a: Date, b: Date) -> Bool {
  (a.year, a.month else 12, a.day else 31) < (b.year, b.month else 1, b.day else 1)
}

// Returns one span, or two if there's a dash. Returns none if the tokens are neither.
fn plain_spans(tokens: [Token]) -> List<DateSpan>? {
  var spans = List<DateSpan>()
  for part in tokens.split_where(token => token is :dash) {
    ends = part.split_where(token => token is :slash)
    first = try plain_date(ends[0], spans.last()?.last)
    last = if ends.size == 1 { first } else { try plain_date(ends[1], first) }
    spans.push(DateSpan { first, last })
    if ends.size > 2 or spans.size > 2 { return none }
    if ends_before(last, first) or ends_before(last, spans[0].first) { return none }
  }

  spans
}

// Returns what `undated` means once it's followed by these spans, or none if it can't be.
fn plain_statement(undated: Str, spans: [DateSpan]) -> Statement? {
  ranges = read_statement(undated).ranges
  (from, to) = (ranges[0].from, try ranges[0].to)
  dates: List<DatedPlace> = match spans {
    [date] => [DatedPlace { place: to, date }]
    [earlier, later] if undated.contains("-") => [
      DatedPlace { place: from, date: earlier },
      DatedPlace { place: to, date: later },
    ]
    else => return none
  }

  for dated in dates {
    has_month = dated.date.first.month is not none or dated.date.last.month is not none
    if dated.place is :volume(_) and has_month { return none }
  }

  Statement { ranges, dates }
}

fn compare(undated: Str, tokens: [Token]) {
  text = "{undated}({spelled(tokens)})"
  reading: Statement? = read_statement(text) catch _ { none }
  expected = if plain_spans(tokens) is some(spans) { plain_statement(undated, spans) } else { none }
  expect (text, reading) == (text, expected)
}

const alphabet: List<Token> = [
  :year(1997),
  :year(1998),
  :month(2),
  :month(5),
  :day(9),
  :day(30),
  :colon,
  :slash,
  :dash,
]

fn compare_endings(undated: Str, tokens: [Token], most: Int) {
  compare(undated, tokens)
  if most == 0 { return }
  for token in alphabet { compare_endings(undated, tokens + [token], most - 1) }
}

test "every way to go on for four tokens is read, or refused, as the model says" {
  beginnings: List<List<Token>> = [
    [],
    [:year(1997), :slash],
    [:year(1997), :colon, :month(2)],
    [:year(1997), :colon, :month(2), :day(9), :slash],
  ]

  for undated in ["v.3", "v.3 no.1", "v.3-v.4 no.2", "v.3 no.1-v.4", "v.3 no.1-2"] {
    for beginning in beginnings { compare_endings(undated, beginning, 4) }
  }
}

test "each month is read in full or in three letters, in any case, with or without a period" {
  month = each(1..13)
  name = time.month_names[month - 1]
  word = each(name, name.first_bytes(3))
  text = "v.1 no.1(1997:{each(word.lower_ascii(), word.upper_ascii())}{each("", ".")})"
  expect read_statement(text).dates[0].date == Date { year: 1997, month }.span()
}

test "a date never changes what the places after it leave out" {
  (a, b, c, d) = (each("", "(1997)"), each("", "(1998)"), each("", "(1999)"), each("", "(2000)"))
  expect read_statement(
    "v.1{a}-2{b}, 4{c}, 5 no.1{d}-3{a}, 5/6{b}, suppl.1{c}, 3{d}, v.9{a}-"
  ).ranges == read_statement("v.1-2, 4, 5 no.1-3, 5/6, suppl.1, 3, v.9-").ranges
}

test "a character that has no meaning in a date is never skipped" {
  chars = "1997:Mar.10/17-1998:Sept.)".char_list()
  for at in 0..chars.size {
    for stray in "!\"#$%&'()*+,;<=>?@[\\]^_`\{|}~x\0é٣—\u{a0}".chars {
      var text = "v.1 no.1-2("
      for char in chars[..at] + [stray] + chars[at..] { text.push_char(char) }
      expect read_statement(text) fails _
    }
  }
}
