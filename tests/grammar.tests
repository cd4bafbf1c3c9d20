// Compares the reader with a plain model, which cuts a list of tokens at its commas and dashes. The
// claims about statements take the reader's word for what a text means, so this is what checks it.

import random
import /src/issue { Issue, Series }
import /src/problem { Problem }
import /src/range { Place, Range }
import /src/reader { read_statement }

type Token = volume | caption(Series) | number(Int) | dash | comma | slash | colon | period

// The spellings that NOTES.md lists, with the usual one first.
fn spellings(token: Token) -> List<Text> {
  match token {
    :volume => ["v", "vol", "vols"]
    :caption(:regular) => ["no", "nos"]
    :caption(:supplement) => ["suppl", "suppls", "supp"]
    :number(number) => ["{number}", "0{number}"]
    :dash => ["-", "–"]
    :comma => [",", ";"]
    :slash => ["/"]
    :colon => [":"]
    :period => ["."]
  }
}

fn is_word(token: Token) -> Bool { token is :volume | :caption(_) }

// Drops the periods that don't matter, which are one after each caption and one at the end.
fn without_periods(tokens: [Token]) -> List<Token> {
  var kept = List<Token>()
  for at, token in tokens {
    is_optional = at > 0 and (is_word(tokens[at - 1]) or at == tokens.size - 1)
    if not (token is :period and is_optional) { kept.push(token) }
  }

  kept
}

// Returns none if the tokens aren't a statement.
fn plain_ranges(tokens: [Token]) -> List<Range>? {
  var ranges = List<Range>()
  if tokens.is_empty() { return ranges }

  kept = without_periods(tokens)
  parts = kept.split_where(token => token is :comma)
  for at, part in parts {
    ends = part.split_where(token => token is :dash)
    if ends.size > 2 { return none }

    from = try plain_place(ends[0], ranges.last()?.to)
    if ends.size == 1 {
      ranges.push(Range { from, to: from })
    } else if ends[1].is_empty() and at == parts.size - 1 {
      ranges.push(Range { from, to: none })
    } else {
      ranges.push(Range { from, to: try plain_place(ends[1], from) })
    }
  }

  if ranges.any(strays_from_supplements) { none } else { ranges }
}

fn strays_from_supplements(range: Range) -> Bool {
  supplemented_volume(range.from) is some(volume) and supplemented_volume(range.to) != volume
}

fn supplemented_volume(place: Place?) -> Int? {
  if place is some(:issue(issue)) and issue.series is :supplement { issue.volume } else { none }
}

// Fills in what the tokens leave out, and reads them as a place that's written in full.
fn plain_place(tokens: [Token], previous: Place?) -> Place? {
  left_out: List<Token> = match (try tokens.first(), previous) {
    (:number(_), some(:volume(_))) => [:volume]
    (:caption(_), some(:issue(issue))) => [:volume, :number(issue.volume)]
    (:number(_), some(:issue(issue))) => [:volume, :number(issue.volume), :caption(issue.series)]
    else => []
  }

  full = left_out + tokens
  match full {
    [:volume, :number(volume)] => :volume(volume)
    [:volume, :number(volume), :caption(series), ..] => plain_issue(volume, series, full[3..])
    [:volume, :number(volume), :colon, :caption(series), ..] =>
      plain_issue(volume, series, full[4..])
    else => none
  }
}

fn plain_issue(volume: Int, series: Series, tokens: [Token]) -> Place? {
  var numbers = List<Int>()
  for part in tokens.split_where(token => token is :slash) {
    [:number(number)] = part else return none
    if numbers.any(earlier => earlier >= number) { return none }
    numbers.push(number)
  }

  :issue(Issue { volume, series, first: numbers[0], last: numbers[numbers.size - 1] })
}

// Writes the tokens with any of their spellings, in any case, and with any spaces.
fn respelled(tokens: [Token], edit rng: random.Rng) -> Text {
  spaces = ["", " ", "  ", "\t", "\r\n"]
  var text = ""
  for at, token in tokens {
    would_merge = at > 0
      and ((is_word(token) and is_word(tokens[at - 1]))
        or (token is :number(_) and tokens[at - 1] is :number(_)))
    text.add(if would_merge { " " } else { spaces[rng.below(spaces.size)] })

    choices = spellings(token)
    for char in choices[rng.below(choices.size)].chars {
      text.push_char(if rng.below(3) == 0 { char.upper_ascii() } else { char })
    }
  }

  text + spaces[rng.below(spaces.size)]
}

fn reading_of(statement: Str) -> List<Range>? {
  read_statement(statement).ranges catch _ { none }
}

// It has the statement too, so that a failure shows how that was spelled.
fn shown(statement: Str, reading: List<Range>?) -> Text {
  ranges = reading else return "{statement} is refused"
  "{statement} is {ranges.map(range => "{range.from}..{range.to.map(to => "{to}") else ""}")}"
}

fn compare(tokens: [Token], edit rng: random.Rng) {
  statement = respelled(tokens, edit rng)
  expect shown(statement, reading_of(statement)) == shown(statement, plain_ranges(tokens))
}

const alphabet: List<Token> = [
  :volume,
  :caption(:regular),
  :caption(:supplement),
  :number(2),
  :number(30),
  :dash,
  :comma,
  :slash,
  :colon,
  :period,
]

fn compare_endings(tokens: [Token], most: Int, edit rng: random.Rng) {
  compare(tokens, edit rng)
  if most == 0 { return }
  for token in alphabet { compare_endings(tokens + [token], most - 1, edit rng) }
}

test "every way to go on for four tokens is read, or refused, as the model says" {
  beginnings: List<List<Token>> = [
    [],
    [:volume, :period, :number(1)],
    [:volume, :number(1), :dash, :number(4), :comma],
    [:volume, :number(1), :caption(:regular), :period, :number(0)],
    [:volume, :number(1), :caption(:supplement), :number(1), :dash],
    [:volume, :number(1), :caption(:regular), :number(1), :slash, :number(2)],
  ]

  var rng = random.new(1)
  for beginning in beginnings { compare_endings(beginning, 4, edit rng) }
}

type Number = Int where 0 <= it

// One end of a range, with as much left out as its case says.
type End =
  | whole(Number)
  | full(Number, Series, Number)
  | captioned(Series, Number)
  | bare(Number)
  | combined(u8, u8)

fn tokens_of(end: End) -> List<Token> {
  match end {
    :whole(volume) => [:volume, :period, :number(volume)]
    :full(volume, series, number) => [:volume, :number(volume), :caption(series), :number(number)]
    :captioned(series, number) => [:caption(series), :period, :number(number)]
    :bare(number) => [:number(number)]
    :combined(first, more) => [:number(first), :slash, :number(Int(first) + more + 1)]
  }
}

test "a long statement is read as the model says" (parts: List<(End, End?)>, seed: u32) {
  var tokens = tokens_of(:full(1, :regular, 1)), rng = random.new(seed)
  for (from, to) in parts {
    var longer = tokens + [:comma] + tokens_of(from)
    if to is some(end) { longer.append([Token.dash] + tokens_of(end)) }
    compare(longer, edit rng)

    // A part that's refused is left out, so that the rest still get their turn.
    if plain_ranges(longer) is not none { tokens = longer }
  }
}

test "a character that has no meaning is never skipped" {
  chars = "vol.3–7, v.8:no.1-4; 9/10, suppl.2.".char_list()
  strays = "!\"#$%&'()*+<=>?@[\\]^_`\{|}~x\0é٣—\u{a0}".char_list()
  for at in 0..=chars.size {
    for stray in strays {
      var statement = ""
      for char in chars[..at] + [stray] + chars[at..] { statement.push_char(char) }
      expect read_statement(statement) fails Problem { reason: :bad_statement, .. }
    }
  }
}
