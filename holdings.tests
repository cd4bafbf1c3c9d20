import ./src/issue { Series }
import ./src/samples {
  combined, example_statement, gazette, names, number, numbered_on, period, quarterly, running_on,
  skip, supplement,
}
import ./tests/helpers { ask }

fn expanded(statement: Str) -> Text {
  issues = expand(statement, gazette()) catch problem { return "{problem.reason}: {problem}" }
  names(issues)
}

test "the spec's example" {
  issues = expand("v.3-7, v.8 no.1-4, 9/10", gazette())
  expect issues.size == 5 * 4 + 1 + 5
  expect names(issues.first_items(2)) == "v.3 no.1, v.3 no.2"
  expect names(issues.last_items(6))
    == "v.7 no.4, v.8 no.1, v.8 no.2, v.8 no.3, v.8 no.4, v.8 no.9/10"
}

test expanded {
  ""                                 => ""
  "v.5"                              => "v.5 no.1, v.5 no.2, v.5 no.3, v.5 no.4, v.5 suppl.1"
  "v.5 no.3-4"                       => "v.5 no.3, v.5 no.4"
  "v.9 suppl.2"                      => "v.9 suppl.2"
  "v.9 no.5-7"                       => "v.9 no.5, v.9 no.7"
  "v.8 no.10"                        => "v.8 no.9/10"
  "v.8 no.8-9"                       => "v.8 no.8, v.8 no.9/10"
  "v.8 no.10-11"                     => "v.8 no.9/10, v.8 no.11"
  "v.7 no.4-v.8 no.1"                => "v.7 no.4, v.8 no.1"
  "v.9 no.12-v.11 no.1"              => "v.9 no.12, v.9 suppl.1, v.9 suppl.2, v.11 no.1"
  "v.11 no.12-"                      => "v.11 no.12, v.12 no.1, v.12 no.2, v.12 no.3"
  "v.2 no.2-3, v.1 no.4, v.2 no.1-2" => "v.1 no.4, v.2 no.1, v.2 no.2, v.2 no.3"
}

fn eight_volumes() -> History {
  History { periods: [period(1, 7, 4), period(8, 8, 12)], special_issues: [supplement(5, 1)] }
}

test "a range from a bare volume to a supplement takes in all that's between" {
  expect expand("v.3-5 suppl.1", eight_volumes()) == expand("v.3-5", eight_volumes())
  expect expand("v.3-5 suppl.1", eight_volumes()).size == 13
}

test "a semicolon doesn't end a volume" {
  issues = expand("v.3-7; 8 no.1-4; 11-12", eight_volumes())
  expect issues.size == 27
  expect names(issues.last_items(2)) == "v.8 no.11, v.8 no.12"
}

test "a comma separates, even where it could mark thousands" {
  expect names(expand("v.1 no.1,001-1,005", History { periods: [period(1, 1, 2_000)] }))
    == "v.1 no.1, v.1 no.5"
}

test "a statement that doesn't fit the history is refused" {
  for place in ["v.10", "v.13", "v.7 no.5", "v.9 no.6"] {
    expect expanded(each(place, "v.1-{place}", "{place}-"))
      == "not_published: the statement has {place}, but the history doesn't"
  }

  expect expanded(each("v.8 suppl.1", "v.1-v.8 suppl.1", "v.8 suppl.1-2"))
    == "not_published: the statement has v.8 suppl.1, but the history doesn't"
  expect expanded("v.8 suppl.1-")
    == "bad_statement: the statement's range from v.8 suppl.1 has to end at a supplement of the same volume"

  expect expanded("v.8 no.1/2")
    == "not_published: the statement has v.8 no.1/2, but the history doesn't (it has v.8 no.1)"
  expect expanded("v.8 no.9/11")
    == "not_published: the statement has v.8 no.9/11, but the history doesn't (it has v.8 no.9/10)"
}

test "a combined issue is named in full or by one number, and never by a part" {
  history = History { periods: [period(9, 9, 4)], special_issues: [combined(9, 1, 3)] }
  expect expand("v.9 no.{each("1/3", "1/2/3", "1", "2", "3", "3-1")}", history)
    == [combined(9, 1, 3)]

  part = each("1/2", "2/3", "1/4", "0/3", "3/4")
  expect expand(
    each("v.9 no.{part}", "v.9 no.{part}-4", "v.9 no.1-{part}"),
    history,
  ) fails Problem {
    reason: :not_published,
    message: "the statement has v.9 no.{part}, but the history doesn't (it has v.9 no.1/3)",
  }
}

test "a range that runs backwards is refused" {
  expect expanded("v.4-3") == "bad_statement: the statement's range from v.4 to v.3 runs backwards"
  expect expanded("v.8 no.2-1")
    == "bad_statement: the statement's range from v.8 no.2 to v.8 no.1 runs backwards"
}

fn in_the_example(volume: Int, series: Series, wanted: Int) -> Answer {
  ask(example_statement, gazette(), volume, wanted, series)
}

test in_the_example {
  3, :regular, 1    => :held(number(3, 1))
  2, :regular, 4    => :missing(number(2, 4))
  8, :regular, 5    => :missing(number(8, 5))
  8, :regular, 9    => :held(combined(8, 9, 10))
  8, :regular, 10   => :held(combined(8, 9, 10))
  5, :supplement, 1 => :held(supplement(5, 1))
  9, :supplement, 1 => :missing(supplement(9, 1))
  4, :supplement, 1 => :not_published
  7, :regular, 5    => :not_published
  9, :regular, 6    => :not_published
  10, :regular, 1   => :not_published
  12, :regular, 4   => :not_published
  -1, :regular, -1  => :not_published
}

test "nothing is answered from a statement that's partly wrong" {
  expect ask("v.1, v.99", gazette(), 1, 1) fails Problem { reason: :not_published, .. }
}

// Expands a statement, and writes it afresh.
fn rewritten(statement: Str) -> Text {
  summarize(expand(statement, gazette()), gazette()).statement
}

test rewritten {
  ""                        => ""
  "v.3-7, v.8 no.1-4, 9/10" => "v.3-7, v.8 no.1-4, 9/10"
  "v.1-"                    => "v.1-12"
  "v.1 no.1-4, v.2, v.4"    => "v.1-2, v.4"
  "v.1 no.2-v.4 no.1"       => "v.1 no.2-4, v.2-3, v.4 no.1"
  "v.8 no.8-9, 12"          => "v.8 no.8-9/10, 12"
  "v.8 no.8, 9/10, 11"      => "v.8 no.8-11"
}

test "a volume that lacks only a supplement keeps its numbers" {
  expect rewritten("v.4, v.5 no.1-4, v.6") == "v.4, v.5 no.1-4, v.6"
  expect rewritten("v.9 no.1-12, suppl.2") == "v.9 no.1-12, suppl.2"
  expect rewritten("v.9 suppl.1-2") == "v.9 suppl.1-2"
}

test "what was never published makes no gap" {
  expect rewritten("v.9 no.5, 7") == "v.9 no.5-7"
  expect rewritten("v.9 no.1-5, 7-12, suppl.1-2, v.11") == "v.9-11"
}

test "a shelf list can be unsorted, and have duplicates" {
  shelf = [number(8, 2), combined(8, 9, 10), number(8, 1), number(2, 3), number(8, 2)]
  expect summarize(shelf, gazette()).statement == "v.2 no.3, v.8 no.1-2, 9/10"
}

test "the largest volume and number are written, and read back" {
  top = Int.max_value()
  history = History { periods: [running_on(top - 1, top, 2, top - 3)] }

  shelf = [number(top - 1, top - 3), number(top - 1, top - 2), number(top, top)]
  summary = summarize(shelf, history)
  expect summary.statement == "v.{top - 1}, v.{top} no.{top}"
  expect summary.sentence == "The library is missing number {top - 1} of volume {top}."
  expect expand(summary.statement, history) == shelf
}

fn refusal_of(issue: Issue) -> Text {
  _ = summarize([number(1, 1), issue], gazette()) catch problem {
    expect problem.reason == :not_published
    return problem.message.trim_prefix("the shelf list has ")
  }

  "accepted"
}

test refusal_of {
  number(9, 6)      => "v.9 no.6, but the history doesn't"
  number(13, 1)     => "v.13 no.1, but the history doesn't"
  supplement(1, 1)  => "v.1 suppl.1, but the history doesn't"
  number(8, 9)      => "v.8 no.9, but the history doesn't (it has v.8 no.9/10)"
  combined(8, 1, 2) => "v.8 no.1/2, but the history doesn't (it has v.8 no.1)"
  combined(8, 3, 0) => "v.8 no.3/0, but the history doesn't"
}

// Returns the sentence's words after "The library is missing".
fn lacking(statement: Str) -> Text {
  sentence = summarize(expand(statement, gazette()), gazette()).sentence
  sentence.trim_prefix("The library is missing ")
}

test lacking {
  "v.1-"                     => "The library has every issue that was published."
  "v.2-"                     => "all of volume 1."
  "v.1, v.5-"                => "all of volumes 2 to 4."
  "v.1-11, v.12 no.1-2"      => "number 3 of volume 12."
  "v.1-v.8 no.8, v.8 no.11-" => "number 9/10 of volume 8."
  "v.1-v.8 no.7, v.8 no.11-" => "numbers 8 and 9/10 of volume 8."
  "v.1-v.5 no.4, v.6-"       => "supplement 1 of volume 5."
  "v.1-v.9 no.11, v.11-"     => "number 12 of volume 9; and supplements 1 and 2 of volume 9."
}

test "the sentence for the spec's example" {
  expect lacking("v.3-7, v.8 no.1-4, 9/10")
    == "all of volumes 1 and 2; numbers 5 to 8, 11 and 12 of volume 8; and all of volumes 9, 11 and 12."
}

test "what was never published isn't missing, even inside a range" {
  expect lacking("") == "all of volumes 1 to 9, 11 and 12."
  expect lacking("v.1-v.9 no.2, v.9 no.10-") == "numbers 3 to 5 and 7 to 9 of volume 9."
  expect names(summarize(expand("v.1-v.9 no.4, v.9 no.8-", gazette()), gazette()).missing)
    == "v.9 no.5, v.9 no.7"
}

test "a history can't skip a number that its periods don't give that volume" {
  skipped = each(skip(2, 23, 26), skip(2, 30, 30), skip(4, 37, 37), skip(2, 23, Int.max_value()))
  run = "v.{skipped.volume} no.{skipped.first}-{skipped.last}"
  expect summarize([], History { ..numbered_on(), unpublished: [skipped] }) fails Problem {
    reason: :bad_history,
    message: "the history skips {run}, but its periods don't give that volume all of those numbers",
  }
}

test "numbers that are skipped across the end of a volume are listed under each" {
  history = History { ..numbered_on(), unpublished: [skip(2, 23, 24), skip(3, 25, 26)] }
  summary = summarize(expand("v.1-v.2 no.22, v.3 no.27-36", numbered_on()), history)
  expect summary.statement == "v.1-3"
  expect summary.missing == []
}

test "a range that begins at a supplement has to end at one of the same volume" {
  statement = "v.5 suppl.1-{each("", "v.7 suppl.1", "v.6 no.2", "v.5")}"
  expect expand(statement, quarterly()) fails Problem {
    reason: :bad_statement,
    message: "the statement's range from v.5 suppl.1 has to end at a supplement of the same volume",
  }

  expect expand(each("v.5 suppl.1-2", "v.5 suppl.1-v.5 suppl.2"), quarterly())
    == [supplement(5, 1), supplement(5, 2)]
}

test "a range that begins at a number or a volume may end at any supplement" {
  expect expand("v.5 no.4-v.7 suppl.1", quarterly()).size == 12
  expect expand("v.5-v.7 suppl.1", quarterly()).size == 15
}
