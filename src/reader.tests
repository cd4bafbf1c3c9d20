// Spells out both ends of each range, or says why the statement was refused.
fn spelled_out(statement: Str) -> Text {
  ranges = read_ranges(statement) catch problem {
    expect problem.reason == :bad_statement
    return problem.message.trim_prefix("the statement ")
  }

  ranges.map(range => "{range.from}..{range.to.map(to => "{to}") else ""}").join(", ")
}

test "what a place leaves out comes from the one before it" {
  expect spelled_out("v.3-7, v.8 no.1-4, 9/10")
    == "v.3..v.7, v.8 no.1..v.8 no.4, v.8 no.9/10..v.8 no.9/10"
  expect spelled_out("v.1, 3-4, 6 no.2-3") == "v.1..v.1, v.3..v.4, v.6 no.2..v.6 no.3"
  expect spelled_out("v.2 no.1-2, suppl.1-2, 4-5, no.7-8")
    == "v.2 no.1..v.2 no.2, v.2 suppl.1..v.2 suppl.2, v.2 suppl.4..v.2 suppl.5, v.2 no.7..v.2 no.8"
  expect spelled_out("v.3 no.2-v.7 no.1, 3-4") == "v.3 no.2..v.7 no.1, v.7 no.3..v.7 no.4"
  expect spelled_out("v.3 no.2-v.7, 9") == "v.3 no.2..v.7, v.9..v.9"
}

test spelled_out {
  ""                            => ""
  " \t\n"                       => ""
  "v.3-"                        => "v.3.."
  "v.1-2, v.8 no.5- "           => "v.1..v.2, v.8 no.5.."
  "v.1 no.7/8/9-10/12"          => "v.1 no.7/9..v.1 no.10/12"
  " Vol. 3 – 7 ; V8:No 1 - 04." => "v.3..v.7, v.8 no.1..v.8 no.4"
  "v.3-."                       => "v.3.."
  "v . 3 no .1"                 => "v.3 no.1..v.3 no.1"
  "v.5 supp.1, suppls.3-4"      => "v.5 suppl.1..v.5 suppl.1, v.5 suppl.3..v.5 suppl.4"
  "vols.1-2,v.3nos.1-2"         => "v.1..v.2, v.3 no.1..v.3 no.2"
}

test "what can't be read is refused, with its position" {
  expect spelled_out("3-7") == `needs a volume, such as "v.1", at character 1`
  expect spelled_out("no.3") == `needs a volume, such as "v.1", at character 1`
  expect spelled_out("v.") == "needs a number at its end"
  expect spelled_out("v.1,") == "needs a number at its end"
  expect spelled_out("v.1-, v.3") == "needs a number at character 5"
  expect spelled_out("v.1-.3") == "needs a number at character 5"
  expect spelled_out("v.1. v.3") == "needs a comma or the end at character 4"
  expect spelled_out("v.1-2-3") == "needs a comma or the end at character 6"
  expect spelled_out("v.1 v.2") == "needs a comma or the end at character 5"
  expect spelled_out("v.9/10") == "needs a comma or the end at character 4"
  expect spelled_out("v.1–2 (lacks no.3)") == "needs a comma or the end at character 7"
  expect spelled_out("v.1 pt.2") == `needs "v.", "no." or "suppl." at character 5`
  expect spelled_out("v.1:2") == `needs "no." or "suppl." at character 5`
  expect spelled_out("v.1 no.10/9") == "needs a number above 10 at character 11"
  expect spelled_out("v.1 no.9/9") == "needs a number above 9 at character 10"
  expect spelled_out("v.9223372036854775808") == "needs a smaller number at character 3"
}

test "what could mean two things is refused" {
  expect spelled_out("v.8, no.3") == "needs the volume that this number belongs to at character 6"
  expect spelled_out("v.3-7, suppl.1")
    == "needs the volume that this number belongs to at character 8"
  expect spelled_out("v.2 no.1-4 suppl.1") == "needs a comma or the end at character 12"
}

test "a range from a supplement is checked wherever it is, and however it's abbreviated" {
  expect spelled_out(each("v.2 no.1, suppl.1, 3-", "v.2 suppl.3-no.4", "v.1, 2 supp.3-v.3, 4"))
    == "the statement's range from v.2 suppl.3 has to end at a supplement of the same volume"
}
