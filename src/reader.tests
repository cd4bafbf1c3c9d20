// Spells out both ends of each range, or says why the statement was refused.
fn spelled_out(statement: Str) -> Text {
  stated = read_statement(statement) catch problem {
    expect problem.reason == :bad_statement
    return problem.message.trim_prefix("the statement ")
  }

  stated.ranges.map(range => "{range.from}..{range.to.map(to => "{to}") else ""}").join(", ")
}

test "what a place leaves out comes from the one before it" {
  expect spelled_out("v.3-7, v.8 no.1-4, 9/10")
    == "v.3..v.7, v.8 no.1..v.8 no.4, v.8 no.9/10..v.8 no.9/10"
  expect spelled_out("v.1, 3-4, 6 no.2-3") == "v.1..v.1, v.3..v.4, v.6 no.2..v.6 no.3"
  expect spelled_out("v.2 no.1-2, suppl.1-2, 4-5, no.7-8")
    == "v.2 no.1..v.2 no.2, v.2 suppl.1..v.2 suppl.2, v.2 suppl.4..v.2 suppl.5, v.2 no.7..v.2 no.8"
  expect spelled_out("v.3 no.2-v.7 no.1, 3-4") == "v.3 no.2..v.7 no.1, v.7 no.3..v.7 no.4"
  expect spelled_out("v.3 no.2-v.7, 9") == "v.3 no.2..v.7, v.9..v.9"
}

test spelled_out {
  ""                            => ""
  " \t\n"                       => ""
  "v.3-"                        => "v.3.."
  "v.1-2, v.8 no.5- "           => "v.1..v.2, v.8 no.5.."
  "v.1 no.7/8/9-10/12"          => "v.1 no.7/9..v.1 no.10/12"
  " Vol. 3 – 7 ; V8:No 1 - 04." => "v.3..v.7, v.8 no.1..v.8 no.4"
  "v.3-."                       => "v.3.."
  "v . 3 no .1"                 => "v.3 no.1..v.3 no.1"
  "v.5 supp.1, suppls.3-4"      => "v.5 suppl.1..v.5 suppl.1, v.5 suppl.3..v.5 suppl.4"
  "vols.1-2,v.3nos.1-2"         => "v.1..v.2, v.3 no.1..v.3 no.2"
}

test "what can't be read is refused, with its position" {
  expect spelled_out("3-7") == `needs a volume, such as "v.1", at character 1`
  expect spelled_out("no.3") == `needs a volume, such as "v.1", at character 1`
  expect spelled_out("v.") == "needs a number at its end"
  expect spelled_out("v.1,") == "needs a number at its end"
  expect spelled_out("v.1-, v.3") == "needs a number at character 5"
  expect spelled_out("v.1-.3") == "needs a number at character 5"
  expect spelled_out("v.1. v.3") == "needs a comma or the end at character 4"
  expect spelled_out("v.1-2-3") == "needs a comma or the end at character 6"
  expect spelled_out("v.1 v.2") == "needs a comma or the end at character 5"
  expect spelled_out("v.9/10") == "needs a comma or the end at character 4"
  expect spelled_out("v.1–2 (lacks no.3)") == "needs a year at character 8"
  expect spelled_out("v.1 pt.2") == `needs "v.", "no." or "suppl." at character 5`
  expect spelled_out("v.1:2") == `needs "no." or "suppl." at character 5`
  expect spelled_out("v.1 no.10/9") == "needs a number above 10 at character 11"
  expect spelled_out("v.1 no.9/9") == "needs a number above 9 at character 10"
  expect spelled_out("v.9223372036854775808") == "needs a smaller number at character 3"
}

test "what could mean two things is refused" {
  expect spelled_out("v.8, no.3") == "needs the volume that this number belongs to at character 6"
  expect spelled_out("v.3-7, suppl.1")
    == "needs the volume that this number belongs to at character 8"
  expect spelled_out("v.2 no.1-4 suppl.1") == "needs a comma or the end at character 12"
}

test "a range from a supplement is checked wherever it is, and however it's abbreviated" {
  expect spelled_out(each("v.2 no.1, suppl.1, 3-", "v.2 suppl.3-no.4", "v.1, 2 supp.3-v.3, 4"))
    == "the statement's range from v.2 suppl.3 has to end at a supplement of the same volume"
}

// Lists each place that has a date, or says why the statement was refused.
fn dates_in(statement: Str) -> Text {
  stated = read_statement(statement) catch _ { return spelled_out(statement) }
  stated.dates.map(dated => "{dated}").join(", ")
}

test dates_in {
  "v.3(1992), 5 (1994/1995)."            => "v.3(1992), v.5(1994/1995)"
  "v.3(1992)-7"                          => "v.3(1992)"
  "v.3(1992)-"                           => "v.3(1992)"
  "v.3-7(1996)"                          => "v.7(1996)"
  "v.3(1996)-7(1992)"                    => "v.3(1996), v.7(1992)"
  "v.3-7(1992–1996)"                     => "v.3(1992), v.7(1996)"
  "v.1-2(2000/2001-2001/2002)"           => "v.1(2000/2001), v.2(2001/2002)"
  "v.7-v.8 no.4(1996-1997:Apr.)"         => "v.7(1996), v.8 no.4(1997:Apr.)"
  "v.1 no.1-2(1997:Mar.10-17)"           => "v.1 no.1(1997:Mar.10), v.1 no.2(1997:Mar.17)"
  "v.1 no.1-2(1997:Dec./1998:Jan.-Feb.)" => "v.1 no.1(1997:Dec./1998:Jan.), v.1 no.2(1998:Feb.)"
  "v.1 no.1(1997:Mar.31/Apr.7)"          => "v.1 no.1(1997:Mar.31/Apr.7)"
  "v.1 no.1(1997:Dec.29/1998:Jan.5)"     => "v.1 no.1(1997:Dec.29/1998:Jan.5)"
  "v.1 suppl.1 ( 1997 : MAY . 05 / 6 )"  => "v.1 suppl.1(1997:May 5/6)"
  "v.1 no.1(1997:sept1/October)"         => "v.1 no.1(1997:Sep.1/Oct.)"
}

test "anything in parentheses but a date is refused" {
  expect dates_in("v.3()") == "needs a year at character 5"
  expect dates_in("v.3(1992") == `needs ")" at its end`
  expect dates_in("v.3(1992, lacks no.2)") == `needs ")" at character 9`
  expect dates_in("v.3 no.1(1992 Mar.)") == `needs ")" at character 15`
  expect dates_in("v.3 no.1(1992:{each("Spring", "Marc", "3", "")})")
    == "needs a month at character 15"
  expect dates_in("v.3 no.1(1992/Mar.)") == "needs a year at character 15"
  expect dates_in("v.3 no.1(1992:Jan./Feb./Mar.)") == `needs ")" at character 24`
  expect dates_in("v.3(1992)(1992)") == "needs a comma or the end at character 10"
  expect dates_in("v.3(1992) no.1") == "needs a comma or the end at character 11"
}

test "only a closed range whose start has no date can have two dates after it" {
  expect dates_in("v.3(1992-1996)") == `needs ")" at character 9`
  expect dates_in("v.3(1992)-7(1992-1996)") == `needs ")" at character 17`
  expect dates_in("v.3-7(1992-)") == "needs a year at character 12"
  expect dates_in("v.3-(1992-)") == "needs a number at character 5"
}

test "an impossible or backwards date is refused, and so is a month on a bare volume" {
  expect dates_in(each("v.3(92)", "v.3(1991/92)", "v.3 no.1(1991:Mar./92)"))
    == "the statement's date is impossible: year 92"
  expect dates_in("v.3 no.1(1992:Feb.{each("0", "1/0")})")
    == "the statement's date is impossible: year 1992 month 2 day 0"
  expect dates_in("v.3 no.1(1992:Dec./Jan.)")
    == "the statement's date 1992:Dec./Jan. runs backwards"
  expect dates_in("v.3-7(1996-1992)") == "the statement's dates from 1996 to 1992 run backwards"
  expect dates_in(
    each("v.3(1992/1993:Jan.)", "v.3-4(1992:Jan.-1993)", "v.2 no.1-v.3(1992:Jan.-Feb.)")
  ) == "the statement's date for v.3 can't have a month, since that's a whole volume"
}
