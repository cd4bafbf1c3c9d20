// Joined statements. Those of listed volumes are in growth.tests.

import /holdings { expand, summarize }
import /src/history { History }
import /src/problem { Problem }
import /src/samples { number, period, skip, went_monthly }
import ./helpers { joined }

fn joined_without_dates(statement: Str) -> Text { joined(statement, went_monthly()) }

test joined_without_dates {
  "v.3 no.2-4, v.4-7, v.8 no.1-4" => "v.3 no.2-v.8 no.4"
  "v.3-7, v.8 no.1-4, 9/10"       => "v.3-v.8 no.4, 9/10"
  "v.2 no.1, 3-4, v.3-4"          => "v.2 no.1, v.2 no.3-v.4"
  "v.1 no.4, v.2 no.1"            => "v.1 no.4-v.2 no.1"
  "v.4, v.5 no.1-4, v.6"          => "v.4-v.5 no.4, v.6"
  "v.5 no.3-4, suppl.1"           => "v.5 no.3-suppl.1"
  "v.5 no.1, 3-4, suppl.1"        => "v.5 no.1, 3-suppl.1"
  "v.5 no.3-4, suppl.1, v.6"      => "v.5 no.3-v.6"
  "v.5 suppl.1, v.6, v.7 no.1"    => "v.5 suppl.1, v.6-v.7 no.1"
  "v.1-8"                         => "v.1-8"
  "v.1-2, v.4 no.2-3"             => "v.1-2, v.4 no.2-3"
  ""                              => ""
}

fn joined_with_dates(statement: Str) -> Text { joined(statement, went_monthly(), with_dates: true) }

test joined_with_dates {
  "v.3 no.2-4, v.4-7, v.8 no.1-4" => "v.3 no.2(1992:Apr./Jun.)-v.8 no.4(1997:Apr.)"
  "v.3-7, v.8 no.1-4, 9/10"       => "v.3(1992)-v.8 no.4(1997:Apr.), 9/10(1997:Sep./Oct.)"
  "v.5 no.3-4, suppl.1"           => "v.5 no.3(1994:Jul./Sep.)-suppl.1"
  ""                              => ""
}

test "a joined statement has as many issues, and as many missing" {
  expect expand("v.3 no.2-v.8 no.4", went_monthly()).size == 24
  shelf = expand("v.3-7, v.8 no.1-4, 9/10", went_monthly())
  expect summarize(shelf, went_monthly(), each(false, true), is_joined: true).missing.size == 13
}

test "a range that crosses volumes gives its volume, even after another range of that volume" {
  expect joined("v.2 no.1, 3-4, v.3 no.1-2", History { periods: [period(1, 3, 4)] })
    == "v.2 no.1, v.2 no.3-v.3 no.2"
}

test "a number or a volume that was never published doesn't keep ranges apart" {
  history = History { periods: [period(1, 2, 4), period(4, 4, 4)], unpublished: [skip(2, 4, 4)] }
  expect joined("v.2 no.2-3, v.4 no.1-2", history, each(false, true)) == "v.2 no.2-v.4 no.2"
}

test "a shelf with what was never published is still refused" {
  expect summarize(
    [number(8, 6)],
    went_monthly(),
    each(false, true),
    is_joined: true,
  ) fails Problem {
    reason: :not_published,
    message: "the shelf list has v.8 no.6, but the history doesn't",
  }
}
