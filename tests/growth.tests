// Volumes that are still coming out, and may gain a number or a supplement between two others.

import /holdings { expand, summarize }
import /src/history { History }
import /src/samples { number, period, skip, supplement }
import ./helpers { ask, full_shelf }

// v.12 has this many numbers in its period, an extra no.13, and suppl.1 and suppl.3.
fn with_extras(so_far: Int) -> History {
  History {
    periods: [period(11, 11, 12), period(12, 12, so_far)],
    special_issues: [number(12, 13), supplement(12, 1), supplement(12, 3)],
    still_coming_out: [12],
  }
}

test "a range doesn't run across a number or a supplement that may yet come out" {
  expect full_shelf(with_extras(3)).statement == "v.11, v.12 no.1-3, 13, suppl.1, 3"
  expect full_shelf(with_extras(3), is_joined: true).statement == "v.11-v.12 no.3, 13, suppl.1, 3"
}

test "so a stored statement doesn't claim either when it does" {
  statement = full_shelf(with_extras(3), each(false, true)).statement
  var later = with_extras(4)
  later.special_issues.push(supplement(12, 2))
  expect ask(statement, later, 12, 4) == :missing(number(12, 4))
  expect ask(statement, later, 12, 2, :supplement) == :missing(supplement(12, 2))
  expect expand(statement, later) == with_extras(3).issues()
}

test "a range still runs across a skipped number" {
  expect full_shelf(History { ..with_extras(4), unpublished: [skip(12, 2, 2)] }).statement
    == "v.11, v.12 no.1-4, 13, suppl.1, 3"
}

test "in a volume that isn't listed, it runs across any number that wasn't published" {
  history = History { ..with_extras(3), still_coming_out: [] }
  expect summarize([1, 2, 3, 13].map(n => number(12, n)), history).statement == "v.12 no.1-13"
}
