import ./samples { combined, issues_in, number, period, running_on, skip, supplement }

test "the frequency can change, and periods can come in any order" {
  expect issues_in(History { periods: [period(4, 4, 3), period(1, 2, 1)] })
    == "v.1 no.1, v.2 no.1, v.4 no.1, v.4 no.2, v.4 no.3"
}

test "numbering can run on from one volume to the next" {
  history = History { periods: [running_on(3, 4, 2, 25)] }
  expect issues_in(history) == "v.3 no.25, v.3 no.26, v.4 no.27, v.4 no.28"
}

test "special issues replace their numbers, and supplements come last" {
  history = History {
    periods: [period(1, 1, 4)],
    special_issues: [supplement(1, 1), combined(1, 4, 5), combined(1, 1, 2), number(1, 0)],
  }

  expect issues_in(history) == "v.1 no.0, v.1 no.1/2, v.1 no.3, v.1 no.4/5, v.1 suppl.1"
}

test "unpublished numbers are left out, even if they overlap" {
  history = History {
    periods: [period(1, 2, 4)],
    special_issues: [supplement(1, 2)],
    unpublished: [skip(2, 2, 4), skip(1, 2, 3), skip(1, 3, 3)],
  }

  expect issues_in(history) == "v.1 no.1, v.1 no.4, v.1 suppl.2, v.2 no.1"
}

test "the largest number can be skipped" {
  top = Int.max_value()
  expect issues_in(History {
    periods: [running_on(1, 1, 2, top - 1)],
    unpublished: [skip(1, top, top)],
  }) == "v.1 no.{top - 1}"
}

test "an empty history has no issues" { expect issues_in(History { periods: [] }) == "" }

test "the last volume can be the largest number" {
  top = Int.max_value()
  expect History { periods: [period(top, top, 1)] }.issues() == [number(top, 1)]
}

test "volumes and numbers can begin at 0" {
  history = History {
    periods: [running_on(0, 1, 2, 0)],
    special_issues: [supplement(0, 0)],
    unpublished: [skip(0, 0, 0)],
  }

  expect issues_in(history) == "v.0 no.1, v.0 suppl.0, v.1 no.2, v.1 no.3"
}
