// Volumes that are listed as still coming out, in examples and then in generated magazines.

import /holdings { expand, summarize }
import /src/history { History }
import /src/issue { Issue }
import /src/numbers { Numbers }
import /src/periods { Period }
import /src/problem { Problem }
import /src/samples {
  combined, dated, issues_in, month, monthly, names, number, period, quarterly, running_on,
  school_magazine, skip, supplement,
}
import ./helpers { ask, dated_statement, full_shelf, joined }
import ./model/calendar { Timing, add_dates }
import ./model/comparing { compare_summaries }
import ./model/magazines { Entry, Model, Slot, Slots, Volume, Volumes, add_period, lay_out }

test "a stored statement doesn't claim what a volume brings out later" {
  summary = full_shelf(History { ..monthly(3), still_coming_out: each([12], [12, 12]) })
  expect summary.statement == "v.1-11, v.12 no.1-3"
  expect summary.sentence == "The library has every issue that was published."

  later = History { ..monthly(4), special_issues: [supplement(12, 1)] }
  expect ask(summary.statement, later, 12, 3) == :held(number(12, 3))
  expect ask(summary.statement, later, 12, 4) == :missing(number(12, 4))
  expect ask(summary.statement, later, 12, 1, :supplement) == :missing(supplement(12, 1))

  expect full_shelf(monthly(3)).statement == "v.1-12"
}

test "any volume can be still coming out, and is never inside a run of whole volumes" {
  expect full_shelf(History { ..quarterly(), still_coming_out: [5] }).statement
    == "v.1-4, v.5 no.1-4, suppl.1-2, v.6-7"
  expect full_shelf(History { periods: [period(0, 4, 2)], still_coming_out: [4, 0, 3] }).statement
    == "v.0 no.1-2, v.1-2, v.3 no.1-2, v.4 no.1-2"
}

test "a volume that's still coming out is read, and reported missing, like any other" {
  history = History { ..monthly(3), still_coming_out: [12] }
  expect names(expand(each("v.12", "v.12-"), history)) == "v.12 no.1, v.12 no.2, v.12 no.3"

  summary = summarize(expand("v.1-11", history), history)
  expect summary.statement == "v.1-11"
  expect summary.sentence == "The library is missing all of volume 12."
}

test "a volume that's still coming out has to have an issue, of any kind" {
  // v.1 has its number, v.2's was skipped, v.3 is in no period, and v.4 has just a supplement.
  history = History {
    periods: [period(1, 2, 1)],
    special_issues: [supplement(4, 1)],
    unpublished: [skip(2, 1, 1)],
  }

  expect issues_in(History { ..history, still_coming_out: [4, 1, 4] }) == "v.1 no.1, v.4 suppl.1"

  volume = each(-1, 0, 2, 3, 5)
  expect History { ..history, still_coming_out: [1, volume] }.issues() fails Problem {
    reason: :bad_history,
    message: "the history lists v.{volume} as still coming out, but has no issue of it",
  }
}

test "every call is refused if a volume that's still coming out has no issue" {
  history = History { ..monthly(3), still_coming_out: [13] }
  expect expand("v.1", history) fails Problem { reason: :bad_history, .. }
  expect summarize([], history) fails Problem { reason: :bad_history, .. }
  expect ask("v.1", history, 1, 1) fails Problem { reason: :bad_history, .. }
}

// v.12 has this many numbers in its period, an extra no.13, and suppl.1 and suppl.3.
fn with_extras(so_far: Int) -> History {
  History {
    periods: [period(11, 11, 12), period(12, 12, so_far)],
    special_issues: [number(12, 13), supplement(12, 1), supplement(12, 3)],
    still_coming_out: [12],
  }
}

test "a range doesn't run across a number or a supplement that may yet come out" {
  expect full_shelf(with_extras(3)).statement == "v.11, v.12 no.1-3, 13, suppl.1, 3"
  expect full_shelf(with_extras(3), is_joined: true).statement == "v.11-v.12 no.3, 13, suppl.1, 3"
}

test "so a stored statement doesn't claim either when it does" {
  statement = full_shelf(with_extras(3), each(false, true)).statement
  var later = with_extras(4)
  later.special_issues.push(supplement(12, 2))
  expect ask(statement, later, 12, 4) == :missing(number(12, 4))
  expect ask(statement, later, 12, 2, :supplement) == :missing(supplement(12, 2))
  expect expand(statement, later) == with_extras(3).issues()
}

test "a range still runs across a skipped number" {
  expect full_shelf(History { ..with_extras(4), unpublished: [skip(12, 2, 2)] }).statement
    == "v.11, v.12 no.1-4, 13, suppl.1, 3"
}

test "in a volume that isn't listed, it runs across any number that wasn't published" {
  history = History { ..with_extras(3), still_coming_out: [] }
  expect summarize([1, 2, 3, 13].map(n => number(12, n)), history).statement == "v.12 no.1-13"
}

test "no statement outlasts growth that changes what a combined issue spans" {
  double = combined(2, 12, 13)
  history = History { periods: [period(1, 1, 12)], special_issues: [double], still_coming_out: [2] }
  statement = full_shelf(history).statement
  expect statement == "v.1, v.2 no.12/13"
  expect expand(statement, history).size == 13

  later = History { ..history, periods: history.periods + [running_on(2, 2, 2, 14)] }
  expect expand(statement, later).size == 12
  expect ask(statement, later, 1, 12) == :held(double)
}

test "a joined range claims a late supplement of a volume that isn't listed" {
  history = History { periods: [period(1, 4, 4)] }
  plain = "v.3 no.2-4, v.4 no.1"
  statement = joined(plain, history)
  expect statement == "v.3 no.2-v.4 no.1"

  later = History { ..history, special_issues: [supplement(3, 1)] }
  expect ask(plain, later, 3, 1, :supplement) == :missing(supplement(3, 1))
  expect ask(statement, later, 3, 1, :supplement) == :held(supplement(3, 1))
}

test "a run of whole volumes claims one that comes out after its neighbors" {
  statement = full_shelf(History { periods: [period(1, 2, 4), period(4, 4, 4)] }).statement
  expect statement == "v.1-4"
  expect ask(statement, History { periods: [period(1, 4, 4)] }, 3, 1) == :held(number(3, 1))
}

test "a joined range may end among the numbers of a volume that's still coming out" {
  statement = joined("v.1-11, v.12 no.1-3", History { ..monthly(3), still_coming_out: [12] })
  expect statement == "v.1-v.12 no.3"
  expect expand(statement, monthly(4)) == monthly(3).issues()
}

test "a joined range doesn't run past them, where it would claim what comes out later" {
  history = History { ..quarterly(), still_coming_out: [3, 5] }
  expect joined("v.1-2, v.3 no.1-4, v.4, v.5 no.1-4, suppl.1-2, v.6-7", history)
    == "v.1-v.3 no.4, v.4-v.5 no.4, suppl.1-2, v.6-7"
}

test "nor does it run into the supplements of one that has no numbers yet" {
  history = History {
    periods: [period(1, 1, 4)],
    special_issues: [supplement(2, 1), supplement(2, 2)],
  }

  expect joined("v.1, v.2 suppl.1", history) == "v.1-v.2 suppl.1"
  expect joined("v.1, v.2 suppl.1", History { ..history, still_coming_out: [2] })
    == "v.1, v.2 suppl.1"
}

test "a dated statement outlasts a volume's growth into another year" {
  history = History {
    periods: [dated(period(1, 1, 2), month(1999, 11), [1])],
    still_coming_out: [1],
  }

  statement = dated_statement(history.issues(), history)
  expect statement == "v.1 no.1(1999:Nov.)-2(1999:Dec.)"

  later = History { periods: [dated(period(1, 1, 5), month(1999, 11), [1])] }
  expect expand(statement, later) == history.issues()
}

test "a dated statement is refused once growth moves the date of an issue that it names" {
  history = History { ..school_magazine(), still_coming_out: [1, 2] }
  later = History { ..history, periods: [Period { ..history.periods[0], numbers_per_volume: 11 }] }
  expect expand(dated_statement([number(2, 1)], history), later) fails Problem {
    reason: :not_published,
    message: "the statement has v.2 no.1(2001:Sep.), but the history dates that 2001:Oct.",
  }
}

test "a statement outlasts the growth of the volumes that were still coming out" (
  volumes: Volumes,
  choices: List<u8>,
) {
  entries = lay_out(volumes, false).entries
  if entries.is_empty() { return }

  listed = choices.first_items(3).map(choice => entries[Int(choice) % entries.size].issue.volume)
  check_growth(volumes, listed)
}

// Lists those of these volumes that have an issue, and then gives each a later number, a later
// supplement, and the supplements that it passed over.
fn check_growth(volumes: [Volume], listed: [Int]) {
  var model = lay_out(volumes, false), grown = copy volumes
  for volume in listed {
    if not model.entries.any(entry => entry.issue.volume == volume) { continue }
    model.history.still_coming_out.push(volume)

    plan = grown[volume - 1]
    filled_in = plan.supplements.map(slot => if slot is :skipped { Slot.missing } else { slot })
    grown[volume - 1] = Volume {
      regular: (plan.regular + [Slot.missing]).first_items(5),
      supplements: (filled_in + [Slot.missing]).first_items(3),
    }
  }

  compare_after_growth(model, lay_out(grown, false).history)
}

fn compare_after_growth(model: Model, later: History) {
  compare_summaries(model)
  held = model.held()
  for is_joined in [false, true] {
    statement = summarize(held, model.history, with_dates: false, is_joined).statement
    expect expand(statement, later) == held
  }
}

// Random shelves seldom have a listed volume with nothing missing on either side, so this tries
// those.
test "a joined statement outlasts the growth of any volumes of a small magazine" {
  var plans = List<Volume>()
  options: List<Slots> = [[], [:held], [:missing, :held], [:held, :missing]]
  for regular in options {
    for supplements in options.first_items(3) { plans.push(Volume { regular, supplements }) }
  }

  for a in plans {
    for b in plans {
      for c in plans.first_items(6) {
        check_growth([a, b, c], [2])
        check_growth([a, b, c], [1, 3])
      }
    }
  }
}

// What a listed volume has at one number.
type Standing = held | missing | held_extra | skipped | not_out

// v.2 is listed, between two complete volumes, and then gains each number above its lowest.
fn check_holes(standings: [Standing]) {
  whole = Volume { regular: [:held], supplements: [] }
  var model = lay_out([whole, Volume { regular: [], supplements: [:held] }, whole], false)
  model.history.still_coming_out.push(2)

  var late = List<Issue>()
  for number, standing in standings {
    issue = Issue { volume: 2, first: number, last: number }
    if standing is :held | :missing | :skipped { add_period(edit model, 2, 1, number) }
    match standing {
      :held | :missing => {}
      :held_extra => model.history.special_issues.push(issue)
      :skipped => model.history.unpublished.push(Numbers { volume: 2, first: number, last: number })
      :not_out => if standings[..number].any(lower => lower is not :not_out) { late.push(issue) }
    }

    if standing is :held | :missing | :held_extra {
      model.entries.insert(model.entries.size - 2, Entry {
        issue,
        is_held: standing is not :missing,
      })
    }
  }

  special_issues = model.history.special_issues + late
  compare_after_growth(model, History { ..model.history, special_issues })
}

test "a statement outlasts any number above the lowest that a listed volume didn't have" {
  for a in Standing.all {
    for b in Standing.all {
      for c in Standing.all {
        for d in Standing.all { check_holes([a, b, c, d]) }
      }
    }
  }
}

test "a statement outlasts any supplement that a listed volume passed over" {
  for a in Slot.all {
    for b in Slot.all {
      for c in Slot.all {
        check_growth([Volume { regular: [:held], supplements: [a, b, c] }], [1])
      }
    }
  }
}

test "a dated statement outlasts the growth of the latest volume" (
  volumes: Volumes,
  growth: Slot,
  timing: Timing,
) {
  var model = lay_out(volumes, false), grown = volumes
  latest = model.entries.last()?.issue.volume else return
  model.history.still_coming_out.push(latest)
  plan = grown[latest - 1]
  grown[latest - 1] = Volume {
    regular: (plan.regular + [growth]).first_items(5),
    supplements: (plan.supplements + [growth]).first_items(3),
  }

  history = add_dates(with_a_period_each(model), [timing]).model.history
  later = add_dates(with_a_period_each(lay_out(grown, false)), [timing]).model.history
  for is_joined in [false, true] {
    statement = summarize(model.held(), history, with_dates: true, is_joined).statement
    expect expand(statement, later) == model.held()
  }
}

// Gives each volume its own period, so that one can grow without moving the dates of another.
fn with_a_period_each(take model: Model) -> Model {
  var periods = List<Period>()
  for period in model.history.periods {
    for volume in period.first_volume..=period.last_volume {
      periods.push(Period { ..period, first_volume: volume, last_volume: volume })
    }
  }

  model.history.periods = periods
  model
}
