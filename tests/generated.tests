// Compares the library with the plain model in model/, on generated magazines.

import /holdings { expand, summarize }
import /src/history { History, Numbers, Period }
import /src/issue { Issue, Series }
import /src/problem { Problem }
import ./model/calendar { Timing, add_dates }
import ./model/comparing { compare_dates, compare_lookups, compare_summaries }
import ./model/magazines { Entry, Model, Slot, Slots, Volume, Volumes, add_period, lay_out }
import ./model/sentences { numbers_on }

test "a summary agrees with the model" (volumes: Volumes, is_continuous: Bool) {
  compare_summaries(lay_out(volumes, is_continuous))
}

test "a statement outlasts the growth of the volumes that were still coming out" (
  volumes: Volumes,
  choices: List<u8>,
) {
  entries = lay_out(volumes, false).entries
  if entries.is_empty() { return }

  listed = choices.first_items(3).map(choice => entries[Int(choice) % entries.size].issue.volume)
  check_growth(volumes, listed)
}

// Lists those of these volumes that have an issue, and then gives each a later number, a later
// supplement, and the supplements that it passed over.
fn check_growth(volumes: [Volume], listed: [Int]) {
  var model = lay_out(volumes, false), grown = copy volumes
  for volume in listed {
    if not model.entries.any(entry => entry.issue.volume == volume) { continue }
    model.history.still_coming_out.push(volume)

    plan = grown[volume - 1]
    filled_in = plan.supplements.map(slot => if slot is :skipped { Slot.missing } else { slot })
    grown[volume - 1] = Volume {
      regular: (plan.regular + [Slot.missing]).first_items(5),
      supplements: (filled_in + [Slot.missing]).first_items(3),
    }
  }

  compare_after_growth(model, lay_out(grown, false).history)
}

fn compare_after_growth(model: Model, later: History) {
  compare_summaries(model)
  held = model.held()
  for is_joined in [false, true] {
    statement = summarize(held, model.history, with_dates: false, is_joined).statement
    expect expand(statement, later) == held
  }
}

// Random shelves seldom have runs of complete volumes, so this tries them all.
test "every small magazine agrees with the model" {
  var plans = List<Volume>()
  for a in Slot.all {
    for b in [Slot.held, :missing, :skipped] {
      for c in [Slot.held, :missing, :skipped] {
        plans.push(Volume { regular: [a, b], supplements: [c] })
      }
    }
  }

  simple = Slot.all.map(slot => Volume { regular: [slot], supplements: [] })
  for plan in plans {
    for a in simple {
      for b in simple {
        compare_summaries(lay_out([a, plan, b], false))
        compare_summaries(lay_out([plan, a, b], true))
      }
    }
  }
}

// They seldom have a listed volume with nothing missing on either side, so this tries those too.
test "a joined statement outlasts the growth of any volumes of a small magazine" {
  var plans = List<Volume>()
  options: List<Slots> = [[], [:held], [:missing, :held], [:held, :missing]]
  for regular in options {
    for supplements in options.first_items(3) { plans.push(Volume { regular, supplements }) }
  }

  for a in plans {
    for b in plans {
      for c in plans.first_items(6) {
        check_growth([a, b, c], [2])
        check_growth([a, b, c], [1, 3])
      }
    }
  }
}

// What a listed volume has at one number.
type Standing = held | missing | held_extra | skipped | not_out

// v.2 is listed, between two complete volumes, and then gains each number above its lowest.
fn check_holes(standings: [Standing]) {
  whole = Volume { regular: [:held], supplements: [] }
  var model = lay_out([whole, Volume { regular: [], supplements: [:held] }, whole], false)
  model.history.still_coming_out.push(2)

  var late = List<Issue>()
  for number, standing in standings {
    issue = Issue { volume: 2, first: number, last: number }
    if standing is :held | :missing | :skipped { add_period(edit model, 2, 1, number) }
    match standing {
      :held | :missing => {}
      :held_extra => model.history.special_issues.push(issue)
      :skipped => model.history.unpublished.push(Numbers { volume: 2, first: number, last: number })
      :not_out => if standings[..number].any(lower => lower is not :not_out) { late.push(issue) }
    }

    if standing is :held | :missing | :held_extra {
      model.entries.insert(model.entries.size - 2, Entry {
        issue,
        is_held: standing is not :missing,
      })
    }
  }

  special_issues = model.history.special_issues + late
  compare_after_growth(model, History { ..model.history, special_issues })
}

test "a statement outlasts any number above the lowest that a listed volume didn't have" {
  for a in Standing.all {
    for b in Standing.all {
      for c in Standing.all {
        for d in Standing.all { check_holes([a, b, c, d]) }
      }
    }
  }
}

test "a statement outlasts any supplement that a listed volume passed over" {
  for a in Slot.all {
    for b in Slot.all {
      for c in Slot.all {
        check_growth([Volume { regular: [:held], supplements: [a, b, c] }], [1])
      }
    }
  }
}

test "a lookup agrees with the model" (volumes: Volumes, is_continuous: Bool) {
  compare_lookups(lay_out(volumes, is_continuous), volumes.size)
}

test "a range is all that's shelved between its ends, or is refused" (
  volumes: Volumes,
  a: u8,
  b: u8,
) {
  model = lay_out(volumes, false)
  published = model.published()
  if published.is_empty() { return }

  (from, to) = (Int(a) % published.size, Int(b) % published.size)
  statement = "{published[from]}-{published[to]}"
  if from <= to
      and (published[from].series is :regular or published[from].volume == published[to].volume) {
    expect expand(statement, model.history) == published[from..=to]
  } else {
    expect expand(statement, model.history) fails Problem { reason: :bad_statement, .. }
  }
}

// Returns the issue that a statement means by these numbers: all that it has, or just one of them.
fn issue_meant(named: Issue, published: [Issue]) -> Issue? {
  wanted = numbers_on([named])
  published.first_where(issue => {
    numbers = numbers_on([issue])
    numbers == wanted or (wanted.size == 1 and numbers.has(wanted[0]))
  })
}

test "numbers that name no issue are refused" (volume: Volume) {
  model = lay_out([volume], false)
  published = model.published()
  for series in Series.all {
    for first in 0..=16 {
      for last in first..=first + 3 {
        named = Issue { volume: 1, series, first, last }
        if issue_meant(named, published) is some(issue) {
          expect expand("{named}", model.history) == [issue]
        } else {
          expect expand("{named}", model.history) fails Problem { reason: :not_published, .. }
        }
      }
    }
  }
}

test "lookups by date, and dated statements, agree with the model" (
  volumes: Volumes,
  is_continuous: Bool,
  timings: List<Timing?>,
) {
  compare_dates(add_dates(lay_out(volumes, is_continuous), timings))
}

test "a dated statement outlasts the growth of the latest volume" (
  volumes: Volumes,
  growth: Slot,
  timing: Timing,
) {
  var model = lay_out(volumes, false), grown = volumes
  latest = model.entries.last()?.issue.volume else return
  model.history.still_coming_out.push(latest)
  plan = grown[latest - 1]
  grown[latest - 1] = Volume {
    regular: (plan.regular + [growth]).first_items(5),
    supplements: (plan.supplements + [growth]).first_items(3),
  }

  history = add_dates(with_a_period_each(model), [timing]).model.history
  later = add_dates(with_a_period_each(lay_out(grown, false)), [timing]).model.history
  for is_joined in [false, true] {
    statement = summarize(model.held(), history, with_dates: true, is_joined).statement
    expect expand(statement, later) == model.held()
  }
}

// Gives each volume its own period, so that one can grow without moving the dates of another.
fn with_a_period_each(take model: Model) -> Model {
  var periods = List<Period>()
  for period in model.history.periods {
    for volume in period.first_volume..=period.last_volume {
      periods.push(Period { ..period, first_volume: volume, last_volume: volume })
    }
  }

  model.history.periods = periods
  model
}
