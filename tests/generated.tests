// Compares the library with the plain model in model/, on generated magazines.

import /holdings { expand }
import /src/issue { Issue, Series }
import /src/problem { Problem }
import ./model/calendar { Timing, add_dates }
import ./model/comparing { compare_dates, compare_lookups, compare_summaries }
import ./model/magazines { Slot, Volume, Volumes, lay_out }
import ./model/sentences { numbers_on }

test "a summary agrees with the model" (volumes: Volumes, is_continuous: Bool) {
  compare_summaries(lay_out(volumes, is_continuous))
}

// Random shelves seldom have runs of complete volumes, so this tries them all.
test "every small magazine agrees with the model" {
  var plans = List<Volume>()
  for a in Slot.all {
    for b in [Slot.held, :missing, :skipped] {
      for c in [Slot.held, :missing, :skipped] {
        plans.push(Volume { regular: [a, b], supplements: [c] })
      }
    }
  }

  simple = Slot.all.map(slot => Volume { regular: [slot], supplements: [] })
  for plan in plans {
    for a in simple {
      for b in simple {
        compare_summaries(lay_out([a, plan, b], false))
        compare_summaries(lay_out([plan, a, b], true))
      }
    }
  }
}

test "a lookup agrees with the model" (volumes: Volumes, is_continuous: Bool) {
  compare_lookups(lay_out(volumes, is_continuous), volumes.size)
}

test "a range is all that's shelved between its ends, or is refused" (
  volumes: Volumes,
  a: u8,
  b: u8,
) {
  model = lay_out(volumes, false)
  published = model.published()
  if published.is_empty() { return }

  (from, to) = (Int(a) % published.size, Int(b) % published.size)
  statement = "{published[from]}-{published[to]}"
  if from <= to
      and (published[from].series is :regular or published[from].volume == published[to].volume) {
    expect expand(statement, model.history) == published[from..=to]
  } else {
    expect expand(statement, model.history) fails Problem { reason: :bad_statement, .. }
  }
}

// Returns the issue that a statement means by these numbers: all that it has, or just one of them.
fn issue_meant(named: Issue, published: [Issue]) -> Issue? {
  wanted = numbers_on([named])
  published.first_where(issue => {
    numbers = numbers_on([issue])
    numbers == wanted or (wanted.size == 1 and numbers.has(wanted[0]))
  })
}

test "numbers that name no issue are refused" (volume: Volume) {
  model = lay_out([volume], false)
  published = model.published()
  for series in Series.all {
    for first in 0..=16 {
      for last in first..=first + 3 {
        named = Issue { volume: 1, series, first, last }
        if issue_meant(named, published) is some(issue) {
          expect expand("{named}", model.history) == [issue]
        } else {
          expect expand("{named}", model.history) fails Problem { reason: :not_published, .. }
        }
      }
    }
  }
}

test "lookups by date, and dated statements, agree with the model" (
  volumes: Volumes,
  is_continuous: Bool,
  timings: List<Timing?>,
) {
  compare_dates(add_dates(lay_out(volumes, is_continuous), timings))
}
