// Lays a generated magazine out number by number, and gives it a history. Like the rest of this
// folder's model, it calls none of the library's helpers.

import /src/history { History }
import /src/issue { Issue, Series }
import /src/numbers { Numbers }
import /src/periods { Period }

pub table Slot   | numbers: Int | is_held: Bool {
  held           | 1            | true
  missing        | 1            | false
  held_double    | 2            | true
  missing_double | 2            | false
  held_triple    | 3            | true
  missing_triple | 3            | false
  skipped        | 1            | false
}

pub type Slots = List<Slot> where it.size <= 5
pub type Supplements = List<Slot> where it.size <= 3
pub data Volume { regular: Slots, supplements: Supplements }
pub type Volumes = List<Volume> where it.size <= 6

pub data Entry { issue: Issue, is_held: Bool, spanned: List<Int> = [] }
pub data Model { history: History, entries: List<Entry> }

pub fn Model.published(self) -> List<Issue> { @entries.map(entry => entry.issue) }

pub fn Model.held(self) -> List<Issue> {
  @entries.filter(entry => entry.is_held).map(entry => entry.issue)
}

pub fn lay_out(volumes: [Volume], is_continuous: Bool) -> Model {
  var model = Model { history: History { periods: [] }, entries: [] }, start = 1
  for index, plan in volumes {
    volume = index + 1
    end = add_series(edit model, volume, :regular, start, plan.regular)
    _ = add_series(edit model, volume, :supplement, 1, plan.supplements)
    if end == start { continue }

    add_period(edit model, volume, end - start, if is_continuous { start } else { none })
    if is_continuous { start = end }
  }

  model
}

// Adds a volume to the last period if that says the same, and otherwise begins another.
pub fn add_period(edit model: Model, volume: Int, size: Int, continuous_from: Int?) {
  if edit model.history.periods.last() is some(period)
      and period.last_volume == volume - 1
      and period.numbers_per_volume == size
      and period.continuous_from.map(start => start + (volume - period.first_volume) * size)
        == continuous_from {
    period.last_volume = volume
  } else {
    model.history.periods.push(Period {
      first_volume: volume,
      last_volume: volume,
      numbers_per_volume: size,
      continuous_from,
    })
  }
}

// Returns the number after the series' last.
fn add_series(edit model: Model, volume: Int, series: Series, start: Int, slots: [Slot]) -> Int {
  var first = start
  for slot in slots {
    last = first + slot.numbers - 1
    issue = Issue { volume, series, first, last }
    if slot is not :skipped {
      model.entries.push(Entry { issue, is_held: slot.is_held })
      if first < last or series is :supplement { model.history.special_issues.push(issue) }
    } else if series is :regular {
      model.history.unpublished.push(Numbers { volume, first, last })
    }

    first = last + 1
  }

  first
}

pub type VolumeSize = Int where 1 <= it <= 4
pub type VolumeSizes = List<VolumeSize> where it.size <= 5

// Volumes whose numbers run on from no.1. The slots take no notice of where a volume ends, and each
// slot's u8 chooses which of its numbers' volumes it's filed in. Any numbers left over are held.
pub data Run { sizes: VolumeSizes, slots: List<(Slot, u8)> }
pub type Runs = List<Run> where it.size <= 3

pub fn lay_out_runs(runs: [Run]) -> Model {
  var model = Model { history: History { periods: [] }, entries: [] }, volume = 0
  for run in runs {
    var volume_of_number = List<Int>()
    for size in run.sizes {
      volume += 1
      add_period(edit model, volume, size, volume_of_number.size + 1)
      volume_of_number.grow_by(size, volume)
    }

    var first = 1, slots = run.slots
    while first <= volume_of_number.size {
      (drawn, choice) = slots.pop() else (Slot.held, u8(0))
      slot: Slot = if first - 1 + drawn.numbers <= volume_of_number.size { drawn } else { :held }
      spanned = volume_of_number[first - 1..first - 1 + slot.numbers]
      first = add_series(edit model, spanned[Int(choice) % slot.numbers], :regular, first, [slot])
      if slot is not :skipped and edit model.entries.last() is some(entry) {
        entry.spanned = spanned
      }
    }
  }

  model
}

// How a history gives one volume of a run, which makes no difference to what came out.
pub data Telling { follows_a_skipped_volume: Bool, omits_spanning_numbers: Bool }

// Like `lay_out_runs`, but a volume may be skipped, and a volume's period may leave out the numbers
// of its issues that span other volumes. If that's all of them, it has no period.
pub fn lay_out_loosely(run: Run, tellings: [Telling]) -> Model {
  tidy = lay_out_runs([run])
  var model = Model { history: History { periods: [] }, entries: [] }, start = 1
  var renumbered: List<Int> = [0]
  for index, size in run.sizes {
    telling = tellings.get(index)
      else Telling { follows_a_skipped_volume: false, omits_spanning_numbers: true }
    volume = renumbered[index] + if telling.follows_a_skipped_volume { 2 } else { 1 }
    renumbered.push(volume)

    var first = start, last = start + size - 1
    for entry in tidy.entries {
      if entry.issue.volume != index + 1 or not telling.omits_spanning_numbers { continue }

      // An issue with no.1 would look like a fresh start without its volume's first number.
      if 1 == entry.issue.first < start { break }
      if entry.issue.first < start { first = entry.issue.last + 1 }
      if entry.issue.last >= start + size { last = entry.issue.first - 1 }
    }

    if first <= last { add_period(edit model, volume, last - first + 1, first) }
    start += size
  }

  model.history.special_issues =
    tidy.history.special_issues.map(issue => Issue { ..issue, volume: renumbered[issue.volume] })
  model.history.unpublished =
    tidy.history.unpublished.map(skip => Numbers { ..skip, volume: renumbered[skip.volume] })
  model.entries = tidy.entries.map(entry => Entry {
    ..entry,
    issue: Issue { ..entry.issue, volume: renumbered[entry.issue.volume] },
    spanned: entry.spanned.map(volume => renumbered[volume]),
  })

  model
}
