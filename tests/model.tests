// Compares the library with a plain model, which lays a magazine out number by number, and calls
// none of the library's helpers.

import /holdings { Query, Summary, expand, look_up, summarize }
import /src/history { History, Numbers, Period }
import /src/issue { Issue, Series }
import /src/problem { Problem }

pub table Slot   | numbers: Int | is_held: Bool {
  held           | 1            | true
  missing        | 1            | false
  held_double    | 2            | true
  missing_double | 2            | false
  held_triple    | 3            | true
  missing_triple | 3            | false
  skipped        | 1            | false
}

pub type Slots = List<Slot> where it.size <= 5
pub type Supplements = List<Slot> where it.size <= 3
pub data Volume { regular: Slots, supplements: Supplements }
pub type Volumes = List<Volume> where it.size <= 6

pub data Entry { issue: Issue, is_held: Bool, spanned: List<Int> = [] }
pub data Model { history: History, entries: List<Entry> }

pub fn lay_out(volumes: [Volume], is_continuous: Bool) -> Model {
  var model = Model { history: History { periods: [] }, entries: [] }, start = 1
  for index, plan in volumes {
    volume = index + 1
    end = add_series(edit model, volume, :regular, start, plan.regular)
    _ = add_series(edit model, volume, :supplement, 1, plan.supplements)
    if end == start { continue }

    add_period(edit model, volume, end - start, if is_continuous { start } else { none })
    if is_continuous { start = end }
  }

  model
}

// Adds a volume to the last period if that says the same, and otherwise begins another.
fn add_period(edit model: Model, volume: Int, size: Int, continuous_from: Int?) {
  if edit model.history.periods.last() is some(period)
      and period.last_volume == volume - 1
      and period.numbers_per_volume == size
      and period.continuous_from.map(start => start + (volume - period.first_volume) * size)
        == continuous_from {
    period.last_volume = volume
  } else {
    model.history.periods.push(Period {
      first_volume: volume,
      last_volume: volume,
      numbers_per_volume: size,
      continuous_from,
    })
  }
}

// Returns the number after the series' last.
fn add_series(edit model: Model, volume: Int, series: Series, start: Int, slots: [Slot]) -> Int {
  var first = start
  for slot in slots {
    last = first + slot.numbers - 1
    issue = Issue { volume, series, first, last }
    if slot is not :skipped {
      model.entries.push(Entry { issue, is_held: slot.is_held })
      if first < last or series is :supplement { model.history.special_issues.push(issue) }
    } else if series is :regular {
      model.history.unpublished.push(Numbers { volume, first, last })
    }

    first = last + 1
  }

  first
}

pub type VolumeSize = Int where 1 <= it <= 4
pub type VolumeSizes = List<VolumeSize> where it.size <= 5

// Volumes whose numbers run on from no.1. The slots take no notice of where a volume ends, and each
// slot's u8 chooses which of its numbers' volumes it's filed in. Any numbers left over are held.
pub data Run { sizes: VolumeSizes, slots: List<(Slot, u8)> }
pub type Runs = List<Run> where it.size <= 3

pub fn lay_out_runs(runs: [Run]) -> Model {
  var model = Model { history: History { periods: [] }, entries: [] }, volume = 0
  for run in runs {
    var volume_of_number = List<Int>()
    for size in run.sizes {
      volume += 1
      add_period(edit model, volume, size, volume_of_number.size + 1)
      volume_of_number.grow_by(size, volume)
    }

    var first = 1, slots = run.slots
    while first <= volume_of_number.size {
      (drawn, choice) = slots.pop() else (Slot.held, u8(0))
      slot: Slot = if first - 1 + drawn.numbers <= volume_of_number.size { drawn } else { :held }
      spanned = volume_of_number[first - 1..first - 1 + slot.numbers]
      first = add_series(edit model, spanned[Int(choice) % slot.numbers], :regular, first, [slot])
      if slot is not :skipped and edit model.entries.last() is some(entry) {
        entry.spanned = spanned
      }
    }
  }

  model
}

// How a history gives one volume of a run, which makes no difference to what came out.
pub data Telling { follows_a_skipped_volume: Bool, omits_spanning_numbers: Bool }

// Like `lay_out_runs`, but a volume may be skipped, and a volume's period may leave out the numbers
// of its issues that span other volumes. If that's all of them, it has no period.
pub fn lay_out_loosely(run: Run, tellings: [Telling]) -> Model {
  tidy = lay_out_runs([run])
  var model = Model { history: History { periods: [] }, entries: [] }, start = 1
  var renumbered: List<Int> = [0]
  for index, size in run.sizes {
    telling = tellings.get(index)
      else Telling { follows_a_skipped_volume: false, omits_spanning_numbers: true }
    volume = renumbered[index] + if telling.follows_a_skipped_volume { 2 } else { 1 }
    renumbered.push(volume)

    var first = start, last = start + size - 1
    for entry in tidy.entries {
      if entry.issue.volume != index + 1 or not telling.omits_spanning_numbers { continue }

      // An issue with no.1 would look like a fresh start without its volume's first number.
      if 1 == entry.issue.first < start { break }
      if entry.issue.first < start { first = entry.issue.last + 1 }
      if entry.issue.last >= start + size { last = entry.issue.first - 1 }
    }

    if first <= last { add_period(edit model, volume, last - first + 1, first) }
    start += size
  }

  model.history.special_issues =
    tidy.history.special_issues.map(issue => Issue { ..issue, volume: renumbered[issue.volume] })
  model.history.unpublished =
    tidy.history.unpublished.map(skip => Numbers { ..skip, volume: renumbered[skip.volume] })
  model.entries = tidy.entries.map(entry => Entry {
    ..entry,
    issue: Issue { ..entry.issue, volume: renumbered[entry.issue.volume] },
    spanned: entry.spanned.map(volume => renumbered[volume]),
  })

  model
}

fn label(issue: Issue) -> Text {
  if issue.first < issue.last { "{issue.first}/{issue.last}" } else { "{issue.first}" }
}

fn dashed(labels: [Text]) -> Text {
  if labels.size == 1 { labels[0] } else { "{labels[0]}-{labels[labels.size - 1]}" }
}

// Returns the numbers that the periods give a volume.
fn scheduled(history: History, volume: Int) -> List<Int> {
  var numbers = List<Int>()
  for period in history.periods {
    if not period.first_volume <= volume <= period.last_volume { continue }
    passed = (volume - period.first_volume) * period.numbers_per_volume
    first = period.continuous_from.map(start => start + passed) else 1
    for offset in 0..period.numbers_per_volume { numbers.push(first + offset) }
  }

  numbers
}

// Whether a number or a supplement that may yet come out would be shelved just before this issue.
fn follows_a_hole(model: Model, issue: Issue) -> Bool {
  if not model.history.still_coming_out.has(issue.volume) { return false }

  due: List<Int> = if issue.series is :regular {
    scheduled(model.history, issue.volume)
  } else {
    []
  }

  previous = model.entries
    .map(entry => entry.issue)
    .last_where(
      other => (other.volume, other.series) == (issue.volume, issue.series)
        and other.last < issue.first
    )

  for number in (previous?.last else due.min() else issue.first) + 1..issue.first {
    if not due.has(number) { return true }
  }

  false
}

fn held_runs(model: Model, in_series: [Entry]) -> List<List<Issue>> {
  var runs = List<List<Issue>>()
  for at, entry in in_series {
    if not entry.is_held { continue }
    if at == 0 or not in_series[at - 1].is_held or follows_a_hole(model, entry.issue) {
      runs.push([])
    }

    runs[runs.size - 1].push(entry.issue)
  }

  runs
}

// Complete volumes are bare, unless they're still coming out, and there's a break only where
// something published is missing, or something may yet come out.
pub fn plain_statement(model: Model) -> Text { statement_with(model, _ => "", _ => "") }

// The two functions give what follows a bare volume, and what follows an issue.
pub fn statement_with(model: Model, years: fn(Int) -> Text, date: fn(Issue) -> Text) -> Text {
  var parts = List<Text>(), complete = List<Text>()
  for in_volume in model.entries.chunks_by(entry => entry.issue.volume) {
    volume = in_volume[0].issue.volume
    if in_volume.all(entry => entry.is_held) and not model.history.still_coming_out.has(volume) {
      complete.push("{volume}{years(volume)}")
      continue
    }

    if not complete.is_empty() { parts.push("v.{dashed(complete)}") }
    complete.clear()

    var lists = List<Text>()
    for in_series in in_volume.chunks_by(entry => entry.issue.series) {
      runs = held_runs(model, in_series)
      list = runs.map(run => dashed(run.map(issue => label(issue) + date(issue)))).join(", ")
      caption = if in_series[0].issue.series is :regular { "no." } else { "suppl." }
      if not runs.is_empty() { lists.push("{caption}{list}") }
    }

    if not lists.is_empty() { parts.push("v.{volume} {lists.join(", ")}") }
  }

  if not complete.is_empty() { parts.push("v.{dashed(complete)}") }
  parts.join(", ")
}

// One range of a statement, by the positions of its first and last entries.
data Stretch { first: Int, last: Int }

fn is_bare(model: Model, volume: Int) -> Bool {
  not model.history.still_coming_out.has(volume)
    and model.entries.all(entry => entry.is_held or entry.issue.volume != volume)
}

// Whether a new number or supplement of a listed volume could be shelved between two issues.
fn could_come_between(model: Model, a: Issue, b: Issue) -> Bool {
  follows_a_hole(model, b)
    or model.history.still_coming_out.any(
      volume => Series.all.any(
        series => (a.volume, Int(a.series)) <= (volume, Int(series))
          and (volume, Int(series)) < (b.volume, Int(b.series))
      )
    )
}

// Goes along the shelf issue by issue, and not by the ranges of the plain statement.
fn stretches(model: Model) -> List<Stretch> {
  var all = List<Stretch>()
  for at, entry in model.entries {
    if not entry.is_held { continue }

    if edit all.last() is some(stretch) and stretch.last == at - 1 {
      first = model.entries[stretch.first].issue
      is_from_supplement = first.series is :supplement and not is_bare(model, first.volume)
      if (not is_from_supplement or entry.issue.volume == first.volume)
          and not could_come_between(model, model.entries[at - 1].issue, entry.issue) {
        stretch.last = at
        continue
      }
    }

    all.push(Stretch { first: at, last: at })
  }

  all
}

pub fn joined_statement(model: Model, years: fn(Int) -> Text, date: fn(Issue) -> Text) -> Text {
  var parts = List<Text>(), previous: Issue? = none
  for stretch in stretches(model) {
    (first, last) = (model.entries[stretch.first].issue, model.entries[stretch.last].issue)
    if is_bare(model, first.volume) and is_bare(model, last.volume) {
      volumes = Set.of([first.volume, last.volume]).keys()
      parts.push("v.{dashed(volumes.map(volume => "{volume}{years(volume)}"))}")
    } else if first.volume != last.volume {
      parts.push(dashed([first, last].map(issue => if is_bare(model, issue.volume) {
        "v.{issue.volume}{years(issue.volume)}"
      } else {
        named_after(none, issue) + date(issue)
      })))
    } else {
      end = if first == last { "" } else { "-{named_after(first, last)}{date(last)}" }
      parts.push("{named_after(previous, first)}{date(first)}{end}")
    }

    previous = last
  }

  parts.join(", ")
}

fn named_after(previous: Issue?, issue: Issue) -> Text {
  caption = if issue.series is :regular { "no." } else { "suppl." }
  if previous?.volume != issue.volume { return "v.{issue.volume} {caption}{label(issue)}" }
  if previous?.series == issue.series { label(issue) } else { "{caption}{label(issue)}" }
}

fn int(text: Str) -> Int { text.to_int() else panic("{text} isn't a number") }

// Reads "1, 3 to 5/6 and 9" as a person would, as every number that it takes in.
fn numbers_meant(list: Str) -> List<Int> {
  var numbers = List<Int>()
  for item in list.replace(" and ", ", ").split_text(", ") {
    ends = item.replace(" to ", "/").split_text("/").map(int)
    for number in ends[0]..=ends[ends.size - 1] { numbers.push(number) }
  }

  numbers
}

fn numbers_on(issues: [Issue]) -> List<Query> {
  var numbers = List<Query>()
  for issue in issues {
    for number in issue.first..=issue.last {
      numbers.push(Query { volume: issue.volume, series: issue.series, number })
    }
  }

  numbers
}

// Returns each number that a reader of the sentence would think is missing.
fn reported_missing(sentence: Str, published: [Issue]) -> List<Query> {
  var numbers = List<Query>()
  if sentence == "The library has every issue that was published." { return numbers }

  clauses = sentence.trim_prefix("The library is missing ").trim_suffix(".")
  for clause in clauses.replace("; and ", "; ").split_text("; ") {
    (noun, rest) = clause.trim_prefix("all of ").cut(' ')
    (list, of_volume) = (rest else "").cut_text(" of volume ")
    for number in numbers_meant(list) {
      if of_volume is some(volume) {
        series: Series = if noun.starts_with("number") { :regular } else { :supplement }
        numbers.push(Query { volume: int(volume), series, number })
      } else {
        in_volume = published.filter(issue => issue.volume == number)
        expect not in_volume.is_empty()
        numbers.append(numbers_on(in_volume))
      }
    }
  }

  numbers
}

fn compare(model: Model) {
  published = model.entries.map(entry => entry.issue)
  held = model.entries.filter(entry => entry.is_held).map(entry => entry.issue)
  missing = published.filter(issue => not held.has(issue))

  summary = summarize(held.reversed() + held.first_items(1), model.history)
  expect summary.statement == plain_statement(model)
  expect expand(summary.statement, model.history) == held
  expect summary.missing == missing
  expect reported_missing(summary.sentence, published) == numbers_on(missing)

  statement = joined_statement(model, _ => "", _ => "")
  expect summarize(held, model.history, is_joined: true) == Summary { ..summary, statement }
  expect expand(statement, model.history) == held
}

test "a summary agrees with the model" (volumes: Volumes, is_continuous: Bool) {
  compare(lay_out(volumes, is_continuous))
}

test "each number that runs on is in one issue, wherever the volumes end" (runs: Runs) {
  compare(lay_out_runs(runs))
}

test "a statement outlasts the growth of the volumes that were still coming out" (
  volumes: Volumes,
  choices: List<u8>,
) {
  entries = lay_out(volumes, false).entries
  if entries.is_empty() { return }

  listed = choices.first_items(3).map(choice => entries[Int(choice) % entries.size].issue.volume)
  check_growth(volumes, listed)
}

// Lists those of these volumes that have an issue, and then gives each a later number, a later
// supplement, and the supplements that it passed over.
fn check_growth(volumes: [Volume], listed: [Int]) {
  var model = lay_out(volumes, false), grown = copy volumes
  for volume in listed {
    if not model.entries.any(entry => entry.issue.volume == volume) { continue }
    model.history.still_coming_out.push(volume)

    plan = grown[volume - 1]
    filled_in = plan.supplements.map(slot => if slot is :skipped { Slot.missing } else { slot })
    grown[volume - 1] = Volume {
      regular: (plan.regular + [Slot.missing]).first_items(5),
      supplements: (filled_in + [Slot.missing]).first_items(3),
    }
  }

  compare_after_growth(model, lay_out(grown, false).history)
}

fn compare_after_growth(model: Model, later: History) {
  compare(model)
  held = model.entries.filter(entry => entry.is_held).map(entry => entry.issue)
  for is_joined in [false, true] {
    statement = summarize(held, model.history, with_dates: false, is_joined).statement
    expect expand(statement, later) == held
  }
}

// Random shelves seldom have runs of complete volumes, so this tries them all.
test "every small magazine agrees with the model" {
  var plans = List<Volume>()
  for a in Slot.all {
    for b in [Slot.held, :missing, :skipped] {
      for c in [Slot.held, :missing, :skipped] {
        plans.push(Volume { regular: [a, b], supplements: [c] })
      }
    }
  }

  simple = Slot.all.map(slot => Volume { regular: [slot], supplements: [] })
  for plan in plans {
    for a in simple {
      for b in simple {
        compare(lay_out([a, plan, b], false))
        compare(lay_out([plan, a, b], true))
      }
    }
  }
}

// They seldom have a listed volume with nothing missing on either side, so this tries those too.
test "a joined statement outlasts the growth of any volumes of a small magazine" {
  var plans = List<Volume>()
  options: List<Slots> = [[], [:held], [:missing, :held], [:held, :missing]]
  for regular in options {
    for supplements in options.first_items(3) { plans.push(Volume { regular, supplements }) }
  }

  for a in plans {
    for b in plans {
      for c in plans.first_items(6) {
        check_growth([a, b, c], [2])
        check_growth([a, b, c], [1, 3])
      }
    }
  }
}

// What a listed volume has at one number.
type Standing = held | missing | held_extra | skipped | not_out

// v.2 is listed, between two complete volumes, and then gains each number above its lowest.
fn check_holes(standings: [Standing]) {
  whole = Volume { regular: [:held], supplements: [] }
  var model = lay_out([whole, Volume { regular: [], supplements: [:held] }, whole], false)
  model.history.still_coming_out.push(2)

  var late = List<Issue>()
  for number, standing in standings {
    issue = Issue { volume: 2, first: number, last: number }
    if standing is :held | :missing | :skipped { add_period(edit model, 2, 1, number) }
    match standing {
      :held | :missing => {}
      :held_extra => model.history.special_issues.push(issue)
      :skipped => model.history.unpublished.push(Numbers { volume: 2, first: number, last: number })
      :not_out => if standings[..number].any(lower => lower is not :not_out) { late.push(issue) }
    }

    if standing is :held | :missing | :held_extra {
      model.entries.insert(model.entries.size - 2, Entry {
        issue,
        is_held: standing is not :missing,
      })
    }
  }

  special_issues = model.history.special_issues + late
  compare_after_growth(model, History { ..model.history, special_issues })
}

test "a statement outlasts any number above the lowest that a listed volume didn't have" {
  for a in Standing.all {
    for b in Standing.all {
      for c in Standing.all {
        for d in Standing.all { check_holes([a, b, c, d]) }
      }
    }
  }
}

test "a statement outlasts any supplement that a listed volume passed over" {
  for a in Slot.all {
    for b in Slot.all {
      for c in Slot.all {
        check_growth([Volume { regular: [:held], supplements: [a, b, c] }], [1])
      }
    }
  }
}

fn is_asked_for(entry: Entry, query: Query) -> Bool {
  volumes = entry.spanned + [entry.issue.volume]
  numbers_on(volumes.map(volume => Issue { ..entry.issue, volume })).has(query)
}

fn compare_lookups(model: Model, last_volume: Int) {
  statement = plain_statement(model)
  for volume in 0..=last_volume + 1 {
    for series in Series.all {
      for number in 0..=21 {
        query = Query { volume, series, number }
        expect look_up(statement, model.history, query)
          == match model.entries.first_where(entry => is_asked_for(entry, query)) {
            some(entry) => if entry.is_held { :held(entry.issue) } else { :missing(entry.issue) }
            none => :not_published
          }
      }
    }
  }
}

test "a lookup agrees with the model" (volumes: Volumes, is_continuous: Bool) {
  compare_lookups(lay_out(volumes, is_continuous), volumes.size)
}

test "an issue is found under each volume that it spans, and no other" (runs: Runs) {
  compare_lookups(lay_out_runs(runs), runs.sum(run => run.sizes.size))
}

test "skipped volumes and short periods change neither what's missing nor what's found" (
  run: Run,
  tellings: List<Telling>,
) {
  model = lay_out_loosely(run, tellings)
  compare(model)
  compare_lookups(model, 2 * run.sizes.size)
}

test "an issue can't be given again in any volume that it spans" (
  run: Run,
  tellings: List<Telling>,
) {
  model = lay_out_loosely(run, tellings)
  for entry in model.entries {
    for volume in entry.spanned.filter(volume => volume != entry.issue.volume) {
      again = Issue { ..entry.issue, volume }
      both =
        [entry.issue, again].sorted_by(issue => issue.volume).map(issue => "{issue}").join(" and ")
      special_issues = model.history.special_issues + [again]
      expect expand("", History { ..model.history, special_issues }) fails Problem {
        reason: :bad_history,
        message: "the history has both {both}, which are one issue in two volumes",
      }
    }
  }
}

test "a range is all that's shelved between its ends, or is refused" (
  volumes: Volumes,
  a: u8,
  b: u8,
) {
  model = lay_out(volumes, false)
  published = model.entries.map(entry => entry.issue)
  if published.is_empty() { return }

  (from, to) = (Int(a) % published.size, Int(b) % published.size)
  statement = "{published[from]}-{published[to]}"
  if from <= to
      and (published[from].series is :regular or published[from].volume == published[to].volume) {
    expect expand(statement, model.history) == published[from..=to]
  } else {
    expect expand(statement, model.history) fails Problem { reason: :bad_statement, .. }
  }
}

// Returns the issue that a statement means by these numbers: all that it has, or just one of them.
fn issue_meant(named: Issue, published: [Issue]) -> Issue? {
  wanted = numbers_on([named])
  published.first_where(issue => {
    numbers = numbers_on([issue])
    numbers == wanted or (wanted.size == 1 and numbers.has(wanted[0]))
  })
}

test "numbers that name no issue are refused" (volume: Volume) {
  model = lay_out([volume], false)
  published = model.entries.map(entry => entry.issue)
  for series in Series.all {
    for first in 0..=16 {
      for last in first..=first + 3 {
        named = Issue { volume: 1, series, first, last }
        if issue_meant(named, published) is some(issue) {
          expect expand("{named}", model.history) == [issue]
        } else {
          expect expand("{named}", model.history) fails Problem { reason: :not_published, .. }
        }
      }
    }
  }
}
