// The plain and joined statements that a generated magazine should get.

import /src/history { History }
import /src/issue { Issue, Series }
import ./magazines { Entry, Model }

fn label(issue: Issue) -> Text {
  if issue.first < issue.last { "{issue.first}/{issue.last}" } else { "{issue.first}" }
}

fn dashed(labels: [Text]) -> Text {
  if labels.size == 1 { labels[0] } else { "{labels[0]}-{labels[labels.size - 1]}" }
}

// Returns the numbers that the periods give a volume.
fn scheduled(history: History, volume: Int) -> List<Int> {
  var numbers = List<Int>()
  for period in history.periods {
    if not period.first_volume <= volume <= period.last_volume { continue }
    passed = (volume - period.first_volume) * period.numbers_per_volume
    first = period.continuous_from.map(start => start + passed) else 1
    for offset in 0..period.numbers_per_volume { numbers.push(first + offset) }
  }

  numbers
}

// Whether a number or a supplement that may yet come out would be shelved just before this issue.
fn follows_a_hole(model: Model, issue: Issue) -> Bool {
  if not model.history.still_coming_out.has(issue.volume) { return false }

  due: List<Int> = if issue.series is :regular {
    scheduled(model.history, issue.volume)
  } else {
    []
  }

  previous = model.entries
    .map(entry => entry.issue)
    .last_where(
      other => (other.volume, other.series) == (issue.volume, issue.series)
        and other.last < issue.first
    )

  for number in (previous?.last else due.min() else issue.first) + 1..issue.first {
    if not due.has(number) { return true }
  }

  false
}

fn held_runs(model: Model, in_series: [Entry]) -> List<List<Issue>> {
  var runs = List<List<Issue>>()
  for at, entry in in_series {
    if not entry.is_held { continue }
    if at == 0 or not in_series[at - 1].is_held or follows_a_hole(model, entry.issue) {
      runs.push([])
    }

    runs[runs.size - 1].push(entry.issue)
  }

  runs
}

// Complete volumes are bare, unless they're still coming out, and there's a break only where
// something published is missing, or something may yet come out.
pub fn plain_statement(model: Model) -> Text { statement_with(model, _ => "", _ => "") }

// The two functions give what follows a bare volume, and what follows an issue.
pub fn statement_with(model: Model, years: fn(Int) -> Text, date: fn(Issue) -> Text) -> Text {
  var parts = List<Text>(), complete = List<Text>()
  for in_volume in model.entries.chunks_by(entry => entry.issue.volume) {
    volume = in_volume[0].issue.volume
    if in_volume.all(entry => entry.is_held) and not model.history.still_coming_out.has(volume) {
      complete.push("{volume}{years(volume)}")
      continue
    }

    if not complete.is_empty() { parts.push("v.{dashed(complete)}") }
    complete.clear()

    var lists = List<Text>()
    for in_series in in_volume.chunks_by(entry => entry.issue.series) {
      runs = held_runs(model, in_series)
      list = runs.map(run => dashed(run.map(issue => label(issue) + date(issue)))).join(", ")
      caption = if in_series[0].issue.series is :regular { "no." } else { "suppl." }
      if not runs.is_empty() { lists.push("{caption}{list}") }
    }

    if not lists.is_empty() { parts.push("v.{volume} {lists.join(", ")}") }
  }

  if not complete.is_empty() { parts.push("v.{dashed(complete)}") }
  parts.join(", ")
}

// One range of a statement, by the positions of its first and last entries.
data Stretch { first: Int, last: Int }

fn is_bare(model: Model, volume: Int) -> Bool {
  not model.history.still_coming_out.has(volume)
    and model.entries.all(entry => entry.is_held or entry.issue.volume != volume)
}

// Whether a new number or supplement of a listed volume could be shelved between two issues.
fn could_come_between(model: Model, a: Issue, b: Issue) -> Bool {
  follows_a_hole(model, b)
    or model.history.still_coming_out.any(
      volume => Series.all.any(
        series => (a.volume, Int(a.series)) <= (volume, Int(series))
          and (volume, Int(series)) < (b.volume, Int(b.series))
      )
    )
}

// Goes along the shelf issue by issue, and not by the ranges of the plain statement.
fn stretches(model: Model) -> List<Stretch> {
  var all = List<Stretch>()
  for at, entry in model.entries {
    if not entry.is_held { continue }

    if edit all.last() is some(stretch) and stretch.last == at - 1 {
      first = model.entries[stretch.first].issue
      is_from_supplement = first.series is :supplement and not is_bare(model, first.volume)
      if (not is_from_supplement or entry.issue.volume == first.volume)
          and not could_come_between(model, model.entries[at - 1].issue, entry.issue) {
        stretch.last = at
        continue
      }
    }

    all.push(Stretch { first: at, last: at })
  }

  all
}

pub fn joined_statement(model: Model, years: fn(Int) -> Text, date: fn(Issue) -> Text) -> Text {
  var parts = List<Text>(), previous: Issue? = none
  for stretch in stretches(model) {
    (first, last) = (model.entries[stretch.first].issue, model.entries[stretch.last].issue)
    if is_bare(model, first.volume) and is_bare(model, last.volume) {
      volumes = Set.of([first.volume, last.volume]).keys()
      parts.push("v.{dashed(volumes.map(volume => "{volume}{years(volume)}"))}")
    } else if first.volume != last.volume {
      parts.push(dashed([first, last].map(issue => if is_bare(model, issue.volume) {
        "v.{issue.volume}{years(issue.volume)}"
      } else {
        named_after(none, issue) + date(issue)
      })))
    } else {
      end = if first == last { "" } else { "-{named_after(first, last)}{date(last)}" }
      parts.push("{named_after(previous, first)}{date(first)}{end}")
    }

    previous = last
  }

  parts.join(", ")
}

fn named_after(previous: Issue?, issue: Issue) -> Text {
  caption = if issue.series is :regular { "no." } else { "suppl." }
  if previous?.volume != issue.volume { return "v.{issue.volume} {caption}{label(issue)}" }
  if previous?.series == issue.series { label(issue) } else { "{caption}{label(issue)}" }
}
