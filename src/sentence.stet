// Words the gaps in a collection as one plain sentence.

part wording

import ./issue { Series }
import ./range { Place, Range, is_simple }

// A clause lists whole volumes, or the issues of one series in one volume.
type Subject = volumes | issues(volume: Int, series: Series)

// The gaps are as `grouping.missing_ranges` returns them.
pub fn describe_gaps(gaps: [Range]) -> Text {
  proved require every gap in gaps { is_simple(gap) }
  claim result == wording(gaps)

  if gaps.is_empty() { return "The library has every issue that was published." }

  clauses = gaps.chunks_by(subject_of).map(clause)
  prove gaps.map(subject_of) == gaps.map(topic)
  prove gaps.chunks_by(subject_of) == gaps.chunks_by(topic)
  prove clauses == gaps.chunks_by(topic).map(clause_words)
  "The library is missing {join(clauses, "; ", "; and ")}."
}

fn subject_of(gap: Range) -> Subject {
  claim result == topic(gap)

  match gap.from {
    :volume(_) => :volumes
    :issue(issue) => :issues(issue.volume, issue.series)
  }
}

// Returns "all of volume 3", or "numbers 5 to 8, 11 and 12 of volume 8".
fn clause(gaps: [Range]) -> Text {
  proved require every gap in gaps { is_simple(gap) }
  claim result == clause_words(gaps)

  first = gaps.first() else panic("a clause has a gap")
  plural = if gaps.size == 1 and first.to == first.from { "" } else { "s" }
  items = gaps.flat_map(list_items)
  prove every gap in gaps { list_items(gap) == gap_words(gap) }
  prove items == gaps.flat_map(gap_words) by { flat_map_same(gaps, list_items, gaps, gap_words) }
  list = join(items, ", ", " and ")
  match subject_of(first) {
    :volumes => "all of volume{plural} {list}"
    :issues(volume, series) => "{series.noun}{plural} {list} of volume {volume}"
  }
}

// Two neighbors are listed separately, since nobody says "11 to 12".
fn list_items(gap: Range) -> List<Text> {
  proved require is_simple(gap)
  claim result == gap_words(gap)

  (first, last, are_neighbors) = match (gap.from, gap.to) {
    (:volume(from), some(:volume(to))) => ("{from}", "{to}", from < to and from + 1 == to)
    (:issue(from), some(:issue(to))) => (from.numbers(), to.numbers(), from.runs_into(to))
    else => panic("a gap is whole volumes, or is inside one volume")
  }

  if first == last {
    [first]
  } else if are_neighbors {
    [first, last]
  } else {
    ["{first} to {last}"]
  }
}

fn join(items: [Text], separator: Str, last_separator: Str) -> Text {
  claim result == listed(items, separator, last_separator)

  var text = ""
  for at, item in items {
    invariant text
      == if at < items.size {
        items[..at].join(separator)
      } else {
        listed(items, separator, last_separator)
      }

    if at > 0 {
      text.add(if at == items.size - 1 { last_separator } else { separator })
    }

    text.add(item)
  }

  text
}
