// The sentence that words a list of gaps. It's only for claims, and calls none of the code that
// writes the sentence.

part of sentence

pub spec fn wording(gaps: [Range]) -> [u8] {
  claim (result == "The library has every issue that was published.") == gaps.is_empty() by {
    prove if not gaps.is_empty() { result[12] == 'i' }
  }

  if gaps.is_empty() { return "The library has every issue that was published." }
  "The library is missing " + listed(gaps.chunks_by(topic).map(clause_words), "; ", "; and ") + "."
}

// Neighboring gaps share a clause if they're all whole volumes, or are all in one volume's series.
spec fn topic(gap: Range) -> Subject {
  if gap.from is :issue(issue) { :issues(issue.volume, issue.series) } else { :volumes }
}

spec fn clause_words(gaps: [Range]) -> [u8] {
  first = gaps.first() else return []
  list = listed(gaps.flat_map(gap_words), ", ", " and ")
  plural: [u8] = if gaps.size > 1 or first.to != first.from { "s" } else { "" }
  match topic(first) {
    :volumes => "all of volume" + plural + " " + list
    :issues(volume, :regular) =>
      "number" + plural + " " + list + " of volume " + signed_decimal(volume)
    :issues(volume, :supplement) =>
      "supplement" + plural + " " + list + " of volume " + signed_decimal(volume)
  }
}

// The ends are listed separately only if there's nothing between them.
spec fn gap_words(gap: Range) -> List<List<u8>> {
  to = gap.to else return []
  if to == gap.from {
    [label(to)]
  } else if highest(gap.from) + 1 == lowest(to) {
    [label(gap.from), label(to)]
  } else {
    [label(gap.from) + " to " + label(to)]
  }
}

spec fn label(place: Place) -> List<u8> {
  first = signed_decimal(lowest(place))
  if lowest(place) == highest(place) { first } else { first + "/" + signed_decimal(highest(place)) }
}

spec fn lowest(place: Place) -> Int {
  match place {
    :volume(volume) => volume
    :issue(issue) => issue.first
  }
}

spec fn highest(place: Place) -> Int {
  match place {
    :volume(volume) => volume
    :issue(issue) => issue.last
  }
}

spec fn listed(items: [[u8]], separator: [u8], last_separator: [u8]) -> List<u8> {
  last = items.last() else return []
  if items.size == 1 {
    last
  } else {
    items[..items.size - 1].join(separator) + last_separator + last
  }
}
