// A range of issues, which is what a statement and a list of gaps are made of.

import ./date { DateSpan }
import ./issue { Issue, carries }

// One end of a range, such as v.3 or v.8 no.9/10.
pub type Place = volume(Int) | issue(Issue)

pub Place is Shown {
  fn text(self) -> Text {
    match self {
      :volume(volume) => "v.{volume}"
      :issue(issue) => "{issue}"
    }
  }
}

// Everything that's shelved from one place to another. With no `to`, as in "v.3-", it runs to the
// latest issue.
pub data Range { from: Place, to: Place? }

pub data DatedPlace { place: Place, date: DateSpan }

pub DatedPlace is Shown {
  fn text(self) -> Text { "{@place}({@date})" }
}

// The dates are in the order that they're written. They're kept apart from the ranges, since they
// have no say in what those cover.
pub data Statement { ranges: List<Range> = [], dates: List<DatedPlace> = [] }

// Returns the places that a statement names for the range, in the order that it names them.
pub fn Range.ends(self) -> List<Place> {
  claim every place: Place { result.has(place) == is_end(self, place) }

  if @to is some(to) and to != @from { [@from, to] } else { [@from] }
}

pub spec fn is_end(range: Range, place: Place) -> Bool { range.from == place or range.to == place }

// Whether the range includes the issue. It's the meaning of a Range. A place that names one number
// of a combined issue takes in all of it, since nobody owns half.
pub spec fn covers(range: Range, issue: Issue) -> Bool {
  starts_by(range.from, issue) and (range.to is not some(to) or lasts_until(to, issue))
}

pub spec fn starts_by(from: Place, issue: Issue) -> Bool {
  match from {
    :volume(volume) => volume <= issue.volume
    :issue(start) => not issue.precedes(start)
  }
}

pub spec fn lasts_until(to: Place, issue: Issue) -> Bool {
  match to {
    :volume(volume) => issue.volume <= volume
    :issue(end) => not end.precedes(issue)
  }
}

pub spec fn any_covers(ranges: [Range], issue: Issue) -> Bool {
  any range in ranges { covers(range, issue) }
}

// Whether a range that begins at a supplement takes in nothing but supplements of that volume.
pub spec fn keeps_to_supplements(range: Range) -> Bool {
  range.from is not :issue(from) or from.series is :regular or every issue: Issue {
    if covers(range, issue) { issue.series is :supplement and issue.volume == from.volume }
  }
}

// Whether a statement that has this place means the issue: by its volume, in full, or by any one of
// its numbers.
pub spec fn refers_to(place: Place, issue: Issue) -> Bool {
  match place {
    :volume(volume) => issue.volume == volume
    :issue(named) => named == issue
      or (named.first == named.last and carries(issue, named.volume, named.series, named.first))
  }
}

// Whether a reader sees this volume in the range with no issue numbers, at an end or between them.
pub spec fn shows_bare(range: Range, volume: Int) -> Bool {
  range.from == :volume(volume)
    or range.to == :volume(volume)
    or (volume_of(range.from) < volume and (range.to is not some(to) or volume < volume_of(to)))
}

// Whether the range takes in all of each volume that it shows without issue numbers.
pub spec fn covers_its_bare_volumes(range: Range) -> Bool {
  every issue: Issue { not shows_bare(range, issue.volume) or covers(range, issue) }
}

pub spec fn begins_at_supplement(range: Range) -> Bool {
  range.from is :issue(from) and from.series is :supplement
}

// Whether a range is whole volumes, or stays inside one series of one volume.
pub spec fn is_simple(range: Range) -> Bool {
  match range.from {
    :volume(_) => range.to is some(:volume(_))
    :issue(from) =>
      range.to is some(:issue(to)) and (from.volume, from.series) == (to.volume, to.series)
  }
}

// Whether a combined issue at either end is given in full, and not by one of its numbers.
pub spec fn has_full_ends(issues: [Issue], range: Range) -> Bool {
  (range.from is not :issue(from) or issues.has(from))
    and (range.to is not some(:issue(to)) or issues.has(to))
}

spec fn volume_of(place: Place) -> Int {
  match place {
    :volume(volume) => volume
    :issue(issue) => issue.volume
  }
}
