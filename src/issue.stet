// One issue of a magazine, and the order in which issues are shelved.

// Each volume has two series, which are numbered separately.
pub table Series | caption: Str | noun: Str {
  regular        | "no."        | "number"
  supplement     | "suppl."     | "supplement"
}

// A combined issue, such as no.9/10, carries all the numbers from `first` to `last`. In any other,
// the two are equal.
pub data Issue { volume: Int, series: Series = :regular, first: Int, last: Int }

pub Issue is Shown {
  fn text(self) -> Text { "v.{@volume} {@series.caption}{@numbers()}" }
}

// Returns "9", or "9/10" for a combined issue.
pub fn Issue.numbers(self) -> Text {
  if @first == @last { "{@first}" } else { "{@first}/{@last}" }
}

pub fn Issue.is_well_formed(self) -> Bool {
  // Which histories count as valid rests on this, so it's stated a second way.
  claim result == not (@volume < 0 or @first < 0 or @last < @first)

  0 <= @volume and 0 <= @first <= @last
}

// Whether this is shelved before `other`, with no number in common. A volume's supplements are
// shelved after its regular issues.
pub fn Issue.precedes(self, other: Issue) -> Bool {
  // The claims about ranges rest on this, so it's stated a second way.
  claim result == ((@volume, Int(@series), @last) < (other.volume, Int(other.series), other.first))

  if @volume != other.volume { return @volume < other.volume }
  if @series != other.series { return @series is :regular }
  @last < other.first
}

// Whether `next` begins at the number after this one's last.
pub fn Issue.runs_into(self, next: Issue) -> Bool { @last < next.first and @last + 1 == next.first }

// Whether the issues are in shelf order, and no number belongs to two of them.
pub spec fn are_in_order(issues: [Issue]) -> Bool {
  (every issue in issues { issue.is_well_formed() }) and every j in 0..issues.size {
    every i in 0..j { issues[i].precedes(issues[j]) }
  }
}

pub spec fn carries(issue: Issue, volume: Int, series: Series, number: Int) -> Bool {
  issue.volume == volume and issue.series == series and issue.first <= number <= issue.last
}
