// Runs of a volume's regular numbers, and arithmetic on lists of them.

// The regular numbers of one volume from `first` to `last`.
pub data Numbers { volume: Int, first: Int, last: Int }

pub Numbers is Shown {
  fn text(self) -> Text { "v.{@volume} no.{@first}-{@last}" }
}

pub spec fn Numbers.is_well_formed(self) -> Bool { 0 <= @volume and 0 <= @first <= @last }

pub spec fn is_among(runs: [Numbers], volume: Int, number: Int) -> Bool {
  any run in runs { run.volume == volume and run.first <= number <= run.last }
}

pub fn is_in_any(runs: [Numbers], volume: Int, number: Int) -> Bool {
  claim result == is_among(runs, volume, number)

  runs.any(run => run.volume == volume and run.first <= number <= run.last)
}

// Whether the runs are in order, with at least one number between any two of a volume.
pub spec fn are_apart(runs: [Numbers]) -> Bool {
  (every run in runs { run.first <= run.last }) and every j in 0..runs.size {
    every i in 0..j {
      (runs[i].volume, runs[i].last + 1) < (runs[j].volume, runs[j].first)
    }
  }
}

// Returns the same numbers in order, with runs that overlap or touch made into one.
pub fn merged(runs: [Numbers]) -> List<Numbers> {
  proved require every run in runs { run.first <= run.last }
  claim are_apart(result)
  claim every volume: Int {
    every number: Int {
      is_among(result, volume, number) == is_among(runs, volume, number)
    }
  }

  sorted = runs.sorted_by(run => (run.volume, run.first))
  var apart = List<Numbers>()
  for at, run in sorted {
    invariant apart.last() is not some(last)
      or every next in sorted[at..] { (last.volume, last.first) <= (next.volume, next.first) }
    invariant every volume: Int {
      every number: Int {
        is_among(apart, volume, number) == is_among(sorted[..at], volume, number)
      }
    }

    if apart.last() is some(last)
        and last.volume == run.volume
        and (run.first <= last.last or run.first - 1 == last.last) {
      apart[apart.size - 1].last = max(last.last, run.last)
    } else {
      apart.push(run)
    }
  }

  apart
}

// Whether each of these numbers is in one of the runs.
pub fn Numbers.is_within(self, runs: [Numbers]) -> Bool {
  proved require @first <= @last and are_apart(runs)
  claim result == every number in @first..=@last { is_among(runs, @volume, number) }

  at = runs.partition_point(run => (run.volume, run.last) < (@volume, @first))
  runs.get(at) is some(run) and run.volume == @volume and run.first <= @first and @last <= run.last
}

// Returns the lowest number that the runs give a volume.
pub fn lowest_in(runs: [Numbers], volume: Int) -> Int? {
  proved require are_apart(runs)
  claim result is not some(lowest) or is_among(runs, volume, lowest)
  claim every number: Int {
    if is_among(runs, volume, number) { result is some(lowest) and lowest <= number }
  }

  first = try runs.get(runs.partition_point(run => run.volume < volume))
  if first.volume == volume { first.first } else { none }
}
