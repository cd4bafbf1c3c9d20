// The periods of a magazine's history, and the numbers that each gives its volumes.

import ./numbers { Numbers, is_among }
import ./schedule { Schedule }

// A run of volumes that came out at one frequency.
pub data Period {
  first_volume: Int,
  last_volume: Int,
  numbers_per_volume: Int,
  // If the numbering runs on from one volume to the next, this is the period's first number.
  // Otherwise each volume begins at no.1.
  continuous_from: Int? = none,
  // The steps run on from one volume to the next, and a number that was skipped still takes one.
  dates: Schedule? = none,
}

pub spec fn Period.is_well_formed(self) -> Bool {
  0 <= @first_volume <= @last_volume
    and @numbers_per_volume >= 1
    and @last_volume - @first_volume < Int.max_value()
    and opening_number(self, @first_volume) >= 0
    and opening_number(self, @last_volume) + @numbers_per_volume - 1 <= Int.max_value()
}

pub spec fn is_in(period: Period, volume: Int) -> Bool {
  period.first_volume <= volume <= period.last_volume
}

pub spec fn is_scheduled(period: Period, volume: Int, number: Int) -> Bool {
  period.first_volume <= volume <= period.last_volume
    and 0 <= number - opening_number(period, volume) < period.numbers_per_volume
}

pub spec fn opening_number(period: Period, volume: Int) -> Int {
  start = period.continuous_from else return 1
  start + (volume - period.first_volume) * period.numbers_per_volume
}

pub spec fn closing_number(period: Period, volume: Int) -> Int {
  opening_number(period, volume) + period.numbers_per_volume - 1
}

pub fn Period.numbers_in(self, volume: Int) -> Numbers {
  proved require @is_well_formed() and @first_volume <= volume <= @last_volume
  claim result.volume == volume and result.first == opening_number(self, volume)
  claim 0 <= result.first and result.last == result.first + @numbers_per_volume - 1

  first = match @continuous_from {
    some(start) => start + (volume - @first_volume) * @numbers_per_volume
    none => 1
  }

  Numbers { volume, first, last: first + (@numbers_per_volume - 1) }
}

// Returns the period's numbers in each of these volumes that it has.
pub fn Period.numbers_in_each(self, volumes: [Int]) -> List<Numbers> {
  proved require @is_well_formed() and volumes.is_sorted()
  claim every run in result { run.first <= run.last }
  claim every volume in volumes {
    every number: Int {
      is_among(result, volume, number) == is_scheduled(self, volume, number)
    }
  }

  start = volumes.partition_point(volume => volume < @first_volume)
  end = volumes.partition_point(volume => volume <= @last_volume)
  volumes[start..end].map(volume => @numbers_in(volume))
}

// Returns how many numbers the period has, in all its volumes.
pub fn Period.count(self) -> i128 {
  proved require @is_well_formed()

  i128(@last_volume - @first_volume + 1) * i128(@numbers_per_volume)
}
