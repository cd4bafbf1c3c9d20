// When a period's numbers came out.

import time
import ./date { Date, DateSpan, first_year, last_year }

// The first number's month or day, and the steps in that unit. Each number takes one step, and the
// list repeats.
pub data Schedule { first: Date, steps: List<Int> }

// Whether the schedule is well formed, and has a date for each of this many numbers.
pub spec fn can_date(schedule: Schedule, count: Int) -> Bool {
  is_well_formed(schedule)
    and every position in 0..count { date_at(schedule, position) is not none }
}

spec fn is_well_formed(schedule: Schedule) -> Bool {
  schedule.first.is_real() and schedule.first.month is not none and are_steps(schedule.steps)
}

spec fn are_steps(steps: [Int]) -> Bool {
  steps.size > 0 and every step in steps { step >= 1 }
}

// The date of the number that follows `position` others, or none if it's past the last year. It's
// the meaning of a Schedule.
pub spec fn date_at(schedule: Schedule, position: Int) -> DateSpan? {
  claim result is not some(date) or date.is_well_formed()

  if not is_well_formed(schedule) { return none }

  unit = schedule.unit()
  start = unit.index_of(schedule.first) + elapsed(schedule.steps, position)
  next = unit.index_of(schedule.first) + elapsed(schedule.steps, position + 1)
  end = if unit is :months { next - 1 } else { start }
  if not unit.lowest() <= start <= end <= unit.highest() { return none }
  DateSpan { first: unit.date_of(start), last: unit.date_of(end) }
}

// How long the first `count` steps take.
spec fn elapsed(steps: [Int], count: Int) -> Int {
  claim if are_steps(steps) { result >= max(count, 0) }

  if count <= 0 or steps.is_empty() { return 0 }
  elapsed(steps, count - 1) + steps[(count - 1) % steps.size]
}

// Says what keeps the schedule from dating this many numbers, if anything does.
pub fn Schedule.fault(self, count: i128) -> Text? {
  proved require count >= 1
  claim (result is none) == can_date(self, count)

  if not @first.is_real() { return "begins on an impossible date, {@first}" }
  if @first.month is none { return "begins in {@first}, with no month" }
  if @steps.is_empty() { return "has a date, but no steps" }
  if @steps.any(step => step < 1) { return "has a step under 1" }

  // A number in days is dated by the start of its step, so the last step may be of any length.
  room = @unit().highest() - @unit().index_of(@first)
  fits = match @unit() {
    :months => takes_at_most(@steps, count, room + 1)
    :days => takes_at_most(@steps, count - 1, room)
  }

  if fits { none } else { "runs past the year {last_year}" }
}

// It doesn't walk the steps, since every call checks the whole history.
fn takes_at_most(steps: [Int], count: i128, room: Int) -> Bool {
  proved require are_steps(steps) and count >= 0
  claim result == (elapsed(steps, count) <= room)

  if count > room { return false }
  (rounds, extra) = (Int(count) / steps.size, Int(count) % steps.size)
  proof elapsed_in_rounds(steps, rounds, extra)
  left = room - steps[..extra].sum(step => i128(step))
  left >= 0 and (rounds == 0 or steps.sum(step => i128(step)) <= left / rounds)
}

proof fn elapsed_in_rounds(steps: [Int], rounds: Int, extra: Int) {
  require steps.size > 0, rounds >= 0, 0 <= extra <= steps.size
  decreases (rounds, extra)
  claim elapsed(steps, rounds * steps.size + extra)
    == rounds * steps.sum(step => i128(step)) + steps[..extra].sum(step => i128(step))

  if extra > 0 {
    elapsed_in_rounds(steps, rounds, extra - 1)
  } else if rounds > 0 {
    elapsed_in_rounds(steps, rounds - 1, steps.size)
  }
}

// Returns the dates of the first `count` numbers.
pub fn Schedule.dates(self, count: Int) -> List<DateSpan> {
  proved require count >= 1 and can_date(self, count)
  claim result.size == count
  claim every position, date in result { date_at(self, position) == date }

  unit = @unit()
  var dates = List<DateSpan>(), start = unit.index_of(@first)
  for position in 0..count {
    invariant dates.size == position
    invariant position == count or start == unit.index_of(@first) + elapsed(@steps, position)

    step = @steps[position % @steps.size]
    end = if unit is :months { start + (step - 1) } else { start }
    dates.push(DateSpan { first: unit.date_of(start), last: unit.date_of(end) })
    if position + 1 < count { start += step }
  }

  dates
}

// Each month, or each day, has an index that's one more than the one before it.
type Unit = months | days

fn Schedule.unit(self) -> Unit {
  if @first.day is none { :months } else { :days }
}

fn Unit.lowest(self) -> Int { @index_of(Date { year: first_year, month: 1, day: 1 }) }
fn Unit.highest(self) -> Int { @index_of(Date { year: last_year, month: 12, day: 31 }) }

fn Unit.index_of(self, date: Date) -> Int {
  proved require date.is_real()

  day = time.Date.of(date.year, date.month else 1, date.day else 1) else panic("the date is real")
  match self {
    :months => day.year * 12 + day.month - 1
    :days => day.day_number()
  }
}

fn Unit.date_of(self, index: Int) -> Date {
  proved require @lowest() <= index <= @highest()
  claim result.is_real() and @index_of(result) == index

  if self is :months { return Date { year: index / 12, month: index % 12 + 1 } }
  day = time.Date.from_day_number(index)
  Date { year: day.year, month: day.month, day: day.day }
}
