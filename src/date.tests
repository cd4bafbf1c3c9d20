import ./samples { day, month, span, year }

test "a date is Gregorian, and in the years 1000 to 9999" {
  expect each(year(1000), month(9999, 12), day(2000, 2, 29), day(1996, 2, 29)).is_real()
  expect not each(year(999), year(10_000), year(-1997), year(Int.max_value())).is_real()
  expect not month(1997, each(-1, 0, 13)).is_real()
  expect not each(day(1900, 2, 29), day(1997, 2, 29), day(1997, 4, 31), day(1997, 3, 0)).is_real()
  expect not Date { year: 1997, day: 5 }.is_real()
}

fn written(first: Date, last: Date) -> Text { "{span(first, last)}" }

test written {
  year(1997), year(1997)               => "1997"
  year(1997), year(1998)               => "1997/1998"
  month(1997, 5), month(1997, 5)       => "1997:May"
  month(1997, 9), month(1997, 10)      => "1997:Sep./Oct."
  month(1997, 3), month(1998, 3)       => "1997:Mar./1998:Mar."
  day(1997, 5, 5), day(1997, 5, 5)     => "1997:May 5"
  day(1997, 3, 10), day(1997, 3, 17)   => "1997:Mar.10/17"
  day(1997, 4, 28), day(1997, 5, 5)    => "1997:Apr.28/May 5"
  day(1997, 12, 29), day(1998, 1, 5)   => "1997:Dec.29/1998:Jan.5"
  month(1997, 3), day(1997, 3, 10)     => "1997:Mar./Mar.10"
  day(1997, 3, 10), month(1997, 3)     => "1997:Mar.10/Mar."
  year(1997), month(1997, 3)           => "1997/1997:Mar."
  day(2000, 13, 40), day(2000, 13, 40) => "year 2000 month 13 day 40"
}

// Each date, with the first and last of the days in it, counted from 1 January 1997.
fn few_dates() -> List<(Date, Int, Int)> {
  [
    (year(1997), 1, 365),
    (year(1998), 366, 730),
    (month(1997, 1), 1, 31),
    (month(1997, 2), 32, 59),
    (month(1997, 12), 335, 365),
    (day(1997, 1, 1), 1, 1),
    (day(1997, 1, 31), 31, 31),
    (day(1997, 2, 1), 32, 32),
    (day(1997, 2, 28), 59, 59),
    (day(1997, 12, 31), 365, 365),
    (day(1998, 1, 1), 366, 366),
  ]
}

test "a span is backwards if it has no day, and overlaps another if they share one" {
  for (first, start, _) in few_dates() {
    for (last, _, end) in few_dates() {
      expect span(first, last).is_well_formed() == (start <= end)
      if start > end { continue }
      for (other, other_start, other_end) in few_dates() {
        shares_a_day = max(start, other_start) <= min(end, other_end)
        expect span(first, last).overlaps(other.span()) == shares_a_day
        expect other.span().overlaps(span(first, last)) == shares_a_day
      }
    }
  }
}

test "spans join in either order, and a month takes in its own days" {
  (march, april) = (month(1997, 3).span(), month(1997, 4).span())
  expect march.joined_to(none) == march
  expect each(march.joined_to(april), april.joined_to(march)) == span(march.first, april.last)

  inside = day(1997, 3, each(1, 10, 31)).span()
  expect each(march.joined_to(inside), inside.joined_to(march)) == march
}
