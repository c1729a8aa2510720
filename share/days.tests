// A day of 2027, written as "03-08". Scenes start on Monday 03-01.
pub fn on(month_and_day: Str) -> Date {
  Date.parse("2027-{month_and_day}") else panic("that isn't a day")
}

expect short(on("03-08")) == "Mon 8 Mar" and long(on("03-08")) == "8 Mar 2027"

pub fn span(first: Str, last: Str) -> Span { Span { first: on(first), last: on(last) } }

test "spans overlap exactly when they share a day" {
  fixed = span("03-04", "03-06")
  first = plus(on("03-01"), each(0..8))
  other = Span { first, last: plus(first, each(0..8)) }
  expect fixed.overlaps(other) == first.through(other.last).any(day => 4 <= day.day <= 6)
}

test "working days skip the weekend, in both directions" {
  expect plus_working(on("03-08"), -2) == on("03-04")
  expect plus_working(on("03-05"), 2) == on("03-09")
  expect plus_working(on("03-06"), 2) == on("03-09")
  expect plus_working(on("03-07"), -2) == on("03-04")
}
