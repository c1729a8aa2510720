// Calendar days, runs of them, and how the office writes them.
import time { Date }
import zone

// A run of days, with both ends included.
pub data Span { first: Date, last: Date } where first <= last

pub fn Span.of(day: Date) -> Span { Span { first: day, last: day } }

pub fn Span.has(self, day: Date) -> Bool { @first <= day and day <= @last }

pub fn Span.overlaps(self, other: Span) -> Bool { @first <= other.last and other.first <= @last }

pub fn Span.day_count(self) -> Int { time.days_between(@first, @last) + 1 }

// As in "8 Mar – 7 Apr".
pub fn Span.label(self) -> Text { "{brief(@first)} – {brief(@last)}" }

// Dates are checked as they come in, so none is near the year 0 or 9999.
pub fn plus(day: Date, count: Int) -> Date {
  day.plus_days(count) else panic("that's off the calendar")
}

// Steps over weekends, and goes back if `count` is negative.
pub fn plus_working(day: Date, count: Int) -> Date {
  step = if count < 0 { -1 } else { 1 }
  var reached = day, left = count.abs()
  while left > 0 {
    reached = plus(reached, step)
    if is_working(reached) { left -= 1 }
  }

  reached
}

pub fn is_working(day: Date) -> Bool { day.weekday() <= 5 }

// As in "8 Mar".
pub fn brief(day: Date) -> Text { zone.format("%-d %b", day.start_of_day()) }

// As in "Mon 8 Mar".
pub fn short(day: Date) -> Text { zone.format("%a %-d %b", day.start_of_day()) }

// As in "8 Mar 2027".
pub fn long(day: Date) -> Text { zone.format("%-d %b %Y", day.start_of_day()) }
