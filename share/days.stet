// Calendar days, runs of them, and how the office writes them.
import time { Date }
import zone

// A run of days, with both ends included.
pub data Span { first: Date, last: Date } where first <= last

pub fn Span.of(day: Date) -> Span { Span { first: day, last: day } }

pub fn Span.has(self, day: Date) -> Bool { @first <= day and day <= @last }

pub fn Span.overlaps(self, other: Span) -> Bool { @first <= other.last and other.first <= @last }

pub fn Span.day_count(self) -> Int { time.days_between(@first, @last) + 1 }

// As in "8 Mar – 7 Apr".
pub fn Span.label(self) -> Text { "{brief(@first)} – {brief(@last)}" }

// Dates are checked as they come in, so none is near the year 0 or 9999.
pub fn plus(day: Date, count: Int) -> Date {
  claim result.day_number() == day.day_number() + count

  proof time.date_round_trip_from_day(day.day_number() + count)
  day.plus_days(count) else panic("that's off the calendar")
}

// Steps over weekends, and goes back if `count` is negative.
pub fn plus_working(day: Date, count: Int) -> Date {
  claim count == 0 or result.weekday() <= 5
  claim if count > 0 { working_after(day, until: result) == count }
  claim if count < 0 { working_before(day, since: result) == -count }

  step = if count < 0 { -1 } else { 1 }
  var reached = day, left = count.abs()
  while left > 0 {
    invariant if count > 0 { working_after(day, until: reached) + left == count }
    invariant if count < 0 { working_before(day, since: reached) + left == -count }
    invariant left > 0 or count == 0 or reached.weekday() <= 5

    reached = plus(reached, step)
    if is_working(reached) { left -= 1 }
  }

  reached
}

pub fn is_working(day: Date) -> Bool { day.weekday() <= 5 }

// As in "8 Mar".
pub fn brief(day: Date) -> Text { zone.format("%-d %b", day.start_of_day()) }

// As in "Mon 8 Mar".
pub fn short(day: Date) -> Text { zone.format("%a %-d %b", day.start_of_day()) }

// As in "8 Mar 2027".
pub fn long(day: Date) -> Text { zone.format("%-d %b %Y", day.start_of_day()) }

// ## Working days, for claims

// These two count Mondays to Fridays. Each includes its far end, and leaves out `day`.
pub spec fn working_before(day: Date, since: Date) -> Int {
  working_days_to(day.day_number() - 1) - working_days_to(since.day_number() - 1)
}

pub spec fn working_after(day: Date, until: Date) -> Int {
  working_days_to(until.day_number()) - working_days_to(day.day_number())
}

// A running count of working days, up to and including the day with this number.
spec fn working_days_to(day_number: Int) -> Int {
  since_a_monday = day_number + 3
  since_a_monday.floor_div(7) * 5 + min(since_a_monday.floor_mod(7) + 1, 5)
}

pub proof fn only_weekdays_are_counted(day: Date) {
  claim working_days_to(day.day_number()) - working_days_to(day.day_number() - 1)
    == if day.weekday() <= 5 { 1 } else { 0 }
}

// Starting on or before a working day is the same as having at least as many working days left.
pub proof fn has_time_from(start: Date, latest: Date, day: Date) {
  require latest.weekday() <= 5
  claim (start <= latest)
    == (working_before(day, since: start) >= working_before(day, since: latest))

  time.epoch_day_is_monotonic(latest, start)
}
