import ../share/days { on, span }
import ./helpers { loan_of }

// From a Monday's reading to a Thursday's, so both trips cross a weekend.
expect days_needed(span("03-08", "04-08")) == span("03-04", "04-12")

test "a booking covers its readings only with the full time for delivery and return" {
  booking = loan_of("CM-101", "03-04", "04-12")
  expect booking.covers(span("03-08", "04-08")) and booking.covers(span("03-09", "04-07"))
  expect not booking.covers_opening(span("03-05", "04-08"))
  expect not booking.covers_closing(span("03-08", "04-09"))
}

test "a meter that has been delivered or returned goes by the day it was" {
  delivered = loan_of("CM-101", "03-04", "04-12", :out(on("03-05")))
  expect delivered.covers(span("03-05", "04-08")) and not delivered.covers(span("03-04", "04-08"))
  returned = loan_of("CM-101", "03-04", "04-12", :back(span("03-05", "04-08")))
  expect returned.covers(span("03-08", "04-08")) and not returned.covers(span("03-08", "04-09"))
}

test "whichever weekdays the readings fall on, each trip gets two working days" {
  first = days.plus(on("03-08"), each(0..7))
  readings = Span { first, last: days.plus(first, each(28..35)) }
  needed = days_needed(readings)
  working = needed.first.through(needed.last).filter(day => day.weekday() < 6)
  expect working.count(day => day < readings.first) == 2
    and working.count(day => readings.last < day) == 2
}
