// What a clerk is told before she changes a booking whose collection the shop has put off. Each
// screen that books says this first.
import ../../share/days
import ../../src/cases { Booking }

pub fn agreed_day_warning(booking: Booking) -> Text? {
  if not booking.is_put_off or booking.progress is :back(_) { return none }
  "The meter shop has agreed to collect the meter on {days.short(booking.span.last)}. Changing the booking replaces that day."
}
