// The office's standing records. A form shows the message that follows each `where`.
import time { Date }
import ../share/days { Span }

pub type Name = Text
  where not it.is_blank() and it.char_count() <= 100, "Enter up to 100 characters."

// Who makes a change, and on what day.
pub data Signed { by: Text, day: Date }

// What's stamped on an instrument. There's one spelling of each, so that no meter is listed twice.
pub type Tag = Text
  where it.size == 6 and it.starts_with("CM-") and it.bytes[3..].all(c => c.is_digit()),
    "Write CM- and three digits, as in CM-104."

pub table Supply | label: Str {
  single_phase   | "Single-phase"
  three_phase    | "Three-phase"
}

// `due` is the last day on which the instrument may be on loan.
pub data Calibration { done: Date, due: Date } where done < due

// Its last day, if the instrument was still at a home after that.
pub fn Calibration.lapse_in(self, stay: Span) -> Date? {
  if @due < stay.last { @due } else { none }
}

// A fault that kept an instrument from measuring correctly, and the day that it was back in
// service.
pub data Misreading { fault: Text, until: Date }

pub data Instrument {
  model: Name,
  supply: Supply,
  calibration: Calibration,
  fault: Name? = none,  // why it's out of service
  last_misreading: Misreading? = none,
}

// The fault that spoils a loan which was delivered on this day.
pub fn Instrument.misreading_from(self, day: Date) -> Text? {
  found = try @last_misreading
  if day < found.until { found.fault } else { none }
}

// The homes that are read on the same days. Reading days are moved and added but never removed, so
// a period keeps its number.
pub data Round { name: Name, readings: List<Date> }
  where every i in 1..readings.size { readings[i - 1] < readings[i] }

// Period 0 runs from the first reading to the second.
pub fn Round.period(self, number: Int) -> Span? {
  claim (result is none) == (number < 0 or number + 1 >= @readings.size)
  claim if result is some(found) {
    found.first == @readings[number] and found.last == @readings[number + 1]
  }

  first = try @readings.get(number)
  Span { first, last: try @readings.get(number + 1) }
}

// As it's printed on a bill.
pub type AccountNumber = Text
  where it.size == 6 and it.bytes.all(c => c.is_digit()), "An account number has six digits."

// Whoever signs in with `email` is this account's customer.
pub data Account { holder: Name, address: Name, email: Text?, round: Int, supply: Supply }
