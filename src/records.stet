// The office's standing records. A form shows the message that follows each `where`.
import time { Date }

pub type Name = Text
  where not it.is_blank() and it.char_count() <= 100, "Enter up to 100 characters."

// What's stamped on an instrument. There's one spelling of each, so that no meter is listed twice.
pub type Tag = Text
  where it.size == 6 and it.starts_with("CM-") and it.bytes[3..].all(c => c.is_digit()),
    "Write CM- and three digits, as in CM-104."

pub table Supply | label: Str {
  single_phase   | "Single-phase"
  three_phase    | "Three-phase"
}

// `due` is the last day on which the instrument may be on loan.
pub data Calibration { done: Date, due: Date } where done < due

pub data Instrument {
  model: Name,
  supply: Supply,
  calibration: Calibration,
  fault: Name? = none,  // why it's out of service
}
