// Money and meter readings.
import time { Date }

pub type Money = Decimal(2)

// What a meter's register shows.
pub type Kwh = Int where 0 <= it <= 9_999_999, "Enter a whole number of up to seven digits."

// What the home's billing meter and the check meter showed on one day.
pub data Reading { key day: Date, billing: Kwh, check: Kwh }

// As in "$1,204.50" or "−$50.00".
pub fn dollars(amount: Money) -> Text {
  (sign, cents) = (if amount < 0 { "−" } else { "" }, amount.units.abs())
  "{sign}${(cents / 100).with_commas()}.{(cents % 100).zero_pad(2)}"
}

expect dollars(1204.5) == "$1,204.50" and dollars(0.07) == "$0.07"
expect dollars(-1284.5) == "−$1,284.50" and dollars(-0.07) == "−$0.07" and dollars(0) == "$0.00"
