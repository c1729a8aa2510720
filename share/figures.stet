// Money and meter readings.
import time { Date }

pub type Money = Decimal(2)

// What a meter's register shows.
pub type Kwh = Int where 0 <= it <= 9_999_999, "Enter a whole number of up to seven digits."

// What the home's billing meter and the check meter showed on one day.
pub data Reading { key day: Date, billing: Kwh, check: Kwh }

// As in "$1,204.50".
pub fn dollars(amount: Money) -> Text {
  require amount >= 0

  "${(amount.units / 100).with_commas()}.{(amount.units % 100).zero_pad(2)}"
}

expect dollars(1204.5) == "$1,204.50" and dollars(0.07) == "$0.07"
