// What the two meters counted over the same days, and what that says about the billing meter.
import ./figures { Kwh, Reading }

pub data Usage { billing: Kwh, check: Kwh }

// Returns none if either meter has gone backward.
pub fn Usage.between(opening: Reading, closing: Reading) -> Usage? {
  Usage {
    billing: try Kwh.of(closing.billing - opening.billing),
    check: try Kwh.of(closing.check - opening.check),
  }
}

pub table Finding | label: Str {
  agrees          | "The meters agree"
  reads_high      | "The billing meter reads high"
  reads_low       | "The billing meter reads low"
}

const tolerance_percent = 2

// Readings are whole numbers, so two perfect meters can be 1 kWh apart.
pub fn Usage.finding(self) -> Finding {
  claim (result is :reads_high) == (@billing * 100 > @check * 102 and @billing > @check + 1)
  claim (result is :reads_low) == (@billing * 100 < @check * 98 and @billing < @check - 1)

  gap = (@billing - @check).abs()
  if gap <= 1 or gap * 100 <= @check * tolerance_percent { return :agrees }
  if @billing > @check { :reads_high } else { :reads_low }
}

// A customer whose meter is further out never gets a worse finding than one whose meter is closer.
pub proof fn a_worse_meter_is_never_excused(check: Kwh, billing: Kwh, more: Kwh) {
  claim if billing <= more and Usage { billing, check }.finding() is :reads_high {
    Usage { billing: more, check }.finding() is :reads_high
  }
}

// The figures that a customer is given for the finding.
pub fn Usage.grounds(self) -> Text {
  allowed: Text = if @check * tolerance_percent < 100 { "1 kWh" } else { "{tolerance_percent}%" }
  "{@difference()}, where {allowed} is allowed."
}

// As in "+48 kWh (+12.0%)".
fn Usage.difference(self) -> Text {
  gap = (@billing - @check).abs()
  if gap == 0 { return "0 kWh" }
  sign = if @billing > @check { "+" } else { "−" }
  amount: Text = "{sign}{gap.with_commas()} kWh"
  if @check == 0 { return amount }

  percent = (F64(gap) * 100.0 / F64(@check)).to_fixed(1)
  if percent == "{tolerance_percent}.0" and @finding() is not :agrees {
    return "{amount} (just over {tolerance_percent}%)"
  }

  "{amount} ({sign}{percent}%)"
}

expect Usage { billing: 448, check: 400 }.difference() == "+48 kWh (+12.0%)"
expect Usage { billing: 395, check: 401 }.difference() == "−6 kWh (−1.5%)"
expect Usage { billing: 9, check: 0 }.difference() == "+9 kWh"
