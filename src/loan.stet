// One instrument's trip to one home, and whether it covers that home's reading days.
import time { Date }
import ../share/days
import ../share/days { Span }

// In working days.
const delivery_time = 2
const return_time = 2

pub type Progress = booked | out(since: Date) | back(stay: Span)

// `period` is a number in the account's round. `span` is the days that the instrument is promised
// for, which stay as they are if a reading day moves.
pub data Loan {
  account: Text,
  instrument: Text,
  period: Int,
  span: Span,
  progress: Progress = :booked,
  lapsed_after: Date? = none,  // its calibration date, if it came back later than that
  misreading: Text? = none,  // the fault, if its meter wasn't measuring correctly
  is_put_off: Bool = false,  // whether the shop has agreed to collect it on the last of those days
}

pub fn Loan.put_off_to(self, day: Date) -> Loan {
  Loan { ..self, span: Span { first: @span.first, last: day }, is_put_off: true }
}

// Whether the instrument is still spoken for.
pub fn Loan.is_active(self) -> Bool { @progress is not :back(_) }

pub fn Loan.is_overdue(self, today: Date) -> Bool { @progress is :out(_) and @span.last < today }

pub fn Loan.is_undelivered(self, readings: Span, today: Date) -> Bool {
  @progress is :booked and readings.first < today
}

pub fn Loan.delivered(self) -> Date? {
  match @progress {
    :booked => none
    :out(since) => since
    :back(stay) => stay.first
  }
}

// Whether one instrument would have to be in two places to keep both loans.
pub fn Loan.clashes_with(self, other: Loan) -> Bool {
  are_both_out = @progress is :out(_) and other.progress is :out(_)
  are_both_promised = @is_active() and other.is_active() and @span.overlaps(other.span)
  @instrument == other.instrument and (are_both_out or are_both_promised)
}

// The days to promise an instrument for, so that it's in place for both readings.
pub fn days_needed(readings: Span) -> Span {
  claim days.working_before(readings.first, since: result.first) == 2
  claim days.working_after(readings.last, until: result.last) == 2
  claim result.first.weekday() <= 5 and result.last.weekday() <= 5

  // No meter is due to travel on the day of a reading, or between the two.
  claim result.first < readings.first and readings.last < result.last

  Span {
    first: days.plus_working(readings.first, -delivery_time),
    last: days.plus_working(readings.last, return_time),
  }
}

// A trip that's still to be made needs its full time. One that has been made goes by its date.
pub fn Loan.covers_opening(self, readings: Span) -> Bool {
  claim result == @arrives_for(readings.first)

  if @delivered() is some(day) {
    day <= readings.first
  } else {
    proof days.has_time_from(@span.first, days_needed(readings).first, readings.first)
    @span.first <= days_needed(readings).first
  }
}

pub fn Loan.covers_closing(self, readings: Span) -> Bool {
  claim result == @stays_for(readings.last)

  if @progress is :back(stay) {
    readings.last <= stay.last and readings.last <= (@lapsed_after else stay.last)
  } else if @is_put_off {
    readings.last < @span.last  // The shop has its day, so it needs no time to find one.
  } else {
    days_needed(readings).last <= @span.last
  }
}

pub fn Loan.covers(self, readings: Span) -> Bool {
  @covers_opening(readings) and @covers_closing(readings)
}

// ## What covering a reading is proved to mean

pub spec fn Loan.arrives_for(self, reading: Date) -> Bool {
  match @progress {
    :booked => days.working_before(reading, since: @span.first) >= 2
    :out(since) => since <= reading
    :back(stay) => stay.first <= reading
  }
}

pub spec fn Loan.stays_for(self, reading: Date) -> Bool {
  match @progress {
    :booked | :out(_) if @is_put_off => reading < @span.last
    :booked | :out(_) => days.working_after(reading, until: @span.last) >= 2
    :back(stay) => reading <= stay.last and not (@lapsed_after is some(due) and due < reading)
  }
}

pub spec fn Loan.is_there_for(self, readings: Span) -> Bool {
  @arrives_for(readings.first) and @stays_for(readings.last)
}

// What a clerk is told before an agreed collection is what she finds after it, unless that's on the
// day of the reading, when the shop could call first.
pub proof fn an_agreed_day_is_no_false_alarm(loan: Loan, readings: Span) {
  spec collected = Loan { ..loan, progress: :back(loan.span), lapsed_after: none }
  claim if loan.is_put_off and loan.is_active() {
    loan.covers_closing(readings)
      == (collected.covers_closing(readings) and readings.last != loan.span.last)
  }
}
