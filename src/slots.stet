// Which dates can be asked for, and which can be booked. offers.stet says which instruments can.
import time { Date }
import ../share/days
import ../share/days { Span }
import ./loan { Loan, days_needed }
import ./records { Round }

// One of a round's periods. `needed` adds the days for delivery and return.
pub data Slot { key period: Int, readings: Span, needed: Span }

// How many periods ahead a loan can be asked for or booked.
const slots_ahead = 4

// The periods that can be asked for, which are those that a meter could still be delivered in time
// for.
pub fn slots_from(round: Round, today: Date) -> List<Slot> {
  claim every slot in result {
    round.period(slot.period) == slot.readings
      and today <= slot.needed.first
      and days.working_before(slot.readings.first, since: slot.needed.first) == 2
      and days.working_after(slot.readings.last, until: slot.needed.last) == 2
  }

  claim result.size <= 4 and every i in 1..result.size { result[i - 1].period < result[i].period }
  claim every period in 0..round.readings.size { is_not_skipped(round, period, today, result) }

  var slots = List<Slot>()
  for period in 0..round.readings.size {
    invariant every slot in slots { slot.period < period }
    invariant every earlier in 0..period { is_not_skipped(round, earlier, today, slots) }

    readings = round.period(period) else break
    needed = days_needed(readings)
    proof days.has_time_from(today, needed.first, readings.first)
    if today <= needed.first and slots.size < slots_ahead {
      slots.push(Slot { period, readings, needed })
    }
  }

  slots
}

// The periods that a case can be booked for. A loan that's under way can keep its first day, and
// one whose meter misread can't be made longer.
pub fn slots_for(round: Round, lent: Loan?, today: Date) -> List<Slot> {
  claim every slot in result { spans_its_readings(round, lent, slot) }

  // A booking can be changed within its own period for as long as there's time to deliver.
  claim if lent is some(loan)
      and loan.progress is :booked
      and round.period(loan.period) is some(readings)
      and days.working_before(readings.first, since: today) >= 2 {
    any slot in result { slot.period == loan.period }
  }

  // While a meter is at the home, no earlier period that it could still test is left out.
  claim every period: Int {
    if lent is some(loan)
        and loan.progress is :out(since)
        and period <= loan.period
        and round.period(period) is some(readings)
        and since <= readings.first
        and today <= days_needed(readings).last
        and (loan.misreading is none or days_needed(readings).last <= loan.span.last) {
      any slot in result { slot.period == period }
    }
  }

  ahead = slots_from(round, today)
  loan = lent else return ahead
  earliest = if loan.progress is :out(_) { 0 } else { loan.period }
  var kept = List<Slot>()
  for period in earliest..=loan.period + 1 {
    invariant every earlier in earliest..period {
      if kept_slot(round, loan, earlier, today) is not none {
        any slot in kept { slot.period == earlier }
      }
    }

    if kept_slot(round, loan, period, today) is some(slot) { kept.push(slot) }
  }

  match loan.progress {
    :booked => kept + with_period(ahead, round, loan.period, today)
    :out(_) => kept
    :back(_) => ahead
  }
}

// A booking's own period may no longer be among the next four, if an earlier reading was put off.
fn with_period(take slots: List<Slot>, round: Round, period: Int, today: Date) -> List<Slot> {
  readings = round.period(period) else panic("a reading day is never removed")
  needed = days_needed(readings)
  proof days.has_time_from(today, needed.first, readings.first)
  if today <= needed.first and not slots.any(slot => slot.period == period) {
    slots.push(Slot { period, readings, needed })
  }

  slots
}

fn kept_slot(round: Round, loan: Loan, period: Int, today: Date) -> Slot? {
  claim if loan.is_active() and result is some(slot) { spans_its_readings(round, loan, slot) }

  readings = try round.period(period)
  needed = days_needed(readings)
  can_be_kept = if loan.progress is :out(_) {
    today <= needed.last and (loan.misreading is none or needed.last <= loan.span.last)
  } else {
    needed.first < today and today <= readings.first
  }

  if not can_be_kept or not loan.covers_opening(readings) { return none }
  Slot { period, readings, needed: Span { first: loan.span.first, last: needed.last } }
}

// ## What those answers are proved to mean

// A period that there's time to deliver for is listed, unless four earlier ones are.
spec fn is_not_skipped(round: Round, period: Int, today: Date, slots: [Slot]) -> Bool {
  if 0 <= period
      and period + 1 < round.readings.size
      and days.working_before(round.readings[period], since: today) >= 2 {
    (any slot in slots { slot.period == period })
      or (slots.size == 4 and every slot in slots { slot.period < period })
  }
}

spec fn spans_its_readings(round: Round, loan: Loan?, slot: Slot) -> Bool {
  round.period(slot.period) == slot.readings
    and days.working_after(slot.readings.last, until: slot.needed.last) == 2
    and if loan?.progress is some(:out(since)) {
      since <= slot.readings.first
    } else {
      days.working_before(slot.readings.first, since: slot.needed.first) >= 2
    }
}
