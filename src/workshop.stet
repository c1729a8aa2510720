// The meter shop keeps the stock: new instruments, their calibrations and their faults.
import calls { Seen }
import time { Date }
import server/backend { Now, ServerZone, User }
import ../share/days
import ./access
import ./catalog { Listing }
import ./doubts
import ./filing { record }
import ./loan { Loan }
import ./office
import ./promises
import ./records { Calibration, Instrument, Misreading, Name, Signed, Supply, Tag }
import ./state { State }

pub data NewInstrument { tag: Tag, model: Name, supply: Supply, done: Date, due: Date }

export mutation add(user: User, edit db: State, now: Now, zone: ServerZone, new: NewInstrument) {
  access.permit(user, :workshop)
  if db.instruments.has(new.tag) {
    fail calls.invalid("{new.tag} is already in the catalog.", field: "tag")
  }

  calibration = certificate(new.done, new.due, office.today(now, zone))
  db.instruments.insert(new.tag, Instrument { model: new.model, supply: new.supply, calibration })
}

// An open case's loan whose certificate a new one would replace. `went_out_under` is none if the
// meter has been calibrated again since.
pub data Replacement {
  key case_id: Text,
  holder: Text,
  delivered: Date,
  went_out_under: Calibration?,
}

// What to ask before saving a certificate. One that couldn't be saved is refused here already.
export query replacements(
  user: User,
  db: State,
  now: Now,
  zone: ServerZone,
  tag: Text,
  done: Date,
  due: Date,
) -> List<Replacement> {
  access.permit(user, :workshop)
  instrument = db.instruments.get(tag) else fail calls.not_found()
  check_fits_loans(db, tag, certificate(done, due, office.today(now, zone)))
  replaced_from(db, tag, instrument.calibration, done)
}

fn replaced_from(db: State, tag: Str, on_record: Calibration, done: Date) -> List<Replacement> {
  claim every id: Text {
    if doubts.is_measured_by(db, id, tag)
        and db.loans.row(id)?.delivered() is some(day)
        and done <= day {
      any home in result { home.case_id == id }
    }
  }

  var found = List<Replacement>()
  for case_id in doubts.cases_measured_by(db, tag) {
    loan = db.loans.get(case_id) else panic("the case has a loan")
    delivered = loan.delivered() else panic("its meter has been out")
    if delivered < done { continue }
    went_out_under = if on_record.done <= delivered { some(on_record) } else { none }
    found.push(Replacement {
      case_id,
      holder: db.account_of(loan).holder,
      delivered,
      went_out_under,
    })
  }

  found.sorted_by(it => it.delivered)
}

// `agreed` has those that the shop was asked about, and said yes to.
export mutation calibrate(
  user: User,
  edit db: State,
  now: Now,
  zone: ServerZone,
  seen: Seen<Listing>,
  done: Date,
  due: Date,
  agreed: List<Replacement> = [],
) {
  // Without a yes for a home, its loan is as calibrated or as lapsed as it was.
  claim every id: Text {
    if succeeds and not any yes in agreed { yes.case_id == id } {
      db.loans.row(id) == (old db.loans).row(id)
    }
  }

  // Nor does it become the certificate of an open case's loan, by which a return would be judged.
  claim every id: Text {
    if succeeds
        and db.is_open(id)
        and db.loans.row(id) is some(loan)
        and loan.instrument == seen.value.tag
        and loan.delivered() is some(day)
        and done <= day {
      any yes in agreed { yes.case_id == id }
    }
  }

  (tag, instrument) = (seen.value.tag, unchanged(db, user, seen))
  signed = office.sign(db, user, now, zone)
  calibration = certificate(done, due, signed.day)
  check_fits_loans(db, tag, calibration)
  if replaced_from(db, tag, instrument.calibration, done).first_where(it => not agreed.has(it))
      is some(home) {
    fail calls.invalid(
      "That would replace the certificate that {tag} went to {home.holder} under. It needs a yes for that home, so nothing was saved."
    )
  }

  db.instruments.put(tag, Instrument { ..instrument, calibration })
  correct_lapses(edit db, tag, calibration, signed)
}

fn check_fits_loans(db: State, tag: Str, calibration: Calibration) {
  claim every id: Text {
    if succeeds and db.loans.row(id) is some(loan) and loan.instrument == tag {
      match loan.progress {
        :booked => loan.span.last <= calibration.due
        :out(since) => calibration.done <= since and loan.span.last <= calibration.due
        :back(stay) => calibration.done <= stay.first or stay.last <= calibration.done
      }
    }
  }

  Calibration { done, due } = calibration
  for (_, loan) in promises.of(db, tag) {
    if loan.progress is :out(since) and since < done {
      fail calls.invalid(
        "{tag} has been at a home since {days.short(since)}. Record its return first.",
        field: "done",
      )
    }

    if due < loan.span.last {
      advice = if loan.progress is :out(_) {
        "Collect it, and record its return first."
      } else {
        "Take it out of service, so that a clerk moves that loan first."
      }

      fail calls.invalid(
        "{tag} is promised until {days.short(loan.span.last)}. {advice}",
        field: "due",
      )
    }
  }

  for (_, stay) in db.stays_of(tag) {
    if stay.first < done and done < stay.last {
      fail calls.invalid(
        "{tag} was at a home from {days.short(stay.first)} to {days.short(stay.last)}.",
        field: "done",
      )
    }
  }
}

// A certificate that's dated from before a loan corrects the one that its meter went out under.
fn correct_lapses(edit db: State, tag: Str, calibration: Calibration, signed: Signed) {
  open = db.open_cases()
  for at, id in open {
    invariant every other: Text {
      db.loans.row(other)
        == if open[..at].has(other)
            and (old db.loans).row(other) is some(was)
            and was.instrument == tag
            and was.progress is :back(away)
            and calibration.done <= away.first {
              some(Loan { ..was, lapsed_after: calibration.lapse_in(away) })
            } else {
              (old db.loans).row(other)
            }
    }

    loan = db.loans.get(id) else continue
    :back(stay) = loan.progress else continue
    if loan.instrument != tag or stay.first < calibration.done { continue }

    lapsed_after = calibration.lapse_in(stay)
    if lapsed_after == loan.lapsed_after { continue }
    db.loans.put(id, Loan { ..loan, lapsed_after })
    record(edit db, id, signed, match lapsed_after {
      some(due) => "Correction: {tag} was only calibrated until {days.short(due)}."
      none => "Correction: {tag} was calibrated for the whole loan."
    })
  }
}

// Despite the route's name, this takes an instrument out of service, and withdraws no case. Its
// loans stay, and go to the clerk's desk.
export mutation withdraw(
  user: User,
  edit db: State,
  now: Now,
  zone: ServerZone,
  seen: Seen<Listing>,
  fault: Name,
) {
  (tag, instrument) = (seen.value.tag, unchanged(db, user, seen))
  signed = office.sign(db, user, now, zone)
  db.instruments.put(tag, Instrument { ..instrument, fault })
  for id in doubts.cases_measured_by(db, tag) {
    record(edit db, id, signed, "Took {tag} out of service.")
  }
}

// Puts an instrument back in service.
export mutation restore(
  user: User,
  edit db: State,
  now: Now,
  zone: ServerZone,
  seen: Seen<Listing>,
  was_measuring_correctly: Bool,
) {
  // A meter that misread spoils just the open cases' loans that it's out on or back from.
  claim every id: Text {
    if succeeds {
      if not was_measuring_correctly and doubts.is_measured_by(old db, id, seen.value.tag) {
        db.loans.row(id)?.misreading is not none
      } else {
        db.loans.row(id) == (old db.loans).row(id)
      }
    }
  }

  (tag, instrument) = (seen.value.tag, unchanged(db, user, seen))
  fault = instrument.fault else fail calls.invalid("{tag} is in service already.")
  signed = office.sign(db, user, now, zone)
  var mended = Instrument { ..instrument, fault: none }
  if not was_measuring_correctly {
    mended.last_misreading = Misreading { fault, until: signed.day }
  }

  db.instruments.put(tag, mended)
  measured = doubts.cases_measured_by(db, tag)
  for at, id in measured {
    invariant every other: Text {
      db.loans.row(other)
        == if not was_measuring_correctly
            and measured[..at].has(other)
            and (old db.loans).row(other) is some(was) {
              some(Loan { ..was, misreading: was.misreading else fault })
            } else {
              (old db.loans).row(other)
            }
    }

    loan = db.loans.get(id) else panic("the case has a loan")
    if was_measuring_correctly or loan.misreading is not none {
      record(edit db, id, signed, "Put {tag} back in service.")
    } else {
      doubts.spoil(edit db, id, loan, fault, signed)
    }
  }
}

// Returns the instrument, if the user may change it and it's still as they saw it.
fn unchanged(db: State, user: User, seen: Seen<Listing>) -> Instrument {
  access.permit(user, :workshop)
  tag = seen.value.tag
  instrument = db.instruments.get(tag) else fail calls.not_found()
  seen.check_unchanged(Listing(tag, instrument))
  instrument
}

// This catches a mistyped year, which would let an instrument be lent long after it's due.
const max_calibration_months = 60

fn certificate(done: Date, due: Date, today: Date) -> Calibration {
  if today < done {
    fail calls.invalid("That day hasn't come yet.", field: "done")
  }

  if due <= done {
    fail calls.invalid("That has to be after the day it was calibrated.", field: "due")
  }

  latest = done.plus_months(max_calibration_months) else panic("that's off the calendar")
  if latest < due {
    fail calls.invalid("A calibration lasts five years at most.", field: "due")
  }

  Calibration { done, due }
}
