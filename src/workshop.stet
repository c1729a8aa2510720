// The meter shop keeps the stock: new instruments, their calibrations and their faults.
import calls { Seen }
import time { Date }
import server/backend { Now, ServerZone, User }
import ../share/days
import ./access
import ./catalog { Listing }
import ./office
import ./promises
import ./records { Calibration, Instrument, Name, Supply, Tag }
import ./state { State }

pub data NewInstrument { tag: Tag, model: Name, supply: Supply, done: Date, due: Date }

export mutation add(user: User, edit db: State, now: Now, zone: ServerZone, new: NewInstrument) {
  access.permit(user, :workshop)
  if db.instruments.has(new.tag) {
    fail calls.invalid("{new.tag} is already in the catalog.", field: "tag")
  }

  calibration = certificate(new.done, new.due, office.today(now, zone))
  db.instruments.insert(new.tag, Instrument { model: new.model, supply: new.supply, calibration })
}

export mutation calibrate(
  user: User,
  edit db: State,
  now: Now,
  zone: ServerZone,
  seen: Seen<Listing>,
  done: Date,
  due: Date,
) {
  (tag, instrument) = (seen.value.tag, unchanged(db, user, seen))
  calibration = certificate(done, due, office.today(now, zone))
  for (_, loan) in promises.of(db, tag) {
    if loan.progress is :out(since) and since < done {
      fail calls.invalid(
        "{tag} has been at a home since {days.short(since)}. Record its return first.",
        field: "done",
      )
    }

    if due < loan.span.last {
      fail calls.invalid(
        "{tag} is promised until {days.short(loan.span.last)}. Take it out of service, so that a clerk moves that loan first.",
        field: "due",
      )
    }
  }

  db.instruments.put(tag, Instrument { ..instrument, calibration })
}

// Its bookings stay, and go to the clerk's desk to be moved.
export mutation withdraw(user: User, edit db: State, seen: Seen<Listing>, fault: Name) {
  instrument = unchanged(db, user, seen)
  db.instruments.put(seen.value.tag, Instrument { ..instrument, fault })
}

export mutation restore(user: User, edit db: State, seen: Seen<Listing>) {
  instrument = unchanged(db, user, seen)
  db.instruments.put(seen.value.tag, Instrument { ..instrument, fault: none })
}

// Returns the instrument, if the user may change it and it's still as they saw it.
fn unchanged(db: State, user: User, seen: Seen<Listing>) -> Instrument {
  access.permit(user, :workshop)
  tag = seen.value.tag
  instrument = db.instruments.get(tag) else fail calls.not_found()
  seen.check_unchanged(Listing(tag, instrument))
  instrument
}

// This catches a mistyped year, which would let an instrument be lent long after it's due.
const max_calibration_months = 60

fn certificate(done: Date, due: Date, today: Date) -> Calibration {
  if today < done {
    fail calls.invalid("That day hasn't come yet.", field: "done")
  }

  if due <= done {
    fail calls.invalid("That has to be after the day it was calibrated.", field: "due")
  }

  latest = done.plus_months(max_calibration_months) else panic("that's off the calendar")
  if latest < due {
    fail calls.invalid("A calibration lasts five years at most.", field: "due")
  }

  Calibration { done, due }
}
