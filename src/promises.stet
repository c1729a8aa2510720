// What each instrument is promised to, and the two checks on that which every change has to pass.
import time { Date }
import ./loan { Loan }
import ./state { State }

// The loans that an instrument is still promised to, with their cases' ids.
pub fn of(db: State, tag: Str) -> List<(Text, Loan)> {
  claim every id: Text {
    if db.loans.row(id) is some(loan) and loan.is_active() and loan.instrument == tag {
      any found in result { found.0 == id and found.1 == loan }
    }
  }

  claim every found in result {
    db.loans.row(found.0) == found.1 and found.1.is_active() and found.1.instrument == tag
  }

  db.loans.all_with_key(it => it.active, tag).to_list()
}

// The same for every instrument.
pub fn all(db: State) -> List<(Text, Loan)> {
  claim every id: Text {
    if db.loans.row(id) is some(loan) and loan.is_active() {
      any found in result { found.0 == id and found.1 == loan }
    }
  }

  claim every found in result { db.loans.row(found.0) == found.1 and found.1.is_active() }

  db.loans.all_by(it => it.active).to_list()
}

pub fn are_apart(db: State) -> Bool {
  claim result == never_double_booked(db)

  all(db).all(((id, loan)) => is_clear(db, id, loan))
}

pub fn is_clear(db: State, id: Str, loan: Loan) -> Bool {
  claim result == every other_id: Text {
    if other_id != id and db.loans.row(other_id) is some(other) { not loan.clashes_with(other) }
  }

  of(db, loan.instrument).all(((other_id, other)) => other_id == id or not loan.clashes_with(other))
}

pub fn are_in_date(db: State) -> Bool {
  claim result == never_past_calibration(db)

  all(db).all(((_, loan)) => is_in_date(db, loan))
}

pub fn is_in_date(db: State, loan: Loan) -> Bool {
  db.instruments.get(loan.instrument) is some(lent) and loan.span.last <= lent.calibration.due
}

// ## What those checks are proved to mean
// These say the brief's rules in their own terms, with none of the helpers that the code uses.

pub spec fn never_double_booked(db: State) -> Bool {
  every a: Text {
    every b: Text {
      if a != b
          and db.loans.row(a) is some(one)
          and db.loans.row(b) is some(other)
          and one.instrument == other.instrument {
        not (one.progress is :out(_) and other.progress is :out(_)) and every day: Date {
          not (is_promised_on(one, day) and is_promised_on(other, day))
        }
      }
    }
  }
}

pub spec fn never_past_calibration(db: State) -> Bool {
  every id: Text {
    every day: Date {
      if db.loans.row(id) is some(loan) and is_promised_on(loan, day) {
        db.instruments.row(loan.instrument) is some(lent) and day <= lent.calibration.due
      }
    }
  }
}

spec fn is_promised_on(loan: Loan, day: Date) -> Bool {
  loan.progress is not :back(_) and loan.span.first <= day and day <= loan.span.last
}
