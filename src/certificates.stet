// What an instrument's calibration has to say about the homes that it has been to. State.rules has
// every mutation prove that it keeps these true.
import ./state { State }

// A finding goes by its loan's `lapsed_after`. Until the case is closed, that agrees with the
// certificate that the meter went out under, for as long as that's the one on record.
pub spec fn lapses_are_noted(db: State) -> Bool {
  every id: Text {
    if db.is_open(id) and db.loans.row(id) is some(loan) and loan.progress is :back(stay) {
      db.instruments.row(loan.instrument)?.calibration is some(certificate)
        and if certificate.done <= stay.first {
          loan.lapsed_after
            == if certificate.due < stay.last { some(certificate.due) } else { none }
        }
    }
  }
}

// It may be calibrated on the day that it leaves, or the day that it comes back.
pub spec fn never_calibrated_at_a_home(db: State) -> Bool {
  every id: Text {
    if db.loans.row(id) is some(loan) and loan.progress is not :booked {
      db.instruments.row(loan.instrument)?.calibration.done is some(day)
        and not (loan.progress is :out(since) and since < day)
        and not (loan.progress is :back(stay) and stay.first < day and day < stay.last)
    }
  }
}
