// What an instrument's calibration has to say about the homes that it has been to. State.rules has
// every mutation prove that it keeps this true.
import ./state { State }

// A finding goes by its loan's `lapsed_after`. Until the case is closed, that agrees with the
// certificate that the meter went out under, for as long as that's the one on record.
pub spec fn lapses_are_noted(db: State) -> Bool {
  every id: Text {
    if db.is_open(id) and db.loans.row(id) is some(loan) and loan.progress is :back(stay) {
      db.instruments.row(loan.instrument)?.calibration is some(certificate)
        and if certificate.done <= stay.first {
          loan.lapsed_after
            == if certificate.due < stay.last { some(certificate.due) } else { none }
        }
    }
  }
}
