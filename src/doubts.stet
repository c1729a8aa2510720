// What the meter shop has said against a loan's figures.
import ./filing { record }
import ./loan { Loan }
import ./records { Signed }
import ./state { State }

// This has the shop's own words, which are for the office, since they could name another home.
pub type Doubt = misreading(fault: Text) | out_of_service(fault: Text)

pub fn about(db: State, loan: Loan) -> List<Doubt> {
  claim result.is_empty() != is_in_doubt(db, loan)

  var found = List<Doubt>()
  if loan.misreading is some(fault) { found.push(:misreading(fault)) }
  if loan.progress is not :booked and db.instruments.get(loan.instrument)?.fault is some(fault) {
    found.push(:out_of_service(fault))
  }

  found
}

// The open cases whose loan this instrument is out on, or back from.
pub fn cases_measured_by(db: State, tag: Str) -> List<Text> {
  claim every id: Text { result.has(id) == is_measured_by(db, id, tag) }

  db.open_cases().filter(
    id => db.loans.get(id) is some(loan) and loan.instrument == tag and loan.progress is not :booked
  )
}

pub fn spoil(edit db: State, id: Str, loan: Loan, fault: Str, signed: Signed) {
  db.loans.put(id, Loan { ..loan, misreading: fault })
  record(
    edit db,
    id,
    signed,
    "{loan.instrument} wasn't measuring correctly, so this loan can't give a finding.",
  )
}

// ## What those answers are proved to mean

pub spec fn is_in_doubt(db: State, loan: Loan) -> Bool {
  loan.misreading is not none
    or (loan.progress is :out(_) | :back(_)
      and db.instruments.row(loan.instrument)?.fault is not none)
}

pub spec fn is_measured_by(db: State, id: Str, tag: Str) -> Bool {
  db.is_open(id)
    and db.loans.row(id) is some(loan)
    and loan.instrument == tag
    and loan.progress is :out(_) | :back(_)
}

// An open case's loan is spoiled if its meter left before it was mended, in whichever order the
// shop entered the two. State.rules has every mutation prove that it keeps this true.
pub spec fn misreadings_are_noted(db: State) -> Bool {
  every id: Text {
    if db.is_open(id)
        and db.loans.row(id) is some(loan)
        and loan.delivered() is some(day)
        and db.instruments.row(loan.instrument)?.last_misreading is some(found)
        and day < found.until {
      loan.misreading is not none
    }
  }
}
