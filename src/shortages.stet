// A moved reading can leave a loan needing days that it hasn't been promised. They're still offered
// to other homes, so this finds whom a booking would take them from.
import time { Date }
import ../share/days { Span }
import ./loan { Loan }
import ./offers
import ./offers { Need, Swap }
import ./promises
import ./slots { slots_for }
import ./state { State }

// A home whose loan of `instrument` has to be stretched to `needed`.
pub data Shortage { key case_id: Text, holder: Text, instrument: Text, needed: Span }

pub fn caused_by(db: State, tag: Str, need: Need, swap: Swap?, today: Date) -> List<Shortage> {
  var found = overlapping(db, tag, need.span, today)
  if swap is some(moved) {
    theirs = db.loans.get(moved.case_id) else panic("a swap moves a loan")
    found.retain(it => it.case_id != moved.case_id)
    found += overlapping(db, moved.to, theirs.span, today)

    // The home that's swapped may be short itself, and find no room on its new instrument.
    if shortage_of(db, moved.case_id, theirs, today) is some(own) {
      stretched = Need { case_id: moved.case_id, supply: need.supply, span: own.needed }
      if offers.obstacle(db, moved.to, stretched, today, leaving: need.case_id) is not none {
        found.push(own)
      }
    }
  }

  found.filter(it => it.case_id != need.case_id).sorted_by(it => it.case_id[..])
}

fn overlapping(db: State, tag: Str, span: Span, today: Date) -> List<Shortage> {
  promises.of(db, tag)
    .filter_map(((id, loan)) => shortage_of(db, id, loan, today))
    .filter(it => it.needed.overlaps(span))
}

// This is none if the loan covers its readings, or if more days wouldn't help it to.
fn shortage_of(db: State, id: Str, loan: Loan, today: Date) -> Shortage? {
  account = db.account_of(loan)
  round = db.round_of(account)
  readings = round.period(loan.period) else panic("a reading day is never removed")
  if loan.covers(readings) or loan.misreading is not none { return none }

  slot = try slots_for(round, loan, today).first_where(it => it.period == loan.period)
  Shortage { case_id: id, holder: account.holder, instrument: loan.instrument, needed: slot.needed }
}
