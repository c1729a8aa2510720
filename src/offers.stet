// Which instruments could serve a case, and what would have to be swapped to free the others.
import time { Date }
import ../share/days { Span }
import ./loan { Loan }
import ./promises
import ./records { Supply }
import ./state { State }

pub data Need { case_id: Text, supply: Supply, span: Span }

pub type Obstacle = unsuited | out_of_service | calibration_ends(Date) | overdue | promised(Span)

// Another home's booking, and the instrument that it would get instead. Its dates stay.
pub data Swap { case_id: Text, holder: Text, to: Text }

pub type Verdict = free | swap(Swap) | blocked(Obstacle)

// Returns why an instrument can't meet a need. The case's own loan is never in its way, and nor is
// that of the case `leaving`.
pub fn obstacle(db: State, tag: Str, need: Need, today: Date, leaving: Str? = none) -> Obstacle? {
  claim (result is none) == can_serve(db, tag, need, today, leaving)

  instrument = db.instruments.get(tag) else return :unsuited
  if instrument.supply != need.supply { return :unsuited }
  if instrument.fault is not none { return :out_of_service }
  if instrument.calibration.due < need.span.last {
    return :calibration_ends(instrument.calibration.due)
  }

  for (id, loan) in promises.of(db, tag) {
    if id == need.case_id or id == leaving { continue }
    if loan.is_overdue(today) { return :overdue }
    if loan.span.overlaps(need.span) { return :promised(loan.span) }
  }

  none
}

pub fn verdict(db: State, tag: Str, need: Need, today: Date) -> Verdict {
  claim (result is :free) == can_serve(db, tag, need, today, leaving: none)
  claim if result is :swap(swap) { can_swap(db, tag, need, today, swap.case_id, swap.to) }
  claim if result is :blocked(_) { has_no_swap(db, tag, need, today) }

  found = obstacle(db, tag, need, today) else return :free
  if swap_to_free(db, tag, need, today) is some(swap) { :swap(swap) } else { :blocked(found) }
}

// Looks for one booking that's all that stands in the way, and that another instrument could take.
// That may be the one which this case gives up.
fn swap_to_free(db: State, tag: Str, need: Need, today: Date) -> Swap? {
  proved require not can_serve(db, tag, need, today, leaving: none)
  claim if result is some(swap) { can_swap(db, tag, need, today, swap.case_id, swap.to) }
  claim if result is none { has_no_swap(db, tag, need, today) }

  for (id, loan) in promises.of(db, tag) {
    has_time = loan.progress is :booked and today <= loan.span.first
    if not has_time or obstacle(db, tag, need, today, leaving: id) is not none { continue }

    theirs = Need { case_id: id, supply: need.supply, span: loan.span }
    to = try db.instruments.all().keys().first_where(other => {
      other != tag and obstacle(db, other, theirs, today, leaving: need.case_id) is none
    })

    return Swap { case_id: id, holder: db.account_of(loan).holder, to }
  }

  none
}

// ## What those answers are proved to mean

pub spec fn can_serve(db: State, tag: Str, need: Need, today: Date, leaving: Str?) -> Bool {
  db.instruments.row(tag) is some(meter)
    and meter.supply == need.supply
    and meter.fault is none
    and need.span.last <= meter.calibration.due
    and every id: Text {
      if id != need.case_id
          and id != leaving
          and db.loans.row(id) is some(other)
          and other.instrument == tag {
        leaves_room(other, need.span, today)
      }
    }
}

spec fn leaves_room(loan: Loan, span: Span, today: Date) -> Bool {
  is_apart = loan.span.last < span.first or span.last < loan.span.first
  match loan.progress {
    :booked => is_apart
    :out(_) => is_apart and today <= loan.span.last
    :back(_) => true
  }
}

// Whether giving the case `id` the instrument `to` would serve both homes.
pub spec fn can_swap(db: State, tag: Str, need: Need, today: Date, id: Str, to: Str) -> Bool {
  db.loans.row(id) is some(theirs)
    and theirs.instrument == tag
    and theirs.progress is :booked
    and today <= theirs.span.first
    and to != tag
    and can_serve(db, tag, need, today, leaving: id)
    and can_serve(
      db,
      to,
      Need { case_id: id, supply: need.supply, span: theirs.span },
      today,
      leaving: need.case_id,
    )
}

pub spec fn has_no_swap(db: State, tag: Str, need: Need, today: Date) -> Bool {
  every id: Text {
    every to: Text { not can_swap(db, tag, need, today, id, to) }
  }
}
