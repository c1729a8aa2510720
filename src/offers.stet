// Which instruments could serve a case, and what would have to be swapped to free the others.
import time { Date }
import ../share/days { Span }
import ./loan { Loan }
import ./promises
import ./records { Instrument, Supply }
import ./state { State }

// `case_id` is none if no case is asking.
pub data Need { case_id: Text?, supply: Supply, span: Span }

pub type Obstacle = unsuited | out_of_service | calibration_ends(Date) | overdue | promised(Span)

// Another home's booking, and the instrument that it would get instead. Its dates stay.
pub data Swap { case_id: Text, holder: Text, to: Text }

pub type Verdict = free | swap(Swap) | blocked(Obstacle)

// Returns why an instrument can't meet a need. The case's own loan is never in its way, and nor is
// that of the case `leaving`.
pub fn obstacle(db: State, tag: Str, need: Need, today: Date, leaving: Str? = none) -> Obstacle? {
  claim (result is none) == can_serve(db, tag, need, today, leaving)

  instrument = db.instruments.get(tag) else return :unsuited
  StockItem { instrument, promised: promises.of(db, tag) }.obstacle(need, today, leaving)
}

// An instrument, with the loans that it's still promised to and their cases' ids.
data StockItem { instrument: Instrument, promised: List<(Text, Loan)> }

fn StockItem.obstacle(self, need: Need, today: Date, leaving: Str? = none) -> Obstacle? {
  if @instrument.supply != need.supply { return :unsuited }
  if @instrument.fault is not none { return :out_of_service }
  if @instrument.calibration.due < need.span.last {
    return :calibration_ends(@instrument.calibration.due)
  }

  for (id, loan) in @promised {
    if id == need.case_id or id == leaving { continue }
    if loan.is_overdue(today) { return :overdue }
    if loan.span.overlaps(need.span) { return :promised(loan.span) }
  }

  none
}

// The desk asks about every instrument for each short loan, and any of them may need a swap. So a
// call reads the instruments once, and finds the first spare one for each booking's days once.
pub type Stock { meters: Map<Text, StockItem>, spares: Map<(Supply, Span), Text?> }

pub fn Stock.new(db: State, today: Date) -> Stock {
  claim result.is_of(db, today)

  meters = meters_of(db)
  var spares = Map<(Supply, Span), Text?>()
  for _, meter in meters {
    invariant are_spares(spares, meters, today)

    for (_, loan) in meter.promised {
      need = Need { case_id: none, supply: meter.instrument.supply, span: loan.span }
      if spares.has((need.supply, need.span)) { continue }
      spares[(need.supply, need.span)] = first_free(meters, need, today)
    }
  }

  Stock { meters, spares }
}

fn meters_of(db: State) -> Map<Text, StockItem> {
  claim are_copies(result, db)

  var meters = Map<Text, StockItem>()
  for (tag, instrument) in db.instruments.all().to_list() {
    meters[tag] = StockItem { instrument, promised: promises.of(db, tag) }
  }

  meters
}

fn first_free(meters: Map<Text, StockItem>, need: Need, today: Date) -> Text? {
  claim if result is some(tag) {
    meters.get(tag) is some(meter) and meter.obstacle(need, today) is none
  } else {
    every _, meter in meters { meter.obstacle(need, today) is not none }
  }

  for tag, meter in meters {
    if meter.obstacle(need, today) is none { return tag }
  }

  none
}

pub fn verdict(db: State, stock: Stock, tag: Str, need: Need, today: Date) -> Verdict {
  claim if stock.is_of(db, today) {
    (result is :free) == can_serve(db, tag, need, today, leaving: none)
      and (if result is :swap(swap) { can_swap(db, tag, need, today, swap.case_id, swap.to) })
      and (if result is :blocked(_) { has_no_swap(db, tag, need, today) })
  }

  meter = stock.meters.get(tag) else return :blocked(:unsuited)
  proof a_copy_answers_alike(db, tag, meter, need, today, none)
  found = meter.obstacle(need, today) else return :free
  if swap_to_free(db, stock, tag, need, today) is some(swap) {
    :swap(swap)
  } else {
    :blocked(found)
  }
}

// Looks for one booking that's all that stands in the way, and that another instrument could take.
fn swap_to_free(db: State, stock: Stock, tag: Str, need: Need, today: Date) -> Swap? {
  claim if stock.is_of(db, today) and not can_serve(db, tag, need, today, leaving: none) {
    if result is some(swap) {
      can_swap(db, tag, need, today, swap.case_id, swap.to)
    } else {
      has_no_swap(db, tag, need, today)
    }
  }

  meter = try stock.meters.get(tag)
  for at, (id, loan) in meter.promised {
    invariant if stock.is_of(db, today) {
      every passed in meter.promised[..at] {
        every to: Text { not can_swap(db, tag, need, today, passed.0, to) }
      }
    }

    proof a_copy_answers_alike(db, tag, meter, need, today, id)
    has_time = loan.progress is :booked and today <= loan.span.first
    if not has_time or meter.obstacle(need, today, leaving: id) is not none { continue }

    theirs = Need { case_id: id, supply: need.supply, span: loan.span }
    to = try stand_in(db, stock, tag, theirs, need.case_id, today)
    return Swap { case_id: id, holder: db.account_of(loan).holder, to }
  }

  none
}

// The first instrument that could take a booking from `tag`. That's a spare one, or the one which
// the case `leaving` gives up.
fn stand_in(db: State, stock: Stock, tag: Str, theirs: Need, leaving: Str?, today: Date) -> Text? {
  claim if stock.is_of(db, today)
      and theirs.case_id is some(id)
      and db.loans.row(id) is some(loan)
      and loan.progress is :booked
      and loan.instrument == tag
      and loan.span == theirs.span {
    if result is some(to) {
      to != tag and can_serve(db, to, theirs, today, leaving)
    } else {
      every other: Text {
        other == tag or not can_serve(db, other, theirs, today, leaving)
      }
    }
  }

  proof a_spare_is_found(db, stock.meters, Need { ..theirs, case_id: none }, today)
  spare = stock.spares.get((theirs.supply, theirs.span)) else panic("it has every booking's days")
  own = db.loans.get(leaving else return spare)?.instrument else return spare
  meter = stock.meters.get(own) else return spare
  proof a_copy_answers_alike(db, own, meter, theirs, today, leaving)
  is_usable = own != tag and meter.obstacle(theirs, today, leaving) is none
  if is_usable { min(own, spare else own) } else { spare }
}

// ## What those answers are proved to mean

pub spec fn can_serve(db: State, tag: Str, need: Need, today: Date, leaving: Str?) -> Bool {
  db.instruments.row(tag) is some(meter)
    and meter.supply == need.supply
    and meter.fault is none
    and need.span.last <= meter.calibration.due
    and every id: Text {
      if id != need.case_id
          and id != leaving
          and db.loans.row(id) is some(other)
          and other.instrument == tag {
        leaves_room(other, need.span, today)
      }
    }
}

spec fn leaves_room(loan: Loan, span: Span, today: Date) -> Bool {
  is_apart = loan.span.last < span.first or span.last < loan.span.first
  match loan.progress {
    :booked => is_apart
    :out(_) => is_apart and today <= loan.span.last
    :back(_) => true
  }
}

// Whether giving the case `id` the instrument `to` would serve both homes.
pub spec fn can_swap(db: State, tag: Str, need: Need, today: Date, id: Str, to: Str) -> Bool {
  db.loans.row(id) is some(theirs)
    and theirs.instrument == tag
    and theirs.progress is :booked
    and today <= theirs.span.first
    and to != tag
    and can_serve(db, tag, need, today, leaving: id)
    and can_serve(
      db,
      to,
      Need { case_id: id, supply: need.supply, span: theirs.span },
      today,
      leaving: need.case_id,
    )
}

pub spec fn has_no_swap(db: State, tag: Str, need: Need, today: Date) -> Bool {
  every id: Text {
    every to: Text { not can_swap(db, tag, need, today, id, to) }
  }
}

// ## What a Stock is proved to hold

spec fn Stock.is_of(self, db: State, today: Date) -> Bool {
  are_copies(@meters, db) and are_spares(@spares, @meters, today)
}

spec fn are_copies(meters: Map<Text, StockItem>, db: State) -> Bool {
  every tag: Text {
    if meters.get(tag) is some(meter) {
      meter.is_copy(db, tag)
    } else {
      db.instruments.row(tag) is none
    }
  }
}

spec fn StockItem.is_copy(self, db: State, tag: Str) -> Bool {
  db.instruments.row(tag) == @instrument
    and (every found in @promised {
      db.loans.row(found.0) == found.1 and found.1.is_active() and found.1.instrument == tag
    })
    and every id: Text {
      if db.loans.row(id) is some(loan) and loan.is_active() and loan.instrument == tag {
        any found in @promised { found.0 == id and found.1 == loan }
      }
    }
}

spec fn are_spares(
  spares: Map<(Supply, Span), Text?>,
  meters: Map<Text, StockItem>,
  today: Date,
) -> Bool {
  every wanted, spare in spares {
    spare == first_free(meters, Need { case_id: none, supply: wanted.0, span: wanted.1 }, today)
  }
}

proof fn a_copy_answers_alike(
  db: State,
  tag: Str,
  meter: StockItem,
  need: Need,
  today: Date,
  leaving: Str?,
) {
  claim if meter.is_copy(db, tag) {
    (meter.obstacle(need, today, leaving) is none) == can_serve(db, tag, need, today, leaving)
  }
}

proof fn a_spare_is_found(db: State, meters: Map<Text, StockItem>, need: Need, today: Date) {
  claim if are_copies(meters, db) {
    if first_free(meters, need, today) is some(tag) {
      can_serve(db, tag, need, today, leaving: none)
    } else {
      every other: Text { not can_serve(db, other, need, today, leaving: none) }
    }
  }
}
