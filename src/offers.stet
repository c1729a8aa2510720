// Which instruments could serve a case, and what would have to be swapped to free the others.
import time { Date }
import ../share/days { Span }
import ./loan { Loan }
import ./promises
import ./records { Instrument, Supply }
import ./state { State }

// `case_id` is none if no case is asking.
pub data Need { case_id: Text?, supply: Supply, span: Span }

pub type Obstacle = unsuited | out_of_service | calibration_ends(Date) | overdue | promised(Span)

// Another home's booking, and the instrument that it would get instead. Its dates stay.
pub data Swap { case_id: Text, holder: Text, to: Text }

pub type Verdict = free | swap(Swap) | blocked(Obstacle)

// Returns why an instrument can't meet a need. The case's own loan is never in its way, and nor is
// that of the case `leaving`.
pub fn obstacle(db: State, tag: Str, need: Need, today: Date, leaving: Str? = none) -> Obstacle? {
  claim (result is none) == can_serve(db, tag, need, today, leaving)

  instrument = db.instruments.get(tag) else return :unsuited
  StockItem { instrument, promised: promises.of(db, tag) }.obstacle(need, today, leaving)
}

// An instrument, with the loans that it's still promised to and their cases' ids.
data StockItem { instrument: Instrument, promised: List<(Text, Loan)> }

fn StockItem.obstacle(self, need: Need, today: Date, leaving: Str? = none) -> Obstacle? {
  if @instrument.supply != need.supply { return :unsuited }
  if @instrument.fault is not none { return :out_of_service }
  if @instrument.calibration.due < need.span.last {
    return :calibration_ends(@instrument.calibration.due)
  }

  for (id, loan) in @promised {
    if id == need.case_id or id == leaving { continue }
    if loan.is_overdue(today) { return :overdue }
    if loan.span.overlaps(need.span) { return :promised(loan.span) }
  }

  none
}

// The instruments in `db` as they stand on `today`. The desk asks about every one for each short
// loan, and any of them may need a swap. So this reads them once, and finds the first spare one for
// each booking's days once. It borrows `db`, so it can't be kept past a change.
pub type Stock {
  pub readonly db: read State,
  pub readonly today: Date,
  items: Map<Text, StockItem>,
  spares: Map<(Supply, Span), Text?>,
}
  claim are_copies(@items, @db)
  claim are_spares(@spares, @items, @today)

pub fn Stock.new(db: State, today: Date) -> Stock {
  claim identical(result.db, db) and result.today == today

  items = items_of(db)
  var spares = Map<(Supply, Span), Text?>()
  for _, item in items {
    invariant are_spares(spares, items, today)

    for (_, loan) in item.promised {
      need = Need { case_id: none, supply: item.instrument.supply, span: loan.span }
      if spares.has((need.supply, need.span)) { continue }
      spares[(need.supply, need.span)] = first_free(items, need, today)
    }
  }

  Stock { db, today, items, spares }
}

fn items_of(db: State) -> Map<Text, StockItem> {
  claim are_copies(result, db)

  var items = Map<Text, StockItem>()
  for (tag, instrument) in db.instruments.all().to_list() {
    items[tag] = StockItem { instrument, promised: promises.of(db, tag) }
  }

  items
}

fn first_free(items: Map<Text, StockItem>, need: Need, today: Date) -> Text? {
  claim if result is some(tag) {
    items.get(tag) is some(item) and item.obstacle(need, today) is none
  } else {
    every _, item in items { item.obstacle(need, today) is not none }
  }

  for tag, item in items {
    if item.obstacle(need, today) is none { return tag }
  }

  none
}

pub fn Stock.verdict(self, tag: Str, need: Need) -> Verdict {
  claim (result is :free) == can_serve(@db, tag, need, @today, leaving: none)
  claim if result is :swap(swap) { can_swap(@db, tag, need, @today, swap.case_id, swap.to) }
  claim if result is :blocked(_) { has_no_swap(@db, tag, need, @today) }

  item = @items.get(tag) else return :blocked(:unsuited)
  proof a_copy_answers_alike(@db, tag, item, need, @today, none)
  found = item.obstacle(need, @today) else return :free
  if @swap_to_free(tag, need) is some(swap) { :swap(swap) } else { :blocked(found) }
}

// Looks for one booking that's all that stands in the way, and that another instrument could take.
fn Stock.swap_to_free(self, tag: Str, need: Need) -> Swap? {
  proved require not can_serve(@db, tag, need, @today, leaving: none)
  claim if result is some(swap) { can_swap(@db, tag, need, @today, swap.case_id, swap.to) }
  claim if result is none { has_no_swap(@db, tag, need, @today) }

  item = try @items.get(tag)
  for at, (id, loan) in item.promised {
    invariant every passed in item.promised[..at] {
      every to: Text { not can_swap(@db, tag, need, @today, passed.0, to) }
    }

    proof a_copy_answers_alike(@db, tag, item, need, @today, id)
    has_time = loan.progress is :booked and @today <= loan.span.first
    if not has_time or item.obstacle(need, @today, leaving: id) is not none { continue }

    theirs = Need { case_id: id, supply: need.supply, span: loan.span }
    to = try @stand_in(tag, theirs, leaving: need.case_id)
    return Swap { case_id: id, holder: @db.account_of(loan).holder, to }
  }

  none
}

// The instrument that a booking of `tag` could have instead. That's a spare one, or the one that
// the case `leaving` gives up, whichever comes first in the catalog.
fn Stock.stand_in(self, tag: Str, theirs: Need, leaving: Str?) -> Text? {
  proved require is_booked_for(@db, tag, theirs)
  claim if result is some(to) { to != tag and can_serve(@db, to, theirs, @today, leaving) }
  claim every other: Text {
    if result is none and other != tag { not can_serve(@db, other, theirs, @today, leaving) }
  }

  spare = @spare_for(theirs)
  given_up = @given_up_for(theirs, leaving) else return spare
  if given_up == tag { spare } else { min(given_up, spare else given_up) }
}

// The first instrument that no case has on a booking's days.
fn Stock.spare_for(self, theirs: Need) -> Text? {
  spec anyones = Need { ..theirs, case_id: none }
  claim if result is some(tag) { can_serve(@db, tag, anyones, @today, leaving: none) }
  claim every tag: Text {
    if result is none { not can_serve(@db, tag, anyones, @today, leaving: none) }
  }

  proof a_spare_is_found(@db, @items, anyones, @today)
  @spares.get((theirs.supply, theirs.span)) else panic("it has every booking's days")
}

// The instrument that the case `leaving` has, if it could meet the need once that case gives it up.
fn Stock.given_up_for(self, need: Need, leaving: Str?) -> Text? {
  claim every tag: Text {
    (result == tag)
      == (leaving is some(id)
        and @db.loans.row(id)?.instrument == tag
        and can_serve(@db, tag, need, @today, leaving))
  }

  tag = try @db.loans.get(try leaving)?.instrument
  item = try @items.get(tag)
  proof a_copy_answers_alike(@db, tag, item, need, @today, leaving)
  if item.obstacle(need, @today, leaving) is none { tag } else { none }
}

// ## What those answers are proved to mean

pub spec fn can_serve(db: State, tag: Str, need: Need, today: Date, leaving: Str?) -> Bool {
  db.instruments.row(tag) is some(meter)
    and meter.supply == need.supply
    and meter.fault is none
    and need.span.last <= meter.calibration.due
    and every id: Text {
      if id != need.case_id
          and id != leaving
          and db.loans.row(id) is some(other)
          and other.instrument == tag {
        leaves_room(other, need.span, today)
      }
    }
}

spec fn leaves_room(loan: Loan, span: Span, today: Date) -> Bool {
  is_apart = loan.span.last < span.first or span.last < loan.span.first
  match loan.progress {
    :booked => is_apart
    :out(_) => is_apart and today <= loan.span.last
    :back(_) => true
  }
}

// Whether giving the case `id` the instrument `to` would serve both homes.
pub spec fn can_swap(db: State, tag: Str, need: Need, today: Date, id: Str, to: Str) -> Bool {
  db.loans.row(id) is some(theirs)
    and theirs.instrument == tag
    and theirs.progress is :booked
    and today <= theirs.span.first
    and to != tag
    and can_serve(db, tag, need, today, leaving: id)
    and can_serve(
      db,
      to,
      Need { case_id: id, supply: need.supply, span: theirs.span },
      today,
      leaving: need.case_id,
    )
}

// Whether `need` is that of a booking which has this instrument.
spec fn is_booked_for(db: State, tag: Str, need: Need) -> Bool {
  need.case_id is some(id)
    and db.loans.row(id) is some(loan)
    and loan.progress is :booked
    and loan.instrument == tag
    and loan.span == need.span
}

pub spec fn has_no_swap(db: State, tag: Str, need: Need, today: Date) -> Bool {
  every id: Text {
    every to: Text { not can_swap(db, tag, need, today, id, to) }
  }
}

// ## What a Stock is proved to hold

spec fn are_copies(items: Map<Text, StockItem>, db: State) -> Bool {
  every tag: Text {
    if items.get(tag) is some(item) {
      item.is_copy(db, tag)
    } else {
      db.instruments.row(tag) is none
    }
  }
}

spec fn StockItem.is_copy(self, db: State, tag: Str) -> Bool {
  db.instruments.row(tag) == @instrument
    and (every found in @promised {
      db.loans.row(found.0) == found.1 and found.1.is_active() and found.1.instrument == tag
    })
    and every id: Text {
      if db.loans.row(id) is some(loan) and loan.is_active() and loan.instrument == tag {
        any found in @promised { found.0 == id and found.1 == loan }
      }
    }
}

spec fn are_spares(
  spares: Map<(Supply, Span), Text?>,
  items: Map<Text, StockItem>,
  today: Date,
) -> Bool {
  every wanted, spare in spares {
    spare == first_free(items, Need { case_id: none, supply: wanted.0, span: wanted.1 }, today)
  }
}

proof fn a_copy_answers_alike(
  db: State,
  tag: Str,
  item: StockItem,
  need: Need,
  today: Date,
  leaving: Str?,
) {
  claim if item.is_copy(db, tag) {
    (item.obstacle(need, today, leaving) is none) == can_serve(db, tag, need, today, leaving)
  }
}

proof fn a_spare_is_found(db: State, items: Map<Text, StockItem>, need: Need, today: Date) {
  claim if are_copies(items, db) {
    if first_free(items, need, today) is some(tag) {
      can_serve(db, tag, need, today, leaving: none)
    } else {
      every other: Text { not can_serve(db, other, need, today, leaving: none) }
    }
  }
}
