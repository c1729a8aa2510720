// Loans that won't settle their argument as they stand, and what a clerk could do about each.
import time { Date }
import ../share/days { Span }
import ./bookings
import ./bookings { Choice }
import ./cases { Booking }
import ./doubts
import ./doubts { Doubt }
import ./folder { Folder, Stamp }
import ./loan { Loan, days_needed }
import ./offers { Stock }
import ./promises
import ./slots { Slot, slots_for }
import ./state { State }

pub type Trouble =
  | misses_opening
  | misses_closing
  | undelivered
  | faulty
  | still_elsewhere
  | overdue
  | in_doubt

// `doubts` are listed whichever trouble is named.
pub data Problem {
  stamp: Stamp,
  holder: Text,
  round: Int,
  booking: Booking,
  period: Span,
  needed: Span,
  covers_opening: Bool,
  covers_closing: Bool,
  trouble: Trouble,
  doubts: List<Doubt>,
  remedies: List<Choice>,
}

pub fn problem(stock: Stock, folder: Folder) -> Problem? {
  claim (result is not none)
    == (folder.case.stage is :requested | :held(_)
      and folder.loan is some(loan)
      and needs_attention(stock.db, loan, folder.period(), stock.today))

  claim if result is some(found) and folder.loan is some(loan) {
    found.stamp.id == folder.id
      and found.trouble == trouble_with(stock.db, loan, folder.period(), stock.today)
      and found.doubts.is_empty() != doubts.is_in_doubt(stock.db, loan)
  }

  claim if result is some(found) { offers_its_remedies(stock, folder, found) }

  if not folder.case.is_open() { return none }
  loan = try folder.loan
  trouble = try trouble_with(stock.db, loan, folder.period(), stock.today)
  Problem(stock, folder, loan, trouble)
}

// The problem that a case's loan has if it isn't there for this one of its readings.
pub fn missed_reading(stock: Stock, folder: Folder, day: Date) -> Problem? {
  claim (result is not none)
    == (folder.loan is some(loan) and not (loan.arrives_for(day) and loan.stays_for(day)))
  claim if result is some(found) { found.stamp.id == folder.id }
  claim if result is some(found) { offers_its_remedies(stock, folder, found) }

  loan = try folder.loan
  if loan.covers(Span.of(day)) { return none }
  trouble: Trouble = if loan.covers_opening(Span.of(day)) {
    :misses_closing
  } else {
    :misses_opening
  }

  Problem(stock, folder, loan, trouble)
}

fn Problem.new(stock: Stock, folder: Folder, loan: Loan, trouble: Trouble) -> Problem {
  Problem {
    stamp: folder.stamp(),
    holder: folder.account.holder,
    round: folder.account.round,
    booking: Booking(loan),
    period: folder.period(),
    needed: days_needed(folder.period()),
    covers_opening: loan.covers_opening(folder.period()),
    covers_closing: loan.covers_closing(folder.period()),
    trouble,
    doubts: doubts.about(stock.db, loan),
    remedies: if trouble is :overdue { [] } else { remedies(stock, folder, loan) },
  }
}

fn trouble_with(db: State, loan: Loan, period: Span, today: Date) -> Trouble? {
  claim (result is not none) == needs_attention(db, loan, period, today)
  claim if result is some(trouble) { has_trouble(db, loan, period, today, trouble) }

  // Only lateness may be reported in place of a missed reading.
  claim (result is some(:misses_opening | :misses_closing))
    == (not loan.is_there_for(period)
      and not has_trouble(db, loan, period, today, :undelivered)
      and not has_trouble(db, loan, period, today, :overdue))

  if loan.is_undelivered(period, today) { return :undelivered }
  if loan.is_overdue(today) and period.last < today { return :overdue }
  if not loan.covers_opening(period) { return :misses_opening }
  if not loan.covers_closing(period) { return :misses_closing }
  if not doubts.about(db, loan).is_empty() { return :in_doubt }
  if loan.progress is not :booked { return none }
  if db.instruments.get(loan.instrument)?.fault is not none { return :faulty }
  if promises.of(db, loan.instrument).any(((_, other)) => other.is_overdue(today)) {
    return :still_elsewhere
  }

  none
}

// The ways to keep the loan's own period, or failing that, those for the first later one that has
// any.
fn remedies(stock: Stock, folder: Folder, loan: Loan) -> List<Choice> {
  claim every choice in result { bookings.is_offered(stock, folder, choice) }

  if loan.progress is :out(_) and loan.misreading is not none { return [] }
  for slot in slots_for(folder.round, folder.loan, stock.today) {
    if slot.period < loan.period { continue }
    var found = choices(stock, folder, slot)
    found.sort_by(choice => (choice.instrument != loan.instrument, choice.swap is not none))
    found.truncate(max_remedies)
    if found.is_empty() { continue }
    return found.map(it => Choice {
      ..it,
      needed_by: bookings.needed_by(stock.db, folder, it, stock.today),
    })
  }

  []
}

// The booking screen has the rest.
const max_remedies = 3

fn choices(stock: Stock, folder: Folder, slot: Slot) -> List<Choice> {
  bookings.candidates(stock.db, folder, slot, stock.today).filter_map(instrument => {
    match bookings.verdict(stock, folder, slot, instrument) {
      :free => some(Choice { slot, instrument })
      :swap(swap) => some(Choice { slot, instrument, swap })
      :blocked(_) => none
    }
  })
}

// ## What each trouble is proved to mean

pub spec fn has_trouble(
  db: State,
  loan: Loan,
  period: Span,
  today: Date,
  trouble: Trouble,
) -> Bool {
  is_waiting = loan.progress is :booked
  match trouble {
    :misses_opening => not loan.arrives_for(period.first)
    :misses_closing => not loan.stays_for(period.last)
    :undelivered => is_waiting and period.first < today
    :faulty => is_waiting and db.instruments.row(loan.instrument)?.fault is not none
    :still_elsewhere => is_waiting and any id: Text {
      db.loans.row(id) is some(other)
        and other.instrument == loan.instrument
        and other.progress is :out(_)
        and other.span.last < today
    }
    :overdue => loan.progress is :out(_) and loan.span.last < today and period.last < today
    :in_doubt => doubts.is_in_doubt(db, loan)
  }
}

pub spec fn needs_attention(db: State, loan: Loan, period: Span, today: Date) -> Bool {
  any trouble: Trouble { has_trouble(db, loan, period, today, trouble) }
}

pub spec fn offers_its_remedies(stock: Stock, folder: Folder, found: Problem) -> Bool {
  every choice in found.remedies { bookings.is_offered(stock, folder, choice) }
}
