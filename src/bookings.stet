// A clerk books an instrument for a case, changes the booking or cancels it.
import calls { Seen }
import time { Date }
import server/backend { Now, ServerZone, User }
import ../share/days
import ../share/figures { dollars }
import ./access
import ./case { Case }
import ./filing { enter, record, save }
import ./folder { Folder, Stamp }
import ./loan { Loan }
import ./offers
import ./offers { Need, Obstacle, Stock, Swap, Verdict }
import ./office
import ./promises
import ./records { Signed }
import ./shortages
import ./shortages { Shortage }
import ./slots { Slot, slots_for }
import ./state { State }

// What a clerk picked. It has the dates that she was shown, in case a reading day has moved since,
// and the homes that she was told need some of those days.
pub data Choice { slot: Slot, instrument: Text, swap: Swap? = none, needed_by: List<Shortage> = [] }

// The instruments to consider for a slot. Once a loan is under way, that's only its own.
pub fn candidates(db: State, folder: Folder, slot: Slot, today: Date) -> List<Text> {
  if folder.loan is some(loan) and (loan.progress is :out(_) or slot.needed.first < today) {
    return [loan.instrument]
  }

  db.instruments.all().keys()
}

pub fn verdict(stock: Stock, folder: Folder, slot: Slot, tag: Str) -> Verdict {
  claim is_true_verdict(stock.db, folder, slot, tag, stock.today, result)

  if is_putting_back(folder, slot, tag) { return :free }
  stock.verdict(tag, need_of(folder, slot))
}

// Going back to an earlier period only gives up days, so it's allowed even if the meter is out of
// service.
fn is_putting_back(folder: Folder, slot: Slot, tag: Str) -> Bool {
  loan = folder.loan else return false
  loan.progress is :out(_)
    and tag == loan.instrument
    and slot.period < loan.period
    and loan.span.has(slot.needed.first)
    and loan.span.has(slot.needed.last)
}

fn need_of(folder: Folder, slot: Slot) -> Need {
  Need { case_id: folder.id, supply: folder.account.supply, span: slot.needed }
}

// The homes that a clerk has to be told of before she makes this choice.
pub fn needed_by(db: State, folder: Folder, choice: Choice, today: Date) -> List<Shortage> {
  shortages.caused_by(db, choice.instrument, need_of(folder, choice.slot), choice.swap, today)
}

// This makes a first booking or replaces one. A mutation is one transaction, so the stock can't
// change between the check and the booking, and a refusal saves nothing.
export mutation book(
  user: User,
  edit db: State,
  now: Now,
  zone: ServerZone,
  seen: Seen<Stamp>,
  choice: Choice,
) {
  // The loan is the one that was chosen, and is there for two of its round's readings in a row.
  claim if succeeds {
    db.loans.row(seen.value.id) is some(loan)
      and loan.instrument == choice.instrument
      and loan.span == choice.slot.needed
      and db.case_at(seen.value.id) is some(case)
      and db.rounds.row(case.round) is some(round)
      and round.period(loan.period) == choice.slot.readings
      and loan.is_there_for(choice.slot.readings)
  }

  // No other case or loan changes, except for a swapped one's instrument and its readings of that.
  claim every id: Text {
    if succeeds and id != seen.value.id {
      if choice.swap is some(swap) and swap.case_id == id {
        (old db.loans).row(id) is some(was)
          and db.loans.row(id) == Loan { ..was, instrument: swap.to, misreading: none }
          and (old db).case_at(id) is some(theirs)
          and db.case_at(id) == Case { ..theirs, readings: [] }
      } else {
        db.loans.row(id) == (old db.loans).row(id) and db.case_at(id) == (old db).case_at(id)
      }
    }
  }

  claim if promises.never_double_booked(old db) { promises.never_double_booked(db) }
  claim if fails { identical(db, old db) }

  folder = access.folder_to_decide(db, user, seen.value.id)
  signed = office.sign(db, user, now, zone)
  folder.check_is_as(seen)
  check_is_listed(db, folder, choice, signed.day)
  check_is_available(Stock(db, signed.day), folder, choice)
  if choice.swap is some(swap) {
    theirs = access.folder_to_decide(db, user, swap.case_id)
    make_swap(edit db, theirs, swap.to, signed)
  }

  make_booking(edit db, folder, choice, signed)
}

fn check_is_listed(db: State, folder: Folder, choice: Choice, today: Date) {
  claim succeeds == is_listed(db, folder, choice, today)
  claim if succeeds and folder.loan is some(loan) and loan.progress is :out(_) {
    choice.instrument == loan.instrument
  }

  if not slots_for(folder.round, folder.loan, today).has(choice.slot) {
    refuse("Those dates have moved or passed")
  }

  if not candidates(db, folder, choice.slot, today).has(choice.instrument) {
    refuse("That instrument can't be sent for these dates")
  }
}

fn check_is_available(stock: Stock, folder: Folder, choice: Choice) {
  claim succeeds == is_available(stock, folder, choice)
  claim if succeeds { has_room(stock.db, folder, choice, stock.today) }

  Choice { slot, instrument: tag, swap, .. } = choice
  match verdict(stock, folder, slot, tag) {
    :blocked(obstacle) => refuse("{tag} {explain(obstacle)}")
    :swap(_) if swap is none => refuse("{tag} has just been promised to another home")
    :swap(needed) => if swap != needed { refuse("That swap is no longer possible") }
    :free => if swap is not none { refuse("That swap is no longer needed") }
  }

  homes = needed_by(stock.db, folder, choice, stock.today)
  if homes.first_where(it => not choice.needed_by.has(it)) is some(home) {
    refuse("{home.holder} now needs {home.instrument} for {home.needed.label()}")
  }
}

fn refuse(reason: Str) { fail calls.invalid("{reason}, so nothing was changed.") }

fn explain(obstacle: Obstacle) -> Text {
  match obstacle {
    :unsuited => "doesn't suit this home's supply"
    :out_of_service => "is out of service"
    :calibration_ends(day) => "is only calibrated until {days.short(day)}"
    :overdue => "is overdue from another home"
    :promised(span) => "is promised to another home for {span.label()}"
  }
}

fn make_swap(edit db: State, folder: Folder, to: Str, signed: Signed) {
  Folder { id, case, .. } = folder
  loan = folder.loan else panic("the swap has just been checked")

  // A delivery that was undone may have left readings of the meter that's being given up, and the
  // shop's word on it.
  db.loans.put(id, Loan { ..loan, instrument: to, misreading: none })
  save(edit db, id, Case { ..case, readings: [] })
  record(
    edit db,
    id,
    signed,
    "Changed the check meter from {loan.instrument} to {to}, for the same dates.",
  )
}

pub fn make_booking(edit db: State, folder: Folder, choice: Choice, signed: Signed) {
  Folder { id, case, .. } = folder
  var loan = Loan {
    account: case.account,
    instrument: choice.instrument,
    period: choice.slot.period,
    span: choice.slot.needed,
  }

  terms = "{loan.instrument} for {loan.span.label()}"
  if folder.loan?.progress is some(:out(since)) {
    loan.progress = :out(since)
    loan.misreading = folder.loan?.misreading
    record(
      edit db,
      id,
      signed,
      "{loan.instrument} is now due back on {days.short(loan.span.last)}.",
    )
  } else if case.stage is :held(_) {
    // Any readings were of a meter that has gone back, and can't be compared with the next one's.
    save(edit db, id, Case { ..case, readings: [] })
    record(edit db, id, signed, "Changed the booking to {terms}.")
  } else {
    save(edit db, id, Case { ..case, stage: :held(signed.day) })
    enter(edit db, folder, signed, :hold, case.request.amount)
    record(edit db, id, signed, "Booked {terms}, and put {dollars(case.request.amount)} on hold.")
  }

  if folder.loan is some(returned) and returned.progress is :back(stay) {
    db.earlier_stays.put((returned.instrument, stay.first, stay.last), id)
  }

  db.loans.put(id, loan)
}

// The case goes back to waiting for a meter.
export mutation cancel(user: User, edit db: State, now: Now, zone: ServerZone, seen: Seen<Stamp>) {
  folder = access.folder_to_decide(db, user, seen.value.id)
  folder.check_is_as(seen)
  if folder.loan?.progress is not some(:booked) {
    refuse("Only a booking that hasn't been delivered can be canceled")
  }

  (signed, held) = (office.sign(db, user, now, zone), folder.case.on_hold())
  db.loans.remove(folder.id)
  save(edit db, folder.id, Case { ..folder.case, stage: :requested, readings: [] })
  enter(edit db, folder, signed, :release, held)
  record(
    edit db,
    folder.id,
    signed,
    "Canceled the booking, and released the hold on {dollars(held)}.",
  )
}

// ## What an offer is proved to mean

// These are the choices that pass both of `book`'s checks.
pub spec fn is_offered(stock: Stock, folder: Folder, choice: Choice) -> Bool {
  is_listed(stock.db, folder, choice, stock.today) and is_available(stock, folder, choice)
}

spec fn is_listed(db: State, folder: Folder, choice: Choice, today: Date) -> Bool {
  slots_for(folder.round, folder.loan, today).has(choice.slot)
    and candidates(db, folder, choice.slot, today).has(choice.instrument)
}

spec fn is_available(stock: Stock, folder: Folder, choice: Choice) -> Bool {
  verdict(stock, folder, choice.slot, choice.instrument)
      == if choice.swap is some(swap) { Verdict.swap(swap) } else { Verdict.free }
    and every home in needed_by(stock.db, folder, choice, stock.today) {
      choice.needed_by.has(home)
    }
}

// This goes by the saved rows, and knows nothing of a Stock.
pub spec fn is_true_verdict(
  db: State,
  folder: Folder,
  slot: Slot,
  tag: Str,
  today: Date,
  found: Verdict,
) -> Bool {
  need = Need { case_id: folder.id, supply: folder.account.supply, span: slot.needed }
  is_free =
    offers.can_serve(db, tag, need, today, leaving: none) or is_putting_back(folder, slot, tag)
  match found {
    :free => is_free
    :swap(swap) => not is_free and offers.can_swap(db, tag, need, today, swap.case_id, swap.to)
    :blocked(_) => not is_free and offers.has_no_swap(db, tag, need, today)
  }
}

spec fn has_room(db: State, folder: Folder, choice: Choice, today: Date) -> Bool {
  need = Need { case_id: folder.id, supply: folder.account.supply, span: choice.slot.needed }
  if choice.swap is some(swap) {
    swap.case_id != folder.id
      and offers.can_swap(db, choice.instrument, need, today, swap.case_id, swap.to)
  } else {
    offers.can_serve(db, choice.instrument, need, today, leaving: none)
      or is_putting_back(folder, choice.slot, choice.instrument)
  }
}
