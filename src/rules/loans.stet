// Who may change a loan, and what a loan has to remember.
part of state

fn clerks_book_and_the_shop_records_trips(before: State, after: State, role: Role, edit tx: Tx) {
  is_met = after.loans.all_changes(
    before.loans,
    (id, old_loan, new_loan) => may_change_loan(LoanRights(role), after, id, old_loan, new_loan),
  )
  kept = tx.keeps_rule("only a clerk books, and only the shop records a trip", is_met)
  proved require kept
}

fn only_the_shop_puts_off_collections(before: State, after: State, role: Role, edit tx: Tx) {
  is_met = after.loans.all_changes(before.loans, (_, old_loan, new_loan) => {
    next = new_loan else return true
    not next.is_put_off
      or (old_loan is some(was) and was.is_put_off and was.span == next.span)
      or (role.has(:workshop) and is_putting_off(old_loan, new_loan))
  })

  kept = tx.keeps_rule("only the shop puts off a collection, and only to a later day", is_met)
  proved require kept
}

fn earlier_stays_are_remembered(before: State, after: State, edit tx: Tx) {
  each_is_saved = after.loans.all_changes(before.loans, (_, old_loan, new_loan) => {
    was = old_loan else return true
    :back(stay) = was.progress else return true
    new_loan?.progress is not some(:booked)
      or after.earlier_stays.has((was.instrument, stay.first, stay.last))
  })

  none_is_removed =
    after.earlier_stays.all_changes(before.earlier_stays, (_, _, id) => id is not none)
  kept = tx.keeps_rule(
    "lending again doesn't forget where a meter was",
    each_is_saved and none_is_removed,
  )
  proved require kept
}

fn misreadings_stand(before: State, after: State, role: Role, edit tx: Tx) {
  is_met = after.loans.all_changes(before.loans, (_, old_loan, new_loan) => {
    next = new_loan else return true
    old_loan?.misreading is none
      or next.misreading is not none
      or (next.progress is :booked
        and old_loan?.progress is not some(:out(_))
        and role.has(:billing))
  })

  kept = tx.keeps_rule("a meter's misreading stands until a clerk lends again", is_met)
  proved require kept
}

// ## Proved, with no check here

// `State.invariants` checks these two.
fn promises_can_be_kept(before: State, after: State, tx: Tx) {
  if not tx.skips_proof {
    proved require if promises.never_double_booked(before) { promises.never_double_booked(after) }
    proved require if promises.never_past_calibration(before) {
      promises.never_past_calibration(after)
    }
  }
}

fn readings_go_with_their_meter(before: State, after: State, tx: Tx) {
  if not tx.skips_proof {
    proved require if before.has_valid_cases() { leaves_no_stale_readings(before, after) }
  }
}

// An open case that gives up an instrument keeps no readings to compare with the next one's.
spec fn leaves_no_stale_readings(before: State, after: State) -> Bool {
  every id: Text {
    if before.loans.row(id) is some(was)
        and after.loans.row(id)?.instrument != was.instrument
        and after.is_open(id) {
      after.case_at(id) is some(case) and case.readings.is_empty()
    }
  }
}

// Its trips, calibrations and faults agree, in whichever order they're entered.
fn the_shops_records_agree(before: State, after: State, tx: Tx) {
  if not tx.skips_proof {
    proved require if before.has_valid_cases() and certificates.lapses_are_noted(before) {
      certificates.lapses_are_noted(after)
    }

    proved require if before.has_valid_cases() and doubts.misreadings_are_noted(before) {
      doubts.misreadings_are_noted(after)
    }

    proved require if certificates.never_calibrated_at_a_home(before) {
      certificates.never_calibrated_at_a_home(after)
    }
  }
}

// ## What someone may do to a loan

data LoanRights { books: Bool, records_trips: Bool, puts_off: Bool }

fn LoanRights.new(role: Role) -> LoanRights {
  LoanRights {
    books: role.has(:billing),
    records_trips: role.has(:workshop),
    puts_off: role.has(:workshop),
  }
}

// Putting off changes a booking, so an admin leaves their own to the shop.
fn LoanRights.on_own_account(role: Role) -> LoanRights {
  LoanRights { books: false, records_trips: role.has(:workshop), puts_off: role is :shop }
}

fn may_change_loan(
  rights: LoanRights,
  after: State,
  id: Str,
  old_loan: Loan?,
  new_loan: Loan?,
) -> Bool {
  (rights.books and is_booking(old_loan, new_loan))
    or (rights.records_trips and is_shops_record(old_loan, new_loan))
    or (rights.puts_off and is_putting_off(old_loan, new_loan))
    // Someone who does both jobs can book and deliver in one change, as the sample does.
    or (rights.books and rights.records_trips and old_loan is none)
    or is_withdrawal(inside(after.cases.get(id)), old_loan, new_loan)
}

// This makes, changes or cancels a booking. A meter that's out has to stay with its loan.
fn is_booking(old_loan: Loan?, new_loan: Loan?) -> Bool {
  if old_loan is some(was)
      and new_loan is some(next)
      and was.instrument == next.instrument
      and was.progress == next.progress {
    return true
  }

  old_loan?.progress is not some(:out(_)) and (new_loan?.progress else :booked) is :booked
}

// This only says where the meter is, or what the shop has found of it.
fn is_shops_record(old_loan: Loan?, new_loan: Loan?) -> Bool {
  (was, next) = (old_loan else return false, new_loan else return false)
  next == (Loan {
    ..was,
    progress: next.progress,
    lapsed_after: next.lapsed_after,
    misreading: next.misreading,
  })
}

// A meter that's at the home is due back later, and nothing else about its loan changes.
fn is_putting_off(old_loan: Loan?, new_loan: Loan?) -> Bool {
  (was, next) = (old_loan else return false, new_loan else return false)
  was.progress is :out(_)
    and was.span.first == next.span.first
    and was.span.last < next.span.last
    and next == (Loan { ..was, span: next.span, is_put_off: true })
}

// A booking that hasn't been delivered ends with its case. The rules for cases say who may do that.
fn is_withdrawal(case: Case?, old_loan: Loan?, new_loan: Loan?) -> Bool {
  case?.stage is some(:dropped(_)) and old_loan?.progress is some(:booked) and new_loan is none
}
