// The clerk closes a case on both meters' usage, and says what becomes of the amount on hold.
import calls { Seen }
import server/backend { Now, ServerZone, User }
import ../share/figures { Kwh, Money, Reading, dollars }
import ./access
import ./case { Case, Remark, Settlement }
import ./doubts
import ./filing { enter, record, save }
import ./folder { Folder, Stamp }
import ./office
import ./records { Signed }
import ./state { State }

// What each meter showed on the two official days, and what the clerk has decided.
pub data Decision {
  billing_opening: Kwh,
  billing_closing: Kwh,
  check_opening: Kwh,
  check_closing: Kwh,
  credit: Money,
  note: Remark,
}

export mutation settle(
  user: User,
  edit db: State,
  now: Now,
  zone: ServerZone,
  seen: Seen<Stamp>,
  decision: Decision,
) {
  // A credit comes out of a hold, on the word of a meter that was there for the round's readings.
  claim if succeeds and (old db).has_valid_cases() {
    (old db).case_at(seen.value.id) is some(was)
      and was.stage is :held(_)
      and db.case_at(seen.value.id)?.stage is some(:settled(found))
      and found.credit == decision.credit
      and found.credit <= was.request.amount
      and db.loans.row(seen.value.id) is some(loan)
      and db.rounds.row(was.round)?.period(loan.period) is some(readings)
      and (found.opening.day, found.closing.day) == (readings.first, readings.last)
      and loan.is_there_for(readings)
  }

  // The shop has cast no doubt on that meter.
  claim if succeeds {
    db.loans.row(seen.value.id) is some(loan)
      and loan.misreading is none
      and db.instruments.row(loan.instrument)?.fault is none
  }

  folder = access.folder_to_decide(db, user, seen.value.id)
  folder.check_is_as(seen)
  close(edit db, folder, decision, office.sign(db, user, now, zone))
}

pub fn close(edit db: State, folder: Folder, decision: Decision, signed: Signed) {
  check_can_settle(folder)
  check_is_not_in_doubt(db, folder)
  settlement = settlement_for(folder, decision)
  save(edit db, folder.id, Case {
    ..folder.case,
    stage: :settled(settlement),
    kept_heading: folder.heading(),
  })

  enter(edit db, folder, signed, :release, folder.case.on_hold())
  if settlement.credit > 0 { enter(edit db, folder, signed, :credit, settlement.credit) }
  payable = folder.case.on_hold() - settlement.credit
  record(
    edit db,
    folder.id,
    signed,
    "Closed the case, with {dollars(settlement.credit)} credited and {dollars(payable)} to pay.",
  )
}

fn check_can_settle(folder: Folder) {
  // Nobody's bill is judged by a meter that was missing or out of calibration for part of it.
  claim succeeds
    == (folder.loan?.progress is some(:back(stay))
      and stay.first <= folder.period().first
      and folder.period().last <= stay.last
      and not (folder.loan?.lapsed_after is some(due) and due < folder.period().last))

  loan = folder.loan else fail calls.invalid("No check meter has been lent yet.")
  if loan.is_active() { fail calls.invalid("The check meter has to be back first.") }
  if not loan.covers(folder.period()) {
    fail calls.invalid(
      "The check meter wasn't in place and calibrated for both readings, so it settles nothing."
    )
  }
}

fn check_is_not_in_doubt(db: State, folder: Folder) {
  loan = folder.loan else return
  match doubts.about(db, loan).first() {
    none => {}
    some(:misreading(_)) => fail calls.invalid(
      "{loan.instrument} wasn't measuring correctly, so this loan settles nothing."
    )
    some(:out_of_service(_)) => fail calls.invalid(
      "{loan.instrument} is out of service, so the case can't be closed on its figures."
    )
  }
}

fn settlement_for(folder: Folder, decision: Decision) -> Settlement {
  claim if succeeds {
    result.credit == decision.credit and 0 <= result.credit <= folder.case.request.amount
  }

  backward = "That's less than the opening reading."
  if decision.billing_closing < decision.billing_opening {
    fail calls.invalid(backward, field: "billing_closing")
  }

  if decision.check_closing < decision.check_opening {
    fail calls.invalid(backward, field: "check_closing")
  }

  held = folder.case.on_hold()
  if decision.credit < 0 or decision.credit > held {
    fail calls.invalid("Credit from $0.00 to the {dollars(held)} that's on hold.", field: "credit")
  }

  period = folder.period()
  Settlement {
    opening: Reading {
      day: period.first,
      billing: decision.billing_opening,
      check: decision.check_opening,
    },
    closing: Reading {
      day: period.last,
      billing: decision.billing_closing,
      check: decision.check_closing,
    },
    credit: decision.credit,
    note: decision.note,
  }
}
