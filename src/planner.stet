// The catalog as it looks to one case: what each instrument could do for each of its slots.
import time { Date }
import server/backend { Now, ServerZone, User }
import ../share/days
import ../share/frame { Frame }
import ./access
import ./bookings
import ./bookings { Choice }
import ./cases { CaseFile }
import ./catalog { Diary }
import ./folder { Folder }
import ./offers { Stock, Verdict }
import ./office
import ./shortages { Shortage }
import ./slots { Slot, slots_for }
import ./state { State }

// `is_current` means that the case already has just this booking, or has it and a later collection.
pub data Offer { diary: Diary, verdict: Verdict, is_current: Bool, needed_by: List<Shortage> }
pub data Sheet { slot: Slot, frame: Frame, offers: List<Offer> }
pub data Plan { file: CaseFile, sheets: List<Sheet> }

export query plan(user: User, db: State, now: Now, zone: ServerZone, id: Text) -> Plan {
  // What's said of each instrument is true of the saved rows, as they are today.
  claim if succeeds {
    every sheet in result.sheets {
      has_true_verdicts(db, access.folder(db, user, id), office.today(now, zone), sheet)
    }
  }

  access.permit(user, :billing)
  (folder, today) = (access.folder(db, user, id), office.today(now, zone))
  folder.check_is_open()
  stock = Stock(db, today)
  sheets = slots_for(folder.round, folder.loan, today).map(slot => sheet_for(stock, folder, slot))
  Plan { file: CaseFile(db, folder, today), sheets }
}

fn sheet_for(stock: Stock, folder: Folder, slot: Slot) -> Sheet {
  claim if succeeds { has_true_verdicts(stock.db, folder, stock.today, result) }

  db = stock.db
  today = stock.today
  frame = Frame.around(days.plus(slot.needed.first, -10), days.plus(slot.needed.last, 10), today)
  var offers = List<Offer>()
  for tag in bookings.candidates(db, folder, slot, today) {
    verdict = bookings.verdict(stock, folder, slot, tag)
    if verdict is :blocked(:unsuited) { continue }
    is_current = folder.loan is some(loan)
      and loan.is_active()
      and loan.misreading is none
      and loan.instrument == tag
      and loan.period == slot.period
      and (loan.span == slot.needed or (loan.is_put_off and loan.covers(slot.readings)))
    needed_by = match verdict {
      :free => bookings.needed_by(db, folder, Choice { slot, instrument: tag }, today)
      :swap(swap) => bookings.needed_by(db, folder, Choice { slot, instrument: tag, swap }, today)
      :blocked(_) => []
    }

    offers.push(Offer { diary: Diary(db, tag, frame), verdict, is_current, needed_by })
  }

  Sheet { slot, frame, offers }
}

spec fn has_true_verdicts(db: State, folder: Folder, today: Date, sheet: Sheet) -> Bool {
  every offer in sheet.offers {
    bookings.is_true_verdict(db, folder, sheet.slot, offer.diary.listing.tag, today, offer.verdict)
  }
}
