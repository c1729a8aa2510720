// A case as its customer and the clerks see it.
import fields
import time { Date }
import server/backend { Now, ServerZone, User }
import ../share/days { Span }
import ../share/figures { Money, Reading }
import ./access
import ./case { Event, Heading, Request, Stage }
import ./entry { Kind }
import ./folder { Folder, Stamp, Status }
import ./households { Household }
import ./loan { Loan, Progress }
import ./office
import ./records { Account }
import ./state { State }

pub data Booking { instrument: Text, span: Span, progress: Progress, is_put_off: Bool = false }

pub fn Booking.new(loan: Loan) -> Booking {
  Loan { instrument, span, progress, is_put_off, .. } = loan
  Booking { instrument, span, progress, is_put_off }
}

// `period` runs between the two official readings that the case is about.
pub data CaseFile {
  stamp: Stamp,
  today: Date,
  household: Household,
  request: Request,
  stage: Stage,
  status: Status,
  is_covered: Bool,
  is_in_doubt: Bool,
  needs_later_readings: Bool,
  on_hold: Money,
  period: Span,
  booking: Booking?,
  readings: List<Reading>,
}

pub fn CaseFile.new(db: State, folder: Folder, today: Date) -> CaseFile {
  // A closed case keeps its own heading and round, whatever has become of the account.
  Heading { holder, address } = folder.heading()
  account = Account { ..folder.account, holder, address, round: folder.case.round }
  CaseFile {
    stamp: folder.stamp(),
    today,
    household: Household(db, folder.case.account, account),
    request: folder.case.request,
    stage: folder.case.stage,
    status: folder.status(),
    is_covered: folder.is_covered(today),
    is_in_doubt: folder.is_in_doubt(db),
    needs_later_readings: folder.needs_later_readings(today),
    on_hold: folder.case.on_hold(),
    period: folder.period(),
    booking: folder.loan.map(it => Booking(it)),
    readings: folder.case.readings,
  }
}

// A case as a list shows it.
pub data Summary {
  key id: Text,
  holder: Text,
  status: Status,
  is_covered: Bool,
  is_in_doubt: Bool,
  needs_later_readings: Bool,
  period: Span,
  instrument: Text,
  amount: Money,
  on_hold: Money,
  credit: Money,
}

pub Summary is fields.Fields

pub fn Summary.new(db: State, folder: Folder, today: Date) -> Summary {
  Summary {
    id: folder.id,
    holder: folder.heading().holder,
    status: folder.status(),
    is_covered: folder.is_covered(today),
    is_in_doubt: folder.is_in_doubt(db),
    needs_later_readings: folder.needs_later_readings(today),
    period: folder.period(),
    instrument: folder.loan?.instrument else "",
    amount: folder.case.request.amount,
    on_hold: folder.case.on_hold(),
    credit: if folder.case.stage is :settled(settlement) { settlement.credit } else { 0 },
  }
}

export query list(user: User, db: State, now: Now, zone: ServerZone) -> List<Summary> {
  today = office.today(now, zone)
  access.all_folders(db, user).map(folder => Summary(db, folder, today))
}

export query one(user: User, db: State, now: Now, zone: ServerZone, id: Text) -> CaseFile {
  CaseFile(db, access.folder(db, user, id), office.today(now, zone))
}

export query history(user: User, db: State, id: Text) -> List<Event> {
  access.history(db, user, id)
}

// All that a customer learns of an entry. `posted` is the day that its batch was confirmed.
pub data BillItem { day: Date, kind: Kind, amount: Money, posted: Date? }

export query entries(user: User, db: State, id: Text) -> List<BillItem> {
  access.entries_of(db, user, id).map(entry => {
    line = access.line(db, user, entry)
    posted = if entry.posting is :posted(batch) { db.confirmed_on(batch) } else { none }

    BillItem { day: line.day, kind: line.kind, amount: line.amount, posted }
  })
}
