// The instruments, as the clerks and the meter shop see them.
import calls
import server/backend { Now, ServerZone, User }
import ../share/days
import ../share/frame { Frame }
import ./access
import ./cases { Booking }
import ./office
import ./promises
import ./records { Calibration, Instrument, Supply }
import ./state { State }

pub data Listing {
  key tag: Text,
  model: Text,
  supply: Supply,
  calibration: Calibration,
  fault: Text?,
}

pub fn Listing.new(tag: Str, instrument: Instrument) -> Listing {
  Instrument { model, supply, calibration, fault, .. } = instrument
  Listing { tag, model, supply, calibration, fault }
}

// One bar on an instrument's timeline. A case that was lent the same instrument again has several.
pub data DiaryLoan { case_id: Text, holder: Text, booking: Booking }

fn DiaryLoan.new(db: State, case_id: Str, booking: Booking) -> DiaryLoan {
  number = db.cases.get(case_id)?.owner else panic("a case is never removed")
  account = db.accounts.get(number) else panic("an account is never removed")
  DiaryLoan { case_id, holder: db.closed_names.get(case_id) else account.holder, booking }
}

// An instrument, with those of its loans that touch a timeline's days. The replies call those
// `entries`, but they have nothing to do with billing's.
pub data Diary { listing: Listing, entries: List<DiaryLoan> }

pub fn Diary.new(db: State, tag: Str, frame: Frame) -> Diary {
  instrument = db.instruments.get(tag) else fail calls.not_found()
  var loans = List<DiaryLoan>()
  for (case_id, stay) in db.stays_of(tag) {
    if not stay.overlaps(frame.span) { continue }
    loans.push(DiaryLoan(db, case_id, Booking {
      instrument: tag,
      span: stay,
      progress: :back(stay),
    }))
  }

  for (case_id, loan) in promises.of(db, tag) { loans.push(DiaryLoan(db, case_id, Booking(loan))) }

  Diary { listing: Listing(tag, instrument), entries: loans.sorted_by(it => it.booking.span.first) }
}

pub data Chart { frame: Frame, diaries: List<Diary> }

// How many weeks a chart has been moved from the present.
pub type Shift = Int where -1_000 <= it <= 1_000

export query chart(user: User, db: State, now: Now, zone: ServerZone, weeks: Shift) -> Chart {
  access.permit_catalog(user)
  today = office.today(now, zone)
  frame = Frame.of_weeks(days.plus(today, (weeks - 4) * 7), 18, today)
  Chart { frame, diaries: db.instruments.all().keys().map(tag => Diary(db, tag, frame)) }
}

export query chart_of(user: User, db: State, now: Now, zone: ServerZone, tag: Text) -> Chart {
  access.permit_catalog(user)
  today = office.today(now, zone)
  frame = Frame.of_weeks(days.plus(today, -28), 26, today)
  Chart { frame, diaries: [Diary(db, tag, frame)] }
}
