// The instruments, as the clerks and the meter shop see them.
import calls
import server/backend { Now, ServerZone, User }
import ../share/days
import ../share/frame { Frame }
import ./access
import ./cases { Booking }
import ./office
import ./records { Calibration, Instrument, Supply }
import ./state { State }

pub data Listing {
  key tag: Text,
  model: Text,
  supply: Supply,
  calibration: Calibration,
  fault: Text?,
}

pub fn Listing.new(tag: Str, instrument: Instrument) -> Listing {
  Instrument { model, supply, calibration, fault, .. } = instrument
  Listing { tag, model, supply, calibration, fault }
}

pub data Entry { key case_id: Text, holder: Text, booking: Booking }

// An instrument, with those of its loans that touch a timeline's days.
pub data Diary { listing: Listing, entries: List<Entry> }

pub fn Diary.new(db: State, tag: Str, frame: Frame) -> Diary {
  instrument = db.instruments.get(tag) else fail calls.not_found()
  entries = db.loans_of(tag).filter_map(((case_id, loan)) => {
    if loan.progress is :back(stay) and not stay.overlaps(frame.span) { return none }
    some(Entry { case_id, holder: db.account_of(loan).holder, booking: Booking(loan) })
  })

  Diary {
    listing: Listing(tag, instrument),
    entries: entries.sorted_by(it => it.booking.span.first),
  }
}

pub data Chart { frame: Frame, diaries: List<Diary> }

// How many weeks a chart has been moved from the present.
pub type Shift = Int where -1_000 <= it <= 1_000

export query chart(user: User, db: State, now: Now, zone: ServerZone, weeks: Shift) -> Chart {
  access.permit_catalog(user)
  today = office.today(now, zone)
  frame = Frame.of_weeks(days.plus(today, (weeks - 4) * 7), 18, today)
  Chart { frame, diaries: db.instruments.all().keys().map(tag => Diary(db, tag, frame)) }
}

export query chart_of(user: User, db: State, now: Now, zone: ServerZone, tag: Text) -> Chart {
  access.permit_catalog(user)
  today = office.today(now, zone)
  frame = Frame.of_weeks(days.plus(today, -28), 26, today)
  Chart { frame, diaries: [Diary(db, tag, frame)] }
}
