// The calls and values that the tests share. A helper whose name ends in "ing" makes a call, for a
// client to send. fixtures.tests has the offices, and screens.tests reads the screens.
import calls { ExportCall, Seen }
import email { Email }
import server/scenarios { TestClient, wait }
import ../share/days { Span, on, span }
import ../share/figures { Money, Reading }
import ./batches
import ./bookings { Choice }
import ./case { Request }
import ./cases { CaseFile }
import ./catalog { Listing }
import ./closing { Decision }
import ./folder { Stamp }
import ./households { Details }
import ./loan { Loan, Progress }
import ./planner
import ./readings
import ./records { Calibration, Instrument, Supply }
import ./requests
import ./rounds { ReadingDay }
import ./trips
import ./workshop { NewInstrument }

// Returns what the person is told when their call is refused.
pub fn refusal<T: Owned>(client: TestClient, call: ExportCall<T>) -> Text {
  _ = client.send(call) catch error { return copy error.message }
  "It wasn't refused."
}

pub fn wait_until(day: Str) { wait(on(day).start_of_day() + 9h - Clock.now()) }

// ## Accounts and rounds

// A single-phase home on the first round.
pub fn home_of(name: Str) -> Details {
  Details { holder: name, address: "1 {name} Street", email: Email.read("{name}@example.com") }
}

pub fn held_by(login: Str, holder: Str) -> Details { Details { ..home_of(login), holder } }

// Moves one of the first round's readings.
pub fn moving(index: Int, from: Str, to: Str) -> ExportCall<()> {
  Server.rounds.move_reading(Seen.of(ReadingDay { round: 1, index, day: on(from) }), on(to))
}

// ## Cases

pub fn request_for(period: Int, amount: Money = 120.5) -> Request {
  Request { amount, complaint: "The bill has doubled.", period }
}

pub fn file(reader: TestClient, id: Str) -> CaseFile { reader.send(Server.cases.one(id)) }

pub fn stamp(reader: TestClient, id: Str) -> Seen<Stamp> { Seen.of(file(reader, id).stamp) }

// Books the slot that needs just these days, which has to be on the booking screen.
pub fn lending(clerk: TestClient, id: Str, instrument: Str, needed: Span) -> ExportCall<()> {
  sheets = clerk.send(Server.planner.plan(id)).sheets
  sheet = sheets.first_where(it => it.slot.needed == needed) else panic("it isn't offered")
  Server.bookings.book(stamp(clerk, id), Choice { slot: sheet.slot, instrument })
}

pub fn entering(id: Str, day: Str, billing: Int, check: Int) -> ExportCall<()> {
  Server.readings.add(id, Reading { day: on(day), billing, check })
}

pub fn crediting(clerk: TestClient, id: Str) -> ExportCall<()> {
  Server.closing.settle(stamp(clerk, id), Decision {
    billing_opening: 4000,
    billing_closing: 4500,
    check_opening: 10,
    check_closing: 410,
    credit: 50,
    note: "It runs fast.",
  })
}

pub fn withdrawing(reader: TestClient, id: Str) -> ExportCall<()> {
  Server.requests.drop(stamp(reader, id), "I misread the bill.")
}

// Makes a batch, and confirms it with nothing rejected.
pub fn post_all(clerk: TestClient) {
  clerk.send(Server.batches.confirm(clerk.send(Server.batches.make()), []))
}

// ## The meter shop

pub fn adding_meter(
  tag: Str,
  due: Str = "12-01",
  supply: Supply = :single_phase,
) -> ExportCall<()> {
  Server.workshop.add(NewInstrument {
    tag,
    model: "Test meter",
    supply,
    done: on("01-04"),
    due: on(due),
  })
}

pub fn listing(staff: TestClient, tag: Str) -> Listing {
  chart = staff.send(Server.catalog.chart(0))
  chart.diaries.first_where(it => it.listing.tag == tag)?.listing else panic("it isn't listed")
}

pub fn calibrating(shop: TestClient, tag: Str, done: Str, due: Str) -> ExportCall<()> {
  Server.workshop.calibrate(Seen.of(listing(shop, tag)), on(done), on(due))
}

// The same, with a yes for each home that the shop is asked about.
pub fn correcting(shop: TestClient, tag: Str, done: Str, due: Str) -> ExportCall<()> {
  homes = shop.send(Server.workshop.replacements(tag, on(done), on(due)))
  Server.workshop.calibrate(Seen.of(listing(shop, tag)), on(done), on(due), homes)
}

pub fn job(shop: TestClient, id: Str) -> Seen<trips.Job> {
  jobs = shop.send(Server.trips.list())
  Seen.of(jobs.all.first_where(it => it.case_id == id) else panic("it isn't listed"))
}

pub fn delivering(shop: TestClient, id: Str, day: Str) -> ExportCall<()> {
  Server.trips.deliver(job(shop, id), on(day))
}

pub fn receiving(shop: TestClient, id: Str, day: Str) -> ExportCall<()> {
  Server.trips.receive(job(shop, id), on(day))
}

pub fn putting_off(shop: TestClient, id: Str, day: Str) -> ExportCall<()> {
  Server.trips.put_off(job(shop, id), on(day))
}

// ## Rows, for the tests that have no server

pub fn meter(due: Str = "09-01") -> Instrument {
  calibration = Calibration { done: on("01-01"), due: on(due) }
  Instrument { model: "Test meter", supply: :single_phase, calibration }
}

pub fn loan_of(instrument: Str, first: Str, last: Str, progress: Progress = :booked) -> Loan {
  Loan { account: "100001", instrument, period: 0, span: span(first, last), progress }
}
