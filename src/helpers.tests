// The calls and values that the tests share. A helper whose name ends in "ing" makes a call, for a
// client to send. fixtures.tests has the offices, and screens.tests reads the screens.
import calls { ExportCall, Seen }
import email { Email }
import server/scenarios { TestClient, wait }
import ../share/days { Span, on, span }
import ../share/figures { Kwh, Money, Reading }
import ./batches
import ./bookings { Choice }
import ./case { Request }
import ./cases { CaseFile }
import ./catalog { Listing }
import ./closing { Decision }
import ./folder { Stamp }
import ./households { Details }
import ./loan { Loan, Progress }
import ./planner
import ./readings
import ./records { Calibration, Instrument, Supply }
import ./requests
import ./rounds { ReadingDay }
import ./trips
import ./workshop { NewInstrument }

// Returns what the person is told when their call is refused.
pub fn refusal<T: Owned>(client: TestClient, call: ExportCall<T>) -> Text {
  _ = client.send(call) catch error { return copy error.message }
  "It wasn't refused."
}

pub fn wait_until(day: Str) { wait(on(day).start_of_day() + 9h - Clock.now()) }

// ## Accounts and rounds

// A single-phase home on the first round.
pub fn home_of(name: Str) -> Details {
  Details { holder: name, address: "1 {name} Street", email: Email.read("{name}@example.com") }
}

pub fn held_by(login: Str, holder: Str) -> Details { Details { ..home_of(login), holder } }

// Moves one of the first round's readings.
pub fn moving(index: Int, from: Str, to: Str) -> ExportCall<()> {
  Server.rounds.move_reading(Seen.of(ReadingDay { round: 1, index, day: on(from) }), on(to))
}

// ## Cases

pub fn request_for(period: Int, amount: Money = 120.5) -> Request {
  Request { amount, complaint: "The bill has doubled.", period }
}

pub fn file(reader: TestClient, id: Str) -> CaseFile { reader.send(Server.cases.one(id)) }

pub fn stamp(reader: TestClient, id: Str) -> Seen<Stamp> { Seen.of(file(reader, id).stamp) }

// Books the slot that needs just these days, which has to be on the booking screen.
pub fn lending(clerk: TestClient, id: Str, instrument: Str, needed: Span) -> ExportCall<()> {
  sheets = clerk.send(Server.planner.plan(id)).sheets
  sheet = sheets.first_where(it => it.slot.needed == needed) else panic("it isn't offered")
  Server.bookings.book(stamp(clerk, id), Choice { slot: sheet.slot, instrument })
}

pub fn entering(id: Str, day: Str, billing: Int, check: Int) -> ExportCall<()> {
  Server.readings.add(id, Reading { day: on(day), billing, check })
}

// Each pair is a meter's opening and closing readings.
pub fn decision_to_credit(
  credit: Money,
  billing: (Kwh, Kwh) = (4000, 4500),
  check: (Kwh, Kwh) = (10, 410),
  note: Str = "It runs fast.",
) -> Decision {
  Decision {
    billing_opening: billing.0,
    billing_closing: billing.1,
    check_opening: check.0,
    check_closing: check.1,
    credit,
    note,
  }
}

pub fn settling(clerk: TestClient, id: Str, decision: Decision) -> ExportCall<()> {
  Server.closing.settle(stamp(clerk, id), decision)
}

// Closes a case with a credit of $50.
pub fn crediting(clerk: TestClient, id: Str) -> ExportCall<()> {
  settling(clerk, id, decision_to_credit(50))
}

pub fn withdrawing(reader: TestClient, id: Str) -> ExportCall<()> {
  Server.requests.drop(stamp(reader, id), "I misread the bill.")
}

// Makes a batch, and confirms it with nothing rejected.
pub fn post_all(clerk: TestClient) {
  clerk.send(Server.batches.confirm(clerk.send(Server.batches.make()), []))
}

// ## The meter shop

pub fn adding_meter(
  tag: Str,
  due: Str = "12-01",
  supply: Supply = :single_phase,
) -> ExportCall<()> {
  Server.workshop.add(NewInstrument {
    tag,
    model: "Test meter",
    supply,
    done: on("01-04"),
    due: on(due),
  })
}

pub fn listing(staff: TestClient, tag: Str) -> Listing {
  chart = staff.send(Server.catalog.chart(0))
  chart.diaries.first_where(it => it.listing.tag == tag)?.listing else panic("it isn't listed")
}

pub fn calibrating(shop: TestClient, tag: Str, done: Str, due: Str) -> ExportCall<()> {
  Server.workshop.calibrate(Seen.of(listing(shop, tag)), on(done), on(due))
}

// The same, with a yes for each home that the shop is asked about.
pub fn replacing_certificate(shop: TestClient, tag: Str, done: Str, due: Str) -> ExportCall<()> {
  homes = shop.send(Server.workshop.replacements(tag, on(done), on(due)))
  Server.workshop.calibrate(Seen.of(listing(shop, tag)), on(done), on(due), homes)
}

pub fn taking_out_of_service(shop: TestClient, tag: Str, fault: Str) -> ExportCall<()> {
  Server.workshop.withdraw(Seen.of(listing(shop, tag)), fault)
}

pub fn returning_to_service(shop: TestClient, tag: Str, was_correct: Bool) -> ExportCall<()> {
  Server.workshop.restore(Seen.of(listing(shop, tag)), was_correct)
}

pub fn job(shop: TestClient, id: Str) -> Seen<trips.Job> {
  jobs = shop.send(Server.trips.list())
  Seen.of(jobs.all.first_where(it => it.case_id == id) else panic("it isn't listed"))
}

pub fn delivering(shop: TestClient, id: Str, day: Str) -> ExportCall<()> {
  Server.trips.deliver(job(shop, id), on(day))
}

pub fn receiving(shop: TestClient, id: Str, day: Str) -> ExportCall<()> {
  Server.trips.receive(job(shop, id), on(day))
}

pub fn putting_off(shop: TestClient, id: Str, day: Str) -> ExportCall<()> {
  Server.trips.put_off(job(shop, id), on(day))
}

// ## Rows, for the tests that have no server

pub fn meter(due: Str = "09-01") -> Instrument {
  calibration = Calibration { done: on("01-01"), due: on(due) }
  Instrument { model: "Test meter", supply: :single_phase, calibration }
}

pub fn loan_of(instrument: Str, first: Str, last: Str, progress: Progress = :booked) -> Loan {
  Loan { account: "100001", instrument, period: 0, span: span(first, last), progress }
}
