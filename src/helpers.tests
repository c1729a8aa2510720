// What the scenes share. Each starts on Monday 1 March 2027.
import calls { ExportCall, Seen }
import email { Email }
import test_tabs { BrowserTab, css }
import server/scenarios { TestClient, wait }
import ../share/days { Span, on, span }
import ../share/figures { Money }
import ./account { signed_in }
import ./bookings { Choice }
import ./case { Request }
import ./cases { CaseFile }
import ./catalog { Listing }
import ./closing { Decision }
import ./folder { Stamp }
import ./households { Details }
import ./offers { Swap }
import ./people { invited }
import ./records { Supply }
import ./rounds { ReadingDay }
import ./slots { Slot }
import ./workshop { NewInstrument }
import ./planner
import ./requests
import ./trips

// Returns what the person is told when their call is refused.
pub fn refusal<T: Owned>(client: TestClient, call: ExportCall<T>) -> Text {
  _ = client.send(call) catch error { return copy error.message }
  "It wasn't refused."
}

pub fn adding_meter(
  tag: Str,
  due: Str = "12-01",
  supply: Supply = :single_phase,
) -> ExportCall<()> {
  Server.workshop.add(NewInstrument {
    tag,
    model: "Test meter",
    supply,
    done: on("01-04"),
    due: on(due),
  })
}

pub fn listing(staff: TestClient, tag: Str) -> Listing {
  chart = staff.send(Server.catalog.chart(0))
  chart.diaries.first_where(it => it.listing.tag == tag)?.listing else panic("it isn't listed")
}

pub fn calibrating(shop: TestClient, tag: Str, done: Str, due: Str) -> ExportCall<()> {
  Server.workshop.calibrate(Seen.of(listing(shop, tag)), on(done), on(due))
}

// The same, with a yes for each home that the shop is asked about.
pub fn correcting(shop: TestClient, tag: Str, done: Str, due: Str) -> ExportCall<()> {
  homes = shop.send(Server.workshop.replacements(tag, on(done), on(due)))
  Server.workshop.calibrate(Seen.of(listing(shop, tag)), on(done), on(due), homes)
}

// Moves one of the first round's readings.
pub fn moving(index: Int, from: Str, to: Str) -> ExportCall<()> {
  Server.rounds.move_reading(Seen.of(ReadingDay { round: 1, index, day: on(from) }), on(to))
}

// A single-phase home on the first round.
pub fn home_of(name: Str) -> Details {
  Details { holder: name, address: "1 {name} Street", email: Email.read("{name}@example.com") }
}

pub data Office { clerk: TestClient, shop: TestClient }

// The one round is read on 8 March, 8 April, 10 May and 8 June. Ann, Bo and Cy live on it, with
// accounts 100001 to 100003.
pub fn small_office(meters: [Str] = ["CM-101", "CM-102"]) -> Office {
  (clerk, shop) = (invited("cleo", :clerk).0, invited("sam", :shop).0)
  _ = clerk.send(Server.rounds.add("North", on("03-08")))
  for i, name in ["ann", "bo", "cy"] {
    _ = clerk.send(Server.households.add("10000{i + 1}", home_of(name)))
  }

  for tag in meters { shop.send(adding_meter(tag)) }
  Office { clerk, shop }
}

pub fn request_for(period: Int, amount: Money = 120.5) -> Request {
  Request { amount, complaint: "The bill has doubled.", period }
}

pub fn file(reader: TestClient, id: Str) -> CaseFile { reader.send(Server.cases.one(id)) }

pub fn stamp(reader: TestClient, id: Str) -> Seen<Stamp> { Seen.of(file(reader, id).stamp) }

// The small office's first three slots, worked out by hand.
fn slot(period: Int) -> Slot {
  match period {
    0 => Slot { period, readings: span("03-08", "04-08"), needed: span("03-04", "04-12") }
    1 => Slot { period, readings: span("04-08", "05-10"), needed: span("04-06", "05-12") }
    else => Slot { period, readings: span("05-10", "06-08"), needed: span("05-06", "06-10") }
  }
}

pub fn booking(
  clerk: TestClient,
  id: Str,
  instrument: Str,
  period: Int,
  swap: Swap? = none,
) -> ExportCall<()> {
  Server.bookings.book(stamp(clerk, id), Choice { slot: slot(period), instrument, swap })
}

// Opens a case and books it, and returns its id.
pub fn book_for(clerk: TestClient, number: Str, instrument: Str, period: Int) -> Text {
  id = clerk.send(Server.requests.open(number, request_for(period)))
  clerk.send(booking(clerk, id, instrument, period))
  id
}

pub fn withdrawing(reader: TestClient, id: Str) -> ExportCall<()> {
  Server.requests.drop(stamp(reader, id), "I misread the bill.")
}

pub fn wait_until(day: Str) { wait(on(day).start_of_day() + 9h - Clock.now()) }

pub fn job(shop: TestClient, id: Str) -> Seen<trips.Job> {
  jobs = shop.send(Server.trips.list())
  Seen.of(jobs.all.first_where(it => it.case_id == id) else panic("it isn't listed"))
}

pub fn delivering(shop: TestClient, id: Str, day: Str) -> ExportCall<()> {
  Server.trips.deliver(job(shop, id), on(day))
}

pub fn receiving(shop: TestClient, id: Str, day: Str) -> ExportCall<()> {
  Server.trips.receive(job(shop, id), on(day))
}

pub fn putting_off(shop: TestClient, id: Str, day: Str) -> ExportCall<()> {
  Server.trips.put_off(job(shop, id), on(day))
}

// A session doesn't last for weeks, so this signs the staff in again.
pub fn staff_on(day: Str) -> Office {
  wait_until(day)
  Office { clerk: signed_in("cleo"), shop: signed_in("sam") }
}

pub const anns_case = "100001-1"

// Ann's round is read on 9 March, 9 April, 10 May and 9 June, and she disputes $50. CM-101 is
// booked for 5 March to 13 April, and CM-102 is on the shelf.
pub fn ann_is_booked() -> Office {
  (clerk, shop) = (invited("cleo", :clerk).0, invited("sam", :shop).0)
  _ = clerk.send(Server.rounds.add("North", on("03-09")))
  _ = clerk.send(Server.households.add("100001", home_of("ann")))
  for tag in ["CM-101", "CM-102"] { shop.send(adding_meter(tag, due: "12-31")) }
  _ = clerk.send(Server.requests.open("100001", request_for(0, amount: 50)))
  clerk.send(lending(clerk, anns_case, "CM-101", span("03-05", "04-13")))
  Office { clerk, shop }
}

// The same on 5 March, when CM-101 has just been delivered.
pub fn ann_has_a_meter() -> Office {
  Office { clerk, shop } = ann_is_booked()
  wait_until("03-05")
  shop.send(delivering(shop, anns_case, "03-05"))
  Office { clerk, shop }
}

// Books the slot that needs just these days, which has to be on the booking screen.
pub fn lending(clerk: TestClient, id: Str, instrument: Str, needed: Span) -> ExportCall<()> {
  sheets = clerk.send(Server.planner.plan(id)).sheets
  sheet = sheets.first_where(it => it.slot.needed == needed) else panic("it isn't offered")
  Server.bookings.book(stamp(clerk, id), Choice { slot: sheet.slot, instrument })
}

pub fn crediting(clerk: TestClient, id: Str) -> ExportCall<()> {
  Server.closing.settle(stamp(clerk, id), Decision {
    billing_opening: 4000,
    billing_closing: 4500,
    check_opening: 10,
    check_closing: 410,
    credit: 50,
    note: "It runs fast.",
  })
}

// Measures a bar in Chromium, on a timeline of this many weeks. Returns how many days in it starts,
// and how many days long it is.
pub fn drawn_days(tab: BrowserTab, selector: Str, weeks: Int) -> (Int, Int) {
  (track, bar) = (tab.bounding_boxes(css(".track"))[0], tab.bounding_box(css(selector)))
  day_width = track.width / F64(weeks * 7)
  (nearest((bar.x - track.x) / day_width), nearest(bar.width / day_width))
}

fn nearest(number: F64) -> Int {
  number.round().to_int() else panic("the timeline has no width")
}
