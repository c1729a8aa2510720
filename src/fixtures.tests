// The offices that the scenes share. Each starts on Monday 1 March 2027. The sample's has only its
// admin, and the others have Cleo as their clerk and Sam in the shop.
import calls { Edit, ExportCall }
import server/scenarios { TestClient }
import ../share/days { on, span }
import ../share/figures { Money }
import ./account { signed_in }
import ./bookings { Choice }
import ./entry { Rejection }
import ./helpers {
  adding_meter, decision_to_credit, delivering, held_by, home_of, lending, receiving, request_for,
  settling, stamp, wait_until,
}
import ./households { Details }
import ./offers { Swap }
import ./people { invited }
import ./requests
import ./rounds
import ./sample
import ./slots { Slot }

pub data Office { clerk: TestClient, shop: TestClient }

pub const anns_case = "100001-1"
pub const bos_case = "100002-1"

pub fn empty_office() -> Office {
  Office { clerk: invited("cleo", :clerk).0, shop: invited("sam", :shop).0 }
}

// The homes are all on one round, and have the accounts from 100001 on.
fn office_with(
  first_reading: Str,
  homes: [Details],
  meters: [Str],
  calibrated_until: Str = "12-01",
) -> Office {
  Office { clerk, shop } = empty_office()
  _ = clerk.send(Server.rounds.add("North", on(first_reading)))
  for i, home in homes { _ = clerk.send(Server.households.add("10000{i + 1}", home)) }
  for tag in meters { shop.send(adding_meter(tag, due: calibrated_until)) }
  Office { clerk, shop }
}

// A session doesn't last for weeks, so this signs the staff in again.
pub fn staff_on(day: Str) -> Office {
  wait_until(day)
  Office { clerk: signed_in("cleo"), shop: signed_in("sam") }
}

// Corrects her name, as the same customer's.
pub fn rename_ann(clerk: TestClient, from: Str, to: Str) {
  change = Edit.of(held_by("ann", from), held_by("ann", to))
  _ = clerk.send(Server.households.update("100001", change, :same_customer))
}

// Loads the sample, and returns the admin.
pub fn sample_office() -> TestClient {
  admin = signed_in("admin")
  admin.send(Server.sample.load())
  admin
}

// ## The small office, which has no cases yet

// The one round is read on 8 March, 8 April, 10 May and 8 June. Ann, Bo and Cy live on it.
pub fn small_office(meters: [Str] = ["CM-101", "CM-102"]) -> Office {
  office_with("03-08", ["ann", "bo", "cy"].map(name => home_of(name)), meters)
}

// The small office's first three slots, worked out by hand.
fn slot(period: Int) -> Slot {
  match period {
    0 => Slot { period, readings: span("03-08", "04-08"), needed: span("03-04", "04-12") }
    1 => Slot { period, readings: span("04-08", "05-10"), needed: span("04-06", "05-12") }
    else => Slot { period, readings: span("05-10", "06-08"), needed: span("05-06", "06-10") }
  }
}

// Books one of those slots.
pub fn booking(
  clerk: TestClient,
  id: Str,
  instrument: Str,
  period: Int,
  swap: Swap? = none,
) -> ExportCall<()> {
  Server.bookings.book(stamp(clerk, id), Choice { slot: slot(period), instrument, swap })
}

// Opens a case and books it, and returns its id.
pub fn book_for(clerk: TestClient, number: Str, instrument: Str, period: Int) -> Text {
  id = clerk.send(Server.requests.open(number, request_for(period)))
  clerk.send(booking(clerk, id, instrument, period))
  id
}

// ## Ann's loan
// From here on, the round is read on 9 March, 9 April, 10 May and 9 June.

pub fn lending_first_slot(clerk: TestClient, id: Str, instrument: Str) -> ExportCall<()> {
  lending(clerk, id, instrument, span("03-05", "04-13"))
}

// Ann disputes $50. CM-101 is booked for her for 5 March to 13 April, and CM-102 is on the shelf.
pub fn ann_is_booked() -> Office {
  Office { clerk, shop } =
    office_with("03-09", [home_of("ann")], ["CM-101", "CM-102"], calibrated_until: "12-31")
  _ = clerk.send(Server.requests.open("100001", request_for(0, amount: 50)))
  clerk.send(lending_first_slot(clerk, anns_case, "CM-101"))
  Office { clerk, shop }
}

// The same on 5 March, when CM-101 has just been delivered.
pub fn ann_has_a_meter() -> Office {
  Office { clerk, shop } = ann_is_booked()
  wait_until("03-05")
  shop.send(delivering(shop, anns_case, "03-05"))
  Office { clerk, shop }
}

// The same on 13 April, when it has just come back.
pub fn anns_meter_is_back() -> Office {
  _ = ann_has_a_meter()
  staff = staff_on("04-13")
  staff.shop.send(receiving(staff.shop, anns_case, "04-13"))
  staff
}

// ## Two loans and two clerks, for billing

pub data Clerks { cleo: TestClient, dee: TestClient }

// Ann disputes $50 and Bo $1,234.50. Dee has booked CM-101 for her and then CM-102 for him, for
// 5 March to 13 April. CM-103 is on the shelf.
pub fn two_bookings() -> Clerks {
  homes = [held_by("ann", "Ann Lee"), held_by("bo", "Park, Bo")]
  cleo = office_with("03-09", homes, ["CM-101", "CM-102", "CM-103"]).clerk
  dee = invited("dee", :clerk).0
  _ = dee.send(Server.requests.open("100001", request_for(0, amount: 50)))
  _ = dee.send(Server.requests.open("100002", request_for(0, amount: 1234.5)))
  dee.send(lending_first_slot(dee, anns_case, "CM-101"))
  dee.send(lending_first_slot(dee, bos_case, "CM-102"))
  Clerks { cleo, dee }
}

// Both meters go out and come back. On 13 April, Ann is credited $20 and then Bo nothing.
pub fn close_both_cases() -> Clerks {
  wait_until("03-05")
  for id in [anns_case, bos_case] {
    shop = signed_in("sam")
    shop.send(delivering(shop, id, "03-05"))
  }

  wait_until("04-13")
  (cleo, dee, shop) = (signed_in("cleo"), signed_in("dee"), signed_in("sam"))
  for (id, credit) in [(anns_case, Money(20)), (bos_case, Money(0))] {
    shop.send(receiving(shop, id, "04-13"))
    decision = decision_to_credit(credit, billing: (0, 20), check: (0, 10), note: "Compared.")
    dee.send(settling(dee, id, decision))
  }

  Clerks { cleo, dee }
}

pub const bo_is_locked: List<Rejection> = [
  Rejection { account: "100002", reason: "Account locked" },
]
