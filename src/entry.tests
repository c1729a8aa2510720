// The office that the tests of billing share, and the entries that its cases make.
import calls { Edit, ExportCall }
import test_tabs { css }
import server/scenarios { TestClient }
import ../share/days { on, span }
import ./account { joined, signed_in }
import ./bookings { Choice }
import ./closing { Decision }
import ./helpers {
  adding_meter, anns_case, delivering, home_of, lending, receiving, refusal, request_for, stamp,
  wait_until, withdrawing,
}
import ./households { Details }
import ./main { play }
import ./people { invited }
import ./cases
import ./requests
import ./rounds

with scenarios

pub const bos_case = "100002-1"

pub data Clerks { cleo: TestClient, dee: TestClient }

pub fn held_by(login: Str, holder: Str) -> Details { Details { ..home_of(login), holder } }

// Ann disputes $50 and Bo $1,234.50, on a round that's read on 9 March, 9 April and 10 May. Dee has
// booked CM-101 for her and then CM-102 for him, for 5 March to 13 April. CM-103 is on the shelf.
pub fn two_bookings() -> Clerks {
  (cleo, dee, shop) = (invited("cleo", :clerk).0, invited("dee", :clerk).0, invited("sam", :shop).0)
  _ = dee.send(Server.rounds.add("North", on("03-09")))
  for tag in ["CM-101", "CM-102", "CM-103"] { shop.send(adding_meter(tag)) }
  _ = dee.send(Server.households.add("100001", held_by("ann", "Ann Lee")))
  _ = dee.send(Server.households.add("100002", held_by("bo", "Park, Bo")))
  _ = dee.send(Server.requests.open("100001", request_for(0, amount: 50)))
  _ = dee.send(Server.requests.open("100002", request_for(0, amount: 1234.5)))
  dee.send(first_slot(dee, anns_case, "CM-101"))
  dee.send(first_slot(dee, bos_case, "CM-102"))
  Clerks { cleo, dee }
}

pub fn first_slot(clerk: TestClient, id: Str, instrument: Str) -> ExportCall<()> {
  lending(clerk, id, instrument, span("03-05", "04-13"))
}

// Both meters go out and come back. On 13 April, Ann is credited $20 and then Bo nothing.
pub fn close_both_cases() -> Clerks {
  wait_until("03-05")
  for id in [anns_case, bos_case] {
    shop = signed_in("sam")
    shop.send(delivering(shop, id, "03-05"))
  }

  wait_until("04-13")
  (cleo, dee, shop) = (signed_in("cleo"), signed_in("dee"), signed_in("sam"))
  for (id, credit) in [(anns_case, Money(20)), (bos_case, Money(0))] {
    shop.send(receiving(shop, id, "04-13"))
    dee.send(Server.closing.settle(stamp(dee, id), Decision {
      billing_opening: 0,
      billing_closing: 20,
      check_opening: 0,
      check_closing: 10,
      credit,
      note: "Compared.",
    }))
  }

  Clerks { cleo, dee }
}

// A case's entries, as its screen shows them.
pub fn bill_of(reader: TestClient, id: Str) -> List<Text> {
  tab = reader.open_tab("/cases/{id}")
  shown = tab.texts(css("#bill li"))
  tab.close()
  shown
}

test "a booking makes a hold, and a changed or refused one makes no entry" with test_tabs {
  play(() => {
    dee = two_bookings().dee
    dee.send(first_slot(dee, anns_case, "CM-103"))
    expect refusal(dee, first_slot(dee, bos_case, "CM-103")).contains("nothing was changed")
    expect bill_of(joined("ann"), anns_case) == ["Hold of $50.00 1 Mar 2027 not yet on the bill"]
    expect bill_of(dee, bos_case) == ["Hold of $1,234.50 1 Mar 2027 not yet on the bill"]
  })
}

test "closing releases the hold, and then makes a credit if there is one" with test_tabs {
  play(() => {
    _ = two_bookings()
    cleo = close_both_cases().cleo
    expect bill_of(cleo, anns_case) == [
      "Hold of $50.00 1 Mar 2027 not yet on the bill",
      "Release of $50.00 13 Apr 2027 not yet on the bill",
      "Credit of $20.00 13 Apr 2027 not yet on the bill",
    ]
    expect cleo.send(Server.cases.entries(bos_case)).map(it => it.kind) == [:hold, :release]
  })
}

test "canceling or withdrawing releases a hold, and a request has none to release" {
  play(() => {
    dee = two_bookings().dee
    dee.send(Server.bookings.cancel(stamp(dee, anns_case)))
    for id in [anns_case, bos_case] { dee.send(withdrawing(dee, id)) }
    expect dee.send(Server.cases.entries(anns_case)).map(it => "{it.kind.name} {it.amount}")
      == ["hold 50.00", "release 50.00"]
    expect dee.send(Server.cases.entries(bos_case)).map(it => "{it.kind.name} {it.amount}")
      == ["hold 1234.50", "release 1234.50"]
  })
}

test "neither a neighbor nor the shop sees a case's entries" {
  play(() => {
    _ = two_bookings()
    for outsider in [joined("bo"), signed_in("sam")] {
      expect outsider.send(Server.cases.entries(anns_case)) fails e and e.kind is :not_found
    }
  })
}
