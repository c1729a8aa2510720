// The entries that a case makes for billing.
import test_tabs
import server/scenarios
import ./account { joined, signed_in }
import ./bookings
import ./cases
import ./fixtures { anns_case, bos_case, close_both_cases, lending_first_slot, two_bookings }
import ./helpers { refusal, stamp, withdrawing }
import ./main { play }
import ./screens { bill_of }

with scenarios

test "a booking makes a hold, and a changed or refused one makes no entry" with test_tabs {
  play(() => {
    dee = two_bookings().dee
    dee.send(lending_first_slot(dee, anns_case, "CM-103"))
    expect refusal(dee, lending_first_slot(dee, bos_case, "CM-103")).contains("nothing was changed")
    expect bill_of(joined("ann"), anns_case) == ["Hold of $50.00 1 Mar 2027 not yet on the bill"]
    expect bill_of(dee, bos_case) == ["Hold of $1,234.50 1 Mar 2027 not yet on the bill"]
  })
}

test "closing releases the hold, and then makes a credit if there is one" with test_tabs {
  play(() => {
    _ = two_bookings()
    cleo = close_both_cases().cleo
    expect bill_of(cleo, anns_case) == [
      "Hold of $50.00 1 Mar 2027 not yet on the bill",
      "Release of $50.00 13 Apr 2027 not yet on the bill",
      "Credit of $20.00 13 Apr 2027 not yet on the bill",
    ]
    expect cleo.send(Server.cases.entries(bos_case)).map(it => it.kind) == [:hold, :release]
  })
}

test "canceling or withdrawing releases a hold, and a request has none to release" {
  play(() => {
    dee = two_bookings().dee
    dee.send(Server.bookings.cancel(stamp(dee, anns_case)))
    for id in [anns_case, bos_case] { dee.send(withdrawing(dee, id)) }
    expect dee.send(Server.cases.entries(anns_case)).map(it => "{it.kind.name} {it.amount}")
      == ["hold 50.00", "release 50.00"]
    expect dee.send(Server.cases.entries(bos_case)).map(it => "{it.kind.name} {it.amount}")
      == ["hold 1234.50", "release 1234.50"]
  })
}

test "neither a neighbor nor the shop sees a case's entries" {
  play(() => {
    _ = two_bookings()
    for outsider in [joined("bo"), signed_in("sam")] {
      expect outsider.send(Server.cases.entries(anns_case)) fails e and e.kind is :not_found
    }
  })
}
