// A moved reading leaves Ann's loan short, and a clerk is about to give away the days that it
// needs.
import test_tabs { css }
import server/scenarios { TestClient }
import ../share/days { on, span }
import ./account { joined, signed_in }
import ./fixtures { Office, ann_has_a_meter, anns_case, book_for, bos_case, small_office, staff_on }
import ./helpers {
  adding_meter, file, home_of, lending, moving, refusal, request_for, taking_out_of_service,
}
import ./households { Details }
import ./main { play }
import ./planner
import ./requests
import ./rounds

with scenarios

// It's 1 April. Bo's round is read on 16 April and 17 May, so he needs 14 April to 19 May.
fn bo_is_waiting() -> TestClient {
  _ = ann_has_a_meter()
  clerk = staff_on("04-01").clerk
  round = clerk.send(Server.rounds.add("South", on("04-16")))
  _ = clerk.send(Server.households.add("100002", Details { ..home_of("bo"), round }))
  _ = clerk.send(Server.requests.open("100002", request_for(0)))
  clerk
}

test "the booking screen names the home that needs a meter's days, and asks first" with test_tabs {
  play(() => {
    clerk = bo_is_waiting()
    clerk.send(moving(1, "04-09", "04-13"))
    tab = clerk.open_tab("/cases/{bos_case}/book")
    expect tab.is_visible("2 of 2 free from Wed 14 Apr to Wed 19 May.")
    expect tab.texts(css("[id^=lane] .lane-note"))
      == ["ann needs CM-101 for 5 Mar – 15 Apr. Book CM-101", "Book CM-102"]
    before = (file(clerk, anns_case), file(clerk, bos_case))
    tab.click("Book CM-101")
    expect file(clerk, bos_case).status is :requested
    expect tab.has_text(css("dialog"), "ann needs CM-101 for 5 Mar – 15 Apr")
    tab.click("Cancel")
    expect (file(clerk, anns_case), file(clerk, bos_case)) == before

    tab.click("Book CM-101")
    tab.click("Book anyway")
    expect file(clerk, bos_case).booking?.instrument == "CM-101"
    for (name, id) in [("ann", anns_case), ("bo", bos_case)] {
      expect not joined(name).open_tab("/cases/{id}").screen().contains("needs")
    }
  })
}

test "a screen from before the move can't book those days unasked" {
  play(() => {
    clerk = bo_is_waiting()
    stale = lending(clerk, bos_case, "CM-101", span("04-14", "05-19"))
    clerk.send(moving(1, "04-09", "04-13"))
    expect refusal(clerk, stale)
      == "ann now needs CM-101 for 5 Mar – 15 Apr, so nothing was changed."
  })
}

test "a remedy that takes those days asks first too, on the desk and on a round's screen"
    with test_tabs {
  is_from_desk = each(true, false)
  play(() => {
    clerk = bo_is_waiting()
    clerk.send(lending(clerk, bos_case, "CM-102", span("04-14", "05-19")))
    clerk.send(moving(1, "04-09", "04-13"))
    shop = signed_in("sam")
    shop.send(taking_out_of_service(shop, "CM-102", "Cracked cover"))

    tab = if is_from_desk { clerk.open_tab("/desk") } else { clerk.open_tab("/rounds/2") }
    expect tab.texts(css(".shortage")) == ["ann needs CM-101 for 5 Mar – 15 Apr."]
    tab.click("Apply CM-101 for bo")
    tab.click("Cancel")
    expect file(clerk, bos_case).booking?.instrument == "CM-102"
    tab.click("Apply CM-101 for bo")
    tab.click("Book anyway")
    expect file(clerk, bos_case).booking?.instrument == "CM-101"
  })
}

test "so does a swap that would send those days to a third home" with test_tabs {
  play(() => {
    clerk = bo_is_waiting()
    clerk.send(lending(clerk, bos_case, "CM-102", span("04-14", "05-19")))
    clerk.send(moving(1, "04-09", "04-13"))
    _ = clerk.send(Server.households.add("100003", Details { ..home_of("cy"), round: 2 }))
    cys = clerk.send(Server.requests.open("100003", request_for(0)))

    tab = clerk.open_tab("/cases/{cys}/book")
    expect tab.texts(css("#lane-CM-102 .lane-note"))
      == ["ann needs CM-101 for 5 Mar – 15 Apr. Swap for CM-102"]
    tab.click("Swap for CM-102")
    tab.click("Swap and book")
    expect file(clerk, cys).status is :requested
    tab.click("Book anyway")
    expect file(clerk, bos_case).booking?.instrument == "CM-101"
  })
}

test "a short booking that's swapped is named only if its new meter doesn't have those days" {
  due: Str = each("04-14", "04-15")
  play(() => {
    Office { clerk, shop } = small_office(["CM-101"])
    shop.send(adding_meter("CM-102", due: due))
    _ = book_for(clerk, "100001", "CM-101", 0)
    clerk.send(moving(1, "04-08", "04-13"))
    bos = clerk.send(Server.requests.open("100002", request_for(1)))
    offer = copy clerk.send(Server.planner.plan(bos)).sheets[1].offers[0]
    expect offer.verdict is :swap(swap) and swap.to == "CM-102"
    expect offer.needed_by.map(it => it.holder) == if due == "04-14" { ["ann"] } else { [] }
  })
}
