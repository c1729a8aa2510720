import test_tabs { css, open_tab }
import server/scenarios
import ./account { join_by_form, joined }
import ./fixtures { ann_is_booked, anns_case, book_for, small_office }
import ./helpers { file, home_of }
import ./households { Details }
import ./main { play }

with scenarios

test "a customer joins, requests a slot, changes it and withdraws" with test_tabs {
  play(() => {
    clerk = small_office().clerk
    _ = (book_for(clerk, "100002", "CM-101", 0), book_for(clerk, "100003", "CM-102", 0))
    tab = open_tab("/")
    join_by_form(tab, "ann")
    expect tab.texts(css(".lane-heading"))
      == ["8 Mar – 8 Apr", "8 Apr – 10 May", "10 May – 8 Jun", "8 Jun – 8 Jul"]
    expect tab.texts(css(".lane-note"))
      == ["Fully booked for now", "Fully booked for now", "A meter is free", "A meter is free"]

    tab.type("Amount in dispute, $", "0")
    tab.type("What looks wrong?", "It has doubled.")
    tab.click("10 May – 8 Jun")
    tab.click("Request this slot")
    expect tab.is_visible("Enter an amount from $0.01 to $100,000.")
    tab.type("Amount in dispute, $", "84.5")
    tab.click("Request this slot")
    expect tab.texts(css(".stats dd")) == ["Requested", "$84.50", "$0.00", "10 May – 8 Jun"]

    tab.click("Change request")
    tab.click("8 Jun – 8 Jul")
    tab.click("Save request")
    expect tab.texts(css(".stats dd")) == ["Requested", "$84.50", "$0.00", "8 Jun – 8 Jul"]

    tab.click("Withdraw")
    tab.type("Reason", "I misread the bill.")
    tab.click("Withdraw the case")
    tab.visit("/")
    expect tab.texts(css(".closed li"))
      == ["Case 100001-1 $84.50 disputed · 8 Jun – 8 Jul 2027 Withdrawn"]
    expect joined("zed").open_tab("/").is_visible("We haven't found your account")
  })
}

test "a three-phase home isn't told that single-phase meters are free" {
  play(() => {
    _ = small_office().clerk
      .send(Server.households.add("100004", Details { ..home_of("di"), supply: :three_phase }))
    openings = copy joined("di").send(Server.overviews.mine())[0].openings
    expect openings.size == 4 and openings.all(it => not it.has_meter)
  })
}

test "a customer with two accounts sees both, and a case on one leaves the other's alone"
    with test_tabs {
  play(() => {
    second_home = Details { ..home_of("ann"), address: "2 High Street" }
    _ = ann_is_booked().clerk.send(Server.households.add("100002", second_home))
    ann = joined("ann")
    tab = ann.open_tab("/")
    expect tab.texts(css("h1, h2"))
      == ["1 ann Street", "Case 100001-1", "2 High Street", "Request a check meter"]

    tab.type("Amount in dispute, $", "30")
    tab.type("What looks wrong?", "Nobody lives there.")
    tab.click("9 Mar – 9 Apr")
    tab.click("Request this slot")
    expect tab.address() == "/cases/100002-1"
    tab.click("Withdraw")
    tab.type("Reason", "I misread the bill.")
    tab.click("Withdraw the case")
    expect tab.texts(css(".stats dd")) == ["Withdrawn", "$30.00", "$0.00", "9 Mar – 9 Apr"]
    expect file(ann, anns_case).status is :booked and file(ann, anns_case).on_hold == 50
  })
}
