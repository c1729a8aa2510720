import calls { ExportCall }
import test_tabs { css }
import server/scenarios { TestClient, wait }
import ../share/days { on, span }
import ./account { joined, signed_in }
import ./cases
import ./fixtures { Office, anns_case, anns_meter_is_back, book_for, booking, small_office }
import ./helpers {
  adding_meter, calibrating, decision_to_credit, delivering, entering, file, job, listing, moving,
  receiving, refusal, replacing_certificate, settling, wait_until,
}
import ./main { play }
import ./readings
import ./trips
import ./workshop

with scenarios

fn crediting_ann(clerk: TestClient, credit: Money, billing_closing: Kwh = 4448) -> ExportCall<()> {
  settling(clerk, anns_case, decision_to_credit(credit, billing: (4000, billing_closing)))
}

test "a case is settled once, by a clerk, for no more than was held" {
  play(() => {
    id = book_for(small_office().clerk, "100001", "CM-101", 0)
    wait_until("04-09")
    (clerk, shop, ann) = (signed_in("cleo"), signed_in("sam"), joined("ann"))
    shop.send(delivering(shop, id, "03-05"))
    expect refusal(clerk, crediting_ann(clerk, 20)) == "The check meter has to be back first."
    shop.send(receiving(shop, id, "04-09"))
    returned = job(shop, id)
    expect refusal(ann, crediting_ann(clerk, 20)) == "Only a billing clerk can do that."
    expect refusal(clerk, crediting_ann(clerk, 120.51)).contains("the $120.50 that's on hold")
    expect refusal(clerk, crediting_ann(clerk, -1)).contains("from $0.00")
    expect refusal(clerk, crediting_ann(clerk, 20, billing_closing: 3999))
      .contains("less than the opening")

    clerk.send(crediting_ann(clerk, 20))
    expect file(ann, id).on_hold == 0
    expect ann.send(Server.cases.history(id)).last()?.text
      == "Closed the case, with $20.00 credited and $100.50 to pay."
    expect refusal(clerk, crediting_ann(clerk, 20)) == "This case has been closed."
    expect refusal(ann, entering(id, "04-08", 1, 1)) == "This case has been closed."
    expect refusal(shop, Server.trips.undo(returned)) == "That case has been closed."
    clerk.send(moving(1, "04-08", "04-14"))
    expect file(ann, id).period == span("03-08", "04-08")
  })
}

test "a meter that came back early settles nothing, and the hold waits for another loan" {
  play(() => {
    Office { clerk, shop } = small_office()
    id = book_for(clerk, "100001", "CM-101", 0)
    wait_until("03-09")
    shop.send(delivering(shop, id, "03-05"))
    clerk.send(entering(id, "03-08", 4000, 10))
    shop.send(receiving(shop, id, "03-09"))
    expect refusal(clerk, crediting_ann(clerk, 20))
      .contains("wasn't in place and calibrated for both readings")
    clerk.send(booking(clerk, id, "CM-102", 1))
    expect file(clerk, id).on_hold == 120.5 and file(clerk, id).readings.is_empty()
  })
}

test "a clerk closes with both meters side by side, and the customer sees the same" with test_tabs {
  play(() => {
    id = book_for(small_office().clerk, "100001", "CM-101", 0)
    wait_until("04-09")
    (shop, ann) = (signed_in("sam"), joined("ann"))
    shop.send(delivering(shop, id, "03-05"))
    shop.send(receiving(shop, id, "04-09"))
    for reading in [
      entering(id, "03-05", 3950, 0),
      entering(id, "03-08", 4000, 40),
      entering(id, "04-08", 4408, 440),
    ] {
      ann.send(reading)
    }

    anns = ann.open_tab("/cases/{id}")
    expect not anns.is_visible("Close the case") and not anns.is_visible("Lend again")

    tab = signed_in("cleo").open_tab("/cases/{id}")
    expect tab.texts(css(".finding")) == ["The meters agree: +8 kWh (+2.0%), where 2% is allowed."]
    tab.type("Billing, Thu 8 Apr", "4500")
    tab.type("Credit, $", "100")
    tab.type("Note to the customer", "Your meter runs fast.")
    tab.click("Close the case")

    anns.reload()
    expect anns.texts(css(".entry")) == [
      "On Mon 8 Mar 4,000", "On Thu 8 Apr 4,500", "Used 500 kWh", "On Mon 8 Mar 40",
      "On Thu 8 Apr 440", "Used 400 kWh",
    ]
    expect anns.texts(css(".lead")) == [
      "Your meter runs fast.",
      "The billing meter reads high: +100 kWh (+25.0%), where 2% is allowed.",
      "Of the $120.50 in dispute, $100.00 is credited and $20.50 is to be paid.",
    ]
    gauges = anns.bounding_boxes(css(".gauge"))
    expect (gauges[1].width * 100.0 / gauges[0].width).round() == 80.0
    anns.click("Your account")
    expect anns.is_visible("$100.00 credited")
  })
}

test "a meter that stayed on past its calibration settles nothing, even once it's recalibrated" {
  play(() => {
    staff = small_office()
    staff.shop.send(adding_meter("CM-103", due: "04-12"))
    id = book_for(staff.clerk, "100001", "CM-103", 0)
    wait_until("03-05")
    staff.shop.send(delivering(staff.shop, id, "03-05"))
    staff.clerk.send(moving(1, "04-08", "04-13"))

    wait_until("04-14")
    (clerk, shop) = (signed_in("cleo"), signed_in("sam"))
    shop.send(receiving(shop, id, "04-14"))
    shop.send(Server.workshop.calibrate(Seen.of(listing(shop, "CM-103")), on("04-14"), on("12-01")))
    expect refusal(shop, Server.trips.undo(job(shop, id))).contains("can't be undone")
    expect refusal(clerk, crediting_ann(clerk, 20)).contains("settles nothing")
  })
}

test "a meter settles nothing while its certificate is corrected to end before the closing reading" {
  play(() => {
    id = book_for(small_office().clerk, "100001", "CM-101", 0)
    wait_until("04-09")
    (clerk, shop) = (signed_in("cleo"), signed_in("sam"))
    shop.send(delivering(shop, id, "03-05"))
    shop.send(receiving(shop, id, "04-09"))
    shop.send(replacing_certificate(shop, "CM-101", "01-04", "04-07"))
    expect refusal(clerk, crediting_ann(clerk, 20)).contains("settles nothing")
    expect clerk.send(Server.cases.history(id)).last()?.text
      == "Correction: CM-101 was only calibrated until Wed 7 Apr."

    // A new certificate says nothing about the days before it.
    shop.send(calibrating(shop, "CM-101", "04-09", "12-01"))
    expect refusal(clerk, crediting_ann(clerk, 20)).contains("settles nothing")

    shop.send(replacing_certificate(shop, "CM-101", "01-04", "04-08"))
    clerk.send(crediting_ann(clerk, 20))
    closed = file(clerk, id)
    shop.send(replacing_certificate(shop, "CM-101", "01-04", "04-07"))
    expect file(clerk, id) == closed
  })
}

test "a clerk is stopped if the customer corrects a reading as she closes the case" with test_tabs {
  play(() => {
    id = book_for(small_office().clerk, "100001", "CM-101", 0)
    wait_until("04-09")
    (shop, ann) = (signed_in("sam"), joined("ann"))
    shop.send(delivering(shop, id, "03-05"))
    shop.send(receiving(shop, id, "04-09"))
    ann.send(entering(id, "03-08", 4000, 40))
    ann.send(entering(id, "04-08", 4500, 540))

    tab = signed_in("cleo").open_tab("/cases/{id}")
    tab.type("Credit, $", "0")
    tab.type("Note to the customer", "The meters agree.")
    ann.send(Server.readings.remove(id, Seen.of(file(ann, id).readings[1])))
    ann.send(entering(id, "04-08", 4500, 440))
    wait(15s)
    tab.click("Close the case")
    expect file(ann, id).status is :back
    expect tab.texts(css(".mismatch")) == [
      "The reading entered for Thu 8 Apr is 4,500 on the billing meter and 440 on the check meter.",
    ]

    tab.type("Check, Thu 8 Apr", "440")
    tab.type("Credit, $", "100")
    expect tab.count(css(".mismatch")) == 0
    tab.click("Close the case")
    expect file(ann, id).stage is :settled(found) and found.closing.check == 440
  })
}

test "a finding at the edge of what's allowed doesn't contradict its figures" with test_tabs {
  play(() => {
    id = book_for(small_office().clerk, "100001", "CM-101", 0)
    wait_until("04-09")
    shop = signed_in("sam")
    shop.send(delivering(shop, id, "03-05"))
    shop.send(receiving(shop, id, "04-09"))
    tab = signed_in("cleo").open_tab("/cases/{id}")
    tab.type("Billing, Mon 8 Mar", "0")
    tab.type("Check, Mon 8 Mar", "0")
    tab.type("Billing, Thu 8 Apr", "1000")
    tab.type("Check, Thu 8 Apr", "980")
    expect tab.texts(css(".finding"))
      == ["The billing meter reads high: +20 kWh (just over 2%), where 2% is allowed."]

    tab.type("Billing, Thu 8 Apr", "11")
    tab.type("Check, Thu 8 Apr", "10")
    expect tab.texts(css(".finding"))
      == ["The meters agree: +1 kWh (+10.0%), where 1 kWh is allowed."]
  })
}

test "a dial that has rolled over is entered with a leading 1, and a low meter earns no credit"
    with test_tabs {
  play(() => {
    (clerk, ann) = (anns_meter_is_back().clerk, joined("ann"))
    ann.send(entering(anns_case, "03-09", 99_900, 10))
    expect refusal(ann, entering(anns_case, "04-09", 280, 410))
      == "That's less than the 99,900 of Tue 9 Mar."
    ann.send(entering(anns_case, "04-09", 100_280, 410))

    tab = clerk.open_tab("/cases/{anns_case}")
    expect tab.texts(css(".finding"))
      == ["The billing meter reads low: −20 kWh (−5.0%), where 2% is allowed."]
    tab.type("Credit, $", "0")
    tab.type("Note to the customer", "The bill stands.")
    tab.click("Close the case")
    expect ann.open_tab("/cases/{anns_case}").texts(css(".outcome"))
      == ["Of the $50.00 in dispute, $0.00 is credited and $50.00 is to be paid."]
    expect ann.send(Server.cases.entries(anns_case)).map(it => it.kind) == [:hold, :release]
  })
}
