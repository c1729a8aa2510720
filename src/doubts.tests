// The shop finds a fault in a meter that's at a home, or back from one.
import test_tabs { css }
import server/scenarios { TestClient, kill, start }
import ../share/days { span }
import ./account { joined }
import ./cases
import ./desk
import ./fixtures { Office, ann_has_a_meter, anns_case, anns_meter_is_back, staff_on }
import ./helpers {
  calibrating, crediting, delivering, file, job, lending, listing, moving, receiving, refusal,
  returning_to_service, taking_out_of_service, wait_until, withdrawing,
}
import ./main { play }
import ./planner
import ./trips

with scenarios

test "a meter that's taken out of service at the home is on the desk, and settles nothing" {
  play(() => {
    _ = ann_has_a_meter()
    march = staff_on("03-22")
    march.shop.send(taking_out_of_service(march.shop, "CM-101", "Reads 20% high"))
    listed = march.clerk.send(Server.desk.problems())

    Office { clerk, shop } = staff_on("04-13")
    shop.send(receiving(shop, anns_case, "04-13"))
    expect clerk.send(crediting(clerk, anns_case)) fails e and e.kind is :invalid
    expect file(clerk, anns_case).on_hold == 50
    expect listed.map(it => it.holder) == ["ann"]
  })
}

test "a cracked cover holds up a case only until the meter is back in service" with test_tabs {
  play(() => {
    Office { clerk, shop } = anns_meter_is_back()
    shop.send(taking_out_of_service(shop, "CM-101", "Cracked cover"))
    tab = clerk.open_tab("/desk")
    expect tab.texts(css(".problem p"))
      == ["The case can't be closed on CM-101's figures.", "It's out of service: Cracked cover"]
    expect tab.count(css("#returned li")) == 0
    tab.click("Cases")
    expect tab.has_text(css("tbody tr"), "Returned, meter in doubt")
    tab.click("ann")
    expect not tab.is_visible("Close the case")
    expect refusal(clerk, crediting(clerk, anns_case))
      == "CM-101 is out of service, so the case can't be closed on its figures."

    anns = joined("ann").open_tab("/cases/{anns_case}")
    expect anns.has_text(css(".lead"), "in doubt") and not anns.screen().contains("Cracked")

    shop.send(returning_to_service(shop, "CM-101", true))
    tab.visit("/desk")
    expect tab.count(css(".problem")) == 0 and tab.count(css("#returned li")) == 1
    clerk.send(crediting(clerk, anns_case))
  })
}

test "while the meter is at the home, the desk has the shop's words and waits for its answer"
    with test_tabs {
  play(() => {
    Office { clerk, shop } = ann_has_a_meter()
    shop.send(taking_out_of_service(shop, "CM-101", "Reads 20% high"))
    expect clerk.open_tab("/desk").texts(css(".problem h3, .problem p, .remedies li")) == [
      "ann",
      "The case can't be closed on CM-101's figures.",
      "It's out of service: Reads 20% high",
      "The meter shop has yet to say whether it was measuring correctly.",
    ]
  })
}

test "a fault that's found later changes no closed case" {
  play(() => {
    Office { clerk, shop } = anns_meter_is_back()
    clerk.send(crediting(clerk, anns_case))
    closed = (file(clerk, anns_case), clerk.send(Server.cases.history(anns_case)))
    shop.send(taking_out_of_service(shop, "CM-101", "Reads 20% high"))
    expect clerk.send(Server.desk.problems()).is_empty() and file(clerk, anns_case) == closed.0
    shop.send(returning_to_service(shop, "CM-101", each(true, false)))
    expect (file(clerk, anns_case), clerk.send(Server.cases.history(anns_case))) == closed
  })
}

// ## A meter that wasn't measuring correctly

const spoiled = "CM-101 wasn't measuring correctly, so this loan settles nothing."

fn doubts_on_desk(clerk: TestClient) -> List<Doubt> {
  clerk.send(Server.desk.problems()).flat_map(it => it.doubts)
}

fn find_misreading(shop: TestClient) {
  shop.send(taking_out_of_service(shop, "CM-101", "Reads 20% high"))
  shop.send(returning_to_service(shop, "CM-101", false))
}

test "its loan never gives a finding, and is on the desk until the case is lent another" {
  play(() => {
    _ = ann_has_a_meter()
    march = staff_on("03-22")
    march.shop.send(taking_out_of_service(march.shop, "CM-101", "Reads 20% high"))
    expect doubts_on_desk(march.clerk) == [:out_of_service("Reads 20% high")]

    Office { clerk, shop } = staff_on("04-13")
    shop.send(receiving(shop, anns_case, "04-13"))
    shop.send(returning_to_service(shop, "CM-101", false))
    expect refusal(clerk, crediting(clerk, anns_case)) == spoiled

    shop.send(calibrating(shop, "CM-101", "04-13", "12-31"))
    shop.send(taking_out_of_service(shop, "CM-101", "Cracked cover"))
    shop.send(returning_to_service(shop, "CM-101", true))
    kill()
    start([])
    expect refusal(clerk, crediting(clerk, anns_case)) == spoiled
    expect doubts_on_desk(clerk) == [:misreading("Reads 20% high")]
    expect file(clerk, anns_case).on_hold == 50

    clerk.send(lending(clerk, anns_case, "CM-102", span("05-06", "06-11")))
    expect clerk.send(Server.desk.problems()).is_empty()
    expect file(clerk, anns_case).period == span("05-10", "06-09")
      and file(clerk, anns_case).on_hold == 50
  })
}

test "withdrawing the case takes it off the desk too" {
  play(() => {
    Office { clerk, shop } = anns_meter_is_back()
    find_misreading(shop)
    clerk.send(withdrawing(clerk, anns_case))
    expect clerk.send(Server.desk.problems()).is_empty() and file(clerk, anns_case).on_hold == 0
  })
}

test "keeping it at the home is no remedy, even when a reading moves" with test_tabs {
  play(() => {
    Office { clerk, shop } = ann_has_a_meter()
    find_misreading(shop)
    expect clerk.send(Server.desk.problems())[0].remedies.is_empty()
    clerk.send(lending(clerk, anns_case, "CM-101", span("03-05", "04-13")))

    clerk.send(moving(1, "04-09", "04-13"))
    expect clerk.send(Server.planner.plan(anns_case)).sheets.is_empty()
    expect clerk.open_tab("/desk").texts(css(".problem p, .remedies li")) == [
      "CM-101 is due back on Tue 13 Apr, too soon for the reading on Tue 13 Apr.",
      "It wasn't measuring correctly: Reads 20% high",
      "Keeping it there won't help. Once it's back, lend again for a later period.",
    ]
  })
}

test "undoing its trips and recording them again doesn't clear the loan" {
  play(() => {
    shop = ann_has_a_meter().shop
    find_misreading(shop)
    shop.send(Server.trips.undo(job(shop, anns_case)))
    shop.send(delivering(shop, anns_case, "03-05"))

    april = staff_on("04-13")
    april.shop.send(receiving(april.shop, anns_case, "04-13"))
    april.shop.send(Server.trips.undo(job(april.shop, anns_case)))
    april.shop.send(receiving(april.shop, anns_case, "04-13"))
    expect refusal(april.clerk, crediting(april.clerk, anns_case)) == spoiled
  })
}

test "a delivery that's entered afterward is spoiled too, if it's dated before the meter was mended" {
  day: Str = each("03-05", "03-08")
  play(() => {
    shop = ann_has_a_meter().shop
    shop.send(Server.trips.undo(job(shop, anns_case)))
    wait_until("03-08")
    find_misreading(shop)
    shop.send(delivering(shop, anns_case, day))

    april = staff_on("04-13")
    april.shop.send(receiving(april.shop, anns_case, "04-13"))
    expect refusal(april.clerk, crediting(april.clerk, anns_case))
      == if day == "03-05" { spoiled } else { "It wasn't refused." }
  })
}

test "the shop has to say whether it was measuring correctly" with test_tabs {
  answer: Str = each("Yes, it was", "No, it wasn't")
  play(() => {
    Office { clerk, shop } = ann_has_a_meter()
    expect refusal(shop, returning_to_service(shop, "CM-101", false))
      == "CM-101 is in service already."
    shop.send(taking_out_of_service(shop, "CM-101", "Reads 20% high"))
    tab = shop.open_tab("/catalog/CM-101")
    tab.click("Put back in service")
    expect listing(shop, "CM-101").fault is not none
    tab.click(answer)
    tab.click("Put back in service")
    expect listing(shop, "CM-101").fault is none
    expect doubts_on_desk(clerk).is_empty() == (answer == "Yes, it was")
  })
}
