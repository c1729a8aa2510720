// The shop finds a fault in a meter that's at a home, or back from one.
import calls { ExportCall, Seen }
import test_tabs { css }
import server/scenarios { TestClient }
import ./account { joined }
import ./helpers {
  refusal, Office, ann_has_a_meter, anns_case, crediting, file, listing, receiving, staff_on,
}
import ./main { play }
import ./cases
import ./desk
import ./workshop

with scenarios

fn taking_out(shop: TestClient, fault: Str) -> ExportCall<()> {
  Server.workshop.withdraw(Seen.of(listing(shop, "CM-101")), fault)
}

test "a meter that's taken out of service at the home is on the desk, and settles nothing" {
  play(() => {
    _ = ann_has_a_meter()
    march = staff_on("03-22")
    march.shop.send(taking_out(march.shop, "Reads 20% high"))
    listed = march.clerk.send(Server.desk.problems())

    Office { clerk, shop } = staff_on("04-13")
    shop.send(receiving(shop, anns_case, "04-13"))
    expect clerk.send(crediting(clerk, anns_case)) fails e and e.kind is :invalid
    expect file(clerk, anns_case).on_hold == 50
    expect listed.map(it => it.holder) == ["ann"]
  })
}

fn putting_back(shop: TestClient) -> ExportCall<()> {
  Server.workshop.restore(Seen.of(listing(shop, "CM-101")))
}

fn meter_is_back() -> Office {
  _ = ann_has_a_meter()
  staff = staff_on("04-13")
  staff.shop.send(receiving(staff.shop, anns_case, "04-13"))
  staff
}

test "a cracked cover holds up a case only until the meter is back in service" with test_tabs {
  play(() => {
    Office { clerk, shop } = meter_is_back()
    shop.send(taking_out(shop, "Cracked cover"))
    tab = clerk.open_tab("/desk")
    expect tab.texts(css(".problem p"))
      == ["The case can't be closed on CM-101's figures.", "It's out of service: Cracked cover"]
    expect tab.count(css("#returned li")) == 0
    tab.click("Cases")
    expect tab.has_text(css("tbody tr"), "Returned, meter in doubt")
    tab.click("ann")
    expect not tab.is_visible("Close the case")
    expect refusal(clerk, crediting(clerk, anns_case))
      == "CM-101 is out of service, so the case can't be closed on its figures."

    anns = joined("ann").open_tab("/cases/{anns_case}")
    expect anns.has_text(css(".lead"), "in doubt") and not anns.screen().contains("Cracked")

    shop.send(putting_back(shop))
    tab.visit("/desk")
    expect tab.count(css(".problem")) == 0 and tab.count(css("#returned li")) == 1
    clerk.send(crediting(clerk, anns_case))
  })
}

test "a fault that's found later changes no closed case" {
  play(() => {
    Office { clerk, shop } = meter_is_back()
    clerk.send(crediting(clerk, anns_case))
    closed = (file(clerk, anns_case), clerk.send(Server.cases.history(anns_case)))
    shop.send(taking_out(shop, "Reads 20% high"))
    expect clerk.send(Server.desk.problems()).is_empty() and file(clerk, anns_case) == closed.0
    shop.send(putting_back(shop))
    expect (file(clerk, anns_case), clerk.send(Server.cases.history(anns_case))) == closed
  })
}
