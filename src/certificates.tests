// A certificate that's dated on or before a delivery replaces the one that the meter went out
// under.
import calls { Seen }
import test_tabs { BrowserTab, css }
import server/scenarios { TestClient }
import ../share/days { on, span }
import ./fixtures { Office, ann_is_booked, anns_case, bos_case, staff_on }
import ./helpers {
  calibrating, crediting, delivering, file, home_of, lending, listing, moving, receiving, refusal,
  request_for, wait_until, withdrawing,
}
import ./households
import ./main { play }
import ./requests
import ./workshop

with scenarios

// CM-101 went out to Ann under a certificate from 1 February to 13 April, and her closing reading
// has moved to the 15th. It's now the 16th.
fn lapsed_at_anns(is_back: Bool = true) -> Office {
  shop = ann_is_booked().shop
  shop.send(calibrating(shop, "CM-101", "02-01", "04-13"))
  wait_until("03-05")
  shop.send(delivering(shop, anns_case, "03-05"))
  staff_on("04-01").clerk.send(moving(1, "04-09", "04-15"))
  staff = staff_on("04-16")
  if is_back { staff.shop.send(receiving(staff.shop, anns_case, "04-16")) }
  staff
}

fn enter(tab: BrowserTab, done: Str, due: Str) {
  tab.type("Calibrated on", done)
  tab.type("Good until", due)
  tab.click("Record calibration")
}

fn settles_nothing(clerk: TestClient) -> Bool {
  refusal(clerk, crediting(clerk, anns_case)).contains("settles nothing")
}

test "the shop is asked about a mistyped year, so a lapsed meter still settles nothing"
    with test_tabs {
  is_back = each(true, false)
  play(() => {
    Office { clerk, shop } = lapsed_at_anns(is_back)
    before = (listing(shop, "CM-101"), file(clerk, anns_case))
    tab = shop.open_tab("/catalog/CM-101")
    enter(tab, "2026-04-16", "2028-04-16")
    expect (listing(shop, "CM-101"), file(clerk, anns_case)) == before
    expect tab.has_text(
      css("dialog"),
      "It went to ann on 5 Mar 2027, under a certificate from 1 Feb 2027 to 13 Apr 2027.",
    )
    tab.click("Cancel")
    expect (listing(shop, "CM-101"), file(clerk, anns_case)) == before

    if not is_back { shop.send(receiving(shop, anns_case, "04-16")) }
    enter(tab, "2027-04-16", "2028-04-16")
    expect tab.count(css("dialog")) == 0
    expect tab.texts(css(".lane-note")) == ["Calibrated to 16 Apr 2028"] and settles_nothing(clerk)
  })
}

test "a certificate that really was wrong is corrected with a yes, and the case can be closed"
    with test_tabs {
  play(() => {
    Office { clerk, shop } = lapsed_at_anns()
    tab = shop.open_tab("/catalog/CM-101")
    enter(tab, "2027-02-01", "2028-02-01")
    expect settles_nothing(clerk)
    tab.click("Replace it")
    clerk.send(crediting(clerk, anns_case))
  })
}

test "the same slip is refused without a yes" {
  play(() => {
    Office { clerk, shop } = lapsed_at_anns(each(true, false))
    before = (listing(shop, "CM-101"), file(clerk, anns_case))
    (done, due) = (days.plus(on("04-16"), -365), days.plus(on("04-16"), 366))
    expect refusal(shop, Server.workshop.calibrate(Seen.of(before.0), done, due))
      == "That would replace the certificate that CM-101 went to ann under. It needs a yes for that home, so nothing was saved."
    expect (listing(shop, "CM-101"), file(clerk, anns_case)) == before
  })
}

// CM-101 has been calibrated again, and is booked for Bo from 6 May, which is today.
fn bo_is_next() -> Office {
  Office { clerk, shop } = lapsed_at_anns()
  shop.send(calibrating(shop, "CM-101", "04-16", "12-31"))
  _ = clerk.send(Server.households.add("100002", home_of("bo")))
  id = clerk.send(Server.requests.open("100002", request_for(2)))
  clerk.send(lending(clerk, id, "CM-101", span("05-06", "06-11")))
  staff_on("05-06")
}

test "each home is named, with the dates of its certificate if they're on record" with test_tabs {
  play(() => {
    Office { clerk, shop } = bo_is_next()
    shop.send(delivering(shop, bos_case, "05-06"))
    tab = shop.open_tab("/catalog/CM-101")
    enter(tab, "2027-04-20", "2027-05-20")
    expect tab.count(css("dialog")) == 0 and tab.screen().contains("promised until Fri 11 Jun")

    enter(tab, "2027-03-05", "2028-03-05")
    expect tab.has_text(
      css("dialog"),
      "It went to ann on 5 Mar 2027, under a certificate that's no longer on record. "
        + "It went to bo on 6 May 2027, under a certificate from 16 Apr 2027 to 31 Dec 2027. "
        + "This one, from 5 Mar 2027 to 5 Mar 2028, replaces it",
    )
    tab.click("Replace it")
    clerk.send(crediting(clerk, anns_case))
  })
}

test "a yes doesn't cover a home that got the meter while the shop was being asked" with test_tabs {
  play(() => {
    Office { clerk, shop } = bo_is_next()
    tab = shop.open_tab("/catalog/CM-101")
    enter(tab, "2027-02-01", "2028-02-01")
    shop.send(delivering(shop, bos_case, "05-06"))
    tab.click("Replace it")
    expect tab.screen().contains("went to bo under. It needs a yes") and settles_nothing(clerk)
  })
}

test "nobody is asked about a closed case, or a meter that hasn't been delivered" {
  play(() => {
    Office { clerk, shop } = bo_is_next()
    clerk.send(withdrawing(clerk, anns_case))
    shop.send(calibrating(shop, "CM-101", "02-01", "12-31"))
  })
}
