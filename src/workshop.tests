import test_tabs { css }
import server/scenarios
import ../share/days { on }
import ./fixtures { Office, empty_office }
import ./helpers { adding_meter, listing, refusal, returning_to_service, taking_out_of_service }
import ./main { play }
import ./people { invited }

with scenarios

test "the shop adds an instrument once, and a clerk can't" {
  play(() => {
    Office { clerk, shop } = empty_office()
    expect refusal(clerk, adding_meter("CM-101")) == "Only the meter shop can do that."
    shop.send(adding_meter("CM-101"))
    expect refusal(shop, adding_meter("CM-101")) == "CM-101 is already in the catalog."
  })
}

test "a calibration needs dates that make sense, and doesn't overwrite a newer one" {
  play(() => {
    shop = invited("sam", :shop).0
    shop.send(adding_meter("CM-101"))
    seen = Seen.of(listing(shop, "CM-101"))
    today = on("03-01")
    expect refusal(shop, Server.workshop.calibrate(seen, on("03-02"), on("12-31")))
      .contains("hasn't come")
    expect refusal(shop, Server.workshop.calibrate(seen, today, today)).contains("has to be after")
    expect refusal(shop, Server.workshop.calibrate(seen, today, days.plus(today, 3650)))
      .contains("five years")

    shop.send(Server.workshop.calibrate(seen, today, on("12-31")))
    expect refusal(shop, Server.workshop.calibrate(seen, today, on("10-01")))
      .contains("changed since")
    expect listing(shop, "CM-101").calibration.due == on("12-31")
  })
}

test "a calibration lasts five years at most, to the day" {
  (today, last) = (on("03-01"), Date { year: 2032, month: 3, day: 1 })
  expect certificate(today, last, today).due == last
  expect certificate(today, days.plus(last, 1), today) fails e and e.message.contains("five years")
}

test "an instrument goes out of service, and comes back" {
  play(() => {
    shop = invited("sam", :shop).0
    shop.send(adding_meter("CM-101"))
    shop.send(taking_out_of_service(shop, "CM-101", "Cracked cover"))
    expect listing(shop, "CM-101").fault == "Cracked cover"
    shop.send(returning_to_service(shop, "CM-101", true))
    expect listing(shop, "CM-101").fault is none
  })
}

test "the shop keeps an instrument through the page, which a clerk can only read" with test_tabs {
  play(() => {
    tab = invited("sam", :shop).0.open_tab("/catalog")
    tab.click("Add instrument")
    tab.type("Tag", "101")
    tab.type("Model", "Corvin S1")
    tab.click("Add to the catalog")
    expect tab.is_visible("Write CM- and three digits, as in CM-104.")
    tab.type("Tag", "CM-101")
    tab.click("Add to the catalog")

    tab.click("CM-101")
    tab.type("Good until", "2027-09-30")
    tab.click("Record calibration")
    expect tab.texts(css(".lane-note")) == ["Calibrated to 30 Sep 2027"]
    tab.type("What's wrong with it?", "Cracked cover")
    tab.click("Take out of service")

    clerks = invited("cleo", :clerk).0.open_tab("/catalog/CM-101")
    expect clerks.is_visible("Out of service: Cracked cover")
      and clerks.count(css("main button")) == 0
  })
}
