// The days that the desk draws in red, beside a loan that needs attention.
import test_tabs { css }
import server/scenarios { TestClient }
import ./account { signed_in }
import ./fixtures { Office, ann_is_booked, anns_case, sample_office, staff_on }
import ./helpers {
  delivering, moving, putting_off, receiving, returning_to_service, taking_out_of_service,
}
import ./main { play }
import ./screens { drawn_days }

with scenarios

test "a loan that's only in doubt has no missing days, until its closing reading moves"
    with test_tabs {
  play(() => {
    _ = ann_is_booked()
    Office { clerk, shop } = staff_on("04-12")
    shop.send(delivering(shop, anns_case, "03-08"))
    shop.send(receiving(shop, anns_case, "04-12"))
    shop.send(taking_out_of_service(shop, "CM-101", "Reads 20% high"))
    tab = clerk.open_tab("/desk")
    expect tab.texts(css(".trouble")) == ["The case can't be closed on CM-101's figures."]
    expect tab.count(css(".lacking")) == 0

    // The timeline starts on 1 March, and the red shows from under the loan for 13 to 15 April.
    clerk.send(moving(1, "04-09", "04-13"))
    tab.reload()
    expect drawn_days(tab, ".back", 7) == (7, 36) and drawn_days(tab, ".lacking", 7) == (7, 39)
  })
}

test "Edith's loan in the sample has none once her meter is found to have misread" with test_tabs {
  play(() => {
    _ = sample_office()
    admin = signed_in("admin")
    admin.send(taking_out_of_service(admin, "CM-103", "Reads 20% high"))
    admin.send(returning_to_service(admin, "CM-103", false))
    tab = admin.open_tab("/rounds/5")
    expect tab.texts(css(".problem h3")) == ["Edith Crane"] and tab.count(css(".lacking")) == 0
  })
}

// ## Each kind of loan
// CM-101 is out of service in all of these, so that Ann's loan is on the desk either way.

// Whether any red shows before the loan, and whether any shows after it.
fn red_ends(clerk: TestClient) -> (Bool, Bool) {
  tab = clerk.open_tab("/desk")
  loan = tab.bounding_box(css(".loan:not(.lacking)"))
  if tab.count(css(".lacking")) == 0 { return (false, false) }
  red = tab.bounding_box(css(".lacking"))
  (red.x < loan.x - 1.0, red.x + red.width > loan.x + loan.width + 1.0)
}

test "a booking has red just at the ends where a reading has moved out of its reach"
    with test_tabs {
  (opening, closing) = (each("03-08", "03-10"), each("04-08", "04-12"))
  play(() => {
    Office { clerk, shop } = ann_is_booked()
    clerk.send(moving(0, "03-09", opening))
    clerk.send(moving(1, "04-09", closing))
    shop.send(taking_out_of_service(shop, "CM-101", "Reads 20% high"))
    expect red_ends(clerk) == (opening == "03-08", closing == "04-12")
  })
}

test "a returned loan has red only if it came back before its closing reading" with test_tabs {
  (delivered, returned) = (each("03-05", "03-09"), each("04-08", "04-09", "04-13"))
  play(() => {
    _ = ann_is_booked()
    Office { clerk, shop } = staff_on("04-13")
    shop.send(delivering(shop, anns_case, delivered))
    shop.send(receiving(shop, anns_case, returned))
    shop.send(taking_out_of_service(shop, "CM-101", "Reads 20% high"))
    expect red_ends(clerk) == (false, returned == "04-08")
  })
}

test "an agreed collection has red only if it isn't after the closing reading" with test_tabs {
  closing = each("04-19", "04-20")
  play(() => {
    _ = ann_is_booked()
    Office { clerk, shop } = staff_on("04-13")
    shop.send(delivering(shop, anns_case, "03-08"))
    shop.send(putting_off(shop, anns_case, "04-20"))
    clerk.send(moving(1, "04-09", closing))
    shop.send(taking_out_of_service(shop, "CM-101", "Reads 20% high"))
    expect red_ends(clerk) == (false, closing == "04-20")
  })
}
