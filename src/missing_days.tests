// The days that the desk draws in red, beside a loan that needs attention.
import calls { Seen }
import test_tabs { css }
import server/scenarios { TestClient }
import ./account { signed_in }
import ./helpers {
  Office, ann_is_booked, anns_case, delivering, drawn_days, listing, moving, receiving, staff_on,
}
import ./main { play }
import ./sample { sample_office }
import ./workshop

with scenarios

fn take_out(shop: TestClient, tag: Str) {
  shop.send(Server.workshop.withdraw(Seen.of(listing(shop, tag)), "Reads 20% high"))
}

test "a loan that's only in doubt has no missing days, until its closing reading moves"
    with test_tabs {
  play(() => {
    _ = ann_is_booked()
    Office { clerk, shop } = staff_on("04-12")
    shop.send(delivering(shop, anns_case, "03-08"))
    shop.send(receiving(shop, anns_case, "04-12"))
    take_out(shop, "CM-101")
    tab = clerk.open_tab("/desk")
    expect tab.texts(css(".trouble")) == ["The case can't be closed on CM-101's figures."]
    expect tab.count(css(".lacking")) == 0

    // The timeline starts on 1 March, and the red shows from under the loan for 13 to 15 April.
    clerk.send(moving(1, "04-09", "04-13"))
    tab.reload()
    expect drawn_days(tab, ".back", 7) == (7, 36) and drawn_days(tab, ".lacking", 7) == (7, 39)
  })
}

test "Edith's loan in the sample has none once her meter is found to have misread" with test_tabs {
  play(() => {
    _ = sample_office()
    admin = signed_in("admin")
    take_out(admin, "CM-103")
    admin.send(Server.workshop.restore(Seen.of(listing(admin, "CM-103")), false))
    tab = admin.open_tab("/rounds/5")
    expect tab.texts(css(".problem h3")) == ["Edith Crane"] and tab.count(css(".lacking")) == 0
  })
}
