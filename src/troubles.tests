// What the desk and the shop's list say of each way that Ann's loan can go wrong.
import test_tabs
import server/scenarios { TestClient }
import ./cases
import ./fixtures { Office, ann_is_booked, anns_case, staff_on }
import ./helpers {
  calibrating, delivering, file, moving, receiving, taking_out_of_service, wait_until,
}
import ./main { play }
import ./screens { shown }

with scenarios

// The trouble, and then its remedies.
fn advice(clerk: TestClient) -> List<Text> {
  shown(clerk, "/desk", ".trouble, .remedies li > span")
}

test "a booking that would leave too late for its reading is brought forward" with test_tabs {
  play(() => {
    Office { clerk, shop } = ann_is_booked()
    clerk.send(moving(0, "03-09", "03-04"))
    expect advice(clerk)[0] == "CM-101 leaves on Fri 5 Mar, too late for the reading on Thu 4 Mar."
    expect shown(shop, "/shop", "#deliveries small")
      == ["The reading has moved. Wait for the clerk."]

    clerk.open_tab("/desk").click("Apply CM-101 for ann")
    expect clerk.send(Server.cases.history(anns_case)).last()?.text
      == "Changed the booking to CM-101 for 2 Mar – 13 Apr."
    expect clerk.send(Server.cases.entries(anns_case)).size == 1
  })
}

test "a missed delivery leaves a later period, and the hold stays even if nothing is free"
    with test_tabs {
  play(() => {
    _ = ann_is_booked()
    Office { clerk, shop } = staff_on("03-10")
    missed = "CM-101 wasn't delivered for the reading on Tue 9 Mar."
    expect advice(clerk) == [
      missed,
      "Send CM-101 for 7 Apr – 12 May, to test a later period.",
      "Send CM-102 for 7 Apr – 12 May, to test a later period.",
    ]
    expect shown(shop, "/shop", "#deliveries small") == ["It was needed by Tue 9 Mar."]

    for tag in ["CM-101", "CM-102"] { shop.send(taking_out_of_service(shop, tag, "Cracked cover")) }

    expect advice(clerk)
      == [missed, "Nothing is free for these readings or later ones, even with a swap."]
    expect file(clerk, anns_case).on_hold == 50
  })
}

test "a meter whose calibration ends before a moved reading can't stay, and another is sent later"
    with test_tabs {
  play(() => {
    shop = ann_is_booked().shop
    shop.send(calibrating(shop, "CM-101", "02-01", "04-13"))
    wait_until("03-05")
    shop.send(delivering(shop, anns_case, "03-05"))
    clerk = staff_on("04-01").clerk
    clerk.send(moving(1, "04-09", "04-15"))
    expect advice(clerk)[1..]
      == ["It can't stay any longer. Once it's back, lend again for a later period."]

    later = staff_on("04-16")
    later.shop.send(receiving(later.shop, anns_case, "04-16"))
    expect advice(later.clerk) == [
      "CM-101's calibration ran out before the reading on Thu 15 Apr.",
      "Send CM-102 for 6 May – 11 Jun, to test a later period.",
    ]
    expect shown(later.clerk, "/catalog", "#lane-CM-101 .lane-note") == ["Lapsed 13 Apr 2027"]
  })
}
