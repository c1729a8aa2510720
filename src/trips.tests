import test_tabs { css }
import server/scenarios { TestClient }
import ../share/days { on, span }
import ./account { signed_in }
import ./bookings { Choice }
import ./fixtures { Office, book_for, booking, sample_office, small_office }
import ./helpers {
  calibrating, delivering, file, job, receiving, refusal, replacing_certificate, stamp,
  taking_out_of_service, wait_until,
}
import ./main { play }
import ./people { invited }
import ./planner
import ./requests

with scenarios

test "a meter is delivered between its first promised day and the opening reading" {
  play(() => {
    Office { clerk, shop } = small_office()
    id = book_for(clerk, "100001", "CM-101", 0)
    expect refusal(shop, delivering(shop, id, "03-01")).contains("until Thu 4 Mar")
    expect refusal(shop, delivering(shop, id, "03-04")) == "That day hasn't come yet."
    wait_until("03-09")
    expect refusal(shop, delivering(shop, id, "03-09")).contains("missed the reading on Mon 8 Mar")
    expect refusal(clerk, delivering(shop, id, "03-08")) == "Only the meter shop can do that."
    shop.send(delivering(shop, id, "03-08"))
    expect refusal(shop, delivering(shop, id, "03-08")) == "That has been delivered already."

    expect refusal(clerk, Server.bookings.cancel(stamp(clerk, id)))
      .contains("hasn't been delivered")
    expect refusal(clerk, Server.requests.drop(stamp(clerk, id), "Paid."))
      .contains("is at the home")
    expect refusal(clerk, booking(clerk, id, "CM-102", 0)).contains("can't be sent")
    expect refusal(shop, receiving(shop, id, "03-07")) == "It was only delivered on Mon 8 Mar."
    shop.send(receiving(shop, id, "03-09"))
    expect file(clerk, id).booking?.progress == :back(span("03-08", "03-09"))
    expect file(clerk, id).on_hold == 120.5
  })
}

test "a meter that's late coming back, or faulty, can't go to the next home" {
  play(() => {
    staff = small_office()
    (first, next) =
      (book_for(staff.clerk, "100001", "CM-101", 0), book_for(staff.clerk, "100002", "CM-101", 2))
    wait_until("03-04")
    staff.shop.send(delivering(staff.shop, first, "03-04"))
    wait_until("05-07")
    shop = signed_in("sam")
    expect refusal(shop, delivering(shop, next, "05-07")).contains("still at another home")
    shop.send(receiving(shop, first, "05-07"))
    expect refusal(shop, delivering(shop, next, "05-06"))
      .contains("at another home until Fri 7 May")
    shop.send(taking_out_of_service(shop, "CM-101", "Cracked cover"))
    expect refusal(shop, delivering(shop, next, "05-07")) == "CM-101 is out of service."
  })
}

test "a mistaken return can be undone, until the meter is promised again" {
  play(() => {
    Office { clerk, shop } = small_office()
    id = book_for(clerk, "100001", "CM-101", 0)
    wait_until("03-04")
    shop.send(delivering(shop, id, "03-04"))
    shop.send(receiving(shop, id, "03-04"))
    shop.send(Server.trips.undo(job(shop, id)))
    expect job(shop, id).value.progress == :out(on("03-04"))

    shop.send(receiving(shop, id, "03-04"))
    _ = book_for(clerk, "100002", "CM-101", 1)
    expect refusal(shop, Server.trips.undo(job(shop, id))).contains("can't be undone")
  })
}

test "the shop can't deliver a booking that has been changed or canceled since it looked" {
  play(() => {
    Office { clerk, shop } = small_office()
    id = book_for(clerk, "100001", "CM-101", 0)
    wait_until("03-04")
    stale = delivering(shop, id, "03-04")
    clerk.send(booking(clerk, id, "CM-102", 0))
    expect refusal(shop, stale).contains("changed since")
    clerk.send(Server.requests.drop(stamp(clerk, id), "Paid."))
    expect refusal(shop, stale) == "That booking has been canceled."
  })
}

test "the shop works through its lists, which have no money in them" with test_tabs {
  play(() => {
    _ = sample_office()
    tab = invited("sam", :shop).0.open_tab("/shop")
    expect tab.texts(css("#deliveries .tag")) == ["CM-102", "CM-104", "CM-106"]
    expect tab.texts(css("#deliveries small"))[0] == "From Mon 1 Mar, for the reading on Wed 3 Mar."
    expect tab.texts(css("#collections small"))[..3] == [
      "It was due back on Tue 23 Feb.",
      "After the reading on Wed 3 Mar, and by Fri 5 Mar.",
      "The reading has moved to Mon 15 Mar. Ask the clerk first.",
    ]
    expect tab.texts(css("#bench .tag")) == ["CM-108", "CM-109"] and not tab.screen().contains("$")

    tab.click("Record delivery for Dennis Pruitt")
    tab.click("Record delivery")
    expect tab.texts(css("#deliveries .tag")) == ["CM-104", "CM-106"]
    tab.click("Record return for Marta Okafor")
    expect tab.has_text(css(".alert"), "The closing reading isn't until Wed 3 Mar.")
    tab.click("Record return")
    expect tab.texts(css("#returns .tag")) == ["CM-105", "CM-103"]
    tab.click("Undo for Marta Okafor")
    tab.click("Undo the return")
    expect tab.texts(css("#returns .tag")) == ["CM-103"]
  })
}

test "a mistaken delivery can be undone for a week" {
  play(() => {
    Office { clerk, shop } = small_office()
    id = book_for(clerk, "100001", "CM-101", 0)
    wait_until("03-12")
    shop.send(delivering(shop, id, "03-05"))
    shop.send(Server.trips.undo(job(shop, id)))
    shop.send(delivering(shop, id, "03-04"))
    expect refusal(shop, Server.trips.undo(job(shop, id))).contains("over a week ago")
  })
}

// Ann kept CM-101 until 7 May, and it's booked for Bo from the 6th. It's now the 10th.
fn bo_follows_ann() -> (Office, Text, Text) {
  Office { clerk, shop } = small_office()
  anns = book_for(clerk, "100001", "CM-101", 0)
  wait_until("03-04")
  shop.send(delivering(shop, anns, "03-04"))
  bos = book_for(clerk, "100002", "CM-101", 2)
  wait_until("05-10")
  staff = Office { clerk: signed_in("cleo"), shop: signed_in("sam") }
  staff.shop.send(receiving(staff.shop, anns, "05-07"))
  (staff, anns, bos)
}

fn lend_again(clerk: TestClient, id: Str) {
  slot = clerk.send(Server.planner.plan(id)).sheets[0].slot
  clerk.send(Server.bookings.book(stamp(clerk, id), Choice { slot, instrument: "CM-102" }))
}

test "a delivery can't be dated to when the meter was at a home that has since been lent another" {
  play(() => {
    (Office { clerk, shop }, anns, bos) = bo_follows_ann()
    lend_again(clerk, anns)
    expect refusal(shop, delivering(shop, bos, "05-06"))
      == "CM-101 was at another home until Fri 7 May."
    shop.send(delivering(shop, bos, "05-07"))
  })
}

test "a return can't be undone once the meter has been to a home that has since been lent another" {
  play(() => {
    (Office { clerk, shop }, anns, bos) = bo_follows_ann()
    shop.send(delivering(shop, bos, "05-07"))
    shop.send(receiving(shop, bos, "05-10"))
    lend_again(clerk, bos)
    expect refusal(shop, Server.trips.undo(job(shop, anns))).contains("can't be undone")
  })
}

test "a return can't be undone once the meter has been to another home and back, all on the same day" {
  play(() => {
    (Office { shop, .. }, anns, bos) = bo_follows_ann()
    shop.send(delivering(shop, bos, "05-07"))
    shop.send(receiving(shop, bos, "05-07"))
    expect refusal(shop, Server.trips.undo(job(shop, anns))).contains("can't be undone")
  })
}

test "a return can't be undone if the calibration has been corrected to end before the loan" {
  play(() => {
    Office { clerk, shop } = small_office()
    id = book_for(clerk, "100001", "CM-101", 0)
    wait_until("03-04")
    shop.send(delivering(shop, id, "03-04"))
    shop.send(receiving(shop, id, "03-04"))
    shop.send(replacing_certificate(shop, "CM-101", "01-04", "04-11"))
    expect refusal(shop, Server.trips.undo(job(shop, id))).contains("can't be undone")
  })
}

test "a forgotten delivery can be recorded until the loan's last day" {
  today: Str = each("04-12", "04-13")
  play(() => {
    id = book_for(small_office().clerk, "100001", "CM-101", 0)
    wait_until(today)
    shop = signed_in("sam")
    status = shop.post_call(delivering(shop, id, "03-05")).status()
    expect status == if today == "04-12" { 200 } else { 400 }
  })
}

test "a delivery can't be dated before a day when the meter was being calibrated" {
  play(() => {
    Office { clerk, shop } = small_office()
    id = book_for(clerk, "100001", "CM-101", 0)
    wait_until("03-10")
    shop.send(calibrating(shop, "CM-101", "03-09", "12-31"))
    expect refusal(shop, delivering(shop, id, "03-08"))
      == "CM-101 was in the shop to be calibrated on Tue 9 Mar."
    shop.send(calibrating(shop, "CM-101", "03-08", "12-31"))
    shop.send(delivering(shop, id, "03-08"))
  })
}

test "a calibration can't be dated to when the meter was at a home, even once it's back" {
  is_lent_again = each(false, true)
  play(() => {
    (Office { clerk, shop }, anns, _) = bo_follows_ann()
    if is_lent_again { lend_again(clerk, anns) }
    for day in ["03-05", "05-06"] {
      expect refusal(shop, calibrating(shop, "CM-101", day, "12-31"))
        == "CM-101 was at a home from Thu 4 Mar to Fri 7 May."
    }

    for day in ["03-04", "05-07"] {
      shop.send(replacing_certificate(shop, "CM-101", day, "12-31"))
    }
  })
}
