import test_tabs { css }
import server/scenarios { becomes_true }
import ./fixtures { Office, book_for, small_office }
import ./helpers { adding_meter, file, request_for }
import ./main { play }
import ./people { invited }
import ./requests
import ./screens { drawn_days }

with scenarios

test "the catalog offers what's free across the readings, and says why the rest isn't"
    with test_tabs {
  play(() => {
    Office { clerk, shop } = small_office()
    shop.send(adding_meter("CM-103", due: "05-11"))
    shop.send(adding_meter("CM-301", supply: :three_phase))
    bos = book_for(clerk, "100002", "CM-101", 0)
    id = clerk.send(Server.requests.open("100001", request_for(1)))
    tab = clerk.open_tab("/cases/{id}")
    tab.click("Book a meter")
    expect tab.is_visible("1 of 3 free from Tue 6 Apr to Wed 12 May.")
    expect tab.texts(css("[id^=lane] .lane-note"))
      == ["Swap for CM-101", "Book CM-102", "Calibration ends 11 May"]
    expect drawn_days(tab, "#lane-CM-102 .window.free", 10) == (15, 37)
    tab.click("8 Mar – 8 Apr")
    expect tab.texts(css("#lane-CM-103 .lane-note")) == ["Book CM-103"]

    tab.click("Swap for CM-101")
    expect tab.is_visible("bo gets CM-102 instead, for the same dates.")
    tab.click("Swap and book")
    expect tab.texts(css(".stats dd")) == ["Booked", "$120.50", "$120.50", "8 Mar – 8 Apr"]
    expect file(clerk, bos).booking?.instrument == "CM-102"

    tab.click("Change booking")
    expect tab.texts(css("#lane-CM-101 .lane-note")) == ["Booked for this case"]
    tab.back()
    tab.click("Cancel booking")
    tab.click("Cancel the booking")
    expect tab.texts(css(".stats dd")) == ["Requested", "$120.50", "$0.00", "8 Apr – 10 May"]
  })
}

test "of two clerks who both see a meter as free, the slower is told that it has gone"
    with test_tabs {
  play(() => {
    (cleo, dee) = (small_office().clerk, invited("dee", :clerk).0)
    ids = ["100001", "100002"].map(
      number => cleo.send(Server.requests.open(number, request_for(0)))
    )
    (quick, slow) = (cleo.open_tab("/cases/{ids[0]}/book"), dee.open_tab("/cases/{ids[1]}/book"))
    slow.set_network(:late_request(2s))
    slow.click("Book CM-101")
    quick.click("Book CM-101")
    expect becomes_true(
      10s,
      () => slow.is_visible(
        "CM-101 has just been promised to another home, so nothing was changed."
      ),
    )
    expect file(cleo, ids[0]).on_hold == 120.5 and file(cleo, ids[1]).on_hold == 0
  })
}
