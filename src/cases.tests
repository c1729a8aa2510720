import test_tabs { css }
import server/scenarios { becomes_true, wait }
import ./account { joined }
import ./fixtures { Office, book_for, sample_office, small_office }
import ./helpers { delivering, entering, moving, wait_until }
import ./main { play }
import ./screens { drawn_days }

with scenarios

test "a customer sees their loan and its hold, and hears when a reading moves" with test_tabs {
  play(() => {
    clerk = small_office().clerk
    id = book_for(clerk, "100001", "CM-101", 0)
    tab = joined("ann").open_tab("/cases/{id}")
    expect tab.texts(css(".stats dd")) == ["Booked", "$120.50", "$120.50", "8 Mar – 8 Apr"]
    expect tab.is_visible("The check meter will be delivered between Thu 4 Mar and Mon 8 Mar.")
    expect drawn_days(tab, ".bar.loan", 7) == (3, 40)
    expect drawn_days(tab, ".loan + .mark", 7) == (7, 1)
      and drawn_days(tab, ".mark + .mark", 7) == (38, 1)

    clerk.send(moving(1, "04-08", "04-13"))
    expect becomes_true(
      15s,
      () => tab.has_text(css(".lead"), "no longer covers both official readings"),
    )
    expect not joined("bo").open_tab("/cases/{id}").screen().contains("120.50")
  })
}

test "a reading is listed once, with what was used since the last, even if its reply is lost"
    with test_tabs {
  play(() => {
    Office { clerk, shop } = small_office()
    id = book_for(clerk, "100001", "CM-101", 0)
    wait_until("03-10")
    shop.send(delivering(shop, id, "03-05"))
    clerk.send(entering(id, "03-08", 4000, 10))
    tab = joined("ann").open_tab("/cases/{id}")
    expect tab.is_visible(
      "Read both meters on Thu 8 Apr. The check meter is due back by Mon 12 Apr."
    )
    tab.type("Billing meter, kWh", "3031")
    tab.type("Check meter, kWh", "38")
    tab.click("Add reading")
    expect tab.is_visible("That's less than the 4,000 of Mon 8 Mar.")
    tab.type("Billing meter, kWh", "4031")
    tab.set_network(:lost_reply(1))
    tab.click("Add reading")
    wait(45s)
    expect tab.texts(css(".readings tbody tr"))
      == ["Mon 8 Mar 4,000 10 Remove", "Wed 10 Mar 4,031 +31 38 +28 Remove"]
    tab.click("Remove the reading of Mon 8 Mar")
    expect tab.texts(css(".readings tbody tr")) == ["Wed 10 Mar 4,031 38 Remove"]
  })
}

test "a clerk starts at the desk, and can list every case" with test_tabs {
  play(() => {
    tab = sample_office().open_tab("/")
    expect tab.address() == "/desk"
    tab.click("Cases")
    expect tab.is_visible("$1,450.04 is on hold, and $88.40 has been credited.")
    rows = tab.texts(css("tbody tr"))
    expect rows.size == 15
    expect rows.has(
      "Ruth Adler 420139-1 On loan, misses a reading 9 Feb – 15 Mar 2027 CM-106 $210.00 $210.00 –"
    )
    expect rows[14] == "Grace Whitlock 420346-1 Settled 11 Jan – 9 Feb 2027 CM-101 $88.40 – $88.40"
  })
}
