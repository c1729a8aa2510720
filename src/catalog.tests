import test_tabs { css }
import server/scenarios { TestClient }
import ../share/days { span }
import ./account { joined, signed_in }
import ./fixtures {
  Office, ann_has_a_meter, anns_case, anns_meter_is_back, book_for, rename_ann, small_office,
  staff_on,
}
import ./helpers {
  adding_meter, crediting, delivering, lending, receiving, wait_until, withdrawing,
}
import ./main { play }
import ./people { invited }
import ./screens { drawn_days }

test "the catalog starts empty, and is only for the office" with scenarios {
  play(() => {
    expect invited("sam", :shop).0.send(Server.catalog.chart(0)).diaries.is_empty()
    expect joined("ann").send(Server.catalog.chart(0)) fails e and e.kind is :forbidden
  })
}

test "the catalog draws each loan and calibration on its own days" with scenarios, test_tabs {
  play(() => {
    Office { clerk, shop } = small_office()
    shop.send(adding_meter("CM-103", due: "05-31"))
    id = book_for(clerk, "100001", "CM-102", 0)

    // The 18 weeks start on 1 February, so 4 March is 31 days in, and 1 June is 120.
    tab = clerk.open_tab("/catalog")
    expect tab.texts(css(".bar.loan")) == ["ann (booked, 4 Mar – 12 Apr)"]
    expect drawn_days(tab, "#lane-CM-102 .loan", 18) == (31, 40)
    expect drawn_days(tab, "#lane-CM-102 .today", 18) == (28, 1)
    expect drawn_days(tab, ".bar.lapsed", 18) == (120, 6)
    expect tab.texts(css("#lane-CM-103 .lane-note")) == ["Calibrated to 31 May 2027"]
    tab.click("Later →")
    expect drawn_days(tab, "#lane-CM-102 .loan", 18) == (0, 15)
    tab.close()

    // Now they start on 15 March, and the meter is three days late.
    wait_until("03-05")
    shop.send(delivering(shop, id, "03-05"))
    wait_until("04-15")
    shop_tab = signed_in("sam").open_tab("/catalog")
    expect drawn_days(shop_tab, ".bar.late", 18) == (29, 3) and shop_tab.count(css(".loan a")) == 0
  })
}

test "a returned loan is still drawn once its case has been lent a meter again"
    with scenarios, test_tabs {
  tag: Str = each("CM-102", "CM-101")
  play(() => {
    _ = ann_has_a_meter()
    Office { clerk, shop } = staff_on("03-22")
    shop.send(receiving(shop, anns_case, "03-22"))
    clerk.send(lending(clerk, anns_case, tag, span("04-07", "05-12")))

    tab = clerk.open_tab("/catalog")
    expect tab.texts(css("#lane-CM-101 .loan.back")) == ["ann (back, 5 Mar – 22 Mar)"]
    expect tab.texts(css("#lane-{tag} .loan.booked")) == ["ann (booked, 7 Apr – 12 May)"]
    expect tab.count(css(".bar.loan")) == 2

    // The 18 weeks start on 22 February, so 5 March is 11 days in.
    expect drawn_days(tab, ".bar.back", 18) == (11, 18)
    tab.click("CM-101")
    expect tab.texts(css(".bar.back")) == ["ann (back, 5 Mar – 22 Mar)"]
  })
}

fn names_drawn(shop: TestClient) -> List<Text> {
  shop.send(Server.catalog.chart(0)).diaries.flat_map(diary => diary.entries.map(it => it.holder))
}

test "a case's loans follow its account's name until it's closed, and then keep it" with scenarios {
  play(() => {
    Office { clerk, shop } = anns_meter_is_back()
    rename_ann(clerk, "ann", "Ann Lee")
    expect names_drawn(shop) == ["Ann Lee"]
    match each("settle", "withdraw", "lend again and withdraw") {
      "settle" => clerk.send(crediting(clerk, anns_case))
      "withdraw" => clerk.send(withdrawing(clerk, anns_case))
      else => {
        clerk.send(lending(clerk, anns_case, "CM-102", span("05-06", "06-11")))
        clerk.send(withdrawing(clerk, anns_case))
      }
    }

    rename_ann(clerk, "Ann Lee", "Cy")
    expect names_drawn(shop) == ["Ann Lee"]
  })
}
