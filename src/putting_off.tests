// Nobody is at home when the shop calls for Ann's meter, so it agrees another day.
import calls { Seen }
import test_tabs { BrowserTab, css }
import time { Date }
import server/scenarios { TestClient, anonymous, kill, start, wait }
import ../share/days { on, span }
import ./account { joined, signed_in }
import ./billing
import ./case { Event }
import ./cases
import ./desk
import ./fixtures {
  Office, ann_has_a_meter, ann_is_booked, anns_case, book_for, sample_office, small_office,
  staff_on,
}
import ./helpers {
  crediting, delivering, entering, file, home_of, job, lending, listing, moving, putting_off,
  receiving, refusal, replacing_certificate, request_for, returning_to_service,
  taking_out_of_service, wait_until,
}
import ./households { Details }
import ./main { play }
import ./people { invited }
import ./planner
import ./requests
import ./rounds { ReadingDay }
import ./trips
import ./troubles { Trouble }
import ./workshop

with scenarios

// Ann has entered both of her readings, and CM-101 is due back on Tuesday 13 April.
fn nobody_is_home(today: Str) -> Office {
  shop = ann_is_booked().shop
  shop.send(Server.workshop.calibrate(Seen.of(listing(shop, "CM-101")), on("01-04"), next_january))
  wait_until("03-05")
  shop.send(delivering(shop, anns_case, "03-05"))
  staff = staff_on(today)
  ann = joined("ann")
  ann.send(entering(anns_case, "03-09", 4000, 10))
  ann.send(entering(anns_case, "04-09", 4500, 410))
  staff
}

const next_january = days.plus(on("12-31"), 4)

// It's 13 April, and Sam has just put the collection off to the 20th.
fn put_off_for_a_week() -> Office {
  staff = nobody_is_home("04-13")
  staff.shop.send(putting_off(staff.shop, anns_case, "04-20"))
  staff
}

fn history(clerk: TestClient) -> List<Event> { clerk.send(Server.cases.history(anns_case)) }

fn due_day(clerk: TestClient) -> Text {
  days.short(file(clerk, anns_case).booking?.span.last else panic("she has a loan"))
}

fn troubles_on_desk(clerk: TestClient) -> List<Trouble> {
  clerk.send(Server.desk.problems()).map(it => it.trouble)
}

// Returns the id of a new request, from a home whose round is first read on that day.
fn request_from(clerk: TestClient, number: Str, first_reading: Str) -> Text {
  round = clerk.send(Server.rounds.add("Round {number}", on(first_reading)))
  _ = clerk.send(Server.households.add(number, Details { ..home_of("home{number}"), round }))
  clerk.send(Server.requests.open(number, request_for(0)))
}

test "putting off a collection changes the due day and adds a line, and nothing else" {
  play(() => {
    Office { clerk, shop } = nobody_is_home("04-13")
    (before, lines, ledger) =
      (file(clerk, anns_case), history(clerk), clerk.send(Server.billing.ledger()))
    shop.send(putting_off(shop, anns_case, "04-20"))

    after = file(clerk, anns_case)
    expect after.booking?.span == span("03-05", "04-20")
    expect after.period == span("03-09", "04-09")
      and after.on_hold == 50
      and after.stage == before.stage
    expect after.readings.size == 2 and after.readings == before.readings
    expect clerk.send(Server.billing.ledger()) == ledger
    text: Text = "Put off collecting CM-101 from Tue 13 Apr to Tue 20 Apr."
    expect history(clerk) == lines + [Event { day: on("04-13"), author: "sam", text }]
    expect troubles_on_desk(staff_on("04-20").clerk).is_empty()
  })
}

test "an overdue loan leaves the desk and frees its meter's later days, until it's overdue again" {
  play(() => {
    Office { clerk, shop } = nobody_is_home("04-15")
    _ = clerk.send(Server.households.add("100002", home_of("bo")))
    bos = clerk.send(Server.requests.open("100002", request_for(2)))
    sheet = copy clerk.send(Server.planner.plan(bos)).sheets[0]
    expect sheet.slot.needed == span("05-06", "06-11")
      and sheet.offers[0].verdict is :blocked(:overdue)
    expect troubles_on_desk(clerk) == [:overdue]

    shop.send(putting_off(shop, anns_case, "04-20"))
    expect troubles_on_desk(clerk).is_empty()
    expect clerk.send(Server.planner.plan(bos)).sheets[0].offers[0].verdict is :free

    later = staff_on("04-21")
    expect troubles_on_desk(later.clerk) == [:overdue]
    later.shop.send(putting_off(later.shop, anns_case, "04-23"))
    expect troubles_on_desk(later.clerk).is_empty() and due_day(later.clerk) == "Fri 23 Apr"
  })
}

test "the new day is a working day after the old one, and within 30 days" {
  play(() => {
    Office { clerk, shop } = nobody_is_home("04-13")
    before = (file(clerk, anns_case), history(clerk))
    for (day, reason) in [
      ("04-12", "That day has already passed."),
      ("04-13", "It's due back on Tue 13 Apr, so choose a later day."),
      ("04-17", "Choose a working day, from Monday to Friday."),
      ("04-18", "Choose a working day, from Monday to Friday."),
      ("05-14", "Choose a day within 30 days, by Thu 13 May."),
    ] {
      expect refusal(shop, putting_off(shop, anns_case, day)) == reason
    }

    for text in ["0001-01-01", "9999-12-31"] {
      far = Date.parse(text) else panic("that's a day")
      expect shop.post_call(Server.trips.put_off(job(shop, anns_case), far)).status() == 400
    }

    expect (file(clerk, anns_case), history(clerk)) == before
    shop.send(putting_off(shop, anns_case, "05-13"))
    expect file(clerk, anns_case).period == span("03-09", "04-09")
  })
}

test "an overdue loan can be put off to today, but no earlier" {
  play(() => {
    shop = nobody_is_home("04-15").shop
    expect refusal(shop, putting_off(shop, anns_case, "04-14")) == "That day has already passed."
    shop.send(putting_off(shop, anns_case, "04-15"))
  })
}

test "the meter can still come back early, and the case closes on the same readings" {
  play(() => {
    _ = put_off_for_a_week()
    Office { clerk, shop } = staff_on("04-16")
    shop.send(receiving(shop, anns_case, "04-16"))
    clerk.send(crediting(clerk, anns_case))
    closed = file(clerk, anns_case)
    expect closed.status is :settled and closed.period == span("03-09", "04-09")
  })
}

test "the extra days can cover a reading that's moved, and the due day stays" {
  play(() => {
    _ = put_off_for_a_week()
    clerk = staff_on("04-14").clerk
    reading = ReadingDay { round: 1, index: 1, day: on("04-09") }
    expect clerk.send(Server.desk.preview_move(reading, on("04-15")))
      == :possible(loan_count: 1, uncovered: [])
    clerk.send(moving(1, "04-09", "04-15"))
    expect troubles_on_desk(clerk).is_empty() and due_day(clerk) == "Tue 20 Apr"
  })
}

test "a collection that's agreed for the day after the closing reading covers it" with test_tabs {
  play(() => {
    _ = put_off_for_a_week()
    clerk = staff_on("04-14").clerk
    reading = ReadingDay { round: 1, index: 1, day: on("04-09") }
    expect clerk.send(Server.desk.preview_move(reading, on("04-19")))
      == :possible(loan_count: 1, uncovered: [])
    clerk.send(moving(1, "04-09", "04-19"))
    expect troubles_on_desk(clerk).is_empty()
    (case, list) = (clerk.open_tab("/cases/{anns_case}"), clerk.open_tab("/cases"))
    expect case.texts(css(".lead"))
      == ["Read both meters on Mon 19 Apr. The check meter is due back by Tue 20 Apr."]
    expect not list.screen().contains("misses a reading")

    clerk.send(moving(1, "04-19", "04-20"))
    expect troubles_on_desk(clerk) == [:misses_closing]
    list.reload()
    expect list.screen().contains("misses a reading")
  })
}

test "a loan that hasn't been put off still needs two working days for its return" {
  play(() => {
    _ = ann_has_a_meter()
    clerk = staff_on("04-01").clerk
    clerk.send(moving(1, "04-09", "04-12"))
    expect troubles_on_desk(clerk) == [:misses_closing]
  })
}

test "it can only be put off while the meter is at the home" {
  play(() => {
    id = book_for(small_office().clerk, "100001", "CM-101", 0)
    shop = staff_on("04-08").shop
    expect refusal(shop, putting_off(shop, id, "04-20")) == "CM-101 isn't at that home."
    shop.send(delivering(shop, id, "03-04"))
    shop.send(receiving(shop, id, "04-08"))
    expect refusal(shop, putting_off(shop, id, "04-20")) == "CM-101 isn't at that home."
  })
}

test "a clerk, the customer and a visitor can't put it off, and an admin can" {
  play(() => {
    Office { clerk, shop } = nobody_is_home("04-13")
    call = putting_off(shop, anns_case, "04-20")
    for (outsider, status) in [(copy clerk, 403), (signed_in("ann"), 403), (anonymous(), 401)] {
      expect outsider.post_call(call).status() == status
    }

    expect due_day(clerk) == "Tue 13 Apr"
    signed_in("admin").send(call)
    expect due_day(clerk) == "Tue 20 Apr"
  })
}

test "an admin leaves the collection from their own home to the shop" {
  play(() => {
    _ = ann_has_a_meter()
    (shop, ann) = (staff_on("04-13").shop, invited("ann", :admin).0)
    expect refusal(ann, putting_off(ann, anns_case, "04-20"))
      == "Account 100001 has your email on file, so the meter shop has to do this."
    shop.send(putting_off(shop, anns_case, "04-20"))
  })
}

test "it can't be put off into another home's days, and the first of those is named" {
  play(() => {
    Office { clerk, shop } = nobody_is_home("04-13")
    (later, sooner) =
      (request_from(clerk, "100002", "05-12"), request_from(clerk, "100003", "04-22"))
    clerk.send(
      Server.rounds.move_reading(
        Seen.of(ReadingDay { round: 3, index: 1, day: on("05-24") }),
        on("04-27"),
      )
    )
    clerk.send(lending(clerk, later, "CM-101", span("05-10", "06-16")))
    clerk.send(lending(clerk, sooner, "CM-101", span("04-20", "04-29")))
    for day in ["04-20", "05-13"] {
      expect refusal(shop, putting_off(shop, anns_case, day))
        == "CM-101 is promised to another home from Tue 20 Apr. A clerk has to move that booking first."
    }

    shop.send(putting_off(shop, anns_case, "04-19"))
    clerk.send(lending(clerk, sooner, "CM-102", span("04-20", "04-29")))
    shop.send(putting_off(shop, anns_case, "04-20"))
  })
}

test "it can't be put off past the meter's calibration date" {
  play(() => {
    shop = nobody_is_home("04-13").shop
    shop.send(replacing_certificate(shop, "CM-101", "01-04", "04-20"))
    expect refusal(shop, putting_off(shop, anns_case, "04-21"))
      == "CM-101 is only calibrated until Tue 20 Apr."
    shop.send(putting_off(shop, anns_case, "04-20"))
  })
}

test "a meter that's in doubt can be put off, and stays in doubt" {
  has_misread = each(false, true)
  play(() => {
    Office { clerk, shop } = nobody_is_home("04-15")
    shop.send(taking_out_of_service(shop, "CM-101", "Reads 20% high"))
    if has_misread { shop.send(returning_to_service(shop, "CM-101", false)) }

    shop.send(putting_off(shop, anns_case, "04-20"))
    expect troubles_on_desk(clerk) == [:in_doubt]
  })
}

test "it's put off once, even if the server crashes or its disk fails" {
  play(() => {
    Office { clerk, shop } = nobody_is_home("04-13")
    (sam, call) =
      (shop.with_header("idempotency-key", "later"), putting_off(shop, anns_case, "04-20"))
    line_count = history(clerk).size
    _ = simulate(() => sam.post_call(call))
    sam.send(call)
    kill()
    start([])
    expect due_day(clerk) == "Tue 20 Apr" and history(clerk).size == line_count + 1
  })
}

// ## The screens

fn choose(tab: BrowserTab, day: Str) {
  tab.type("Collect it on", "2027-{day}")
  tab.click("Put off the collection")
}

fn instructions(tab: BrowserTab) -> List<Text> { tab.texts(css("#collections li > div > small")) }

test "the shop puts it off from its list, and every screen gives the new day" with test_tabs {
  play(() => {
    Office { clerk, shop } = nobody_is_home("04-13")
    tab = shop.open_tab("/shop")
    tab.click("Put off for ann")
    choose(tab, "04-17")
    expect tab.has_text(css("dialog"), "Choose a working day, from Monday to Friday.")
    choose(tab, "04-20")
    expect not tab.is_visible("Put off the collection")
    expect instructions(tab) == ["Collect it on Tue 20 Apr, after the reading on Fri 9 Apr."]
    for address in ["/catalog", "/catalog/CM-101"] {
      tab.visit(address)
      expect tab.attribute(css("#lane-CM-101 .loan"), "data-tip") == "5 Mar – 20 Apr"
    }

    anns = signed_in("ann").open_tab("/")
    for address in ["/", "/cases/{anns_case}"] {
      anns.visit(address)
      expect anns.texts(css(".lead")) == [
        "Both reading days have passed, and the meter shop will collect the check meter on Tue 20 Apr.",
      ]
      expect anns.texts(css(".stats dd")) == ["On loan", "$50.00", "$50.00", "9 Mar – 9 Apr"]
    }

    expect anns.texts(css(".history li")).last()
      == "Put off collecting CM-101 from Tue 13 Apr to Tue 20 Apr. 13 Apr 2027 · sam"
  })
}

test "the screens call it overdue only after the new day" with test_tabs {
  (today, instruction, trouble_count) = each(
    ("04-20", "Collect it on Tue 20 Apr, after the reading on Fri 9 Apr.", 0),
    ("04-21", "It was due back on Tue 20 Apr.", 1),
  )

  play(() => {
    _ = put_off_for_a_week()
    Office { clerk, shop } = staff_on(today)
    expect instructions(shop.open_tab("/shop")) == [instruction]
    expect clerk.open_tab("/desk").count(css(".trouble")) == trouble_count
    expect clerk.open_tab("/catalog").count(css("#lane-CM-101 .late")) == trouble_count
  })
}

test "the shop is told if a reading moves past the new day" with test_tabs {
  play(() => {
    Office { clerk, shop } = put_off_for_a_week()
    clerk.send(moving(1, "04-09", "04-21"))
    expect instructions(shop.open_tab("/shop"))
      == ["It was put off to Tue 20 Apr. The reading has moved to Wed 21 Apr. Ask the clerk first."]
  })
}

test "only a collection can be put off, and it then moves down the list" with test_tabs {
  play(() => {
    _ = sample_office()
    tab = invited("sam", :shop).0.open_tab("/shop")
    before = tab.texts(css("#collections .tag"))
    expect tab.count(css("button", text: "Put off")) == before.size
    tab.click(css("#collections li:first-child button", text: "Put off"))
    choose(tab, "03-04")
    expect tab.texts(css("#collections .tag")) == [before[1], before[0]] + before[2..]
  })
}

test "a form that was opened before someone else put it off is refused" with test_tabs {
  has_heard = each(false, true)
  play(() => {
    Office { clerk, shop } = nobody_is_home("04-13")
    (sams, admins) = (shop.open_tab("/shop"), signed_in("admin").open_tab("/shop"))
    stale = putting_off(shop, anns_case, "04-22")
    for tab in [sams, admins] { tab.click("Put off for ann") }
    if not has_heard { admins.set_network(:offline) }
    choose(sams, "04-20")
    wait(15s)
    expect admins.is_visible("Its present due day is Tue 20 Apr.") == has_heard
    admins.set_network(:ok)
    choose(admins, "04-22")
    expect admins.has_text(css("dialog"), "changed")
    expect refusal(shop, stale).contains("changed since")
    kill()
    start([])
    expect due_day(clerk) == "Tue 20 Apr"
  })
}

test "the booking screen keeps the new day, and warns that other readings replace it"
    with test_tabs {
  play(() => {
    Office { clerk, shop } = put_off_for_a_week()
    tab = clerk.open_tab("/cases/{anns_case}/book")
    expect tab.texts(css("#lane-CM-101 .lane-note")) == ["Booked for this case"]
    expect tab.texts(css(".alert")) == [
      "The meter shop has agreed to collect the meter on Tue 20 Apr. Changing the booking replaces that day.",
    ]
    tab.click("9 Apr – 10 May")
    tab.click("Book CM-101")
    expect instructions(shop.open_tab("/shop"))
      == ["After the reading on Mon 10 May, and by Wed 12 May."]
  })
}

test "the booking screen doesn't ask for the day after an agreed collection" with test_tabs {
  play(() => {
    Office { clerk, shop } = put_off_for_a_week()
    clerk.send(moving(1, "04-09", "04-19"))
    if each(true, false) {
      shop.send(replacing_certificate(shop, "CM-101", "01-04", "04-20"))
    } else {
      next = request_from(clerk, "100002", "04-23")
      expect clerk.send(Server.planner.plan(next)).sheets[0].offers[0].needed_by.is_empty()
      clerk.send(lending(clerk, next, "CM-101", span("04-21", "05-26")))
    }

    tab = clerk.open_tab("/cases/{anns_case}/book")
    expect tab.texts(css("#lane-CM-101 .lane-note")) == ["Booked for this case"]
    expect tab.texts(css(".lead"))
      == ["The meter is at the home, and the agreed collection covers these readings."]
  })
}

test "the desk gives the agreed day and asks before Apply replaces it" with test_tabs {
  play(() => {
    clerk = put_off_for_a_week().clerk
    clerk.send(moving(1, "04-09", "04-20"))
    before = (file(clerk, anns_case), history(clerk))
    tab = clerk.open_tab("/desk")
    expect tab.texts(css(".remedies li span")) == ["Keep CM-101 there until Thu 22 Apr."]
    tab.click("Apply CM-101 for ann")
    expect due_day(clerk) == "Tue 20 Apr"
    expect tab.has_text(css("dialog"), "agreed to collect the meter on Tue 20 Apr.")
    tab.click("Cancel")
    expect (file(clerk, anns_case), history(clerk)) == before

    tab.click("Apply CM-101 for ann")
    tab.click("Replace it")
    expect due_day(clerk) == "Thu 22 Apr" and troubles_on_desk(clerk).is_empty()
  })
}

test "every way to change a booking gives its agreed day first, if it has one" with test_tabs {
  set_time_limit(2m)
  (is_put_off, needs_swap) = (each(true, false), each(false, true))
  address: Text = each("/desk", "/rounds/1", "/cases/{anns_case}/book")
  play(() => {
    Office { clerk, shop } = nobody_is_home("04-13")
    if is_put_off { shop.send(putting_off(shop, anns_case, "04-20")) }
    if needs_swap {
      next = request_from(clerk, "100002", "04-26")
      clerk.send(lending(clerk, next, "CM-101", span("04-22", "05-28")))
    }

    clerk.send(moving(1, "04-09", "04-20"))
    (tab, before) = (clerk.open_tab(address), due_day(clerk))
    var was_told = false, button = css(".remedies button, .lane-note button")
    for _ in 0..3 {
      if due_day(clerk) != before { break }
      was_told = was_told or tab.screen().contains("agreed to collect the meter on Tue 20 Apr")
      tab.click(button)
      button = css("dialog button:last-child")
    }

    expect due_day(clerk) == "Thu 22 Apr" and was_told == is_put_off
  })
}
