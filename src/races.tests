// Two changes that are each fine alone, and would break a rule together, are sent at the same
// moment.
import calls { Edit, ExportCall, Seen }
import tasks
import server/scenarios
import ../share/days { on, span }
import ./account { joined, signed_in }
import ./batches
import ./billing { Ledger }
import ./cases
import ./fixtures {
  Clerks, Office, ann_has_a_meter, anns_case, anns_meter_is_back, bo_is_locked, book_for, booking,
  small_office, staff_on, two_bookings,
}
import ./helpers {
  crediting, delivering, file, home_of, job, lending, listing, putting_off, receiving, request_for,
  taking_out_of_service, wait_until, withdrawing,
}
import ./households { Details }
import ./main { play }
import ./offers { Swap }
import ./requests
import ./trips
import ./workshop

with scenarios

// Just one has to succeed, and the other is refused with a reason.
fn does_clerk_win(staff: Office, clerks: ExportCall<()>, shops: ExportCall<()>) -> Bool {
  statuses = tasks.map_index(2, i => {
    if i == 0 {
      staff.clerk.post_call(clerks).status()
    } else {
      staff.shop.post_call(shops).status()
    }
  })

  expect statuses.sorted() == [200, 400]
  statuses[0] == 200
}

test "a clerk books a meter as the shop shortens its calibration" {
  play(() => {
    staff = small_office()
    id = staff.clerk.send(Server.requests.open("100001", request_for(0)))
    lending = booking(staff.clerk, id, "CM-101", 0)
    seen = Seen.of(listing(staff.shop, "CM-101"))
    shortening = Server.workshop.calibrate(seen, on("03-01"), on("04-11"))
    is_booked = simulate(only: [], () => does_clerk_win(staff, lending, shortening))
    expect file(staff.clerk, id).on_hold == if is_booked { 120.5 } else { 0 }
    expect listing(staff.shop, "CM-101").calibration.due
      == on(if is_booked { "12-01" } else { "04-11" })
  })
}

test "a clerk books a returned meter as the shop undoes its return" {
  play(() => {
    staff = small_office()
    Office { clerk, shop } = staff
    anns = book_for(clerk, "100001", "CM-101", 0)
    bos = clerk.send(Server.requests.open("100002", request_for(1)))
    wait_until("03-04")
    shop.send(delivering(shop, anns, "03-04"))
    shop.send(receiving(shop, anns, "03-04"))
    (lending, undoing) = (booking(clerk, bos, "CM-101", 1), Server.trips.undo(job(shop, anns)))
    is_booked = simulate(only: [], () => does_clerk_win(staff, lending, undoing))
    expect file(clerk, anns).status == if is_booked { :back } else { :out }
    expect file(clerk, bos).status == if is_booked { :booked } else { :requested }
  })
}

test "a clerk swaps a meter away as the shop delivers it" {
  play(() => {
    staff = small_office()
    Office { clerk, shop } = staff
    (anns, bos) = (book_for(clerk, "100001", "CM-101", 0), book_for(clerk, "100002", "CM-102", 0))
    wait_until("03-04")
    trading = booking(clerk, anns, "CM-102", 0, Swap { case_id: bos, holder: "bo", to: "CM-101" })
    delivery = delivering(shop, bos, "03-04")
    is_swapped = simulate(only: [], () => does_clerk_win(staff, trading, delivery))
    expect file(clerk, anns).booking?.instrument == if is_swapped { "CM-102" } else { "CM-101" }
    expect file(clerk, bos).booking?.instrument == if is_swapped { "CM-101" } else { "CM-102" }
    expect file(clerk, bos).status == if is_swapped { :booked } else { :out }
  })
}

test "a clerk books a meter's next days as the shop puts off collecting it" {
  play(() => {
    _ = ann_has_a_meter()
    staff = staff_on("04-13")
    Office { clerk, shop } = staff
    _ = clerk.send(Server.households.add("100002", home_of("bo")))
    bos = clerk.send(Server.requests.open("100002", request_for(2)))
    bos_loan = lending(clerk, bos, "CM-101", span("05-06", "06-11"))
    delay = putting_off(shop, anns_case, "05-06")
    is_booked = simulate(only: [], () => does_clerk_win(staff, bos_loan, delay))
    expect file(clerk, anns_case).booking?.span.last
      == on(if is_booked { "04-13" } else { "05-06" })
    expect file(clerk, bos).status == if is_booked { :booked } else { :requested }
  })
}

test "an admin and the shop put off one collection to different days" {
  play(() => {
    _ = ann_has_a_meter()
    (shop, admin) = (staff_on("04-13").shop, signed_in("admin"))
    (admins, shops) =
      (putting_off(admin, anns_case, "04-22"), putting_off(shop, anns_case, "04-20"))
    staff = Office { clerk: copy admin, shop }
    is_admins = simulate(only: [], () => does_clerk_win(staff, admins, shops))
    expect file(admin, anns_case).booking?.span.last
      == on(if is_admins { "04-22" } else { "04-20" })
    expect admin.send(Server.cases.history(anns_case)).count(it => it.text.contains("Put off")) == 1
  })
}

test "a clerk closes a case as the shop takes its meter out of service" {
  play(() => {
    Office { clerk, shop } = anns_meter_is_back()
    closing = crediting(clerk, anns_case)
    doubting = taking_out_of_service(shop, "CM-101", "Reads 20% high")
    statuses = simulate(only: [], () => tasks.map_index(2, i => {
      if i == 0 { clerk.post_call(closing).status() } else { shop.post_call(doubting).status() }
    }))

    // The shop is never refused, and its line in the history shows that it came first.
    is_doubted =
      clerk.send(Server.cases.history(anns_case)).any(it => it.text.contains("out of service"))
    expect statuses == [if is_doubted { 400 } else { 200 }, 200]
    expect file(clerk, anns_case).status == if is_doubted { :back } else { :settled }
  })
}

test "a customer opens a case as a clerk gives the account to a new one" {
  play(() => {
    (clerk, ann, bo) = (small_office().clerk, joined("ann"), joined("bo"))
    opening = Server.requests.open("100001", request_for(0))
    change = Edit.of(home_of("ann"), Details { ..home_of("bo"), holder: "ann" })
    handing_over = Server.households.update("100001", change, each(none, some(:new_customer)))
    statuses = simulate(only: [], () => tasks.map_index(2, i => {
      if i == 0 { ann.post_call(opening).status() } else { clerk.post_call(handing_over).status() }
    }))

    expect statuses == [200, 400] or statuses == [404, 200]
    expect bo.post_call(Server.cases.one(anns_case)).status() == 404
  })
}

test "two clerks each make a batch as a customer withdraws" {
  play(() => {
    (Clerks { cleo, dee }, ann) = (two_bookings(), joined("ann"))
    leaving = withdrawing(ann, anns_case)
    statuses = simulate(only: [], () => tasks.map_index(3, i => match i {
      0 => cleo.post_call(Server.batches.make()).status()
      1 => dee.post_call(Server.batches.make()).status()
      else => ann.post_call(leaving).status()
    }))

    expect statuses == [200, 400, 200] or statuses == [400, 200, 200]
    ledger = cleo.send(Server.billing.ledger())
    expect ledger.batches.map(it => it.made.by) == [if statuses[0] == 200 { "cleo" } else { "dee" }]
    has_release = cleo.send(Server.batches.file(1)).contains("release")
    expect ledger.unposted.map(it => it.batch) == [1, 1, if has_release { 1 } else { none }]
  })
}

test "two clerks confirm a batch with different answers, and one is saved whole" {
  play(() => {
    Clerks { cleo, dee } = two_bookings()
    _ = cleo.send(Server.batches.make())
    statuses = simulate(only: [], () => tasks.map_index(2, i => match i {
      0 => cleo.post_call(Server.batches.confirm(1, [])).status()
      else => dee.post_call(Server.batches.confirm(1, bo_is_locked)).status()
    }))

    expect statuses.sorted() == [200, 400]
    Ledger { posted, unposted, batches, .. } = cleo.send(Server.billing.ledger())
    if statuses[0] == 200 {
      expect batches[0].confirmed?.by == "cleo" and batches[0].rejections.is_empty()
      expect posted == 1284.5 and unposted.is_empty()
    } else {
      expect batches[0].confirmed?.by == "dee" and batches[0].rejections == bo_is_locked
      expect posted == 50 and unposted.map(it => (it.number, it.batch)) == [(2, none)]
    }
  })
}
