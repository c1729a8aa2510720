import tasks
import server/scenarios { kill, start, wait }
import ../share/days { on, span }
import ./account { joined }
import ./cases
import ./fixtures { ann_is_booked, anns_case, book_for, booking, small_office }
import ./helpers { file, home_of, listing, moving, refusal, request_for, stamp }
import ./households
import ./main { play }
import ./people { invited }
import ./planner
import ./requests
import ./workshop

with scenarios

test "a booking covers both readings and holds the amount, and canceling it undoes both" {
  play(() => {
    (staff, ann) = (small_office(), joined("ann"))
    id = ann.send(Server.requests.open("100001", request_for(0)))
    expect file(ann, id).on_hold == 0
    for outsider in [copy ann, copy staff.shop] {
      expect refusal(outsider, booking(staff.clerk, id, "CM-101", 0))
        == "Only a billing clerk can do that."
    }

    staff.clerk.send(booking(staff.clerk, id, "CM-101", 0))
    expect file(ann, id).on_hold == 120.5 and file(ann, id).booking?.span == span("03-04", "04-12")
    expect ann.send(Server.bookings.cancel(stamp(ann, id))) fails e and e.kind is :forbidden
    staff.clerk.send(Server.bookings.cancel(stamp(ann, id)))
    expect file(ann, id).on_hold == 0 and file(ann, id).booking is none
    _ = book_for(staff.clerk, "100002", "CM-101", 0)
  })
}

test "three clerks book one instrument at the same moment, and just one gets it" {
  play(() => {
    clerks = [small_office().clerk, invited("dee", :clerk).0, invited("eve", :clerk).0]
    ids = ["100001", "100002", "100003"].map(
      number => clerks[0].send(Server.requests.open(number, request_for(0)))
    )
    attempts = ids.map(id => booking(clerks[0], id, "CM-101", 0))
    simulate(only: [], () => {
      replies = tasks.map_index(3, i => clerks[i].post_call(attempts[i]))
      expect replies.map(reply => reply.status()).sorted() == [200, 400, 400]
    })

    expect ids.count(id => file(clerks[0], id).on_hold > 0) == 1
  })
}

test "a refused change leaves the booking and its hold untouched" {
  play(() => {
    staff = small_office()
    staff.shop.send(helpers.adding_meter("CM-103", due: "05-11"))
    id = book_for(staff.clerk, "100001", "CM-101", 0)
    _ = book_for(staff.clerk, "100002", "CM-102", 1)
    before = file(staff.clerk, id)

    expect refusal(staff.clerk, booking(staff.clerk, id, "CM-103", 1))
      == "CM-103 is only calibrated until Tue 11 May, so nothing was changed."
    expect refusal(staff.clerk, booking(staff.clerk, id, "CM-102", 1))
      == "CM-102 has just been promised to another home, so nothing was changed."
    expect refusal(staff.clerk, booking(staff.clerk, id, "CM-999", 1)).contains("can't be sent")
    raise = calls.Edit.of(request_for(0), request_for(0, amount: 900))
    expect refusal(staff.clerk, Server.requests.correct(id, raise)).contains("is on hold")
    expect file(staff.clerk, id) == before
  })
}

test "a swap moves both loans, and keeps both holds" {
  play(() => {
    clerk = small_office().clerk
    (anns, bos) = (book_for(clerk, "100001", "CM-101", 0), book_for(clerk, "100002", "CM-102", 0))
    made_up = Swap { case_id: bos, holder: "bo", to: "CM-102" }
    expect refusal(clerk, booking(clerk, anns, "CM-102", 0, made_up)).contains("no longer possible")
    clerk.send(booking(clerk, anns, "CM-102", 0, Swap { ..made_up, to: "CM-101" }))
    expect file(clerk, anns).booking?.instrument == "CM-102" and file(clerk, anns).on_hold == 120.5
    expect file(clerk, bos).booking?.instrument == "CM-101" and file(clerk, bos).on_hold == 120.5
  })
}

test "a swap is refused if the booking that was in the way has been canceled meanwhile" {
  play(() => {
    clerk = ann_is_booked().clerk
    _ = clerk.send(Server.households.add("100002", home_of("bo")))
    bos = clerk.send(Server.requests.open("100002", request_for(0)))
    sheet = copy clerk.send(Server.planner.plan(bos)).sheets[0]
    swap = Swap { case_id: anns_case, holder: "ann", to: "CM-102" }
    expect sheet.slot.readings == span("03-09", "04-09") and sheet.offers[0].verdict == :swap(swap)
    choice = Choice { slot: sheet.slot, instrument: "CM-101", swap }
    swapping = Server.bookings.book(stamp(clerk, bos), choice)

    clerk.send(Server.bookings.cancel(stamp(clerk, anns_case)))
    expect clerk.send(Server.cases.history(anns_case)).last()?.text
      == "Canceled the booking, and released the hold on $50.00."
    expect refusal(clerk, swapping) == "That swap is no longer needed, so nothing was changed."
    expect file(clerk, bos).status is :requested and file(clerk, bos).on_hold == 0
  })
}

test "a screen that's behind can't book old dates, or undo a colleague's booking" {
  play(() => {
    clerk = small_office().clerk
    id = clerk.send(Server.requests.open("100001", request_for(0)))
    (march, april, may) = (
      booking(clerk, id, "CM-101", 0),
      booking(clerk, id, "CM-101", 1),
      booking(clerk, id, "CM-101", 2),
    )
    wait(96h)
    expect refusal(clerk, march).contains("moved or passed")
    clerk.send(moving(1, "04-08", "04-09"))
    expect refusal(clerk, april).contains("moved or passed")
    clerk.send(booking(clerk, id, "CM-102", 2))
    expect refusal(clerk, may).contains("has changed since you saw it")
  })
}

test "a calibration can't be cut short under a booking" {
  play(() => {
    staff = small_office()
    _ = book_for(staff.clerk, "100001", "CM-101", 0)
    seen = Seen.of(listing(staff.shop, "CM-101"))
    expect refusal(staff.shop, Server.workshop.calibrate(seen, on("03-01"), on("04-11")))
      .contains("promised until Mon 12 Apr")
    staff.shop.send(Server.workshop.calibrate(seen, on("03-01"), on("04-12")))
  })
}

test "a booking is saved once, with its hold, even if the server crashes or its disk fails" {
  play(() => {
    clerk = small_office().clerk
    id = clerk.send(Server.requests.open("100001", request_for(0)))
    (same_call, call) =
      (clerk.with_header("idempotency-key", "first"), booking(clerk, id, "CM-101", 0))
    _ = simulate(() => same_call.post_call(call))
    same_call.send(call)
    kill()
    start([])
    expect file(clerk, id).on_hold == 120.5 and file(clerk, id).booking?.instrument == "CM-101"
    expect clerk.send(Server.cases.history(id)).size == 2
  })
}
