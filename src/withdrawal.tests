// What withdrawing a case does to its booking, its hold and its record.
import tasks
import test_tabs { css }
import server/scenarios { TestClient }
import ../share/days { on, span }
import ./account { joined }
import ./bookings
import ./cases
import ./catalog
import ./fixtures { Office, anns_case, booking, sample_office, small_office }
import ./helpers {
  delivering, file, job, moving, receiving, refusal, request_for, stamp, wait_until, withdrawing,
}
import ./main { play }
import ./overviews
import ./requests
import ./trips

with scenarios

// The only meter is CM-101. Ann has disputed $120.50, and asked for 8 March to 8 April.
fn ann_has_asked() -> (Office, TestClient) {
  (staff, ann) = (small_office(meters: ["CM-101"]), joined("ann"))
  _ = ann.send(Server.requests.open("100001", request_for(0)))
  (staff, ann)
}

fn only_meter_is_booked() -> (Office, TestClient) {
  (staff, ann) = ann_has_asked()
  staff.clerk.send(booking(staff.clerk, anns_case, "CM-101", 0))
  (staff, ann)
}

fn expect_withdrawn_by_ann(staff: Office, ann: TestClient) {
  listed = staff.clerk.send(Server.cases.list())
  expect listed[0].status is :dropped and listed[0].on_hold == 0 and listed[0].credit == 0
  history = ann.send(Server.cases.history(anns_case))
  expect history.last()?.text == "Withdrew the case. Released the hold on $120.50."
  expect history.last()?.author == "ann"
  expect staff.shop.send(Server.trips.list()).all.is_empty()
}

test "a customer withdraws a booked case from their own screen" with test_tabs {
  play(() => {
    (staff, ann) = only_meter_is_booked()
    tab = ann.open_tab("/cases/{anns_case}")
    tab.click("Withdraw")
    tab.type("Reason", "I misread the bill.")
    tab.click("Withdraw the case")
    expect tab.texts(css(".stats dd")) == ["Withdrawn", "$120.50", "$0.00", "8 Mar – 8 Apr"]
    expect_withdrawn_by_ann(staff, ann)
  })
}

test "a customer of the sample office withdraws a booked case" {
  play(() => {
    (admin, dennis) = (sample_office(), joined("dennis"))
    expect file(dennis, "410264-1").on_hold == 118.6
    dennis.send(withdrawing(dennis, "410264-1"))
    expect file(dennis, "410264-1").on_hold == 0
    expect admin.send(Server.trips.list()).all.all(it => it.case_id != "410264-1")
  })
}

test "a customer's withdrawal frees the meter for a neighbor" {
  play(() => {
    ((Office { clerk, .. }, ann), bo) = (only_meter_is_booked(), joined("bo"))
    expect not bo.send(Server.overviews.mine())[0].openings[0].has_meter
    ann.send(withdrawing(ann, anns_case))
    expect bo.send(Server.overviews.mine())[0].openings[0].has_meter
    bos = bo.send(Server.requests.open("100002", request_for(0)))
    clerk.send(booking(clerk, bos, "CM-101", 0))
    expect file(bo, bos).booking?.span == span("03-04", "04-12")
  })
}

test "a customer can't withdraw while the meter is at the home, but can once that's undone" {
  play(() => {
    (staff, ann) = only_meter_is_booked()
    wait_until("03-05")
    staff.shop.send(delivering(staff.shop, anns_case, "03-05"))
    expect refusal(ann, withdrawing(ann, anns_case))
      == "The check meter is at the home. The case stays open until it's back."
    expect file(ann, anns_case).booking?.progress == :out(on("03-05"))
      and file(ann, anns_case).on_hold == 120.5

    staff.shop.send(Server.trips.undo(job(staff.shop, anns_case)))
    ann.send(withdrawing(ann, anns_case))
    expect_withdrawn_by_ann(staff, ann)
  })
}

test "a neighbor and the shop can't withdraw a case, and its customer can't just cancel" {
  play(() => {
    (staff, ann) = only_meter_is_booked()
    for outsider in [joined("bo"), staff.shop] {
      expect outsider.send(withdrawing(ann, anns_case)) fails e and e.kind is :not_found
    }

    expect refusal(ann, Server.bookings.cancel(stamp(ann, anns_case)))
      == "Only a billing clerk can do that."
    kept = file(ann, anns_case)
    expect kept.booking?.instrument == "CM-101" and kept.booking?.span == span("03-04", "04-12")
    expect kept.status is :booked and kept.on_hold == 120.5
  })
}

test "a customer withdraws as the shop records the delivery, and just one of them succeeds" {
  play(() => {
    (Office { shop, .. }, ann) = only_meter_is_booked()
    wait_until("03-05")
    (clients, attempts) =
      ([ann, shop], [withdrawing(ann, anns_case), delivering(shop, anns_case, "03-05")])
    simulate(only: [], () => {
      statuses = tasks.map_index(2, i => clients[i].post_call(attempts[i]).status())
      after = file(ann, anns_case)
      if after.status is :dropped {
        expect statuses == [200, 400] and after.booking is none and after.on_hold == 0
      } else {
        expect statuses == [400, 200] and after.status is :out and after.on_hold == 120.5
      }
    })
  })
}

// ## Its reading days

test "a withdrawn case shows the same days on every screen after a reading moves" with test_tabs {
  play(() => {
    (Office { clerk, .. }, ann) = only_meter_is_booked()
    clerk.send(withdrawing(clerk, anns_case))
    clerk.send(moving(1, "04-08", "04-15"))

    tab = clerk.open_tab("/cases/{anns_case}")
    expect tab.texts(css(".stats dd")) == ["Withdrawn", "$120.50", "$0.00", "8 Mar – 8 Apr"]
    tab.visit("/cases")
    expect tab.texts(css("tbody tr")) == ["ann 100001-1 Withdrawn 8 Mar – 8 Apr 2027 $120.50 – –"]
    for account in [clerk.open_tab("/accounts/100001"), ann.open_tab("/")] {
      expect account.texts(css(".closed li"))
        == ["Case 100001-1 $120.50 disputed · 8 Mar – 8 Apr 2027 Withdrawn"]
    }
  })
}

test "a withdrawn case keeps its booking's days, and not those that were asked for" {
  play(() => {
    (Office { clerk, .. }, ann) = ann_has_asked()
    clerk.send(booking(clerk, anns_case, "CM-101", 1))
    expect file(ann, anns_case).booking?.span == span("04-06", "05-12")
    ann.send(withdrawing(ann, anns_case))
    expect file(ann, anns_case).period == span("04-08", "05-10")
    clerk.send(moving(2, "05-10", "05-12"))
    expect file(ann, anns_case).period == span("04-08", "05-10")
  })
}

test "a request follows a reading that moves, until it's withdrawn" {
  play(() => {
    (Office { clerk, .. }, ann) = ann_has_asked()
    clerk.send(moving(1, "04-08", "04-09"))
    ann.send(withdrawing(ann, anns_case))
    clerk.send(moving(1, "04-09", "04-15"))
    expect file(ann, anns_case).period == span("03-08", "04-09")
  })
}

test "a case that's withdrawn after its meter came back keeps its days, and the meter's stay" {
  play(() => {
    (Office { clerk, shop }, ann) = only_meter_is_booked()
    wait_until("03-09")
    shop.send(delivering(shop, anns_case, "03-05"))
    shop.send(receiving(shop, anns_case, "03-09"))
    ann.send(withdrawing(ann, anns_case))
    clerk.send(moving(1, "04-08", "04-15"))
    expect file(ann, anns_case).period == span("03-08", "04-08")
    chart = clerk.send(Server.catalog.chart_of("CM-101"))
    expect chart.diaries[0].entries.map(it => it.holder) == ["ann"]
    expect chart.diaries[0].entries[0].booking.progress == :back(span("03-05", "03-09"))
  })
}
