// A clerk runs a delivered loan on into a later period, and puts it back.
import test_tabs { css }
import server/scenarios { TestClient }
import ../share/days { Span, on, span }
import ./fixtures { Office, ann_has_a_meter, anns_case, staff_on }
import ./helpers { entering, file, home_of, lending, request_for, taking_out_of_service }
import ./households { Details }
import ./main { play }
import ./planner
import ./requests
import ./rounds

with scenarios

// Ann has entered a reading, and on 1 April her loan is run on to 12 May.
fn anns_loan_is_run_on() -> Office {
  ann_has_a_meter().clerk.send(entering(anns_case, "03-05", 4000, 10))
  staff = staff_on("04-01")
  staff.clerk.send(lending(staff.clerk, anns_case, "CM-101", span("03-05", "05-12")))
  staff
}

fn periods_offered(clerk: TestClient) -> List<Span> {
  clerk.send(Server.planner.plan(anns_case)).sheets
    .filter(it => it.offers.any(offer => offer.verdict is :free))
    .map(it => it.slot.readings)
}

test "a loan that was run on can be put back, until the day that it would have been due" {
  today: Str = each("04-01", "04-13", "04-14")
  play(() => {
    _ = anns_loan_is_run_on()
    all = [span("03-09", "04-09"), span("04-09", "05-10"), span("05-10", "06-09")]
    expect periods_offered(staff_on(today).clerk)
      == if today == "04-14" { all[1..] } else { all[..] }
  })
}

test "putting it back keeps the hold and the readings, and frees the later days" with test_tabs {
  play(() => {
    clerk = anns_loan_is_run_on().clerk
    round = clerk.send(Server.rounds.add("South", on("04-16")))
    _ = clerk.send(Server.households.add("100002", Details { ..home_of("bo"), round }))
    bos = clerk.send(Server.requests.open("100002", request_for(0)))
    bos_loan = lending(clerk, bos, "CM-101", span("04-14", "05-19"))
    expect clerk.send(bos_loan) fails e and e.message.contains("promised to another home")

    before = file(clerk, anns_case)
    tab = clerk.open_tab("/cases/{anns_case}/book")
    tab.click("9 Mar – 9 Apr (requested)")
    expect not tab.screen().contains("will be cleared")
    tab.click("Book CM-101")
    expect tab.texts(css(".stats dd")) == ["On loan", "$50.00", "$50.00", "9 Mar – 9 Apr"]
    after = file(clerk, anns_case)
    expect after.booking?.span == span("03-05", "04-13") and after.stage == before.stage
    expect after.readings.size == 1 and after.readings == before.readings
    clerk.send(bos_loan)
  })
}

test "it can go back two periods at once, even while its meter is out of service" {
  play(() => {
    Office { clerk, shop } = anns_loan_is_run_on()
    clerk.send(lending(clerk, anns_case, "CM-101", span("03-05", "06-11")))
    shop.send(taking_out_of_service(shop, "CM-101", "Cracked cover"))
    expect periods_offered(clerk) == [span("03-09", "04-09"), span("04-09", "05-10")]
    clerk.send(lending(clerk, anns_case, "CM-101", span("03-05", "04-13")))
    expect file(clerk, anns_case).period == span("03-09", "04-09")
  })
}
