// A clerk runs a delivered loan on into a later period, and puts it back.
import server/scenarios { TestClient }
import ../share/days { Span, span }
import ./helpers { Office, ann_has_a_meter, anns_case, lending, staff_on }
import ./main { play }
import ./planner
import ./readings { entering }

with scenarios

// Ann has entered a reading, and on 1 April her loan is run on to 12 May.
fn anns_loan_is_run_on() -> Office {
  ann_has_a_meter().clerk.send(entering("03-05", 4000, 10))
  staff = staff_on("04-01")
  staff.clerk.send(lending(staff.clerk, anns_case, "CM-101", span("03-05", "05-12")))
  staff
}

fn periods_offered(clerk: TestClient) -> List<Span> {
  clerk.send(Server.planner.plan(anns_case)).sheets
    .filter(it => it.offers.any(offer => offer.verdict is :free))
    .map(it => it.slot.readings)
}

test "a loan that was run on can be put back, until the day that it would have been due" {
  today: Str = each("04-01", "04-13", "04-14")
  play(() => {
    _ = anns_loan_is_run_on()
    all = [span("03-09", "04-09"), span("04-09", "05-10"), span("05-10", "06-09")]
    expect periods_offered(staff_on(today).clerk)
      == if today == "04-14" { all[1..] } else { all[..] }
  })
}
