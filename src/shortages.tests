// A moved reading leaves Ann's loan short, and a clerk is about to give away the days that it
// needs.
import test_tabs { css }
import server/scenarios { TestClient }
import ../share/days { on }
import ./helpers { ann_has_a_meter, file, home_of, moving, request_for, staff_on }
import ./households { Details }
import ./main { play }
import ./requests
import ./rounds

with scenarios

const bos_case = "100002-1"

// It's 1 April. Bo's round is read on 16 April and 17 May, so he needs 14 April to 19 May.
fn bo_is_waiting() -> TestClient {
  _ = ann_has_a_meter()
  clerk = staff_on("04-01").clerk
  round = clerk.send(Server.rounds.add("South", on("04-16")))
  _ = clerk.send(Server.households.add("100002", Details { ..home_of("bo"), round }))
  _ = clerk.send(Server.requests.open("100002", request_for(0)))
  clerk
}

test "the booking screen names the home that needs a meter's days, and asks first" with test_tabs {
  play(() => {
    clerk = bo_is_waiting()
    clerk.send(moving(1, "04-09", "04-13"))
    tab = clerk.open_tab("/cases/{bos_case}/book")
    expect tab.is_visible("2 of 2 free from Wed 14 Apr to Wed 19 May.")
    tab.click("Book CM-101")
    expect file(clerk, bos_case).status is :requested
    expect tab.has_text(css("dialog"), "ann needs CM-101 for 5 Mar – 15 Apr")
  })
}
