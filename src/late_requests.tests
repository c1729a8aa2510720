// A request that nobody books before its meter would have had to leave.
import calls { Edit }
import test_tabs { css }
import server/scenarios { TestClient }
import ../share/days { span }
import ./account { joined, signed_in }
import ./bookings
import ./fixtures { ann_is_booked, anns_case, sample_office }
import ./helpers { file, lending, moving, request_for, stamp, wait_until, withdrawing }
import ./main { play }
import ./planner
import ./requests

with scenarios

const notice = "needs later readings"

// Ann's request is for 9 March to 9 April, so a meter would have to leave on the 5th.
fn ann_is_waiting() -> TestClient {
  clerk = ann_is_booked().clerk
  clerk.send(Server.bookings.cancel(stamp(clerk, anns_case)))
  clerk
}

// Which of the screens that show her request have the notice.
fn notices(clerk: TestClient, ann: TestClient) -> List<Bool> {
  screens: List<(TestClient, Text)> = [
    (ann, "/"),
    (ann, "/cases/{anns_case}"),
    (clerk, "/cases/{anns_case}"),
    (clerk, "/accounts/100001"),
    (clerk, "/desk"),
  ]

  screens.map(((reader, address)) => {
    tab = reader.open_tab(address)
    has_notice = tab.screen().contains(notice)
    tab.close()
    has_notice
  })
}

test "a request says that it needs later readings once it's too late, until it has them"
    with test_tabs {
  is_booked = each(false, true)
  play(() => {
    (clerk, ann) = (ann_is_waiting(), joined("ann"))
    wait_until("03-05")
    expect notices(clerk, ann) == [false; 5]
    wait_until("03-06")
    expect notices(clerk, ann) == [true; 5]
    expect ann.open_tab("/").texts(css(".stats dd"))
      == ["Requested", "$50.00", "$0.00", "9 Mar – 9 Apr"]

    if is_booked {
      clerk.send(lending(clerk, anns_case, "CM-101", span("04-07", "05-12")))
    } else {
      later = Edit.of(request_for(0, amount: 50), request_for(1, amount: 50))
      _ = ann.send(Server.requests.correct(anns_case, later))
    }

    expect file(ann, anns_case).period == span("04-09", "05-10")
    expect notices(clerk, ann) == [false; 5]
  })
}

test "in the sample on 25 March, the desk says so of Victor's request and Sofia's" with test_tabs {
  play(() => {
    _ = sample_office()
    wait_until("03-25")
    expect signed_in("admin").open_tab("/desk").texts(css("#requests li div")) == [
      "Victor Amato $352.90 · 19 Mar – 19 Apr Too late to book, so it needs later readings.",
      "Sofia Brandt $67.40 · 24 Mar – 26 Apr Too late to book, so it needs later readings.",
      "Lena Sorensen $45.00 · 5 Apr – 3 May",
    ]
  })
}

test "the notice shows just when the booking screen no longer has a request's readings"
    with test_tabs {
  set_time_limit(2m)
  (today, opening) = (each("03-04", "03-05", "03-07"), each("03-08", "03-10", "03-11"))
  play(() => {
    (clerk, ann) = (ann_is_waiting(), joined("ann"))
    wait_until(today)
    clerk.send(moving(0, "03-09", opening))
    plan = clerk.send(Server.planner.plan(anns_case))
    is_too_late = not plan.sheets.any(it => it.slot.readings == plan.file.period)
    expect notices(clerk, ann) == [is_too_late; 5]

    ann.send(withdrawing(ann, anns_case))
    expect notices(clerk, ann) == [false; 5]
  })
}
