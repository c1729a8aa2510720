import server/scenarios { wait }
import ../share/days { on, span }
import ./account { joined }
import ./cases
import ./fixtures { small_office }
import ./helpers { file, home_of, refusal, request_for, stamp, withdrawing }
import ./households { Details }
import ./main { play }
import ./overviews
import ./rounds

with scenarios

test "an account has one open case at a time, and only its customer or a clerk opens it" {
  play(() => {
    (staff, ann, bo) = (small_office(), joined("ann"), joined("bo"))
    opening = Server.requests.open("100001", request_for(0))
    expect bo.send(opening) fails e and e.kind is :not_found
    expect staff.shop.send(opening) fails e and e.kind is :not_found
    expect ann.send(opening) == "100001-1"
    expect refusal(staff.clerk, opening) == "Case 100001-1 is already open on this account."

    dropping = Server.requests.drop(
      Seen.of(Stamp { id: "100001-1", revision: 1, readings: [] }),
      "My mistake.",
    )
    expect bo.send(dropping) fails e and e.kind is :not_found
    ann.send(dropping)
    expect refusal(ann, dropping) == "This case has been closed."
    expect staff.clerk.send(opening) == "100001-2"
  })
}

test "a slot can be asked for until the day that its meter would have to leave" {
  play(() => {
    clerk = small_office().clerk
    wait(72h)
    _ = clerk.send(Server.requests.open("100001", request_for(0)))
    wait(24h)
    for period in [-1, 0, 5, Int.max_value()] {
      expect refusal(clerk, Server.requests.open("100002", request_for(period)))
        .contains("can't be delivered")
    }
  })
}

test "a correction doesn't overwrite someone else's" {
  play(() => {
    (clerk, ann) = (small_office().clerk, joined("ann"))
    id = ann.send(Server.requests.open("100001", request_for(0)))
    _ = clerk.send(Server.requests.correct(id, Edit.of(request_for(0), request_for(0, amount: 95))))
    expect ann.send(
      Server.requests.correct(id, Edit.of(request_for(0), request_for(0, amount: 300)))
    ) fails e and e.code == "changed_elsewhere"
  })
}

test "an account's round and supply stay as they are while it has an open case" {
  play(() => {
    clerk = small_office().clerk
    _ = clerk.send(Server.requests.open("100001", request_for(0)))
    change = Edit.of(home_of("ann"), Details { ..home_of("ann"), supply: :three_phase })
    expect refusal(clerk, Server.households.update("100001", change, none))
      .contains("while case 100001-1 is open")
  })
}

test "a withdrawn case keeps its dates and its round when the account moves to another" {
  play(() => {
    clerk = small_office().clerk
    id = clerk.send(Server.requests.open("100001", request_for(0)))
    clerk.send(Server.requests.drop(stamp(clerk, id), "Paid."))
    round = clerk.send(Server.rounds.add("South", on("03-22")))
    _ = clerk.send(
      Server.households.update(
        "100001",
        Edit.of(home_of("ann"), Details { ..home_of("ann"), round }),
        none,
      )
    )

    expect file(clerk, id).period == span("03-08", "04-08")
    expect file(clerk, id).household.round_name == "North"
    expect clerk.send(Server.overviews.one("100001")).household.round_name == "South"
  })
}

test "a customer can't pile up cases, and nobody else is held up when they try" {
  play(() => {
    (clerk, ann, bo) = (small_office().clerk, joined("ann"), joined("bo"))
    opening = Server.requests.open("100001", request_for(0))
    for _ in 0..15 { ann.send(withdrawing(ann, ann.send(opening))) }
    expect refusal(ann, opening)
      == "This account has had too many changes today. Try again tomorrow, or ask the billing office."

    _ = bo.send(Server.requests.open("100002", request_for(0)))
    ann.send(withdrawing(ann, clerk.send(opening)))
    wait(24h)
    expect ann.send(opening) == "100001-17"
  })
}

test "a closed case keeps the name and address that it was closed under" {
  play(() => {
    clerk = small_office().clerk
    id = clerk.send(Server.requests.open("100001", request_for(0)))
    corrected = Details { ..home_of("ann"), holder: "Anne" }
    _ = clerk.send(
      Server.households.update("100001", Edit.of(home_of("ann"), corrected), :same_customer)
    )
    clerk.send(withdrawing(clerk, id))
    _ = clerk.send(
      Server.households.update("100001", Edit.of(corrected, home_of("di")), :new_customer)
    )
    _ = clerk.send(Server.requests.open("100001", request_for(0)))

    shown = file(clerk, id).household.details
    expect shown.holder == "Anne" and shown.address == "1 ann Street"
    expect clerk.send(Server.cases.list()).map(it => it.holder) == ["Anne", "di"]
  })
}
