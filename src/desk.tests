import calls { Seen }
import test_tabs { css }
import server/scenarios { TestClient }
import ../share/days { on, span }
import ./account { signed_in }
import ./bookings { Choice }
import ./cases
import ./fixtures { Office, book_for, small_office }
import ./folder { Status }
import ./helpers {
  adding_meter, delivering, entering, file, job, moving, receiving, request_for, stamp,
  taking_out_of_service, wait_until,
}
import ./main { play }
import ./planner
import ./requests
import ./trips
import ./troubles { Trouble }

with scenarios

fn only_problem(clerk: TestClient) -> Problem {
  found = clerk.send(Server.desk.problems())
  expect found.size == 1
  copy found[0]
}

fn remedies_of(problem: Problem) -> List<Text> {
  problem.remedies.map(it => "{it.instrument} {it.slot.needed.label()} {it.swap?.to else "free"}")
}

fn take_first_remedy(clerk: TestClient) {
  problem = only_problem(clerk)
  clerk.send(Server.bookings.book(Seen.of(problem.stamp), problem.remedies[0]))
  expect clerk.send(Server.desk.problems()).is_empty()
}

test "a later reading uncovers the loan that it closes, and not the one that it opens" {
  play(() => {
    clerk = small_office().clerk
    (id, _) = (book_for(clerk, "100001", "CM-101", 0), book_for(clerk, "100002", "CM-102", 1))
    preview = clerk.send(
      Server.desk.preview_move(ReadingDay { round: 1, index: 1, day: on("04-08") }, on("04-13"))
    )
    expect preview is :possible(2, uncovered) and uncovered.map(it => it.stamp.id) == [id]
    expect clerk.send(Server.desk.problems()).is_empty()

    clerk.send(moving(1, "04-08", "04-13"))
    expect file(clerk, id).booking?.span == span("03-04", "04-12")
    expect clerk.send(Server.cases.history(id)).last()?.text
      == "The reading of Thu 8 Apr has moved to Tue 13 Apr."
    expect only_problem(clerk).trouble is :misses_closing
    expect remedies_of(only_problem(clerk))
      == ["CM-101 4 Mar – 15 Apr free", "CM-102 4 Mar – 15 Apr CM-101"]
    take_first_remedy(clerk)
  })
}

test "a meter that's out can stay longer if the next home is given another" {
  play(() => {
    Office { clerk, shop } = small_office()
    (id, next) = (book_for(clerk, "100001", "CM-101", 0), book_for(clerk, "100002", "CM-101", 2))
    wait_until("03-05")
    shop.send(delivering(shop, id, "03-05"))
    clerk.send(moving(1, "04-08", "05-04"))
    expect remedies_of(only_problem(clerk)) == ["CM-101 4 Mar – 6 May CM-102"]
    take_first_remedy(clerk)
    expect file(clerk, id).booking?.progress == :out(on("03-05"))
      and file(clerk, id).stage == :held(on("03-01"))
    expect file(clerk, next).booking?.instrument == "CM-102"
  })
}

test "a loan isn't lengthened past its meter's calibration date" {
  play(() => {
    Office { clerk, shop } = small_office()
    shop.send(adding_meter("CM-103", due: "04-12"))
    id = book_for(clerk, "100001", "CM-103", 0)
    wait_until("03-05")
    shop.send(delivering(shop, id, "03-05"))
    clerk.send(moving(1, "04-08", "04-09"))
    expect only_problem(clerk).remedies.is_empty()
  })
}

test "a reading that comes too soon for any delivery leaves the next period" {
  play(() => {
    clerk = small_office().clerk
    _ = book_for(clerk, "100001", "CM-102", 0)
    clerk.send(moving(0, "03-08", "03-02"))
    expect only_problem(clerk).trouble is :misses_opening
    expect remedies_of(only_problem(clerk))
      == ["CM-102 6 Apr – 12 May free", "CM-101 6 Apr – 12 May free"]
    take_first_remedy(clerk)
  })
}

test "a faulty meter's booking comes to the desk" {
  play(() => {
    Office { clerk, shop } = small_office()
    _ = book_for(clerk, "100001", "CM-101", 0)
    shop.send(taking_out_of_service(shop, "CM-101", "Cracked cover"))
    expect only_problem(clerk).trouble is :faulty
    expect remedies_of(only_problem(clerk)) == ["CM-102 4 Mar – 12 Apr free"]
  })
}

test "so do a missed delivery, a late return, and the booking that's waiting for that meter" {
  play(() => {
    Office { clerk, shop } = small_office()
    (id, _) = (book_for(clerk, "100001", "CM-101", 0), book_for(clerk, "100002", "CM-101", 2))
    wait_until("03-08")
    expect clerk.send(Server.desk.problems()).is_empty()
    wait_until("03-09")
    expect only_problem(clerk).trouble is :undelivered
    shop.send(delivering(shop, id, "03-08"))
    wait_until("04-13")
    expect signed_in("cleo").send(Server.desk.problems()).map(it => it.trouble)
      == [:overdue, :still_elsewhere]
  })
}

test "the desk adds up the sample office, and a swap clears a loan from it" with test_tabs {
  play(() => {
    tab = signed_in("admin").open_tab("/desk")
    expect tab.texts(css(".stats dd")) == ["0", "0", "0", "$0.00"]
    tab.click("Load the sample office")

    // The hold leaves out the two settled cases and the three requests.
    expect tab.texts(css(".stats dd")) == ["13", "3", "6", "$1,450.04"]
    expect tab.texts(css("#requests small"))
      == ["$352.90 · 19 Mar – 19 Apr", "$67.40 · 24 Mar – 26 Apr", "$45.00 · 5 Apr – 3 May"]
    expect tab.texts(css("#returned li div")) == ["Edith Crane $142.75 · 25 Jan – 24 Feb"]
    expect tab.texts(css(".trouble")) == [
      "CM-104 was due back on Tue 23 Feb.",
      "CM-106 is due back on Thu 11 Mar, too soon for the reading on Mon 15 Mar.",
      "CM-107 is due back on Thu 11 Mar, too soon for the reading on Mon 15 Mar.",
      "CM-104 should leave on Thu 11 Mar, but is overdue from another home.",
    ]

    expect tab.is_visible(
      "Keep CM-106 there until Wed 17 Mar, and send CM-103 to Hana Kobayashi instead."
    )
    tab.click("Swap CM-106 for Ruth Adler")
    expect tab.texts(css(".problem h3")) == ["Frank Delaney", "Tomas Reyes", "Priya Nair"]
    expect tab.is_visible("$1,450.04")

    tab.type("Book by account", "barge")
    tab.press("enter")
    expect tab.address() == "/accounts/450463"
  })
}

test "a meter that came back early needs attention, and isn't ready to close" with test_tabs {
  play(() => {
    Office { clerk, shop } = small_office()
    id = book_for(clerk, "100001", "CM-101", 0)
    wait_until("03-09")
    shop.send(delivering(shop, id, "03-05"))
    shop.send(receiving(shop, id, "03-09"))
    tab = clerk.open_tab("/desk")
    expect tab.texts(css(".trouble")) == ["CM-101 came back before the reading on Thu 8 Apr."]
    expect tab.count(css("#returned li")) == 0
    clerk.send(entering(id, "03-08", 4000, 10))
    tab.reload()
    expect tab.screen().contains("will be cleared")
    tab.visit("/cases/{id}/book")
    expect tab.has_text(css(".alert"), "will be cleared")
  })
}

test "each screen that books warns just when that will clear the readings" with test_tabs {
  set_time_limit(2m)
  (status, is_from_desk) = (each(Status.booked, :out, :back), each(true, false))
  play(() => {
    Office { clerk, shop } = small_office()
    id = book_for(clerk, "100001", "CM-101", 0)
    wait_until("03-05")
    shop.send(delivering(shop, id, "03-05"))
    clerk.send(entering(id, "03-05", 4000, 10))
    if status is :booked { shop.send(Server.trips.undo(job(shop, id))) }
    if status is :back { shop.send(receiving(shop, id, "03-05")) }
    clerk.send(moving(1, "04-08", "04-13"))

    tab = if is_from_desk { clerk.open_tab("/desk") } else { clerk.open_tab("/cases/{id}/book") }
    is_warned = tab.screen().contains("will be cleared")
    tab.click(if is_from_desk { "Apply CM-101 for ann" } else { "Book CM-101" })
    expect file(clerk, id).is_covered
    expect is_warned == file(clerk, id).readings.is_empty()
  })
}

test "a move on one round leaves another's cases alone" {
  play(() => {
    clerk = small_office().clerk
    before = file(clerk, book_for(clerk, "100001", "CM-101", 0))
    round = clerk.send(Server.rounds.add("South", on("03-08")))
    clerk.send(
      Server.rounds.move_reading(
        Seen.of(ReadingDay { round, index: 1, day: on("04-08") }),
        on("04-13"),
      )
    )
    expect file(clerk, before.stamp.id) == before
  })
}

fn previewed(clerk: TestClient, index: Int, from: Str, to: Str) -> List<Trouble> {
  reading = ReadingDay { round: 1, index, day: on(from) }
  :possible(_, uncovered) =
    clerk.send(Server.desk.preview_move(reading, on(to))) else panic("it was refused")
  uncovered.map(it => it.trouble)
}

test "a preview lists a loan whose delivery the shop hasn't recorded yet" {
  play(() => {
    clerk = small_office().clerk
    _ = book_for(clerk, "100001", "CM-101", 0)
    wait_until("03-09")
    expect previewed(clerk, 1, "04-08", "04-20") == [:misses_closing]
  })
}

test "a preview doesn't list a loan that only misses its other reading" {
  play(() => {
    clerk = small_office().clerk
    _ = book_for(clerk, "100001", "CM-101", 0)
    clerk.send(moving(1, "04-08", "04-13"))
    expect previewed(clerk, 0, "03-08", "03-09").is_empty()
    expect previewed(clerk, 0, "03-08", "03-05") == [:misses_opening]
  })
}

test "a booking four periods ahead can still be lengthened once an earlier period has reopened" {
  play(() => {
    clerk = small_office().clerk
    wait_until("03-05")
    id = clerk.send(Server.requests.open("100001", request_for(4)))
    slot = clerk.send(Server.planner.plan(id)).sheets[3].slot
    clerk.send(Server.bookings.book(stamp(clerk, id), Choice { slot, instrument: "CM-101" }))
    clerk.send(moving(0, "03-08", "03-22"))
    clerk.send(moving(5, "08-09", "08-23"))
    expect remedies_of(only_problem(clerk))
      == ["CM-101 6 Jul – 25 Aug free", "CM-102 6 Jul – 25 Aug free"]
    take_first_remedy(clerk)
  })
}
