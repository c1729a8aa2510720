import test_tabs { css }
import server/scenarios
import ../share/days { on }
import ./fixtures { book_for, small_office }
import ./helpers { moving, refusal }
import ./main { play }
import ./people { invited }
import ./screens { drawn_days }

test "a new round has a year of monthly readings, none of them on a weekend" with scenarios {
  play(() => {
    clerk = invited("cleo", :clerk).0
    _ = clerk.send(Server.rounds.add("North", on("03-08")))
    readings = copy clerk.send(Server.rounds.list())[0].readings
    expect readings.size == 13
      and readings[..4] == [on("03-08"), on("04-08"), on("05-10"), on("06-08")]
    expect refusal(clerk, Server.rounds.add("north", on("03-09"))).contains("already a round")
    expect refusal(clerk, Server.rounds.add_reading(1, readings[12])).contains("has to come after")
    clerk.send(Server.rounds.add_reading(1, days.plus(readings[12], 30)))
    expect clerk.send(Server.rounds.list())[0].readings.size == 14
  })
}

test "a reading day moves only between its neighbors, and not from a screen that's behind"
    with scenarios {
  play(() => {
    clerk = invited("cleo", :clerk).0
    _ = clerk.send(Server.rounds.add("North", on("03-08")))
    expect refusal(clerk, moving(0, "03-08", "02-28")) == "That day has already passed."
    expect refusal(clerk, moving(1, "04-08", "03-08"))
      == "It has to come after the reading on Mon 8 Mar."
    expect refusal(clerk, moving(1, "04-08", "05-10"))
      == "It has to come before the reading on Mon 10 May."
    expect refusal(invited("sam", :shop).0, moving(1, "04-08", "04-12"))
      == "Only a billing clerk can do that."
    clerk.send(moving(1, "04-08", "04-12"))
    expect refusal(clerk, moving(1, "04-08", "04-09")).contains("changed since")
    expect clerk.send(Server.rounds.list())[0].readings[1] == on("04-12")
  })
}

test "a missed reading can be moved for a week" {
  round = Round { name: "North", readings: [on("03-08"), on("04-08")] }
  expect moved(round, 0, on("03-16"), on("03-15")).readings[0] == on("03-16")
  expect moved(round, 0, on("03-16"), on("03-16")) fails e and e.message.contains("over a week ago")
}

test "a clerk previews a move, makes it, and lengthens the loan that it leaves short"
    with scenarios, test_tabs {
  play(() => {
    clerk = small_office().clerk
    _ = (book_for(clerk, "100001", "CM-101", 0), book_for(clerk, "100002", "CM-102", 1))
    tab = clerk.open_tab("/rounds")
    expect tab.texts(css(".mark")) == ["8 Mar", "8 Apr", "10 May", "8 Jun"]
    tab.click("North")
    tab.click("Move 8 Apr 2027")
    tab.type("New day", "2027-05-11")
    expect tab.is_visible("It has to come before the reading on Mon 10 May.")
    tab.type("New day", "2027-04-13")
    expect tab.is_visible("1 of 2 loans would no longer cover it.")
    expect tab.texts(css(".remedies li")) == [
      "Send CM-101 for 4 Mar – 15 Apr.",
      "Send CM-102 for 4 Mar – 15 Apr, and send CM-101 to bo instead.",
    ]
    expect drawn_days(tab, ".booked", 7) == (3, 40) and drawn_days(tab, ".lacking", 7) == (3, 43)

    tab.click("Move the reading")
    _ = clerk.send(Server.rounds.add("South", on("03-08")))
    expect clerk.open_tab("/rounds/2").count(css(".problem")) == 0
    tab.click("Apply CM-101 for ann")
    expect tab.is_visible("Every loan on this round covers its readings.")
  })
}
