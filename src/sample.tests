import test_tabs { BrowserTab, css }
import server/scenarios { wait }
import ./account { signed_in }
import ./desk
import ./fixtures { sample_office }
import ./helpers { refusal, wait_until }
import ./main { play }
import ./people { invited }

with scenarios

test "only an admin loads the sample, and only once" {
  play(() => {
    expect refusal(invited("cleo", :clerk).0, Server.sample.load()).contains("Only an admin")
    expect refusal(sample_office(), Server.sample.load()).contains("an empty office")
  })
}

test "the sample tells the same story on any weekday, and at a month's end" {
  play(() => {
    wait_until(each("03-02", "03-03", "03-04", "03-05", "03-06", "03-07", "03-08", "03-31"))
    found = sample_office().send(Server.desk.problems()).map(it => it.trouble.name).sorted()
    expect found == ["misses_closing", "misses_closing", "overdue", "still_elsewhere"]
  })
}

// ## README.md's example

test "the example runs as shown on any weekday, and around the end of a month or a year"
    with test_tabs {
  set_time_limit(2m)
  days_on = each(0, 1, 2, 3, 4, 5, 6, 30, 305, 335, 340, 365)
  play(() => {
    wait(24h * days_on)
    tab = signed_in("admin").open_tab("/")
    tab.click("Load the sample office")
    expect tab.texts(css(".stats dd")) == ["13", "3", "6", "$1,450.04"]
    expect tab.count(css(".problem")) == 4 and tab.count(css("#requests li")) == 3
    expect tab.texts(css("#returned div a")) == ["Edith Crane"]
    expect tab.is_visible("15 unposted entries")

    book_for_sofia(tab)
    close_ediths_case(tab)
    take_the_entries_to_billing(tab)
  })
}

fn book_for_sofia(tab: BrowserTab) {
  tab.click("Book for Sofia Brandt")
  expect tab.texts(css("h1")) == ["A meter for Sofia Brandt"]
  tab.click("Book CM-110")
  expect tab.texts(css(".stats dd"))[..3] == ["Booked", "$67.40", "$67.40"]
  expect tab.has_text(css("#bill"), "Hold of $67.40")
  expect tab.texts(css("#bill li > span")) == ["not yet on the bill"]
}

fn close_ediths_case(tab: BrowserTab) {
  tab.click("Desk")
  tab.click("Compare for Edith Crane")
  expect tab.has_text(css(".finding"), "The billing meter reads high")
  tab.type("Credit, $", "100")
  tab.type("Note to the customer", "Your meter runs fast.")
  tab.click("Close the case")
  expect tab.texts(css(".stats dd"))[..3] == ["Settled", "$142.75", "$0.00"]
  expect tab.texts(css(".outcome"))
    == ["Of the $142.75 in dispute, $100.00 is credited and $42.75 is to be paid."]
}

fn take_the_entries_to_billing(tab: BrowserTab) {
  tab.click("Billing")
  expect tab.texts(css(".stats dd")) == ["$0.00", "$1,374.69"]
  tab.click("Make a batch")
  tab.click("Download batch 1")
  expect tab.downloads().map(it => (copy it.name, it.body.utf8_lossy().lines().size))
    == [("batch-1.csv", 1 + 18)]

  tab.click("Confirm batch 1")
  tab.click("Confirm the batch")
  tab.click("Confirm it")
  expect tab.texts(css(".stats dd")) == ["$1,374.69", "$0.00"]
  expect tab.is_visible("Every entry has been posted.")
}
