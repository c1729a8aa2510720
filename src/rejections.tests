// The accounts that a clerk has marked as rejected, until she confirms their batch.
import test_tabs { BrowserTab, css }
import server/scenarios
import ./billing { unposted_rows }
import ./entry { two_bookings }
import ./main { play }
import ./batches

with scenarios

fn reject(tab: BrowserTab, account: Str, reason: Str) {
  tab.click("Reject {account}")
  tab.type("Reason", reason)
  tab.click("Mark as rejected")
}

fn answers(tab: BrowserTab) -> List<Text> { tab.texts(css("tbody td:nth-child(4)")) }

test "a rejection outlasts a reload and Back, and doesn't carry over to the next batch"
    with test_tabs {
  play(() => {
    cleo = two_bookings().cleo
    tab = cleo.open_tab("/billing/{cleo.send(Server.batches.make())}")
    reject(tab, "100002", "Account locked")
    tab.reload()
    expect answers(tab) == ["Accepted", "Rejected: Account locked"]
    tab.click("Accounts")
    tab.back()
    expect answers(tab) == ["Accepted", "Rejected: Account locked"]
    expect cleo.send(Server.billing.ledger()).posted == 0

    tab.click("Confirm the batch")
    expect tab.has_text(css("dialog"), "Rejected accounts: 100002.")
    tab.click("Confirm it")
    expect tab.texts(css(".stats dd")) == ["$50.00", "$1,234.50"]
    expect unposted_rows(cleo) == ["2 1 Mar 2027 100002-1 Park, Bo Hold $1,234.50 Waiting"]

    tab.click("Make a batch")
    tab.click("Confirm batch 2")
    expect answers(tab) == ["Accepted"]
    reject(tab, "100002", "Still locked")
    tab.click("Accept 100002")
    tab.reload()
    expect answers(tab) == ["Accepted"]
  })
}
