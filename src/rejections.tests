// The accounts that a clerk has marked as rejected, until she confirms their batch.
import test_tabs { BrowserTab, css }
import server/scenarios { TestClient }
import ./account { sign_in_by_form }
import ./batches
import ./billing
import ./entry { Rejection }
import ./fixtures { Clerks, bo_is_locked, two_bookings }
import ./main { play }
import ./screens { unposted_rows }

with scenarios

fn reject(tab: BrowserTab, account: Str, reason: Str) {
  tab.click("Reject {account}")
  tab.type("Reason", reason)
  tab.click("Mark as rejected")
}

fn answers(tab: BrowserTab) -> List<Text> { tab.texts(css("tbody td:nth-child(4)")) }

test "a rejection outlasts a reload and Back, and doesn't carry over to the next batch"
    with test_tabs {
  play(() => {
    cleo = two_bookings().cleo
    tab = cleo.open_tab("/billing/{cleo.send(Server.batches.make())}")
    reject(tab, "100002", "Account locked")
    tab.reload()
    expect answers(tab) == ["Accepted", "Rejected: Account locked"]
    tab.click("Accounts")
    tab.back()
    expect answers(tab) == ["Accepted", "Rejected: Account locked"]
    expect cleo.send(Server.billing.ledger()).posted == 0

    tab.click("Confirm the batch")
    expect tab.has_text(css("dialog"), "Rejected accounts: 100002.")
    tab.click("Confirm it")
    expect tab.texts(css(".stats dd")) == ["$50.00", "$1,234.50"]
    expect unposted_rows(cleo) == ["2 1 Mar 2027 100002-1 Park, Bo Hold $1,234.50 Waiting"]

    tab.click("Make a batch")
    tab.click("Confirm batch 2")
    expect answers(tab) == ["Accepted"]
    reject(tab, "100002", "Still locked")
    tab.click("Accept 100002")
    tab.reload()
    expect answers(tab) == ["Accepted"]
  })
}

test "a mark is one clerk's, and ends with its batch even if another confirms it" with test_tabs {
  play(() => {
    Clerks { cleo, dee } = two_bookings()
    tab = cleo.open_tab("/billing/{cleo.send(Server.batches.make())}")
    reject(tab, "100002", "Account locked")
    sign_in_again(tab, "dee")
    expect answers(tab) == ["Accepted", "Accepted"]

    dee.send(Server.batches.confirm(1, bo_is_locked))
    sign_in_again(tab, "cleo")
    tab.visit("/billing/{dee.send(Server.batches.make())}")
    expect answers(tab) == ["Accepted"]
  })
}

test "a browser keeps a rejection in the form that earlier releases did" with test_tabs {
  play(() => {
    cleo = two_bookings().cleo
    tab = cleo.open_tab("/billing/{cleo.send(Server.batches.make())}")
    reject(tab, "100002", "Account locked")
    expect tab.stored(:unsent, "rejections")
      == `[{"batch":1,"account":"100002","reason":"Account locked"}]`
  })
}

test "a clerk whose browser can't keep a mark is told, and can still confirm it" with test_tabs {
  play(() => {
    cleo = two_bookings().cleo
    tab = cleo.open_tab("/billing/{cleo.send(Server.batches.make())}")
    tab.set_storage_full(true)
    reject(tab, "100002", "Account locked")
    expect tab.screen().contains("couldn't be saved on this device")
    tab.click("Confirm the batch")
    tab.click("Confirm it")
    expect cleo.send(Server.billing.ledger()).batches[0].rejections == bo_is_locked
  })
}

fn sign_in_again(tab: BrowserTab, name: Str) {
  tab.click("Sign out")
  sign_in_by_form(tab, name, "a-password")
  tab.visit("/billing/1")
}

// ## Any run of marks and interruptions

table Home | account: Str {
  ann      | "100001"
  bo       | "100002"
}

type Interruption = reload | back | link | second_tab | closed_tab | sign_out

// Returns the tab that she goes on in.
fn interrupt(clerk: TestClient, tab: BrowserTab, interruption: Interruption) -> BrowserTab {
  match interruption {
    :reload => tab.reload()
    :back => {
      tab.click("Accounts")
      tab.back()
    }
    :link => {
      tab.click("Billing")
      tab.click("Confirm batch 1")
    }
    :second_tab => return clerk.open_tab("/billing/1")
    :closed_tab => {
      tab.close()
      return clerk.open_tab("/billing/1")
    }
    :sign_out => sign_in_again(tab, "cleo")
  }

  tab
}

test "a batch is confirmed with just the marks that she last made, however she's interrupted"
    with test_tabs {
  set_time_limit(3m)
  (first, second) = (Interruption.all[each(0..6)], Interruption.all[each(0..6)])

  // At each step she changes her mind about one account, and then she's interrupted.
  steps = [(Home.bo, first), (Home.ann, second), (Home.bo, second), (Home.bo, first)]
  play(() => {
    Clerks { cleo, dee } = two_bookings()
    var tab = cleo.open_tab("/billing/{cleo.send(Server.batches.make())}")
    var marked = List<Rejection>()
    for i, (home, interruption) in steps {
      if marked.any(it => it.account == home.account) {
        tab.click("Accept {home.account}")
        marked.retain(it => it.account != home.account)
      } else {
        reject(tab, home.account, "Reason {i}")
        marked.push(Rejection { account: home.account, reason: "Reason {i}" })
      }

      tab = interrupt(cleo, tab, interruption)
      expect answers(tab) == Home.all.map(shown => {
        mark = marked.first_where(it => it.account == shown.account)
        mark.map(it => Text("Rejected: {it.reason}")) else "Accepted"
      })
    }

    tab.click("Confirm the batch")
    tab.click("Confirm it")
    expect dee.send(Server.billing.ledger()).batches[0].rejections == marked
  })
}
