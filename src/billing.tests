import test_tabs { css }
import server/scenarios { wait }
import ./account { joined, signed_in }
import ./batches
import ./entry { Rejection }
import ./fixtures {
  Clerks, anns_case, bo_is_locked, bos_case, close_both_cases, sample_office, two_bookings,
}
import ./helpers { post_all, wait_until, withdrawing }
import ./main { play }
import ./people { invited }
import ./screens { backlog_on_desk, shown, totals, unposted_rows }

with scenarios

test "an empty office has nothing to post" with test_tabs {
  play(() => {
    admin = signed_in("admin")
    expect totals(admin) == ["$0.00", "$0.00"]
    expect admin.open_tab("/billing").is_visible("Every entry has been posted.")
    expect backlog_on_desk(admin) == ["There are no unposted entries."]
  })
}

test "the Billing screen lists the unposted entries, and its totals leave out credits"
    with test_tabs {
  play(() => {
    cleo = two_bookings().cleo
    expect totals(cleo) == ["$0.00", "$1,284.50"]
    expect backlog_on_desk(cleo) == ["2 unposted entries, the oldest from 1 Mar 2027."]

    dee = close_both_cases().dee
    expect totals(dee) == ["$0.00", "$0.00"]
    expect backlog_on_desk(dee) == ["5 unposted entries, the oldest from 1 Mar 2027."]
    expect unposted_rows(dee) == [
      "1 1 Mar 2027 100001-1 Ann Lee Hold $50.00 Waiting",
      "2 1 Mar 2027 100002-1 Park, Bo Hold $1,234.50 Waiting",
      "3 13 Apr 2027 100001-1 Ann Lee Release $50.00 Waiting",
      "4 13 Apr 2027 100001-1 Ann Lee Credit $20.00 Waiting",
      "5 13 Apr 2027 100002-1 Park, Bo Release $1,234.50 Waiting",
    ]
  })
}

test "the sample office has entries waiting" with test_tabs {
  play(() => {
    admin = sample_office()
    expect totals(admin) == ["$0.00", "$1,450.04"]
    expect backlog_on_desk(admin) == ["15 unposted entries, the oldest from 5 Jan 2027."]
  })
}

test "only clerks and admins have a Billing screen" with test_tabs {
  play(() => {
    expect shown(two_bookings().cleo, "/desk", "nav a").has("Billing")
    for outsider in [joined("ann"), signed_in("sam")] {
      expect not shown(outsider, "/account", "nav a").has("Billing")
      expect shown(outsider, "/billing", "h1") == ["Only a billing clerk can do that."]
    }

    expect scenarios.anonymous().open_tab("/billing").is_visible("Password")
  })
}

test "a clerk marks a rejected account with a reason, and is asked before it's final"
    with test_tabs {
  play(() => {
    Clerks { cleo, dee } = two_bookings()
    _ = cleo.send(Server.batches.make())
    dee.send(withdrawing(dee, bos_case))
    wait_until("03-02")
    tab = dee.open_tab("/billing")
    tab.click("Confirm batch 1")
    tab.click("Reject 100001")
    tab.type("Reason", "A slip")
    tab.click("Mark as rejected")
    tab.click("Accept 100001")
    tab.click("Reject 100002")
    expect tab.value("Reason") == ""
    tab.type("Reason", " ")
    tab.click("Mark as rejected")
    expect tab.has_text(css("dialog"), "Write a few words")
    tab.type("Reason", "Account locked")
    tab.click("Mark as rejected")
    expect tab.texts(css("tbody tr"))
      == ["100001 Ann Lee 1 Accepted Reject", "100002 Park, Bo 1 Rejected: Account locked Accept"]

    tab.click("Confirm the batch")
    expect tab.has_text(css("dialog"), "Rejected accounts: 100002.")
    tab.click("Cancel")
    expect cleo.send(Server.billing.ledger()).unposted.size == 3
    tab.click("Confirm the batch")
    tab.click("Confirm it")
    expect tab.address() == "/billing" and tab.texts(css(".stats dd")) == ["$50.00", "$0.00"]
    expect tab.texts(css("#batches tbody tr"))
      == ["1 2 1 Mar 2027 by cleo 2 Mar 2027 by dee 100002: Account locked Download"]
  })
}

test "a clerk is told if another has confirmed the batch while she was being asked" with test_tabs {
  play(() => {
    Clerks { cleo, dee } = two_bookings()
    _ = cleo.send(Server.batches.make())
    tab = dee.open_tab("/billing/1")
    tab.click("Confirm the batch")
    cleo.send(Server.batches.confirm(1, bo_is_locked))
    _ = cleo.send(Server.batches.make())
    wait(15s)
    expect tab.is_visible("This batch was confirmed on 1 Mar 2027 by cleo.")
      and not tab.is_visible("Confirm it")
    expect unposted_rows(cleo) == ["2 1 Mar 2027 100002-1 Park, Bo Hold $1,234.50 In batch 2"]
  })
}

test "a clerk isn't offered a batch that has her own entry" with test_tabs {
  play(() => {
    _ = two_bookings().cleo.send(Server.batches.make())
    tab = invited("ann", :clerk).0.open_tab("/billing/1")
    expect tab.has_text(css(".alert"), "another clerk has to")
      and not tab.is_visible("Confirm the batch")
  })
}

test "a rejected account is on the desk, with its latest reason, until those entries are posted"
    with test_tabs {
  play(() => {
    cleo = two_bookings().cleo
    cleo.send(Server.batches.confirm(cleo.send(Server.batches.make()), bo_is_locked))
    locked = "100002 · Park, Bo Rejected by billing: Account locked"
    expect backlog_on_desk(cleo) == ["1 unposted entry, the oldest from 1 Mar 2027.", locked]

    // Bo is a clerk too, so his batch leaves his entry out.
    cleo.send(withdrawing(cleo, anns_case))
    post_all(invited("bo", :clerk).0)
    _ = cleo.send(Server.batches.make())
    expect backlog_on_desk(cleo) == ["1 unposted entry, the oldest from 1 Mar 2027.", locked]

    cleo.send(Server.batches.confirm(3, [Rejection { account: "100002", reason: "Still locked" }]))
    expect backlog_on_desk(cleo)[1..] == ["100002 · Park, Bo Rejected by billing: Still locked"]
    _ = cleo.send(Server.batches.make())
    wait_until("03-03")
    cleo.send(withdrawing(cleo, bos_case))
    cleo.send(Server.batches.confirm(4, []))
    expect backlog_on_desk(cleo) == ["1 unposted entry, the oldest from 3 Mar 2027."]
  })
}
