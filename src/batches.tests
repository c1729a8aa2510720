import calls { Edit }
import test_tabs { css }
import server/scenarios { TestClient, anonymous, kill, start, wait }
import ./account { joined, signed_in }
import ./billing
import ./bookings
import ./cases
import ./entry { Rejection }
import ./fixtures {
  Clerks, anns_case, bo_is_locked, book_for, bos_case, close_both_cases, lending_first_slot,
  rename_ann, small_office, two_bookings,
}
import ./helpers { held_by, post_all, refusal, request_for, stamp, wait_until, withdrawing }
import ./households
import ./main { play }
import ./people { invited }
import ./requests
import ./roles { Role }
import ./screens { bill_of, totals, unposted_rows }

with scenarios

const heading = "entry,date,account,case,name,kind,amount\r\n"
const anns_hold = "1,2027-03-01,100001,100001-1,Ann Lee,hold,50.00\r\n"
const bos_hold = "2,2027-03-01,100002,100002-1,\"Park, Bo\",hold,1234.50\r\n"

fn file_text(clerk: TestClient, batch: Int) -> Text { clerk.send(Server.batches.file(batch)) }

test "a clerk makes one batch of the waiting entries and downloads it, even if a reply is lost"
    with test_tabs {
  play(() => {
    cleo = two_bookings().cleo
    tab = cleo.open_tab("/billing")
    tab.set_network(:lost_reply(1))
    tab.click("Make a batch")
    wait(45s)
    expect tab.texts(css("#batches tbody tr")) == ["1 2 1 Mar 2027 by cleo Not yet Download"]
    tab.click("Download batch 1")
    expect tab.downloads().map(it => (copy it.name, it.body.utf8_lossy()))
      == [("batch-1.csv", "{heading}{anns_hold}{bos_hold}")]

    expect totals(cleo) == ["$0.00", "$1,284.50"]
    expect unposted_rows(cleo) == [
      "1 1 Mar 2027 100001-1 Ann Lee Hold $50.00 In batch 1",
      "2 1 Mar 2027 100002-1 Park, Bo Hold $1,234.50 In batch 1",
    ]
    expect bill_of(joined("ann"), anns_case) == ["Hold of $50.00 1 Mar 2027 not yet on the bill"]
  })
}

test "a batch is refused if nothing is waiting, or if the last one isn't confirmed" {
  play(() => {
    expect refusal(signed_in("admin"), Server.batches.make()) == "No entries are waiting."
    cleo = two_bookings().cleo
    expect cleo.send(Server.batches.make()) == 1
    cleo.send(Server.bookings.cancel(stamp(cleo, bos_case)))
    expect refusal(cleo, Server.batches.make()) == "Batch 1 has to be confirmed first."
    expect cleo.send(Server.batches.file(each(0, 2))) fails e and e.kind is :not_found
  })
}

test "an entry keeps the name that it was made with, and a spreadsheet can't run one" {
  (name, cell) = each(
    ("=Ann", "'=Ann"),
    ("+1", "'+1"),
    ("-1", "'-1"),
    ("@Ann", "'@Ann"),
    (" Ann", "' Ann"),
    ("\t=Ann", "'\t=Ann"),
    ("\n=Ann", "\"'\n=Ann\""),
    ("\r\n=Ann", "\"'\r\n=Ann\""),
    ("=A(\"x\",1)", "\"'=A(\"\"x\"\",1)\""),
    ("Zoë-Ann\nLee", "\"Zoë-Ann\nLee\""),
    ("'Ann", "'Ann"),
  )

  play(() => {
    cleo = two_bookings().cleo
    rename_ann(cleo, "Ann Lee", name)
    cleo.send(Server.bookings.cancel(stamp(cleo, anns_case)))
    release = "3,2027-03-01,100001,100001-1,{cell},release,50.00\r\n"
    expect file_text(cleo, cleo.send(Server.batches.make()))
      == "{heading}{anns_hold}{bos_hold}{release}"
  })
}

test "a hold that's made under a name with a space in front gets an apostrophe" {
  play(() => {
    clerk = small_office().clerk
    change = Edit.of(held_by("bo", "bo"), held_by("bo", " =Bo"))
    _ = clerk.send(Server.households.update("100002", change, :same_customer))
    _ = book_for(clerk, "100002", "CM-101", 0)
    expect file_text(clerk, clerk.send(Server.batches.make()))
      == "{heading}1,2027-03-01,100002,100002-1,' =Bo,hold,120.50\r\n"
  })
}

test "a customer, the shop and a visitor can't make, download or confirm a batch" {
  play(() => {
    cleo = two_bookings().cleo
    outsiders = [(joined("ann"), 403), (signed_in("sam"), 403), (anonymous(), 401)]
    for (outsider, status) in outsiders {
      expect outsider.post_call(Server.batches.make()).status() == status
    }

    expect cleo.send(Server.batches.make()) == 1
    for (outsider, status) in outsiders {
      expect outsider.post_call(Server.batches.file(1)).status() == status
      expect outsider.post_call(Server.batches.confirm(1, [])).status() == status
      expect outsider.post_call(Server.billing.ledger()).status() == status
      expect outsider.post_call(Server.billing.backlog()).status() == status
    }
  })
}

test "a clerk or an admin leaves their own entries for another clerk" {
  play(() => {
    Clerks { cleo, dee } = two_bookings()
    ann = invited("ann", each(Role.clerk, :admin)).0
    expect file_text(ann, ann.send(Server.batches.make())) == "{heading}{bos_hold}"
    ann.send(Server.batches.confirm(1, []))
    expect refusal(ann, Server.batches.make())
      == "The only entries waiting are on your own account, so another clerk has to do this."

    expect file_text(cleo, cleo.send(Server.batches.make())) == "{heading}{anns_hold}"
    answers: List<List<Rejection>> = [[], [Rejection { account: "100001", reason: "Mine." }]]
    for rejections in answers {
      expect refusal(ann, Server.batches.confirm(2, rejections))
        == "Account 100001 has your email on file, so another clerk has to do this."
    }

    dee.send(Server.batches.confirm(2, []))
  })
}

// ## Confirming

test "confirming a batch posts its entries as of that day, once" with test_tabs {
  play(() => {
    Clerks { cleo, dee } = two_bookings()
    batch = cleo.send(Server.batches.make())
    wait_until("03-02")
    cleo.send(Server.batches.confirm(batch, []))
    expect totals(cleo) == ["$1,284.50", "$0.00"]
    expect bill_of(joined("ann"), anns_case) == ["Hold of $50.00 1 Mar 2027 posted on 2 Mar 2027"]
    expect refusal(cleo, Server.batches.make()) == "No entries are waiting."
    expect refusal(dee, Server.batches.confirm(batch, bo_is_locked))
      == "cleo has already confirmed batch 1, so nothing was changed."
  })
}

test "closings reach the bill with no history lines, and no file changes" with test_tabs {
  play(() => {
    post_all(two_bookings().cleo)
    cleo = close_both_cases().cleo
    expect totals(cleo) == ["$1,284.50", "−$1,284.50"]
    before = (cleo.send(Server.cases.one(anns_case)), cleo.send(Server.cases.history(anns_case)))
    second = "{heading}3,2027-04-13,100001,100001-1,Ann Lee,release,50.00\r\n"
      + "4,2027-04-13,100001,100001-1,Ann Lee,credit,20.00\r\n"
      + "5,2027-04-13,100002,100002-1,\"Park, Bo\",release,1234.50\r\n"
    expect file_text(cleo, cleo.send(Server.batches.make())) == second

    cleo.send(Server.batches.confirm(2, []))
    expect totals(cleo) == ["$0.00", "$0.00"]
    expect (cleo.send(Server.cases.one(anns_case)), cleo.send(Server.cases.history(anns_case)))
      == before
    rename_ann(cleo, "Ann Lee", "Cy")
    kill()
    start([])
    expect file_text(cleo, 1) == "{heading}{anns_hold}{bos_hold}" and file_text(cleo, 2) == second
  })
}

test "a rejected account's entries wait again, ahead of its later ones" with test_tabs {
  play(() => {
    (cleo, bo) = (two_bookings().cleo, joined("bo"))
    _ = cleo.send(Server.batches.make())
    bo.send(withdrawing(bo, bos_case))
    told = bo.post_call(Server.cases.entries(bos_case)).body
    cleo.send(Server.batches.confirm(1, bo_is_locked))
    expect totals(cleo) == ["$50.00", "$0.00"]
    expect cleo.send(Server.billing.ledger()).unposted.map(it => it.number) == [2, 3]
    expect bo.post_call(Server.cases.entries(bos_case)).body == told
    expect bill_of(bo, bos_case) == [
      "Hold of $1,234.50 1 Mar 2027 not yet on the bill",
      "Release of $1,234.50 1 Mar 2027 not yet on the bill",
    ]

    release = "3,2027-03-01,100002,100002-1,\"Park, Bo\",release,1234.50\r\n"
    expect file_text(cleo, cleo.send(Server.batches.make())) == "{heading}{bos_hold}{release}"
    expect file_text(cleo, 1) == "{heading}{anns_hold}{bos_hold}"
  })
}

test "a rejection needs one reason, and an account that's in the batch" {
  play(() => {
    cleo = two_bookings().cleo
    _ = cleo.send(Server.batches.make())
    before = cleo.send(Server.billing.ledger())
    var blank = cleo.new_call(Server.batches.confirm(1, bo_is_locked))
    blank.body = blank.body.replace("Account locked", each("", " "))
    expect blank.send().status() == 400
    expect refusal(cleo, Server.batches.confirm(1, bo_is_locked + bo_is_locked))
      == "Account 100002 is listed twice."
    stray = Rejection { account: "100003", reason: "Unknown" }
    expect refusal(cleo, Server.batches.confirm(1, bo_is_locked + [stray]))
      == "Account 100003 isn't in this batch."
    expect cleo.send(Server.batches.confirm(2, [])) fails e and e.kind is :not_found
    expect cleo.send(Server.billing.ledger()) == before
  })
}

test "a batch has each hold that a case had, and doesn't stop a screen that's open" with test_tabs {
  play(() => {
    (Clerks { cleo, dee }, ann) = (two_bookings(), joined("ann"))
    dee.send(Server.bookings.cancel(stamp(dee, anns_case)))
    larger = Edit.of(request_for(0, amount: 50), request_for(0, amount: 60))
    _ = ann.send(Server.requests.correct(anns_case, larger))
    dee.send(lending_first_slot(dee, anns_case, "CM-101"))
    expect file_text(cleo, cleo.send(Server.batches.make()))
      == "{heading}{anns_hold}{bos_hold}"
        + "3,2027-03-01,100001,100001-1,Ann Lee,release,50.00\r\n"
        + "4,2027-03-01,100001,100001-1,Ann Lee,hold,60.00\r\n"

    tab = dee.open_tab("/cases/{anns_case}/book")
    cleo.send(Server.batches.confirm(1, []))
    wait(15s)
    tab.click("Book CM-103")
    expect dee.send(Server.cases.one(anns_case)).booking?.instrument == "CM-103"
    expect totals(cleo) == ["$1,294.50", "$0.00"]
  })
}

test "a batch is made and confirmed once, even if the server crashes or its disk fails" {
  play(() => {
    cleo = two_bookings().cleo
    (making, confirming) =
      (cleo.with_header("idempotency-key", "make"), cleo.with_header("idempotency-key", "confirm"))
    answer = Server.batches.confirm(1, bo_is_locked)
    _ = simulate(() => making.post_call(Server.batches.make()))
    expect making.send(Server.batches.make()) == 1
    _ = simulate(() => confirming.post_call(answer))
    confirming.send(answer)
    kill()
    start([])
    ledger = cleo.send(Server.billing.ledger())
    expect ledger.batches.map(it => it.rejections) == [bo_is_locked] and ledger.posted == 50
    expect ledger.unposted.map(it => (it.number, it.batch)) == [(2, none)]
    expect file_text(cleo, 1) == "{heading}{anns_hold}{bos_hold}"
  })
}
