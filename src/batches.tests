import calls { Edit }
import test_tabs { css }
import server/scenarios { TestClient, anonymous, kill, start, wait }
import ./account { joined, signed_in }
import ./billing { shown, totals, unposted_rows }
import ./entry { bill_of, bos_case, first_slot, held_by, two_bookings }
import ./helpers { anns_case, refusal, stamp }
import ./main { play }
import ./people { invited }
import ./roles { Role }
import ./bookings
import ./households

with scenarios

const heading = "entry,date,account,case,name,kind,amount\r\n"
const anns_hold = "1,2027-03-01,100001,100001-1,Ann Lee,hold,50.00\r\n"
const bos_hold = "2,2027-03-01,100002,100002-1,\"Park, Bo\",hold,1234.50\r\n"

fn file_text(clerk: TestClient, batch: Int) -> Text { clerk.send(Server.batches.file(batch)) }

fn rename_ann(clerk: TestClient, name: Str) {
  change = Edit.of(held_by("ann", "Ann Lee"), held_by("ann", name))
  _ = clerk.send(Server.households.update("100001", change, none))
}

test "a clerk makes one batch of the waiting entries and downloads it, even if a reply is lost"
    with test_tabs {
  play(() => {
    cleo = two_bookings().cleo
    tab = cleo.open_tab("/billing")
    tab.set_network(:lost_reply(1))
    tab.click("Make a batch")
    wait(45s)
    expect tab.texts(css("#batches tbody tr")) == ["1 2 1 Mar 2027 by cleo Download"]
    tab.click("Download batch 1")
    expect tab.downloads().map(it => (copy it.name, it.body.utf8_lossy()))
      == [("batch-1.csv", "{heading}{anns_hold}{bos_hold}")]

    expect totals(cleo) == ["$0.00", "$1,284.50"]
    expect unposted_rows(cleo) == [
      "1 1 Mar 2027 100001-1 Ann Lee Hold $50.00 In batch 1",
      "2 1 Mar 2027 100002-1 Park, Bo Hold $1,234.50 In batch 1",
    ]
    expect bill_of(joined("ann"), anns_case) == ["Hold of $50.00 1 Mar 2027 not yet on the bill"]
  })
}

test "a batch is refused if nothing is waiting, or if the last one isn't confirmed" {
  play(() => {
    expect refusal(signed_in("admin"), Server.batches.make()) == "No entries are waiting."
    cleo = two_bookings().cleo
    expect cleo.send(Server.batches.make()) == 1
    cleo.send(Server.bookings.cancel(stamp(cleo, bos_case)))
    expect refusal(cleo, Server.batches.make()) == "Batch 1 has to be confirmed first."
    expect cleo.send(Server.batches.file(each(0, 2))) fails e and e.kind is :not_found
  })
}

test "an entry keeps the name that it was made with, and a spreadsheet can't run one" {
  (name, cell) = each(
    ("=Ann", "'=Ann"),
    ("+1", "'+1"),
    ("-1", "'-1"),
    ("@Ann", "'@Ann"),
    ("=A(\"x\",1)", "\"'=A(\"\"x\"\",1)\""),
    ("Zoë-Ann\nLee", "\"Zoë-Ann\nLee\""),
    ("'Ann", "'Ann"),
  )

  play(() => {
    cleo = two_bookings().cleo
    rename_ann(cleo, name)
    cleo.send(Server.bookings.cancel(stamp(cleo, anns_case)))
    release = "3,2027-03-01,100001,100001-1,{cell},release,50.00\r\n"
    expect file_text(cleo, cleo.send(Server.batches.make()))
      == "{heading}{anns_hold}{bos_hold}{release}"
  })
}

test "a customer, the shop and a visitor can't make or download a batch" {
  play(() => {
    cleo = two_bookings().cleo
    outsiders = [(joined("ann"), 403), (signed_in("sam"), 403), (anonymous(), 401)]
    for (outsider, status) in outsiders {
      expect outsider.post_call(Server.batches.make()).status() == status
    }

    expect cleo.send(Server.batches.make()) == 1
    for (outsider, status) in outsiders {
      expect outsider.post_call(Server.batches.file(1)).status() == status
      expect outsider.post_call(Server.billing.ledger()).status() == status
      expect outsider.post_call(Server.billing.backlog()).status() == status
    }
  })
}

test "a clerk or an admin leaves their own entries for another clerk" {
  play(() => {
    _ = two_bookings()
    ann = invited("ann", each(Role.clerk, :admin)).0
    expect file_text(ann, ann.send(Server.batches.make())) == "{heading}{bos_hold}"
  })
}
