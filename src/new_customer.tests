// An account passes from one customer to the next, and its cases don't.
import calls { Edit, ExportCall }
import email { Email }
import test_tabs { css }
import server/scenarios { TestClient, kill, start }
import ./account { joined, signed_in }
import ./batches
import ./cases
import ./catalog
import ./entry { Rejection }
import ./fixtures {
  Office, ann_has_a_meter, anns_case, anns_meter_is_back, book_for, close_both_cases, small_office,
  two_bookings,
}
import ./helpers { crediting, file, held_by, home_of, post_all, refusal, request_for, withdrawing }
import ./households { Details, Tenancy }
import ./main { play }
import ./overviews
import ./requests

with scenarios

// Ann's meter has come back, and her case has been closed and its entries posted.
fn anns_case_is_closed() -> Office {
  Office { clerk, shop } = anns_meter_is_back()
  clerk.send(crediting(clerk, anns_case))
  post_all(clerk)
  Office { clerk, shop }
}

fn changing_email(from: Str, to: Str, tenancy: Tenancy?) -> ExportCall<Details> {
  Server.households.update("100001", Edit.of(home_of(from), home_of(to)), tenancy)
}

test "putting Bo's email on Ann's account doesn't show him her complaint" {
  play(() => {
    (clerk, bo) = (anns_case_is_closed().clerk, joined("bo"))
    _ = clerk.post_call(changing_email("ann", "bo", each(none, some(:new_customer))))
    expect bo.send(Server.cases.one(anns_case)) fails e and e.kind is :not_found
  })
}

test "while a case is open, a new customer is refused, and so is a new email with no answer" {
  play(() => {
    clerk = ann_has_a_meter().clerk
    before = clerk.send(Server.overviews.one("100001"))
    expect refusal(clerk, changing_email("ann", "bo", :new_customer))
      == "The account can't have a new customer while case 100001-1 is open."
    expect refusal(clerk, changing_email("ann", "bo", none))
      == "The email has changed, so say whether this is the same customer or a new one."
    expect clerk.send(Server.overviews.one("100001")) == before
    expect file(joined("ann"), anns_case).on_hold == 50
  })
}

test "a new customer sees only their own cases, even at their next address" {
  play(() => {
    (clerk, ann, bo) = (anns_case_is_closed().clerk, joined("ann"), joined("bo"))
    _ = clerk.send(changing_email("ann", "bo", :new_customer))
    expect bo.send(Server.overviews.mine()).size == 1 and cases_shown_to(bo, 1).is_empty()
    for (hidden, missing) in [
      (bo.post_call(Server.cases.one(anns_case)), bo.post_call(Server.cases.one("100001-9"))),
      (
        bo.post_call(Server.cases.history(anns_case)),
        bo.post_call(Server.cases.history("100001-9")),
      ),
    ] {
      expect (hidden.status(), hidden.body) == (missing.status(), missing.body)
    }

    bos = bo.send(Server.requests.open("100001", request_for(2)))
    expect cases_shown_to(bo, 2) == [bos] and cases_shown_to(ann, 2).is_empty()
    on_account = clerk.send(Server.overviews.one("100001"))
    expect on_account.open?.stamp.id == bos and on_account.closed == [file(clerk, anns_case)]

    _ = clerk.send(changing_email("bo", "bob", :same_customer))
    expect cases_shown_to(joined("bob"), 2) == [bos] and cases_shown_to(bo, 2).is_empty()
  })
}

test "the same customer takes her open case to her new address" {
  play(() => {
    _ = ann_has_a_meter().clerk.send(changing_email("ann", "anne", :same_customer))
    expect cases_shown_to(joined("anne"), 1) == [anns_case]
    ann = joined("ann")
    expect ann.send(Server.overviews.mine()).is_empty() and cases_shown_to(ann, 1).is_empty()
  })
}

test "the form asks whose account it is, and never has an answer chosen" with test_tabs {
  play(() => {
    tab = anns_case_is_closed().clerk.open_tab("/accounts/100001")
    tab.click("Edit account")
    tab.click("Same customer")
    tab.reload()
    tab.click("Edit account")
    expect not tab.is_checked("Same customer") and not tab.is_checked("New customer")

    tab.type("Email on file", "bo@example.com")
    tab.click("Save")
    expect tab.has_text(css("dialog"), "say whether this is the same customer or a new one")
    tab.click("New customer")
    tab.click("Save")
    expect tab.count(css("dialog")) == 0 and tab.count(css(".closed li")) == 1
    bos = joined("bo").open_tab("/")
    expect bos.is_visible("Request a check meter") and not bos.is_visible("Closed cases")
  })
}

test "a new customer waits until the last one's entries are posted, and sees none of them" {
  play(() => {
    post_all(two_bookings().cleo)
    cleo = close_both_cases().cleo
    to_cy = Edit.of(held_by("ann", "Ann Lee"), held_by("cy", "Cy"))
    handing_over = Server.households.update("100001", to_cy, :new_customer)
    too_soon = "The account can't have a new customer until its holds and credits are on the bill."
    expect refusal(cleo, handing_over) == too_soon
    expect cleo.send(Server.batches.make()) == 2 and refusal(cleo, handing_over) == too_soon
    if each(false, true) {
      cleo.send(Server.batches.confirm(2, [Rejection { account: "100001", reason: "Locked" }]))
      expect refusal(cleo, handing_over) == too_soon
      post_all(cleo)
    } else {
      cleo.send(Server.batches.confirm(2, [Rejection { account: "100002", reason: "Locked" }]))
    }

    _ = cleo.send(handing_over)
    expect joined("cy").send(Server.cases.entries(anns_case)) fails e and e.kind is :not_found
    diaries = signed_in("sam").send(Server.catalog.chart(0)).diaries
    expect diaries[0].entries.map(it => it.holder) == ["Ann Lee"]
  })
}

// ## A change of name

const say_whose = "The name has changed, so say whether this is the same customer or a new one."

fn unlisted(holder: Str) -> Details { Details { ..held_by("ann", holder), email: none } }

test "a new tenant who gives her email later doesn't get the last tenant's case" {
  play(() => {
    (clerk, dee) = (small_office().clerk, joined("dee"))
    _ = clerk.send(Server.households.add("100009", unlisted("Old Tenant")))
    clerk.send(withdrawing(clerk, clerk.send(Server.requests.open("100009", request_for(0)))))
    before = clerk.send(Server.overviews.one("100009"))
    moving_in = Edit.of(unlisted("Old Tenant"), unlisted("Dee"))
    expect refusal(clerk, Server.households.update("100009", moving_in, none)) == say_whose
    expect clerk.send(Server.overviews.one("100009")) == before

    _ = clerk.send(Server.households.update("100009", moving_in, :new_customer))
    expect book_for(clerk, "100009", "CM-101", 0) == "100009-2"
    listed = Details { ..unlisted("Dee"), email: Email.read("dee@example.com") }
    adding_email = Edit.of(unlisted("Dee"), listed)
    _ = clerk.send(Server.households.update("100009", adding_email, :same_customer))
    expect dee.send(Server.overviews.mine()).map(it => (it.open?.stamp.id, it.closed.size))
      == [(some("100009-2"), 0)]
    (hidden, missing) =
      (dee.post_call(Server.cases.one("100009-1")), dee.post_call(Server.cases.one("100009-9")))
    expect (hidden.status(), hidden.body) == (missing.status(), missing.body)
  })
}

test "the last tenant's email has to go, so she sees nothing of the new one's case" with test_tabs {
  play(() => {
    (clerk, ann) = (small_office().clerk, joined("ann"))
    tab = clerk.open_tab("/accounts/100001")
    tab.click("Edit account")
    tab.type("Holder's name", "Dee")
    tab.click("Save")
    expect tab.has_text(css("dialog"), say_whose)

    tab.click("New customer")
    for address in ["ann@example.com", "Ann@Example.com"] {
      tab.type("Email on file", address)
      tab.click("Save")
      expect tab.has_text(css("dialog"), "The last customer's email is still on file.")
      expect clerk.send(Server.overviews.one("100001")).household.details == home_of("ann")
    }

    tab.type("Email on file", "")
    tab.click("Save")
    expect tab.count(css("dialog")) == 0 and tab.texts(css("h1")) == ["Dee"]
    _ = book_for(clerk, "100001", "CM-101", 0)
    expect ann.send(Server.overviews.mine()).is_empty() and cases_shown_to(ann, 1).is_empty()
    expect ann.post_call(withdrawing(clerk, anns_case)).status() == 404
  })
}

test "a customer keeps her open case when her name's spelling is corrected" {
  play(() => {
    change = Edit.of(home_of("ann"), held_by("ann", "Anne"))
    _ = ann_has_a_meter().clerk.send(Server.households.update("100001", change, :same_customer))
    expect cases_shown_to(joined("ann"), 1) == [anns_case]
  })
}

test "a new customer can have the same name and email as the last" {
  play(() => {
    (clerk, ann) = (small_office().clerk, joined("ann"))
    ann.send(withdrawing(ann, ann.send(Server.requests.open("100001", request_for(0)))))
    _ = clerk.send(changing_email("ann", "ann", :new_customer))
    expect cases_shown_to(ann, 1).is_empty()
  })
}

test "an address needs no answer, and nor does a name that has no cases and no email" {
  play(() => {
    clerk = ann_has_a_meter().clerk
    moved = Details { ..home_of("ann"), address: "2 High Street" }
    _ = clerk.send(Server.households.update("100001", Edit.of(home_of("ann"), moved), none))
    _ = clerk.send(Server.households.add("100009", unlisted("Old Tenant")))
    renaming = Edit.of(unlisted("Old Tenant"), unlisted("Dee"))
    expect clerk.send(Server.households.update("100009", renaming, none)).holder == "Dee"
  })
}

// ## Any run of edits and cases

type Address = ann | bo | blank
type Tenant = ann | bo
type Step = open | withdraw | edit_account(Tenant, Address, Tenancy?) | restart
type Steps = List<Step> where it.size <= 12

// What a clerk would remember of the account. `customers` has the number of the customer who had
// each case, and `customer` is the present one's.
data Memory {
  holder: Tenant = :ann,
  address: Address = :ann,
  customer: Int = 0,
  customers: List<Int> = [],
  is_open: Bool = false,
}

fn details_with(holder: Tenant, address: Address) -> Details {
  on_file = if address is :blank { none } else { Email.read("{address.name}@example.com") }
  Details { ..home_of("ann"), holder: holder.name, email: on_file }
}

fn Memory.take_step(edit self, clerk: TestClient, step: Step) {
  match step {
    :open => if not @is_open {
      _ = clerk.send(Server.requests.open("100001", request_for(0)))
      @customers.push(@customer)
      @is_open = true
    }
    :withdraw => if @is_open {
      clerk.send(withdrawing(clerk, "100001-{@customers.size}"))
      @is_open = false
    }
    :edit_account(holder, address, answer) => {
      is_allowed = match answer {
        none if holder == @holder => address == @address or @customers.is_empty()
        none => @address is :blank and @customers.is_empty()
        some(:same_customer) => true
        some(:new_customer) =>
          not @is_open and (holder == @holder or address != @address or address is :blank)
      }

      change = Edit.of(details_with(@holder, @address), details_with(holder, address))
      status = clerk.post_call(Server.households.update("100001", change, answer)).status()
      expect status == if is_allowed { 200 } else { 400 }
      if not is_allowed { return }
      @holder = holder
      @address = address
      if answer is some(:new_customer) { @customer += 1 }
    }
    :restart => {
      kill()
      start([])
    }
  }
}

// The cases that open for someone, which have to be the ones that are listed for them too.
fn cases_shown_to(reader: TestClient, count: Int) -> List<Text> {
  var shown = List<Text>()
  for number in 1..=count {
    id: Text = "100001-{number}"
    status = reader.post_call(Server.cases.one(id)).status()
    expect status is 200 | 404 and reader.post_call(Server.cases.history(id)).status() == status
    if status == 200 { shown.push(id) }
  }

  var listed = List<Text>()
  for overview in reader.send(Server.overviews.mine()) {
    if overview.household.number != "100001" { continue }
    listed += overview.closed.reversed().map(it => it.stamp.id)
    if overview.open is some(file) { listed.push(file.stamp.id) }
  }

  expect listed == shown
  shown
}

test "a customer sees all their own cases and no earlier customer's, whatever is edited" (
  steps: Steps,
) {
  set_time_limit(3m)
  play(() => {
    clerk = small_office().clerk
    readers = [(Address.ann, joined("ann")), (Address.bo, joined("bo"))]
    var memory = Memory {}
    for step in steps {
      memory.take_step(clerk, step)
      var own = List<Text>()
      for i, customer in memory.customers {
        if customer == memory.customer { own.push("100001-{i + 1}") }
      }

      for (address, reader) in readers {
        shown = cases_shown_to(reader, memory.customers.size)
        expect if address == memory.address { shown == own } else { shown.is_empty() }
      }

      expect clerk.send(Server.cases.list()).size == memory.customers.size
    }
  })
}

// This knows nothing of the rules. The clerk saves an edit with no answer if she can, and otherwise
// with the true one. She may forget to take the last tenant's email off.
test "no tenant reads another's case, if the clerk tells the truth whenever she's asked" {
  set_time_limit(3m)
  first = each(Address.ann, :blank)
  second = each(first, Address.bo, :blank)
  has_anns_case = each(false, true)
  play(() => {
    (clerk, ann, bo) = (small_office().clerk, joined("ann"), joined("bo"))
    edit_truthfully(clerk, :ann, first)
    var cases = List<(Text, Text)>()
    if has_anns_case { cases.push(open_and_withdraw(clerk)) }
    for address in [second, Address.bo] {
      edit_truthfully(clerk, :bo, address)
      cases.push(open_and_withdraw(clerk))
      for (name, reader) in [("ann", ann), ("bo", bo)] {
        expect cases_shown_to(reader, cases.size).all(id => cases.has((id, name)))
      }
    }

    expect cases_shown_to(bo, cases.size) == cases.filter(it => it.1 == "bo").map(it => it.0)
  })
}

fn edit_truthfully(clerk: TestClient, holder: Tenant, address: Address) {
  saved = clerk.send(Server.overviews.one("100001")).household.details
  change = Edit.of(saved, details_with(holder, address))
  if clerk.post_call(Server.households.update("100001", change, none)).status() == 200 { return }
  truth: Tenancy = if saved.holder == holder.name { :same_customer } else { :new_customer }
  _ = clerk.post_call(Server.households.update("100001", change, truth))
}

// Returns the case's id, and whose it is.
fn open_and_withdraw(clerk: TestClient) -> (Text, Text) {
  id = clerk.send(Server.requests.open("100001", request_for(0)))
  clerk.send(withdrawing(clerk, id))
  (copy id, file(clerk, id).household.details.holder)
}
