// An account passes from one customer to the next, and its cases don't.
import calls { Edit }
import email { Email }
import server/scenarios { TestClient, kill, start }
import ./account { joined }
import ./helpers {
  Office, ann_has_a_meter, anns_case, crediting, home_of, receiving, request_for, small_office,
  staff_on, withdrawing,
}
import ./households { Details }
import ./main { play }
import ./cases
import ./overviews
import ./requests

with scenarios

// Ann's meter has come back, and her case has been closed.
fn anns_case_is_closed() -> Office {
  _ = ann_has_a_meter()
  Office { clerk, shop } = staff_on("04-13")
  shop.send(receiving(shop, anns_case, "04-13"))
  clerk.send(crediting(clerk, anns_case))
  Office { clerk, shop }
}

test "putting Bo's email on Ann's account doesn't show him her complaint" {
  play(() => {
    (clerk, bo) = (anns_case_is_closed().clerk, joined("bo"))
    _ = clerk.post_call(Server.households.update("100001", Edit.of(home_of("ann"), home_of("bo"))))
    expect bo.send(Server.cases.one(anns_case)) fails e and e.kind is :not_found
  })
}

// ## Any run of edits and cases

type Address = ann | bo | blank
type Answer = unanswered | same | new
type Step = open | withdraw | edit_account(Address, Answer) | restart
type Steps = List<Step> where it.size <= 12

// What a clerk would remember of the account. `customers` has the number of the customer who had
// each case, and `customer` is the present one's.
data Memory {
  address: Address = :ann,
  customer: Int = 0,
  customers: List<Int> = [],
  is_open: Bool = false,
}

fn details_with(address: Address) -> Details {
  on_file = if address is :blank { none } else { Email.read("{address.name}@example.com") }
  Details { ..home_of("ann"), email: on_file }
}

fn Memory.take_step(edit self, clerk: TestClient, step: Step) {
  match step {
    :open => if not @is_open {
      _ = clerk.send(Server.requests.open("100001", request_for(0)))
      @customers.push(@customer)
      @is_open = true
    }
    :withdraw => if @is_open {
      clerk.send(withdrawing(clerk, "100001-{@customers.size}"))
      @is_open = false
    }
    :edit_account(address, answer) => {
      is_allowed = match answer {
        :unanswered => address == @address or @customers.is_empty()
        :same => true
        :new => not @is_open
      }

      change = Edit.of(details_with(@address), details_with(address))
      status = clerk.post_call(Server.households.update("100001", change)).status()
      expect status == if is_allowed { 200 } else { 400 }
      if not is_allowed { return }
      @address = address
      if answer is :new { @customer += 1 }
    }
    :restart => {
      kill()
      start([])
    }
  }
}

// The cases that open for someone, which have to be the ones that are listed for them too.
fn cases_shown_to(reader: TestClient, count: Int) -> List<Text> {
  var shown = List<Text>()
  for number in 1..=count {
    id: Text = "100001-{number}"
    status = reader.post_call(Server.cases.one(id)).status()
    expect status is 200 | 404 and reader.post_call(Server.cases.history(id)).status() == status
    if status == 200 { shown.push(id) }
  }

  var listed = List<Text>()
  for overview in reader.send(Server.overviews.mine()) {
    if overview.household.number != "100001" { continue }
    listed += overview.closed.reversed().map(it => it.stamp.id)
    if overview.open is some(file) { listed.push(file.stamp.id) }
  }

  expect listed == shown
  shown
}

test "a customer sees all their own cases and no earlier customer's, whatever is edited" (
  steps: Steps,
) {
  set_time_limit(3m)
  play(() => {
    clerk = small_office().clerk
    readers = [(Address.ann, joined("ann")), (Address.bo, joined("bo"))]
    var memory = Memory {}
    for step in steps {
      memory.take_step(clerk, step)
      var own = List<Text>()
      for i, customer in memory.customers {
        if customer == memory.customer { own.push("100001-{i + 1}") }
      }

      for (address, reader) in readers {
        shown = cases_shown_to(reader, memory.customers.size)
        expect if address == memory.address { shown == own } else { shown.is_empty() }
      }

      expect clerk.send(Server.cases.list()).size == memory.customers.size
    }
  })
}
