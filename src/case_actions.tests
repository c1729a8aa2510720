// Everything that can be done to a case, tried through the real server.
import calls { Edit, Seen }
import server/scenarios { TestClient, kill, start }
import ../share/days
import ../share/days { on, span }
import ../share/figures { Reading }
import ./account { joined, signed_in }
import ./batches
import ./billing
import ./bookings { Choice }
import ./case { Event }
import ./cases { BillItem, CaseFile, Summary }
import ./closing
import ./fixtures { Office, anns_case, booking, small_office }
import ./folder { Status }
import ./helpers {
  decision_to_credit, file, job, lending, moving, request_for, wait_until, withdrawing,
}
import ./households { Details }
import ./main { play }
import ./overviews
import ./people { invited }
import ./readings
import ./requests
import ./rounds { ReadingDay }
import ./slots { Slot }
import ./trips { Job }

with scenarios

type Person =
  | customer
  | customer_who_works_in_the_shop
  | customer_who_is_a_clerk
  | customer_who_is_an_admin
  | neighbor
  | shop
  | clerk
  | admin

type Action =
  | open_another
  | correct
  | book
  | lengthen
  | cancel
  | deliver
  | put_off
  | receive
  | undo_trip
  | add_reading
  | remove_reading
  | settle
  | withdraw

// ## The rules, from NOTES.md

table is_for(person: Person, action: Action) -> Bool {
  :admin                                   | _                                        => true
  :shop or :customer_who_works_in_the_shop | :put_off                                 => true
  _                                        | :put_off                                 => false
  :customer_who_is_an_admin                | :deliver or :receive or :undo_trip       => true
  :neighbor                                | _                                        => false
  :shop or :customer_who_works_in_the_shop | :deliver or :receive or :undo_trip       => true
  _                                        | :deliver or :receive or :undo_trip       => false
  :shop                                    | _                                        => false
  :clerk                                   | _                                        => true
  _                                        | :book or :lengthen or :cancel or :settle => false
  _                                        | _                                        => true
}

// This is none if nobody may do that to such a case.
table status_after(action: Action, status: Status) -> Status? {
  :open_another   | :settled or :dropped                   => status
  :correct        | :requested                             => :requested
  :book           | :requested or :booked or :back         => :booked
  :lengthen       | :booked or :out                        => status
  :cancel         | :booked                                => :requested
  :deliver        | :booked                                => :out
  :put_off        | :out                                   => :out
  :receive        | :out                                   => :back
  :undo_trip      | :out                                   => :booked
  :undo_trip      | :back                                  => :out
  :add_reading    | :out or :back                          => status
  :remove_reading | :requested or :booked or :out or :back => status
  :settle         | :back                                  => :settled
  :withdraw       | :requested or :booked or :back         => :dropped
  _               | _                                      => none
}

// ## Trying them

// `old_job` is what a stale screen would send once the case is off the shop's list.
data Scene { staff: Office, old_job: Seen<Job> }

// Ann's readings are moved to 8 and 9 March, and it's the 9th, so no action is too early or late.
// Her meter is due back on 2 April, which is soon enough to be put off.
fn Scene.new(status: Status) -> Scene {
  staff = small_office()
  staff.clerk.send(moving(1, "04-08", "03-31"))
  _ = staff.clerk.send(Server.requests.open("100001", request_for(0)))
  staff.clerk.send(lending(staff.clerk, anns_case, "CM-101", span("03-04", "04-02")))
  staff.clerk.send(moving(1, "03-31", "03-09"))
  wait_until("03-09")
  scene = Scene { old_job: job(staff.shop, anns_case), staff }
  steps: List<Action> = match status {
    :requested => [:cancel]
    :booked => []
    :out => [:deliver, :add_reading]
    :back => [:deliver, :add_reading, :receive]
    :settled => [:deliver, :add_reading, :receive, :settle]
    :dropped => [:withdraw]
  }

  admin = signed_in("admin")
  for step in steps { scene.perform(admin, step) }
  scene
}

fn Scene.perform(self, client: TestClient, action: Action) {
  shown = file(@staff.clerk, anns_case)
  seen = Seen.of(shown.stamp)
  listed = @staff.shop.send(Server.trips.list())
  trip = listed.all.first().map(it => Seen.of(it)) else @old_job
  match action {
    :open_another => _ = client.send(Server.requests.open("100001", request_for(2)))
    :correct => {
      larger = request_for(2, amount: shown.request.amount + 1)
      _ = client.send(Server.requests.correct(anns_case, Edit.of(shown.request, larger)))
    }
    :book => client.send(booking(@staff.clerk, anns_case, "CM-102", 2))
    :lengthen => {
      slot = Slot { period: 1, readings: span("03-09", "05-10"), needed: span("03-04", "05-12") }
      client.send(Server.bookings.book(seen, Choice { slot, instrument: "CM-101" }))
    }
    :cancel => client.send(Server.bookings.cancel(seen))
    :deliver => client.send(Server.trips.deliver(trip, on("03-05")))
    :put_off => client.send(Server.trips.put_off(trip, on("04-05")))
    :receive => client.send(Server.trips.receive(trip, on("03-09")))
    :undo_trip => client.send(Server.trips.undo(trip))
    :add_reading => {
      day = if shown.readings.is_empty() { "03-08" } else { "03-09" }
      client.send(Server.readings.add(anns_case, reading_on(day)))
    }
    :remove_reading => client.send(Server.readings.remove(anns_case, Seen.of(reading_on("03-08"))))
    :settle => client.send(Server.closing.settle(seen, decision))
    :withdraw => client.send(withdrawing(@staff.clerk, anns_case))
  }
}

fn reading_on(day: Str) -> Reading { Reading { day: on(day), billing: 4000, check: 10 } }

const decision = decision_to_credit(60, billing: (4000, 4020), check: (10, 20))

// A mutation and State.rules each have to allow a change, and this fails wherever they disagree.
test "what the rules let someone do to a case works, and the rest is refused with a reason" {
  set_time_limit(5m)
  (person, action, status) = (each(Person.all), each(Action.all), each(Status.all))
  play(() => {
    scene = Scene(status)
    clerk = scene.staff.clerk
    client = match person {
      :customer => joined("ann")
      :customer_who_works_in_the_shop => invited("ann", :shop).0
      :customer_who_is_a_clerk => invited("ann", :clerk).0
      :customer_who_is_an_admin => invited("ann", :admin).0
      :neighbor => joined("bo")
      :shop => scene.staff.shop
      :clerk => clerk
      :admin => signed_in("admin")
    }

    before = file(clerk, anns_case)
    expect before.status == status
    if is_for(person, action) and status_after(action, status) is some(next) {
      scene.perform(client, action)
      after = file(clerk, anns_case)
      expect after.status == next
      expect after.on_hold == if next is :booked | :out | :back { 120.5 } else { 0 }
    } else {
      expect scene.perform(client, action) fails e and e.kind is :invalid | :forbidden | :not_found
      expect file(clerk, anns_case) == before
    }
  })
}

test "whatever changes a case stops a decision that was made before it" {
  set_time_limit(2m)
  (action, status) = (each(Action.all), each(Status.all))
  play(() => {
    (scene, admin) = (Scene(status), signed_in("admin"))
    before = file(admin, anns_case)
    scene.try_step(admin, :act(action))
    after = file(admin, anns_case)
    expect (after.stamp == before.stamp) == (after == before)
  })
}

test "nothing that a customer repeats adds over 30 lines to a history in a day" {
  set_time_limit(2m)
  status = each(Status.all)
  repeatable = Action.all.filter(it => is_for(:customer, it) and it is not :withdraw)
  play(() => {
    (scene, ann) = (Scene(status), joined("ann"))
    before = ann.send(Server.cases.history(anns_case)).size
    for _ in 0..35 {
      for action in repeatable { scene.try_step(ann, :act(action)) }
    }

    expect ann.send(Server.cases.history(anns_case)).size <= before + 30
  })
}

// ## A closed case never changes

type ReadingIndex = Int where 0 <= it <= 3
type DayCount = Int where -5 <= it <= 9

type Step =
  | act(Action)
  | move_reading(index: ReadingIndex, by: DayCount)
  | move_to_another_round
  | rename(is_address: Bool)
  | make_batch
  | confirm_batch
  | restart

type Steps = List<Step> where it.size <= 10

fn Scene.try_step(self, client: TestClient, step: Step) {
  @take_step(client, step) catch e { expect e.kind is :invalid }
}

fn Scene.take_step(self, client: TestClient, step: Step) {
  match step {
    :act(action) => @perform(client, action)
    :move_reading(index, by) => {
      day = client.send(Server.rounds.list())[0].readings[index]
      seen = Seen.of(ReadingDay { round: 1, index, day })
      client.send(Server.rounds.move_reading(seen, days.plus(day, by)))
    }
    :move_to_another_round => {
      round = client.send(Server.rounds.add("South", on("03-22")))
      edit_account(client, it => Details { ..it, round })
    }
    :rename(true) => edit_account(client, it => Details { ..it, address: "{it.address}!" })
    :rename(false) => edit_account(client, it => Details { ..it, holder: "{it.holder}!" })
    :make_batch => _ = client.send(Server.batches.make())
    :confirm_batch => if client.send(Server.billing.ledger()).batches.last() is some(batch) {
      client.send(Server.batches.confirm(batch.number, []))
    }
    :restart => {
      kill()
      start([])
    }
  }
}

fn edit_account(clerk: TestClient, edited: fn(Details) -> Details) {
  saved = clerk.send(Server.overviews.one("100001")).household.details
  _ = clerk.send(Server.households.update("100001", Edit.of(saved, edited(saved)), :same_customer))
}

// A closed case on its own screen, in the list of cases and on its account. Only the days that its
// entries were posted are left out.
data Record {
  file: CaseFile,
  history: List<Event>,
  entries: List<BillItem>,
  listed: Summary?,
  on_account: CaseFile?,
}

fn Record.new(clerk: TestClient) -> Record {
  Record {
    file: file(clerk, anns_case),
    history: clerk.send(Server.cases.history(anns_case)),
    entries: clerk.send(Server.cases.entries(anns_case)).map(it => BillItem { ..it, posted: none }),
    listed: clerk.send(Server.cases.list()).first(),
    on_account: clerk.send(Server.overviews.one("100001")).closed.last(),
  }
}

test "a case closes with the days that it showed, and nothing that's done later shows in it" (
  status: Status,
  earlier: Steps,
  prefers_settling: Bool,
  later: Steps,
) {
  set_time_limit(5m)
  play(() => {
    (scene, admin) = (Scene(status), signed_in("admin"))
    for step in earlier + [:act(:receive)] { scene.try_step(admin, step) }

    period = file(admin, anns_case).period
    if prefers_settling { scene.try_step(admin, :act(:settle)) }
    scene.try_step(admin, :act(:withdraw))
    closed = Record(admin)
    expect closed.file.status is :settled | :dropped
    expect closed.file.period == period and closed.listed?.period == period
    expect closed.on_account == closed.file

    for step in later {
      scene.try_step(admin, step)
      expect Record(admin) == closed
    }
  })
}
