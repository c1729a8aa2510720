import calls { Edit, ExportCall, Seen }
import server/access_test { Customer }
import server/scenarios { TestClient, anonymous }
import server/two_worlds
import ../share/days { on, span }
import ../share/figures { Reading }
import ./account { joined, signed_in }
import ./batches
import ./bookings { Choice }
import ./case { Request }
import ./cases
import ./entry { Rejection }
import ./fixtures { Office, anns_case, booking, small_office }
import ./folder { Stamp }
import ./helpers {
  adding_meter, crediting, delivering, entering, home_of, job, post_all, putting_off, receiving,
  request_for, returning_to_service, stamp, taking_out_of_service, wait_until, withdrawing,
}
import ./households { Details }
import ./main { play }
import ./people { invited }
import ./readings
import ./requests
import ./rounds { ReadingDay }
import ./sample
import ./slots { Slot }
import ./trips
import ./workshop { Replacement }

with scenarios

// This fails if a user can see or change what's another's, or use what's only for staff. It finds
// each export by itself.
test "each route keeps users apart" {
  set_time_limit(10m)
  access_test.run(play, set_up_users, [:shared("/_calls/account/join"), :shared("/_calls/reset/*")])
}

// These play a scene twice, changing only a secret, and fail if any route then sends an outsider
// something different.
test "only staff can tell what a member's email address is" {
  set_time_limit(5m)
  two_worlds.run(play, worlds => {
    (admin, (bo, _)) = (signed_in("admin"), invited("bo"))
    _ = worlds.secretly_either(
      owner: admin,
      outsiders: [bo, anonymous()],
      () => admin.post_call(Server.people.invite("Ann", "ann@example.com", :customer)),
      () => admin.post_call(Server.people.invite("Ann", "amy@example.com", :customer)),
    )

    for outsider in [bo, anonymous()] { try_office_writes(outsider) }
  })
}

// two_worlds can't make up arguments for these.
fn try_office_writes(outsider: TestClient) {
  seen = Seen.of(trips.Job {
    case_id: anns_case,
    instrument: "CM-101",
    holder: "Ann",
    address: "ann@example.com",
    readings: span("03-08", "04-08"),
    span: span("03-04", "04-12"),
    progress: :booked,
  })

  _ = outsider.post_call(Server.households.add("100001", home_of("ann")))
  _ = outsider.post_call(rewiring_ann())
  _ = outsider.post_call(Server.batches.make())
  _ = outsider.post_call(asking_about_a_certificate())
  for write in [
    Server.rounds.add_reading(1, on("03-08")),
    Server.sample.load(),
    Server.trips.deliver(seen, on("03-01")),
    Server.trips.put_off(seen, on("03-01")),
    Server.trips.receive(seen, on("03-01")),
    Server.trips.undo(seen),
  ] {
    _ = outsider.post_call(write)
  }
}

test "a neighbor can't tell that Ann has a case" {
  set_time_limit(5m)
  two_worlds.run(play, worlds => {
    (clerk, ann, bo) = (small_office().clerk, joined("ann"), joined("bo"))
    _ = worlds.secretly(owner: ann, outsiders: [bo, anonymous()], () => {
      id = ann.send(Server.requests.open("100001", request_for(0)))
      clerk.post_call(booking(clerk, id, "CM-101", 0))
    })

    _ = bo.post_call(Server.requests.correct(anns_case, Edit.of(request_for(0), request_for(1))))
    _ = bo.post_call(entering(anns_case, "03-01", 1, 1))
    _ = bo.post_call(rewiring_ann())
    for outsider in [bo, anonymous()] { _ = outsider.post_call(asking_about_a_certificate()) }
    for number in ["100001", "100002"] {
      _ = bo.post_call(Server.requests.open(number, request_for(0)))
    }
  })
}

test "a new customer can't tell what the last one's case was about, or for how much" {
  set_time_limit(5m)
  two_worlds.run(play, worlds => {
    (clerk, ann, di) = (small_office().clerk, joined("ann"), joined("di"))
    other = Request { amount: 900, complaint: "I can't pay.", period: 1 }
    _ = worlds.secretly_either(
      owner: clerk,
      outsiders: [di],
      () => ann.post_call(Server.requests.open("100001", request_for(0))),
      () => ann.post_call(Server.requests.open("100001", other)),
    )

    ann.send(withdrawing(ann, anns_case))
    moving_in = Edit.of(home_of("ann"), home_of("di"))
    _ = clerk.send(Server.households.update("100001", moving_in, :new_customer))
    _ = di.post_call(Server.requests.correct(anns_case, Edit.of(request_for(0), request_for(1))))
    _ = di.post_call(entering(anns_case, "03-01", 1, 1))
    try_office_writes(di)
    seen = Seen.of(Stamp { id: anns_case, revision: 2, readings: [] })
    slot = Slot { period: 0, readings: span("03-08", "04-08"), needed: span("03-04", "04-12") }
    _ = di.post_call(Server.bookings.book(seen, Choice { slot, instrument: "CM-101" }))
    _ = di.post_call(Server.bookings.cancel(seen))
    _ = di.post_call(crediting(clerk, anns_case))
    _ = di.post_call(Server.requests.open("100001", request_for(0)))
  })
}

test "the meter shop can't tell what a case is about, or for how much" {
  set_time_limit(5m)
  two_worlds.run(play, worlds => {
    (Office { clerk, shop }, ann) = (small_office(), joined("ann"))
    other = Request { amount: 900, complaint: "I can't pay.", period: 0 }
    _ = worlds.secretly_either(
      owner: ann,
      outsiders: [shop],
      () => ann.post_call(Server.requests.open("100001", request_for(0))),
      () => ann.post_call(Server.requests.open("100001", other)),
    )

    _ = shop.post_call(Server.requests.correct(anns_case, Edit.of(request_for(0), request_for(1))))
    _ = shop.post_call(rewiring_ann())
    deliver_to_ann(clerk, shop)
    post_all(clerk)
    collect_from_ann(shop)
  })
}

test "the meter shop can't tell what the meters read" {
  set_time_limit(5m)
  two_worlds.run(play, worlds => {
    (Office { clerk, shop }, ann) = (small_office(), joined("ann"))
    _ = ann.send(Server.requests.open("100001", request_for(0)))
    deliver_to_ann(clerk, shop)
    _ = worlds.secretly_either(
      owner: ann,
      outsiders: [shop],
      () => ann.post_call(entering(anns_case, "03-04", 4000, 10)),
      () => ann.post_call(entering(anns_case, "03-05", 7000, 30)),
    )

    _ = shop.post_call(entering(anns_case, "03-05", 5000, 20))
    _ = shop.post_call(Server.requests.correct(anns_case, Edit.of(request_for(0), request_for(1))))
    _ = shop.post_call(rewiring_ann())
    collect_from_ann(shop)
  })
}

test "neither a customer nor the shop can tell that billing has rejected an entry, or why" {
  set_time_limit(5m)
  two_worlds.run(play, worlds => {
    (Office { clerk, shop }, ann) = (small_office(), joined("ann"))
    _ = ann.send(Server.requests.open("100001", request_for(0)))
    _ = ann.send(
      Server.requests.correct(anns_case, Edit.of(request_for(0), request_for(0, amount: 60)))
    )
    deliver_to_ann(clerk, shop)
    _ = worlds.secretly(owner: clerk, outsiders: [ann, shop], () => {
      rejections: List<Rejection> = [Rejection { account: "100001", reason: "Under investigation" }]
      clerk.post_call(Server.batches.confirm(clerk.send(Server.batches.make()), rejections))
    })

    for outsider in [ann, shop] {
      _ = outsider.post_call(Server.cases.entries(anns_case))
      _ = outsider.post_call(
        Server.requests.correct(anns_case, Edit.of(request_for(0), request_for(1)))
      )
      _ = outsider.post_call(entering(anns_case, "03-05", 4000, 10))
      _ = outsider.post_call(crediting(clerk, anns_case))
      _ = outsider.post_call(Server.bookings.cancel(stamp(clerk, anns_case)))
      try_office_writes(outsider)
    }

    collect_from_ann(shop)
  })
}

// A clerk who tried this would be told of Ann's open case.
fn rewiring_ann() -> ExportCall<Details> {
  rewired = Details { ..home_of("ann"), supply: :three_phase }
  Server.households.update("100001", Edit.of(home_of("ann"), rewired), none)
}

// The shop would be told that CM-101 has been to Ann's.
fn asking_about_a_certificate() -> ExportCall<List<Replacement>> {
  Server.workshop.replacements("CM-101", on("01-04"), on("12-01"))
}

fn deliver_to_ann(clerk: TestClient, shop: TestClient) {
  clerk.send(booking(clerk, anns_case, "CM-101", 0))
  wait_until("03-05")
  shop.send(delivering(shop, anns_case, "03-04"))
}

fn collect_from_ann(shop: TestClient) {
  wait_until("03-15")
  shop.send(putting_off(shop, anns_case, "04-13"))
  shop.send(receiving(shop, anns_case, "03-04"))
  shop.send(Server.trips.undo(job(shop, anns_case)))
  shop.send(receiving(shop, anns_case, "03-05"))
  expect shop.send(asking_about_a_certificate()).size == 1
  shop.send(taking_out_of_service(shop, "CM-101", "Reads 20% high"))
  shop.send(returning_to_service(shop, "CM-101", false))
}

const office_only: [Str] = [
  "batches/*", "billing/*", "bookings/*", "cases/list", "catalog/*", "closing/*", "desk/*",
  "households/*", "people/*", "planner/*", "rounds/*", "sample/load", "trips/*", "workshop/*",
]

// What a role may use comes after `except`, so that a route that's added later is refused too.
const not_for_clerks = """
  /_calls/trips/* /_calls/workshop/* /_calls/sample/load /_calls/people/* except /_calls/people/list
  /_calls/people/invite /_calls/people/withdraw /_calls/people/set_disabled
  """

const not_for_the_shop = """
  /_calls/* except /_calls/trips/* /_calls/workshop/* /_calls/catalog/* /_calls/overviews/mine
  /_calls/sample/can_load /_calls/account/* /_calls/reset/* /_calls/session /_calls/sign_out
  """

// This is called for each of two customers, on one server.
fn set_up_users(name: Str) -> Customer {
  (user, signed_out, admin) = (joined(name), joined("old-{name}"), signed_in("admin"))
  expect signed_out.post("/_calls/sign_out", "").status() == 204
  (clerk, shop) = (invited("clerk-{name}", :clerk).0, invited("shop-{name}", :shop).0)
  (leaver, leaver_id) = invited("left-{name}", :clerk)
  lend_to(name, user, admin)
  Customer {
    people: [user],
    staff: [copy admin, copy clerk, copy shop],
    staff_only: office_only.map(route => "/_calls/{route}"),
    refused: [
      (signed_out, "/_calls/account/me"),
      (clerk, not_for_clerks),
      (shop, not_for_the_shop),
    ],
    leavers: [(leaver, admin.new_call(Server.people.set_disabled(leaver_id, true)))],
  }
}

// Gives the customer an account, with a case whose hold has been posted, and whose meter has been
// delivered and read.
fn lend_to(name: Str, user: TestClient, admin: TestClient) {
  serial = 100 + Int(name[0])
  (number, tag) = ("100{serial}", "CM-{serial}")
  admin.send(adding_meter(tag))
  round = admin.send(Server.rounds.add("Round {serial}", on("03-03")))
  admin.send(
    Server.rounds.move_reading(
      Seen.of(ReadingDay { round, index: 2, day: on("05-03") }),
      on("05-04"),
    )
  )
  home = Details { ..home_of(name), round }
  _ = admin.send(Server.households.add(number, home))
  _ = admin.send(Server.households.update(number, Edit.of(home, home), :new_customer))

  request = Request { amount: 50, complaint: "{name} pays too much.", period: 0 }
  dropped = user.send(Server.requests.open(number, request))
  user.send(Server.requests.drop(stamp(user, dropped), "{name} made a mistake."))
  id = user.send(Server.requests.open(number, request))
  _ = user.send(Server.requests.correct(id, Edit.of(request, Request { ..request, amount: 60 })))
  slot = Slot { period: 0, readings: span("03-03", "04-05"), needed: span("03-01", "04-07") }
  admin.send(Server.bookings.book(stamp(admin, id), Choice { slot, instrument: tag }))
  post_all(admin)
  admin.send(delivering(admin, id, "03-01"))
  user.send(Server.readings.add(id, Reading { day: on("03-01"), billing: 4000, check: 10 }))
}
