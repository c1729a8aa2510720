// Weeks of drawn work on several cases that share a few meters. Each piece is done both on the real
// server and on paper, and the two have to agree on whether it's allowed and on what it does.
import calls { Seen }
import csv
import server/scenarios { TestClient, kill, start, wait }
import ../share/days { Span }
import ../share/figures { Money }
import ./account { signed_in }
import ./batches
import ./billing
import ./bookings { Choice }
import ./cases
import ./catalog
import ./desk
import ./entry { Rejection }
import ./fixtures { Office, empty_office }
import ./helpers {
  decision_to_credit, home_of, job, listing, request_for, returning_to_service, settling, stamp,
  taking_out_of_service, withdrawing,
}
import ./households { Details }
import ./loan { Progress }
import ./main { play }
import ./paper { Meter, Paper, Work, usual_credit }
import ./people { invited }
import ./planner
import ./requests
import ./rounds { ReadingDay }
import ./trips
import ./workload { busy_office, clerks_account, eight_weeks, seed_count }
import ./workshop { NewInstrument }

with scenarios

// The billing system, which knows only what it has read in the files. `held` goes by account.
data Bills { loaded: Set<Text> = Set(), held: Map<Text, Money> = Map() }

// `resident` is the clerk who has an account, and `files` has each batch's as it was first seen.
data Run {
  staff: Office,
  resident: TestClient,
  paper: Paper,
  files: List<Text> = [],
  bills: Bills = Bills {},
}

fn Run.new(paper: Paper) -> Run {
  Office { clerk, shop } = empty_office()
  for round, readings in paper.rounds {
    expect clerk.send(Server.rounds.add("Round {round}", readings[0])) == round
    for reading in clerk.send(Server.rounds.upcoming(round)).readings[1..] {
      clerk.send(Server.rounds.move_reading(Seen.of(reading), readings[reading.index]))
    }
  }

  for number, home in paper.homes {
    details = Details { ..home_of(number), round: home.round, supply: home.supply }
    _ = clerk.send(Server.households.add(number, details))
  }

  for tag, meter in paper.meters {
    Meter { supply, done, due, .. } = meter
    shop.send(Server.workshop.add(NewInstrument { tag, model: "Test meter", supply, done, due }))
  }

  Run { staff: Office { clerk, shop }, resident: invited(clerks_account, :clerk).0, paper }
}

fn Run.attempt(edit self, work: Work) {
  is_allowed = @paper.allows(work)
  expect (@paper.today, work, @is_accepted(work)) == (@paper.today, work, is_allowed)
  if is_allowed {
    if work is :book(id, period, tag) and @paper.offer(id, period, tag) is some(choice) {
      expect @paper.homes_hurt_by(work).all(hurt => choice.needed_by.any(it => it.case_id == hurt))
    }

    @paper.write_down(work)
    if work is :make_batch(_) { @download() }
    if work is :confirm(_, rejected) { @bills.load(@files[@files.size - 1], rejected) }
  }

  // The server is killed every Sunday night.
  if work is :go_home and @paper.today.weekday() == 1 {
    kill()
    start([])
    @staff = Office { clerk: signed_in("cleo"), shop: signed_in("sam") }
    @resident = signed_in(clerks_account)
    for i, text in @files { expect @staff.clerk.send(Server.batches.file(i + 1)) == text }
  }

  @compare_lists()
  if work is :go_home {
    @compare_catalog()
    @compare_billing()
  }
}

fn Run.is_accepted(self, work: Work) -> Bool {
  @send(work) catch refusal {
    // A change that's rejected as it's saved is a server's error.
    expect refusal.kind == match work {
      :confirm(_, _) if @paper.batch_count == 0 => :not_found
      :confirm(own, _) if @paper.at_billing.any(it => @paper.slip(it).account == own) => :forbidden
      else => :invalid
    }

    return false
  }

  true
}

fn Run.send(self, work: Work) {
  Office { clerk, shop } = @staff
  match work {
    :open(account, period, amount) =>
      _ = clerk.send(Server.requests.open(account, request_for(period, amount)))
    :book(id, period, tag) => {
      @compare_offers(id)
      wish = Choice { slot: @paper.slot(@paper.card(id).account, period), instrument: tag }
      clerk.send(Server.bookings.book(stamp(clerk, id), @paper.offer(id, period, tag) else wish))
    }
    :cancel(id) => clerk.send(Server.bookings.cancel(stamp(clerk, id)))
    :withdraw(id) => clerk.send(withdrawing(clerk, id))
    :settle(id) => clerk.send(settling(clerk, id, decision))
    :deliver(id, day) => shop.send(Server.trips.deliver(job(shop, id), day))
    :put_off(id, day) => shop.send(Server.trips.put_off(job(shop, id), day))
    :receive(id, day) => shop.send(Server.trips.receive(job(shop, id), day))
    :undo(id) => shop.send(Server.trips.undo(job(shop, id)))
    :move(round, index, day) => {
      seen = Seen.of(ReadingDay { round, index, day: @paper.round(round)[index] })
      clerk.send(Server.rounds.move_reading(seen, day))
    }
    :calibrate(tag, done, due, yes_for) => {
      asked = shop.send(Server.workshop.replacements(tag, done, due))
      expect asked.map(it => it.case_id).sorted() == @paper.cases_to_ask_about(tag, done).sorted()
      agreed = asked.filter(it => yes_for.has(it.case_id))
      shop.send(Server.workshop.calibrate(Seen.of(listing(shop, tag)), done, due, agreed))
    }
    :take_out(tag) => shop.send(taking_out_of_service(shop, tag, "Cracked"))
    :put_back(tag, was_correct) => shop.send(returning_to_service(shop, tag, was_correct))
    :make_batch(own_account) => _ = @clerk_with(own_account).send(Server.batches.make())
    :confirm(own_account, rejected) => {
      rejections = rejected.map(account => Rejection { account, reason: "Account locked" })
      @clerk_with(own_account).send(Server.batches.confirm(@paper.batch_count, rejections))
    }
    :go_home => wait(24h)
  }
}

fn Run.clerk_with(self, own_account: Text?) -> TestClient {
  if own_account is none { @staff.clerk } else { @resident }
}

const decision = decision_to_credit(usual_credit, billing: (0, 20), check: (0, 10))

fn Run.compare_lists(self) {
  listed = @staff.clerk.send(Server.cases.list())
  jobs = @staff.shop.send(Server.trips.list()).all
  problems = @staff.clerk.send(Server.desk.problems())
  expect listed.map(it => it.id) == @paper.cards.keys().sorted()
  for shown in listed {
    card = @paper.card(shown.id)
    lent = if card.closed is none { card.trip } else { none }
    expect shown.status == card.status() and shown.period == @paper.readings_of(card)
    expect shown.on_hold == if lent is none { 0 } else { card.amount }
    expect shown.credit == if card.status() is :settled { decision.credit } else { 0 }
    expect jobs
        .first_where(it => it.case_id == shown.id)
        .map(it => (it.instrument, it.span, it.progress, it.is_put_off))
      == lent.map(it => (it.tag, it.span, it.progress, it.is_put_off))
    problem = problems.first_where(it => it.stamp.id == shown.id)
    expect problem?.trouble == @paper.trouble(card)
    expect (problem?.remedies else []) == @paper.remedies(shown.id)
  }
}

// The chart begins eight weeks ago, so every stay is on it.
fn Run.compare_catalog(self) {
  var trips = copy @paper.earlier_trips
  for id, card in @paper.cards {
    if card.trip is some(trip) { trips.push((id, trip)) }
  }

  for diary in @staff.shop.send(Server.catalog.chart(-4)).diaries {
    drawn =
      diary.entries.map(it => bar(it.case_id, it.holder, it.booking.span, it.booking.progress))
    expected = trips
      .filter(it => it.1.tag == diary.listing.tag)
      .map(((id, trip)) => bar(id, @paper.card(id).account, trip.span, trip.progress))
    expect drawn.sorted() == expected.sorted()
  }
}

fn bar(id: Str, holder: Str, promised: Span, progress: Progress) -> Text {
  match progress {
    :booked => "{id} {holder} booked {promised.label()}"
    :out(_) => "{id} {holder} out {promised.label()}"
    :back(stay) => "{id} {holder} back {stay.label()}"
  }
}

// Each home's holder is named after its account.
fn Run.download(edit self) {
  var expected = "entry,date,account,case,name,kind,amount\r\n"
  for number in @paper.at_billing {
    slip = @paper.slip(number)
    expected += "{number},{slip.day},{slip.account},{slip.id},{slip.account},{slip.kind},{slip.amount}\r\n"
  }

  @files.push(@staff.clerk.send(Server.batches.file(@paper.batch_count)))
  expect @files.last() == expected
}

// Whatever the rules say, billing must never get a line twice, release what it doesn't hold, hold
// two amounts at once, or credit an amount that it's still holding.
fn Bills.load(edit self, file: Str, rejected: [Text]) {
  for row in csv.rows(file, ',')[1..] {
    [number, _, account, _, _, kind, figure] = row else panic("a line has seven cells")
    if rejected.has(account) { continue }
    expect not @loaded.has(number)
    @loaded.add(number)
    amount = Money.read(figure) else panic("that's an amount")
    edit held = @held.get_or_insert(account, 0)
    expect held == if kind == "release" { amount } else { 0 }
    held = if kind == "hold" { amount } else { 0 }
  }
}

fn Run.compare_billing(self) {
  ledger = @staff.clerk.send(Server.billing.ledger())
  on_hold =
    @paper.cards.values().filter(it => it.status() is :booked | :out | :back).sum(it => it.amount)
  expect ledger.posted == @bills.held.values().sum()
    and ledger.posted + ledger.not_posted == on_hold
  expect ledger.unposted.map(it => (it.number, it.batch is not none))
    == @paper.unposted().map(number => (number, @paper.at_billing.has(number)))

  (backlog, slips) =
    (@staff.clerk.send(Server.billing.backlog()), @paper.unposted().map(it => @paper.slip(it)))
  expect backlog.count == slips.size and backlog.oldest == slips.first()?.day
  expect backlog.rejected.map(it => it.account).sorted()
    == @paper.homes.keys().filter(home => slips.any(it => it.account == home and it.was_rejected))

  id = @paper.slips.last()?.id else return
  expect @staff.clerk.send(Server.cases.entries(id)).map(it => (it.day, it.amount, it.posted))
    == @paper.slips.filter(it => it.id == id).map(it => (it.day, it.amount, it.posted))
}

fn Run.compare_offers(self, id: Str) {
  var offered = List<Choice>()
  for sheet in @staff.clerk.send(Server.planner.plan(id)).sheets {
    for offer in sheet.offers {
      choice = Choice {
        slot: sheet.slot,
        instrument: offer.diary.listing.tag,
        needed_by: offer.needed_by,
      }

      if offer.verdict is :free { offered.push(choice) }
      if offer.verdict is :swap(swap) { offered.push(Choice { ..choice, swap }) }
    }
  }

  expect offered == @paper.offers(id)
}

test "the server agrees with the paper office through eight weeks of work" {
  set_time_limit(10m)
  drawn = eight_weeks(each(0..seed_count))
  play(() => {
    var run = Run(busy_office())
    for work in drawn { run.attempt(work) }
  })
}
