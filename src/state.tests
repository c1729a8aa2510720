// These tests break each rule on purpose. The mutations never do, so nothing else would notice if a
// rule were weakened or removed.
import ../share/days { Span, on, span }
import ../share/figures { Money, Reading }
import ./case { Heading, Settlement, Stage }
import ./entry { Kind, Line, Posting }
import ./helpers { loan_of, meter, request_for }
import ./records { Signed }

// CM-101 is out and CM-102 is booked, both from 4 March to 12 April.
fn sample_state() -> State {
  var sample = State {}
  sample.instruments.insert("CM-101", meter())
  sample.instruments.insert("CM-102", meter())
  put_loan(edit sample, "out", loan_of("CM-101", "03-04", "04-12", :out(on("03-04"))))
  put_loan(edit sample, "booked", loan_of("CM-102", "03-04", "04-12"))
  for id in ["out", "booked"] { put_case(edit sample, id, :held(on("03-01"))) }
  put_case(edit sample, "waiting", :requested)
  put_case(edit sample, "closed", :dropped("Paid."))
  put_case(edit sample, "back", :held(on("01-04")))
  put_loan(edit sample, "back", loan_of("CM-101", "01-06", "02-10", :back(span("01-06", "02-10"))))
  sample.emails.insert("ann", "ann@example.com")
  home = Account {
    holder: "Ann",
    address: "1 High Street",
    email: "ann@example.com",
    round: 1,
    supply: :single_phase,
  }

  sample.accounts.insert("back", home)
  sample
}

// This makes the entries too, so that a change isn't refused just for lacking them.
fn put_case(edit db: State, id: Str, stage: Stage, amount: Money = 100) {
  was_held = inside(db.cases.get(id))?.stage is some(:held(_))
  put_bare_case(edit db, id, stage, amount)
  if not was_held and stage is :held(_) | :settled(_) { put_entry(edit db, id, :hold, amount) }
  if stage is :settled(_) or (was_held and stage is not :held(_)) {
    put_entry(edit db, id, :release, amount)
  }

  if stage is :settled(found) { put_entry(edit db, id, :credit, found.credit) }
}

fn put_entry(edit db: State, id: Str, kind: Kind, amount: Money = 100) {
  line = Line { day: on("03-01"), holder: "Ann", kind, amount }
  db.entries.put(db.entries.size() + 1, Entry { case_id: id, line: Private(id, line) })
}

// Each case has an account of its own, with the same id. Ann is the customer of "back".
fn put_bare_case(edit db: State, id: Str, stage: Stage, amount: Money = 100) {
  db.cases.put(id, Private(id, Case {
    account: id,
    round: 1,
    opened: on("01-04"),
    request: request_for(0, amount),
    stage,
    kept_period: if stage is :dropped(_) { span("03-08", "04-08") } else { none },
  }))
}

fn put_loan(edit db: State, id: Str, loan: Loan) { db.loans.put(id, Loan { ..loan, account: id }) }

// Returns whether the rules let someone in this role make this edit to the sample. That's Ann,
// unless the role is a clerk's or an admin's.
fn is_allowed(role: Role, make_edit: fn(edit State)) -> Bool {
  is_allowed_from(sample_state(), role, make_edit)
}

fn is_allowed_from(before: State, role: Role, make_edit: fn(edit State)) -> Bool {
  is_allowed_for(if role.has(:billing) { "cleo" } else { "ann" }, before, role, make_edit)
}

fn is_allowed_for(user_id: Str, before: State, role: Role, make_edit: fn(edit State)) -> Bool {
  var after = copy before, tx = saved_state.fake_tx(user_id, Moment.epoch(), role.rank())
  make_edit(edit after)
  saved_state.run_rules(before, after, edit tx)
  tx.broken_rule is none
}

test "only staff can set someone else's name or email" {
  expect is_allowed(:customer, db => db.names.put("ann", "Ann"))
  expect not is_allowed(each(:customer, :shop), db => db.names.put("bo", "Bo"))
  expect not is_allowed(each(:customer, :shop), db => db.emails.put("bo", "ann@example.com"))
  expect is_allowed(:clerk, db => db.names.put("bo", "Bo"))
}

test "only the meter shop changes an instrument" {
  expect is_allowed(:shop, db => db.instruments.put("CM-101", meter(due: "12-01")))
  expect not is_allowed(
    each(:customer, :clerk),
    db => db.instruments.put("CM-101", meter(due: "12-01")),
  )
}

fn allows_loan(role: Role, id: Str, loan: Loan) -> Bool {
  is_allowed(role, db => put_loan(edit db, id, loan))
}

test "no instrument is promised to two homes for the same day" {
  expect allows_loan(:clerk, "booked", loan_of("CM-101", "04-13", "05-12"))
  expect not allows_loan(:clerk, "booked", loan_of("CM-101", "04-12", "05-12"))
  expect not allows_loan(:clerk, "booked", loan_of("CM-101", "02-01", "03-04"))
}

test "no instrument is at two homes" {
  var before = sample_state()
  put_loan(edit before, "booked", loan_of("CM-101", "04-13", "05-12"))
  delivered = loan_of("CM-101", "04-13", "05-12", :out(on("04-13")))
  expect not is_allowed_from(before, :shop, db => put_loan(edit db, "booked", delivered))
}

test "no instrument is lent past its calibration date" {
  expect allows_loan(:clerk, "booked", loan_of("CM-102", "08-01", "09-01"))
  expect not allows_loan(:clerk, "booked", loan_of("CM-102", "08-01", "09-02"))
  expect is_allowed(:shop, db => db.instruments.put("CM-102", meter(due: "04-12")))
  expect not is_allowed(:shop, db => db.instruments.put("CM-102", meter(due: "04-11")))
  expect not is_allowed(:shop, db => db.instruments.remove("CM-102"))
}

test "only a clerk books, and only the shop records a trip" {
  longer = loan_of("CM-101", "03-04", "04-20", :out(on("03-04")))
  expect allows_loan(:clerk, "out", longer)
    and not allows_loan(each(:customer, :shop), "out", longer)
  returned = loan_of("CM-101", "03-04", "04-12", :back(span("03-04", "04-09")))
  expect allows_loan(:shop, "out", returned)
    and not allows_loan(each(:customer, :clerk), "out", returned)
}

test "only the shop puts off a collection, and only to a later day" {
  out = loan_of("CM-101", "03-04", "04-12", :out(on("03-04")))
  put_off = out.put_off_to(on("04-20"))
  expect allows_loan(each(:shop, :admin), "out", put_off)
  expect not allows_loan(each(:customer, :clerk), "out", put_off)
  for wrong in [
    out.put_off_to(on("04-12")),
    Loan { ..put_off, period: 1 },
    Loan { ..put_off, span: span("03-03", "04-20") },
  ] {
    expect not allows_loan(:admin, "out", wrong)
  }

  undelivered = loan_of("CM-102", "03-04", "04-12").put_off_to(on("04-20"))
  expect not allows_loan(:admin, "booked", undelivered)

  var before = sample_state()
  put_loan(edit before, "out", put_off)
  again = out.put_off_to(on("04-23"))
  expect is_allowed_from(before, :shop, db => put_loan(edit db, "out", again))
  expect not is_allowed_from(before, :clerk, db => put_loan(edit db, "out", again))
}

test "an admin can't put off the collection from their own home" {
  role = each(Role.shop, :admin)
  var before = sample_state()
  before.accounts.put("out", before.accounts.get("back") else panic("that's Ann's"))
  put_off = loan_of("CM-101", "03-04", "04-12", :out(on("03-04"))).put_off_to(on("04-20"))
  expect is_allowed_for("ann", before, role, db => put_loan(edit db, "out", put_off))
    == (role is :shop)
}

test "a meter that's out can't be forgotten, or exchanged on paper" {
  expect not is_allowed(:admin, db => db.loans.remove("out"))
  expect not allows_loan(:admin, "out", loan_of("CM-102", "05-01", "06-01"))
}

test "only a clerk changes a round or an account" {
  round = Round { name: "North", readings: [on("03-08")] }
  expect is_allowed(:clerk, db => db.rounds.put(2, round))
  expect not is_allowed(each(:customer, :shop), db => db.rounds.put(2, round))
  account = Account {
    holder: "Ann",
    address: "1 High Street",
    email: none,
    round: 1,
    supply: :single_phase,
  }

  expect is_allowed(:clerk, db => db.accounts.put("100009", account))
  expect not is_allowed(each(:customer, :shop), db => db.accounts.put("100009", account))
}

test "an account is never removed, and keeps its round and supply while a case is open" {
  stage = each(Stage.held(on("01-04")), :dropped("Paid."))
  may_change = stage is :dropped(_)
  expect allows_at(stage, db => _ = db.accounts.update("back", it => { it.holder = "Anne" }))
  expect allows_at(stage, db => _ = db.accounts.update("back", it => { it.round = 2 }))
    == may_change
  expect allows_at(stage, db => _ = db.accounts.update("back", it => { it.supply = :three_phase }))
    == may_change
  expect not allows_at(stage, db => db.accounts.remove("back"))
}

test "the disputed amount is on hold for the loan, and at no other time" {
  expect not is_allowed(:clerk, db => put_case(edit db, "waiting", :held(on("03-01"))))
  expect not allows_loan(:clerk, "waiting", loan_of("CM-102", "05-01", "06-01"))
  expect not is_allowed(
    :clerk,
    db => put_case(edit db, "booked", each(Stage.requested, :dropped("Paid."))),
  )
  expect not is_allowed(:clerk, db => db.loans.remove("booked"))
  expect is_allowed(:clerk, db => {
    db.loans.remove("booked")
    put_case(edit db, "booked", :requested)
  })
}

test "a hold or a closed case is never altered" {
  expect not is_allowed(:admin, db => put_case(edit db, "booked", :held(on("03-01")), amount: 99))
  expect not is_allowed(:admin, db => put_case(edit db, "closed", :requested))
  expect not is_allowed(:admin, db => db.cases.remove(each("closed", "waiting")))
}

test "not even a clerk can redate a hold, or credit an amount that was never held" {
  expect not is_allowed(:admin, db => put_case(edit db, "booked", :held(on("03-02"))))
  expect not is_allowed(:admin, db => {
    put_loan(edit db, "waiting", returned_loan("02-10"))
    put_case(edit db, "waiting", credited())
  })
}

fn returned_loan(day: Str) -> Loan {
  loan_of("CM-101", "01-06", "02-10", :back(span("01-06", day)))
}

fn credited() -> Stage {
  reading = Reading { day: on("01-08"), billing: 0, check: 0 }
  :settled(Settlement { opening: reading, closing: reading, credit: 100, note: "Mine." })
}

fn allows_home(account: Str, round: Int) -> Bool {
  case = Case { account, round, opened: on("01-04"), request: request_for(1) }
  is_allowed(:admin, db => db.cases.put("waiting", Private("waiting", copy case)))
}

test "a case stays with its account and its round" {
  expect allows_home("waiting", 1)
  expect not allows_home("back", 1) and not allows_home("waiting", 2)
}

test "a case, its loan and its history are saved under its account" {
  case = Case { account: "new", round: 1, opened: on("01-04"), request: request_for(0) }
  loan = loan_of("CM-102", "05-01", "06-01")
  line = Event { day: on("03-01"), author: "Cleo", text: "Moved." }
  account = each("new", "booked")
  expect is_allowed(:admin, db => db.cases.put("new", Private(account, copy case)))
    == (account == "new")
  expect is_allowed(:admin, db => db.loans.put("booked", Loan { ..loan, account }))
    == (account == "booked")
  expect is_allowed(:admin, db => db.history.put(("booked", 0), Private(account, copy line)))
    == (account == "booked")
}

// Returns whether an admin may make this edit, when the case "back" is at this stage.
fn allows_at(stage: Stage, make_edit: fn(edit State)) -> Bool {
  var before = sample_state()
  put_case(edit before, "back", stage)
  is_allowed_from(before, :admin, make_edit)
}

test "a closed case's loan and history never change" {
  stage = each(Stage.held(on("01-04")), :dropped("Paid."), credited())
  is_open = stage is :held(_)
  line = Private("back", Event { day: on("03-01"), author: "Cleo", text: "Moved." })
  expect allows_at(stage, db => put_loan(edit db, "back", returned_loan("02-09"))) == is_open
  expect allows_at(stage, db => db.history.insert(("back", 0), copy line)) == is_open
  expect not allows_at(stage, db => db.loans.remove("back"))
}

fn allows_period(stage: Stage, kept_period: Span?) -> Bool {
  case = Case {
    account: "waiting",
    round: 1,
    opened: on("01-04"),
    request: request_for(0),
    stage,
    kept_period,
  }

  is_allowed(:admin, db => db.cases.put("waiting", Private("waiting", copy case)))
}

test "a case keeps its reading days when it's withdrawn, and not before" {
  period = span("03-08", "04-08")
  expect allows_period(:dropped("Paid."), period) and not allows_period(:dropped("Paid."), none)
  expect allows_period(:requested, none) and not allows_period(:requested, period)
}

test "a customer can drop their own case, but not settle it, or touch another" {
  expect is_allowed(:clerk, db => put_case(edit db, "back", credited()))
  expect not is_allowed(:customer, db => put_case(edit db, "back", credited()))
  expect is_allowed(:customer, db => put_case(edit db, "back", :dropped("Paid.")))
  expect not is_allowed(
    each(:customer, :shop),
    db => put_case(edit db, "waiting", :dropped("Paid.")),
  )
}

// Returns whether Ann, as the customer of the case `own`, may remove the loan of the case `id` and
// leave that case at this stage.
fn may_end_loan(role: Role, own: Str, id: Str, stage: Stage) -> Bool {
  var before = sample_state()
  before.accounts.put(own, before.accounts.get("back") else panic("that's Ann's"))
  is_allowed_from(before, role, db => {
    db.loans.remove(id)
    put_case(edit db, id, stage)
  })
}

test "a customer ends a booking only by withdrawing their own case, before it's delivered" {
  (role, dropped) = (each(Role.customer, :shop), Stage.dropped("Paid."))
  expect may_end_loan(role, own: "booked", id: "booked", dropped)
  expect not may_end_loan(role, own: "booked", id: "booked", each(:requested, :held(on("03-01"))))
  expect not may_end_loan(role, own: "waiting", id: "booked", dropped)
  expect not may_end_loan(role, own: "out", id: "out", dropped)
  expect not may_end_loan(role, own: "back", id: "back", dropped)
}

test "lending again doesn't forget where a meter was" {
  next = loan_of("CM-102", "05-01", "06-01")
  stay = (Text("CM-101"), on("01-06"), on("02-10"))
  expect not allows_loan(:admin, "back", next)
  var before = sample_state()
  before.earlier_stays.put(stay, "back")
  expect is_allowed_from(before, :clerk, db => put_loan(edit db, "back", next))
  expect not is_allowed_from(before, :admin, db => db.earlier_stays.remove(stay))
}

test "history is never rewritten" {
  var before = sample_state()
  before.history.insert(("out", 0), Private("out", Event {
    day: on("03-01"),
    author: "Cleo",
    text: "Booked.",
  }))

  expect not is_allowed_from(before, :admin, db => db.history.remove(("out", 0)))
}

test "only a clerk hides a case, once it's closed and for good" {
  expect is_allowed(:clerk, db => db.earlier_cases.put("closed", "closed"))
  expect not is_allowed(each(:customer, :shop), db => db.earlier_cases.put("closed", "closed"))
  expect not is_allowed(:admin, db => db.earlier_cases.put("waiting", "waiting"))
  var before = sample_state()
  before.earlier_cases.put("closed", "closed")
  expect not is_allowed_from(before, :admin, db => db.earlier_cases.remove("closed"))
}

test "no case is closed on figures that the shop has put in doubt" {
  var before = sample_state()
  if each(true, false) {
    before.instruments.put("CM-101", Instrument { ..meter(), fault: "Reads 20% high" })
  } else {
    _ = before.loans.update("back", it => { it.misreading = "Reads 20% high" })
  }

  expect not is_allowed_from(before, :admin, db => put_case(edit db, "back", credited()))
  expect is_allowed_from(before, :admin, db => put_case(edit db, "back", :dropped("Paid.")))
}

test "a meter's misreading stands until a clerk lends again" {
  id = each("booked", "out", "back")
  var before = sample_state()
  _ = before.loans.update(id, it => { it.misreading = "Reads 20% high" })
  role = each(Role.shop, :clerk)
  expect is_allowed_from(before, role, db => _ =
      db.loans.update(id, it => { it.misreading = none }))
    == (id == "booked" and role is :clerk)
}

test "nobody books for, credits or edits their own account" {
  (user_id, role) = (each("ann", "cleo"), each(Role.clerk, :admin))
  var before = sample_state()
  before.accounts.put("booked", before.accounts.get("back") else panic("that's Ann's"))
  is_another = user_id == "cleo"
  later = loan_of("CM-102", "05-01", "06-01")
  expect is_allowed_for(user_id, before, role, db => put_loan(edit db, "booked", later))
    == is_another
  expect is_allowed_for(user_id, before, role, db => put_case(edit db, "back", credited()))
    == is_another
  expect is_allowed_for(user_id, before, role, db => _ =
      db.accounts.update("back", it => { it.email = none }))
    == is_another
  expect is_allowed_for(user_id, before, role, db => put_case(edit db, "back", :dropped("Paid.")))
}

test "the catalog has the name that a case was closed with" {
  closed = Case {
    account: "waiting",
    round: 1,
    opened: on("01-04"),
    request: request_for(0),
    stage: :dropped("Paid."),
    kept_period: span("03-08", "04-08"),
    kept_heading: Heading { holder: "Ann", address: "1 High Street" },
  }

  name: Text? = each(some("Ann"), some("Bo"), none)
  expect (name == "Ann") == is_allowed(:clerk, db => {
    db.cases.put("waiting", Private("waiting", copy closed))
    if name is some(holder) { db.closed_names.put("waiting", holder) }
  })

  var before = sample_state()
  before.closed_names.put("closed", "Ann")
  expect not is_allowed_from(before, :admin, db => db.closed_names.put(each("closed", "out"), "Bo"))
  expect not is_allowed_from(before, :admin, db => db.closed_names.remove("closed"))
}

// Returns whether a clerk may take a case to this stage, with just these entries.
fn allows_entries(id: Str, stage: Stage, made: [(Str, Kind, Money)]) -> Bool {
  is_allowed(:clerk, db => {
    if stage is :held(_) { put_loan(edit db, id, loan_of("CM-102", "05-01", "06-01")) }
    if stage is :requested { db.loans.remove(id) }
    put_bare_case(edit db, id, stage)
    for (case_id, kind, amount) in made { put_entry(edit db, case_id, kind, amount) }
  })
}

test "each hold, release and credit has an entry, on its own case and for its own amount" {
  (id, stage, kind) = each(
    ("waiting", Stage.held(on("03-01")), Kind.hold),
    ("booked", :requested, :release),
    ("back", :dropped("Paid."), :release),
  )

  expect allows_entries(id, stage, [(id, kind, 100)])
  expect not allows_entries(id, stage, [])
  expect not allows_entries(id, stage, [("out", kind, 100)])
  expect not allows_entries(id, stage, [(id, kind, 99)])
  expect not allows_entries(id, stage, [(id, kind, 50), (id, kind, 50)])
  expect not allows_entries(id, stage, [(id, kind, 100), (id, kind, 100)])
}

test "a credit is entered just once" {
  release: (Str, Kind, Money) = ("back", :release, 100)
  credit: (Str, Kind, Money) = ("back", :credit, 100)
  expect allows_entries("back", credited(), [release, credit])
  expect not allows_entries("back", credited(), [each(release, credit)])
  expect not allows_entries("back", credited(), [release, credit, credit])
}

test "nothing else makes an entry, and what one says never changes" {
  expect not is_allowed(:admin, db => {
    put_entry(edit db, "out", :release)
    put_entry(edit db, "out", :hold)
  })

  redated = Line { day: on("03-02"), holder: "Ann", kind: :hold, amount: 100 }
  expect not is_allowed(:admin, db => _ =
    db.entries.update(1, it => { it.line = Private("out", redated) }))
  expect not is_allowed(:admin, db => db.entries.remove(3))
}

// The sample's entries 1 to 3 are the holds of "out", "booked" and "back".
fn put_batch(edit db: State, batch: Int, numbers: [Int]) {
  made = Signed { by: "Cleo", day: on("03-01") }
  db.batches.put(batch, Batch { entry_count: numbers.size, made })
  db.batch_files.put(batch, Private("office", Text("The file")))
  for number in numbers {
    _ = db.entries.update(number, it => { it.posting = :sent(batch) })
  }
}

fn with_a_batch() -> State {
  var sample = sample_state()
  put_batch(edit sample, 1, [1, 2])
  sample
}

test "only a clerk makes a batch, and not with her own entries" {
  expect is_allowed(:clerk, db => put_batch(edit db, 1, [1, 2, 3]))
  expect not is_allowed(each(:customer, :shop), db => put_batch(edit db, 1, [1, 2]))
  role = each(Role.clerk, :admin)
  expect is_allowed_for("ann", sample_state(), role, db => put_batch(edit db, 1, [1, 2]))
  expect not is_allowed_for("ann", sample_state(), role, db => put_batch(edit db, 1, [1, 2, 3]))
}

test "batches are made one at a time, and an entry can't join one later" {
  expect not is_allowed(:admin, db => put_batch(edit db, 2, [1]))
  expect not is_allowed_from(with_a_batch(), :admin, db => put_batch(edit db, 2, [3]))
  expect not is_allowed_from(with_a_batch(), :admin, db => db.batches.remove(1))
  expect not is_allowed_from(with_a_batch(), :admin, db => _ =
    db.entries.update(3, it => { it.posting = :sent(1) }))
}

test "a batch's file never changes" {
  expect not is_allowed_from(with_a_batch(), :admin, db => db.batch_files.remove(1))
  expect not is_allowed_from(
    with_a_batch(),
    :admin,
    db => db.batch_files.put(1, Private("office", Text("Another"))),
  )
}

// Confirms batch 1, and leaves each of these entries as it says.
fn put_answer(edit db: State, answers: [(Int, Posting)]) {
  _ = db.batches.update(1, it => { it.confirmed = Signed { by: "Dee", day: on("03-02") } })
  for (number, posting) in answers {
    _ = db.entries.update(number, it => {
      it.posting = posting
      if posting is :waiting { it.rejection = "Account locked" }
    })
  }
}

fn allows_answer(before: State, answers: [(Int, Posting)]) -> Bool {
  is_allowed_from(before, :clerk, db => put_answer(edit db, answers))
}

test "a batch is confirmed whole and for good, and an entry is posted once" {
  var before = with_a_batch()
  expect allows_answer(before, [(1, :posted(1)), (2, :waiting)])
  expect not allows_answer(before, [(1, :posted(1))])
  expect not allows_answer(before, [(1, :posted(1)), (2, :posted(2))])
  expect not allows_answer(before, [(1, :posted(1)), (2, :posted(1)), (3, :posted(1))])
  expect not is_allowed_from(before, :admin, db => _ =
    db.entries.update(1, it => { it.posting = :posted(1) }))

  put_answer(edit before, [(1, :posted(1)), (2, :waiting)])
  expect is_allowed_from(before, :clerk, db => put_batch(edit db, 2, [2, 3]))
  expect not is_allowed_from(before, :admin, db => put_batch(edit db, 2, [1, 2, 3]))
  expect not allows_answer(before, [each((1, Posting.waiting), (2, :posted(1)))])
  expect not is_allowed_from(before, :admin, db => _ =
    db.batches.update(1, it => { it.confirmed = none }))
}

test "no entry is posted ahead of an earlier one on its account" {
  var before = sample_state()
  put_case(edit before, "back", :dropped("Paid."))
  put_batch(edit before, 1, [3, 4])
  expect allows_answer(before, [(3, :posted(1)), (4, :posted(1))])
  expect not allows_answer(before, [(3, :waiting), (4, :posted(1))])
}

test "only a clerk confirms a batch, and not one with her own entries" {
  var before = sample_state()
  put_batch(edit before, 1, [3])
  (user_id, role, posting) =
    (each("ann", "cleo"), each(Role.all), each(Posting.waiting, :posted(1)))
  expect is_allowed_for(user_id, before, role, db => put_answer(edit db, [(3, posting)]))
    == (user_id == "cleo" and role is :clerk | :admin)
}
