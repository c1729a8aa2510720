// These tests break each rule on purpose. The mutations never do, so nothing else would notice if a
// rule were weakened or removed.
import ../share/days { on, span }
import ./loan { loan_of }
import ./records { Calibration }

fn meter(due: Str = "09-01") -> Instrument {
  calibration = Calibration { done: on("01-01"), due: on(due) }
  Instrument { model: "Test meter", supply: :single_phase, calibration }
}

// CM-101 is out and CM-102 is booked, both from 4 March to 12 April.
fn sample_state() -> State {
  var sample = State {}
  sample.instruments.insert("CM-101", meter())
  sample.instruments.insert("CM-102", meter())
  sample.loans.insert("out", loan_of("CM-101", "03-04", "04-12", :out(on("03-04"))))
  sample.loans.insert("booked", loan_of("CM-102", "03-04", "04-12"))
  sample
}

// Returns whether the rules let Ann, in this role, make this edit to the sample.
fn is_allowed(role: Role, make_edit: fn(edit State)) -> Bool {
  is_allowed_from(sample_state(), role, make_edit)
}

fn is_allowed_from(before: State, role: Role, make_edit: fn(edit State)) -> Bool {
  var after = copy before, tx = saved_state.fake_tx("ann", Moment.epoch(), role.rank())
  make_edit(edit after)
  saved_state.run_rules(before, after, edit tx)
  tx.broken_rule is none
}

test "only staff can set someone else's name or email" {
  expect is_allowed(:customer, db => db.names.put("ann", "Ann"))
  expect not is_allowed(each(:customer, :shop), db => db.names.put("bo", "Bo"))
  expect not is_allowed(each(:customer, :shop), db => db.emails.put("bo", "ann@example.com"))
  expect is_allowed(:clerk, db => db.names.put("bo", "Bo"))
}

test "only the meter shop changes an instrument" {
  expect is_allowed(:shop, db => db.instruments.put("CM-101", meter(due: "12-01")))
  expect not is_allowed(
    each(:customer, :clerk),
    db => db.instruments.put("CM-101", meter(due: "12-01")),
  )
}

fn allows_loan(role: Role, id: Str, loan: Loan) -> Bool {
  is_allowed(role, db => db.loans.put(id, loan))
}

test "no instrument is promised to two homes for the same day" {
  expect allows_loan(:clerk, "booked", loan_of("CM-101", "04-13", "05-12"))
  expect not allows_loan(:clerk, "booked", loan_of("CM-101", "04-12", "05-12"))
  expect not allows_loan(:clerk, "booked", loan_of("CM-101", "02-01", "03-04"))
}

test "no instrument is at two homes" {
  var before = sample_state()
  before.loans.put("booked", loan_of("CM-101", "04-13", "05-12"))
  delivered = loan_of("CM-101", "04-13", "05-12", :out(on("04-13")))
  expect not is_allowed_from(before, :shop, db => db.loans.put("booked", delivered))
}

test "no instrument is lent past its calibration date" {
  expect allows_loan(:clerk, "booked", loan_of("CM-102", "08-01", "09-01"))
  expect not allows_loan(:clerk, "booked", loan_of("CM-102", "08-01", "09-02"))
  expect is_allowed(:shop, db => db.instruments.put("CM-102", meter(due: "04-12")))
  expect not is_allowed(:shop, db => db.instruments.put("CM-102", meter(due: "04-11")))
  expect not is_allowed(:shop, db => db.instruments.remove("CM-102"))
}

test "only a clerk books, and only the shop records a trip" {
  longer = loan_of("CM-101", "03-04", "04-20", :out(on("03-04")))
  expect allows_loan(:clerk, "out", longer)
    and not allows_loan(each(:customer, :shop), "out", longer)
  returned = loan_of("CM-101", "03-04", "04-12", :back(span("03-04", "04-09")))
  expect allows_loan(:shop, "out", returned)
    and not allows_loan(each(:customer, :clerk), "out", returned)
}

test "a meter that's out can't be forgotten, or exchanged on paper" {
  expect not is_allowed(:admin, db => db.loans.remove("out"))
  expect not allows_loan(:admin, "out", loan_of("CM-102", "05-01", "06-01"))
}

test "only a clerk changes a round or an account" {
  round = Round { name: "North", readings: [on("03-08")] }
  expect is_allowed(:clerk, db => db.rounds.put(2, round))
  expect not is_allowed(each(:customer, :shop), db => db.rounds.put(2, round))
  account = Account {
    holder: "Ann",
    address: "1 High Street",
    email: none,
    round: 1,
    supply: :single_phase,
  }

  expect is_allowed(:clerk, db => db.accounts.put("100009", account))
  expect not is_allowed(each(:customer, :shop), db => db.accounts.put("100009", account))
}
