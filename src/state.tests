// These tests break each rule on purpose. The mutations never do, so nothing else would notice if a
// rule were weakened or removed.
import ../share/days { on }
import ./records { Calibration }

fn meter(due: Str = "09-01") -> Instrument {
  calibration = Calibration { done: on("01-01"), due: on(due) }
  Instrument { model: "Test meter", supply: :single_phase, calibration }
}

fn sample_state() -> State {
  var sample = State {}
  sample.instruments.insert("CM-101", meter())
  sample
}

// Returns whether the rules let Ann, in this role, make this edit to the sample.
fn is_allowed(role: Role, make_edit: fn(edit State)) -> Bool {
  before = sample_state()
  var after = copy before, tx = saved_state.fake_tx("ann", Moment.epoch(), role.rank())
  make_edit(edit after)
  saved_state.run_rules(before, after, edit tx)
  tx.broken_rule is none
}

test "only staff can set someone else's name" {
  expect is_allowed(:customer, db => db.names.put("ann", "Ann"))
  expect not is_allowed(each(:customer, :shop), db => db.names.put("bo", "Bo"))
  expect is_allowed(:clerk, db => db.names.put("bo", "Bo"))
}

test "only the meter shop changes an instrument" {
  expect is_allowed(:shop, db => db.instruments.put("CM-101", meter(due: "12-01")))
  expect not is_allowed(
    each(:customer, :clerk),
    db => db.instruments.put("CM-101", meter(due: "12-01")),
  )
}
