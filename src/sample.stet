// Loads the sample office, by the same steps that people's own changes take.
import calls
import time { Date }
import server/backend { Now, ServerZone, Tx, User }
import ../share/days
import ../share/days { Span }
import ../share/figures { Reading }
import ./access
import ./bookings
import ./bookings { Choice }
import ./case { Case, Request }
import ./closing
import ./closing { Decision }
import ./filing { save }
import ./loan { days_needed }
import ./office
import ./records { Account, Calibration, Instrument, Round, Signed }
import ./requests
import ./rounds
import ./rounds { ReadingDay }
import ./sample_data
import ./sample_data { Story }
import ./slots { Slot }
import ./state { State }
import ./trips

export query can_load(user: User, db: State) -> Bool { access.is_admin(user) and is_empty(db) }

export mutation load(user: User, edit db: State, edit tx: Tx, now: Now, zone: ServerZone) {
  claim if succeeds {
    (old db.rounds).size() == 0 and (old db.instruments).size() == 0
  }

  if not access.is_admin(user) { fail calls.forbidden("Only an admin can load the sample.") }
  if not is_empty(db) {
    fail calls.invalid("The sample only goes into an empty office.")
  }

  tx.skip_proof()  // The data is fixed, and every rule is still checked before it's saved.
  today = office.today(now, zone)
  add_records(edit db, today)
  for story in sample_data.stories { act_out(edit db, user, story, today) }

  // The Mill Quarter's reader is running late, which leaves two loans short.
  round = db.rounds.get(2) else panic("it has just been added")
  reading = ReadingDay { round: 2, index: 3, day: round.readings[3] }
  rounds.make_move(edit db, round, reading, days.plus_working(reading.day, 4), clerk_on(today))
}

fn is_empty(db: State) -> Bool { db.instruments.size() == 0 and db.rounds.size() == 0 }

fn clerk_on(day: Date) -> Signed { Signed { by: "Billing office", day } }
fn shop_on(day: Date) -> Signed { Signed { by: "Meter shop", day } }

fn add_records(edit db: State, today: Date) {
  for i, (name, wait) in sample_data.rounds {
    next = days.plus_working(today, wait)
    db.rounds.insert(i + 1, Round {
      name,
      readings: List.filled_by(13, index => rounds.months_on(next, index - 3)),
    })
  }

  for meter in sample_data.meters {
    due = days.plus(today, meter.days_left)
    calibration = Calibration { done: days.plus(due, -365), due }
    db.instruments.insert(meter.tag, Instrument {
      model: meter.model,
      supply: meter.supply,
      calibration,
      fault: meter.fault,
    })
  }

  for home in sample_data.homes {
    email: Text = "{home.holder.cut(' ').0.lower_ascii()}@example.com"
    db.accounts.insert(home.number, Account {
      holder: home.holder,
      address: home.address,
      email,
      round: home.round,
      supply: home.supply,
    })
  }
}

fn act_out(edit db: State, user: User, story: Story, today: Date) {
  account = access.account(db, user, story.number)
  readings = db.round_of(account).period(story.period) else panic("each round has a year")
  slot = Slot { period: story.period, readings, needed: days_needed(readings) }
  opened = days.plus_working(min(today, slot.needed.first), -3)
  request = Request { amount: story.amount, complaint: story.complaint, period: story.period }
  id = requests.add_case(edit db, story.number, request, Signed { by: account.holder, day: opened })

  if story.reached is :requested { return }

  choice = Choice { slot, instrument: story.instrument }
  bookings.make_booking(
    edit db,
    access.folder(db, user, id),
    choice,
    clerk_on(days.plus_working(opened, 1)),
  )
  if story.reached is not :booked { act_out_loan(edit db, user, id, story, readings, today) }
}

fn act_out_loan(edit db: State, user: User, id: Str, story: Story, period: Span, today: Date) {
  delivered = days.plus_working(period.first, -1)
  trips.advance(edit db, id, :out(delivered), shop_on(delivered))
  readings = weekly_readings(story, period).filter(it => it.day <= today)
  save(edit db, id, Case { ..access.folder(db, user, id).case, readings })
  if story.reached is :out { return }

  returned = min(today, days.plus_working(period.last, 1))
  trips.advance(edit db, id, :back(Span { first: delivered, last: returned }), shop_on(returned))
  if story.reached is :back { return }

  closing.close(
    edit db,
    access.folder(db, user, id),
    decision_on(story, readings),
    clerk_on(returned),
  )
}

fn weekly_readings(story: Story, period: Span) -> List<Reading> {
  seed = story.number.to_int() else panic("an account's number is digits")
  var readings = List<Reading>()
  for elapsed, day in period.first.through(period.last) {
    if elapsed % 7 != 0 and day != period.last { continue }
    used = elapsed * (11 + seed % 9)
    readings.push(Reading {
      day,
      billing: 20_000 + seed % 9_973 + used * (100 + story.error) / 100,
      check: 1_000 + seed % 997 + used,
    })
  }

  readings
}

fn decision_on(story: Story, readings: [Reading]) -> Decision {
  (first, last) = (readings[0], readings[readings.size - 1])
  is_upheld = story.error > 2
  Decision {
    billing_opening: first.billing,
    billing_closing: last.billing,
    check_opening: first.check,
    check_closing: last.check,
    credit: if is_upheld { story.amount } else { 0 },
    note: if is_upheld {
      "Your meter runs fast, and will be replaced."
    } else {
      "Your meter is accurate, so the bill stands."
    },
  }
}
