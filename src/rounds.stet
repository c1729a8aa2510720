// The reading rounds, and their days.
import calls { Seen }
import time { Date }
import unicode
import server/backend { Now, ServerZone, User }
import ../share/days
import ./access
import ./filing { record }
import ./loan { Loan }
import ./office
import ./records { Name, Round, Signed }
import ./state { State }

pub data Schedule { key number: Int, name: Text, readings: List<Date> }

// One of a round's reading days. `index` counts from the round's first.
pub data ReadingDay { round: Int, index: Int, day: Date }

// Whether this is the reading that opens or closes the loan's period.
pub fn ReadingDay.bounds(self, db: State, loan: Loan) -> Bool {
  claim result
    == (db.accounts.row(loan.account)?.round == @round and loan.period <= @index <= loan.period + 1)

  db.account_of(loan).round == @round and (loan.period == @index or loan.period + 1 == @index)
}

export query list(user: User, db: State) -> List<Schedule> {
  access.permit(user, :billing)
  db.rounds.all().map(row => Schedule {
    number: row.key(),
    name: row.value().name,
    readings: row.value().readings,
  })
}

// A round's reading days that can still be moved.
pub data Upcoming { name: Text, readings: List<ReadingDay> }

export query upcoming(user: User, db: State, now: Now, zone: ServerZone, number: Int) -> Upcoming {
  access.permit(user, :billing)
  round = db.rounds.get(number) else fail calls.not_found()
  all = List.filled_by(round.readings.size, index => ReadingDay {
    round: number,
    index,
    day: round.readings[index],
  })

  Upcoming {
    name: round.name,
    readings: all.filter(it => can_move(it.day, office.today(now, zone))),
  }
}

export mutation add(
  user: User,
  edit db: State,
  now: Now,
  zone: ServerZone,
  name: Name,
  day: Date,
) -> Int {
  access.permit(user, :billing)
  check_is_ahead(day, office.today(now, zone))
  if db.rounds.all().values().any(round => unicode.name_key(round.name) == unicode.name_key(name)) {
    fail calls.invalid("There's already a round with that name.", field: "name")
  }

  number = db.rounds.size() + 1

  // allow(slow-guard): there are 13 readings to check.
  db.rounds.insert(number, Round { name, readings: a_year_from(day) })
  number
}

fn a_year_from(first: Date) -> List<Date> {
  List.filled_by(13, months => if months == 0 { first } else { months_on(first, months) })
}

// The same day of another month, or the Monday after if that's on a weekend.
pub fn months_on(reading: Date, months: Int) -> Date {
  day = reading.plus_months(months) else panic("that's off the calendar")
  if days.is_working(day) { day } else { days.plus_working(day, 1) }
}

// Adds a reading day to a round. A customer's reading of the meters goes to `readings.add`.
export mutation add_reading(
  user: User,
  edit db: State,
  now: Now,
  zone: ServerZone,
  number: Int,
  day: Date,
) {
  access.permit(user, :billing)
  round = db.rounds.get(number) else fail calls.not_found()
  check_is_ahead(day, office.today(now, zone))
  check_is_in_order(round, round.readings.size, day)
  db.rounds.put(number, Round { ..round, readings: round.readings + [day] })
}

export mutation move_reading(
  user: User,
  edit db: State,
  now: Now,
  zone: ServerZone,
  seen: Seen<ReadingDay>,
  day: Date,
) {
  claim identical(db.loans, old db.loans) and identical(db.cases, old db.cases)
  claim db.rounds.differs_only_at(old db.rounds, seen.value.round)
  claim if succeeds {
    (old db.rounds).row(seen.value.round) is some(was)
      and db.rounds.row(seen.value.round) is some(round)
      and round.readings.get(seen.value.index) == day
      and every i, other in was.readings { i == seen.value.index or round.readings.get(i) == other }
  }

  access.permit(user, :billing)
  reading = seen.value
  round = db.rounds.get(reading.round) else fail calls.not_found()
  current = round.readings.get(reading.index) else fail calls.not_found()
  seen.check_unchanged(ReadingDay { ..reading, day: current })
  make_move(edit db, round, reading, day, office.sign(db, user, now, zone))
}

// The loans stay as they were booked. Those that no longer cover the reading show up on the desk.
pub fn make_move(edit db: State, round: Round, reading: ReadingDay, day: Date, signed: Signed) {
  db.rounds.put(reading.round, moved(round, reading.index, day, signed.day))
  for id in db.open_cases() {
    if db.loans.get(id) is some(loan) and reading.bounds(db, loan) {
      record(
        edit db,
        id,
        signed,
        "The reading of {days.short(reading.day)} has moved to {days.short(day)}.",
      )
    }
  }
}

// A reader who was kept away by snow or sickness may only be heard from afterward.
const days_to_report_a_miss = 7

fn can_move(reading: Date, today: Date) -> Bool {
  days.plus(today, -days_to_report_a_miss) <= reading
}

// Returns the round with one reading moved, or else refuses.
pub fn moved(round: Round, index: Int, day: Date, today: Date) -> Round {
  claim if succeeds {
    today <= day
      and result.readings.size == round.readings.size
      and result.readings.get(index) == day
      and every i, reading in round.readings { i == index or result.readings[i] == reading }
  }

  // So a move can only leave short the loans that open or close on that reading.
  claim every period in 0..round.readings.size {
    if succeeds and period != index and period + 1 != index {
      result.period(period) == round.period(period)
    }
  }

  current = round.readings.get(index) else fail calls.not_found()
  if not can_move(current, today) {
    fail calls.invalid("That reading was over a week ago, so it can't be moved.")
  }

  if day == current {
    fail calls.invalid("The reading is on that day already.", field: "day")
  }

  check_is_ahead(day, today)
  check_is_in_order(round, index, day)
  var readings = copy round.readings
  readings[index] = day
  Round { ..round, readings }
}

fn check_is_ahead(day: Date, today: Date) {
  if day < today {
    fail calls.invalid("That day has already passed.", field: "day")
  }

  if today.months_until(day) >= 36 {
    fail calls.invalid("Choose a day in the next three years.", field: "day")
  }
}

fn check_is_in_order(round: Round, index: Int, day: Date) {
  if round.readings.get(index - 1) is some(earlier) and day <= earlier {
    fail calls.invalid("It has to come after the reading on {days.short(earlier)}.", field: "day")
  }

  if round.readings.get(index + 1) is some(later) and later <= day {
    fail calls.invalid("It has to come before the reading on {days.short(later)}.", field: "day")
  }
}
