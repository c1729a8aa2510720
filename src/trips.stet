// The meter shop delivers instruments, puts off collecting them and records their return. Nothing
// here looks inside a case.
import calls { Seen }
import time { Date }
import server/backend { Now, ServerZone, User }
import ../share/days
import ../share/days { Span }
import ./access
import ./doubts
import ./filing { record }
import ./loan { Loan, Progress }
import ./office
import ./promises
import ./records { Calibration, Signed }
import ./roles { Role }
import ./state { State }

// A loan as the shop sees it.
pub data Job {
  key case_id: Text,
  instrument: Text,
  holder: Text,
  address: Text,
  readings: Span,
  span: Span,
  progress: Progress,
  is_put_off: Bool = false,
}

pub data Jobs { today: Date, undo_from: Date, all: List<Job> }

// An older delivery can't be undone, or one slip would offer a meter that's been at a home for
// weeks.
fn undo_from(today: Date) -> Date { days.plus(today, -7) }

fn Job.new(db: State, case_id: Str, loan: Loan) -> Job {
  account = db.account_of(loan)
  Job {
    case_id,
    instrument: loan.instrument,
    holder: account.holder,
    address: account.address,
    readings: db.round_of(account).period(loan.period) else panic("a reading day is never removed"),
    span: loan.span,
    progress: loan.progress,
    is_put_off: loan.is_put_off,
  }
}

export query list(user: User, db: State, now: Now, zone: ServerZone) -> Jobs {
  access.permit(user, :workshop)
  all = db.open_cases().filter_map(id => Job(db, id, try db.loans.get(id)))
  today = office.today(now, zone)
  Jobs { today, undo_from: undo_from(today), all }
}

export mutation deliver(
  user: User,
  edit db: State,
  now: Now,
  zone: ServerZone,
  seen: Seen<Job>,
  day: Date,
) {
  job = unchanged(db, user, seen)
  signed = office.sign(db, user, now, zone)
  if job.progress is not :booked { fail calls.invalid("That has been delivered already.") }
  check_has_come(day, signed.day)
  if day < job.span.first {
    fail calls.invalid(
      "It isn't promised to this home until {days.short(job.span.first)}.",
      field: "day",
    )
  }

  if job.readings.first < day or job.span.last < signed.day {
    fail calls.invalid(
      "It has missed the reading on {days.short(job.readings.first)}, so a clerk has to book it again."
    )
  }

  check_was_on_the_shelf(db, job.instrument, day)
  advance(edit db, job.case_id, :out(day), signed)

  // A delivery may be entered after the shop has found that the meter was misreading at the time.
  loan = db.loans.get(job.case_id) else panic("a job has a loan")
  if loan.misreading is none
      and db.instruments.get(job.instrument)?.misreading_from(day) is some(fault) {
    doubts.spoil(edit db, job.case_id, loan, fault, signed)
  }
}

fn check_was_on_the_shelf(db: State, tag: Str, day: Date) {
  claim every id: Text {
    if succeeds and db.loans.row(id) is some(other) and other.instrument == tag {
      other.progress is not :out(_) and not (other.progress is :back(stay) and day < stay.last)
    }
  }

  if db.instruments.get(tag)?.fault is not none { fail calls.invalid("{tag} is out of service.") }
  if promises.of(db, tag).any(((_, other)) => other.progress is :out(_)) {
    fail calls.invalid("{tag} is still at another home. Record its return first.")
  }

  for (_, stay) in db.stays_of(tag) {
    if day < stay.last {
      fail calls.invalid("{tag} was at another home until {days.short(stay.last)}.", field: "day")
    }
  }

  calibrated = calibration_of(db, tag).done
  if day < calibrated {
    fail calls.invalid(
      "{tag} was in the shop to be calibrated on {days.short(calibrated)}.",
      field: "day",
    )
  }
}

// The shop has agreed another day to collect the meter.
export mutation put_off(
  user: User,
  edit db: State,
  now: Now,
  zone: ServerZone,
  seen: Seen<Job>,
  day: Date,
) {
  spec id = seen.value.case_id
  spec today = office.today(now, zone)
  claim if succeeds {
    user.role >= Role.admin.rank() or Role.shop.rank() <= user.role < Role.clerk.rank()
  }

  // Only the due day changes, from the one that was shown to the one that was chosen.
  claim if succeeds {
    (old db.loans).row(id) is some(was)
      and was.progress is :out(_)
      and was.span.last == seen.value.span.last
      and is_a_new_day(day, was.span.last, today)
      and db.loans.row(id) is some(next)
      and (next.span.first, next.span.last) == (was.span.first, day)
      and next == (Loan { ..was, span: next.span, is_put_off: true })
  }

  // The cases have the readings and the holds.
  claim db.loans.differs_only_at(old db.loans, id) and identical(db.rounds, old db.rounds)
  claim identical(db.cases, old db.cases) and identical(db.entries, old db.entries)
  claim if fails { identical(db, old db) } else { db.history.size() == (old db.history).size() + 1 }

  // It never leaves the loan overdue, or costs it a reading that it would have been there for.
  claim every readings: Span {
    if succeeds and (old db.loans).row(id) is some(was) and db.loans.row(id) is some(next) {
      not next.is_overdue(today) and if was.is_there_for(readings) { next.is_there_for(readings) }
    }
  }

  job = unchanged(db, user, seen)
  signed = office.sign(db, user, now, zone)
  loan = db.loans.get(job.case_id) else panic("a job has a loan")
  access.check_is_not_admins_own(db, user, loan.account)
  if loan.progress is not :out(_) { fail calls.invalid("{job.instrument} isn't at that home.") }
  check_is_a_new_day(day, loan.span.last, signed.day)
  longer = loan.put_off_to(day)
  check_can_stay(db, job.case_id, longer)
  db.loans.put(job.case_id, longer)
  record(
    edit db,
    job.case_id,
    signed,
    "Put off collecting {job.instrument} from {days.short(loan.span.last)} to {days.short(day)}.",
  )
}

const max_days_ahead = 30

fn check_is_a_new_day(day: Date, due: Date, today: Date) {
  claim succeeds == is_a_new_day(day, due, today)

  latest = days.plus(today, max_days_ahead)
  if day < today { refuse_day("That day has already passed.") }
  if day <= due {
    refuse_day("It's due back on {days.short(due)}, so choose a later day.")
  }

  if latest < day {
    refuse_day("Choose a day within {max_days_ahead} days, by {days.short(latest)}.")
  }

  if not days.is_working(day) { refuse_day("Choose a working day, from Monday to Friday.") }
}

spec fn is_a_new_day(day: Date, due: Date, today: Date) -> Bool {
  day.weekday() <= 5 and due < day and 0 <= day.day_number() - today.day_number() <= 30
}

// A fault is no obstacle, since the meter is at the home either way.
fn check_can_stay(db: State, id: Str, loan: Loan) {
  claim succeeds == (promises.is_in_date(db, loan) and promises.is_clear(db, id, loan))

  tag = loan.instrument
  if not promises.is_in_date(db, loan) {
    refuse_day("{tag} is only calibrated until {days.short(calibration_of(db, tag).due)}.")
  }

  clashes =
    promises.of(db, tag).filter(((other_id, other)) => other_id != id and loan.clashes_with(other))
  if clashes.map(it => it.1.span.first).min() is some(first) {
    refuse_day(
      "{tag} is promised to another home from {days.short(first)}. A clerk has to move that booking first."
    )
  }
}

fn refuse_day(reason: Str) { fail calls.invalid(reason, field: "day") }

export mutation receive(
  user: User,
  edit db: State,
  now: Now,
  zone: ServerZone,
  seen: Seen<Job>,
  day: Date,
) {
  // A calibration that ran out at the home is noted, and no other.
  claim if succeeds {
    db.loans.row(seen.value.case_id) is some(loan)
      and loan.progress is :back(stay)
      and stay.last == day
      and db.instruments.row(loan.instrument)?.calibration.due is some(due)
      and if due < day { loan.lapsed_after == due } else { loan.lapsed_after is none }
  }

  job = unchanged(db, user, seen)
  signed = office.sign(db, user, now, zone)
  :out(since) = job.progress else fail calls.invalid("{job.instrument} isn't at that home.")
  check_has_come(day, signed.day)
  if day < since {
    fail calls.invalid("It was only delivered on {days.short(since)}.", field: "day")
  }

  advance(edit db, job.case_id, :back(Span { first: since, last: day }), signed)
}

pub fn advance(edit db: State, id: Str, progress: Progress, signed: Signed) {
  loan = db.loans.get(id) else panic("the case has a loan")
  calibration = calibration_of(db, loan.instrument)
  lapsed_after = if progress is :back(stay) { calibration.lapse_in(stay) } else { none }
  db.loans.put(id, Loan { ..loan, progress, lapsed_after })
  record(edit db, id, signed, match (loan.progress, progress) {
    (_, :back(stay)) => "{loan.instrument} came back on {days.short(stay.last)}."
    (:booked, :out(since)) => "Delivered {loan.instrument} on {days.short(since)}."
    (_, :out(_)) => "Correction: {loan.instrument} hasn't come back yet."
    (_, :booked) => "Correction: {loan.instrument} hasn't been delivered yet."
  })
}

// Takes back a delivery or a return that was recorded by mistake.
export mutation undo(user: User, edit db: State, now: Now, zone: ServerZone, seen: Seen<Job>) {
  job = unchanged(db, user, seen)
  signed = office.sign(db, user, now, zone)
  earlier: Progress = match job.progress {
    :booked => fail calls.invalid("There's nothing to undo.")
    :out(since) if since < undo_from(signed.day) =>
      fail calls.invalid("That was delivered over a week ago. Record its return instead.")
    :out(_) => :booked
    :back(stay) => {
      check_is_not_lent_on(db, job, stay)
      :out(stay.first)
    }
  }

  advance(edit db, job.case_id, earlier, signed)
}

// A return frees the instrument, so it may have been put to other use since.
fn check_is_not_lent_on(db: State, job: Job, stay: Span) {
  returned = db.loans.get(job.case_id) else panic("a job has a loan")
  loan = Loan { ..returned, progress: :out(stay.first) }
  has_left_again =
    db.stays_of(job.instrument).any(((id, other)) => id != job.case_id and stay.last <= other.first)
  if has_left_again
      or stay.first < calibration_of(db, job.instrument).done
      or not promises.is_clear(db, job.case_id, loan)
      or not promises.is_in_date(db, loan) {
    fail calls.invalid(
      "{job.instrument} has been promised or calibrated again since, so that can't be undone."
    )
  }
}

// Returns the job, if the user may record it and it's still as they saw it.
fn unchanged(db: State, user: User, seen: Seen<Job>) -> Job {
  access.permit(user, :workshop)
  id = seen.value.case_id
  loan = db.loans.get(id) else fail calls.invalid("That booking has been canceled.")
  if db.open_case(loan.account) != id { fail calls.invalid("That case has been closed.") }
  job = Job(db, id, loan)
  seen.check_unchanged(job)
  job
}

fn calibration_of(db: State, tag: Str) -> Calibration {
  db.instruments.get(tag)?.calibration else panic("an instrument is never removed")
}

fn check_has_come(day: Date, today: Date) {
  if today < day {
    fail calls.invalid("That day hasn't come yet.", field: "day")
  }
}
