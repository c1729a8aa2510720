// The readings that a customer takes of both meters. A clerk can enter them for one who phones.
import calls { Seen }
import time { Date }
import server/backend { Now, ServerZone, User }
import ../share/days
import ../share/figures { Reading }
import ./access
import ./case { Case }
import ./filing { save }
import ./loan { Progress }
import ./office
import ./state { State }

export mutation add(
  user: User,
  edit db: State,
  now: Now,
  zone: ServerZone,
  id: Text,
  reading: Reading,
) {
  folder = access.folder(db, user, id)
  folder.check_is_open()
  check_was_in_place(folder.loan?.progress else :booked, reading.day, office.today(now, zone))
  for other in folder.case.readings { check_agrees(reading, other) }
  readings = (folder.case.readings + [reading]).sorted_by(it => it.day)
  save(edit db, id, Case { ..folder.case, readings })
}

export mutation remove(user: User, edit db: State, id: Text, seen: Seen<Reading>) {
  folder = access.folder(db, user, id)
  folder.check_is_open()
  saved = folder.case.readings.first_where(it => it.day == seen.value.day) else return
  seen.check_unchanged(saved)
  save(edit db, id, Case {
    ..folder.case,
    readings: folder.case.readings.filter(it => it != saved),
  })
}

fn check_was_in_place(progress: Progress, day: Date, today: Date) {
  (first, last) = match progress {
    :booked => fail calls.invalid("The check meter hasn't been delivered yet.")
    :out(since) => (since, today)
    :back(stay) => (stay.first, stay.last)
  }

  if today < day {
    fail calls.invalid("That day hasn't come yet.", field: "day")
  }

  if day < first or last < day {
    fail calls.invalid("The check meter wasn't at the home that day.", field: "day")
  }
}

// A meter only counts up, so a reading that's out of order has been mistyped.
fn check_agrees(reading: Reading, other: Reading) {
  when = days.short(other.day)
  if other.day == reading.day {
    fail calls.invalid(
      "There's already a reading for {when}. Remove it to enter another.",
      field: "day",
    )
  }

  (earlier, later, way) = if other.day < reading.day {
    (other, reading, "less")
  } else {
    (reading, other, "more")
  }

  if later.billing < earlier.billing {
    fail calls.invalid(
      "That's {way} than the {other.billing.with_commas()} of {when}.",
      field: "billing",
    )
  }

  if later.check < earlier.check {
    fail calls.invalid(
      "That's {way} than the {other.check.with_commas()} of {when}.",
      field: "check",
    )
  }
}
