// What needs a clerk's attention, now or if a reading day were moved.
import calls
import time { Date }
import server/backend { Now, ServerZone, User }
import ./access
import ./cases { Summary }
import ./doubts
import ./folder { Folder }
import ./offers { Stock }
import ./office
import ./records { Round }
import ./rounds
import ./rounds { ReadingDay }
import ./state { State }
import ./troubles
import ./troubles { Problem }

// The open cases, in the order of their opening readings.
pub data Tray { today: Date, open: List<Summary> }

export query tray(user: User, db: State, now: Now, zone: ServerZone) -> Tray {
  today = office.today(now, zone)
  open = access.open_folders(db, user).map(folder => Summary(db, folder, today))
  Tray { today, open: open.sorted_by(it => it.period.first) }
}

// The most urgent come first.
export query problems(user: User, db: State, now: Now, zone: ServerZone) -> List<Problem> {
  // No loan that misses one of its round's readings, as they now stand, is kept from the clerk.
  claim every id: Text {
    if succeeds and is_left_short(db, id) {
      any found in result { found.stamp.id == id }
    }
  }

  // Nor is one whose figures are in doubt.
  claim every id: Text {
    if succeeds
        and db.is_open(id)
        and db.loans.row(id) is some(loan)
        and doubts.is_in_doubt(db, loan) {
      any found in result { found.stamp.id == id and not found.doubts.is_empty() }
    }
  }

  // Each remedy is on offer to its case, from the instruments as they are today.
  claim if succeeds {
    every found in result {
      any folder: Folder {
        folder.id == found.stamp.id
          and folder.is_from(db)
          and troubles.offers_its_remedies(Stock(db, office.today(now, zone)), folder, found)
      }
    }
  }

  today = office.today(now, zone)
  (open, stock) = (access.open_folders(db, user), Stock(db, today))
  found = open.filter_map(folder => troubles.problem(stock, folder))
  found.sorted_by(it => if it.booking.progress is :booked {
    it.booking.span.first
  } else {
    it.booking.span.last
  })
}

spec fn is_left_short(db: State, id: Str) -> Bool {
  db.case_at(id) is some(case)
    and case.stage is :held(_)
    and case.kept_period is none
    and db.loans.row(id) is some(loan)
    and db.rounds.row(case.round) is some(round)
    and round.period(loan.period) is some(readings)
    and not loan.is_there_for(readings)
}

// `loan_count` is how many loans open or close on the reading, and `uncovered` are those that would
// miss it.
pub type Preview = refused(Text) | possible(loan_count: Int, uncovered: List<Problem>)

export query preview_move(
  user: User,
  db: State,
  now: Now,
  zone: ServerZone,
  reading: ReadingDay,
  day: Date,
) -> Preview {
  claim every id: Text {
    if succeeds and result is :possible(_, uncovered) {
      (any found in uncovered { found.stamp.id == id }) == would_miss(db, id, reading, day)
    }
  }

  // Each remedy would be on offer to its case once the reading had moved.
  claim if succeeds and result is :possible(_, uncovered) {
    db.rounds.row(reading.round) is some(round) and every found in uncovered {
      offers_remedies_on(
        Stock(db, office.today(now, zone)),
        rounds.moved(round, reading.index, day, office.today(now, zone)),
        found,
      )
    }
  }

  today = office.today(now, zone)
  affected = access.open_folders(db, user)
    .filter(folder => { folder.loan is some(loan) and reading.bounds(db, loan) })

  round = db.rounds.get(reading.round) else fail calls.not_found()
  moved = rounds.moved(round, reading.index, day, today) catch refusal {
    return :refused(refusal.message)
  }

  stock = Stock(db, today)
  uncovered = affected.filter_map(
    folder => troubles.missed_reading(stock, Folder { ..folder, round: copy moved }, day)
  )

  prove every found in uncovered { would_miss(db, found.stamp.id, reading, day) }
  prove every found in uncovered { offers_remedies_on(stock, moved, found) }
  :possible(loan_count: affected.size, uncovered: uncovered)
}

spec fn would_miss(db: State, id: Str, reading: ReadingDay, day: Date) -> Bool {
  db.is_open(id)
    and db.loans.row(id) is some(loan)
    and db.accounts.row(loan.account)?.round == reading.round
    and loan.period <= reading.index <= loan.period + 1
    and not (loan.arrives_for(day) and loan.stays_for(day))
}

spec fn offers_remedies_on(stock: Stock, round: Round, found: Problem) -> Bool {
  any folder: Folder {
    folder.id == found.stamp.id
      and folder.is_from(stock.db)
      and troubles.offers_its_remedies(stock, Folder { ..folder, round }, found)
  }
}
