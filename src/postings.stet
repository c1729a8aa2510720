// The checks that each changed entry and batch has to pass on the way to the bill.
import ./case { Case }
import ./entry { Entry, Posting }
import ./state { State }

pub fn may_move(before: State, after: State, was: Entry, next: Entry) -> Bool {
  match (was.posting, next.posting) {
    (:waiting, :sent(batch)) => not before.batches.has(batch) and after.batches.has(batch)
    (:sent(batch), :posted(posted_in)) =>
      posted_in == batch and after.confirmed_on(batch) is not none
    (:sent(batch), :waiting) => after.confirmed_on(batch) is not none and next.rejection is not none
    else => false
  }
}

pub fn may_change_batch(before: State, after: State, number: Int) -> Bool {
  next = after.batches.get(number) else return false
  if before.batches.get(number) is some(was) {
    was.confirmed is none
      and next.confirmed is not none
      and (next.made, next.entry_count) == (was.made, was.entry_count)
      and after.entries_in(number).is_empty()
  } else {
    number == before.batches.size() + 1
      and before.unconfirmed_batch() is none
      and next.confirmed is none
      and after.batch_files.has(number)
  }
}

// ## What's proved of every change
// These say the rules of NOTES.md in their own terms, with none of the helpers that the code uses.

pub spec fn are_sound(db: State) -> Bool {
  are_numbered(db) and are_accounted_for(db) and are_in_order(db)
}

// Entries and batches count from 1 with no gaps, and only the last batch can be unconfirmed.
spec fn are_numbered(db: State) -> Bool {
  (every number: Int {
    (db.entries.row(number) is not none) == (1 <= number <= db.entries.size())
  })
    and (every number: Int {
      (db.batches.row(number) is not none) == (1 <= number <= db.batches.size())
    })
    and every number: Int {
      if db.batches.row(number) is some(batch) and batch.confirmed is none {
        number == db.batches.size()
      }
    }
}

// No entry is stranded in a batch that has had its answer, or posted by one that hasn't.
spec fn are_accounted_for(db: State) -> Bool {
  every number: Int {
    match db.entries.row(number)?.posting {
      none | some(:waiting) => true
      some(:sent(batch)) => db.batches.row(batch) is some(found) and found.confirmed is none
      some(:posted(batch)) => db.batches.row(batch)?.confirmed is not none
    }
  }
}

// No entry has got further than an earlier one on its account.
spec fn are_in_order(db: State) -> Bool {
  every a: Int {
    every b: Int {
      if a < b
          and db.entries.row(a) is some(earlier)
          and db.entries.row(b) is some(later)
          and earlier.line.owner == later.line.owner {
        steps_taken(later.posting) <= steps_taken(earlier.posting)
      }
    }
  }
}

spec fn steps_taken(posting: Posting) -> Int {
  match posting {
    :waiting => 0
    :sent(_) => 1
    :posted(_) => 2
  }
}

// No entry is lost or reworded, and one that has been posted is never sent again.
pub spec fn are_kept(before: State, after: State) -> Bool {
  every number: Int {
    if before.entries.row(number) is some(was) {
      after.entries.row(number) is some(next)
        and next.line == was.line
        and (if was.posting is :posted(_) { next == was })
    }
  }
}

// What's on hold for a case, and what it has been credited, move by just what its new entries say.
// No change makes more than two.
pub spec fn follow_the_cases(before: State, after: State) -> Bool {
  count = before.entries.size()
  after.entries.size() <= count + 2 and every id: Text {
    (was, next) = (figures_of(before.case_at(id)), figures_of(after.case_at(id)))
    (first, second) = (told_by(after, count + 1, id), told_by(after, count + 2, id))
    next.0 == was.0 + first.0 + second.0 and next.1 == was.1 + first.1 + second.1
  }
}

// These two give the cents on hold, and the cents credited.
spec fn figures_of(found: Case?) -> (Int, Int) {
  case = found else return (0, 0)
  match case.stage {
    :held(_) => (case.request.amount.units, 0)
    :settled(settlement) => (0, settlement.credit.units)
    :requested | :dropped(_) => (0, 0)
  }
}

spec fn told_by(db: State, number: Int, id: Str) -> (Int, Int) {
  if number > db.entries.size() or db.entries.row(number)?.case_id != id { return (0, 0) }
  line = db.line_at(number) else return (0, 0)
  match line.kind {
    :hold => (line.amount.units, 0)
    :release => (-line.amount.units, 0)
    :credit => (0, line.amount.units)
  }
}

// That covers a new office, and the data of a release that had no entries.
pub proof fn an_office_with_no_entries_is_sound(db: State) {
  claim if db.entries.size() == 0 and db.batches.size() == 0 { are_sound(db) }
}
