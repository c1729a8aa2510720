// The checks that each changed entry and batch has to pass on the way to the bill.
import ./entry { Entry }
import ./state { State }

pub fn may_move(before: State, after: State, was: Entry, next: Entry) -> Bool {
  match (was.posting, next.posting) {
    (:waiting, :sent(batch)) => not before.batches.has(batch) and after.batches.has(batch)
    else => false
  }
}

pub fn may_change_batch(before: State, after: State, number: Int) -> Bool {
  after.batches.has(number)
    and number == before.batches.size() + 1
    and before.unconfirmed_batch() is none
    and after.batch_files.has(number)
}
