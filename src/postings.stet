// The checks that each changed entry and batch has to pass on the way to the bill.
import ./entry { Entry }
import ./state { State }

pub fn may_move(before: State, after: State, was: Entry, next: Entry) -> Bool {
  match (was.posting, next.posting) {
    (:waiting, :sent(batch)) => not before.batches.has(batch) and after.batches.has(batch)
    (:sent(batch), :posted(posted_in)) =>
      posted_in == batch and after.confirmed_on(batch) is not none
    (:sent(batch), :waiting) => after.confirmed_on(batch) is not none and next.rejection is not none
    else => false
  }
}

pub fn may_change_batch(before: State, after: State, number: Int) -> Bool {
  next = after.batches.get(number) else return false
  if before.batches.get(number) is some(was) {
    was.confirmed is none
      and next.confirmed is not none
      and (next.made, next.entry_count) == (was.made, was.entry_count)
      and after.entries.all_with_key(it => it.sent, number).keys().is_empty()
  } else {
    number == before.batches.size() + 1
      and before.unconfirmed_batch() is none
      and next.confirmed is none
      and after.batch_files.has(number)
  }
}
