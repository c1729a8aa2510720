// What makes an entry, and how it gets onto the bill.
part of state

// ## Entries

fn holds_and_credits_are_entered(before: State, after: State, edit tx: Tx) {
  is_met = after.cases.all_changes(before.cases, (id, old_row, new_row) => {
    (was, next) = (inside(old_row), inside(new_row))
    (holds.amount_due(:hold, was, next) == 0 or has_new_entry(before, after, id, :hold))
      and (holds.amount_due(:release, was, next) == 0 or has_new_entry(before, after, id, :release))
      and (holds.amount_due(:credit, was, next) == 0 or has_new_entry(before, after, id, :credit))
  })

  tx.guard_rule("each hold, release and credit has an entry", is_met)
  if not tx.skips_proof {
    proved require if before.has_valid_cases() { is_met }
  }
}

fn nothing_else_is_entered(before: State, after: State, edit tx: Tx) {
  State { cases, entries, .. } = after
  is_met = entries.all_changes(before.entries, (number, old_entry, new_entry) => {
    next = new_entry else return false
    if old_entry is some(was) { return was.case_id == next.case_id and was.line == next.line }
    (id, line) = (next.case_id, line_of(next) else return false)
    before.entries.size() < number <= entries.size()
      and next.posting is :waiting
      and cases.get(id)?.owner == next.account()
      and line.amount > 0
      and line.amount
        == holds.amount_due(line.kind, inside(before.cases.get(id)), inside(cases.get(id)))
      and not has_new_entry(before, after, id, line.kind, other_than: number)
  })

  tx.guard_rule("nothing else makes an entry, and what one says never changes", is_met)
  if not tx.skips_proof {
    proved require if before.has_valid_cases() { is_met }
  }
}

fn has_new_entry(before: State, after: State, id: Str, kind: Kind, other_than: Int = 0) -> Bool {
  claim result == any number in before.entries.size() + 1..=after.entries.size() {
    number != other_than
      and after.entries.row(number) is some(entry)
      and is_entry_for(entry, id, kind)
  }

  for number in before.entries.size() + 1..=after.entries.size() {
    if number != other_than
        and after.entries.get(number) is some(entry)
        and is_entry_for(entry, id, kind) {
      return true
    }
  }

  false
}

fn is_entry_for(entry: Entry, id: Str, kind: Kind) -> Bool {
  entry.case_id == id and line_of(entry)?.kind == kind
}

// ## Batches

fn entries_move_with_their_batch(before: State, after: State, edit tx: Tx) {
  is_met = after.entries.all_changes(before.entries, (_, old_entry, new_entry) => {
    was = old_entry else return true
    new_entry is some(next) and postings.may_move(before, after, was, next)
  })

  tx.guard_rule("an entry only moves with its batch, and is posted once", is_met)
  if not tx.skips_proof {
    proved require if postings.are_sound(before) { is_met }
  }
}

fn entries_are_posted_in_order(before: State, after: State, edit tx: Tx) {
  is_met = after.entries.all_changes(before.entries, (number, _, entry) => {
    next = entry else return true
    next.posting is not :posted(_) or after.unposted_on(next.account()).all(it => it > number)
  })

  tx.guard_rule("no entry is posted ahead of an earlier one on its account", is_met)
  if not tx.skips_proof {
    proved require if postings.are_sound(before) { is_met }
  }
}

fn batches_go_one_at_a_time(before: State, after: State, edit tx: Tx) {
  is_met = after.batches.all_changes(
    before.batches,
    (number, _, _) => postings.may_change_batch(before, after, number),
  )
  tx.guard_rule("batches are made one at a time, and confirmed whole and for good", is_met)
  if not tx.skips_proof {
    proved require if postings.are_sound(before) { is_met }
  }
}

fn only_clerks_handle_batches(before: State, after: State, role: Role, edit tx: Tx) {
  are_untouched = after.batches.all_changes(before.batches, (_, _, _) => false)
  spares_own_entries = after.entries.all_changes(before.entries, (_, old_entry, _) => {
    was = old_entry else return true
    not before.is_customer(tx.user_id, was.account())
  })

  is_met = (are_untouched or role.has(:billing)) and spares_own_entries
  tx.guard_rule("only a clerk handles a batch, and not with her own entries", is_met)
  if not tx.skips_proof {
    proved require if postings.are_sound(before) { is_met }
  }
}

fn batch_files_never_change(before: State, after: State, edit tx: Tx) {
  is_met = after.batch_files.all_old_rows(before.batch_files, _ => false)
  kept = tx.keeps_rule("a batch's file never changes", is_met)
  proved require kept
}

// ## Proved, with no check here

// These say what the rules above come to, with none of the helpers that those use.
fn billing_is_told_the_truth(before: State, after: State, tx: Tx) {
  if not tx.skips_proof {
    proved require if before.has_valid_cases() { postings.follow_the_cases(before, after) }
    proved require if postings.are_sound(before) { postings.are_kept(before, after) }
  }
}
