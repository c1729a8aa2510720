// Who may change the office's standing records.
part of state

fn only_staff_rename_others(before: State, after: State, edit tx: Tx) {
  only_own = after.names.all_changes(before.names, (member_id, _, _) => member_id == tx.user_id)
    and after.emails.all_changes(before.emails, (member_id, _, _) => member_id == tx.user_id)
  kept = tx.keeps_rule(
    "only staff can set someone else's name or email",
    only_own or tx.role >= Role.clerk.rank(),
  )
  proved require kept
}

fn only_the_shop_changes_instruments(before: State, after: State, role: Role, edit tx: Tx) {
  are_untouched = after.instruments.all_changes(before.instruments, (_, _, _) => false)
  kept =
    tx.keeps_rule("only the meter shop changes an instrument", are_untouched or role.has(:workshop))
  proved require kept
}

fn only_clerks_change_rounds_and_accounts(before: State, after: State, role: Role, edit tx: Tx) {
  are_untouched = after.rounds.all_changes(before.rounds, (_, _, _) => false)
    and after.accounts.all_changes(before.accounts, (_, _, _) => false)
  kept =
    tx.keeps_rule("only a clerk changes a round or an account", are_untouched or role.has(:billing))
  proved require kept
}

fn open_cases_keep_their_round_and_supply(before: State, after: State, edit tx: Tx) {
  is_met = after.accounts.all_changes(before.accounts, (number, old_account, new_account) => {
    was = old_account else return true
    next = new_account else return false
    (next.round == was.round and next.supply == was.supply) or after.open_case(number) is none
  })

  kept = tx.keeps_rule("an account stays, and so do an open case's round and supply", is_met)
  proved require kept
}
