// Who may change a case, what's on hold for it, and what stays as it is once it's closed.
part of state

fn strangers_leave_cases_alone(before: State, after: State, role: Role, edit tx: Tx) {
  only_own = after.cases.all_changes(
    before.cases,
    (_, _, stored) => after.is_customer(tx.user_id, stored?.owner else ""),
  )
  is_met = only_own or role.has(:billing)
  tx.guard_rule("only a clerk or its customer changes a case", is_met)
  if not tx.skips_proof {
    proved require if before.has_valid_cases() { is_met }
  }
}

fn only_clerks_hold_or_settle(before: State, after: State, role: Role, edit tx: Tx) {
  is_met = after.cases.all_changes(before.cases, (_, old_row, new_row) => {
    reader = private_rows.read_as(old_row?.owner else new_row?.owner else "")
    may_change_case(role, old_row?.read(reader), new_row?.read(reader))
  })

  tx.guard_rule(
    "only a clerk holds or settles, and a hold or a closed case is never altered",
    is_met,
  )
  if not tx.skips_proof {
    proved require if before.has_valid_cases() { is_met }
  }
}

// On their own account, someone from the billing office may only do what its customer may.
fn nobody_decides_their_own_case(before: State, after: State, role: Role, edit tx: Tx) {
  spares_cases = after.cases.all_changes(before.cases, (_, old_row, new_row) => {
    not before.is_customer(tx.user_id, new_row?.owner else "")
      or may_change_case(:customer, inside(old_row), inside(new_row))
  })

  spares_loans = after.loans.all_changes(before.loans, (id, old_loan, new_loan) => {
    not before.is_customer(tx.user_id, after.cases.get(id)?.owner else "")
      or may_change_loan(LoanRights.on_own_account(role), after, id, old_loan, new_loan)
  })

  spares_accounts = after.accounts.all_changes(
    before.accounts,
    (number, _, _) => not before.is_customer(tx.user_id, number),
  )
  is_met = spares_cases and spares_loans and spares_accounts
  tx.guard_rule("nobody books for, credits or edits their own account", is_met)
  if not tx.skips_proof {
    proved require if before.has_valid_cases() { is_met }
  }
}

fn holds_go_with_loans(before: State, after: State, edit tx: Tx) {
  State { cases, loans, .. } = after
  cases_fit =
    cases.all_changes(before.cases, (id, _, stored) => hold_fits(inside(stored), loans.get(id)))
  loans_fit =
    loans.all_changes(before.loans, (id, _, loan) => hold_fits(inside(cases.get(id)), loan))
  is_met = cases_fit and loans_fit
  tx.guard_rule("the disputed amount is on hold for the loan", is_met)
  if not tx.skips_proof {
    proved require if before.has_valid_cases() { is_met }
  }
}

fn cases_are_filed_under_their_account(before: State, after: State, edit tx: Tx) {
  State { cases, loans, history, .. } = after
  cases_filed =
    cases.all_changes(before.cases, (_, _, stored) => stored?.owner == inside(stored)?.account)
  loans_filed = loans.all_changes(
    before.loans,
    (id, _, loan) => loan is none or loan?.account == cases.get(id)?.owner,
  )
  lines_filed = history.all_changes(
    before.history,
    (line, _, stored) => stored?.owner == cases.get(line.0)?.owner,
  )
  is_met = cases_filed and loans_filed and lines_filed
  tx.guard_rule("a case, its loan and its history are saved under its account", is_met)
  if not tx.skips_proof {
    proved require if before.has_valid_cases() { is_met }
  }
}

fn doubted_figures_settle_nothing(before: State, after: State, edit tx: Tx) {
  is_met = after.cases.all_changes(before.cases, (id, _, stored) => {
    loan = after.loans.get(id) else return true
    inside(stored)?.stage is not some(:settled(_))
      or (loan.misreading is none and after.instruments.get(loan.instrument)?.fault is none)
  })

  tx.guard_rule("no case is closed on figures that the shop has put in doubt", is_met)
  if not tx.skips_proof {
    proved require if before.has_valid_cases() { is_met }
  }
}

fn history_is_never_rewritten(before: State, after: State, edit tx: Tx) {
  is_met = after.history.all_old_rows(before.history, _ => false)
  kept = tx.keeps_rule("history is never rewritten", is_met)
  proved require kept
}

// The index of open cases checks this, so here it's only proved.
fn accounts_have_one_open_case_each(before: State, after: State, tx: Tx) {
  if not tx.skips_proof {
    proved require if before.has_valid_cases() and before.has_one_open_case_each() {
      after.has_one_open_case_each()
    }
  }
}

// ## Closed cases

fn closed_cases_never_change(before: State, after: State, edit tx: Tx) {
  only_open_loans = after.loans.all_changes(before.loans, (id, _, _) => not before.is_closed(id))
  only_open_lines =
    after.history.all_changes(before.history, (line, _, _) => not before.is_closed(line.0))
  is_met = only_open_loans and only_open_lines
  tx.guard_rule("a closed case's loan and history never change", is_met)
  if not tx.skips_proof {
    proved require if before.has_valid_cases() { is_met }
  }
}

fn closed_cases_keep_their_name(before: State, after: State, edit tx: Tx) {
  each_is_saved = after.cases.all_changes(
    before.cases,
    (id, _, stored) => inside(stored)?.kept_heading is none or after.closed_names.has(id),
  )

  each_is_true = after.closed_names.all_changes(before.closed_names, (id, _, name) => {
    not before.is_closed(id)
      and name is some(holder)
      and inside(after.cases.get(id))?.kept_heading?.holder == holder
  })

  is_met = each_is_saved and each_is_true
  tx.guard_rule("the catalog has the name that a case was closed with", is_met)
  if not tx.skips_proof {
    proved require if before.has_valid_cases() { is_met }
  }
}

fn earlier_customers_cases_stay_hidden(before: State, after: State, role: Role, edit tx: Tx) {
  is_met = after.earlier_cases.all_changes(
    before.earlier_cases,
    (id, _, number) => number is not none and role.has(:billing) and before.is_closed(id),
  )
  kept = tx.keeps_rule("only a clerk hides a case, once it's closed and for good", is_met)
  proved require kept
}

fn State.is_closed(self, id: Str) -> Bool { inside(@cases.get(id))?.is_open() == false }
