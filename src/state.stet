// What the server saves, and the rules that it follows. Rows are held in memory, and each change is
// synced to a log on disk before the reply is sent.
import time { Date }
import server/members
import server/private_rows { Private }
import server/saved_state
import server/store
import ../share/days { Span }
import ./case { Case, Event }
import ./certificates
import ./doubts
import ./entry { Batch, Entry, Kind, Line }
import ./holds { hold_fits, may_change_case }
import ./loan { Loan }
import ./postings
import ./promises
import ./records { Account, Instrument, Round }
import ./roles { Role }

// A form shows the message that follows each `where`.
pub type UserName = Text
  where not it.is_blank() and it.char_count() <= 100, "Enter a name of up to 100 characters."

pub data AccountIndexes { email: store.Index<Text> }

pub AccountIndexes is store.Indexes<Text, Account> {
  fn add_keys(edit self, _number: Text, account: Account) {
    if account.email is some(address) { @email.add(address) }
  }
}

pub data CaseIndexes { account: store.Index<Text>, open: store.Index<Text> }

pub CaseIndexes is store.Indexes<Text, Private<Case>> {
  fn add_keys(edit self, _id: Text, stored: Private<Case>) {
    @account.add(stored.owner)
    if stored.read_for_index(@open).is_open() { @open.add_unique(stored.owner) }
  }
}

// `active` finds the loans that an instrument is still promised to.
pub data LoanIndexes { instrument: store.Index<Text>, active: store.Index<Text> }

pub LoanIndexes is store.Indexes<Text, Loan> {
  fn add_keys(edit self, _case_id: Text, loan: Loan) {
    @instrument.add(loan.instrument)
    if loan.is_active() { @active.add(loan.instrument) }
  }
}

// `unposted` goes by account, and `sent` by batch.
pub data EntryIndexes {
  case: store.Index<Text>,
  unposted: store.Index<Text>,
  sent: store.Index<Int>,
}

pub EntryIndexes is store.Indexes<Int, Entry> {
  fn add_keys(edit self, _number: Int, entry: Entry) {
    @case.add(entry.case_id)
    if entry.posting is not :posted(_) { @unposted.add(entry.account()) }
    if entry.posting is :sent(batch) { @sent.add(batch) }
  }
}

pub type Entries = store.Table<Int, Entry, store.InMemory, EntryIndexes>

pub type State {
  // By user id. Show these to others, and not email addresses.
  pub names: store.Table<Text, UserName> = store.Table(),
  pub emails: store.Table<Text, Text> = store.Table(),  // what each user signs in with, by their id
  pub instruments: store.Table<Text, Instrument> = store.Table(),  // by tag
  pub rounds: store.Table<Int, Round> = store.Table(),  // by number, from 1
  pub accounts: store.Table<Text, Account, store.InMemory, AccountIndexes> = store.Table(),
  // A case and its history are owned by their account's number.
  pub cases: store.Table<Text, Private<Case>, store.InMemory, CaseIndexes> = store.Table(),
  pub history: store.Table<(Text, Int), Private<Event>> = store.Table(),  // by case id and line
  pub loans: store.Table<Text, Loan, store.InMemory, LoanIndexes> = store.Table(),  // by case id
  // Lending again replaces a case's loan, so this keeps where the returned meter had been. The key
  // is its tag and the days that it left and came back, and the row is the case's id.
  pub earlier_stays: store.Table<(Text, Date, Date), Text> = store.Table(),
  // The cases that an account had before its present customer. The row is the account's number.
  pub earlier_cases: store.Table<Text, Text> = store.Table(),  // by case id
  // The name that each case was closed with, for the catalog, since the shop can't open a case.
  pub closed_names: store.Table<Text, Text> = store.Table(),   // by case id
  // By number, from 1. A hold or a credit from before these were kept has none.
  pub entries: Entries = store.Table(),
  pub batches: store.Table<Int, Batch> = store.Table(),              // by number, from 1
  // Each batch's file is saved as it was made, so that no later release can write it differently.
  pub batch_files: store.Table<Int, Private<Text>> = store.Table(),  // by the batch's number
}

pub State is store.Tables

pub const database = saved_state.Database<State>.new()

// Users sign in with an email address that they've shown is theirs. Their session is in a cookie.
pub const store_options: saved_state.Options = saved_state.Options {
  members: members.Options {
    token_transport: :cookie,
    names: :confirmed_emails,
    // So that an admin who leaves can be removed by another. Any admin can then demote or disable
    // the rest, so say that in your README.
    top_role: Role.admin.rank(),
  },
}

pub State is saved_state.Stored {
  keeps_members = true
  keeps_jobs = true
  staff_role = Role.clerk.rank()  // The lowest rank for an export that takes `Staff`.

  // This runs after every change, whichever mutation, job or sign-up made it. If a rule is broken,
  // nothing is saved. state.tests breaks each one.
  fn rules(before: State, after: State, edit tx: saved_state.Tx) {
    // A new table won't compile until it's listed here. Give it a rule, or write `name: _`.
    State {
      names,
      emails,
      instruments,
      rounds,
      accounts,
      cases,
      history,
      loans,
      earlier_stays,
      earlier_cases,
      closed_names,
      entries,
      batches,
      batch_files,
    } = after

    only_own_name = names.all_changes(before.names, (member_id, _, _) => member_id == tx.user_id)
      and emails.all_changes(before.emails, (member_id, _, _) => member_id == tx.user_id)
    kept_names = tx.keeps_rule(
      "only staff can set someone else's name or email",
      only_own_name or tx.role >= Role.clerk.rank(),
    )
    proved require kept_names

    role = roles.with_rank(tx.role)
    same_stock = instruments.all_changes(before.instruments, (_, _, _) => false)
    kept_stock =
      tx.keeps_rule("only the meter shop changes an instrument", same_stock or role.has(:workshop))
    proved require kept_stock

    same_rounds = rounds.all_changes(before.rounds, (_, _, _) => false)
    same_accounts = accounts.all_changes(before.accounts, (_, _, _) => false)
    kept_records = tx.keeps_rule(
      "only a clerk changes a round or an account",
      (same_rounds and same_accounts) or role.has(:billing),
    )
    proved require kept_records

    keeps_terms = accounts.all_changes(before.accounts, (number, old_account, new_account) => {
      was = old_account else return true
      next = new_account else return false
      (next.round == was.round and next.supply == was.supply) or after.open_case(number) is none
    })

    kept_terms =
      tx.keeps_rule("an account stays, and so do an open case's round and supply", keeps_terms)
    proved require kept_terms

    stays_hidden = earlier_cases.all_changes(
      before.earlier_cases,
      (id, _, number) => number is not none and role.has(:billing) and before.is_closed(id),
    )
    kept_hidden =
      tx.keeps_rule("only a clerk hides a case, once it's closed and for good", stays_hidden)
    proved require kept_hidden

    is_own_job = loans.all_changes(before.loans, (id, old_loan, new_loan) => {
      may_change_loan(role, old_loan, new_loan)
        or (role.has(:workshop) and is_putting_off(old_loan, new_loan))
        or is_withdrawal(inside(cases.get(id)), old_loan, new_loan)
    })

    kept_jobs = tx.keeps_rule("only a clerk books, and only the shop records a trip", is_own_job)
    proved require kept_jobs

    shop_puts_off = loans.all_changes(before.loans, (_, old_loan, new_loan) => {
      next = new_loan else return true
      not next.is_put_off
        or (old_loan is some(was) and was.is_put_off and was.span == next.span)
        or (role.has(:workshop) and is_putting_off(old_loan, new_loan))
    })

    kept_collections =
      tx.keeps_rule("only the shop puts off a collection, and only to a later day", shop_puts_off)
    proved require kept_collections

    saves_stays = loans.all_changes(before.loans, (_, old_loan, new_loan) => {
      was = old_loan else return true
      :back(stay) = was.progress else return true
      new_loan?.progress is not some(:booked)
        or earlier_stays.has((was.instrument, stay.first, stay.last))
    })

    keeps_stays = earlier_stays.all_changes(before.earlier_stays, (_, _, id) => id is not none)
    kept_stays =
      tx.keeps_rule("lending again doesn't forget where a meter was", saves_stays and keeps_stays)
    proved require kept_stays

    stays_spoiled = loans.all_changes(before.loans, (_, old_loan, new_loan) => {
      next = new_loan else return true
      old_loan?.misreading is none
        or next.misreading is not none
        or (next.progress is :booked
          and old_loan?.progress is not some(:out(_))
          and role.has(:billing))
    })

    kept_spoiled =
      tx.keeps_rule("a meter's misreading stands until a clerk lends again", stays_spoiled)
    proved require kept_spoiled

    is_own_case = cases.all_changes(
      before.cases,
      (_, _, stored) => after.is_customer(tx.user_id, stored?.owner else ""),
    )
    tx.guard_rule("only a clerk or its customer changes a case", is_own_case or role.has(:billing))

    is_in_order = cases.all_changes(before.cases, (_, old_row, new_row) => {
      reader = private_rows.read_as(old_row?.owner else new_row?.owner else "")
      may_change_case(role, old_row?.read(reader), new_row?.read(reader))
    })

    tx.guard_rule(
      "only a clerk holds or settles, and a hold or a closed case is never altered",
      is_in_order,
    )

    // On their own account, someone from the billing office may only do what its customer may.
    own_role: Role = if role.has(:workshop) { :shop } else { :customer }
    spares_own_cases = cases.all_changes(before.cases, (_, old_row, new_row) => {
      not before.is_customer(tx.user_id, new_row?.owner else "")
        or may_change_case(own_role, inside(old_row), inside(new_row))
    })

    spares_own_loans = loans.all_changes(before.loans, (id, old_loan, new_loan) => {
      not before.is_customer(tx.user_id, cases.get(id)?.owner else "")
        or may_change_loan(own_role, old_loan, new_loan)
        or (role is :shop and is_putting_off(old_loan, new_loan))
        or is_withdrawal(inside(cases.get(id)), old_loan, new_loan)
    })

    spares_own_accounts = accounts.all_changes(
      before.accounts,
      (number, _, _) => not before.is_customer(tx.user_id, number),
    )
    is_impartial = spares_own_cases and spares_own_loans and spares_own_accounts
    tx.guard_rule("nobody books for, credits or edits their own account", is_impartial)

    cases_fit =
      cases.all_changes(before.cases, (id, _, stored) => hold_fits(inside(stored), loans.get(id)))
    loans_fit =
      loans.all_changes(before.loans, (id, _, loan) => hold_fits(inside(cases.get(id)), loan))
    tx.guard_rule("the disputed amount is on hold for the loan", cases_fit and loans_fit)

    cases_filed =
      cases.all_changes(before.cases, (_, _, stored) => stored?.owner == inside(stored)?.account)
    loans_filed = loans.all_changes(
      before.loans,
      (id, _, loan) => loan is none or loan?.account == cases.get(id)?.owner,
    )
    lines_filed = history.all_changes(
      before.history,
      (line, _, stored) => stored?.owner == cases.get(line.0)?.owner,
    )
    are_filed = cases_filed and loans_filed and lines_filed
    tx.guard_rule("a case, its loan and its history are saved under its account", are_filed)

    has_sound_figures = cases.all_changes(before.cases, (id, _, stored) => {
      loan = loans.get(id) else return true
      inside(stored)?.stage is not some(:settled(_))
        or (loan.misreading is none and instruments.get(loan.instrument)?.fault is none)
    })

    tx.guard_rule("no case is closed on figures that the shop has put in doubt", has_sound_figures)

    only_open_loans = loans.all_changes(before.loans, (id, _, _) => not before.is_closed(id))
    only_open_lines =
      history.all_changes(before.history, (line, _, _) => not before.is_closed(line.0))
    stays_closed = only_open_loans and only_open_lines
    tx.guard_rule("a closed case's loan and history never change", stays_closed)

    saves_names = cases.all_changes(
      before.cases,
      (id, _, stored) => inside(stored)?.kept_heading is none or closed_names.has(id),
    )

    keeps_names = closed_names.all_changes(before.closed_names, (id, _, name) => {
      not before.is_closed(id)
        and name is some(holder)
        and inside(cases.get(id))?.kept_heading?.holder == holder
    })

    has_closed_names = saves_names and keeps_names
    tx.guard_rule("the catalog has the name that a case was closed with", has_closed_names)

    kept_history =
      tx.keeps_rule("history is never rewritten", history.all_old_rows(before.history, _ => false))
    proved require kept_history

    are_entered = cases.all_changes(before.cases, (id, old_row, new_row) => {
      (was, next) = (inside(old_row), inside(new_row))
      (holds.amount_due(:hold, was, next) == 0 or has_new_entry(before, after, id, :hold))
        and (holds.amount_due(:release, was, next) == 0
          or has_new_entry(before, after, id, :release))
        and (holds.amount_due(:credit, was, next) == 0 or has_new_entry(before, after, id, :credit))
    })

    tx.guard_rule("each hold, release and credit has an entry", are_entered)

    entries_are_due = entries.all_changes(before.entries, (number, old_entry, new_entry) => {
      next = new_entry else return false
      if old_entry is some(was) { return was.case_id == next.case_id and was.line == next.line }
      (id, line) = (next.case_id, line_of(next) else return false)
      before.entries.size() < number <= entries.size()
        and next.posting is :waiting
        and cases.get(id)?.owner == next.account()
        and line.amount > 0
        and line.amount
          == holds.amount_due(line.kind, inside(before.cases.get(id)), inside(cases.get(id)))
        and not has_new_entry(before, after, id, line.kind, other_than: number)
    })

    tx.guard_rule("nothing else makes an entry, and what one says never changes", entries_are_due)

    entries_move_on = entries.all_changes(before.entries, (_, old_entry, new_entry) => {
      was = old_entry else return true
      new_entry is some(next) and postings.may_move(before, after, was, next)
    })

    tx.guard_rule("an entry only moves with its batch, and is posted once", entries_move_on)

    posts_in_order = entries.all_changes(before.entries, (number, _, entry) => {
      next = entry else return true
      next.posting is not :posted(_) or after.unposted_on(next.account()).all(it => it > number)
    })

    tx.guard_rule("no entry is posted ahead of an earlier one on its account", posts_in_order)

    batches_in_turn = batches.all_changes(
      before.batches,
      (number, _, _) => postings.may_change_batch(before, after, number),
    )
    tx.guard_rule(
      "batches are made one at a time, and confirmed whole and for good",
      batches_in_turn,
    )

    same_batches = batches.all_changes(before.batches, (_, _, _) => false)
    spares_own_entries = entries.all_changes(before.entries, (_, old_entry, _) => {
      was = old_entry else return true
      not before.is_customer(tx.user_id, was.account())
    })

    is_clerks_batch = (same_batches or role.has(:billing)) and spares_own_entries
    tx.guard_rule("only a clerk handles a batch, and not with her own entries", is_clerks_batch)

    kept_files = tx.keeps_rule(
      "a batch's file never changes",
      batch_files.all_old_rows(before.batch_files, _ => false),
    )
    proved require kept_files

    // No mutation accepts a change that one of the rules above would then reject. That depends on
    // the rows that it starts with, which are valid in a new office and stay so.
    if not tx.skips_proof {
      proved require if before.has_valid_cases() { is_own_case or role.has(:billing) }
      proved require if before.has_valid_cases() { is_in_order }
      proved require if before.has_valid_cases() { is_impartial }
      proved require if before.has_valid_cases() { cases_fit and loans_fit }
      proved require if before.has_valid_cases() { are_filed }
      proved require if before.has_valid_cases() { has_sound_figures }
      proved require if before.has_valid_cases() { stays_closed }
      proved require if before.has_valid_cases() { has_closed_names }
      proved require if before.has_valid_cases() { are_entered }
      proved require if before.has_valid_cases() { entries_are_due }
      proved require if before.has_valid_cases() { postings.follow_the_cases(before, after) }
      proved require if before.has_valid_cases() { after.has_valid_cases() }
      proved require if postings.are_sound(before) { entries_move_on and posts_in_order }
      proved require if postings.are_sound(before) { batches_in_turn and is_clerks_batch }
      proved require if postings.are_sound(before) { postings.are_kept(before, after) }
      proved require if postings.are_sound(before) { postings.are_sound(after) }

      // Nor does any accept one that the index of open cases or `invariants` would reject.
      proved require if before.has_valid_cases() and before.has_one_open_case_each() {
        after.has_one_open_case_each()
      }

      proved require if promises.never_double_booked(before) { promises.never_double_booked(after) }
      proved require if promises.never_past_calibration(before) {
        promises.never_past_calibration(after)
      }

      proved require if before.has_valid_cases() { readings_go_with_their_meter(before, after) }

      // The shop's records of trips and of calibrations agree, in whichever order they're entered.
      proved require if before.has_valid_cases() and certificates.lapses_are_noted(before) {
        certificates.lapses_are_noted(after)
      }

      proved require if before.has_valid_cases() and doubts.misreadings_are_noted(before) {
        doubts.misreadings_are_noted(after)
      }

      proved require if certificates.never_calibrated_at_a_home(before) {
        certificates.never_calibrated_at_a_home(after)
      }
    }
  }

  // These are also tested on the rows that a new release starts with. They read every active loan,
  // and there are only a few of those for each instrument.
  fn invariants(_before: State, after: State, edit checks: saved_state.Checks) {
    checks.guard_rule("no instrument is promised to two homes at once", promises.are_apart(after))
    checks.guard_rule(
      "no instrument is lent past its calibration date",
      promises.are_in_date(after),
    )
  }
}

pub fn State.account_of(self, loan: Loan) -> Account {
  @accounts.get(loan.account) else panic("an account is never removed")
}

pub fn State.round_of(self, account: Account) -> Round {
  @rounds.get(account.round) else panic("a round is never removed")
}

// An account's address is in lower case, but someone may have joined with capitals in theirs.
pub fn State.email_of(self, user_id: Str) -> Text? {
  @emails.get(user_id).map(it => it.lower_ascii())
}

pub fn State.is_customer(self, user_id: Str, number: Str) -> Bool {
  @accounts.get(number)?.email is some(on_file) and @email_of(user_id) == on_file
}

// An instrument's loans, past and to come, with their cases' ids.
pub fn State.loans_of(self, tag: Str) -> List<(Text, Loan)> {
  claim every id: Text {
    if @loans.row(id) is some(loan) and loan.instrument == tag {
      any found in result { found.0 == id and found.1 == loan }
    }
  }

  @loans.all_with_key(it => it.instrument, tag).to_list()
}

// Each stay at a home that an instrument has come back from, with its case's id.
pub fn State.stays_of(self, tag: Str) -> List<(Text, Span)> {
  claim every id: Text {
    if @loans.row(id) is some(loan) and loan.instrument == tag and loan.progress is :back(stay) {
      any found in result { found.1 == stay }
    }
  }

  var stays = @earlier_stays.all()
    .under(tag)
    .map(row => (row.value(), Span { first: row.key().1, last: row.key().2 }))
  for (id, loan) in @loans_of(tag) {
    if loan.progress is :back(stay) { stays.push((id, stay)) }
  }

  stays
}

pub fn State.open_cases(self) -> List<Text> {
  claim every id: Text { result.has(id) == @is_open(id) }

  @cases.all_by(it => it.open).keys()
}

pub fn State.cases_of(self, number: Str) -> List<Text> {
  claim every id: Text { result.has(id) == (@cases.row(id)?.owner == number) }

  @cases.all_with_key(it => it.account, number).keys()
}

// The id of the case that's open on an account.
pub fn State.open_case(self, number: Str) -> Text? {
  claim if result is some(id) { @is_open(id) and @cases.row(id)?.owner == number }

  claim every id: Text {
    if result is none and @cases.row(id)?.owner == number { not @is_open(id) }
  }

  @cases.find(it => it.open, number)?.0
}

// Only the last batch can be waiting for its answer.
pub fn State.unconfirmed_batch(self) -> Int? {
  last = @batches.size()
  if @batches.get(last) is some(batch) and batch.confirmed is none { last } else { none }
}

// This is asked for each entry, so it mustn't copy the batch's rejections.
pub fn State.confirmed_on(self, batch: Int) -> Date? {
  try @batches.read(batch, it => it.confirmed?.day)
}

pub fn State.entries_in(self, batch: Int) -> List<Int> {
  claim every number: Int {
    result.has(number) == (@entries.row(number)?.posting == :sent(batch))
  }

  @entries.all_with_key(it => it.sent, batch).keys()
}

pub fn State.unposted_on(self, account: Str) -> List<Int> {
  claim every number: Int {
    result.has(number)
      == (@entries.row(number) is some(entry)
        and entry.account() == account
        and entry.posting is not :posted(_))
  }

  @entries.all_with_key(it => it.unposted, account).keys()
}

// These two are only for the rules. main.stet has the claim that keeps them from the queries.
fn inside(row: Private<Case>?) -> read Case? {
  claim if row is some(stored) {
    result == stored.read(private_rows.read_as(stored.owner))
  } else {
    result is none
  }

  from row

  row?.read(private_rows.read_as(row?.owner else ""))
}

fn line_of(entry: Entry) -> Line? { entry.line.read(private_rows.read_as(entry.line.owner)) }

fn has_new_entry(before: State, after: State, id: Str, kind: Kind, other_than: Int = 0) -> Bool {
  claim result == any number in before.entries.size() + 1..=after.entries.size() {
    number != other_than
      and after.entries.row(number) is some(entry)
      and is_entry_for(entry, id, kind)
  }

  for number in before.entries.size() + 1..=after.entries.size() {
    if number != other_than
        and after.entries.get(number) is some(entry)
        and is_entry_for(entry, id, kind) {
      return true
    }
  }

  false
}

fn is_entry_for(entry: Entry, id: Str, kind: Kind) -> Bool {
  entry.case_id == id and line_of(entry)?.kind == kind
}

fn State.is_closed(self, id: Str) -> Bool { inside(@cases.get(id))?.is_open() == false }

fn may_change_loan(role: Role, old_loan: Loan?, new_loan: Loan?) -> Bool {
  // Someone who does both jobs can book and deliver in one change, as the sample does.
  if old_loan is none and role.has(:billing) and role.has(:workshop) { return true }
  if old_loan is some(was) and new_loan is some(next) {
    if role.has(:workshop)
        and next == (Loan {
          ..was,
          progress: next.progress,
          lapsed_after: next.lapsed_after,
          misreading: next.misreading,
        }) {
      return true
    }

    if was.instrument == next.instrument and was.progress == next.progress {
      return role.has(:billing)
    }
  }

  // Anything else makes, replaces or cancels a booking, which can't involve a meter that's out.
  role.has(:billing)
    and old_loan?.progress is not some(:out(_))
    and (new_loan?.progress else :booked) is :booked
}

// A meter that's at the home is due back later, and nothing else about its loan changes.
fn is_putting_off(old_loan: Loan?, new_loan: Loan?) -> Bool {
  (was, next) = (old_loan else return false, new_loan else return false)
  was.progress is :out(_)
    and was.span.first == next.span.first
    and was.span.last < next.span.last
    and next == (Loan { ..was, span: next.span, is_put_off: true })
}

// A booking that hasn't been delivered ends with its case. The rules for cases say who may do that.
fn is_withdrawal(case: Case?, old_loan: Loan?, new_loan: Loan?) -> Bool {
  case?.stage is some(:dropped(_)) and old_loan?.progress is some(:booked) and new_loan is none
}

// ## What the proofs know of the saved rows

// This is only for claims, so no query can look inside a case with it.
pub spec fn State.case_at(self, id: Str) -> Case? {
  stored = try @cases.row(id)
  stored.read(private_rows.read_as(stored.owner))
}

pub spec fn State.line_at(self, number: Int) -> Line? { line_of(try @entries.row(number)) }

pub spec fn State.is_open(self, id: Str) -> Bool {
  @case_at(id)?.stage is some(:requested | :held(_))
}

pub spec fn State.has_valid_cases(self) -> Bool {
  every id: Text {
    holds.is_held_just_for(@case_at(id), @loans.row(id)) and @is_filed(id)
  }
}

spec fn State.is_filed(self, id: Str) -> Bool {
  if @case_at(id) is some(case) {
    @cases.row(id)?.owner == case.account
      and (if @loans.row(id) is some(loan) { loan.account == case.account })
      and (case.kept_period is none or case.stage is :dropped(_))
  }
}

pub spec fn State.has_one_open_case_each(self) -> Bool {
  every a: Text {
    every b: Text {
      if a != b and @is_open(a) and @is_open(b) { @cases.row(a)?.owner != @cases.row(b)?.owner }
    }
  }
}

// An open case that gives up an instrument keeps no readings to compare with the next one's.
spec fn readings_go_with_their_meter(before: State, after: State) -> Bool {
  every id: Text {
    if before.loans.row(id) is some(was)
        and after.loans.row(id)?.instrument != was.instrument
        and after.is_open(id) {
      after.case_at(id) is some(case) and case.readings.is_empty()
    }
  }
}

pub proof fn a_new_office_is_valid() {
  claim State {}.has_valid_cases() and State {}.has_one_open_case_each()
  claim certificates.lapses_are_noted(State {})
  claim certificates.never_calibrated_at_a_home(State {})
  claim doubts.misreadings_are_noted(State {})
}
