// What the server saves, and the rules that it follows. Rows are held in memory, and each change is
// synced to a log on disk before the reply is sent.
import time { Date }
import server/members
import server/private_rows { Private }
import server/saved_state { Tx }
import server/store
import ../share/days { Span }
import ./case { Case, Event }
import ./certificates
import ./doubts
import ./entry { Batch, Entry, Kind, Line }
import ./holds { hold_fits, may_change_case }
import ./loan { Loan }
import ./postings
import ./promises
import ./records { Account, Instrument, Round }
import ./roles { Role }

part rules/billing, rules/cases, rules/loans, rules/records

// A form shows the message that follows each `where`.
pub type UserName = Text
  where not it.is_blank() and it.char_count() <= 100, "Enter a name of up to 100 characters."

pub data AccountIndexes { email: store.Index<Text> }

pub AccountIndexes is store.Indexes<Text, Account> {
  fn add_keys(edit self, _number: Text, account: Account) {
    if account.email is some(address) { @email.add(address) }
  }
}

pub data CaseIndexes { account: store.Index<Text>, open: store.Index<Text> }

pub CaseIndexes is store.Indexes<Text, Private<Case>> {
  fn add_keys(edit self, _id: Text, stored: Private<Case>) {
    @account.add(stored.owner)
    if stored.read_for_index(@open).is_open() { @open.add_unique(stored.owner) }
  }
}

// `active` finds the loans that an instrument is still promised to.
pub data LoanIndexes { instrument: store.Index<Text>, active: store.Index<Text> }

pub LoanIndexes is store.Indexes<Text, Loan> {
  fn add_keys(edit self, _case_id: Text, loan: Loan) {
    @instrument.add(loan.instrument)
    if loan.is_active() { @active.add(loan.instrument) }
  }
}

// `unposted` goes by account, and `sent` by batch.
pub data EntryIndexes {
  case: store.Index<Text>,
  unposted: store.Index<Text>,
  sent: store.Index<Int>,
}

pub EntryIndexes is store.Indexes<Int, Entry> {
  fn add_keys(edit self, _number: Int, entry: Entry) {
    @case.add(entry.case_id)
    if entry.posting is not :posted(_) { @unposted.add(entry.account()) }
    if entry.posting is :sent(batch) { @sent.add(batch) }
  }
}

pub type Entries = store.Table<Int, Entry, store.InMemory, EntryIndexes>

pub type State {
  // By user id. Show these to others, and not email addresses.
  pub names: store.Table<Text, UserName> = store.Table(),
  pub emails: store.Table<Text, Text> = store.Table(),  // what each user signs in with, by their id
  pub instruments: store.Table<Text, Instrument> = store.Table(),  // by tag
  pub rounds: store.Table<Int, Round> = store.Table(),  // by number, from 1
  pub accounts: store.Table<Text, Account, store.InMemory, AccountIndexes> = store.Table(),
  // A case and its history are owned by their account's number.
  pub cases: store.Table<Text, Private<Case>, store.InMemory, CaseIndexes> = store.Table(),
  pub history: store.Table<(Text, Int), Private<Event>> = store.Table(),  // by case id and line
  pub loans: store.Table<Text, Loan, store.InMemory, LoanIndexes> = store.Table(),  // by case id
  // Lending again replaces a case's loan, so this keeps where the returned meter had been. The key
  // is its tag and the days that it left and came back, and the row is the case's id.
  pub earlier_stays: store.Table<(Text, Date, Date), Text> = store.Table(),
  // The cases that an account had before its present customer. The row is the account's number.
  pub earlier_cases: store.Table<Text, Text> = store.Table(),  // by case id
  // The name that each case was closed with, for the catalog, since the shop can't open a case.
  pub closed_names: store.Table<Text, Text> = store.Table(),   // by case id
  // By number, from 1. A hold or a credit from before these were kept has none.
  pub entries: Entries = store.Table(),
  pub batches: store.Table<Int, Batch> = store.Table(),              // by number, from 1
  // Each batch's file is saved as it was made, so that no later release can write it differently.
  pub batch_files: store.Table<Int, Private<Text>> = store.Table(),  // by the batch's number
}

pub State is store.Tables

pub const database = saved_state.Database<State>.new()

// Users sign in with an email address that they've shown is theirs. Their session is in a cookie.
pub const store_options: saved_state.Options = saved_state.Options {
  members: members.Options {
    token_transport: :cookie,
    names: :confirmed_emails,
    // So that an admin who leaves can be removed by another. Any admin can then demote or disable
    // the rest, so say that in your README.
    top_role: Role.admin.rank(),
  },
}

pub State is saved_state.Stored {
  keeps_members = true
  keeps_jobs = true
  staff_role = Role.clerk.rank()  // The lowest rank for an export that takes `Staff`.

  // This runs after every change, whichever mutation, job or sign-up made it. Each rule is a
  // function in rules/, which ends with how it's checked and how it's proved:
  // - `keeps_rule` or `guard_rule` saves nothing if it's broken. state.tests breaks each one.
  // - `proved require` shows that no mutation breaks it, except by loading the sample. Any `if` on
  //   that line says what the proof assumes of the saved rows.
  fn rules(before: State, after: State, edit tx: Tx) {
    // A new table won't compile until it's listed here. Give it a rule, if it needs one.
    State {
      names: _,
      emails: _,
      instruments: _,
      rounds: _,
      accounts: _,
      cases: _,
      history: _,
      loans: _,
      earlier_stays: _,
      earlier_cases: _,
      closed_names: _,
      entries: _,
      batches: _,
      batch_files: _,
    } = after

    role = roles.with_rank(tx.role)

    // People, instruments, rounds and accounts, in rules/records.stet
    only_staff_rename_others(before, after, edit tx)
    only_the_shop_changes_instruments(before, after, role, edit tx)
    only_clerks_change_rounds_and_accounts(before, after, role, edit tx)
    open_cases_keep_their_round_and_supply(before, after, edit tx)

    // Cases and holds, in rules/cases.stet
    strangers_leave_cases_alone(before, after, role, edit tx)
    only_clerks_hold_or_settle(before, after, role, edit tx)
    nobody_decides_their_own_case(before, after, role, edit tx)
    holds_go_with_loans(before, after, edit tx)
    cases_are_filed_under_their_account(before, after, edit tx)
    doubted_figures_settle_nothing(before, after, edit tx)
    history_is_never_rewritten(before, after, edit tx)
    accounts_have_one_open_case_each(before, after, tx)
    closed_cases_never_change(before, after, edit tx)
    closed_cases_keep_their_name(before, after, edit tx)
    earlier_customers_cases_stay_hidden(before, after, role, edit tx)

    // Loans, in rules/loans.stet
    clerks_book_and_the_shop_records_trips(before, after, role, edit tx)
    only_the_shop_puts_off_collections(before, after, role, edit tx)
    earlier_stays_are_remembered(before, after, edit tx)
    misreadings_stand(before, after, role, edit tx)
    promises_can_be_kept(before, after, tx)
    readings_go_with_their_meter(before, after, tx)
    the_shops_records_agree(before, after, tx)

    // Entries and batches, in rules/billing.stet
    holds_and_credits_are_entered(before, after, edit tx)
    nothing_else_is_entered(before, after, edit tx)
    entries_move_with_their_batch(before, after, edit tx)
    entries_are_posted_in_order(before, after, edit tx)
    batches_go_one_at_a_time(before, after, edit tx)
    only_clerks_handle_batches(before, after, role, edit tx)
    batch_files_never_change(before, after, edit tx)
    billing_is_told_the_truth(before, after, tx)

    // What most of those proofs assume is true of a new office, and every change keeps it so.
    if not tx.skips_proof {
      proved require if before.has_valid_cases() { after.has_valid_cases() }
      proved require if postings.are_sound(before) { postings.are_sound(after) }
    }
  }

  // These are also tested on the rows that a new release starts with. They read every active loan,
  // and there are only a few of those for each instrument.
  fn invariants(_before: State, after: State, edit checks: saved_state.Checks) {
    checks.guard_rule("no instrument is promised to two homes at once", promises.are_apart(after))
    checks.guard_rule(
      "no instrument is lent past its calibration date",
      promises.are_in_date(after),
    )
  }
}

pub fn State.account_of(self, loan: Loan) -> Account {
  @accounts.get(loan.account) else panic("an account is never removed")
}

pub fn State.round_of(self, account: Account) -> Round {
  @rounds.get(account.round) else panic("a round is never removed")
}

// An account's address is in lower case, but someone may have joined with capitals in theirs.
pub fn State.email_of(self, user_id: Str) -> Text? {
  @emails.get(user_id).map(it => it.lower_ascii())
}

pub fn State.is_customer(self, user_id: Str, number: Str) -> Bool {
  @accounts.get(number)?.email is some(on_file) and @email_of(user_id) == on_file
}

// An instrument's loans, past and to come, with their cases' ids.
pub fn State.loans_of(self, tag: Str) -> List<(Text, Loan)> {
  claim every id: Text {
    if @loans.row(id) is some(loan) and loan.instrument == tag {
      any found in result { found.0 == id and found.1 == loan }
    }
  }

  @loans.all_with_key(it => it.instrument, tag).to_list()
}

// Each stay at a home that an instrument has come back from, with its case's id.
pub fn State.stays_of(self, tag: Str) -> List<(Text, Span)> {
  claim every id: Text {
    if @loans.row(id) is some(loan) and loan.instrument == tag and loan.progress is :back(stay) {
      any found in result { found.1 == stay }
    }
  }

  var stays = @earlier_stays.all()
    .under(tag)
    .map(row => (row.value(), Span { first: row.key().1, last: row.key().2 }))
  for (id, loan) in @loans_of(tag) {
    if loan.progress is :back(stay) { stays.push((id, stay)) }
  }

  stays
}

pub fn State.open_cases(self) -> List<Text> {
  claim every id: Text { result.has(id) == @is_open(id) }

  @cases.all_by(it => it.open).keys()
}

pub fn State.cases_of(self, number: Str) -> List<Text> {
  claim every id: Text { result.has(id) == (@cases.row(id)?.owner == number) }

  @cases.all_with_key(it => it.account, number).keys()
}

// The id of the case that's open on an account.
pub fn State.open_case(self, number: Str) -> Text? {
  claim if result is some(id) { @is_open(id) and @cases.row(id)?.owner == number }

  claim every id: Text {
    if result is none and @cases.row(id)?.owner == number { not @is_open(id) }
  }

  @cases.find(it => it.open, number)?.0
}

// Only the last batch can be waiting for its answer.
pub fn State.unconfirmed_batch(self) -> Int? {
  last = @batches.size()
  if @batches.get(last) is some(batch) and batch.confirmed is none { last } else { none }
}

// This is asked for each entry, so it mustn't copy the batch's rejections.
pub fn State.confirmed_on(self, batch: Int) -> Date? {
  try @batches.read(batch, it => it.confirmed?.day)
}

pub fn State.entries_in(self, batch: Int) -> List<Int> {
  claim every number: Int {
    result.has(number) == (@entries.row(number)?.posting == :sent(batch))
  }

  @entries.all_with_key(it => it.sent, batch).keys()
}

pub fn State.unposted_on(self, account: Str) -> List<Int> {
  claim every number: Int {
    result.has(number)
      == (@entries.row(number) is some(entry)
        and entry.account() == account
        and entry.posting is not :posted(_))
  }

  @entries.all_with_key(it => it.unposted, account).keys()
}

// These two look inside a row, for the rules alone. main.stet has the claim that keeps them from
// the queries.
fn inside(row: Private<Case>?) -> read Case? {
  claim if row is some(stored) {
    result == stored.read(private_rows.read_as(stored.owner))
  } else {
    result is none
  }

  from row

  row?.read(private_rows.read_as(row?.owner else ""))
}

fn line_of(entry: Entry) -> Line? { entry.line.read(private_rows.read_as(entry.line.owner)) }

// ## What the proofs know of the saved rows

// This is only for claims, so no query can look inside a case with it.
pub spec fn State.case_at(self, id: Str) -> Case? {
  stored = try @cases.row(id)
  stored.read(private_rows.read_as(stored.owner))
}

pub spec fn State.line_at(self, number: Int) -> Line? { line_of(try @entries.row(number)) }

pub spec fn State.is_open(self, id: Str) -> Bool {
  @case_at(id)?.stage is some(:requested | :held(_))
}

pub spec fn State.has_valid_cases(self) -> Bool {
  every id: Text {
    holds.is_held_just_for(@case_at(id), @loans.row(id)) and @is_filed(id)
  }
}

spec fn State.is_filed(self, id: Str) -> Bool {
  if @case_at(id) is some(case) {
    @cases.row(id)?.owner == case.account
      and (if @loans.row(id) is some(loan) { loan.account == case.account })
      and (case.kept_period is none or case.stage is :dropped(_))
  }
}

pub spec fn State.has_one_open_case_each(self) -> Bool {
  every a: Text {
    every b: Text {
      if a != b and @is_open(a) and @is_open(b) { @cases.row(a)?.owner != @cases.row(b)?.owner }
    }
  }
}

pub proof fn a_new_office_is_valid() {
  claim State {}.has_valid_cases() and State {}.has_one_open_case_each()
  claim certificates.lapses_are_noted(State {})
  claim certificates.never_calibrated_at_a_home(State {})
  claim doubts.misreadings_are_noted(State {})
}
