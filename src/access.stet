// Who may see and do what. Queries and mutations ask here, and don't test the user themselves.
import calls
import server/backend { Staff, User }
import server/private_rows { Private }
import ./case { Event }
import ./entry { Batch, Entry, Line }
import ./folder { Folder }
import ./records { Account }
import ./roles { Duty, Role }
import ./state { State }

pub fn has_duty(user: User, duty: Duty) -> Bool {
  // The rules and the mutations both go by roles.stet, so only this would notice a mistake there.
  claim result == match duty {
    :billing => user.role >= Role.clerk.rank()
    :workshop => Role.shop.rank() <= user.role < Role.clerk.rank() or user.role >= Role.admin.rank()
  }

  roles.with_rank(user.role).has(duty)
}

pub fn is_admin(user: User) -> Bool { roles.with_rank(user.role) is :admin }

pub fn permit(user: User, duty: Duty) {
  if has_duty(user, duty) { return }
  fail calls.forbidden(match duty {
    :billing => "Only a billing clerk can do that."
    :workshop => "Only the meter shop can do that."
  })
}

// The catalog says where each instrument is going, so it's for the clerks and the shop alone.
pub fn permit_catalog(user: User) {
  if not has_duty(user, :billing) and not has_duty(user, :workshop) {
    fail calls.forbidden("Only the office can see the catalog.")
  }
}

// ## People

// A clerk outranks the shop, so the library's own test of rank isn't enough.
pub fn may_manage(staff: Staff, rank: Int) -> Bool {
  claim result == (staff.role >= Role.admin.rank() or rank < Role.shop.rank())

  roles.with_rank(staff.role) is :admin or roles.with_rank(rank) is :customer
}

pub fn permit_managing(staff: Staff, rank: Int) {
  if not may_manage(staff, rank) {
    fail calls.forbidden("Only an admin can do that to someone who isn't a customer.")
  }
}

// ## Accounts

pub fn all_accounts(db: State, user: User) -> List<(Text, Account)> {
  permit(user, :billing)
  db.accounts.all().to_list()
}

// The numbers of the accounts that have this user's email on file.
pub fn own_accounts(db: State, user: User) -> List<Text> {
  address = db.email_of(user.id) else return []
  db.accounts.all_with_key(it => it.email, address).keys()
}

// A stranger can't tell someone else's account from one that doesn't exist.
pub fn account(db: State, user: User, number: Str) -> Account {
  if db.accounts.get(number) is some(found) and may_open(db, user, number) { return found }
  fail calls.not_found()
}

pub fn is_own(db: State, user: User, number: Str) -> Bool { db.is_customer(user.id, number) }

// Booking, closing and editing an account are for a clerk who isn't its customer.
pub fn check_is_not_own(db: State, user: User, number: Str) {
  claim succeeds
    == not (db.accounts.row(number)?.email is some(on_file)
      and db.emails.row(user.id) is some(signed_in_as)
      and signed_in_as.lower_ascii() == on_file)

  if is_own(db, user, number) {
    fail calls.forbidden(
      "Account {number} has your email on file, so another clerk has to do this."
    )
  }
}

// Putting off a collection changes a booking, so an admin leaves their own to the shop.
pub fn check_is_not_admins_own(db: State, user: User, number: Str) {
  if is_admin(user) and is_own(db, user, number) {
    fail calls.forbidden(
      "Account {number} has your email on file, so the meter shop has to do this."
    )
  }
}

fn may_open(db: State, user: User, number: Str) -> Bool {
  has_duty(user, :billing) or db.is_customer(user.id, number)
}

// ## Cases

// Who a case is for, with none of the helpers that the code uses.
spec fn is_reader(db: State, user: User, number: Str, id: Str) -> Bool {
  user.role >= Role.clerk.rank()
    or (db.accounts.row(number)?.email is some(on_file)
      and db.emails.row(user.id) is some(signed_in_as)
      and signed_in_as.lower_ascii() == on_file
      and db.earlier_cases.row(id) is none)
}

fn may_read(db: State, user: User, number: Str, id: Str) -> Bool {
  may_open(db, user, number) and (has_duty(user, :billing) or not db.earlier_cases.has(id))
}

// This is the only way to look inside the case `id`, a line of its history or one of its entries.
// It's private, so that no query or mutation can pass it another case's id.
fn unseal<T>(db: State, user: User, id: Str, stored: Private<T>) -> read T? {
  from stored

  claim (result is not none) == is_reader(db, user, stored.owner, id)

  if not may_read(db, user, stored.owner, id) { return none }
  stored.read(private_rows.read_as(stored.owner))
}

pub fn folder(db: State, user: User, id: Str) -> Folder {
  claim if succeeds { result.id == id and result.is_from(db) }
  claim if succeeds {
    db.cases.row(id)?.owner is some(number) and is_reader(db, user, number, id)
  }

  stored = db.cases.get(id) else fail calls.not_found()
  case = unseal(db, user, id, stored) else fail calls.not_found()
  Folder {
    id,
    revision: db.history.count_under(id),
    case,
    round: db.rounds.get(case.round) else panic("a round is never removed"),
    account: account(db, user, case.account),
    loan: db.loans.get(id),
  }
}

// A case that a clerk is about to book, change the booking of or close.
pub fn folder_to_decide(db: State, user: User, id: Str) -> Folder {
  permit(user, :billing)
  found = folder(db, user, id)
  check_is_not_own(db, user, found.case.account)
  found
}

pub fn folders_of(db: State, user: User, number: Str) -> List<Folder> {
  if not may_open(db, user, number) { fail calls.not_found() }
  db.cases_of(number).filter(id => may_read(db, user, number, id)).map(id => folder(db, user, id))
}

pub fn all_folders(db: State, user: User) -> List<Folder> {
  permit(user, :billing)
  db.cases.all().keys().map(id => folder(db, user, id))
}

pub fn open_folders(db: State, user: User) -> List<Folder> {
  claim if succeeds {
    every found in result { found.is_from(db) and db.is_open(found.id) }
  }

  claim every id: Text {
    if succeeds and db.case_at(id) is some(case) and case.is_open() {
      any found in result { found.id == id }
    }
  }

  permit(user, :billing)
  db.open_cases().map(id => folder(db, user, id))
}

pub fn history(db: State, user: User, id: Str) -> List<Event> {
  claim if succeeds {
    db.cases.row(id)?.owner is some(number) and is_reader(db, user, number, id)
  }

  lines = db.history.all().under(folder(db, user, id).id).values()
  lines.map(line => unseal(db, user, id, line) else panic("it has the same owner as its case"))
}

// ## Entries and batches

pub fn entries_of(db: State, user: User, id: Str) -> List<Entry> {
  claim if succeeds {
    db.cases.row(id)?.owner is some(number) and is_reader(db, user, number, id)
  }

  db.entries.all_with_key(it => it.case, folder(db, user, id).id).values()
}

// In number order.
pub fn unposted(db: State, user: User) -> List<(Int, Entry)> {
  claim succeeds == (user.role >= Role.clerk.rank())
  claim if succeeds {
    every found in result {
      db.entries.row(found.0) == found.1 and found.1.posting is not :posted(_)
    }
  }

  claim every number: Int {
    if succeeds and db.entries.row(number) is some(entry) and entry.posting is not :posted(_) {
      any found in result { found.0 == number and found.1 == entry }
    }
  }

  permit(user, :billing)
  db.entries.all_by(it => it.unposted).to_list().sorted_by(it => it.0)
}

pub fn line(db: State, user: User, entry: Entry) -> Line {
  claim succeeds == is_reader(db, user, entry.account(), entry.case_id)

  unseal(db, user, entry.case_id, entry.line) else fail calls.not_found()
}

pub fn all_batches(db: State, user: User) -> List<(Int, Batch)> {
  permit(user, :billing)
  db.batches.all().to_list()
}

// A batch's file has many homes' entries, so it's saved under a name that isn't an account's
// number.
pub const file_owner = "office"

pub fn batch_file(db: State, user: User, number: Int) -> Text {
  claim if succeeds { user.role >= Role.clerk.rank() }

  permit(user, :billing)
  stored = db.batch_files.get(number) else fail calls.not_found()
  unseal(db, user, "", stored) else panic("a clerk may read every row")
}
