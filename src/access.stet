// Who may see and do what. Queries and mutations ask here, and don't test the user themselves.
import calls
import server/backend { User }
import ./records { Account }
import ./roles { Duty }
import ./state { State }

pub fn has_duty(user: User, duty: Duty) -> Bool { roles.with_rank(user.role).has(duty) }

pub fn permit(user: User, duty: Duty) {
  if has_duty(user, duty) { return }
  fail calls.forbidden(match duty {
    :billing => "Only a billing clerk can do that."
    :workshop => "Only the meter shop can do that."
  })
}

// The catalog says where each instrument is going, so it's for the clerks and the shop alone.
pub fn permit_catalog(user: User) {
  if not has_duty(user, :billing) and not has_duty(user, :workshop) {
    fail calls.forbidden("Only the office can see the catalog.")
  }
}

// ## Accounts

pub fn all_accounts(db: State, user: User) -> List<(Text, Account)> {
  permit(user, :billing)
  db.accounts.all().to_list()
}

pub fn own_accounts(db: State, user: User) -> List<(Text, Account)> {
  address = email_of(db, user) else return []
  db.accounts.all_with_key(it => it.email, address).to_list()
}

// A stranger can't tell someone else's account from one that doesn't exist.
pub fn account(db: State, user: User, number: Str) -> Account {
  if db.accounts.get(number) is some(found) and may_open(db, user, found) { return found }
  fail calls.not_found()
}

fn may_open(db: State, user: User, found: Account) -> Bool {
  has_duty(user, :billing) or (found.email is not none and found.email == email_of(db, user))
}

// An account's address is in lower case, but someone may have joined with capitals in theirs.
fn email_of(db: State, user: User) -> Text? { db.emails.get(user.id).map(it => it.lower_ascii()) }
