// Customers' billing accounts. account.stet is about signing in.
import calls { Edit }
import email { Email }
import fields
import server/backend { User }
import ./access
import ./records { Account, AccountNumber, Name, Supply }
import ./state { State }

pub data Details {
  holder: Name,
  address: Name,
  email: Email?,
  round: Int = 1,
  supply: Supply = :single_phase,
}

pub data Household { key number: Text, details: Details, round_name: Text }

pub Household is fields.Fields

pub fn Household.new(db: State, number: Str, account: Account) -> Household {
  Household { number, details: Details(account), round_name: db.round_of(account).name }
}

fn Details.new(account: Account) -> Details {
  Account { holder, address, email: on_file, round, supply } = account
  Details { holder, address, email: Email.read(on_file else ""), round, supply }
}

fn Details.email_text(self) -> Text? { @email.map(it => "{it}") }

export query list(user: User, db: State) -> List<Household> {
  access.all_accounts(db, user).map(((number, account)) => Household(db, number, account))
}

export mutation add(user: User, edit db: State, number: AccountNumber, details: Details) -> Text {
  access.permit(user, :billing)
  if db.accounts.has(number) {
    fail calls.invalid("There's already an account with that number.", field: "number")
  }

  save(edit db, number, details)
  number
}

// A clerk's word on whose account it is after her edit.
pub type Tenancy = same_customer | new_customer

export mutation update(
  user: User,
  edit db: State,
  number: Text,
  change: Edit<Details>,
  tenancy: Tenancy?,
) -> Details {
  // A new customer gets none of the account's cases, and nobody else loses one.
  claim every id: Text {
    if succeeds {
      db.earlier_cases.has(id)
        == ((old db.earlier_cases).has(id)
          or (tenancy is some(:new_customer) and db.cases.row(id)?.owner == number))
    }
  }

  spec was = (old db.accounts).row(number)

  // No case passes to another name or email unless she has said that it's the same customer's.
  claim every id: Text {
    if succeeds
        and db.cases.row(id)?.owner == number
        and db.accounts.row(number) is some(next)
        and (next.holder != was?.holder or next.email != was?.email) {
      tenancy is some(:same_customer) or db.earlier_cases.has(id)
    }
  }

  // Nor can whoever signs in for one name go on to read the cases of another.
  claim if succeeds and was?.email is some(on_file) and db.accounts.row(number)?.email == on_file {
    db.accounts.row(number)?.holder == was?.holder or tenancy is some(:same_customer)
  }

  // The last customer's hold or credit can't land on a new one's bill.
  claim every entry_number: Int {
    if succeeds
        and tenancy is some(:new_customer)
        and db.entries.row(entry_number) is some(entry)
        and entry.line.owner == number {
      entry.posting is :posted(_)
    }
  }

  access.permit(user, :billing)
  access.check_is_not_own(db, user, number)
  saved = access.account(db, user, number)
  details = change.over(Details(saved))

  // A case's dates and its instrument were chosen for these.
  if db.open_case(number) is some(id)
      and (details.round, details.supply) != (saved.round, saved.supply) {
    fail calls.invalid("The round and the supply can't change while case {id} is open.")
  }

  check_tenancy(saved, details, tenancy, has_cases: not db.cases_of(number).is_empty())
  if tenancy is some(:new_customer) { hide_cases(edit db, number) }
  save(edit db, number, details)
  details
}

// A name matters even before there's a case, since the email on file would read the next one.
fn check_tenancy(saved: Account, details: Details, tenancy: Tenancy?, has_cases: Bool) {
  (is_renamed, has_email) = (details.holder != saved.holder, saved.email is not none)
  keeps_email = details.email_text() == saved.email
  match tenancy {
    none if has_cases and not keeps_email => ask_whose("email")
    none if is_renamed and (has_cases or has_email) => ask_whose("name")
    some(:new_customer) if is_renamed and has_email and keeps_email => fail calls.invalid(
      "The last customer's email is still on file. Remove or replace it, or they would see the new one's cases.",
      field: "tenancy",
    )
    else => {}
  }
}

fn ask_whose(changed: Str) {
  fail calls.invalid(
    "The {changed} has changed, so say whether this is the same customer or a new one.",
    field: "tenancy",
  )
}

fn hide_cases(edit db: State, number: Str) {
  if db.open_case(number) is some(id) {
    fail calls.invalid(
      "The account can't have a new customer while case {id} is open.",
      field: "tenancy",
    )
  }

  if not db.unposted_on(number).is_empty() {
    fail calls.invalid(
      "The account can't have a new customer until its holds and credits are on the bill.",
      field: "tenancy",
    )
  }

  for id in db.cases_of(number) { db.earlier_cases.put(id, number) }
}

fn save(edit db: State, number: Str, details: Details) {
  Details { holder, address, round, supply, .. } = details
  if not db.rounds.has(round) {
    fail calls.invalid("Choose a reading round.", field: "round")
  }

  db.accounts.put(number, Account { holder, address, email: details.email_text(), round, supply })
}
