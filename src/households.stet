// Customers' billing accounts. account.stet is about signing in.
import calls { Edit }
import email { Email }
import fields
import server/backend { User }
import ./access
import ./records { Account, AccountNumber, Name, Supply }
import ./state { State }

pub data Details {
  holder: Name,
  address: Name,
  email: Email?,
  round: Int = 1,
  supply: Supply = :single_phase,
}

pub data Household { key number: Text, details: Details, round_name: Text }

pub Household is fields.Fields

pub fn Household.new(db: State, number: Str, account: Account) -> Household {
  Household { number, details: Details(account), round_name: db.round_of(account).name }
}

fn Details.new(account: Account) -> Details {
  Account { holder, address, email: on_file, round, supply } = account
  Details { holder, address, email: Email.read(on_file else ""), round, supply }
}

export query list(user: User, db: State) -> List<Household> {
  access.all_accounts(db, user).map(((number, account)) => Household(db, number, account))
}

export mutation add(user: User, edit db: State, number: AccountNumber, details: Details) -> Text {
  access.permit(user, :billing)
  if db.accounts.has(number) {
    fail calls.invalid("There's already an account with that number.", field: "number")
  }

  save(edit db, number, details)
  number
}

export mutation update(user: User, edit db: State, number: Text, change: Edit<Details>) -> Details {
  access.permit(user, :billing)
  saved = Details(access.account(db, user, number))
  details = change.over(saved)

  // A case's dates and its instrument were chosen for these.
  if db.open_case(number) is some(id)
      and (details.round, details.supply) != (saved.round, saved.supply) {
    fail calls.invalid("The round and the supply can't change while case {id} is open.")
  }

  save(edit db, number, details)
  details
}

fn save(edit db: State, number: Str, details: Details) {
  Details { holder, address, email: typed, round, supply } = details
  if not db.rounds.has(round) {
    fail calls.invalid("Choose a reading round.", field: "round")
  }

  db.accounts.put(number, Account {
    holder,
    address,
    email: typed.map(it => "{it}"),
    round,
    supply,
  })
}
