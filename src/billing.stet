// What has and hasn't reached the billing system, as the clerks see it.
import fields
import time { Date }
import server/backend { User }
import ../share/figures { Money }
import ./access
import ./entry { Line }
import ./state { State }

// An unposted entry.
pub data Item { key number: Int, account: Text, case_id: Text, line: Line }

pub Item is fields.Fields

fn items(db: State, user: User) -> List<Item> {
  access.unposted(db, user).map(((number, entry)) => Item {
    number,
    account: entry.account(),
    case_id: entry.case_id,
    line: access.line(db, user, entry),
  })
}

// Each total is of holds less releases.
pub data Ledger { posted: Money, not_posted: Money, unposted: List<Item> }

export query ledger(user: User, db: State) -> Ledger {
  unposted = items(db, user)
  not_posted = unposted.sum(it => it.line.change_in_hold())

  // Adding up the posted entries would miss the holds from before there were any. State.rules has
  // each hold move with its entries, so this only changes when some are posted.
  on_hold = access.open_folders(db, user).sum(it => it.case.on_hold())
  Ledger { posted: on_hold - not_posted, not_posted, unposted }
}

// What the desk says of the unposted entries.
pub data Backlog { count: Int, oldest: Date? }

export query backlog(user: User, db: State) -> Backlog {
  unposted = items(db, user)
  Backlog { count: unposted.size, oldest: unposted.map(it => it.line.day).min() }
}
