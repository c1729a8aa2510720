// What has and hasn't reached the billing system, as the clerks see it.
import fields
import time { Date }
import server/backend { User }
import ../share/figures { Money }
import ./access
import ./entry { Batch, Line, Rejection }
import ./records { Signed }
import ./state { State }

// An unposted entry. `batch` is none while it's waiting.
pub data Item {
  key number: Int,
  account: Text,
  case_id: Text,
  line: Line,
  batch: Int?,
  rejection: Text?,
}

pub Item is fields.Fields

fn items(db: State, user: User) -> List<Item> {
  access.unposted(db, user).map(((number, entry)) => Item {
    number,
    account: entry.account(),
    case_id: entry.case_id,
    line: access.line(db, user, entry),
    batch: if entry.posting is :sent(batch) { batch } else { none },
    rejection: entry.rejection,
  })
}

pub data BatchRow {
  key number: Int,
  entry_count: Int,
  made: Signed,
  confirmed: Signed?,
  rejections: List<Rejection>,
}

pub BatchRow is fields.Fields

fn BatchRow.new(number: Int, batch: Batch) -> BatchRow {
  Batch { entry_count, made, confirmed, rejections } = batch
  BatchRow { number, entry_count, made, confirmed, rejections }
}

// Each total is of holds less releases.
pub data Ledger { posted: Money, not_posted: Money, unposted: List<Item>, batches: List<BatchRow> }

export query ledger(user: User, db: State) -> Ledger {
  unposted = items(db, user)
  not_posted = unposted.sum(it => it.line.change_in_hold())

  // Adding up the posted entries would miss the holds from before there were any. State.rules has
  // each hold move with its entries, so this only changes when some are posted.
  on_hold = access.open_folders(db, user).sum(it => it.case.on_hold())
  batches = access.all_batches(db, user).map(((number, batch)) => BatchRow(number, batch))
  Ledger { posted: on_hold - not_posted, not_posted, unposted, batches }
}

// An account whose rejected entries haven't been posted yet.
pub data Rejected { key account: Text, holder: Text, reason: Text }

// What the desk says of the unposted entries.
pub data Backlog { count: Int, oldest: Date?, rejected: List<Rejected> }

export query backlog(user: User, db: State) -> Backlog {
  unposted = items(db, user)
  var rejected = Map<Text, Rejected>()
  for item in unposted {
    reason = item.rejection else continue
    holder = access.account(db, user, item.account).holder
    rejected[item.account] = Rejected { account: item.account, holder, reason }
  }

  Backlog {
    count: unposted.size,
    oldest: unposted.map(it => it.line.day).min(),
    rejected: rejected.values(),
  }
}
