// A clerk takes the waiting entries to the billing system, as a file, and brings back its answer.
import calls
import csv
import server/backend { Now, ServerZone, User }
import server/private_rows { Private }
import ./access
import ./case { Remark }
import ./entry { Batch, Entry, Rejection }
import ./office
import ./postings
import ./roles { Role }
import ./state { Entries, State }

// Returns the batch's number.
export mutation make(user: User, edit db: State, now: Now, zone: ServerZone) -> Int {
  // It has every waiting entry that isn't on her own account, and no other entry changes.
  claim every id: Int {
    if succeeds and postings.are_sound(old db) and (old db.entries).row(id) is some(was) {
      db.entries.row(id)
        == if is_for_batch(old db, user, was) {
          Entry { ..was, posting: :sent(result) }
        } else {
          was
        }
    }
  }

  // A clerk who has such an entry to send is only refused while a batch is unconfirmed.
  claim every id: Int {
    if fails
        and user.role >= Role.clerk.rank()
        and (old db.entries).row(id) is some(was)
        and is_for_batch(old db, user, was) {
      (old db.batches).row((old db.batches).size()) is some(last) and last.confirmed is none
    }
  }

  waiting = access.unposted(db, user)
  if db.unconfirmed_batch() is some(last) {
    fail calls.invalid("Batch {last} has to be confirmed first.")
  }

  if waiting.is_empty() { fail calls.invalid("No entries are waiting.") }
  taken = waiting.filter(((_, entry)) => not access.is_own(db, user, entry.account()))
  if taken.is_empty() {
    fail calls.invalid(
      "The only entries waiting are on your own account, so another clerk has to do this."
    )
  }

  number = db.batches.size() + 1
  db.batch_files.insert(number, Private(access.file_owner, file_of(db, user, taken)))
  db.batches.insert(number, Batch {
    entry_count: taken.size,
    made: office.sign(db, user, now, zone),
  })

  mark_sent(edit db.entries, taken.map(it => it.0), number)
  number
}

fn mark_sent(edit entries: Entries, ids: [Int], batch: Int) {
  claim entries.size() == (old entries).size()
  claim every id: Int {
    entries.row(id) == sent_if(ids.has(id), (old entries).row(id), batch)
  }

  for done, id in ids {
    invariant entries.size() == (old entries).size()
    invariant every other: Int {
      entries.row(other) == sent_if(ids[..done].has(other), (old entries).row(other), batch)
    }

    _ = entries.update(id, entry => { entry.posting = :sent(batch) })
  }
}

spec fn sent_if(is_sent: Bool, found: Entry?, batch: Int) -> Entry? {
  if is_sent { Entry { ..try found, posting: :sent(batch) } } else { found }
}

spec fn is_for_batch(db: State, user: User, entry: Entry) -> Bool {
  entry.posting is :waiting and not db.is_customer(user.id, entry.line.owner)
}

// Billing has accepted each account in the batch that isn't listed.
export mutation confirm(
  user: User,
  edit db: State,
  now: Now,
  zone: ServerZone,
  number: Int,
  rejections: List<Rejection>,
) {
  // The batch's entries wait again if their account is listed, and are posted if it isn't. No other
  // entry changes.
  claim every id: Int {
    if succeeds and (old db.entries).row(id) is some(was) {
      if was.posting != :sent(number) {
        db.entries.row(id) == was
      } else if any rejection in rejections { rejection.account == was.line.owner } {
        db.entries.row(id)?.posting == :waiting
      } else {
        db.entries.row(id)?.posting == :posted(number)
      }
    }
  }

  claim if succeeds { db.batches.row(number)?.rejections == rejections }
  claim if fails { identical(db, old db) }

  access.permit(user, :billing)
  batch = db.batches.get(number) else fail calls.not_found()
  if batch.confirmed is some(first) {
    fail calls.invalid("{first.by} has already confirmed batch {number}, so nothing was changed.")
  }

  sent = db.entries_in(number)
  reasons = reasons_by_account(rejections, accounts_of(db, user, sent))
  mark_answered(edit db.entries, sent, number, reasons)
  db.batches.put(number, Batch { ..batch, confirmed: office.sign(db, user, now, zone), rejections })
}

// This refuses a clerk if one of them is her own.
fn accounts_of(db: State, user: User, ids: [Int]) -> Set<Text> {
  claim every id in ids {
    if succeeds and db.entries.row(id) is some(entry) {
      not db.is_customer(user.id, entry.account())
    }
  }

  var accounts = Set<Text>()
  for id in ids {
    entry = db.entries.get(id) else panic("an entry is never removed")
    access.check_is_not_own(db, user, entry.account())
    accounts.add(entry.account())
  }

  accounts
}

fn reasons_by_account(rejections: [Rejection], accounts: Set<Text>) -> Map<Text, Remark> {
  claim every account: Text {
    if succeeds {
      result.has(account) == any rejection in rejections { rejection.account == account }
    }
  }

  var reasons = Map<Text, Remark>()
  for rejection in rejections {
    Rejection { account, reason } = rejection
    if not accounts.has(account) { fail calls.invalid("Account {account} isn't in this batch.") }
    if reasons.has(account) { fail calls.invalid("Account {account} is listed twice.") }
    reasons[account] = reason
  }

  reasons
}

fn mark_answered(edit entries: Entries, ids: [Int], batch: Int, reasons: Map<Text, Remark>) {
  claim entries.size() == (old entries).size()
  claim every id: Int {
    entries.row(id) == answered_if(ids.has(id), (old entries).row(id), batch, reasons)
  }

  for done, id in ids {
    invariant entries.size() == (old entries).size()
    invariant every other: Int {
      entries.row(other)
        == answered_if(ids[..done].has(other), (old entries).row(other), batch, reasons)
    }

    entry = entries.get(id) else panic("an entry is never removed")
    entries.put(id, answered(entry, batch, reasons))
  }
}

fn answered(entry: Entry, batch: Int, reasons: Map<Text, Remark>) -> Entry {
  reason = reasons.get(entry.account()) else return Entry { ..entry, posting: :posted(batch) }
  Entry { ..entry, posting: :waiting, rejection: reason }
}

spec fn answered_if(
  is_sent: Bool,
  found: Entry?,
  batch: Int,
  reasons: Map<Text, Remark>,
) -> Entry? {
  if is_sent { answered(try found, batch, reasons) } else { found }
}

export query file(user: User, db: State, number: Int) -> Text {
  access.batch_file(db, user, number)
}

// Billing reads these exact bytes, and csv's writer for people would quote and mark more cells.
fn file_of(db: State, user: User, entries: [(Int, Entry)]) -> Text {
  claim if user.role >= Role.clerk.rank() { succeeds }

  var sheet = csv.Writer.for_programs(',')
  sheet.write_row(["entry", "date", "account", "case", "name", "kind", "amount"])
  for (number, entry) in entries {
    line = access.line(db, user, entry)
    sheet.write_row([
      "{number}",
      "{line.day}",
      entry.account(),
      entry.case_id,
      without_formula(line.holder),
      line.kind.name,
      "{line.amount}",
    ])
  }

  sheet.take_text()
}

// A spreadsheet would run a cell that began with one of these signs, and some trim a cell first.
fn without_formula(name: Str) -> Text {
  if name.bytes.first() is some('=' | '+' | '-' | '@' | ' ' | '\t' | '\r' | '\n') {
    "'{name}"
  } else {
    name
  }
}
