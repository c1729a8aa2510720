// A clerk takes the waiting entries to the billing system, as a file, and brings back its answer.
import calls
import csv
import server/backend { Now, ServerZone, User }
import server/private_rows { Private }
import ./access
import ./case { Remark }
import ./entry { Batch, Entry, Rejection, Signed }
import ./office
import ./state { State }

// Returns the batch's number.
export mutation make(user: User, edit db: State, now: Now, zone: ServerZone) -> Int {
  waiting = access.unposted(db, user)
  if db.unconfirmed_batch() is some(last) {
    fail calls.invalid("Batch {last} has to be confirmed first.")
  }

  if waiting.is_empty() { fail calls.invalid("No entries are waiting.") }
  taken = waiting.filter(((_, entry)) => not access.is_own(db, user, entry.account()))
  if taken.is_empty() {
    fail calls.invalid(
      "The only entries waiting are on your own account, so another clerk has to do this."
    )
  }

  number = db.batches.size() + 1
  db.batch_files.insert(number, Private(access.file_owner, file_of(db, user, taken)))
  db.batches.insert(number, Batch { entry_count: taken.size, made: signed(db, user, now, zone) })
  for (entry_number, entry) in taken {
    db.entries.put(entry_number, Entry { ..entry, posting: :sent(number) })
  }

  number
}

// Billing has accepted each account in the batch that isn't listed.
export mutation confirm(
  user: User,
  edit db: State,
  now: Now,
  zone: ServerZone,
  number: Int,
  rejections: List<Rejection>,
) {
  access.permit(user, :billing)
  batch = db.batches.get(number) else fail calls.not_found()
  if batch.confirmed is some(first) {
    fail calls.invalid("{first.by} has already confirmed batch {number}, so nothing was changed.")
  }

  sent = db.entries.all_with_key(it => it.sent, number).to_list()
  for (_, entry) in sent { access.check_is_not_own(db, user, entry.account()) }
  reasons = reasons_by_account(rejections, sent)
  for (entry_number, entry) in sent {
    db.entries.put(entry_number, match reasons.get(entry.account()) {
      some(reason) => Entry { ..entry, posting: :waiting, rejection: reason }
      none => Entry { ..entry, posting: :posted(number) }
    })
  }

  db.batches.put(number, Batch { ..batch, confirmed: signed(db, user, now, zone), rejections })
}

fn reasons_by_account(rejections: [Rejection], sent: [(Int, Entry)]) -> Map<Text, Remark> {
  accounts = Set.of(sent.map(it => it.1.account()))
  var reasons = Map<Text, Remark>()
  for rejection in rejections {
    Rejection { account, reason } = rejection
    if not accounts.has(account) { fail calls.invalid("Account {account} isn't in this batch.") }
    if reasons.has(account) { fail calls.invalid("Account {account} is listed twice.") }
    reasons[account] = reason
  }

  reasons
}

fn signed(db: State, user: User, now: Now, zone: ServerZone) -> Signed {
  by = office.signature(db, user, now, zone)
  Signed { by: by.name, day: by.today }
}

export query file(user: User, db: State, number: Int) -> Text {
  access.batch_file(db, user, number)
}

// Billing reads these exact bytes, and csv's writer for people would quote and mark more cells.
fn file_of(db: State, user: User, entries: [(Int, Entry)]) -> Text {
  var sheet = csv.Writer.for_programs(',')
  sheet.write_row(["entry", "date", "account", "case", "name", "kind", "amount"])
  for (number, entry) in entries {
    line = access.line(db, user, entry)
    sheet.write_row([
      "{number}",
      "{line.day}",
      entry.account(),
      entry.case_id,
      without_formula(line.holder),
      line.kind.name,
      "{line.amount}",
    ])
  }

  sheet.take_text()
}

// A spreadsheet would run a cell that began with one of these.
fn without_formula(name: Str) -> Text {
  if name.bytes.first() is some('=' | '+' | '-' | '@') { "'{name}" } else { name }
}
