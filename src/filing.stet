// How a change is written down: in the case, in its history and in the entries for billing.
import server/private_rows { Private }
import ../share/figures { Money }
import ./case { Case, Event }
import ./entry { Entry, Kind, Line }
import ./folder { Folder }
import ./records { Signed }
import ./state { State }

pub fn save(edit db: State, id: Str, case: Case) {
  claim db.case_at(id) == case and db.cases.row(id)?.owner == case.account
  claim db.cases.differs_only_at(old db.cases, id)

  db.cases.put(id, Private(case.account, copy case))
  if case.kept_heading is some(heading) { db.closed_names.put(id, heading.holder) }
}

// Adds a line to the case's history, which stops any decision from a screen that's already open.
pub fn record(edit db: State, id: Str, signed: Signed, text: Str) {
  owner = db.cases.get(id)?.owner else panic("a case is never removed")
  event = Event { day: signed.day, author: signed.by, text }
  db.history.insert((id, db.history.count_under(id)), Private(owner, event))
}

// Makes the office's next entry for the billing system.
pub fn enter(edit db: State, folder: Folder, signed: Signed, kind: Kind, amount: Money) {
  spec number = (old db.entries).size() + 1
  claim db.entries.size() == number and db.entries.differs_only_at(old db.entries, number)
  claim (old db.entries).row(number) is none
  claim db.entries.row(number) is some(made)
    and made.case_id == folder.id
    and made.posting is :waiting
    and made.line.owner == folder.case.account
  claim db.line_at(number) == Line { day: signed.day, holder: folder.account.holder, kind, amount }

  line = Line { day: signed.day, holder: folder.account.holder, kind, amount }
  entry = Entry { case_id: folder.id, line: Private(folder.case.account, line) }
  db.entries.insert(db.entries.size() + 1, entry)
}
