// Proves that a stranger who names a case or an account gets one fixed refusal, whatever is in it
// and whether or not it exists. A customer is a stranger to the cases of their account's earlier
// customers. Nothing calls this code.
import calls { Edit, Seen }
import server/backend { Now, ServerZone, User }
import ../share/figures { Reading }
import ./case { Remark, Request }
import ./cases
import ./folder { Stamp }
import ./overviews
import ./readings
import ./requests
import ./roles { Role }
import ./state { State }

// Every export that a customer may call with a case or an account. Add each new one.
pub type Call =
  | overview(number: Text)
  | open(number: Text, request: Request)
  | file(id: Text)
  | history(id: Text)
  | entries(id: Text)
  | correct(id: Text, change: Edit<Request>)
  | drop(seen: Seen<Stamp>, reason: Remark)
  | add_reading(id: Text, reading: Reading)
  | remove_reading(id: Text, seen: Seen<Reading>)

pub fn a_stranger_is_told_nothing(
  user: User,
  edit db: State,
  now: Now,
  zone: ServerZone,
  call: Call,
) -> ProofOnly<Bool> fails nothing {
  claim result

  // This doesn't ask access.stet, or a mistake there would change the rule along with the code.
  is_customer = account_named(db, call) is some(number)
    and db.accounts.get(number)?.email is some(on_file)
    and db.emails.get(user.id) is some(signed_in_as)
    and signed_in_as.lower_ascii() == on_file
    and not (case_named(call) is some(id) and db.earlier_cases.has(id))
  if is_customer or user.role >= Role.clerk.rank() { return proof_only(true) }

  make(user, edit db, now, zone, call) catch refusal {
    return proof_only(refusal is calls.CallError(told) and identical(told, calls.not_found()))
  }

  proof_only(false)
}

fn account_named(db: State, call: Call) -> Text? {
  match call {
    :overview(number) | :open(number, _) => number
    else => db.cases.get(try case_named(call))?.owner
  }
}

fn case_named(call: Call) -> Text? {
  match call {
    :overview(_) | :open(_, _) => none
    :file(id) | :history(id) | :entries(id) | :correct(id, _) => id
    :add_reading(id, _) | :remove_reading(id, _) => id
    :drop(seen, _) => seen.value.id
  }
}

fn make(user: User, edit db: State, now: Now, zone: ServerZone, call: Call) {
  match call {
    :overview(number) => _ = overviews.one(user, db, now, zone, number)
    :open(number, request) => _ = requests.open(user, edit db, now, zone, number, request)
    :file(id) => _ = cases.one(user, db, now, zone, id)
    :history(id) => _ = cases.history(user, db, id)
    :entries(id) => _ = cases.entries(user, db, id)
    :correct(id, change) => _ = requests.correct(user, edit db, now, zone, id, change)
    :drop(seen, reason) => requests.drop(user, edit db, now, zone, seen, reason)
    :add_reading(id, reading) => readings.add(user, edit db, now, zone, id, reading)
    :remove_reading(id, seen) => readings.remove(user, edit db, id, seen)
  }
}
