// Opening a case, correcting it and withdrawing it. A customer and a clerk can each do these.
import calls { Edit, Seen }
import time { Date }
import server/backend { Now, ServerZone, User }
import ../share/figures { dollars }
import ./access
import ./case { Case, Remark, Request }
import ./filing { enter, record, save }
import ./folder { Stamp }
import ./office
import ./records { Round, Signed }
import ./slots { slots_from }
import ./state { State }

export mutation open(
  user: User,
  edit db: State,
  now: Now,
  zone: ServerZone,
  number: Text,
  request: Request,
) -> Text {
  account = access.account(db, user, number)
  signed = office.sign(db, user, now, zone)
  if db.open_case(number) is some(id) {
    fail calls.invalid("Case {id} is already open on this account.")
  }

  check_slot(db.round_of(account), request.period, signed.day)
  check_allowance(db, user, number, signed.day)
  add_case(edit db, number, request, signed)
}

// Cases are numbered within their account, so an id says nothing about anyone else's.
pub fn add_case(edit db: State, number: Str, request: Request, signed: Signed) -> Text {
  id: Text = "{number}-{db.cases.count_by(it => it.account, number) + 1}"
  if db.cases.has(id) {
    panic("a case is never removed, so its number isn't used again")
  }

  round = db.accounts.get(number)?.round else panic("the account exists")
  save(edit db, id, Case { account: number, round, opened: signed.day, request })
  record(edit db, id, signed, "Asked for a check meter, disputing {dollars(request.amount)}.")
  id
}

export mutation correct(
  user: User,
  edit db: State,
  now: Now,
  zone: ServerZone,
  id: Text,
  change: Edit<Request>,
) -> Request {
  folder = access.folder(db, user, id)
  signed = office.sign(db, user, now, zone)
  folder.check_is_open()
  if folder.case.stage is :held(_) {
    fail calls.invalid(
      "A meter has been booked and the amount is on hold, so the request can't be changed."
    )
  }

  request = change.over(folder.case.request)
  if request == folder.case.request { return request }
  check_slot(folder.round, request.period, signed.day)
  check_allowance(db, user, folder.case.account, signed.day)
  save(edit db, id, Case { ..folder.case, request })
  record(edit db, id, signed, "Changed the request, disputing {dollars(request.amount)}.")
  request
}

// Withdraws a case, which closes it with no finding, frees its instrument and releases its hold.
// What the screens call "withdrawn" is `drop` in this route, and `dropped` in rows and replies.
export mutation drop(
  user: User,
  edit db: State,
  now: Now,
  zone: ServerZone,
  seen: Seen<Stamp>,
  reason: Remark,
) {
  // It keeps its booking's reading days, or else its request's.
  claim if succeeds and (old db).has_valid_cases() {
    (old db).case_at(seen.value.id) is some(was)
      and db.rounds.row(was.round) is some(round)
      and db.case_at(seen.value.id)?.kept_period
        == round.period((old db.loans).row(seen.value.id)?.period else was.request.period)
  }

  folder = access.folder(db, user, seen.value.id)
  folder.check_is_as(seen)
  match folder.loan?.progress {
    some(:out(_)) =>
      fail calls.invalid("The check meter is at the home. The case stays open until it's back.")
    some(:booked) => db.loans.remove(folder.id)
    some(:back(_)) | none => {}
  }

  (signed, held) = (office.sign(db, user, now, zone), folder.case.on_hold())
  release = if held > 0 { " Released the hold on {dollars(held)}." } else { "" }
  save(edit db, folder.id, Case {
    ..folder.case,
    stage: :dropped(reason),
    kept_period: folder.period(),
    kept_heading: folder.heading(),
  })

  if held > 0 { enter(edit db, folder, signed, :release, held) }
  record(edit db, folder.id, signed, "Withdrew the case.{release}")
}

fn check_slot(round: Round, period: Int, today: Date) {
  if not slots_from(round, today).any(slot => slot.period == period) {
    fail calls.invalid(
      "A meter can't be delivered for those dates. Choose other ones.",
      field: "period",
    )
  }
}

// A case and its history are kept for good, so without this one customer could fill the server.
const max_lines_a_day = 30

fn check_allowance(db: State, user: User, number: Str, today: Date) {
  if access.has_duty(user, :billing) { return }
  lines = access.folders_of(db, user, number).flat_map(it => access.history(db, user, it.id))
  if lines.count(line => line.day == today) >= max_lines_a_day {
    fail calls.invalid(
      "This account has had too many changes today. Try again tomorrow, or ask the billing office."
    )
  }
}
