// A case together with all that goes with it. access.stet gives these out.
import calls { Seen }
import time { Date }
import ../share/days
import ../share/days { Span }
import ../share/figures { Reading }
import ./case { Case, Heading }
import ./doubts
import ./loan { days_needed, Loan }
import ./records { Account, Round }
import ./state { State }

// A case as someone saw it. `revision` counts the lines of its history, so any change that a
// decision could depend on moves it, even one that's then changed back. Readings have no lines
// there, so they're compared themselves.
pub data Stamp { id: Text, revision: Int, readings: List<Reading> }

pub data Folder { id: Text, revision: Int, case: Case, account: Account, round: Round, loan: Loan? }

pub fn Folder.stamp(self) -> Stamp {
  Stamp { id: @id, revision: @revision, readings: @case.readings }
}

pub spec fn Folder.is_from(self, db: State) -> Bool {
  db.case_at(@id) == @case
    and db.loans.row(@id) == @loan
    and db.rounds.row(@case.round) == @round
    and db.accounts.row(@case.account) == @account
}

pub table Status | label: Str {
  requested      | "Requested"
  booked         | "Booked"
  out            | "On loan"
  back           | "Returned"
  settled        | "Settled"
  dropped        | "Withdrawn"
}

pub fn Folder.status(self) -> Status {
  match (@case.stage, @loan?.progress) {
    (:settled(_), _) => :settled
    (:dropped(_), _) => :dropped
    (_, none) => :requested
    (_, some(:booked)) => :booked
    (_, some(:out(_))) => :out
    (_, some(:back(_))) => :back
  }
}

// This is false if an open case has a loan that has missed a reading, or is going to.
pub fn Folder.is_covered(self, today: Date) -> Bool {
  claim result
    == if @case.stage is :requested | :held(_) and @loan is some(loan) {
      loan.is_there_for(@period()) and not (loan.progress is :booked and @period().first < today)
    }

  loan = @loan else return true
  not @case.is_open() or (loan.covers(@period()) and not loan.is_undelivered(@period(), today))
}

// Whether it's a request that no meter could now be delivered in time for.
pub fn Folder.needs_later_readings(self, today: Date) -> Bool {
  claim result
    == (@case.stage is :requested and days.working_before(@period().first, since: today) < 2)

  if @case.stage is not :requested { return false }
  leaves = days_needed(@period()).first
  proof days.has_time_from(today, leaves, @period().first)
  leaves < today
}

// What the shop says later makes no difference to a closed case.
pub fn Folder.is_in_doubt(self, db: State) -> Bool {
  @case.is_open() and @loan is some(loan) and not doubts.about(db, loan).is_empty()
}

// The two official readings that the case is about. Once it's closed, they no longer move.
pub fn Folder.period(self) -> Span {
  claim match (@case.stage, @case.kept_period, @loan) {
    (:settled(found), _, _) =>
      result.first == found.opening.day and result.last == found.closing.day
    (_, some(kept), _) => result == kept
    (_, none, some(loan)) => @round.period(loan.period) == result
    (_, none, none) => @round.period(@case.request.period) == result
  }

  if @case.stage is :settled(settlement) {
    return Span { first: settlement.opening.day, last: settlement.closing.day }
  }

  if @case.kept_period is some(kept) { return kept }

  @round.period(@loan?.period else @case.request.period)
    else panic("a reading day is never removed")
}

// An open case follows its account, and a closed one doesn't.
pub fn Folder.heading(self) -> Heading {
  @case.kept_heading else Heading { holder: @account.holder, address: @account.address }
}

pub fn Folder.check_is_open(self) {
  if not @case.is_open() { fail calls.invalid("This case has been closed.") }
}

pub fn Folder.check_is_as(self, seen: Seen<Stamp>) {
  @check_is_open()
  seen.check_unchanged(
    @stamp(),
    "This case has changed since you saw it. Look it over, and try again.",
  )
}
