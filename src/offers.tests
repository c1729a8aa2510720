import ../share/days
import ../share/days { on, span }
import ./helpers { loan_of, meter }
import ./records { Account, Instrument }

// Two meters, and these loans of them, which are cases "0", "1" and so on.
fn stock_with(loans: [Loan]) -> State {
  var db = State {}
  for tag in ["CM-101", "CM-102"] { db.instruments.insert(tag, meter()) }
  db.accounts.insert("100001", Account {
    holder: "Bo",
    address: "2 High Street",
    email: none,
    round: 1,
    supply: :single_phase,
  })

  for i, loan in loans { db.loans.insert("{i}", loan) }
  db
}

fn judge(db: State, today: Str = "03-01", case_id: Str = "new") -> Verdict {
  need = Need { case_id, supply: :single_phase, span: span("04-06", "05-12") }
  Stock(db, on(today)).verdict("CM-101", need)
}

test "an instrument has to suit the home, work, and be calibrated to the day it's due back" {
  var db = stock_with([])
  db.instruments.put("CM-101", meter(due: "05-12"))
  expect judge(db) == :free
  db.instruments.put("CM-101", meter(due: "05-11"))
  expect judge(db) == :blocked(:calibration_ends(on("05-11")))
  db.instruments.put("CM-101", Instrument { ..meter(), supply: :three_phase })
  expect judge(db) == :blocked(:unsuited)
  db.instruments.put("CM-101", Instrument { ..meter(), fault: "Dropped" })
  expect judge(db) == :blocked(:out_of_service)
}

test "an instrument is free from the day after it's due back, unless it's late" {
  db = stock_with([loan_of("CM-101", "02-25", "04-05", :out(on("02-25")))])
  expect judge(db, today: "04-05") == :free
  expect judge(db, today: "04-06") == :blocked(:overdue)
}

test "a booking that's in the way can be swapped, until its meter is due to have left" {
  db = stock_with([loan_of("CM-101", "03-04", "04-06")])
  expect judge(db, today: "03-04") == :swap(Swap { case_id: "0", holder: "Bo", to: "CM-102" })
  expect judge(db, today: "03-05") == :blocked(:promised(span("03-04", "04-06")))
}

test "two homes can trade instruments" {
  db = stock_with([loan_of("CM-101", "03-20", "04-20"), loan_of("CM-102", "04-06", "05-10")])
  expect judge(db) is :blocked(_)
  expect judge(db, case_id: "1") == :swap(Swap { case_id: "0", holder: "Bo", to: "CM-102" })
}

test "a swapped home gets the first instrument that's spare or being given up" {
  (own, spare) = each(("CM-102", "CM-103"), ("CM-103", "CM-102"))
  var db = stock_with([loan_of("CM-101", "03-20", "04-20"), loan_of(own, "04-06", "05-10")])
  db.instruments.insert("CM-103", meter())
  expect judge(db, case_id: "1") == :swap(Swap { case_id: "0", holder: "Bo", to: "CM-102" })
  expect judge(db) == :swap(Swap { case_id: "0", holder: "Bo", to: spare })
}

type Offset = Int where 0 <= it < 30

test "taking whatever is offered never puts an instrument in two homes on one day" (
  wishes: List<(Offset, Offset, Offset, Bool)>,
) {
  var db = stock_with([])
  for (home, start, length, wants_first) in wishes {
    first = days.plus(on("08-01"), start)
    need = Need {
      case_id: "{home % 6}",
      supply: :single_phase,
      span: Span { first, last: days.plus(first, length / 3) },
    }

    tag = if wants_first { "CM-101" } else { "CM-102" }
    match Stock(db, on("03-01")).verdict(tag, need) {
      :blocked(_) => continue
      :swap(swap) => _ = db.loans.update(swap.case_id, loan => { loan.instrument = swap.to })
      :free => {}
    }

    db.loans.put("{home % 6}", Loan {
      account: "100001",
      instrument: tag,
      period: 0,
      span: need.span,
    })
  }

  for day in on("08-01").through(on("09-10")) {
    lent = db.loans.all().values().filter(loan => loan.span.has(day)).map(loan => loan.instrument)
    expect Set.of(lent).size == lent.size
    expect day <= on("09-01") or lent.is_empty()
  }
}
