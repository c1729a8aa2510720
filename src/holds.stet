// The checks on holds and closed cases that each changed case and loan has to pass.
import ../share/figures { Money }
import ./case { Case }
import ./entry { Kind }
import ./loan { Loan }
import ./roles { Role }

// A case is on hold just while it's open and has a loan, and a closed one keeps no instrument.
pub fn hold_fits(case: Case?, loan: Loan?) -> Bool {
  claim result == is_held_just_for(case, loan)

  match case?.stage {
    none | some(:requested) => loan is none
    some(:held(_)) => loan is not none
    some(:settled(_)) => loan?.progress is some(:back(_))
    some(:dropped(_)) => loan?.progress is none | some(:back(_))
  }
}

pub fn may_change_case(role: Role, old_case: Case?, new_case: Case?) -> Bool {
  claim result == is_fair_change(role, old_case, new_case)

  next = new_case else return false

  // A withdrawn case has to keep its reading days, and an open one has to follow its round's.
  if (next.stage is :dropped(_)) != (next.kept_period is not none) { return false }
  if old_case is some(was) and (was.account != next.account or was.round != next.round) {
    return false
  }

  match (old_case?.stage, next.stage) {
    (some(:settled(_)) | some(:dropped(_)), _) => false
    (none | some(:requested), :requested | :dropped(_)) => true
    (some(:requested), :settled(_)) => false
    (none | some(:requested), _) => role.has(:billing)
    (some(:held(_)), _) if old_case?.request != next.request => false
    (some(:held(since)), :held(still_since)) => since == still_since
    (some(:held(_)), stage) => stage is :dropped(_) or role.has(:billing)
  }
}

// The amount of the entry of this kind that a change to a case calls for, or 0 if there's none. The
// sample books and settles a case in one change, which calls for all three.
pub fn amount_due(kind: Kind, old_case: Case?, new_case: Case?) -> Money {
  next = new_case else return 0
  match (kind, old_case?.stage, next.stage) {
    (:hold, none | some(:requested), :held(_) | :settled(_)) => next.request.amount
    (:release, some(:held(_)), :requested | :dropped(_)) => next.request.amount
    (:release, none | some(:requested | :held(_)), :settled(_)) => next.request.amount
    (:credit, none | some(:requested | :held(_)), :settled(settlement)) => settlement.credit
    else => 0
  }
}

// ## What those checks are proved to mean
// These say the rules of NOTES.md in their own terms, with none of the helpers that the code uses.

pub spec fn is_held_just_for(found: Case?, loan: Loan?) -> Bool {
  case = found else return loan is none
  is_closed = case.stage is :settled(_) | :dropped(_)
  (case.stage is :held(_)) == (loan is not none and not is_closed)
    and (if is_closed { loan?.progress is not some(:booked | :out(_)) })
    and (if case.stage is :settled(_) { loan is not none })
}

pub spec fn is_fair_change(role: Role, old_case: Case?, new_case: Case?) -> Bool {
  next = new_case else return false
  is_withdrawn = next.stage is :dropped(_)
  (if old_case is some(was) { keeps_its_terms(was, next) })
    and is_withdrawn == (next.kept_period is not none)
    and (role is :clerk | :admin or is_withdrawn or next.stage == (old_case?.stage else :requested))
}

spec fn keeps_its_terms(was: Case, next: Case) -> Bool {
  was.stage is :requested | :held(_)
    and next.account == was.account
    and next.round == was.round
    and if was.stage is :held(_) {
      next.request == was.request and (if next.stage is :held(_) { next.stage == was.stage })
    } else {
      next.stage is not :settled(_)
    }
}
