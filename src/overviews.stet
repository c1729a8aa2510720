// An account at a glance: its open case, its closed ones, and the slots that it could ask for.
import time { Date }
import server/backend { Now, ServerZone, User }
import ./access
import ./cases { CaseFile }
import ./households { Household }
import ./offers
import ./offers { Need }
import ./office
import ./records { Account }
import ./slots { Slot, slots_from }
import ./state { State }

// `has_meter` is all that a customer learns of other people's loans.
pub data Opening { slot: Slot, has_meter: Bool }

// `closed` has the newest first.
pub data Overview {
  household: Household,
  today: Date,
  openings: List<Opening>,
  open: CaseFile?,
  closed: List<CaseFile>,
}

export query one(user: User, db: State, now: Now, zone: ServerZone, number: Text) -> Overview {
  overview(db, user, number, office.today(now, zone))
}

export query mine(user: User, db: State, now: Now, zone: ServerZone) -> List<Overview> {
  access.own_accounts(db, user).map(number => overview(db, user, number, office.today(now, zone)))
}

fn overview(db: State, user: User, number: Str, today: Date) -> Overview {
  account = access.account(db, user, number)
  folders = access.folders_of(db, user, number).sorted_by(it => (it.id.size, it.id[..]))
  Overview {
    household: Household(db, number, account),
    today,
    openings: slots_from(db.round_of(account), today)
      .map(slot => Opening { slot, has_meter: has_meter(db, account, slot, today) }),
    open: folders.first_where(it => it.case.is_open()).map(it => CaseFile(db, it, today)),
    closed: folders
      .filter(it => not it.case.is_open())
      .reversed()
      .map(it => CaseFile(db, it, today)),
  }
}

fn has_meter(db: State, account: Account, slot: Slot, today: Date) -> Bool {
  need = Need { case_id: none, supply: account.supply, span: slot.needed }
  db.instruments.all().keys().any(tag => offers.obstacle(db, tag, need, today) is none)
}
