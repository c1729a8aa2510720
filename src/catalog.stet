// The instruments, as the clerks and the meter shop see them.
import server/backend { User }
import ./access
import ./records { Instrument }
import ./state { State }

pub data Listing { key tag: Text, instrument: Instrument }

export query list(user: User, db: State) -> List<Listing> {
  access.permit_catalog(user)
  db.instruments.all().map(row => Listing { tag: row.key(), instrument: row.value() })
}
