// The instruments, as the clerks and the meter shop see them.
import server/backend { User }
import ./access
import ./records { Calibration, Instrument, Supply }
import ./state { State }

pub data Listing {
  key tag: Text,
  model: Text,
  supply: Supply,
  calibration: Calibration,
  fault: Text?,
}

pub fn Listing.new(tag: Str, instrument: Instrument) -> Listing {
  Instrument { model, supply, calibration, fault } = instrument
  Listing { tag, model, supply, calibration, fault }
}

export query list(user: User, db: State) -> List<Listing> {
  access.permit_catalog(user)
  db.instruments.all().map(row => Listing(row.key(), row.value()))
}
