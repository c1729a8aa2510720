// The office's calendar. The setting TZ says where its days begin and end.
import time { Date }
import server/backend { Now, ServerZone, User }
import ./account
import ./records { Signed }
import ./state { State }

pub fn today(now: Now, zone: ServerZone) -> Date { zone.to_local(now).date }

pub fn sign(db: State, user: User, now: Now, zone: ServerZone) -> Signed {
  Signed { by: account.name_of(db, user.id), day: today(now, zone) }
}
