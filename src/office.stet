// The office's calendar. The setting TZ says where its days begin and end.
import time { Date }
import server/backend { Now, ServerZone, User }
import ./account
import ./filing { Signature }
import ./state { State }

pub fn today(now: Now, zone: ServerZone) -> Date { zone.to_local(now).date }

pub fn signature(db: State, user: User, now: Now, zone: ServerZone) -> Signature {
  Signature { name: account.name_of(db, user.id), today: today(now, zone) }
}
