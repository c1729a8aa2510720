// The office's calendar. The setting TZ says where its days begin and end.
import time { Date }
import server/backend { Now, ServerZone }

pub fn today(now: Now, zone: ServerZone) -> Date { zone.to_local(now).date }
