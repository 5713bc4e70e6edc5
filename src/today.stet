import time { Date }
import server/backend { ServerZone }

// Days and months begin by the office's clock, which the setting TZ chooses, so that an owner who
// is abroad sees the same figures as their manager.
pub fn today(zone: ServerZone, now: Moment) -> Date { zone.to_local(now).date }
