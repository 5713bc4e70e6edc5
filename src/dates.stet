// Today's date, and which dates an entry may have.
import calls
import time { Date }
import server/backend { ServerZone }
import ../share/calendar { max_years_back }

// Days and months begin by the office's clock, which the setting TZ chooses, so that an owner who
// is abroad sees the same figures as their manager.
pub fn today(zone: ServerZone, now: Moment) -> Date { zone.to_local(now).date }

pub fn check_entry_date(date: Date, current: Date) {
  if date > current {
    fail calls.invalid("That date hasn't come yet.", field: "date")
  }

  if date.year < current.year - max_years_back {
    fail calls.invalid("That's over {max_years_back} years ago. Check the year.", field: "date")
  }
}
