// The days on which an interpreter can neither work nor travel.
import time
import ./hearing { minutes_a_day }

// Both days are included.
pub data Period { first: time.Date, last: time.Date } where first <= last

// These count minutes as a hearing's start and end do.
pub fn Period.start(self) -> Int { @first.day_number() * minutes_a_day }

pub fn Period.end(self) -> Int { (@last.day_number() + 1) * minutes_a_day }

pub fn includes(away: [Period], date: time.Date) -> Bool {
  claim result == any period in away { period.first <= date <= period.last }

  away.any(period => period.first <= date <= period.last)
}

// This is for the claims, and goes by the day that the minute is in.
pub spec fn is_away_at(away: [Period], minute: Int) -> Bool {
  any period in away {
    period.first.day_number() <= minute.floor_div(24 * 60) <= period.last.day_number()
  }
}
