// One sitting in one town.
import time
import ./language { Language }
import ./routing { Relays }
import ./spelling { is_same_name }

pub const minutes_a_day = 24 * 60

// `needs` are the town's languages, the most pressing first. `team` has the ids of its
// interpreters.
pub data Hearing {
  key id: Int,
  town: Text,
  venue: Text = "",
  date: time.Date,
  starts: time.TimeOfDay,
  ends: time.TimeOfDay,
  chair: Language = :english,
  needs: List<Language> = [],
  relays: Relays = 1,
  team: List<Int> = [],
} where minute_of(starts) < minute_of(ends)

pub fn minute_of(time_of_day: time.TimeOfDay) -> Int { time_of_day.hour * 60 + time_of_day.minute }

// These count minutes from 1970. South Africa has one time zone, and never changes its clocks.
pub fn Hearing.start(self) -> Int {
  claim result == (@date.day_number() * 24 + @starts.hour) * 60 + @starts.minute

  @date.day_number() * minutes_a_day + minute_of(@starts)
}

pub fn Hearing.end(self) -> Int {
  claim result == (@date.day_number() * 24 + @ends.hour) * 60 + @ends.minute

  @date.day_number() * minutes_a_day + minute_of(@ends)
}

// A hearing's details are what its form has, which is neither the team nor the relays.
pub fn Hearing.with_details(self, details: Hearing) -> Hearing {
  Hearing { ..details, id: @id, team: @team, relays: @relays }
}

// A venue that's only spaces is blank, and could be any hall.
pub fn Hearing.has_venue(self) -> Bool { not is_same_name(@venue, "") }

// A venue that's only joiners, such as U+2060, isn't blank, but there's nothing of it to show.
pub fn Hearing.has_visible_venue(self) -> Bool { not @venue.is_blank() }

// The form never repeats a language, but a file that was edited by hand might.
pub fn Hearing.distinct_needs(self) -> List<Language> { Set.of(@needs).keys() }

// This is for the claims, and goes by the date and the clock so as to share nothing with the code.
pub spec fn Hearing.overlaps(self, other: Hearing) -> Bool {
  @date == other.date and is_earlier(@starts, other.ends) and is_earlier(other.starts, @ends)
}

spec fn is_earlier(a: time.TimeOfDay, b: time.TimeOfDay) -> Bool {
  a.hour < b.hour or (a.hour == b.hour and a.minute < b.minute)
}

// Of two hearings that start together, the one that was added first comes first.
pub spec fn Hearing.comes_before(self, other: Hearing) -> Bool {
  @start() < other.start() or (@start() == other.start() and @id < other.id)
}

pub spec fn is_in_order(hearings: [Hearing]) -> Bool {
  every later in 0..hearings.size {
    every earlier in 0..later { not hearings[later].comes_before(hearings[earlier]) }
  }
}

pub fn in_order(hearings: [Hearing]) -> List<Hearing> {
  claim is_in_order(result) and is_permutation(result, hearings)

  hearings.sorted_by(hearing => (hearing.start(), hearing.id))
}

pub fn on_the_hour(hour: time.Hour) -> time.TimeOfDay {
  time.TimeOfDay { hour, minute: 0, second: 0, ms: 0 }
}
