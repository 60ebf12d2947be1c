// Whether there's time to get from one hearing to the next. The way between two hearings is a trip.
// Its `Timing` says whether it can be made, going by the map or by a `TravelTime` that was entered.
import ./hearing { Hearing, minutes_a_day }
import ./leave { Period, is_away_at }
import ./spelling { are_one_name, is_same_name, key_of }
import ./towns

// Nobody is asked to travel at night, and a team needs time in a new hall to set up.
pub const first_hour = 5
pub const last_hour = 21
pub const setup_minutes = 60
const daytime_minutes = (last_hour - first_hour) * 60

pub const longest_trip_hours = 100
const longest_trip_minutes = longest_trip_hours * 60

// An estimate takes the road to be this much longer than a straight line.
const winding = 1.25
const kilometres_an_hour = 80

// A time that the coordinator has entered, as for a flight or a road that she knows. It holds in
// both directions.
pub data TravelTime { from: Text, to: Text, minutes: TripMinutes }
pub type TripMinutes = Int where 1 <= it <= longest_trip_minutes

pub fn TravelTime.joins(self, a: Str, b: Str) -> Bool {
  claim result == @is_between(a, b)

  from = key_of(@from)
  (from == key_of(a) and is_same_name(@to, b)) or (from == key_of(b) and is_same_name(@to, a))
}

pub spec fn TravelTime.is_between(self, a: Str, b: Str) -> Bool {
  (are_one_name(@from, a) and are_one_name(@to, b))
    or (are_one_name(@from, b) and are_one_name(@to, a))
}

pub type Length = same_town | entered(minutes: Int) | estimated(minutes: Int) | unknown

pub fn Length.minutes(self) -> Int? {
  match self {
    :same_town => 0
    :entered(minutes) | :estimated(minutes) => minutes
    :unknown => none
  }
}

pub fn length_between(from: Str, to: Str, times: [TravelTime]) -> Length {
  claim (result == :same_town) == are_one_name(from, to)

  // A time that was entered is always used for its own towns, and never for others.
  claim if not are_one_name(from, to) {
    (result is :entered(_)) == any entered in times { entered.is_between(from, to) }
  }

  claim if result is :entered(minutes) {
    any entered in times { entered.is_between(from, to) and entered.minutes == minutes }
  }

  // A trip between towns that are on the map is never left unchecked, or taken to need no time.
  claim if result == :unknown { towns.named(from) is none or towns.named(to) is none }
  claim if result is :estimated(minutes) { minutes > 0 }

  if is_same_name(from, to) { return :same_town }
  if times.first_where(entered => entered.joins(from, to)) is some(entered) {
    return :entered(entered.minutes)
  }

  start = towns.named(from) else return :unknown
  end = towns.named(to) else return :unknown
  hours = towns.kilometres_between(start, end) * winding / F64(kilometres_an_hour)
  :estimated((hours * 4.0).ceil().to_int_clamped(1, longest_trip_minutes / 15) * 15)
}

// The minutes of daytime between the end of one hearing and setting up for the next, apart from
// those on days away.
pub fn minutes_available(earlier: Hearing, later: Hearing, away: [Period] = []) -> Int {
  claim result == time_to_travel(earlier, later, away)
  claim 0 <= result <= max(0, later.start() - setup_minutes - earlier.end())

  arrival = max(earlier.end(), later.start() - setup_minutes)
  var minutes = 0, counted_to = earlier.end()
  periods = away.sorted_by(it => it.start())
  for at, period in periods {
    invariant minutes == daytime_between(earlier.end(), counted_to, away)
    invariant counted_to == arrival or every done in periods[..at] { done.end() <= counted_to }

    leaves = period.start().clamp(counted_to, arrival)
    is_back = period.end().clamp(leaves, arrival)
    proof daytime_adds_up(earlier.end(), counted_to, leaves, away)
    proof days_away_add_nothing(earlier.end(), leaves, is_back, away, period)
    minutes += daytime_until(leaves) - daytime_until(counted_to)
    counted_to = is_back
  }

  proof daytime_adds_up(earlier.end(), counted_to, arrival, away)
  minutes + daytime_until(arrival) - daytime_until(counted_to)
}

fn daytime_until(minute: Int) -> Int {
  today = (minute.floor_mod(minutes_a_day) - first_hour * 60).clamp(0, daytime_minutes)
  minute.floor_div(minutes_a_day) * daytime_minutes + today
}

// The rule for travel, counted a minute at a time. It has the README's figures and not the
// constants above, so that a slip in one of those is caught.
pub spec fn time_to_travel(earlier: Hearing, later: Hearing, away: [Period]) -> Int {
  daytime_between(earlier.end(), later.start() - 60, away)
}

spec fn daytime_between(from: Int, to: Int, away: [Period]) -> Int {
  decreases max(0, to - from)
  claim 0 <= result <= max(0, to - from)

  if to <= from { return 0 }
  is_daytime = 5 * 60 <= (to - 1).floor_mod(24 * 60) < 21 * 60
  daytime_between(from, to - 1, away)
    + if is_daytime and not is_away_at(away, to - 1) { 1 } else { 0 }
}

proof fn daytime_adds_up(start: Int, from: Int, to: Int, away: [Period]) {
  require start <= from <= to
  require from == to or every period in away { period.end() <= from or to <= period.start() }
  decreases to - from
  claim daytime_between(start, to, away)
    == daytime_between(start, from, away) + daytime_until(to) - daytime_until(from)

  if from < to { daytime_adds_up(start, from, to - 1, away) }
}

proof fn days_away_add_nothing(start: Int, from: Int, to: Int, away: [Period], period: Period) {
  require start <= from <= to and away.has(period)
  require from == to or (period.start() <= from and to <= period.end())
  decreases to - from
  claim daytime_between(start, to, away) == daytime_between(start, from, away)

  if from < to { days_away_add_nothing(start, from, to - 1, away, period) }
}

fn changes_venue(earlier: Hearing, later: Hearing) -> Bool {
  claim result == name_different_venues(earlier, later)

  not is_same_name(earlier.venue, later.venue) and earlier.has_venue() and later.has_venue()
}

pub spec fn name_different_venues(a: Hearing, b: Hearing) -> Bool {
  not (are_one_name(a.venue, "") or are_one_name(b.venue, "") or are_one_name(a.venue, b.venue))
}

// Whether the later hearing is at another venue in the same town, within an hour of the earlier.
pub spec fn is_too_soon(earlier: Hearing, later: Hearing) -> Bool {
  opaque

  are_one_name(earlier.town, later.town)
    and name_different_venues(earlier, later)
    and earlier.end() <= later.start() < earlier.end() + 60
}

// Whether the trip's length is known, from the map or from a time that was entered.
pub spec fn is_timed(earlier: Hearing, later: Hearing, times: [TravelTime]) -> Bool {
  opaque

  are_one_name(earlier.town, later.town)
    or (any entered in times { entered.is_between(earlier.town, later.town) })
    or (towns.named(earlier.town) is not none and towns.named(later.town) is not none)
}

// Whether someone who's at one hearing, and has these days away, could be at a later one. A trip of
// unknown length is given the benefit of the doubt, if there's any time for it at all.
pub spec fn can_go_on(
  earlier: Hearing,
  later: Hearing,
  times: [TravelTime],
  away: [Period],
) -> Bool {
  opaque

  claim if result { earlier.end() <= later.start() }

  earlier.end() <= later.start() and match length_between(earlier.town, later.town, times) {
    :same_town => not name_different_venues(earlier, later) or earlier.end() + 60 <= later.start()
    :entered(minutes) | :estimated(minutes) => minutes <= time_to_travel(earlier, later, away)
    :unknown => time_to_travel(earlier, later, away) > 0
  }
}

// A trip between towns has its own hour for setting up, so another venue gets one either way.
pub proof fn venues_get_an_hour(
  earlier: Hearing,
  later: Hearing,
  times: [TravelTime],
  away: [Period],
) {
  require name_different_venues(earlier, later)
  claim if earlier.end() <= later.start() < earlier.end() + 60 {
    not can_go_on(earlier, later, times, away)
      and is_too_soon(earlier, later) == are_one_name(earlier.town, later.town)
  }
}

pub type Verdict =
  | in_time
  | unchecked  // Nobody has said how long the trip takes, and it can't be estimated.
  | too_far
  | too_soon  // It's in the same town, but there's no time to set up in another venue.
  | overlapping

// How long a trip takes, how long there is for it, and what comes of that.
// `changeover` is all the minutes between two hearings, if they're at different venues in one town.
// `days_away` are those that were left out of the minutes available.
pub data Timing {
  length: Length,
  available: Int,
  days_away: Int,
  changeover: Int?,
  verdict: Verdict,
}

pub fn Timing.is_ruled_out(self) -> Bool { @verdict is :too_far | :too_soon | :overlapping }

pub fn timing_of(
  earlier: Hearing,
  later: Hearing,
  times: [TravelTime],
  away: [Period] = [],
) -> Timing {
  claim (result.verdict == :overlapping) == (later.start() < earlier.end())
  claim (result.verdict == :too_soon) == is_too_soon(earlier, later)
  claim result.is_ruled_out() == not can_go_on(earlier, later, times, away)

  // A trip is only left unchecked if its length is unknown, and then it's never called in time.
  claim (result.verdict == :unchecked)
    == (result.length == :unknown and can_go_on(earlier, later, times, away))
  claim (result.verdict == :in_time)
    == (result.length != :unknown and can_go_on(earlier, later, times, away))

  // The figures that are shown are the ones that decided it.
  claim result.length == length_between(earlier.town, later.town, times)
  claim result.available == time_to_travel(earlier, later, away)
  claim (result.length != :unknown) == is_timed(earlier, later, times)
  claim if result.changeover is some(minutes) { earlier.end() + minutes == later.start() }

  // Nobody who's said to be in time would have to leave early, or arrive too late to set up.
  claim if result.verdict == :in_time and result.length != :same_town {
    result.length.minutes() is some(minutes)
      and earlier.end() + minutes + setup_minutes <= later.start()
  }

  length = length_between(earlier.town, later.town, times)
  available = minutes_available(earlier, later, away)
  days_away = (minutes_available(earlier, later) - available).ceil_div(daytime_minutes)
  gap = later.start() - earlier.end()
  changeover: Int? = if length == :same_town and changes_venue(earlier, later) { gap } else { none }

  verdict: Verdict = match length.minutes() {
    _ if gap < 0 => :overlapping
    _ if changeover is not none and gap < setup_minutes => :too_soon
    some(minutes) => if minutes <= available { :in_time } else { :too_far }
    none => if available > 0 { :unchecked } else { :too_far }
  }

  Timing { length, available, days_away, changeover, verdict }
}
