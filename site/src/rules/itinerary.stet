// Which of the hearings that someone is booked for they're counted at, and why not at the others.
import ./hearing { Hearing, in_order, is_in_order }
import ./leave { Period }
import ./travel { Timing, TravelTime, can_go_on, is_timed, is_too_soon, setup_minutes, timing_of }

// A booking that can't be kept, and the earlier hearing that's in its way.
pub data Missed { hearing: Hearing, held_by: Hearing }

// The way from one hearing that someone attends to their next.
pub data Trip { from: Hearing, to: Hearing }

// Each booking is in one of these lists. `away_for` has those that are on their days away.
pub data Itinerary {
  attended: List<Hearing> = [],
  missed: List<Missed> = [],
  away_for: List<Hearing> = [],
}

// Whether someone is counted at a hearing, or why not.
pub type Attendance = counted | away | held_up(by: Hearing) | not_booked

// When two bookings clash, the earlier one is kept. There's no work or travel on the days `away`,
// so a booking on one stands in the way of no other.
pub fn Itinerary.new(bookings: [Hearing], times: [TravelTime], away: [Period] = []) -> Itinerary {
  claim is_one_at_a_time(result.attended)
  claim every next in 1..result.attended.size {
    can_go_on(result.attended[next - 1], result.attended[next], times, away)
  }

  claim hides_no_long_trip(result.attended, times, away)
  claim has_time_between_venues(result.attended)
  claim every hearing in result.attended {
    bookings.has(hearing) and not leave.includes(away, hearing.date)
  }

  // A booking is only given up for a reason.
  claim result.attended.size + result.missed.size + result.away_for.size == bookings.size
  claim every hearing in bookings {
    if leave.includes(away, hearing.date) {
      result.away_for.has(hearing)
    } else {
      result.attended.has(hearing) or any missed in result.missed { missed.hearing == hearing }
    }
  }

  claim every hearing in result.away_for {
    bookings.has(hearing) and leave.includes(away, hearing.date)
  }

  claim every missed in result.missed {
    bookings.has(missed.hearing)
      and result.attended.has(missed.held_by)
      and not can_go_on(missed.held_by, missed.hearing, times, away)
  }

  // That reason is an earlier hearing. Unless it's another venue within the hour, they attend none
  // since from which the trip is timed.
  claim every missed in result.missed {
    not missed.hearing.comes_before(missed.held_by) and every kept in result.attended {
      if missed.held_by.comes_before(kept) and kept.comes_before(missed.hearing) {
        not is_timed(kept, missed.hearing, times) or is_too_soon(missed.held_by, missed.hearing)
      }
    }
  }

  var attended = List<Hearing>(), missed = List<Missed>(), away_for = List<Hearing>()
  ordered = in_order(bookings)
  for at, hearing in ordered {
    invariant hides_no_long_trip(attended, times, away)
    invariant every kept in attended {
      every next in at..ordered.size { not ordered[next].comes_before(kept) }
    }

    invariant every gone in missed {
      every next in at..ordered.size { not ordered[next].comes_before(gone.hearing) }
    }

    invariant every done in ordered[..at] {
      if leave.includes(away, done.date) {
        away_for.has(done)
      } else {
        attended.has(done) or any gone in missed { gone.hearing == done }
      }
    }

    if leave.includes(away, hearing.date) {
      away_for.push(hearing)
    } else if obstacle(attended, hearing, times, away) is some(held_by) {
      missed.push(Missed { hearing, held_by })
    } else {
      attended.push(hearing)
    }
  }

  Itinerary { attended, missed, away_for }
}

pub fn Itinerary.attendance(self, hearing: Hearing) -> Attendance {
  claim (result == :counted) == @attended.has(hearing)

  if @attended.has(hearing) { return :counted }
  if @away_for.has(hearing) { return :away }
  missed = @missed.first_where(it => it.hearing == hearing) else return :not_booked
  :held_up(missed.held_by)
}

// The stop that would keep someone from going on to this hearing.
fn obstacle(stops: [Hearing], hearing: Hearing, times: [TravelTime], away: [Period]) -> Hearing? {
  claim if result is some(held_by) {
    not can_go_on(held_by, hearing, times, away) and any at in 0..stops.size {
      stops[at] == held_by
        and (is_too_soon(held_by, hearing)
          or every later in at + 1..stops.size { not is_timed(stops[later], hearing, times) })
    }
  }

  claim if result is none and stops.last() is some(last) { can_go_on(last, hearing, times, away) }
  claim if result is none and is_one_at_a_time(stops) {
    every stop in stops { not is_too_soon(stop, hearing) }
  }

  claim every at, stop in stops {
    if result is none
        and is_timed(stop, hearing, times)
        and not can_go_on(stop, hearing, times, away) {
      any later in at + 1..stops.size { is_timed(stops[later], hearing, times) }
    }
  }

  for approach in approaches(stops, hearing, times, away) {
    if approach.timing.is_ruled_out() { return stops[approach.from] }
  }

  none
}

// A trip that a booking is checked by. `from` is a position among the stops before it.
data Approach { from: Int, timing: Timing }

// A booking is checked from the last stop, and then from any earlier one that this could be hiding.
// That's another venue within the hour, or after an untimed trip, the last stop that is timed.
fn approaches(
  stops: [Hearing],
  hearing: Hearing,
  times: [TravelTime],
  away: [Period],
) -> List<Approach> {
  if stops.is_empty() { return [] }
  last = stops.size - 1
  from_last = Approach { from: last, timing: timing_of(stops[last], hearing, times, away: away) }

  var hidden = other_venue(stops, hearing, times)
  if hidden is none and from_last.timing.length == :unknown {
    hidden = last_timed(stops[..last], hearing, times)
  }

  if hidden is some(from) and from != last {
    return [
      from_last,
      Approach { from, timing: timing_of(stops[from], hearing, times, away: away) },
    ]
  }

  [from_last]
}

// The position of the last stop that's at another venue, and ends too late for this hearing.
fn other_venue(stops: [Hearing], hearing: Hearing, times: [TravelTime]) -> Int? {
  claim if result is some(at) { 0 <= at < stops.size and is_too_soon(stops[at], hearing) }
  claim if result is none and is_one_at_a_time(stops) {
    every stop in stops { not is_too_soon(stop, hearing) }
  }

  last = try stops.last()
  if last.end() + setup_minutes <= hearing.start() { return none }
  stops.find_last_where(stop => {
    stop.end() <= hearing.start() < stop.end() + setup_minutes
      and timing_of(stop, hearing, times).verdict == :too_soon
  })
}

// The position of the last stop from which the trip to this hearing is timed.
fn last_timed(stops: [Hearing], hearing: Hearing, times: [TravelTime]) -> Int? {
  claim if result is some(at) { 0 <= at < stops.size and is_timed(stops[at], hearing, times) }
  claim every at, stop in stops { not is_timed(stop, hearing, times) or at <= (result else -1) }

  stops.find_last_where(stop => timing_of(stop, hearing, times).length != :unknown)
}

// Apart from those on days away, nobody loses a booking if they could get from each of their
// hearings to every later one.
pub proof fn no_booking_is_lost_needlessly(
  bookings: [Hearing],
  times: [TravelTime],
  away: [Period],
) {
  require bookings.all_distinct(hearing => hearing.id)
  require every a in bookings {
    every b in bookings {
      if a.comes_before(b)
          and not leave.includes(away, a.date)
          and not leave.includes(away, b.date) {
        can_go_on(a, b, times, away)
      }
    }
  }

  claim if Itinerary(bookings, times, away: away) returns itinerary {
    every hearing in bookings {
      itinerary.attended.has(hearing) or leave.includes(away, hearing.date)
    }
  }
}

pub spec fn is_one_at_a_time(hearings: [Hearing]) -> Bool {
  every later in 0..hearings.size {
    every earlier in 0..later { hearings[earlier].end() <= hearings[later].start() }
  }
}

pub spec fn has_time_between_venues(stops: [Hearing]) -> Bool {
  every later in 0..stops.size {
    every earlier in 0..later { not is_too_soon(stops[earlier], stops[later]) }
  }
}

// Each stop can be reached from the last one before it from which the trip is timed.
pub spec fn hides_no_long_trip(stops: [Hearing], times: [TravelTime], away: [Period]) -> Bool {
  every to in 0..stops.size {
    every from in 0..to {
      if is_timed(stops[from], stops[to], times)
          and not can_go_on(stops[from], stops[to], times, away) {
        any between in from + 1..to { is_timed(stops[between], stops[to], times) }
      }
    }
  }
}

// Where they are before this hearing, whether or not they get to it.
fn Itinerary.before(self, hearing: Hearing) -> Hearing? {
  claim (result is none) == every kept in @attended { not kept.comes_before(hearing) }
  claim if result is some(last) { @attended.has(last) and last.comes_before(hearing) }
  claim if result is some(last) and is_in_order(@attended) {
    every kept in @attended { not (last.comes_before(kept) and kept.comes_before(hearing)) }
  }

  @attended.last_where(it => (it.start(), it.id) < (hearing.start(), hearing.id))
}

// Where their trip to this hearing starts. Someone who's away that day makes none.
pub fn Itinerary.sets_out_from(self, hearing: Hearing) -> Hearing? {
  if @away_for.has(hearing) { none } else { @before(hearing) }
}

// The hearings that a booking for this one is checked against, the earliest first.
pub fn Itinerary.origins(self, hearing: Hearing, times: [TravelTime]) -> List<Hearing> {
  last = @sets_out_from(hearing) else return []
  stops = @attended.filter(stop => stop.start() <= last.start())
  approaches(stops, hearing, times, []).reversed().map(it => stops[it.from])
}

// The trips of unknown length that they make to this hearing, or earlier on the tour.
pub fn Itinerary.untimed_trips(self, up_to: Hearing, times: [TravelTime]) -> List<Trip> {
  claim result.is_empty() == is_timed_up_to(@attended, up_to, times)

  var trips = List<Trip>()
  for next in 1..@attended.size {
    (from, to) = (@attended[next - 1], @attended[next])
    if to.start() <= up_to.start() and timing_of(from, to, times).length == :unknown {
      trips.push(Trip { from, to })
    }
  }

  trips
}

pub spec fn is_timed_up_to(stops: [Hearing], hearing: Hearing, times: [TravelTime]) -> Bool {
  every next in 1..stops.size {
    if stops[next].start() <= hearing.start() { is_timed(stops[next - 1], stops[next], times) }
  }
}
