// Which of the hearings that someone is booked for they can really be at.
import ./hearing { Hearing, in_order }
import ./travel { KnownTrip, journey }

// A booking that can't be kept, and the earlier hearing that's in its way.
pub data Missed { hearing: Hearing, held_by: Hearing }

pub data Itinerary { attended: List<Hearing> = [], missed: List<Missed> = [] }

// When two bookings clash, the earlier one is kept.
pub fn itinerary(bookings: [Hearing], known: [KnownTrip]) -> Itinerary {
  claim is_one_at_a_time(result.attended)
  claim every next in 1..result.attended.size {
    not journey(result.attended[next - 1], result.attended[next], known).is_ruled_out()
  }

  claim every hearing in result.attended { bookings.has(hearing) }

  // A booking is only given up for a reason.
  claim result.attended.size + result.missed.size == bookings.size
  claim every missed in result.missed {
    result.attended.has(missed.held_by)
      and journey(missed.held_by, missed.hearing, known).is_ruled_out()
  }

  var attended = List<Hearing>(), missed = List<Missed>()
  for hearing in in_order(bookings) {
    if attended.last() is some(held_by) and journey(held_by, hearing, known).is_ruled_out() {
      missed.push(Missed { hearing, held_by })
    } else {
      attended.push(hearing)
    }
  }

  Itinerary { attended, missed }
}

pub spec fn is_one_at_a_time(hearings: [Hearing]) -> Bool {
  every later in 0..hearings.size {
    every earlier in 0..later { hearings[earlier].end() <= hearings[later].start() }
  }
}

// Where they are before this hearing, whether or not they get to it.
pub fn Itinerary.before(self, hearing: Hearing) -> Hearing? {
  @attended.last_where(it => (it.start(), it.id) < (hearing.start(), hearing.id))
}
