// Which of the hearings that someone is booked for they can really be at.
import ./hearing { Hearing, in_order, is_in_order }
import ./travel { KnownTrip, can_go_on, journey }

// A booking that can't be kept, and the earlier hearing that's in its way.
pub data Missed { hearing: Hearing, held_by: Hearing }

pub data Itinerary { attended: List<Hearing> = [], missed: List<Missed> = [] }

// When two bookings clash, the earlier one is kept.
pub fn itinerary(bookings: [Hearing], known: [KnownTrip]) -> Itinerary {
  claim is_one_at_a_time(result.attended)
  claim every next in 1..result.attended.size {
    can_go_on(result.attended[next - 1], result.attended[next], known)
  }

  claim every hearing in result.attended { bookings.has(hearing) }

  // A booking is only given up for a reason.
  claim result.attended.size + result.missed.size == bookings.size
  claim every hearing in bookings {
    result.attended.has(hearing) or any missed in result.missed { missed.hearing == hearing }
  }

  claim every missed in result.missed {
    bookings.has(missed.hearing)
      and result.attended.has(missed.held_by)
      and not can_go_on(missed.held_by, missed.hearing, known)
  }

  // That reason is the last hearing that they attend before it, and never a later one.
  claim every missed in result.missed {
    not missed.hearing.comes_before(missed.held_by) and every kept in result.attended {
      not (missed.held_by.comes_before(kept) and kept.comes_before(missed.hearing))
    }
  }

  var attended = List<Hearing>(), missed = List<Missed>()
  ordered = in_order(bookings)
  for at, hearing in ordered {
    invariant every kept in attended {
      every next in at..ordered.size { not ordered[next].comes_before(kept) }
    }

    invariant every gone in missed {
      every next in at..ordered.size { not ordered[next].comes_before(gone.hearing) }
    }

    if attended.last() is some(held_by) and journey(held_by, hearing, known).is_ruled_out() {
      missed.push(Missed { hearing, held_by })
    } else {
      attended.push(hearing)
    }
  }

  Itinerary { attended, missed }
}

// Nobody loses a booking if they could get from each of their hearings to every later one.
pub proof fn no_booking_is_lost_needlessly(bookings: [Hearing], known: [KnownTrip]) {
  require bookings.all_distinct(hearing => hearing.id)
  require every a in bookings {
    every b in bookings {
      if a.comes_before(b) { can_go_on(a, b, known) }
    }
  }

  claim if itinerary(bookings, known) returns plan {
    every hearing in bookings { plan.attended.has(hearing) }
  }
}

pub spec fn is_one_at_a_time(hearings: [Hearing]) -> Bool {
  every later in 0..hearings.size {
    every earlier in 0..later { hearings[earlier].end() <= hearings[later].start() }
  }
}

// Where they are before this hearing, whether or not they get to it.
pub fn Itinerary.before(self, hearing: Hearing) -> Hearing? {
  claim (result is none) == every kept in @attended { not kept.comes_before(hearing) }
  claim if result is some(last) { @attended.has(last) and last.comes_before(hearing) }
  claim if result is some(last) and is_in_order(@attended) {
    every kept in @attended { not (last.comes_before(kept) and kept.comes_before(hearing)) }
  }

  @attended.last_where(it => (it.start(), it.id) < (hearing.start(), hearing.id))
}
