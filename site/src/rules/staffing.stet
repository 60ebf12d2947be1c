// Who can be counted on at each hearing of a tour, and what they cover there.
import ./coverage { Coverage, cover }
import ./hearing { Hearing, in_order }
import ./interpreter { Interpreter }
import ./itinerary {
  Itinerary, has_time_between_venues, hides_no_long_trip, is_one_at_a_time, is_timed_up_to,
}
import ./leave
import ./tour { Tour }
import ./travel { can_go_on }

pub fn itinerary_of(tour: Tour, person_id: Int) -> Itinerary {
  spec away = tour.days_away(person_id)
  claim every hearing in result.attended {
    tour.hearings.has(hearing) and is_due_at(tour, person_id, hearing)
  }

  // Each trip that they make can be made, by the times that were entered for this tour.
  claim is_one_at_a_time(result.attended) and hides_no_long_trip(result.attended, tour.times, away)
  claim has_time_between_venues(result.attended)
  claim every next in 1..result.attended.size {
    can_go_on(result.attended[next - 1], result.attended[next], tour.times, away)
  }

  // No booking is overlooked, or lost to anything but a day away or an earlier one that they keep.
  claim every hearing in tour.hearings {
    result.away_for.has(hearing)
      == (hearing.team.has(person_id) and leave.includes(away, hearing.date))
  }

  claim every hearing in tour.hearings {
    if is_due_at(tour, person_id, hearing) and not result.attended.has(hearing) {
      any missed in result.missed { missed.hearing == hearing }
    }
  }

  claim every hearing in tour.hearings {
    if is_due_at(tour, person_id, hearing) and not result.attended.has(hearing) {
      any kept in result.attended {
        kept.comes_before(hearing) and not can_go_on(kept, hearing, tour.times, away)
      }
    }
  }

  bookings = tour.hearings.filter(hearing => hearing.team.has(person_id))
  Itinerary(bookings, tour.times, away: tour.days_away(person_id))
}

spec fn is_due_at(tour: Tour, person_id: Int, hearing: Hearing) -> Bool {
  hearing.team.has(person_id) and not leave.includes(tour.days_away(person_id), hearing.date)
}

pub fn booked_for(tour: Tour, hearing: Hearing) -> List<Interpreter> {
  claim every person in tour.interpreters { result.has(person) == hearing.team.has(person.id) }

  tour.interpreters.filter(person => hearing.team.has(person.id))
}

// Someone who's booked for a hearing, with their whole tour.
pub data Traveller { person: Interpreter, itinerary: Itinerary }

pub fn travellers_to(tour: Tour, hearing: Hearing) -> List<Traveller> {
  claim every person in tour.interpreters {
    if hearing.team.has(person.id) {
      itinerary_of(tour, person.id) returns _ and any it in result {
        it.person == person and it.itinerary == itinerary_of(tour, person.id)
      }
    }
  }

  booked_for(tour, hearing)
    .map(person => Traveller { person, itinerary: itinerary_of(tour, person.id) })
}

// Those who are booked for a hearing and can get there. Nobody else is counted.
pub fn present_at(tour: Tour, hearing: Hearing) -> List<Interpreter> {
  claim every person in result {
    tour.interpreters.has(person) and hearing.team.has(person.id)
  }

  claim every person in result {
    itinerary_of(tour, person.id) returns _ and itinerary_of(tour, person.id).attended.has(hearing)
  }

  // Nobody who's booked and can get there is left out.
  claim every person in tour.interpreters {
    if hearing.team.has(person.id) {
      itinerary_of(tour, person.id) returns _
        and result.has(person) == itinerary_of(tour, person.id).attended.has(hearing)
    }
  }

  var present = List<Interpreter>()
  booked = booked_for(tour, hearing)
  for at, person in booked {
    invariant every done in booked[..at] {
      itinerary_of(tour, done.id) returns _
        and (present.has(done) or not itinerary_of(tour, done.id).attended.has(hearing))
    }

    if itinerary_of(tour, person.id).attended.has(hearing) { present.push(person) }
  }

  present
}

// The hearings whose trips to this one decide who's counted here.
pub fn origins_of(tour: Tour, hearing: Hearing) -> List<Hearing> {
  origins = travellers_to(tour, hearing).flat_map(it => it.itinerary.origins(hearing, tour.times))
  in_order(tour.hearings).filter(other => origins.has(other))
}

pub spec fn everyone_gets_to(tour: Tour, hearing: Hearing) -> Bool {
  every person in tour.interpreters {
    if hearing.team.has(person.id) and itinerary_of(tour, person.id) returns itinerary {
      itinerary.attended.has(hearing)
    }
  }
}

// If they attend this hearing, every trip that they've made so far has a known length.
pub spec fn comes_by_timed_trips(tour: Tour, person_id: Int, hearing: Hearing) -> Bool {
  if itinerary_of(tour, person_id) returns itinerary and itinerary.attended.has(hearing) {
    is_timed_up_to(itinerary.attended, hearing, tour.times)
  }
}

pub spec fn rests_on_timed_trips(tour: Tour, hearing: Hearing) -> Bool {
  every person in tour.interpreters {
    if hearing.team.has(person.id) { comes_by_timed_trips(tour, person.id, hearing) }
  }
}

pub fn coverage_at(tour: Tour, hearing: Hearing) -> Coverage {
  claim result.team() == present_at(tour, hearing)

  cover(present_at(tour, hearing), hearing.chair, hearing.needs, hearing.relays)
}

// Nobody is counted at two hearings that share a moment.
pub proof fn nobody_is_in_two_halls(tour: Tour, a: Hearing, b: Hearing) {
  claim if present_at(tour, a) returns at_a and present_at(tour, b) returns at_b {
    if a != b and a.overlaps(b) {
      every here in at_a {
        every there in at_b { here.id != there.id }
      }
    }
  }
}
