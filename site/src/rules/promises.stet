// What the page promises of every tour. These are about `review_all`, which the screens draw from,
// so they hold however the code on the way there is put together.
import ./hearing { Hearing }
import ./interpreter { Interpreter, can_carry }
import ./itinerary { hides_no_long_trip, is_one_at_a_time }
import ./language { Language }
import ./review { Review, review_all }
import ./staffing
import ./tour { Tour }
import ./travel { KnownTrip, can_go_on, is_timed }

spec fn is_drawn(tour: Tour, shown: Review) -> Bool {
  review_all(tour) returns _ and review_all(tour).has(shown)
}

spec fn counts(shown: Review, person_id: Int) -> Bool {
  any person in shown.team() { person.id == person_id }
}

// Whoever comes because their language was advertised can follow the chair, and be followed.
pub proof fn what_is_advertised_is_carried(tour: Tour, shown: Review, language: Language) {
  require is_drawn(tour, shown)

  spec chair = shown.hearing.chair
  spec steps = shown.hearing.relays + 1
  claim if shown.coverage.advertised() returns languages and languages.has(language) {
    can_carry(shown.team(), chair, language, steps)
      and can_carry(shown.team(), language, chair, steps)
  }
}

// The page advertises only what the town asked for, and says which of those it can't.
pub proof fn each_need_is_offered_or_withheld(tour: Tour, shown: Review, language: Language) {
  require is_drawn(tour, shown) and language != shown.hearing.chair
  claim if shown.coverage.advertised() returns offered
      and shown.coverage.withheld() returns withheld {
    if shown.hearing.needs.has(language) {
      offered.has(language) != withheld.has(language)
    } else {
      not offered.has(language)
    }
  }
}

pub proof fn only_the_booked_are_counted(tour: Tour, shown: Review) {
  require is_drawn(tour, shown)
  claim every person in shown.team() {
    tour.interpreters.has(person) and shown.hearing.team.has(person.id)
  }
}

pub proof fn nobody_is_counted_twice_at_once(tour: Tour, a: Review, b: Review, person_id: Int) {
  require is_drawn(tour, a) and is_drawn(tour, b)
  require a.hearing != b.hearing and a.hearing.overlaps(b.hearing)
  claim not (counts(a, person_id) and counts(b, person_id))

  staffing.nobody_is_in_two_halls(tour, a.hearing, b.hearing)
}

// Whoever is counted at two hearings, and at none between them, can make that trip.
pub proof fn nobody_is_counted_out_of_reach(tour: Tour, a: Review, b: Review, person_id: Int) {
  require is_drawn(tour, a) and is_drawn(tour, b) and a.hearing.comes_before(b.hearing)
  require counts(a, person_id) and counts(b, person_id)
  claim can_go_on(a.hearing, b.hearing, tour.trips) or any between in review_all(tour) {
    counts(between, person_id)
      and a.hearing.comes_before(between.hearing)
      and between.hearing.comes_before(b.hearing)
  }

  person = a.team().first_where(it => it.id == person_id) else never
  stops = staffing.itinerary_of(tour, person_id).attended
  counted_where_attending(tour, review_all(tour), person)
  stops_are_linked(stops, tour.trips, a.hearing, b.hearing)
}

// Stops on the way only excuse a trip that's too long if the rest of it is timed from one of them.
pub proof fn no_untimed_stop_hides_a_long_trip(tour: Tour, a: Review, b: Review, person_id: Int) {
  require is_drawn(tour, a) and is_drawn(tour, b) and a.hearing.comes_before(b.hearing)
  require counts(a, person_id) and counts(b, person_id)
  require is_timed(a.hearing, b.hearing, tour.trips)
  claim can_go_on(a.hearing, b.hearing, tour.trips) or any between in review_all(tour) {
    counts(between, person_id)
      and a.hearing.comes_before(between.hearing)
      and between.hearing.comes_before(b.hearing)
      and is_timed(between.hearing, b.hearing, tour.trips)
  }

  person = a.team().first_where(it => it.id == person_id) else never
  stops = staffing.itinerary_of(tour, person_id).attended
  counted_where_attending(tour, review_all(tour), person)
  timed_stops_are_linked(stops, tour.trips, a.hearing, b.hearing)
}

// Whoever is booked for a hearing is counted, unless they can't get there from an earlier one.
pub proof fn nobody_is_left_out_needlessly(tour: Tour, shown: Review, person: Interpreter) {
  require is_drawn(tour, shown)
  require tour.interpreters.has(person) and shown.hearing.team.has(person.id)
  claim counts(shown, person.id) or any earlier in review_all(tour) {
    counts(earlier, person.id)
      and earlier.hearing.comes_before(shown.hearing)
      and not can_go_on(earlier.hearing, shown.hearing, tour.trips)
  }

  counted_where_attending(tour, review_all(tour), person)
  prove tour.hearings.has(shown.hearing)
}

// A hearing isn't let off with a warning while a path is broken or someone can't get there, and
// isn't called ready while it has a long relay or anyone works alone.
pub proof fn trouble_is_flagged(tour: Tour, shown: Review) {
  require is_drawn(tour, shown)
  claim if shown.status() != :has_problems {
    shown.coverage.carries_every_path() and every person in tour.interpreters {
      if shown.hearing.team.has(person.id) { counts(shown, person.id) }
    }
  }

  claim if shown.status() == :ready { shown.coverage.is_comfortable() }
}

proof fn counted_where_attending(tour: Tour, reviews: [Review], person: Interpreter) {
  require is_permutation(reviews.map(it => it.hearing), tour.hearings)
  require every shown in reviews { shown.is_of(tour) }
  require tour.interpreters.has(person) and staffing.itinerary_of(tour, person.id) returns _

  spec attended = staffing.itinerary_of(tour, person.id).attended
  claim every shown in reviews { tour.hearings.has(shown.hearing) }
  claim every shown in reviews { counts(shown, person.id) == attended.has(shown.hearing) }
  claim every hearing in attended {
    any shown in reviews { shown.hearing == hearing }
  }
}

proof fn stops_are_linked(stops: [Hearing], known: [KnownTrip], a: Hearing, b: Hearing) {
  require is_one_at_a_time(stops)
  require every next in 1..stops.size { can_go_on(stops[next - 1], stops[next], known) }
  claim if stops.has(a) and stops.has(b) and a.comes_before(b) {
    can_go_on(a, b, known)
      or any between in stops { a.comes_before(between) and between.comes_before(b) }
  }

  if stops.find(a) is some(from) and stops.find(b) is some(to) and from + 1 < to {
    prove a.comes_before(stops[from + 1]) and stops[from + 1].comes_before(b)
  }
}

proof fn timed_stops_are_linked(stops: [Hearing], known: [KnownTrip], a: Hearing, b: Hearing) {
  require is_one_at_a_time(stops) and hides_no_long_trip(stops, known)
  claim if stops.has(a) and stops.has(b) and a.comes_before(b) and is_timed(a, b, known) {
    can_go_on(a, b, known) or any between in stops {
      a.comes_before(between) and between.comes_before(b) and is_timed(between, b, known)
    }
  }
}
