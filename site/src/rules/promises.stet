// What the page promises of every tour. These are about `review_all`, which the screens draw from,
// so they hold however the code on the way there is put together.
import ./hearing { Hearing }
import ./interpreter { Interpreter, can_carry }
import ./itinerary { has_time_between_venues, hides_no_long_trip, is_one_at_a_time, is_timed_up_to }
import ./language { Language }
import ./leave { Period }
import ./notice { Entry, Offer }
import ./review { Review, review_all }
import ./spelling { are_one_name }
import ./staffing
import ./tour { Tour }
import ./travel { TravelTime, can_go_on, is_timed, is_too_soon, name_different_venues }

spec fn is_drawn(tour: Tour, shown: Review) -> Bool {
  review_all(tour) returns _ and review_all(tour).has(shown)
}

spec fn counts(shown: Review, person_id: Int) -> Bool {
  any person in shown.team() { person.id == person_id }
}

// That person isn't counted at any hearing between these two.
spec fn are_in_a_row(tour: Tour, a: Review, b: Review, person_id: Int) -> Bool {
  review_all(tour) returns _ and every between in review_all(tour) {
    if a.hearing.comes_before(between.hearing) and between.hearing.comes_before(b.hearing) {
      not counts(between, person_id)
    }
  }
}

// Whoever comes because their language was advertised can follow the chair, and be followed.
pub proof fn what_is_advertised_is_carried(tour: Tour, shown: Review, language: Language) {
  require is_drawn(tour, shown)

  spec chair = shown.hearing.chair
  spec steps = shown.hearing.relays + 1
  claim if shown.coverage.advertised() returns languages and languages.has(language) {
    can_carry(shown.team(), chair, language, steps)
      and can_carry(shown.team(), language, chair, steps)
  }
}

// Whoever picks any date above a sentence on the notice can take part there in any of its
// languages.
pub proof fn any_date_on_the_notice_will_do(
  tour: Tour,
  entry: Entry,
  offer: Offer,
  hearing: Hearing,
  language: Language,
) {
  require review_all(tour) returns _ and notice.entries(review_all(tour)) returns _
  require notice.entries(review_all(tour)).has(entry) and entry.offers.has(offer)
  require offer.hearings.has(hearing) and offer.languages.has(language)
  claim any shown in review_all(tour) {
    shown.hearing == hearing
      and can_carry(shown.team(), hearing.chair, language, hearing.relays + 1)
      and can_carry(shown.team(), language, hearing.chair, hearing.relays + 1)
  }

  prove offer.is_true_to(review_all(tour))
}

// The page advertises only what the town asked for, and says which of those it can't.
pub proof fn each_need_is_offered_or_withheld(tour: Tour, shown: Review, language: Language) {
  require is_drawn(tour, shown) and language != shown.hearing.chair
  claim if shown.coverage.advertised() returns offered
      and shown.coverage.withheld() returns withheld {
    if shown.hearing.needs.has(language) {
      offered.has(language) != withheld.has(language)
    } else {
      not offered.has(language)
    }
  }
}

pub proof fn only_the_booked_are_counted(tour: Tour, shown: Review) {
  require is_drawn(tour, shown)
  claim every person in shown.team() {
    tour.interpreters.has(person) and shown.hearing.team.has(person.id)
  }
}

pub proof fn nobody_is_counted_while_away(tour: Tour, shown: Review) {
  require is_drawn(tour, shown)
  claim every person in shown.team() {
    every period in person.away {
      shown.hearing.date < period.first or period.last < shown.hearing.date
    }
  }
}

pub proof fn nobody_is_counted_twice_at_once(tour: Tour, a: Review, b: Review, person_id: Int) {
  require is_drawn(tour, a) and is_drawn(tour, b)
  require a.hearing != b.hearing and a.hearing.overlaps(b.hearing)
  claim not (counts(a, person_id) and counts(b, person_id))

  staffing.nobody_is_in_two_halls(tour, a.hearing, b.hearing)
}

// Whoever is counted at two hearings, and at none between them, can make that trip on days when
// they aren't away.
pub proof fn nobody_is_counted_out_of_reach(tour: Tour, a: Review, b: Review, person_id: Int) {
  require is_drawn(tour, a) and is_drawn(tour, b) and a.hearing.comes_before(b.hearing)
  require counts(a, person_id) and counts(b, person_id)
  claim can_go_on(a.hearing, b.hearing, tour.times, tour.days_away(person_id))
    or any between in review_all(tour) {
      counts(between, person_id)
        and a.hearing.comes_before(between.hearing)
        and between.hearing.comes_before(b.hearing)
    }

  person = a.team().first_where(it => it.id == person_id) else never
  stops = staffing.itinerary_of(tour, person_id).attended
  counted_where_attending(tour, review_all(tour), person)
  stops_are_linked(stops, tour.times, tour.days_away(person_id), a.hearing, b.hearing)
}

// Stops on the way only excuse a trip that's too long if the rest of it is timed from one of them.
pub proof fn no_untimed_stop_hides_a_long_trip(tour: Tour, a: Review, b: Review, person_id: Int) {
  require is_drawn(tour, a) and is_drawn(tour, b) and a.hearing.comes_before(b.hearing)
  require counts(a, person_id) and counts(b, person_id)
  require is_timed(a.hearing, b.hearing, tour.times)
  claim can_go_on(a.hearing, b.hearing, tour.times, tour.days_away(person_id))
    or any between in review_all(tour) {
      counts(between, person_id)
        and a.hearing.comes_before(between.hearing)
        and between.hearing.comes_before(b.hearing)
        and is_timed(between.hearing, b.hearing, tour.times)
    }

  person = a.team().first_where(it => it.id == person_id) else never
  stops = staffing.itinerary_of(tour, person_id).attended
  counted_where_attending(tour, review_all(tour), person)
  timed_stops_are_linked(stops, tour.times, tour.days_away(person_id), a.hearing, b.hearing)
}

// Whoever is counted at two different named venues has an hour between them, if the hearings are in
// a row or in one town.
pub proof fn another_venue_gets_an_hour(tour: Tour, a: Review, b: Review, person_id: Int) {
  require is_drawn(tour, a) and is_drawn(tour, b) and a.hearing.comes_before(b.hearing)
  require counts(a, person_id) and counts(b, person_id)
  require name_different_venues(a.hearing, b.hearing)
  require are_in_a_row(tour, a, b, person_id) or are_one_name(a.hearing.town, b.hearing.town)
  claim a.hearing.end() + 60 <= b.hearing.start()

  person = a.team().first_where(it => it.id == person_id) else never
  stops = staffing.itinerary_of(tour, person_id).attended
  counted_where_attending(tour, review_all(tour), person)
  if are_in_a_row(tour, a, b, person_id) { in_a_row_are_next(tour, a, b, person) }
  venues_are_an_hour_apart(stops, tour.times, tour.days_away(person_id), a.hearing, b.hearing)
}

// Whoever is booked for a hearing is counted, unless they're away that day, or can't get there from
// an earlier one.
pub proof fn nobody_is_left_out_needlessly(tour: Tour, shown: Review, person: Interpreter) {
  require is_drawn(tour, shown)
  require tour.interpreters.has(person) and shown.hearing.team.has(person.id)
  claim counts(shown, person.id)
    or person.is_away_on(shown.hearing.date)
    or any earlier in review_all(tour) {
      counts(earlier, person.id)
        and earlier.hearing.comes_before(shown.hearing)
        and not can_go_on(earlier.hearing, shown.hearing, tour.times, person.away)
    }

  counted_where_attending(tour, review_all(tour), person)
  prove tour.hearings.has(shown.hearing)
}

// A hearing isn't let off with a warning while a path is broken or someone can't get there, and
// isn't called ready while it has a long relay or anyone works alone.
pub proof fn trouble_is_flagged(tour: Tour, shown: Review) {
  require is_drawn(tour, shown)
  claim if shown.status() != :has_problems {
    shown.coverage.carries_every_path() and every person in tour.interpreters {
      if shown.hearing.team.has(person.id) { counts(shown, person.id) }
    }
  }

  claim if shown.status() == :ready { shown.coverage.is_comfortable() }
}

// Nobody who's counted at a hearing that's called ready has made a trip of unknown length, to it or
// earlier on the tour.
pub proof fn nothing_is_ready_on_an_untimed_trip(
  tour: Tour,
  shown: Review,
  a: Review,
  b: Review,
  person_id: Int,
) {
  require is_drawn(tour, shown) and shown.status() == :ready and counts(shown, person_id)
  require is_drawn(tour, a) and is_drawn(tour, b) and a.hearing.comes_before(b.hearing)
  require counts(a, person_id) and counts(b, person_id) and are_in_a_row(tour, a, b, person_id)
  require not shown.hearing.comes_before(b.hearing)
  claim is_timed(a.hearing, b.hearing, tour.times)

  person = shown.team().first_where(it => it.id == person_id) else never
  prove staffing.rests_on_timed_trips(tour, shown.hearing)
  in_a_row_are_next(tour, a, b, person)
}

spec fn is_next(stops: [Hearing], a: Hearing, b: Hearing) -> Bool {
  any next in 1..stops.size { stops[next - 1] == a and stops[next] == b }
}

proof fn in_a_row_are_next(tour: Tour, a: Review, b: Review, person: Interpreter) {
  require is_drawn(tour, a) and is_drawn(tour, b) and a.hearing.comes_before(b.hearing)
  require tour.interpreters.has(person) and staffing.itinerary_of(tour, person.id) returns _
  require counts(a, person.id) and counts(b, person.id) and are_in_a_row(tour, a, b, person.id)
  claim is_next(staffing.itinerary_of(tour, person.id).attended, a.hearing, b.hearing)

  stops = staffing.itinerary_of(tour, person.id).attended
  counted_where_attending(tour, review_all(tour), person)
  prove every stop in stops {
    not (a.hearing.comes_before(stop) and stop.comes_before(b.hearing))
  }

  next_if_none_between(stops, a.hearing, b.hearing)
}

proof fn next_if_none_between(stops: [Hearing], a: Hearing, b: Hearing) {
  require is_one_at_a_time(stops) and stops.has(a) and stops.has(b) and a.comes_before(b)
  require every stop in stops { not (a.comes_before(stop) and stop.comes_before(b)) }
  claim is_next(stops, a, b)
}

proof fn counted_where_attending(tour: Tour, reviews: [Review], person: Interpreter) {
  require is_permutation(reviews.map(it => it.hearing), tour.hearings)
  require every shown in reviews { shown.is_of(tour) }
  require tour.interpreters.has(person) and staffing.itinerary_of(tour, person.id) returns _

  spec attended = staffing.itinerary_of(tour, person.id).attended
  claim every shown in reviews { tour.hearings.has(shown.hearing) }
  claim every shown in reviews { counts(shown, person.id) == attended.has(shown.hearing) }
  claim every hearing in attended {
    any shown in reviews { shown.hearing == hearing }
  }
}

proof fn stops_are_linked(
  stops: [Hearing],
  times: [TravelTime],
  away: [Period],
  a: Hearing,
  b: Hearing,
) {
  require is_one_at_a_time(stops)
  require every next in 1..stops.size { can_go_on(stops[next - 1], stops[next], times, away) }
  claim if stops.has(a) and stops.has(b) and a.comes_before(b) {
    can_go_on(a, b, times, away)
      or any between in stops { a.comes_before(between) and between.comes_before(b) }
  }

  // If b isn't the next stop after a, that one is between them.
  if stops.find(a) is some(from) and stops.find(b) is some(to) and from + 1 < to {
    prove a.comes_before(stops[from + 1]) and stops[from + 1].comes_before(b)
  }
}

proof fn timed_stops_are_linked(
  stops: [Hearing],
  times: [TravelTime],
  away: [Period],
  a: Hearing,
  b: Hearing,
) {
  require is_one_at_a_time(stops) and hides_no_long_trip(stops, times, away)
  claim if stops.has(a) and stops.has(b) and a.comes_before(b) and is_timed(a, b, times) {
    can_go_on(a, b, times, away) or any between in stops {
      a.comes_before(between) and between.comes_before(b) and is_timed(between, b, times)
    }
  }
}

proof fn venues_are_an_hour_apart(
  stops: [Hearing],
  times: [TravelTime],
  away: [Period],
  a: Hearing,
  b: Hearing,
) {
  require is_one_at_a_time(stops) and has_time_between_venues(stops)
  require every next in 1..stops.size { can_go_on(stops[next - 1], stops[next], times, away) }
  require stops.has(a) and stops.has(b) and a.comes_before(b) and name_different_venues(a, b)
  require is_next(stops, a, b) or are_one_name(a.town, b.town)
  claim a.end() + 60 <= b.start()

  // With less than an hour, they couldn't have gone on, whether or not it's the same town.
  travel.venues_get_an_hour(a, b, times, away)
}
