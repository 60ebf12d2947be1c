// Bookings that are put to the coordinator together. Whatever chose them, only those that cost
// nothing can be made into a proposal.
import ./coverage { cover }
import ./hearing { Hearing }
import ./interpreter { Interpreter }
import ./language { Language }
import ./review { Review, review_all }
import ./staffing { coverage_at, present_at }
import ./tour { Booking, Tour }

// The tour that it was worked out from, and the one that booking it would make.
pub type Proposal { pub readonly before: Tour, pub readonly after: Tour }
  claim @after.only_adds_to(@before)
  claim every at, was in @before.hearings {
    costs_nothing(@before, was, @after, @after.hearings[at])
  }

// Every old booking is counted or not as before, every new one is counted, and every language that
// was advertised still is.
pub spec fn costs_nothing(before: Tour, was: Hearing, after: Tour, now: Hearing) -> Bool {
  counts_as_promised(before, was, after, now) and keeps_its_languages(before, was, after, now)
}

spec fn counts_as_promised(before: Tour, was: Hearing, after: Tour, now: Hearing) -> Bool {
  present_at(before, was) returns _
    and present_at(after, now) returns _
    and every person in before.interpreters {
      present_at(after, now).has(person)
        == if was.team.has(person.id) {
          present_at(before, was).has(person)
        } else {
          now.team.has(person.id)
        }
    }
}

spec fn keeps_its_languages(before: Tour, was: Hearing, after: Tour, now: Hearing) -> Bool {
  advertised_at(before, was) returns _
    and advertised_at(after, now) returns _
    and every language in advertised_at(before, was) { advertised_at(after, now).has(language) }
}

fn advertised_at(tour: Tour, hearing: Hearing) -> List<Language> {
  coverage_at(tour, hearing).advertised()
}

// Returns none if these bookings would cost something.
pub fn Proposal.checked(before: Tour, bookings: [Booking]) -> Proposal? {
  claim if result is some(proposal) { proposal.before == before }

  after = before.with_bookings(bookings)
  for at, was in before.hearings {
    if not is_free_of_cost(before, was, after, after.hearings[at]) { return none }
  }

  Proposal { before, after }
}

fn is_free_of_cost(before: Tour, was: Hearing, after: Tour, now: Hearing) -> Bool {
  claim result == costs_nothing(before, was, after, now)

  (counted_then, counted_now) = (present_at(before, was), present_at(after, now))
  (offered_then, offered_now) = (advertised_at(before, was), advertised_at(after, now))
  offered_then.all(language => offered_now.has(language)) and before.interpreters.all(person => {
    is_new = now.team.has(person.id) and not was.team.has(person.id)
    counted_now.has(person) == (is_new or counted_then.has(person))
  })
}

// Makes the bookings, unless the tour has changed since they were proposed.
pub fn Proposal.book(self, edit tour: Tour) -> Bool {
  claim result == (old tour == @before)
  claim if result { tour == @after } else { identical(tour, old tour) }

  if tour != @before { return false }
  tour = copy @after
  true
}

// What a proposal would do for one hearing.
pub data Outcome { review: Review, added: List<Interpreter>, gained: List<Language> }

pub fn Proposal.outcomes(self) -> List<Outcome> {
  // It shows each hearing as the page will once it's booked, with just the people who'd be new.
  claim result.map(it => it.review) == review_all(@after)
  claim every shown in result {
    every was in @before.hearings {
      was.id != shown.review.hearing.id or every person in @before.interpreters {
        shown.added.has(person)
          == (shown.review.hearing.team.has(person.id) and not was.team.has(person.id))
      }
    }
  }

  review_all(@after).map(review => {
    was = @before.hearing(review.hearing.id) else panic("a proposal adds no hearing")
    offered = advertised_at(@before, was)
    Outcome {
      added: staffing.booked_for(@after, review.hearing).filter(it => not was.team.has(it.id)),
      gained: review.coverage.advertised().filter(language => not offered.has(language)),
      review,
    }
  })
}

// Whether the whole roster could advertise a language, if it were this hearing's only need.
pub fn roster_can_carry(tour: Tour, hearing: Hearing, language: Language) -> Bool {
  cover(tour.interpreters, hearing.chair, [language], hearing.relays).advertised().has(language)
}
