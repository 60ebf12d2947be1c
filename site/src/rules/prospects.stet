// What it would do to book each person who isn't yet on a hearing's team. Each answer comes from
// trying the booking on a copy of the tour, so it can't differ from what then happens.
import ./coverage { Coverage }
import ./hearing { Hearing }
import ./interpreter { Interpreter }
import ./itinerary { Attendance }
import ./language { Language }
import ./link { link }
import ./routing { Routing }
import ./staffing
import ./tour { Tour }

pub data Prospect {
  person: Interpreter,
  attendance: Attendance,     // Whether they'd be counted here.
  would_miss: List<Hearing>,  // Those of their other hearings that they could no longer get to.
  gains: List<Language>,      // What could then be advertised.
  // What no longer could, having lost its interpreter to a more pressing need.
  displaces: List<Language>,
  more_paths: Int,
  fewer_long_relays: Int,
  relieves: List<Interpreter>,
}

pub fn Prospect.helps(self) -> Bool {
  not @gains.is_empty() or @more_paths > 0 or @fewer_long_relays > 0 or not @relieves.is_empty()
}

// What each green badge promises, given the hearing's coverage before and after.
spec fn Prospect.is_borne_out(self, now: Coverage, then: Coverage) -> Bool {
  (every language in @gains {
    now.withheld().has(language) and then.advertised().has(language)
  })
    and then.paths_carried() == now.paths_carried() + @more_paths
    and @fewer_long_relays == relays_shortened(now, then)
    and (every person in @relieves { now.team().has(person) })
    and every person in now.team() { @relieves.has(person) == is_relieved(person, now, then) }
}

// The long relays that would still be carried, by fewer interpreters.
spec fn relays_shortened(now: Coverage, then: Coverage) -> Int {
  now.routings().sum(before => shortened_from(before, then))
}

spec fn shortened_from(before: Routing, then: Coverage) -> Int {
  after = then.routing(before.floor) else return 0
  then.languages().count(to => {
    before.has_long_relay_to(to) and after.reaches(to) and not after.has_long_relay_to(to)
  })
}

// They work alone while some language has the floor, and would then have a partner while it does.
spec fn is_relieved(person: Interpreter, now: Coverage, then: Coverage) -> Bool {
  any before in now.routings() {
    (any post in before.posts {
      post.person.id == person.id and not before.has_relief_for(post)
    })
      and then.routing(before.floor) is some(after)
      and any post in after.posts { post.person.id == person.id and after.has_relief_for(post) }
  }
}

// The most useful come first, and those who'd be missed elsewhere come after those who wouldn't.
pub fn prospects(tour: Tour, hearing: Hearing) -> List<Prospect> {
  claim every it in result {
    it.is_borne_out(
      staffing.coverage_at(tour, hearing),
      coverage_in(with_booking(tour, hearing.id, it.person), hearing.id),
    )
  }

  now = staffing.coverage_at(tour, hearing)
  tour.interpreters
    .filter(person => not hearing.team.has(person.id))
    .map(person => try_booking(tour, hearing.id, person, now))
    .sorted_by(
      it => (
        not it.helps(),
        it.would_miss.size,
        [
          it.displaces.size - it.gains.size,
          -it.more_paths,
          -it.fewer_long_relays,
          -it.relieves.size,
        ],
      )
    )
}

fn with_booking(take tour: Tour, hearing_id: Int, person: Interpreter) -> Tour {
  tour.assign(person.id, hearing_id)
  tour
}

fn coverage_in(tour: Tour, hearing_id: Int) -> Coverage {
  staffing.coverage_at(tour, hearing_of(tour, hearing_id))
}

fn hearing_of(tour: Tour, id: Int) -> Hearing {
  tour.hearing(id) else panic("the hearing is on the tour")
}

fn try_booking(tour: Tour, hearing_id: Int, person: Interpreter, now: Coverage) -> Prospect {
  claim result.person == person
  claim result.is_borne_out(now, coverage_in(with_booking(tour, hearing_id, person), hearing_id))

  attends_now = staffing.itinerary_of(tour, person.id).attended
  booked = with_booking(copy tour, hearing_id, person)
  itinerary = staffing.itinerary_of(booked, person.id)
  then = coverage_in(booked, hearing_id)

  Prospect {
    person,
    attendance: itinerary.attendance(hearing_of(booked, hearing_id)),
    would_miss: attends_now.filter(other => not itinerary.attended.has(other)),
    gains: then.advertised().filter(language => now.withheld().has(language)),
    displaces: now.advertised().filter(language => then.withheld().has(language)),
    more_paths: then.paths_carried() - now.paths_carried(),
    fewer_long_relays: count_shortened(now, then),
    relieves: now.team().filter(it => gains_a_partner(it, now, then)),
  }
}

fn count_shortened(now: Coverage, then: Coverage) -> Int {
  claim result == relays_shortened(now, then)

  var shortened = 0
  routings = now.routings()
  for at, before in routings {
    invariant shortened == routings[..at].sum(done => shortened_from(done, then))

    after = then.routing(before.floor) else continue
    shortened += then.languages()
      .count(to => link(before, to) == :long_relay and link(after, to) is :direct | :relay)
  }

  shortened
}

fn gains_a_partner(person: Interpreter, now: Coverage, then: Coverage) -> Bool {
  claim result == is_relieved(person, now, then)

  now.routings().any(before => {
    has_partner(person, before) == false
      and then.routing(before.floor) is some(after)
      and has_partner(person, after) == true
  })
}

// It's none if they have no job, since losing the job isn't relief.
fn has_partner(person: Interpreter, routing: Routing) -> Bool? {
  routing.partner_of(try routing.post_of(person.id)) is not none
}
