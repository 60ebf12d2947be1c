// What it would do to book each person who isn't yet on a hearing's team. Each answer comes from
// trying the booking on a copy of the tour, so it can't differ from what then happens.
import ./coverage { Coverage }
import ./hearing { Hearing }
import ./interpreter { Interpreter }
import ./language { Language }
import ./staffing
import ./tour { Tour }

pub data Prospect {
  person: Interpreter,
  held_by: Hearing?,          // The hearing that would keep them from getting here.
  would_miss: List<Hearing>,  // Those of their other hearings that they could no longer get to.
  gains: List<Language>,      // What could then be advertised.
  // What no longer could, having lost its interpreter to a more pressing need.
  displaces: List<Language>,
  more_paths: Int,
  fewer_long_relays: Int,
  relieves: List<Interpreter>,
}

pub fn Prospect.helps(self) -> Bool {
  not @gains.is_empty() or @more_paths > 0 or @fewer_long_relays > 0 or not @relieves.is_empty()
}

// The most useful come first, and those who'd be missed elsewhere come after those who wouldn't.
pub fn prospects(tour: Tour, hearing: Hearing) -> List<Prospect> {
  now = staffing.coverage_at(tour, hearing)
  tour.interpreters
    .filter(person => not hearing.team.has(person.id))
    .map(person => try_booking(copy tour, hearing.id, person, now))
    .sorted_by(
      it => (
        not it.helps(),
        it.would_miss.size,
        [
          it.displaces.size - it.gains.size,
          -it.more_paths,
          -it.fewer_long_relays,
          -it.relieves.size,
        ],
      )
    )
}

fn try_booking(take tour: Tour, hearing_id: Int, person: Interpreter, now: Coverage) -> Prospect {
  attends_now = staffing.itinerary_of(tour, person.id).attended
  tour.assign(person.id, hearing_id)
  hearing = tour.hearing(hearing_id) else panic("the hearing is on the tour")
  plan = staffing.itinerary_of(tour, person.id)
  then = staffing.coverage_at(tour, hearing)

  Prospect {
    person,
    held_by: plan.missed.first_where(it => it.hearing.id == hearing_id)?.held_by,
    would_miss: attends_now.filter(other => not plan.attended.has(other)),
    gains: then.advertised().filter(language => now.withheld().has(language)),
    displaces: now.advertised().filter(language => then.withheld().has(language)),
    more_paths: then.paths_carried() - now.paths_carried(),
    fewer_long_relays: now.long_relays() - then.long_relays(),
    relieves: now.from_chair.team.filter(it => lone_jobs(then, it) < lone_jobs(now, it)),
  }
}

fn lone_jobs(coverage: Coverage, person: Interpreter) -> Int {
  coverage.routings().count(routing => {
    routing.post_of(person.id) is some(post) and routing.partner_of(post) is none
  })
}
