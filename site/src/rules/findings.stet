// What the coordinator should know about a hearing's staffing.
import ./coverage { Coverage }
import ./hearing { Hearing }
import ./interpreter { Direction, Interpreter }
import ./itinerary { Trip, is_timed_up_to }
import ./language { Language }
import ./link { chain_to, link }
import ./routing { Routing }
import ./spelling { is_same_name }
import ./staffing { Traveller }
import ./tour { Tour }
import ./travel { Timing, TravelTime, timing_of }

pub type Finding =
  | absent(person: Interpreter, held_by: Hearing, timing: Timing)
  | away(Interpreter)
  | nobody_into(Language)
  | nobody_from(Language)
  | missing(speaker: Language, listeners: List<Language>)
  | busy(speaker: Language, listeners: List<Language>)
  | too_long(chain: List<Language>)
  | long_relay(chain: List<Language>)
  | no_relief(person: Interpreter, alone_in: List<Direction>)
  | unchecked_trip(from: Text)
  | unchecked_earlier_trip(from: Text, to: Text)
  | no_needs  // It more likely means that they were forgotten than that there are none.
  | idle(Interpreter)

pub type Severity = problem | warning | note

pub fn Finding.severity(self) -> Severity {
  match self {
    :long_relay(_) | :no_relief(_, _) | :no_needs => :warning
    :unchecked_trip(_) | :unchecked_earlier_trip(_, _) => :warning
    :idle(_) => :note
    else => :problem
  }
}

// The two towns of a trip, if entering its time might mend this at a hearing in `town`.
pub fn Finding.trip_to_time(self, town: Text) -> (Text, Text)? {
  match self {
    :absent(_, held_by, timing) if timing.verdict == :too_far => (held_by.town, town)
    :unchecked_trip(from) => (from, town)
    :unchecked_earlier_trip(from, to) => (from, to)
    else => none
  }
}

pub spec fn has_problem(found: [Finding]) -> Bool {
  any finding in found { finding.severity() == :problem }
}

pub spec fn has_flag(found: [Finding]) -> Bool {
  any finding in found { finding.severity() != :note }
}

// The most serious come first.
pub fn findings(tour: Tour, hearing: Hearing, coverage: Coverage) -> List<Finding> {
  claim has_problem(result) or coverage.carries_every_path()
  claim has_flag(result) or coverage.is_comfortable()
  claim has_flag(result) or staffing.rests_on_timed_trips(tour, hearing)
  claim if tour.hearings.has(hearing) {
    has_problem(result) or staffing.everyone_gets_to(tour, hearing)
  }

  routings = coverage.routings()
  languages = coverage.languages()
  dead_ends = about_dead_ends(coverage)
  paths = routings.flat_map(routing => about_paths(routing, languages))
  people = about_people(coverage)

  // A path that about_paths passes over begins or ends at a dead end, which has its own flag.
  prove routings == [coverage.from_chair] + coverage.from_public
  prove every routing in routings {
    routing.team == coverage.team() and languages.has(routing.floor)
  }

  prove every routing in routings {
    every finding in about_paths(routing, languages) { paths.has(finding) }
  }

  prove has_problem(dead_ends) or has_problem(paths) or coverage.carries_every_path()
  prove has_flag(dead_ends) or has_flag(paths) or has_flag(people) or coverage.is_comfortable()

  all = about_travel(tour, hearing) + dead_ends + paths + people
  prove has_problem(all) or coverage.carries_every_path()
  prove has_flag(all) or coverage.is_comfortable()
  prove has_flag(all) or staffing.rests_on_timed_trips(tour, hearing)
  all.sorted_by(finding => Int(finding.severity()))
}

fn about_travel(tour: Tour, hearing: Hearing) -> List<Finding> {
  claim has_flag(result) or staffing.rests_on_timed_trips(tour, hearing)
  claim if tour.hearings.has(hearing) {
    has_problem(result) or staffing.everyone_gets_to(tour, hearing)
  }

  travellers = staffing.travellers_to(tour, hearing)
  absent = absences(travellers, hearing, tour.times)
  unchecked = unchecked_trips(travellers, hearing, tour.times)
  if not unchecked.is_empty() { return absent + unchecked }

  earlier = first_untimed_trip(travellers, hearing, tour.times) else return absent
  absent + [:unchecked_earlier_trip(earlier.from.town, earlier.to.town)]
}

fn absences(travellers: [Traveller], hearing: Hearing, times: [TravelTime]) -> List<Finding> {
  claim has_problem(result)
    or every it in travellers { it.itinerary.attendance(hearing) is :counted | :not_booked }

  var found = List<Finding>()
  for it in travellers {
    match it.itinerary.attendance(hearing) {
      :away => found.push(:away(it.person))
      :held_up(by) =>
        found.push(:absent(it.person, by, blamed_timing(it.person, by, hearing, times)))
      :counted | :not_booked => {}
    }
  }

  found
}

// Days away are only blamed for a trip that could be made without them.
fn blamed_timing(person: Interpreter, from: Hearing, to: Hearing, times: [TravelTime]) -> Timing {
  usual = timing_of(from, to, times)
  if usual.is_ruled_out() { usual } else { timing_of(from, to, times, away: person.away) }
}

// One for each town that someone comes from by an unchecked trip. They may be left out for want of
// that trip's time, so it's asked for whether or not they're counted.
fn unchecked_trips(
  travellers: [Traveller],
  hearing: Hearing,
  times: [TravelTime],
) -> List<Finding> {
  claim result.is_empty() or has_flag(result)

  var towns = List<Text>()
  for it in travellers {
    from = it.itinerary.sets_out_from(hearing) else continue
    if timing_of(from, hearing, times, away: it.person.away).verdict != :unchecked { continue }
    if not towns.any(town => is_same_name(town, from.town)) { towns.push(from.town) }
  }

  towns.map(town => Finding.unchecked_trip(town))
}

// Of the untimed trips that those who are counted here have made, the one to warn of.
fn first_untimed_trip(travellers: [Traveller], hearing: Hearing, times: [TravelTime]) -> Trip? {
  claim if result is none {
    every it in travellers {
      if it.itinerary.attended.has(hearing) {
        is_timed_up_to(it.itinerary.attended, hearing, times)
      }
    }
  }

  var untimed = List<Trip>()
  for at, it in travellers {
    invariant not untimed.is_empty() or every done in travellers[..at] {
      if done.itinerary.attended.has(hearing) {
        is_timed_up_to(done.itinerary.attended, hearing, times)
      }
    }

    if it.itinerary.attendance(hearing) == :counted {
      untimed += it.itinerary.untimed_trips(hearing, times)
    }
  }

  untimed.min_by(naming_order)
}

// The trip that's named is the first to arrive, and of those the first to leave.
fn naming_order(trip: Trip) -> [Int; 5] {
  [trip.to.start(), trip.to.id, trip.from.end(), trip.from.start(), trip.from.id]
}

// A language that nobody works into, or from, breaks a whole set of paths, but is one thing to
// mend.
fn about_dead_ends(coverage: Coverage) -> List<Finding> {
  claim has_problem(result)
    or coverage.from_public.is_empty()
    or every language in coverage.languages() {
      works_into(coverage.team(), language) and works_from(coverage.team(), language)
    }

  if coverage.paths_needed() == 0 { return [:no_needs] }

  var found = List<Finding>()
  for language in coverage.languages() {
    if not works_into(coverage.team(), language) { found.push(:nobody_into(language)) }
    if not works_from(coverage.team(), language) { found.push(:nobody_from(language)) }
  }

  found
}

fn works_into(team: [Interpreter], language: Language) -> Bool {
  team.any(person => person.directions.any(direction => direction.to == language))
}

fn works_from(team: [Interpreter], language: Language) -> Bool {
  team.any(person => person.directions.any(direction => direction.from == language))
}

fn about_paths(routing: Routing, languages: [Language]) -> List<Finding> {
  claim has_problem(result)
    or not works_from(routing.team, routing.floor)
    or every listener in languages {
      routing.reaches(listener) or not works_into(routing.team, listener)
    }

  claim has_flag(result)
    or not works_from(routing.team, routing.floor)
    or every listener in languages { not routing.has_long_relay_to(listener) }

  if not works_from(routing.team, routing.floor) { return [] }

  var found = List<Finding>(), missing = List<Language>(), busy = List<Language>()
  for listener in languages {
    match link(routing, listener) {
      :broken(:missing) => if works_into(routing.team, listener) { missing.push(listener) }
      :broken(:busy) => busy.push(listener)
      :broken(:too_long(chain)) => found.push(:too_long(chain))
      :long_relay => found.push(:long_relay(chain_to(routing, listener)))
      :same | :direct | :relay => {}
    }
  }

  if not missing.is_empty() { found.push(:missing(routing.floor, missing)) }
  if not busy.is_empty() { found.push(:busy(routing.floor, busy)) }
  found
}

fn about_people(coverage: Coverage) -> List<Finding> {
  claim has_flag(result) or every routing in coverage.routings() {
    every post in routing.posts { routing.has_relief_for(post) }
  }

  var found = List<Finding>()
  routings = coverage.routings()
  for at, person in coverage.team() {
    invariant has_flag(found) or every done in coverage.team()[..at] {
      every routing in routings {
        every post in routing.posts { post.person.id != done.id or routing.has_relief_for(post) }
      }
    }

    alone_in = worked_alone(person, routings)
    if not alone_in.is_empty() { found.push(:no_relief(person, alone_in)) }
    if routings.all(routing => routing.post_of(person.id) is none) { found.push(:idle(person)) }
  }

  found
}

fn worked_alone(person: Interpreter, routings: [Routing]) -> List<Direction> {
  claim not result.is_empty() or every routing in routings {
    every post in routing.posts { post.person.id != person.id or routing.has_relief_for(post) }
  }

  var directions = List<Direction>()
  for routing in routings {
    post = routing.post_of(person.id) else continue
    direction = Direction { from: post.from, to: post.to }
    if routing.partner_of(post) is none and not directions.has(direction) {
      directions.push(direction)
    }
  }

  directions
}
