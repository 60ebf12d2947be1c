// Everything that the coordinator enters, and the changes that she can make to it.
import json { Json }
import ./hearing { Hearing }
import ./interpreter { Direction, Interpreter }
import ./leave { Period }
import ./travel { TravelTime, TripMinutes }

// No field has a default, or any JSON file at all would open as an empty tour.
pub type Tour {
  pub name: Text,
  pub readonly interpreters: List<Interpreter>,
  pub readonly hearings: List<Hearing>,
  pub readonly times: List<TravelTime>,
  next_id: Int,
}
  // No two people share an id, and nor do two hearings. A file that breaks this isn't opened.
  // allow(slow-guard): a tour has dozens of each, and not thousands.
  claim every at, person in @interpreters {
    person.id < @next_id and every earlier in 0..at { @interpreters[earlier].id != person.id }
  }
  // allow(slow-guard): as above.
  claim every at, hearing in @hearings {
    hearing.id < @next_id and every earlier in 0..at { @hearings[earlier].id != hearing.id }
  }

pub Tour is Json {
  is_saved = true
  times as "trips"
}

pub fn Tour.new(name: Str) -> Tour {
  Tour { name, interpreters: [], hearings: [], times: [], next_id: 1 }
}

pub fn Tour.sequel(self, name: Str, keeps_roster: Bool, keeps_times: Bool) -> Tour {
  // Nothing is carried over but what she asked to keep.
  claim result == Tour {
    ..Tour(name),
    interpreters: if keeps_roster { @interpreters } else { [] },
    times: if keeps_times { @times } else { [] },
    next_id: result.next_id,
  }

  var next = Tour(name)
  if keeps_roster {
    next = Tour { ..next, interpreters: copy @interpreters, next_id: @next_id }
  }

  if keeps_times { next.times = copy @times }
  next
}

pub fn Tour.interpreter(self, id: Int) -> Interpreter? {
  @interpreters.first_where(it => it.id == id)
}

pub fn Tour.days_away(self, person_id: Int) -> List<Period> {
  claim every person in @interpreters { person.id != person_id or result == person.away }

  @interpreter(person_id)?.away else []
}

pub fn Tour.hearing(self, id: Int) -> Hearing? { @hearings.first_where(it => it.id == id) }

pub fn Tour.add_interpreter(
  edit self,
  name: Str,
  directions: [Direction],
  away: [Period] = [],
) -> ignorable Int {
  // They have just the directions that were given, and so no reverse that wasn't.
  claim @interpreters == old @interpreters + [Interpreter { id: result, name, directions, away }]

  // Nobody is counted at a hearing without having been booked for it.
  claim @unbooks_everywhere(old self, result) and @times == old @times

  // A file that was edited by hand may have booked this id already.
  @hearings = without_member(@hearings, @next_id)
  @interpreters.push(Interpreter { id: @next_id, name, directions, away })
  @next_id += 1
  @next_id - 1
}

// Saves a form that was opened on `was`. If they've changed or gone since, it returns false and
// does nothing, so as not to erase that.
pub fn Tour.revise_interpreter(edit self, was: Interpreter, details: Interpreter) -> Bool {
  claim result == (old @interpreters).has(was)
  claim @interpreters == (old @interpreters).map(it => if it == was {
    Interpreter { ..details, id: it.id }
  } else {
    it
  })

  claim identical(self, Tour { ..old self, interpreters: @interpreters })

  at = @interpreters.find(was) else return false
  @interpreters[at] = Interpreter { ..details, id: was.id }
  true
}

pub fn Tour.remove_interpreter(edit self, id: Int) {
  claim every person: Interpreter {
    @interpreters.has(person) == (person.id != id and (old @interpreters).has(person))
  }

  spec was_listed = any person in old @interpreters { person.id == id }
  claim if was_listed { @unbooks_everywhere(old self, id) } else { identical(self, old self) }
  claim @times == old @times

  at = @interpreters.find_where(it => it.id == id) else return
  _ = @interpreters.remove(at)
  @hearings = without_member(@hearings, id)
}

// That person is on no team, and the hearings are otherwise as they were.
spec fn Tour.unbooks_everywhere(self, before: Tour, person_id: Int) -> Bool {
  @hearings.size == before.hearings.size and every at, was in before.hearings {
    @hearings[at] == Hearing { ..was, team: @hearings[at].team } and every id: Int {
      @hearings[at].team.has(id) == (id != person_id and was.team.has(id))
    }
  }
}

fn without_member(hearings: [Hearing], id: Int) -> List<Hearing> {
  hearings.map(it => Hearing { ..it, team: it.team.filter(member => member != id) })
}

// Gives the hearing an id of its own, and returns that.
pub fn Tour.add_hearing(edit self, hearing: Hearing) -> ignorable Int {
  claim @hearings == old @hearings + [Hearing { ..hearing, id: result }]
  claim @interpreters == old @interpreters and @times == old @times

  @hearings.push(Hearing { ..hearing, id: @next_id })
  @next_id += 1
  @next_id - 1
}

// Replaces the hearing that has the same id, if it's still there.
pub fn Tour.replace_hearing(edit self, hearing: Hearing) {
  claim @hearings == (old @hearings).map(it => if it.id == hearing.id { hearing } else { it })
  claim identical(self, Tour { ..old self, hearings: @hearings })

  at = @hearings.find_where(it => it.id == hearing.id) else return
  @hearings[at] = hearing
}

// Saves a form that was opened on `was`. If what it showed has changed or gone since, it returns
// false and does nothing, so as not to erase that.
pub fn Tour.revise_hearing(edit self, was: Hearing, details: Hearing) -> Bool {
  claim result == any it in old @hearings { it.id == was.id and it == it.with_details(was) }
  claim @hearings == (old @hearings).map(it => if result and it.id == was.id {
    it.with_details(details)
  } else {
    it
  })

  claim identical(self, Tour { ..old self, hearings: @hearings })

  now = @hearing(was.id) else return false
  if now != now.with_details(was) { return false }
  @replace_hearing(now.with_details(details))
  true
}

pub fn Tour.remove_hearing(edit self, id: Int) {
  claim every hearing: Hearing {
    @hearings.has(hearing) == (hearing.id != id and (old @hearings).has(hearing))
  }

  claim identical(self, Tour { ..old self, hearings: @hearings })

  at = @hearings.find_where(it => it.id == id) else return
  _ = @hearings.remove(at)
}

// Nothing has changed but whether that person is booked for that hearing.
spec fn Tour.changes_one_booking(self, before: Tour, person_id: Int, hearing_id: Int) -> Bool {
  identical(self, Tour { ..before, hearings: @hearings })
    and @hearings.size == before.hearings.size
    and every at, was in before.hearings {
      @hearings[at] == Hearing { ..was, team: @hearings[at].team } and every id: Int {
        (id == person_id and was.id == hearing_id) or @hearings[at].team.has(id) == was.team.has(id)
      }
    }
}

pub fn Tour.assign(edit self, person_id: Int, hearing_id: Int) {
  claim @changes_one_booking(old self, person_id, hearing_id)
  claim if any person in @interpreters { person.id == person_id } {
    every it in @hearings { it.id != hearing_id or it.team.has(person_id) }
  }

  hearing = @hearing(hearing_id) else return
  if hearing.team.has(person_id) or @interpreter(person_id) is none { return }
  @replace_hearing(Hearing { ..hearing, team: hearing.team + [person_id] })
}

pub fn Tour.unassign(edit self, person_id: Int, hearing_id: Int) {
  claim @changes_one_booking(old self, person_id, hearing_id)
  claim every it in @hearings { it.id != hearing_id or not it.team.has(person_id) }

  hearing = @hearing(hearing_id) else return
  @replace_hearing(Hearing { ..hearing, team: hearing.team.filter(id => id != person_id) })
}

pub data Booking { person_id: Int, hearing_id: Int }

pub fn Tour.with_bookings(self, bookings: [Booking]) -> Tour {
  claim result.only_adds_to(self)

  hearings = @hearings.map(hearing => {
    added = bookings.filter(it => it.hearing_id == hearing.id).map(it => it.person_id)
    Hearing { ..hearing, team: hearing.team + added }
  })

  Tour { ..self, hearings }
}

// Nothing has changed but that some teams have more people.
pub spec fn Tour.only_adds_to(self, before: Tour) -> Bool {
  identical(self, Tour { ..before, hearings: @hearings })
    and @hearings.size == before.hearings.size
    and every at, was in before.hearings {
      @hearings[at] == Hearing { ..was, team: @hearings[at].team }
        and every id in was.team { @hearings[at].team.has(id) }
    }
}

// With no minutes, the trip goes back to being estimated.
pub fn Tour.set_travel_time(edit self, from: Str, to: Str, minutes: TripMinutes?) {
  // The new time takes the place of any other for those towns, however they were typed.
  claim every entered in @times {
    if entered.is_between(from, to) { entered.minutes == minutes }
  }

  claim if minutes is not none {
    any entered in @times { entered.is_between(from, to) }
  }

  claim @times.filter(entered => not entered.is_between(from, to))
    == (old @times).filter(entered => not entered.is_between(from, to))
  claim identical(self, Tour { ..old self, times: @times })

  @times.retain(entered => not entered.joins(from, to))
  if minutes is some(given) { @times.push(TravelTime { from, to, minutes: given }) }
}
