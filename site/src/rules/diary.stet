// Which further hearings one person could be booked for.
//
// Entered times can make a trip quicker by way of a third town. So a booking isn't only something
// that's in the way of others: it may be a stepping stone, without which they'd miss a later one.
// The functions here allow for that, so that their callers needn't.
import ./hearing { Hearing }
import ./interpreter { Interpreter }
import ./itinerary { Itinerary }
import ./staffing
import ./tour { Tour }
import ./travel { TravelTime }

// A position in the tour's order. It isn't a hearing's id.
pub type HearingIndex = index of Diary.stops

pub type Diary {
  person: Interpreter,
  stops: List<Hearing>,
  times: List<TravelTime>,
  booked: List<Hearing>,
  attended: List<Hearing>,
  answers: Map<List<HearingIndex>, Bool> = Map(),
}

// `stops` are the tour's hearings, in order.
pub fn Diary.new(tour: Tour, stops: [Hearing], person: Interpreter) -> Diary {
  booked = stops.filter(stop => stop.team.has(person.id))
  attended = staffing.itinerary_of(tour, person.id).attended
  Diary { person, stops, times: tour.times, booked, attended }
}

// Whether they'd be counted at each of these, with their old bookings counted or not as before.
pub fn Diary.has_room_for(edit self, added: [HearingIndex]) -> Bool {
  key = added.sorted()
  if @answers.get(key) is some(answer) { return answer }

  answer = @fits(key.map(at => @stops[at]))
  @answers[key] = answer
  answer
}

// Whether they could take this booking, if they gave up some of those that they've `added`.
pub fn Diary.could_switch_to(edit self, at: HearingIndex, added: [HearingIndex]) -> Bool {
  @has_room_for([at]) or @has_room_for(@switched_to(at, added))
}

// This booking, and those of the others that they could still keep.
pub fn Diary.switched_to(edit self, at: HearingIndex, added: [HearingIndex]) -> List<HearingIndex> {
  @most_of([at], added)
}

// Whether they need this booking in order to keep the others.
pub fn Diary.is_stepping_stone(edit self, at: HearingIndex, added: [HearingIndex]) -> Bool {
  not @has_room_for(added.filter(other => other != at))
}

// The bookings that they could still keep without this one.
pub fn Diary.without(edit self, at: HearingIndex, added: [HearingIndex]) -> List<HearingIndex> {
  @most_of([], added.filter(other => other != at))
}

// The bookings that are `fixed`, and as many of the `others` as there's room for beside them.
fn Diary.most_of(edit self, fixed: [HearingIndex], others: [HearingIndex]) -> List<HearingIndex> {
  if @has_room_for(fixed + others) { return (fixed + others).sorted() }

  var kept: List<HearingIndex> = fixed
  for at in others {
    if @has_room_for(copy kept + [at]) { kept.push(at) }
  }

  kept.sorted()
}

fn Diary.fits(self, added: [Hearing]) -> Bool {
  if added.any(it => it.team.has(@person.id)) { return false }
  then = Itinerary(@booked + added, @times, away: @person.away).attended
  ids_of(then) == ids_of(@attended + added)
}

fn ids_of(hearings: [Hearing]) -> List<Int> { hearings.map(it => it.id).sorted() }
