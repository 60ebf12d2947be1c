// The plans that filling tries out, and what it can ask about one.
import text_search
import ./aims { Aim, Score }
import ./diary { Diary, HearingIndex }
import ./hearing { in_order }
import ./recruiter { PersonIndex, Recruiter }
import ./staffing
import ./tour { Booking, Tour }

// Each person's new bookings, in the tour's order.
pub data Draft { hearings_of: SideTable<PersonIndex, List<HearingIndex>> }

pub fn Draft.added_at(self, at: HearingIndex) -> List<PersonIndex> {
  var added = List<PersonIndex>()
  for person, hearings in @hearings_of {
    if hearings.has(at) { added.push(person) }
  }

  added
}

pub fn Draft.bookings(self) -> List<(PersonIndex, HearingIndex)> {
  var all = List<(PersonIndex, HearingIndex)>()
  for person, hearings in @hearings_of { all += hearings.map(at => (person, at)) }
  all
}

pub fn Draft.book(edit self, person: PersonIndex, at: HearingIndex) {
  @hearings_of[person].push(at)
  @hearings_of[person].sort()
}

pub fn Draft.release(edit self, person: PersonIndex, at: HearingIndex) {
  @hearings_of[person].retain(other => other != at)
}

pub type Scores = SideTable<HearingIndex, Score>

// Asking it a question edits it, since the diaries and the recruiters remember their answers.
pub type Planner {
  pub readonly ticked: List<HearingIndex>,
  diaries: SideTable<PersonIndex, Diary>,
  pub recruiters: SideTable<HearingIndex, Recruiter>,
  person_ids: SideTable<PersonIndex, Int>,
  hearing_ids: SideTable<HearingIndex, Int>,
  was_booked: SideTable<PersonIndex, Bool>,
}

pub fn Planner.new(tour: Tour, unticked_ids: [Int]) -> Planner {
  people = tour.interpreters.sorted_by(person => (text_search.fold(person.name), person.id))
  stops = in_order(tour.hearings)
  var ticked = List<HearingIndex>()
  for at, stop in stops {
    if not unticked_ids.has(stop.id) { ticked.push(HearingIndex(at)) }
  }

  Planner {
    ticked,
    diaries: SideTable.filled_by(people, person => Diary(tour, stops, person)),
    recruiters: SideTable.filled_by(
      stops,
      it => Recruiter(it, people, staffing.present_at(tour, it)),
    ),
    person_ids: SideTable.filled_by(people, person => person.id),
    hearing_ids: SideTable.filled_by(stops, stop => stop.id),
    was_booked: SideTable.filled_by(people, person => stops.any(stop => stop.team.has(person.id))),
  }
}

pub fn Planner.empty_draft(self) -> Draft {
  Draft { hearings_of: SideTable.filled(@diaries.items, []) }
}

// Turns a draft's positions back into the tour's ids.
pub fn Planner.bookings_in(self, draft: Draft) -> List<Booking> {
  draft.bookings()
    .map(((person, at)) => Booking { person_id: @person_ids[person], hearing_id: @hearing_ids[at] })
}

pub fn Planner.score(edit self, draft: Draft, at: HearingIndex) -> Score {
  @recruiters[at].score(draft.added_at(at))
}

pub fn Planner.scores(edit self, draft: Draft) -> Scores {
  Scores { items: List.filled_by(@recruiters.items.size, at => @score(draft, HearingIndex(at))) }
}

pub fn Planner.costs_no_language(edit self, scores: Scores) -> Bool {
  for at, score in scores {
    if not @recruiters[at].costs_no_language(score) { return false }
  }

  true
}

// Whether the hearing would do as well with these people in place of the draft's.
pub fn Planner.does_as_well(
  edit self,
  draft: Draft,
  at: HearingIndex,
  added: [PersonIndex],
) -> Bool {
  then = @recruiters[at].score(added)
  @recruiters[at].costs_no_language(then) and then.points() >= @score(draft, at).points()
}

pub fn Planner.is_needless(edit self, draft: Draft, person: PersonIndex, at: HearingIndex) -> Bool {
  @does_as_well(draft, at, draft.added_at(at).filter(other => other != person))
}

pub fn Planner.is_stepping_stone(
  edit self,
  draft: Draft,
  person: PersonIndex,
  at: HearingIndex,
) -> Bool {
  @diaries[person].is_stepping_stone(at, draft.hearings_of[person])
}

// Where people tie for a hearing, the one with the least rank is booked.
pub fn Planner.rank(
  self,
  draft: Draft,
  person: PersonIndex,
  at: HearingIndex,
) -> (Bool, PersonIndex) {
  is_on_tour = @was_booked[person] or draft.hearings_of[person].any(other => other != at)
  (not is_on_tour, person)
}

pub fn Planner.free_for(edit self, draft: Draft, at: HearingIndex) -> List<PersonIndex> {
  var free = List<PersonIndex>()
  for person, hearings in draft.hearings_of {
    if not hearings.has(at) and @diaries[person].has_room_for(hearings + [at]) { free.push(person) }
  }

  free.sorted_by(person => @rank(draft, person, at))
}

// Those who'd be free for a hearing, but for some of their new bookings.
pub fn Planner.held_from(edit self, draft: Draft, at: HearingIndex) -> List<PersonIndex> {
  var held = List<PersonIndex>()
  for person, hearings in draft.hearings_of {
    edit diary = @diaries[person]
    if hearings.has(at) or diary.has_room_for(hearings + [at]) { continue }
    if diary.could_switch_to(at, hearings) { held.push(person) }
  }

  held
}

pub fn Planner.with_free_helpers(edit self, draft: Draft, at: HearingIndex, aim: Aim) -> Draft? {
  free = @free_for(draft, at)
  var better = copy draft
  for person in try @recruiters[at].helpers(draft.added_at(at), free, aim) {
    better.book(person, at)
  }

  better
}

// Books these people for a hearing, in place of any new bookings of theirs that are in its way.
pub fn Planner.with_moved(
  edit self,
  draft: Draft,
  people: [PersonIndex],
  to: HearingIndex,
) -> Draft {
  var moved = copy draft
  for person in people {
    moved.hearings_of[person] = @diaries[person].switched_to(to, draft.hearings_of[person])
  }

  moved
}

// Takes a booking out, with any that it was a stepping stone to.
pub fn Planner.without(
  edit self,
  take draft: Draft,
  person: PersonIndex,
  at: HearingIndex,
) -> Draft {
  draft.hearings_of[person] = @diaries[person].without(at, draft.hearings_of[person])
  draft
}
