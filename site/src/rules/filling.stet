// Proposes teams for a whole tour. It makes one improvement after another, until it finds none.
import text_search
import ./aims { Aim, Score, merit }
import ./diary { Diary, HearingIndex }
import ./hearing { Hearing, in_order }
import ./proposal { Proposal }
import ./recruiter { PersonIndex, Recruiter }
import ./staffing
import ./tour { Booking, Tour }

// Nobody is added to the hearings that are unticked.
pub fn propose(tour: Tour, unticked_ids: [Int] = []) -> Proposal {
  claim result.before == tour

  people = tour.interpreters.sorted_by(person => (text_search.fold(person.name), person.id))
  stops = in_order(tour.hearings)
  var planner = Planner {
    ticked: List
      .filled_by(stops.size, at => HearingIndex(at))
      .filter(at => not unticked_ids.has(stops[Int(at)].id)),
    was_booked: SideTable.filled_by(people, person => stops.any(stop => stop.team.has(person.id))),
    diaries: SideTable.filled_by(people, person => Diary(tour, stops, person)),
    recruiters: SideTable.filled_by(
      stops,
      stop => Recruiter(stop, people, staffing.present_at(tour, stop)),
    ),
  }

  var bookings = List<Booking>()
  for person, hearings in planner.fill().hearings_of.items {
    bookings += hearings.map(at => Booking {
      person_id: people[person].id,
      hearing_id: stops[Int(at)].id,
    })
  }

  Proposal.checked(tour, bookings) else panic("filling would have cost something")
}

// Each person's new bookings, in the tour's order.
data Draft { hearings_of: SideTable<PersonIndex, List<HearingIndex>> }

fn Draft.everyone(self) -> List<PersonIndex> {
  List.filled_by(@hearings_of.items.size, at => PersonIndex(at))
}

fn Draft.added_at(self, at: HearingIndex) -> List<PersonIndex> {
  @everyone().filter(person => @hearings_of[person].has(at))
}

fn Draft.elsewhere(self, person: PersonIndex, at: HearingIndex) -> List<HearingIndex> {
  @hearings_of[person].filter(other => other != at)
}

fn Draft.book(edit self, person: PersonIndex, at: HearingIndex) {
  @hearings_of[person].push(at)
  @hearings_of[person].sort()
}

fn Draft.release(edit self, person: PersonIndex, at: HearingIndex) {
  @hearings_of[person] = @elsewhere(person, at)
}

type Planner {
  ticked: List<HearingIndex>,
  was_booked: SideTable<PersonIndex, Bool>,
  diaries: SideTable<PersonIndex, Diary>,
  recruiters: SideTable<HearingIndex, Recruiter>,
}

// Each aim is seen to at every hearing, in the tour's order, before the next aim is at any.
fn Planner.fill(edit self) -> Draft {
  var draft = Draft { hearings_of: SideTable.filled(@diaries.items, []) }
  var given_up = Set<(PersonIndex, HearingIndex)>()
  loop {
    before = copy draft
    for aim in Aim.all {
      for at in copy @ticked {
        while @improved(draft, at, aim) is some(better) { draft = better }
      }
    }

    for at in copy @ticked {
      @release_needless(edit draft, at)
      @settle_ties(edit draft, at)
    }

    if draft == before {
      draft = @without_stepping_stone(draft, edit given_up) else return draft
    }
  }
}

fn Planner.score(edit self, draft: Draft, at: HearingIndex) -> Score {
  @recruiters[at].score(draft.added_at(at))
}

type Scores = SideTable<HearingIndex, Score>

fn Planner.scores(edit self, draft: Draft) -> Scores {
  Scores { items: List.filled_by(@recruiters.items.size, at => @score(draft, HearingIndex(at))) }
}

fn languages_in(scores: Scores) -> Int { scores.items.sum(it => it.advertised.size) }

fn Planner.costs_no_language(edit self, scores: Scores) -> Bool {
  for at, score in scores {
    if not @recruiters[at].costs_no_language(score) { return false }
  }

  true
}

// Where people tie for a hearing, the one with the least rank is booked.
fn Planner.rank(self, draft: Draft, person: PersonIndex, at: HearingIndex) -> (Bool, PersonIndex) {
  is_on_tour = @was_booked[person] or draft.hearings_of[person].any(other => other != at)
  (not is_on_tour, person)
}

fn Planner.free_for(edit self, draft: Draft, at: HearingIndex) -> List<PersonIndex> {
  var free = List<PersonIndex>()
  for person, hearings in draft.hearings_of {
    if not hearings.has(at) and @diaries[person].has_room_for(hearings + [at]) { free.push(person) }
  }

  free.sorted_by(person => @rank(draft, person, at))
}

// Those who'd be free for a hearing, but for some of their new bookings.
fn Planner.held_from(edit self, draft: Draft, at: HearingIndex) -> List<PersonIndex> {
  var held = List<PersonIndex>()
  for person, hearings in draft.hearings_of {
    edit diary = @diaries[person]
    if hearings.has(at) or diary.has_room_for(hearings + [at]) { continue }

    // Entered times can mean that they only get here by way of a booking that they keep.
    if diary.has_room_for([at]) or diary.has_room_for(diary.most_of([at], hearings)) {
      held.push(person)
    }
  }

  held
}

fn Planner.improved(edit self, draft: Draft, at: HearingIndex, aim: Aim) -> Draft? {
  var asked = Set<PersonIndex>()
  @with_free_helpers(draft, at, aim, tries_groups: true)
    else @with_moved_helpers(draft, at, aim, edit asked, is_knock_on: false)
}

fn Planner.with_free_helpers(
  edit self,
  draft: Draft,
  at: HearingIndex,
  aim: Aim,
  tries_groups: Bool,
) -> Draft? {
  free = @free_for(draft, at)
  var better = copy draft
  for person in try @recruiters[at].helpers(draft.added_at(at), free, aim, tries_groups) {
    better.book(person, at)
  }

  better
}

// Takes helpers from other hearings, and makes that up to those hearings where it can. It only goes
// to greater lengths to win a language: then it moves groups, and those hearings may take someone
// in turn. Such a knock-on move asks nobody twice, and has to leave more languages on the notices.
fn Planner.with_moved_helpers(
  edit self,
  draft: Draft,
  at: HearingIndex,
  aim: Aim,
  edit asked: Set<PersonIndex>,
  is_knock_on: Bool = true,
) -> Draft? {
  free = @free_for(draft, at)
  var pool = free + @held_from(draft, at)
  loop {
    if is_knock_on {
      pool.retain(person => free.has(person) or not asked.has(person))
    }

    if pool == free { return none }
    group = try @recruiters[at].helpers(draft.added_at(at), pool, aim, aim == :languages)

    var trial = copy draft
    for person in group {
      trial.hearings_of[person] = @diaries[person].most_of([at], draft.hearings_of[person])
      asked.add(person)
    }

    before = @scores(draft)
    for other in copy @ticked { @make_up(edit trial, other, before[other], aim, edit asked) }
    after = @scores(trial)
    is_better = if is_knock_on {
      languages_in(after) > languages_in(before)
    } else {
      merit(after.items) > merit(before.items)
    }

    if is_better and @costs_no_language(after) { return trial }

    // It tries again without someone who was missed, or failing that, anyone who was moved.
    moved = group.filter(person => not free.has(person))
    missed = moved.last_where(
      person => draft.hearings_of[person].any(
        other => after[other].points(aim: aim) < before[other].points(aim: aim)
      )
    )
    dropped = missed else try moved.last()
    pool.retain(person => person != dropped)
  }
}

// Brings a hearing back up to the score that it had, as far as it can.
fn Planner.make_up(
  edit self,
  edit draft: Draft,
  at: HearingIndex,
  had: Score,
  up_to: Aim,
  edit asked: Set<PersonIndex>,
) {
  for aim in Aim.all[..Int(up_to) + 1] {
    while @score(draft, at).points(aim: aim) < had.points(aim: aim) {
      var better = @with_free_helpers(draft, at, aim, up_to == :languages)
      if better is none and up_to == :languages {
        better = @with_moved_helpers(draft, at, aim, edit asked)
      }

      draft = better else return
    }
  }
}

// Someone who was booked early on may have been made needless by those who came after.
fn Planner.release_needless(edit self, edit draft: Draft, at: HearingIndex) {
  for person in reverse draft.added_at(at).sorted_by(it => @rank(draft, it, at)) {
    if @is_needless(draft, person, at) and @can_release(draft, person, at) {
      draft.release(person, at)
    }
  }
}

fn Planner.can_release(edit self, draft: Draft, person: PersonIndex, at: HearingIndex) -> Bool {
  @diaries[person].has_room_for(draft.elsewhere(person, at))
}

fn Planner.is_needless(edit self, draft: Draft, person: PersonIndex, at: HearingIndex) -> Bool {
  @does_as_well(draft, at, draft.added_at(at).filter(other => other != person))
}

// Whether the hearing would do as well with these people in place of the draft's.
fn Planner.does_as_well(edit self, draft: Draft, at: HearingIndex, added: [PersonIndex]) -> Bool {
  then = @recruiters[at].score(added)
  @recruiters[at].costs_no_language(then) and then.points() >= @score(draft, at).points()
}

// Puts in someone who's free, would do as well, and ranks first. Ranks change as people are booked
// for later hearings.
fn Planner.settle_ties(edit self, edit draft: Draft, at: HearingIndex) {
  for person in draft.added_at(at) {
    if not @can_release(draft, person, at) { continue }
    rest = draft.added_at(at).filter(other => other != person)
    rivals = @free_for(draft, at).filter(it => @rank(draft, it, at) < @rank(draft, person, at))
    rival = rivals.first_where(it => @does_as_well(draft, at, copy rest + [it])) else continue
    draft.release(person, at)
    draft.book(rival, at)
  }
}

// Entered times can make a trip quicker by way of a third town, so a needless booking may be all
// that gets someone to another. Both then go. Each is given up just once, so that filling ends.
fn Planner.without_stepping_stone(
  edit self,
  draft: Draft,
  edit given_up: Set<(PersonIndex, HearingIndex)>,
) -> Draft? {
  for person, hearings in draft.hearings_of {
    for at in hearings {
      if given_up.has((person, at)) or not @is_needless(draft, person, at) { continue }
      given_up.add((person, at))
      var trial = copy draft
      trial.hearings_of[person] = @diaries[person].most_of([], draft.elsewhere(person, at))
      if @costs_no_language(@scores(trial)) { return trial }
    }
  }

  none
}
