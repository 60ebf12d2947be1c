// Proposes teams for a whole tour. It makes one improvement after another, until it finds none.
import ./aims { Aim, Score, merit }
import ./diary { HearingIndex }
import ./planner { Draft, Planner, Scores }
import ./proposal { Proposal }
import ./recruiter { PersonIndex }
import ./tour { Tour }

// Nobody is added to the hearings that are unticked.
pub fn propose(tour: Tour, unticked_ids: [Int] = []) -> Proposal {
  claim result.before == tour

  var planner = Planner(tour, unticked_ids)
  draft = fill(edit planner)
  bookings = planner.bookings_in(draft)
  Proposal.checked(tour, bookings) else panic("filling would have cost something")
}

// Each aim is seen to at every hearing, in the tour's order, before the next aim is at any.
fn fill(edit planner: Planner) -> Draft {
  var draft = planner.empty_draft()
  var given_up = Set<(PersonIndex, HearingIndex)>()
  loop {
    before = copy draft
    for aim in Aim.all {
      for at in copy planner.ticked {
        while improved(edit planner, draft, at, aim) is some(better) { draft = better }
      }
    }

    for at in copy planner.ticked {
      release_needless(edit planner, edit draft, at)
      settle_ties(edit planner, edit draft, at)
    }

    if draft == before {
      draft = without_stepping_stone(edit planner, draft, edit given_up) else return draft
    }
  }
}

fn languages_in(scores: Scores) -> Int { scores.items.sum(it => it.advertised.size) }

fn improved(edit planner: Planner, draft: Draft, at: HearingIndex, aim: Aim) -> Draft? {
  var asked = Set<PersonIndex>()
  planner.with_free_helpers(draft, at, aim, tries_groups: true)
    else with_moved_helpers(edit planner, draft, at, aim, edit asked, is_knock_on: false)
}

// Takes helpers from other hearings, and makes that up to those hearings where it can. It only goes
// to greater lengths to win a language: then it moves groups, and those hearings may take someone
// in turn. Such a knock-on move asks nobody twice, and has to leave more languages on the notices.
fn with_moved_helpers(
  edit planner: Planner,
  draft: Draft,
  at: HearingIndex,
  aim: Aim,
  edit asked: Set<PersonIndex>,
  is_knock_on: Bool = true,
) -> Draft? {
  free = planner.free_for(draft, at)
  var pool = free + planner.held_from(draft, at)
  loop {
    if is_knock_on {
      pool.retain(person => free.has(person) or not asked.has(person))
    }

    if pool == free { return none }
    group = try planner.recruiters[at].helpers(draft.added_at(at), pool, aim, aim == :languages)

    var trial = copy draft
    for person in group {
      trial.hearings_of[person] = planner.diaries[person].most_of([at], draft.hearings_of[person])
      asked.add(person)
    }

    before = planner.scores(draft)
    for other in copy planner.ticked {
      make_up(edit planner, edit trial, other, before[other], aim, edit asked)
    }

    after = planner.scores(trial)
    is_better = if is_knock_on {
      languages_in(after) > languages_in(before)
    } else {
      merit(after.items) > merit(before.items)
    }

    if is_better and planner.costs_no_language(after) { return trial }

    // It tries again without someone who was missed, or failing that, anyone who was moved.
    moved = group.filter(person => not free.has(person))
    missed = moved.last_where(
      person => draft.hearings_of[person].any(
        other => after[other].points(aim: aim) < before[other].points(aim: aim)
      )
    )
    dropped = missed else try moved.last()
    pool.retain(person => person != dropped)
  }
}

// Brings a hearing back up to the score that it had, as far as it can.
fn make_up(
  edit planner: Planner,
  edit draft: Draft,
  at: HearingIndex,
  had: Score,
  up_to: Aim,
  edit asked: Set<PersonIndex>,
) {
  for aim in Aim.all[..Int(up_to) + 1] {
    while planner.score(draft, at).points(aim: aim) < had.points(aim: aim) {
      var better = planner.with_free_helpers(draft, at, aim, up_to == :languages)
      if better is none and up_to == :languages {
        better = with_moved_helpers(edit planner, draft, at, aim, edit asked)
      }

      draft = better else return
    }
  }
}

// Someone who was booked early on may have been made needless by those who came after.
fn release_needless(edit planner: Planner, edit draft: Draft, at: HearingIndex) {
  for person in reverse draft.added_at(at).sorted_by(it => planner.rank(draft, it, at)) {
    if planner.is_needless(draft, person, at) and can_release(edit planner, draft, person, at) {
      draft.release(person, at)
    }
  }
}

fn can_release(edit planner: Planner, draft: Draft, person: PersonIndex, at: HearingIndex) -> Bool {
  planner.diaries[person].has_room_for(draft.hearings_of[person].filter(other => other != at))
}

// Puts in someone who's free, would do as well, and ranks first. Ranks change as people are booked
// for later hearings.
fn settle_ties(edit planner: Planner, edit draft: Draft, at: HearingIndex) {
  for person in draft.added_at(at) {
    if not can_release(edit planner, draft, person, at) { continue }
    rest = draft.added_at(at).filter(other => other != person)
    rivals = planner.free_for(draft, at)
      .filter(it => planner.rank(draft, it, at) < planner.rank(draft, person, at))
    rival =
      rivals.first_where(it => planner.does_as_well(draft, at, copy rest + [it])) else continue
    draft.release(person, at)
    draft.book(rival, at)
  }
}

// Entered times can make a trip quicker by way of a third town, so a needless booking may be all
// that gets someone to another. Both then go. Each is given up just once, so that filling ends.
fn without_stepping_stone(
  edit planner: Planner,
  draft: Draft,
  edit given_up: Set<(PersonIndex, HearingIndex)>,
) -> Draft? {
  for person, hearings in draft.hearings_of {
    for at in hearings {
      if given_up.has((person, at)) or not planner.is_needless(draft, person, at) { continue }
      given_up.add((person, at))
      var trial = copy draft
      trial.hearings_of[person] =
        planner.diaries[person].most_of([], draft.hearings_of[person].filter(other => other != at))
      if planner.costs_no_language(planner.scores(trial)) { return trial }
    }
  }

  none
}
