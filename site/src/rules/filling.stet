// Proposes teams for a whole tour. It makes one improvement after another, until it finds none.
import ./aims { Aim }
import ./diary { HearingIndex }
import ./moves
import ./planner { Draft, Planner }
import ./proposal { Proposal }
import ./recruiter { PersonIndex }
import ./tour { Tour }

// Nobody is added to the hearings that are unticked.
pub fn propose(tour: Tour, unticked_ids: [Int] = []) -> Proposal {
  claim result.before == tour

  var planner = Planner(tour, unticked_ids)
  draft = fill(edit planner)
  bookings = planner.bookings_in(draft)
  Proposal.checked(tour, bookings) else panic("filling would have cost something")
}

// Each aim is seen to at every hearing, in the tour's order, before the next aim is at any.
fn fill(edit planner: Planner) -> Draft {
  var draft = planner.empty_draft()
  var given_up = Set<(PersonIndex, HearingIndex)>()
  loop {
    before = copy draft
    for aim in Aim.all {
      for at in copy planner.ticked {
        while improved(edit planner, draft, at, aim) is some(better) { draft = better }
      }
    }

    for at in copy planner.ticked {
      release_needless(edit planner, edit draft, at)
      settle_ties(edit planner, edit draft, at)
    }

    if draft == before {
      draft = without_stepping_stone(edit planner, draft, edit given_up) else return draft
    }
  }
}

fn improved(edit planner: Planner, draft: Draft, at: HearingIndex, aim: Aim) -> Draft? {
  planner.with_free_helpers(draft, at, aim)
    else moves.with_moved_helpers(edit planner, draft, at, aim)
}

// Someone who was booked early on may have been made needless by those who came after.
fn release_needless(edit planner: Planner, edit draft: Draft, at: HearingIndex) {
  for person in reverse draft.added_at(at).sorted_by(it => planner.rank(draft, it, at)) {
    if planner.is_needless(draft, person, at) and can_release(edit planner, draft, person, at) {
      draft.release(person, at)
    }
  }
}

fn can_release(edit planner: Planner, draft: Draft, person: PersonIndex, at: HearingIndex) -> Bool {
  planner.diaries[person].has_room_for(draft.hearings_of[person].filter(other => other != at))
}

// Puts in someone who's free, would do as well, and ranks first. Ranks change as people are booked
// for later hearings.
fn settle_ties(edit planner: Planner, edit draft: Draft, at: HearingIndex) {
  for person in draft.added_at(at) {
    if not can_release(edit planner, draft, person, at) { continue }
    rest = draft.added_at(at).filter(other => other != person)
    rivals = planner.free_for(draft, at)
      .filter(it => planner.rank(draft, it, at) < planner.rank(draft, person, at))
    rival =
      rivals.first_where(it => planner.does_as_well(draft, at, copy rest + [it])) else continue
    draft.release(person, at)
    draft.book(rival, at)
  }
}

// Entered times can make a trip quicker by way of a third town, so a needless booking may be all
// that gets someone to another. Both then go. Each is given up just once, so that filling ends.
fn without_stepping_stone(
  edit planner: Planner,
  draft: Draft,
  edit given_up: Set<(PersonIndex, HearingIndex)>,
) -> Draft? {
  for person, hearings in draft.hearings_of {
    for at in hearings {
      if given_up.has((person, at)) or not planner.is_needless(draft, person, at) { continue }
      given_up.add((person, at))
      var trial = copy draft
      trial.hearings_of[person] =
        planner.diaries[person].most_of([], draft.hearings_of[person].filter(other => other != at))
      if planner.costs_no_language(planner.scores(trial)) { return trial }
    }
  }

  none
}
