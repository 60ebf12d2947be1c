// Proposes teams for a whole tour. It makes one improvement after another, until it finds none.
import ./aims { Aim }
import ./diary { HearingIndex }
import ./moves
import ./planner { Draft, Planner }
import ./proposal { Proposal }
import ./recruiter { PersonIndex }
import ./tour { Tour }

// Nobody is added to the hearings that are unticked.
pub fn propose(tour: Tour, unticked_ids: [Int] = []) -> Proposal {
  claim result.before == tour

  var planner = Planner(tour, unticked_ids)
  filled = settled(edit planner, planner.empty_draft())
  draft = without_needless_stepping_stones(edit planner, filled)
  bookings = planner.bookings_in(draft)
  Proposal.checked(tour, bookings) else panic("filling would have cost something")
}

// Improves a draft until that changes nothing. Each aim is seen to at every hearing, in the tour's
// order, before the next aim is at any.
fn settled(edit planner: Planner, take draft: Draft) -> Draft {
  loop {
    before = copy draft
    for aim in Aim.all {
      for at in copy planner.ticked {
        while improved(edit planner, draft, at, aim) is some(better) { draft = better }
      }
    }

    for at in copy planner.ticked {
      release_needless(edit planner, edit draft, at)
      settle_ties(edit planner, edit draft, at)
    }

    if draft == before { return draft }
  }
}

fn improved(edit planner: Planner, draft: Draft, at: HearingIndex, aim: Aim) -> Draft? {
  planner.with_free_helpers(draft, at, aim)
    else moves.with_moved_helpers(edit planner, draft, at, aim)
}

// Someone who was booked early on may have been made needless by those who came after.
fn release_needless(edit planner: Planner, edit draft: Draft, at: HearingIndex) {
  for person in reverse draft.added_at(at).sorted_by(it => planner.rank(draft, it, at)) {
    if planner.is_needless(draft, person, at) and not planner.is_stepping_stone(draft, person, at) {
      draft.release(person, at)
    }
  }
}

// Puts in someone who's free, would do as well, and ranks first. Ranks change as people are booked
// for later hearings.
fn settle_ties(edit planner: Planner, edit draft: Draft, at: HearingIndex) {
  for person in draft.added_at(at) {
    if planner.is_stepping_stone(draft, person, at) { continue }
    rest = draft.added_at(at).filter(other => other != person)
    rivals = planner.free_for(draft, at)
      .filter(it => planner.rank(draft, it, at) < planner.rank(draft, person, at))
    rival =
      rivals.first_where(it => planner.does_as_well(draft, at, copy rest + [it])) else continue
    draft.release(person, at)
    draft.book(rival, at)
  }
}

// A settled draft's only needless bookings are stepping stones. Each goes, with whatever it led to,
// unless that costs a language. Settling may bring one back, so each is tried just once.
fn without_needless_stepping_stones(edit planner: Planner, take draft: Draft) -> Draft {
  var tried = Set<(PersonIndex, HearingIndex)>()
  loop {
    (person, at) = draft.bookings().first_where(
      ((who, stop)) => not tried.has((who, stop)) and planner.is_needless(draft, who, stop)
    ) else return draft

    tried.add((person, at))
    trial = planner.without(draft, person, at)
    if planner.costs_no_language(planner.scores(trial)) { draft = settled(edit planner, trial) }
  }
}
