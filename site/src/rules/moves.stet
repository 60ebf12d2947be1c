// Moves people to a hearing from their new bookings at others, when nobody who's free can help.
import ./aims { Aim, Score, merit }
import ./diary { HearingIndex }
import ./planner { Draft, Planner, Scores }
import ./recruiter { PersonIndex }

// A move that's been tried: who came, the draft that it led to, and how the hearings did.
data Move { helpers: List<PersonIndex>, draft: Draft, before: Scores, after: Scores }

// Returns a draft in which the whole tour does better, if a move to this hearing gives one.
pub fn with_moved_helpers(
  edit planner: Planner,
  draft: Draft,
  at: HearingIndex,
  aim: Aim,
) -> Draft? {
  free = planner.free_for(draft, at)
  var held = planner.held_from(draft, at), asked = Set<PersonIndex>()
  while not held.is_empty() {
    pool = copy free + copy held

    // Only a language is worth the longer search.
    move = try match aim {
      :languages => move_for_a_language(edit planner, draft, at, pool, edit asked)
      else => move_one_person(edit planner, draft, at, pool, aim)
    }

    if merit(move.after.items) > merit(move.before.items)
        and planner.costs_no_language(move.after) {
      return move.draft
    }

    // It tries again without someone who was missed, or failing that, anyone who was moved.
    moved = move.helpers.filter(person => held.has(person))
    missed = moved.last_where(person => move.sets_back(draft.hearings_of[person], aim))
    left_in_place = missed else try moved.last()
    held.retain(person => person != left_in_place)
  }

  none
}

fn Move.sets_back(self, hearings: [HearingIndex], aim: Aim) -> Bool {
  hearings.any(at => @after[at].points(aim: aim) < @before[at].points(aim: aim))
}

// The short search. One person comes, and the hearings that they leave get only those who are free.
fn move_one_person(
  edit planner: Planner,
  draft: Draft,
  at: HearingIndex,
  pool: [PersonIndex],
  aim: Aim,
) -> Move? {
  helper = try planner.recruiters[at].best_helper(draft.added_at(at), pool, aim)
  var trial = planner.with_moved(draft, [helper], at)
  before = planner.scores(draft)
  for other in copy planner.ticked { make_up(edit planner, edit trial, other, before[other], aim) }
  after = planner.scores(trial)
  Move { helpers: [helper], draft: trial, before, after }
}

// Books one free person after another, until a hearing has the score that it had or nobody helps.
fn make_up(edit planner: Planner, edit draft: Draft, at: HearingIndex, had: Score, up_to: Aim) {
  for aim in Aim.all.filter(it => Int(it) <= Int(up_to)) {
    while planner.score(draft, at).points(aim: aim) < had.points(aim: aim) {
      free = planner.free_for(draft, at)
      helper = planner.recruiters[at].best_helper(draft.added_at(at), free, aim) else return
      draft.book(helper, at)
    }
  }
}

// The longer search. A group may come, and the hearings that they leave may take people from others
// in turn. Everyone who comes is added to `asked`.
fn move_for_a_language(
  edit planner: Planner,
  draft: Draft,
  at: HearingIndex,
  pool: [PersonIndex],
  edit asked: Set<PersonIndex>,
) -> Move? {
  helpers = try planner.recruiters[at].helpers(draft.added_at(at), pool, :languages)
  for person in helpers { asked.add(person) }
  var trial = planner.with_moved(draft, helpers, at)
  before = planner.scores(draft)
  for other in copy planner.ticked {
    had = before[other].points(aim: :languages)
    while planner.score(trial, other).points(aim: :languages) < had {
      trial = planner.with_free_helpers(trial, other, :languages)
        else with_knock_on_move(edit planner, trial, other, edit asked)
        else break
    }
  }

  after = planner.scores(trial)
  Move { helpers, draft: trial, before, after }
}

// Wins back a language that an earlier move cost this hearing. It has to leave more languages on
// the notices, and it moves nobody who's been `asked` already, so a chain of these always ends.
fn with_knock_on_move(
  edit planner: Planner,
  draft: Draft,
  at: HearingIndex,
  edit asked: Set<PersonIndex>,
) -> Draft? {
  free = planner.free_for(draft, at)
  held = planner.held_from(draft, at)
  loop {
    unasked = held.filter(person => not asked.has(person))
    if unasked.is_empty() { return none }
    move = try move_for_a_language(edit planner, draft, at, copy free + unasked, edit asked)
    if languages_in(move.after) > languages_in(move.before)
        and planner.costs_no_language(move.after) {
      return move.draft
    }

    // If nobody had to move, another try would find the same helpers.
    if move.helpers.all(person => free.has(person)) { return none }
  }
}

fn languages_in(scores: Scores) -> Int { scores.items.sum(it => it.advertised.size) }
