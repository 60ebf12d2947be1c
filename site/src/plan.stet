// The tour that's open. It's saved in the browser, and every change to it can be undone.
import storage
import extra/sortable
import extra/undo
import widgets/toasts
import ./example
import ./rules/hearing { Hearing }
import ./rules/interpreter { Direction, Interpreter }
import ./rules/language { Language }
import ./rules/leave { Period }
import ./rules/proposal { Proposal }
import ./rules/review { review_all }
import ./rules/routing { Relays }
import ./rules/tour { Tour }
import ./rules/travel { TripMinutes }

pub const storage_key = "tour"

var history = undo.History<Tour>.new(max_steps: 100)

// Undoing past another tab's change would erase it, so the history starts again there.
live store = storage.slot(storage_key, example.tour(), on.outside_change: @history.clear())

pub live tour = @store.value
pub live reviews = review_all(@tour)
pub live is_example = @tour.name == example.name
pub live is_unreadable = @store.is_unreadable
pub live can_undo = @history.can_undo()
pub live can_redo = @history.can_redo()

// Puts the open tour back in storage. The example needs no saving, until it's been changed.
pub fn save_again() {
  if @store.found is some(open) { @store.set(open) }
}

pub fn rename(name: Text) { change(saved => saved.name = copy name) }

pub fn start_over(name: Text, keeps_roster: Bool, keeps_times: Bool) {
  change(saved => saved = saved.sequel(name, keeps_roster, keeps_times))
}

pub fn replace_with(other: Tour) {
  change(saved => saved = copy other)
  toasts.show("Opened “{other.name}”.", kind: :success)
}

// Returns the new hearing's id.
pub fn add_hearing(details: Hearing) -> Int { change(saved => saved.add_hearing(details)) }

// Returns false if another tab has changed its details since they were `was`.
pub fn revise_hearing(was: Hearing, details: Hearing) -> Bool {
  change(saved => saved.revise_hearing(was, details))
}

pub fn remove_hearing(hearing: Hearing) {
  take_away("Removed the hearing in {hearing.town}.", saved => saved.remove_hearing(hearing.id))
}

pub fn move_need(hearing_id: Int, move: sortable.Move<Language>) {
  change_hearing(hearing_id, hearing => {
    hearing.needs = hearing.distinct_needs()
    move.apply(edit hearing.needs, language => language)
  })
}

pub fn set_travel_time(from: Text, to: Text, minutes: TripMinutes?) {
  change(saved => saved.set_travel_time(from, to, minutes))
}

pub fn add_interpreter(name: Text, directions: List<Direction>, away: List<Period>) {
  _ = change(saved => saved.add_interpreter(name, directions, away: away))
  toasts.show("Added {name} to the roster.", kind: :success)
}

// Returns false if another tab has changed or removed them since they were `was`.
pub fn revise_interpreter(was: Interpreter, details: Interpreter) -> Bool {
  change(saved => saved.revise_interpreter(was, details))
}

pub fn remove_interpreter(person: Interpreter) {
  take_away(
    "Removed {person.name} from the roster and from every team.",
    saved => saved.remove_interpreter(person.id),
  )
}

pub fn assign(person: Interpreter, hearing_id: Int) {
  change(saved => saved.assign(person.id, hearing_id))
}

// Returns false, and books nobody, if the tour has changed since they were proposed.
pub fn book_all(proposed: Proposal) -> Bool { change(saved => proposed.book(edit saved)) }

pub fn unassign(person: Interpreter, hearing_id: Int) {
  take_away("Took {person.name} off the team.", saved => saved.unassign(person.id, hearing_id))
}

pub fn allow_relays(hearing_id: Int, relays: Relays) {
  change_hearing(hearing_id, hearing => hearing.relays = relays)
}

fn change<R: Owned>(make_change: pure fn(edit Tour) -> R) -> R {
  (before, answer) = @store.change(saved => (copy saved, make_change(edit saved)))
  if before != @store.value { @history.record(before) }
  answer
}

fn change_hearing(id: Int, make_change: pure fn(edit Hearing)) {
  change(saved => {
    var hearing = saved.hearing(id) else return
    make_change(edit hearing)
    saved.replace_hearing(hearing)
  })
}

pub fn step_back() {
  var shown = copy @tour
  if @history.undo(edit shown) { @store.set(shown) }
}

pub fn step_forward() {
  var shown = copy @tour
  if @history.redo(edit shown) { @store.set(shown) }
}

// Makes a change that loses something, and offers to put that back.
fn take_away(message: Text, make_change: pure fn(edit Tour)) {
  before = copy @tour
  change(make_change)
  offer_to_put_back(message, before, @tour)
}

// Its button never undoes some other change.
action offer_to_put_back(message: Text, before: Tour, after: Tour) {
  overlap if running

  if not await toasts.show_with_button(message, "Put back") { return }
  if @tour == after {
    change(saved => saved = copy before)
  } else {
    toasts.show("The tour has changed since then, so nothing was put back.")
  }
}
