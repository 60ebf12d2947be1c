// The saved tours that couldn't be read. Before the slot in plan.stet saves over one, it copies it
// to "tour.unread", or to "tour.unread.2" if that's taken, and so on.
import json
import storage
import widgets/toasts
import ./plan
import ./rules/tour { Tour }

const first_copy = "{plan.storage_key}.unread"

// The text of the latest one.
pub var latest: Text? = none

live other_tabs = storage.watch(plan.storage_key, on.outside_change: look_again())

// A save may come upon one that this tab hadn't heard of.
task follow_saves {
  restart on plan.tour, plan.is_unreadable

  look_again()
}

fn look_again() { @latest = keep_latest() }

// `text` is the one that she was asked about.
pub fn discard(text: Text) {
  look_again()
  if @latest is some(newest) and newest != text {
    return toasts.show("Another tour that can't be read was just saved, so nothing was discarded.")
  }

  // If it has taken the open tour's place in storage, that has to be saved again.
  if erase_all() { plan.save_again() }
  look_again()
}

// Returns the latest, having made it the last copy if there's room. The slot wouldn't copy a text
// that it had copied before, which would leave an older one last.
fn keep_latest() -> Text? {
  last = copy_numbers().max() else 0
  copied = Storage.get(:local, copy_key(last))
  text = in_place_of_tour() else return copied

  // If there's no room, it's safe where it is, since the slot won't save over it without a copy.
  if copied != text { _ = Storage.set(:local, copy_key(last + 1), text) }
  text
}

// The older ones go too, or one of them would become the latest. Returns true if one was in the
// tour's own place, which is now empty.
pub fn erase_all() -> Bool {
  // This goes before its copy, which another tab would otherwise make again.
  is_emptied = in_place_of_tour() is not none and Storage.set(:local, plan.storage_key, none)
  for number in copy_numbers() { _ = Storage.set(:local, copy_key(number), none) }
  is_emptied
}

fn in_place_of_tour() -> Text? {
  text = try Storage.get(:local, plan.storage_key)
  if json.try_decode<Tour>(text) is none { text } else { none }
}

fn copy_key(number: Int) -> Text {
  if number == 1 { first_copy } else { "{first_copy}.{number}" }
}

fn copy_numbers() -> List<Int> {
  Storage.keys(:local).filter_map(key => {
    if key == first_copy { 1 } else { key.strip_prefix("{first_copy}.")?.to_int() }
  })
}
