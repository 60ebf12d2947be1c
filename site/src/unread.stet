// The saved tours that couldn't be read. Before the slot in plan.stet saves over one, it copies it
// to "tour.unread", or to "tour.unread.2" if that's taken, and so on.
import json
import ./rules/tour { Tour }

const tour_key = "tour"
const first_copy = "tour.unread"

// Returns the latest, having made it the last copy if there's room. The slot wouldn't copy a text
// that it had copied before, which would leave an older one last.
pub fn keep_latest() -> Text? {
  last = copy_numbers().max() else 0
  copied = Storage.get(:local, copy_key(last))
  text = in_place_of_tour() else return copied

  // If there's no room, it's safe where it is, since the slot won't save over it without a copy.
  if copied != text { _ = Storage.set(:local, copy_key(last + 1), text) }
  text
}

// The older ones go too, or one of them would become the latest. Returns true if one was in the
// tour's own place, which is now empty.
pub fn erase_all() -> Bool {
  // This goes before its copy, which another tab would otherwise make again.
  is_emptied = in_place_of_tour() is not none and Storage.set(:local, tour_key, none)
  for number in copy_numbers() { _ = Storage.set(:local, copy_key(number), none) }
  is_emptied
}

fn in_place_of_tour() -> Text? {
  text = try Storage.get(:local, tour_key)
  if json.try_decode<Tour>(text) is none { text } else { none }
}

fn copy_key(number: Int) -> Text {
  if number == 1 { first_copy } else { "{first_copy}.{number}" }
}

fn copy_numbers() -> List<Int> {
  Storage.keys(:local).filter_map(key => {
    if key == first_copy { 1 } else { key.strip_prefix("{first_copy}.")?.to_int() }
  })
}
