// Gives each seat its own person. Seats and people are known only by their positions.

// `candidates` has, for each seat, the people who could take it, the preferred ones first. Returns
// who takes each seat, or none if there's no way to fill them all.
pub fn fill_seats(candidates: [List<Int>]) -> List<Int>? {
  var seat_of = Map<Int, Int>()
  for seat in 0..candidates.size {
    var asked = Set<Int>()
    if not fill(seat, candidates, edit seat_of, edit asked) { return none }
  }

  var holders = List.filled(candidates.size, 0)
  for person, seat in seat_of { holders[seat] = person }
  holders
}

// Takes someone who's free, or else someone whose own seat can be filled by another.
fn fill(
  seat: Int,
  candidates: [List<Int>],
  edit seat_of: Map<Int, Int>,
  edit asked: Set<Int>,
) -> Bool {
  if candidates[seat].first_where(person => not seat_of.has(person)) is some(free) {
    seat_of[free] = seat
    return true
  }

  for person in candidates[seat] {
    if asked.has(person) { continue }
    asked.add(person)
    held = seat_of.get(person) else panic("none of this seat's candidates is free")
    if fill(held, candidates, edit seat_of, edit asked) {
      seat_of[person] = seat
      return true
    }
  }

  false
}

test "people move over to make room" {
  expect fill_seats([[0, 1], [1, 2], [0]]) == [1, 2, 0]
  expect fill_seats([[0, 1], [0, 1], [1, 0]]) is none
  expect fill_seats([]) == []
}
