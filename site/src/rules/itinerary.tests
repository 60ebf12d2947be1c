import ./samples { days, hearing_in }

fn towns_attended(bookings: [Hearing]) -> List<Text> {
  Itinerary(bookings, []).attended.map(hearing => hearing.town)
}

test "of two hearings at once, the one that starts first is kept, in whatever order they're given" {
  (early, late) = (hearing_in("Soweto", 1, "9-13"), hearing_in("Soweto", 1, "12-15"))
  expect Itinerary([late, early], [])
    == Itinerary { attended: [early], missed: [Missed { hearing: late, held_by: early }] }
}

test "of two that start together, the one that was added first is kept" {
  bookings = [
    Hearing { ..hearing_in("Soweto", 1, "9-10"), id: 2 },
    Hearing { ..hearing_in("Brits", 1, "9-13"), id: 1 },
  ]
  expect towns_attended(bookings) == ["Brits"]
}

test "a hearing that's missed doesn't stand in the way of the next" {
  bookings = [
    hearing_in("Musina", 1, "9-16"),
    hearing_in("Cape Town", 2, "9-16"),
    hearing_in("Giyani", 3, "9-16"),
  ]
  expect towns_attended(bookings) == ["Musina", "Giyani"]
}

test "past any number of untimed stops, a booking is checked from the last one that's timed" {
  (musina, cape_town) = (hearing_in("Musina", 1, "6-8"), hearing_in("Cape Town", 2, "9-13"))
  bookings = [musina, hearing_in("Elim", 1, "11-12"), hearing_in("Hamburg", 1, "15-16"), cape_town]
  expect Itinerary(bookings, []).missed == [Missed { hearing: cape_town, held_by: musina }]

  // A flight from either stop beats the road, though the next trip is untimed.
  flight = TravelTime { from: each("Elim", "Hamburg"), to: "Cape Town", minutes: 240 }
  expect Itinerary(bookings, [flight]).attended == bookings
}

test "a trip of unknown length doesn't cost a booking" {
  bookings = [hearing_in("Musina", 1, "9-16"), hearing_in("Elim", 2, "9-16")]
  expect towns_attended(bookings) == ["Musina", "Elim"]
  expect towns_attended([]) == []
}

test "a short hearing with no venue doesn't excuse the hour between two that name theirs" {
  (hall, blank) =
    (hearing_in("Durban", 1, "9-12", venue: "City Hall"), hearing_in("Durban", 1, "12-12:30"))
  library = hearing_in("Durban", 1, "12:59-15", venue: "Library")
  itinerary = Itinerary([hall, blank, library], [])
  expect itinerary.missed == [Missed { hearing: library, held_by: hall }]
  expect itinerary.origins(library, []) == [hall, blank]
  expect Itinerary([hall, blank, hearing_in("Durban", 1, "13-15", venue: "Library")], []).missed
    == []
}

test "each hearing is attended, or has its own reason why not" {
  (away, kept) = (hearing_in("Mthatha", 8), hearing_in("Upington", 9))
  (too_far, other) = (hearing_in("Musina", 10), hearing_in("Durban", 20))
  itinerary = Itinerary([too_far, kept, away], [], away: [days(8, 8)])
  expect [away, kept, too_far, other].map(it => itinerary.attendance(it))
    == [:away, :counted, :held_up(kept), :not_booked]
}
