import ./samples { days, give_to, hearing_in, send_away, time_shortcut_by_durban, tour_of }

fn proposing(tour: Tour, town: Str, names: [Str]) -> Proposal? {
  hearing = tour.hearings.first_where(it => it.town == town) else panic("it's on the tour")
  people = tour.interpreters.filter(it => names.has(it.name))
  Proposal.checked(tour, people.map(it => Booking { person_id: it.id, hearing_id: hearing.id }))
}

test "a booking can't be proposed if it wouldn't be counted, or would cost another" {
  var tour =
    tour_of([hearing_in("Mthatha", 8), hearing_in("Upington", 9)], free: ["Anna", "Ben", "Cleo"])
  give_to(edit tour, "Upington", ["Anna", "Ben"])
  expect proposing(tour, "Mthatha", ["Anna"]) is none
  expect proposing(tour, "Mthatha", ["Cleo"]) is not none
  send_away(edit tour, "Cleo", [days(8, 8)])
  expect proposing(tour, "Mthatha", ["Cleo"]) is none
}

test "nor if it would have someone counted where they weren't" {
  var tour = tour_of(
    [hearing_in("Musina", 1), hearing_in("Durban", 2), hearing_in("Paarl", 3)],
    free: ["Anna"],
  )
  give_to(edit tour, "Musina", ["Anna"])
  give_to(edit tour, "Paarl", ["Anna"])
  time_shortcut_by_durban(edit tour)
  expect proposing(tour, "Durban", ["Anna"]) is none
}

test "nor if it would take a language off the notice" {
  people = ["Anna english=zulu sepedi=venda", "Ben english=sepedi", "Cleo"]
  var tour = tour_of([hearing_in("Thohoyandou", 1, needs: [:venda, :zulu])], free: people)
  give_to(edit tour, "Thohoyandou", ["Anna"])
  expect proposing(tour, "Thohoyandou", ["Ben"]) is none

  proposal = proposing(tour, "Thohoyandou", ["Ben", "Cleo"]) else panic("it costs nothing")
  shown = proposal.outcomes()[0]
  expect shown.added.map(it => it.name) == ["Ben", "Cleo"] and shown.gained == [:venda]
}

test "a proposal is booked on the tour that it was made for, and on no other" {
  var tour = tour_of([hearing_in("Durban", 1)], free: ["Anna", "Ben"])
  proposal = proposing(tour, "Durban", ["Anna"]) else panic("it costs nothing")
  expect proposal.book(edit tour) and tour.hearings[0].team == [1]
  tour.assign(2, 3)
  expect not proposal.book(edit tour) and tour.hearings[0].team == [1, 2]
}

test "the roster carries a language by anyone on it, within that hearing's relays" {
  var tour = tour_of([], free: ["Anna english=sepedi", "Ben sepedi=venda", "Cleo english>sign"])
  send_away(edit tour, "Anna", [days(1, 1)])
  hearing = hearing_in("Thohoyandou", 1, needs: [:sepedi, :venda, :sign])
  expect roster_can_carry(tour, hearing, :venda) and not roster_can_carry(tour, hearing, :sign)
  expect not roster_can_carry(tour, Hearing { ..hearing, relays: 0 }, :venda)
}
