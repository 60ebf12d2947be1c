import ./samples { hearing_in, tour_of }

test "a new language ranks above more paths, which rank above relief" {
  free = ["B english=venda", "C english=zulu", "D english>sign", "E english=sign"]
  tour = tour_of([hearing_in("Giyani", 1, needs: [:zulu, :sign])], booked: ["A"], free: free)
  found = prospects(tour, tour.hearings[0])
  expect found.map(it => it.person.name) == ["E", "D", "C", "B"]
  expect found[0].gains == [:sign] and found[0].more_paths == 4
  expect found[1].gains == [] and found[1].more_paths == 2
  expect found[2].relieves.map(it => it.name) == ["A"] and not found[3].helps()
}

test "a booking that would take another language's interpreter says so" {
  giyani = hearing_in("Giyani", 1, needs: [:xhosa, :zulu])
  tour = tour_of([giyani], booked: ["A english>xhosa english=zulu"], free: ["B xhosa>english"])
  found = prospects(tour, tour.hearings[0])
  expect found[0].gains == [:xhosa] and found[0].displaces == [:zulu]
}

test "someone who'd be missed elsewhere ranks below someone who wouldn't, though they'd mend more" {
  hearings = [hearing_in("Giyani", 1, "9-13"), hearing_in("Giyani", 1, "12-15")]
  var tour = tour_of(hearings, free: ["Thandi", "Sipho english>zulu"])
  tour.assign(tour.interpreters[0].id, tour.hearings[1].id)

  found = prospects(tour, tour.hearings[0])
  expect found.map(it => it.person.name) == ["Sipho", "Thandi"]
  expect found[1].gains == [:zulu] and found[1].would_miss == [tour.hearings[1]]
}
