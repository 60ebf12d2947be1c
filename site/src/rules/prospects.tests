import ./samples { directions, hearing_in, team_of }

// The first `booked` people are on the hearing's team.
fn prospects_among(skills: [Str], booked: Int, needs: [Language]) -> List<Prospect> {
  var tour = Tour("Test"), team = List<Int>()
  for person in team_of(skills) {
    team.push(tour.add_interpreter(person.name, person.directions))
  }

  tour.add_hearing(Hearing { ..hearing_in("Giyani", 1, "9-13"), needs, team: team[..booked] })
  prospects(tour, tour.hearings[0])
}

test "a new language ranks above more paths, which rank above relief" {
  skills = ["english=zulu", "english=venda", "english=zulu", "english>sign", "english=sign"]
  found = prospects_among(skills, 1, [:zulu, :sign])
  expect found.map(it => it.person.name) == ["E", "D", "C", "B"]
  expect found[0].gains == [:sign] and found[0].more_paths == 4
  expect found[1].gains == [] and found[1].more_paths == 2
  expect found[2].relieves.map(it => it.name) == ["A"] and not found[3].helps()
}

test "a booking that would take another language's interpreter says so" {
  found = prospects_among(["english>xhosa english=zulu", "xhosa>english"], 1, [:xhosa, :zulu])
  expect found[0].gains == [:xhosa] and found[0].displaces == [:zulu]
}

test "someone who'd be missed elsewhere ranks below someone who wouldn't, though they'd mend more" {
  var tour = Tour("Test")
  wanted = tour.add_interpreter("Thandi", directions("english=zulu"))
  tour.add_interpreter("Sipho", directions("english>zulu"))
  tour.add_hearing(hearing_in("Giyani", 1, "9-13"))
  tour.add_hearing(Hearing { ..hearing_in("Giyani", 1, "12-15"), team: [wanted] })

  found = prospects(tour, tour.hearings[0])
  expect found.map(it => it.person.name) == ["Sipho", "Thandi"]
  expect found[1].gains == [:zulu] and found[1].would_miss == [tour.hearings[1]]
}
