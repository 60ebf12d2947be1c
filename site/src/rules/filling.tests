import ../example
import ./hearing { Hearing }
import ./samples { days, give_to, send_away, sitting, tour_with }

// Who'd be added to each hearing, in the tour's order.
fn added(tour: Tour, unticked: [Int] = []) -> List<Text> {
  propose(tour, unticked: unticked)
    .outcomes()
    .map(it => it.added.map(person => person.name).join(" "))
}

test "the example gets five bookings, and then no more" {
  expect added(example.tour())
    == ["", "Ridwaan Isaacs", "Bongani Shongwe", "Teboho Moloi", "Zanele Khoza Farah Adams", ""]
  filled = propose(example.tour()).after
  expect propose(filled).after == filled
}

test "an empty tour, or an empty roster, gets nobody" {
  expect added(tour_with(["Anna"], [])) == []
    and added(tour_with([], [sitting("Durban", 1)])) == [""]
}

test "every notice comes before any relief, and the first hearing wins a tie unless it's unticked" {
  hearings = [sitting("Durban", 1), sitting("Cape Town", 1)]
  expect added(tour_with(["Anna", "Ben", "Cleo"], hearings)) == ["Anna Cleo", "Ben"]
  tour = tour_with(["Anna"], hearings)
  expect added(tour) == ["Anna", ""]
    and added(tour, unticked: [tour.hearings[0].id]) == ["", "Anna"]

  // The tour goes by date, whatever order its hearings were added in.
  expect added(tour_with(["Anna"], [sitting("Upington", 9), sitting("Mthatha", 8)])) == ["Anna", ""]
}

test "nobody is booked who'd then miss a later hearing" {
  var tour = tour_with(["Anna"], [sitting("Mthatha", 8), sitting("Upington", 9)])
  give_to(edit tour, "Upington", ["Anna"])
  expect added(tour) == ["", ""]
}

test "someone who's kept away is made up for, and nobody is booked across their own days away" {
  var tour = tour_with(["Anna", "Ben", "Cleo"], [sitting("Cape Town", 1), sitting("Polokwane", 3)])
  send_away(edit tour, "Anna", [days(2, 2)])
  expect added(tour) == ["Anna Ben", "Ben Cleo"]
  for town in ["Cape Town", "Polokwane"] { give_to(edit tour, town, ["Anna", "Ben"]) }
  expect added(tour) == ["", "Cleo"]
  send_away(edit tour, "Cleo", [days(3, 9)])
  expect added(tour) == ["", ""]
}

test "of people who tie, it prefers those with another booking, though their trip is untimed" {
  var tour =
    tour_with(["Anna", "Ben", "Cleo", "Dumi"], [sitting("Elim", 1), sitting("Polokwane", 3)])
  give_to(edit tour, "Polokwane", ["Cleo", "Dumi"])
  expect added(tour) == ["Cleo Dumi", ""]
}

test "then it goes by name, whatever the capitals and accents" {
  expect added(tour_with(["Zodwa", "Émile", "Farah", "anna"], [sitting("Durban", 1)]))
    == ["Émile anna"]
}

test "one person who does a whole job goes before two who'd each do half" {
  var tour =
    tour_with(["Anna english>zulu", "Ben zulu>english", "Cleo", "Dumi"], [sitting("Durban", 1)])
  give_to(edit tour, "Durban", ["Dumi"])
  expect added(tour) == ["Cleo"]
}
