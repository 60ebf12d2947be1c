import ./language { Language }
import ./samples { hearing_in, tour_of }

pub fn advertised(tour: Tour) -> List<List<Language>> {
  tour.hearings.map(hearing => coverage_at(tour, hearing).advertised())
}

test "a language isn't advertised on the strength of someone who's in another hall" {
  var tour =
    tour_of([hearing_in("Durban", 1, "9-13"), hearing_in("Durban", 1, "12-15")], booked: ["Thandi"])
  expect advertised(tour) == [[:english, :zulu], [:english]]
  tour.unassign(1, tour.hearings[0].id)
  expect advertised(tour) == [[:english], [:english, :zulu]]
}

test "a flight lets someone be counted where a drive didn't" {
  var tour = tour_of(
    [hearing_in("Durban", 1, "9-13"), hearing_in("Cape Town", 2, "9-15")],
    booked: ["Thandi"],
  )
  expect advertised(tour) == [[:english, :zulu], [:english]]
  tour.set_travel_time("Cape Town", "Durban", 240)
  expect advertised(tour) == [[:english, :zulu], [:english, :zulu]]
  tour.set_travel_time("Durban", "Cape Town", none)
  expect advertised(tour) == [[:english, :zulu], [:english]]
}

test "a stop that isn't on the map doesn't get someone from Musina to Cape Town overnight" {
  (musina, cape_town) = (hearing_in("Musina", 1, "9-12"), hearing_in("Cape Town", 2, "9-13"))
  expect advertised(tour_of([musina, cape_town], booked: ["Thandi"]))
    == [[:english, :zulu], [:english]]
  hearings = [musina, hearing_in("Elim", 1, "15-18"), cape_town]
  expect advertised(tour_of(hearings, booked: ["Thandi"]))
    == [[:english, :zulu], [:english, :zulu], [:english]]
}
