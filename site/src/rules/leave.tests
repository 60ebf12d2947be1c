import json
import ./review { Review, review_all }
import ./samples { days, give_to, hearing_in, send_away, usual_tour }
import ./staffing
import ./tour { Tour }
import ./travel
import ./wording

fn counted(tour: Tour) -> List<Text> {
  review_all(tour).map(it => it.counted().map(person => person.name).join(" "))
}

fn worst(found: Review) -> Text {
  "{wording.headline(found.findings[0])}. {wording.explanation(found.findings[0])}"
}

test "a booking on a day away isn't counted, and doesn't keep someone from another" {
  var tour = usual_tour([hearing_in("Mthatha", 8), hearing_in("Upington", 9)])
  send_away(edit tour, "Anna", [days(each(5, 8), 8)])
  expect counted(tour) == ["Ben", "Anna"]
  expect worst(review_all(tour)[0])
    == "Anna is away. This is one of their days away, so they aren't counted."

  send_away(edit tour, "Anna", [days(5, 7), days(10, 12)])
  expect counted(tour) == ["Anna Ben", ""]
}

test "a day away isn't travelling time, for that person alone" {
  var tour = usual_tour([hearing_in("Cape Town", 1), hearing_in("Polokwane", 3)])
  expect review_all(tour).all(it => it.status() == :ready)
  send_away(edit tour, "Anna", [days(2, 2)])
  expect counted(tour) == ["Anna Ben", "Ben"]
  expect worst(review_all(tour)[1])
    == "Anna can't be here. The trip from Cape Town takes 24 h 15 min, with 10 h to do it in because of a day away, so they aren't counted."

  tour.set_travel_time("Cape Town", "Polokwane", 10 * 60)
  expect counted(tour) == ["Anna Ben", "Anna Ben"]

  // The day away isn't what rules this out.
  tour.set_travel_time("Cape Town", "Polokwane", 27 * 60)
  expect worst(review_all(tour)[1])
    == "Anna can't be here. The trip from Cape Town takes 27 h, with 26 h to do it in, so they aren't counted."
}

test "days away can leave no time for an untimed trip, but cost nothing within a town" {
  var tour = usual_tour([
    hearing_in("Elim", 1, "18-21"),
    hearing_in("Elim", 4, "6-21"),
    hearing_in("Giyani", 7, "6-9"),
  ])
  send_away(edit tour, "Anna", [days(2, 3), days(5, 6)])
  expect counted(tour) == ["Anna Ben", "Anna Ben", "Ben"]
  expect worst(review_all(tour)[2])
    == "Anna can't be here. There's no time to travel from Elim because of 2 days away, so they aren't counted."
}

test "an untimed stop doesn't hide a trip that days away rule out" {
  var tour = usual_tour([
    hearing_in("Cape Town", 1, "9-11"),
    hearing_in("Elim", 1, "14-15"),
    hearing_in("Polokwane", 3),
  ])
  send_away(edit tour, "Anna", [days(2, 2)])
  expect counted(tour) == ["Anna Ben", "Anna Ben", "Ben"]
}

test "someone who's away makes no trip to the hearing, so none is asked about" {
  var tour = usual_tour([hearing_in("Elim", 1), hearing_in("Giyani", 3)])
  give_to(edit tour, "Elim", ["Anna"])
  expect staffing.origins_of(tour, tour.hearings[1]) == [tour.hearings[0]]
  send_away(edit tour, "Anna", [days(3, 3)])
  expect staffing.origins_of(tour, tour.hearings[1]) == []
  expect review_all(tour)[1].findings.map(wording.headline)
    == ["Anna is away", "Ben has no relief partner"]
}

type Day = Int where 1 <= it <= 12

test "periods in any order, and overlapping, take just their own days from a trip" (
  ends: List<(Day, Day)>,
) {
  away = ends.map(((a, b)) => days(min(a, b), max(a, b)))
  var hours = 0
  for day in 3..=9 {
    if ends.any(((a, b)) => min(a, b) <= day <= max(a, b)) { continue }
    hours += if day == 3 { 6 } else if day == 9 { 4 } else { 16 }
  }

  (from, to) = (hearing_in("Giyani", 3), hearing_in("Musina", 9))
  expect travel.minutes_available(from, to, away: away) == hours * 60
}

test "an older tour opens with nobody away, and one with a backward period is refused" {
  var tour = usual_tour([])
  older = json.encode(tour).replace(`,"away":[]`, "")
  expect not older.contains("away") and json.try_decode<Tour>(older) == tour

  send_away(edit tour, "Anna", [days(5, 8)])
  expect json.try_decode<Tour>(json.encode(tour)) == tour
  expect json.try_decode<Tour>(json.encode(tour).replace("03-08", "03-04")) is none
}
