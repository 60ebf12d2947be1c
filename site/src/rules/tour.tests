import json
import ./samples { directions, hearing_in, tour_of }
import ./staffing { advertised }

test "a new time replaces the one that was entered with other capitals, and no other" {
  var tour = Tour("Test")
  tour.set_travel_time("Elim", "Giyani", 60)
  tour.set_travel_time("Elim", "Musina", 120)
  tour.set_travel_time("ELIM", "giyani", 90)
  expect tour.times.map(entered => Int(entered.minutes)) == [120, 90]
}

test "assigning someone twice books them once, and removing them takes them off every team" {
  var tour = tour_of([hearing_in("Durban", 1, "9-13")], booked: ["Thandi"])
  tour.assign(1, 2)
  expect tour.hearings[0].team == [1]
  tour.remove_interpreter(1)
  tour.assign(1, 2)
  expect tour.hearings[0].team == [] and advertised(tour) == [[:english]]
}

test "a tour reads back as it was saved, but not if two of its hearings share an id" {
  tour =
    tour_of([hearing_in("Durban", 1, "9-13"), hearing_in("Ulundi", 2, "9-13")], booked: ["Thandi"])
  saved = json.encode(tour)
  expect json.try_decode<Tour>(saved) == tour
  expect json.try_decode<Tour>(saved.replace(`"id":3`, `"id":2`)) is none
}

test "a file has its travel times under the name that they've always had" {
  saved = `{"name":"Old","interpreters":[],"hearings":[],"trips":[{"from":"Elim","to":"Giyani","minutes":60}],"next_id":1}`
  tour = json.decode<Tour>(saved)
  expect tour.times == [TravelTime { from: "Elim", to: "Giyani", minutes: 60 }]
  expect json.encode(tour) == saved
}

test "someone new doesn't inherit a booking that a file made for a stranger" {
  saved = json.encode(tour_of([hearing_in("Durban", 1, "9-13")], booked: ["Thandi"]))
    .replace(`"team":[1]`, `"team":[3]`)
  var tour = json.decode<Tour>(saved)
  expect tour.add_interpreter("Sipho", directions("english=zulu")) == 3
  expect advertised(tour) == [[:english]]
}

test "a file is refused if a hearing ends as it starts, or two people share an id" {
  var tour = tour_of([hearing_in("Durban", 1, "9-13")], booked: ["Thandi"])
  tour.add_interpreter("Sipho", directions("english>zulu"))
  saved = json.encode(tour)
  expect json.try_decode<Tour>(saved.replace("13:00", "09:01")) is not none
  expect json.try_decode<Tour>(saved.replace("13:00", "09:00")) is none
  expect json.try_decode<Tour>(saved.replace(`"id":3`, `"id":1`)) is none
}
