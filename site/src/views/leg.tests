import random
import test_tabs { BrowserTab, css, open_tab, role }
import ../rules/hearing { Hearing }
import ../rules/samples { days, give_to, hearing_in, send_away, tour_of, usual_tour }
import ../rules/staffing
import ../rules/tour { Tour }
import ../rules/travel { TripMinutes }
import ../saved_tours { open_tour }

with test_tabs

test "each leg says how long it takes, how long there is, and who makes it" {
  legs = open_tab("/").texts(css(".leg p"))
  expect legs.size == 5
  expect legs[0] == "About 2 h 30 min by road, with 10 h to do it in · 4 going on"
  expect legs[3] == "About 12 h 45 min by road, with 10 h to do it in · 1 can't make it"

  // Lerato is booked for both of the last two, but never gets to the first of them.
  expect legs[4].ends_with("with 42 h to do it in · 2 going on")
}

test "a flight gets an interpreter there, until it's forgotten" {
  tab = open_tab("/")
  tab.click("Set the time from Mthatha to Upington")
  expect (tab.value("Hours"), tab.value("Minutes")) == ("12", "45")
  tab.type("Hours", "6")
  tab.type("Minutes", "")
  tab.click("Save time")
  expect tab.texts(css(".leg p"))[3] == "6 h as entered, with 10 h to do it in · 1 going on"
  expect tab.texts(css(".withheld s")) == ["Sesotho"] and tab.count(css(".blocked")) == 0

  tab.click("Set the time from Mthatha to Upington")
  tab.click("Forget this time")
  expect tab.texts(css(".withheld s")) == ["Sesotho", "SASL"]
}

test "a town that isn't on the map is a warning until its trip is timed" {
  tab = open_tab("/")
  tab.click("Thohoyandou")
  tab.click("Edit")
  tab.type("Town", "Elim")
  tab.click("Save hearing")
  tab.click(role(:link, "Tour"))
  expect tab.is_visible("1 hearing is in a town that isn't on this map.")
  expect tab.count(css(".leg.unchecked")) == 1

  tab.click(role(:link, "Notice"))
  expect tab.texts(css(".caution > *"))[..2]
    == ["Polokwane", "The trip from Elim hasn't been checked."]

  tab.click(role(:link, "Polokwane"))
  expect tab.is_visible("The trip from Elim hasn't been checked")
  tab.click("Enter the travel time")
  tab.type("Hours", "2")
  tab.click("Save time")
  expect tab.texts(css(".findings strong")) == ["Annelie van Wyk has no relief partner"]
}

test "someone who's too far away beyond an untimed stop isn't going on, until that trip is timed" {
  hearings = [
    hearing_in("Musina", 1, "9-12"),
    hearing_in("Elim", 1, "15-18"),
    hearing_in("Cape Town", 2, "9-12"),
  ]
  tab = open_tour(tour_of(hearings, booked: ["Thandi"]))
  expect tab.texts(css(".leg.blocked p"))
    == ["Travel time unknown, with 6 h to do it in · 1 can't make it"]

  tab.click(role(:link, "Cape Town"))
  expect tab.is_visible(
    "The trip from Musina takes 27 h, with 12 h to do it in, so they aren't counted."
  )
  expect tab.is_visible("The trip from Elim hasn't been checked")
  tab.click(css(".findings [data-severity=warning] button"))
  tab.type("Hours", "5")
  tab.click("Save time")
  expect tab.texts(css(".findings strong"))
    == ["The earlier trip from Musina to Elim hasn't been checked", "Thandi has no relief partner"]
}

test "a trip that's too long can be timed from the hearing that it spoils" {
  tab = open_tab("/")
  tab.click("Upington")
  tab.click("Enter the travel time")
  expect tab.is_visible("Mthatha to Upington")
  tab.type("Hours", "9")
  tab.click("Save time")
  expect tab.texts(css(".findings strong")) == ["Lerato Mokoena has no relief partner"]
}

test "a time that was entered for a trip that skips a hearing can be put right" {
  stops = [("Durban", 1), ("Cape Town", 2), ("Giyani", 1), ("Musina", 2)]
  var tour =
    tour_of(stops.map(((town, day)) => hearing_in(town, day, "9-13")), free: ["Thandi", "Sipho"])
  for town in ["Durban", "Cape Town"] { give_to(edit tour, town, ["Thandi"]) }
  for town in ["Giyani", "Musina"] { give_to(edit tour, town, ["Sipho"]) }

  tab = open_tour(tour)
  tab.click(role(:link, "Cape Town"))
  tab.click("Enter the travel time")
  tab.type("Hours", "1")
  tab.click("Save time")
  tab.reload()
  expect tab.count(css(".withheld")) == 0

  tab.click("Set the time from Durban to Cape Town")
  tab.type("Hours", "18")
  tab.click("Save time")
  expect tab.texts(css(".withheld s")) == ["isiZulu"]
}

fn counted_with(take tour: Tour, a: Str, b: Str, minutes: TripMinutes) -> List<List<Int>> {
  tour.set_travel_time(a, b, minutes)
  tour.hearings.map(hearing => staffing.present_at(tour, hearing).map(person => person.id))
}

test "any time that decides who's counted can be changed, however the teams crisscross" {
  set_time_limit(120s)
  var rng = random.new(u64(each(0..8))), tour = tour_of([], free: ["A", "B", "C"])
  people = tour.interpreters.map(it => it.id)
  var stops: List<Text> = ["Giyani", "Musina", "Elim", "Durban", "Polokwane", "Ulundi"]
  rng.shuffle(edit stops)
  for at, town in stops {
    team = people.filter(_ => rng.below(3) > 0)
    tour.add_hearing(Hearing { ..hearing_in(town, 1 + at, "9-13"), team })
  }

  tab = open_tour(tour)
  var deciding = List<Text>()
  for at, to in stops {
    for from in stops[..at].filter(it => travel.length_between(it, to, []) != :unknown) {
      if counted_with(copy tour, from, to, 1) != counted_with(copy tour, from, to, 6000) {
        deciding.push("Set the time from {from} to {to}")
      }
    }
  }

  expect not deciding.is_empty()
  for address in ["/"] + tour.hearings.map(hearing => "/hearings/{hearing.id}") {
    tab.visit(address)
    deciding.retain(button => not tab.is_visible(button))
  }

  expect deciding == []
}

fn after_city_hall(venue: Str, starts: Str) -> BrowserTab {
  tour = usual_tour([
    hearing_in("Johannesburg", 1, "9-12", venue: "City Hall"),
    hearing_in("Johannesburg", 1, "{starts}-15", venue: venue),
  ])
  open_tour(tour)
}

test "with 59 minutes before another venue, every screen says that the team can't make it" {
  tab = after_city_hall("Alexandra Sports Centre", "12:59")
  trip = "Another venue needs an hour to set up, with 59 min to do it in"
  expect tab.texts(css(".leg.blocked p")) == ["{trip} · 2 can't make it"]
  expect tab.texts(css(".language:not(.withheld)")) == ["English", "isiZulu", "English"]

  // No travel time would mend it, so none is asked for.
  expect tab.count(css(".leg button")) == 0
  tab.click(css(".stop[data-status=has_problems] a"))
  expect tab.count(css(".findings button, .arrivals button")) == 0
  expect tab.texts(css(".arrivals small")) == [trip]
  expect tab.texts(css(".findings strong"))[..2] == ["Anna can't be here", "Ben can't be here"]
  expect tab.texts(css(".findings p"))[0]
    == "They're at City Hall until 12:00, and another venue needs an hour to set up, so they aren't counted."

  tab.click("Take Anna off the team")
  tab.click("Book an interpreter")
  expect tab.texts(css(".prospects .warning")) == ["Can't get here from City Hall"]
  tab.click("Book Cleo")
  tab.click("Done")
  tab.click(css(".others a:first-child"))
  tab.click("Book an interpreter")
  expect tab.texts(css(".prospects .danger")) == ["Would miss Alexandra Sports Centre"]

  tab.visit("/sheets?by=interpreter")
  expect tab.texts(css(".call > .muted")) == ["After Johannesburg: {trip}."]
}

test "both hearings are ready with an hour between venues, or with no change of venue" {
  (venue, starts, trip) = each(
    (
      "Alexandra Sports Centre",
      "13:00",
      "Another venue needs an hour to set up, with 1 h to do it in",
    ),
    ("city hall", "12:00", "Same town"),
    ("", "12:00", "Same town"),
  )
  tab = after_city_hall(venue, starts)
  expect tab.texts(css(".stop .badge")) == ["Ready", "Ready"]
  expect tab.texts(css(".leg p")) == ["{trip} · 2 going on"]
}

test "a venue that's pasted with a no-break space is the same venue" {
  hearings = [
    hearing_in("Durban", 1, "9-12", venue: "City Hall"),
    hearing_in("Durban", 1, "12:30-15", venue: "City\u{a0}Hall"),
  ]
  tab = open_tour(usual_tour(hearings))
  expect tab.texts(css(".leg p")) == ["Same town · 2 going on"]
  expect tab.texts(css(".stop .badge")) == ["Ready", "Ready"]
}

fn with_anna_away_on(day: Int) -> BrowserTab {
  var tour = usual_tour([hearing_in("Cape Town", 1), hearing_in("Polokwane", 3)])
  send_away(edit tour, "Anna", [days(day, day)])
  open_tour(tour)
}

test "a day away on the road stops one person, and her sheet has her own time for the trip" {
  tab = with_anna_away_on(2)
  road = "About 24 h 15 min by road"
  expect tab.texts(css(".leg.blocked p")) == ["{road}, with 26 h to do it in · 1 can't make it"]
  tab.visit("/sheets?by=interpreter")
  expect tab.texts(css(".call > .muted")) == [
    "After Cape Town: {road}, with 10 h to do it in because of a day away.",
    "After Cape Town: {road}, with 26 h to do it in.",
  ]
}

test "someone who's away for a hearing is given no trip to it, and the booking list says so" {
  tab = with_anna_away_on(3)
  expect tab.texts(css(".worst")) == ["Anna is away"]
  tab.visit("/sheets?by=interpreter")
  expect tab.texts(css(".sheet:nth-of-type(1) .call > :is(.muted, .danger)"))
    == ["You're away on this day, so you aren't counted."]

  tab.click(role(:link, "Tour"))
  tab.click("Polokwane")
  tab.click("Take Anna off the team")
  tab.click("Book an interpreter")
  expect tab.texts(css(".prospects strong")) == ["Cleo", "Dumi", "Anna"]
  expect tab.texts(css(".prospects .badge")) == ["Relieves Ben", "Relieves Ben", "Away that day"]
}
