import test_tabs { BrowserTab, css, open_tab }
import ../rules/samples { hearing_in, tour_of }
import ../saved_tours { open_tour }

with test_tabs

test "each hearing that someone comes from is listed once, and the first has none" {
  tab = open_tab("/")
  tab.click("Khayelitsha")

  // Lerato never gets to Upington, so she comes from Mthatha, as three others do.
  expect tab.texts(css(".arrivals strong"))
    == ["From Mthatha, Mon 8 March 2027", "From Upington, Tue 9 March 2027"]
  expect tab.texts(css(".arrivals small"))[0] == "About 15 h 30 min by road, with 58 h to do it in"
  expect tab.is_visible("Getting here")

  tab.click("Thohoyandou")
  expect not tab.is_visible("Getting here")
}

// The last of these hearings, with Anna and Ben booked for them all.
fn open_last(hearings: [Hearing]) -> BrowserTab {
  tour = tour_of(hearings, booked: ["Anna", "Ben"])
  open_tour(tour, "/hearings/{tour.hearings[hearings.size - 1].id}")
}

const uncounted = css(".team li:has(.badge.danger) strong")

test "after an untimed stop, it also lists the timed trip that keeps the team away" {
  tab = open_last([
    hearing_in("Cape Town", 1, "9-12"),
    hearing_in("Elim", 1, "15-17"),
    hearing_in("Polokwane", 2, "9-12"),
  ])
  expect tab.texts(css(".arrivals :is(strong, small)")) == [
    "From Cape Town, Mon 1 March 2027",
    "About 24 h 15 min by road, with 12 h to do it in",
    "From Elim, Mon 1 March 2027",
    "Travel time unknown, with 7 h to do it in",
  ]
  expect tab.texts(uncounted) == ["Anna", "Ben"]
}

test "after a hearing with no venue, it also lists the other venue that keeps the team away" {
  tab = open_last([
    hearing_in("Durban", 1, "9-12", venue: "City Hall"),
    hearing_in("Durban", 1, "12-12:30"),
    hearing_in("Durban", 1, "12:45-15", venue: "Library"),
  ])
  expect tab.texts(css(".arrivals :is(strong, small)")) == [
    "From Durban, Mon 1 March 2027",
    "Another venue needs an hour to set up, with 45 min to do it in",
    "From Durban, Mon 1 March 2027",
    "Same town",
  ]
  expect tab.texts(uncounted) == ["Anna", "Ben"]
}
