import test_tabs { BrowserTab, css, open_blank_tab, role }
import ../rules/samples { give_to, hearing_in, usual_tour }
import ../rules/tour { Tour }
import ../saved_tours { open_tour }

with test_tabs

const earlier_trip = "The earlier trip from Cape Town to Polokwani hasn't been checked"

fn misspelt_tour() -> Tour {
  var tour = usual_tour([
    hearing_in("Cape Town", 1, "9-12"),
    hearing_in("Polokwani", 1, "14-17"),
    hearing_in("Musina", 2, "10-12"),
    hearing_in("Thohoyandou", 3, "10-12"),
  ])
  tour.set_travel_time("Polokwani", "Musina", 150)
  tour
}

// Uses the button on that hearing's one warning, and goes back to the tour.
fn time_from_warning(tab: BrowserTab, town: Str, trip: Str, hours: Str) {
  tab.click(role(:link, town))
  tab.click("Enter the travel time")
  expect tab.texts(css("dialog h2")) == [trip]
  tab.type("Hours", hours)
  tab.click("Save time")
  tab.click(role(:link, "Tour"))
}

test "an untimed trip's warning follows the team, and costs no language" {
  tab = open_tour(misspelt_tour())
  warnings: List<Text> = ["The trip from Cape Town hasn't been checked", earlier_trip, earlier_trip]
  expect tab.texts(css(".stats dd")) == ["1 of 4", "8 of 8", "0", "3"]
  expect tab.texts(css(".worst")) == warnings
  tab.visit("/sheets")
  expect tab.texts(css(".findings strong")) == warnings

  tab.visit("/notice")
  expect tab.texts(css(".caution a")) == ["Polokwani", "Musina", "Thohoyandou"]
  expect tab.texts(css(".caution p")) == warnings.map(it => "{it}.")
  expect tab.texts(css(".offer")).count(it => it == "You can take part in English or isiZulu.") == 4
  tab.set_printing(true)
  expect tab.has_text(css("body"), "Musina") and not tab.has_text(css("body"), "checked")
}

test "timing the earlier trip from a later hearing makes them all ready, if it's short" {
  tab = open_tour(misspelt_tour())
  time_from_warning(tab, "Thohoyandou", "Cape Town to Polokwani", "1")
  expect tab.texts(css(".stats dd")) == ["4 of 4", "8 of 8", "0", "0"]
}

test "if the earlier trip is long, the team is only counted where it can get to" {
  tab = open_tour(misspelt_tour())
  time_from_warning(tab, "Thohoyandou", "Cape Town to Polokwani", "24")
  expect tab.texts(css(".stop[data-status=ready] h2")) == ["Cape Town", "Thohoyandou"]
  for (town, trip, absent) in [
    ("Polokwani", "24 h as entered, with 1 h to do it in", 2),
    ("Musina", "About 27 h by road, with 13 h to do it in", 2),
    ("Thohoyandou", "About 26 h 30 min by road, with 29 h to do it in", 0),
  ] {
    tab.click(role(:link, town))
    expect tab.texts(css(".arrivals small")) == [trip]
    expect tab.count(css(".team .badge", text: "Not counted")) == absent
  }
}

test "another team has no warning, and a hearing with an unchecked trip of its own has no second" {
  var tour = misspelt_tour()
  for town in ["Musina", "Thohoyandou"] { give_to(edit tour, town, ["Cleo", "Dumi"]) }
  tab = open_tour(tour)
  expect tab.texts(css(".stop .badge")) == ["Ready", "1 warning", "Ready", "Ready"]

  tab.click(role(:link, "Thohoyandou"))
  tab.click("Book an interpreter")
  tab.click("Book Anna")
  tab.click("Done")
  expect tab.is_visible("Team of 3") and tab.count(css(".team .badge")) == 0
  expect tab.texts(css("[data-severity=warning] strong"))
    == ["The trip from Polokwani hasn't been checked"]
}

test "once the first of two untimed trips is timed, the warning names the second" {
  stops = [("Cape Town", 1), ("Elim", 3), ("Paarl", 5), ("Worcester", 6)]
  tab = open_tour(usual_tour(stops.map(((town, day)) => hearing_in(town, day))))
  expect tab.texts(css(".stop .badge")) == ["Ready", "1 warning", "1 warning", "1 warning"]
  expect tab.texts(css(".worst")) == [
    "The trip from Cape Town hasn't been checked",
    "The trip from Elim hasn't been checked",
    "The earlier trip from Cape Town to Elim hasn't been checked",
  ]

  time_from_warning(tab, "Worcester", "Cape Town to Elim", "3")
  expect tab.texts(css(".stop .badge")) == ["Ready", "Ready", "1 warning", "1 warning"]
  expect tab.texts(css(".worst"))[1] == "The earlier trip from Elim to Paarl hasn't been checked"
}
