import json
import test_tabs { BrowserTab, css, open_tab }
import ../rules/samples { hearing_in, tour_of }
import ../saved_tours { open_tour, saved_tour, store_text }

with test_tabs

test "a time goes to the towns that it was typed for, though another tab changes the leg" {
  (first, second) = (open_tab("/"), open_tab("/"))
  first.click("Set the time from Mthatha to Upington")
  first.type("Hours", "6")
  second.click("Mthatha")
  second.click("Remove")
  first.click("Save time")
  expect saved_tour(first).times.map(it => "{it.from} {it.to} {it.minutes}")
    == ["Mthatha Upington 405"]
}

test "a time that's nothing, negative or huge is refused" {
  (hours, minutes) = each(("", ""), ("-1", "90"), ("101", "0"), ("9007199254740991", "0"))
  tab = open_tab("/")
  tab.click("Set the time from Mthatha to Upington")
  tab.type("Hours", hours)
  tab.type("Minutes", minutes)
  tab.click("Save time")
  expect tab.is_visible("Give a time from 1 minute to 100 hours.")
}

fn enter_time(tab: BrowserTab, hours: Str, minutes: Str) {
  tab.click("Set the time from Cape Town to Durban")
  tab.type("Hours", hours)
  tab.type("Minutes", minutes)
  tab.click("Save time")
}

test "a time may be all minutes, or as much as 100 hours, but not a minute more" {
  hearings = [hearing_in("Cape Town", 1), hearing_in("Durban", 8)]
  tab = open_tour(tour_of(hearings, booked: ["Anna", "Ben"]))
  enter_time(tab, "", "90")
  expect tab.texts(css(".leg p")) == ["1 h 30 min as entered, with 106 h to do it in · 2 going on"]

  longest: List<Text> = ["100 h as entered, with 106 h to do it in · 2 going on"]
  enter_time(tab, "100", "0")
  expect tab.texts(css(".leg p")) == longest
  enter_time(tab, "100", "1")
  expect tab.is_visible("Give a time from 1 minute to 100 hours.")
  tab.click("Cancel")
  expect tab.texts(css(".leg p")) == longest
}

test "of two saved times for one trip the older is used, and neither outlasts a new one" {
  var tour = tour_of([hearing_in("Cape Town", 1), hearing_in("Durban", 2)], booked: ["Anna", "Ben"])
  tour.set_travel_time("Respelt", "Durban", 2 * 60)
  tour.set_travel_time("Cape Town", "Durban", 15 * 60)
  tab = open_tab("/")

  // Only an older version of the page could have saved both.
  store_text(tab, json.encode(tour).replace("Respelt", "Cape\u{a0}Town"))
  tab.reload()
  expect tab.texts(css(".leg p")) == ["2 h as entered, with 10 h to do it in · 2 going on"]
  enter_time(tab, "3", "0")
  expect tab.texts(css(".leg p")) == ["3 h as entered, with 10 h to do it in · 2 going on"]
  tab.click("Set the time from Cape Town to Durban")
  tab.click("Forget this time")
  expect tab.texts(css(".leg p")) == ["About 20 h by road, with 10 h to do it in · 2 can't make it"]
}
