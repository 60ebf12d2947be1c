import json
import test_tabs { BrowserTab, css, open_tab, role }
import ../rules/samples { hearing_in, tour_of }
import ../saved_tours { open_file, open_tour }

with test_tabs

test "a new tour starts empty on every screen, and Undo brings the old one back" {
  tab = open_tab("/")
  tab.click("Start your own tour")
  expect tab.is_disabled("Start")
  tab.type("Name of the tour", "Land hearings")
  tab.click("Start")
  expect tab.texts(css("h1")) == ["Land hearings"] and not tab.is_visible("Start your own tour")
  expect tab.is_visible("This tour has no hearings yet")
  for (screen, words) in [
    ("Interpreters", "Nobody is on the roster yet."),
    ("Team sheets", "Sheets appear here once there are hearings and teams."),
    ("Notice", "The notice appears here once the tour has a hearing."),
  ] {
    tab.click(css("nav a", text: screen))
    expect tab.is_visible(words)
  }

  tab.click("Undo")
  expect tab.count(css(".entry")) == 6
}

test "the next tour keeps the roster, and the example can be loaded again" {
  tab = open_tab("/")
  tab.click("File")
  tab.click("Rename the tour…")
  tab.type("Name of the tour", "First round")
  tab.click("Rename")
  tab.click("File")
  tab.click("Start a new tour…")
  tab.type("Name of the tour", "Second round")
  tab.click("Start")
  tab.click(css("nav a", text: "Interpreters"))
  expect tab.count(css(".who")) == 20 and tab.count(css(".bookings a")) == 0

  tab.click("File")
  tab.click("Load the example…")
  tab.click("Load it")
  expect tab.count(css(".stop")) == 6
}

const keep_roster = "Keep the roster of interpreters"
const keep_times = "Keep the travel times that were entered"

// The dialog for the tour after one on which Anna and Ben flew from Cape Town to Durban.
fn starting_after_a_flight() -> BrowserTab {
  var last = tour_of([hearing_in("Cape Town", 1), hearing_in("Durban", 2)], free: ["Anna", "Ben"])
  last.set_travel_time("Cape Town", "Durban", 120)
  tab = open_tour(last)
  tab.click("File")
  tab.click("Start a new tour…")
  tab.type("Name of the tour", "June")
  tab
}

// Adds Cape Town and Durban on consecutive days, with these people booked for both.
fn plan_june(tab: BrowserTab, names: [Str]) {
  for (town, date) in [("Cape Town", "2027-06-01"), ("Durban", "2027-06-02")] {
    tab.press_in(role(:button, "Add a hearing"), "enter")
    tab.type("Town", town)
    tab.type("Date", date)
    tab.type("Other languages that the town needs", "zulu")
    tab.press("enter")
    for button in ["Save hearing", "Book an interpreter"] { tab.press_in(button, "enter") }
    for name in names { tab.press_in("Book {name}", "enter") }
    tab.press_in("Done", "enter")
    tab.visit("/")
  }
}

test "keeping the roster doesn't keep the last tour's flight" {
  tab = starting_after_a_flight()
  expect tab.is_checked(keep_roster) and not tab.is_checked(keep_times)
  tab.click("Start")
  plan_june(tab, ["Anna", "Ben"])
  expect tab.texts(css(".leg p")) == ["About 20 h by road, with 10 h to do it in · 2 can't make it"]
  tab.visit("/notice")
  expect tab.texts(css(".offer"))
    == ["You can take part in English or isiZulu.", "You can take part in English."]
}

test "the flight is kept if its own box is ticked, which it never is to begin with" {
  tab = starting_after_a_flight()
  tab.click(keep_times)
  tab.click("Start")
  plan_june(tab, ["Anna", "Ben"])
  expect tab.texts(css(".leg p")) == ["2 h as entered, with 10 h to do it in · 2 going on"]
  expect tab.texts(css(".stop .badge")) == ["Ready", "Ready"]
  tab.click("File")
  tab.click("Start a new tour…")
  expect not tab.is_checked(keep_times)
}

test "the travel times can be kept without the roster" {
  tab = starting_after_a_flight()
  tab.click(keep_roster)
  tab.click(keep_times)
  tab.click("Start")
  plan_june(tab, [])
  expect tab.texts(css(".leg p")) == ["2 h as entered, with 10 h to do it in · nobody going on"]
  tab.visit("/interpreters")
  expect tab.is_visible("Nobody is on the roster yet.")
}

test "a tour that's saved to a file opens in another browser" {
  tab = open_tab("/")
  tab.click("Mthatha")
  tab.click("Take Lerato Mokoena off the team")
  tab.click("File")
  tab.click("Save to a file")
  saved = tab.downloads()[0]
  expect saved.name == "Water Services Bill hearings.json"

  other = open_tab("/notice", browser: "laptop")
  open_file(other, saved.body.utf8_lossy())
  expect other.texts(css(".withheld s")) == ["Sesotho"] and not other.is_visible(role(:dialog))
}

test "a file that isn't a sound tour changes nothing" {
  sound = json.encode(example.tour())
  text =
    each("", "\{}", `{"name":"A package"}`, sound[..500], sound.replace(`"relays":2`, `"relays":3`))
  tab = open_tab("/")
  open_file(tab, text)
  expect tab.is_visible("That file isn't a tour, or is damaged. Nothing has changed.")
  expect tab.count(css(".stop")) == 6 and tab.is_disabled("Undo")
}

test "a file that repeats a language or a direction, or books a stranger, still opens" {
  direction = `{"from":"sesotho","to":"english"}`
  text = json.encode(example.tour())
    .replace(direction, "{direction},{direction}")
    .replace(`"needs":[`, `"needs":["sign",`)
    .replace(`"team":[`, `"team":[5,999,`)
  tab = open_tab("/")
  open_file(tab, text)
  tab.click("Mthatha")
  expect tab.texts(css(".tally")) == ["9 of 12 paths carried"] and tab.is_visible("Team of 5")
  expect tab.texts(css(".priorities .language")) == ["SASL", "isiXhosa", "Sesotho"]
  tab.click(role(:link, "Interpreters"))
  tab.type("Search the roster", "Palesa")
  expect tab.texts(css(".several .badge")) == ["Sesotho → English"]
}
