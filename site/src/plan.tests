import test_tabs { BrowserTab, css, open_tab }
import ./rules/hearing { on_the_hour }
import ./rules/samples { days, directions, hearing_in, march, tour_of, unusual_tour }
import ./saved_tours { open_tour, saved_tour, store_tour }

with test_tabs

test "changes are undone and redone, by button or by key" {
  tab = open_tab("/")
  tab.click("Mthatha")
  tab.click("One")
  expect tab.is_disabled("Undo")

  tab.click("Take Lerato Mokoena off the team")
  tab.click("Take Ayanda Jali off the team")
  tab.click("Undo")
  expect tab.is_visible("Team of 4")
  tab.press("control+z")
  expect tab.is_visible("Team of 5") and tab.is_disabled("Undo")
  tab.click("Redo")
  tab.reload()
  expect tab.is_visible("Team of 4")
}

test "what a key undid, a key redoes" {
  tab = open_tour(tour_of([hearing_in("Durban", 1)], booked: ["Anna", "Ben"]))
  team = css(".team strong")
  tab.click("Durban")
  tab.click("Take Ben off the team")
  tab.press("control+z")
  expect tab.texts(team) == ["Anna", "Ben"] and not tab.is_disabled("Redo")
  tab.press("control+shift+z")
  expect tab.texts(team) == ["Anna"] and tab.is_disabled("Redo")
}

test "a toast puts back its own change, and never a later one" {
  tab = open_tab("/")
  tab.click("Mthatha")
  tab.click("Take Lerato Mokoena off the team")
  tab.click("Put back")
  expect tab.is_visible("Team of 5")

  tab.click("Take Lerato Mokoena off the team")
  tab.click("Two")
  tab.click("Put back")
  expect tab.is_visible("Team of 4") and tab.attribute("Two", "aria-pressed") == "true"
  expect tab.is_visible("The tour has changed since then, so nothing was put back.")
}

test "a toast still puts back its own change after two others that cancel out" {
  tab = open_tab("/")
  tab.click("Mthatha")
  tab.click("Take Lerato Mokoena off the team")
  tab.click("Two")
  tab.click("One")
  tab.click("Put back")
  expect tab.is_visible("Team of 5") and tab.attribute("One", "aria-pressed") == "true"
}

test "two tabs keep each other's changes, and can't undo them" {
  (first, second) = (open_tab("/"), open_tab("/"))
  first.click("Mthatha")
  second.click("Mthatha")
  first.click("Take Lerato Mokoena off the team")
  second.click("Take Ayanda Jali off the team")
  expect first.is_visible("Team of 3") and second.is_visible("Team of 3")
  expect first.is_disabled("Undo")
}

test "a form that was left open doesn't move a hearing back from the date that another tab gave it" {
  (first, second) = (open_tab("/"), open_tab("/"))
  for tab in [first, second] {
    tab.click("Mthatha")
    tab.click("Edit")
  }

  second.type("Date", "2027-03-20")
  second.click("Save hearing")
  first.type("Venue", "School")
  first.click("Save hearing")
  expect second.has_text(css("hgroup p"), "Sat 20 March 2027")
}

// The unusual tour after each kind of change that another tab can make to it.
fn changed_elsewhere() -> List<Tour> {
  base = unusual_tour()
  (person, hearing) = (base.interpreters[0], base.hearings[0])
  hearings = [
    Hearing { ..hearing, town: "Jozini" },
    Hearing { ..hearing, venue: "Clinic" },
    Hearing { ..hearing, date: march(20) },
    Hearing { ..hearing, starts: on_the_hour(7) },
    Hearing { ..hearing, ends: on_the_hour(16) },
    Hearing { ..hearing, chair: :swati },
    Hearing { ..hearing, needs: hearing.needs.reversed() },
    Hearing { ..hearing, relays: 0 },
    Hearing { ..hearing, team: [] },
  ]
  people = [
    Interpreter { ..person, name: "Sipho" },
    Interpreter { ..person, directions: directions("zulu>xhosa") },
    Interpreter { ..person, away: [days(2, 2)] },
  ]

  var without_person = copy base
  without_person.remove_interpreter(person.id)
  hearings.map(it => with_hearing(copy base, it))
    + people.map(it => with_person(copy base, it))
    + [without_person]
}

fn with_hearing(take base: Tour, hearing: Hearing) -> Tour {
  base.replace_hearing(hearing)
  base
}

fn with_person(take base: Tour, person: Interpreter) -> Tour {
  expect base.revise_interpreter(base.interpreters[0], person)
  base
}

// A form may only be turned down if what it shows has changed, and then it has to say so.
test "saving a hearing loses neither its edit nor whatever another tab did meanwhile" {
  theirs = changed_elsewhere()[each(0..changed_elsewhere().size)]
  (was, now) = (unusual_tour().hearings[0], theirs.hearings[0])
  tab = open_tour(unusual_tour(), "/hearings/{was.id}")
  tab.click("Edit")
  tab.type("Venue", "School")
  store_tour(tab, theirs)
  tab.click("Save hearing")

  if Hearing { ..now, team: was.team, relays: was.relays } == was {
    expect saved_tour(tab) == with_hearing(copy theirs, Hearing { ..now, venue: "School" })
    expect tab.count(css("dialog")) == 0
  } else {
    expect saved_tour(tab) == theirs
    expect tab.value("Venue") == "School" and tab.has_text(css("dialog .alert"), "another tab")
  }
}

test "saving an interpreter loses neither its edit nor whatever another tab did meanwhile" {
  theirs = changed_elsewhere()[each(0..changed_elsewhere().size)]
  was = unusual_tour().interpreters[0]
  tab = open_tour(unusual_tour(), "/interpreters")
  tab.click("Edit Thandi")
  tab.type("Name", "Thandi Zulu")
  store_tour(tab, theirs)
  tab.click("Save interpreter")

  if theirs.interpreters.has(was) {
    expect saved_tour(tab) == with_person(copy theirs, Interpreter { ..was, name: "Thandi Zulu" })
    expect tab.count(css("dialog")) == 0
  } else {
    expect saved_tour(tab) == theirs
    expect tab.value("Name") == "Thandi Zulu" and tab.has_text(css("dialog .alert"), "another tab")
  }
}

test "the last 100 changes can be undone" {
  set_time_limit(120s)
  tab = open_tab("/")
  tab.click("Mthatha")
  for change in 0..101 { tab.click(["Two", "None", "One"][change % 3]) }
  for _ in 0..99 { tab.press("control+z") }
  expect not tab.is_disabled("Undo")
  tab.press("control+z")
  expect tab.is_disabled("Undo") and tab.texts(css(".segmented [aria-pressed=true]")) == ["Two"]
}
