import json
import random
import test_tabs { BrowserTab, css, open_tab, role }
import ../rules/samples { hearing_in, unusual_tour, usual_tour }
import ../saved_tours { open_tour, saved_text, saved_tour }
import ./notice_screen { cape_town_notice }

with test_tabs

const needs_box = "Other languages that the town needs"

fn add_need(tab: BrowserTab, typed: Str) {
  tab.type(needs_box, typed)
  tab.press("enter")
}

test "a new hearing opens with its needs unmet, and takes its place in the tour" {
  tab = open_tab("/")
  tab.click(role(:button, "Add a hearing"))
  expect tab.value("Date") == "2027-03-13"
  tab.type("Town", " durban ")
  tab.type("Venue", "City  Hall")
  tab.type("Date", "2027-03-06")
  tab.type("Starts", "09:30")
  tab.type("The chair's language", "isiZulu")
  add_need(tab, "eng")
  add_need(tab, "sasl")
  tab.click("Save hearing")

  expect tab.texts(css("hgroup > *"))
    == ["Durban", "City Hall · Sat 6 March 2027, 09:30–15:00 · Chaired in isiZulu"]
  expect tab.texts(css(".paths thead th")) == ["isiZulu", "English", "SASL"]
  expect tab.texts(css(".withheld s")) == ["English", "SASL"]
  expect tab.texts(css(".others a")).find("Durban") == 3
}

test "a form with a mistake says so and stays open, and Cancel saves nothing" {
  tab = open_tab("/")
  tab.click(role(:button, "Add a hearing"))
  tab.click("Save hearing")
  expect tab.is_visible("Say which town the hearing is in.")
  tab.type("Town", "Elim")
  expect tab.is_visible("It isn't on the map, so you'll enter its travel times.")
  tab.type("Ends", "10:00")
  tab.click("Save hearing")
  expect tab.is_visible("It has to end after it starts.")
  tab.type("Ends", "")
  tab.click("Save hearing")
  expect tab.is_visible("Say when it starts and ends.")
  tab.type("Date", "")
  tab.click("Save hearing")
  expect tab.is_visible("Give the hearing a date.")
  tab.click("Cancel")
  expect tab.count(css(".stop")) == 6 and tab.is_disabled("Undo")
}

test "moving a hearing a day later lets its interpreter arrive, and keeps its team and relays" {
  tab = open_tab("/")
  tab.click("Upington")
  tab.click("Two")
  tab.click("Edit")
  tab.type("Date", "2027-03-10")
  tab.click("Save hearing")
  expect tab.is_visible("Team of 5") and tab.attribute("Two", "aria-pressed") == "true"
  expect tab.texts(css(".findings strong")) == ["Lerato Mokoena has no relief partner"]
}

test "a language can be dropped while its path is being traced" {
  tab = open_tab("/")
  tab.click("Mthatha")
  tab.click("SASL to English: Direct")
  tab.click("Edit")
  tab.press_in(needs_box, "backspace")
  tab.click("Save hearing")
  expect tab.texts(css(".paths thead th")) == ["English", "isiXhosa", "Sesotho"]
  expect tab.is_visible("While English has the floor")
}

test "the more pressing of two languages gets the interpreter that they share" {
  tab = open_tab("/")
  tab.click(role(:button, "Add a hearing"))
  tab.type("Town", "Brits")
  tab.type("Date", "2027-04-01")
  add_need(tab, "sepedi")
  add_need(tab, "setswana")
  tab.click("Save hearing")
  tab.click("Book an interpreter")
  tab.click("Book Neo Molefe")
  tab.click("Done")
  expect tab.texts(css(".withheld s")) == ["Setswana"]
  expect tab.is_visible("English to Setswana: No one free")

  tab.press_in(css(".priorities li:first-child button"), "space")
  tab.press("right")
  tab.press("space")
  expect tab.texts(css(".withheld s")) == ["Sepedi"]
}

fn editing_unusual_hearing() -> BrowserTab {
  tab = open_tour(unusual_tour())
  tab.click("Ulundi")
  tab.click("Edit")
  tab
}

test "opening the form and saving it changes nothing about a hearing" {
  tab = editing_unusual_hearing()
  tab.click("Save hearing")
  expect not tab.is_visible("Save hearing") and tab.is_disabled("Undo")
  expect saved_text(tab) == json.encode(unusual_tour())
}

test "a hearing's chair can be changed, and what's advertised follows" {
  tab = editing_unusual_hearing()
  offered = css(".languages > li:not(.withheld)")
  expect tab.texts(offered) == ["isiZulu", "isiXhosa"]
  tab.type("The chair's language", "English")
  tab.type("Ends", "11:55")
  tab.click("Save hearing")
  expect tab.texts(css("hgroup p"))
    == ["Old Library · Mon 1 March 2027, 08:45–11:55 · Chaired in English"]
  expect tab.texts(offered) == ["English"]
}

const middelburg_hint =
  "Another hearing is in Middelburg. If this is a different town, add its province to the name."

fn touring_middelburg() -> BrowserTab { open_tour(usual_tour([hearing_in("Middelburg", 1)])) }

test "a town that another hearing is in gets a hint, and still saves" {
  tab = touring_middelburg()
  tab.click("Middelburg")
  tab.click("Edit")
  expect not tab.is_visible(middelburg_hint)

  tab.visit("/")
  tab.click(role(:button, "Add a hearing"))
  tab.type("Town", "middelburg")
  expect tab.is_visible(middelburg_hint)
  tab.click("Save hearing")
  expect tab.texts(css(".others a")) == ["Middelburg", "middelburg"]
  tab.click("Edit")
  expect tab.is_visible(middelburg_hint)
}

test "with its province, a name is another town, and the trip there is unchecked" {
  tab = touring_middelburg()
  tab.click(role(:button, "Add a hearing"))
  tab.type("Town", "Middelburg, Eastern Cape")
  expect not tab.has_text(css("dialog"), "Another hearing") and tab.value("Date") == "2027-03-02"
  add_need(tab, "zulu")
  for button in ["Save hearing", "Book an interpreter", "Book Anna", "Book Ben", "Done"] {
    tab.press_in(button, "enter")
  }

  expect tab.texts(css(".findings strong")) == ["The trip from Middelburg hasn't been checked"]
}

const cape_town_hint =
  "Another hearing is in Cape Town. If this is a different town, add its province to the name."

test "a town that's pasted with a no-break space is the same town" {
  tab = open_tour(usual_tour([hearing_in("Cape Town", 1), hearing_in("Durban", 8)]))
  tab.click(role(:button, "Add a hearing"))
  tab.paste("Town", "Cape\u{a0}Town")
  expect tab.texts(css("dialog .field > small")) == [cape_town_hint]
  add_need(tab, "zulu")
  for button in ["Save hearing", "Book an interpreter", "Book Anna", "Book Ben", "Done"] {
    tab.press_in(button, "enter")
  }

  tab.visit("/notice")
  expect tab.texts(css(".entry :is(h3, p)")) == cape_town_notice
}

fn touring_durban() -> BrowserTab { open_tour(usual_tour([hearing_in("Durban", 1)])) }

test "a language that's typed but not picked holds the form open, until it's picked" {
  tab = touring_durban()
  before = saved_text(tab)
  tab.click("Durban")
  tab.click("Edit")
  tab.type("Venue", "City Hall")
  tab.type(needs_box, "isiXhosa")
  tab.press("tab")
  tab.click("Save hearing")
  expect tab.texts(css("dialog .alert"))
    == ["“isiXhosa” hasn't been added. Pick it from the list, or clear it."]
  expect saved_text(tab) == before
  expect tab.value("Venue") == "City Hall" and tab.value(needs_box) == "isiXhosa"

  tab.press_in(needs_box, "down")
  tab.press("enter")
  tab.click("Save hearing")
  expect saved_tour(tab).hearings.map(it => (it.venue, it.needs))
    == [("City Hall", [:zulu, :xhosa])]
  expect tab.texts(css(".checks header .badge")) == ["2 problems"]
}

test "a new hearing isn't saved over a word that's no language, until that's cleared" {
  tab = touring_durban()
  tab.click(role(:button, "Add a hearing"))
  tab.type("Town", "Paarl")
  tab.type(needs_box, "Klingon")
  tab.press("tab")
  tab.click("Save hearing")
  expect tab.texts(css("dialog .alert"))
    == ["“Klingon” hasn't been added. Pick it from the list, or clear it."]
  expect saved_tour(tab).hearings.size == 1

  tab.type(needs_box, each("", "  ", "\u{a0} "))
  tab.press("tab")
  tab.click("Save hearing")
  expect saved_tour(tab).hearings.map(it => it.town) == ["Durban", "Paarl"]
}

// Whatever she has done in the box, all that it shows is saved, or else she's told what isn't.
test "the form saves just the languages that it shows, or says which text it can't" {
  set_time_limit(120s)
  var rng = random.new(u64(each(0..12)))
  tab = touring_durban()
  before = saved_tour(tab).hearings
  tab.click("Durban")
  tab.click("Edit")
  for _ in 0..=rng.below(4) {
    tab.type(
      needs_box,
      ["sesotho", " xho ", "isiZulu", "English", "Klingon", " ", ""][rng.below(7)],
    )
    for _ in 0..rng.below(3) {
      tab.press_in(needs_box, ["tab", "down", "up", "backspace"][rng.below(4)])
    }

    if tab.count(css("[role=listbox] [role=option]")) > 0 and rng.below(2) == 0 {
      tab.press("enter")
    }
  }

  (chips, typed) = (tab.texts(css("dialog .chip")), tab.value(needs_box))
  tab.press_in("Save hearing", "enter")
  if typed.is_blank() {
    expect tab.count(css("dialog")) == 0
    expect saved_tour(tab).hearings[0].needs.map(it => "{it.label} ×") == chips
  } else {
    expect tab.has_text(css("dialog .alert"), "“{typed.trim()}”")
      and saved_tour(tab).hearings == before
    expect (tab.texts(css("dialog .chip")), tab.value(needs_box)) == (chips, typed)
  }
}
