import test_tabs { BrowserTab, css, open_tab }
import ../rules/samples { give_to, hearing_in, season, tour_of }
import ../saved_tours { open_tour, saved_tour }

with test_tabs

fn filling_in(tour: Tour) -> BrowserTab {
  tab = open_tour(tour)
  tab.click("Fill the teams")
  tab
}

test "the example's proposal is booked as it's shown, and undone in one step" {
  tab = open_tab("/")
  tab.click("Fill the teams")
  expect tab.has_text(css(".summary"), "This would make 5 bookings.")
  expect tab.texts(css(".added")) == [
    "Adds nobody",
    "Adds Ridwaan Isaacs",
    "Adds Bongani Shongwe",
    "Adds Teboho Moloi",
    "Adds Zanele Khoza and Farah Adams",
    "Adds nobody",
  ]
  expect tab.texts(css(".outcomes > li:has(.gained) :is(strong, .gained)"))
    == ["Mthatha", "Gains Sesotho", "Upington", "Gains SASL"]
  expect tab.texts(css(".flags li")) == [
    "Bongani Shongwe has no relief partner",
    "Teboho Moloi has no relief partner",
    "Lerato Mokoena can't be here",
  ]

  badges = tab.texts(css(".outcomes .badge"))
  tab.click("Book them")
  expect tab.texts(css(".stats dd")) == ["3 of 6", "88 of 88", "1", "2"]
  expect tab.texts(css(".stop .badge")) == badges

  tab.click("Fill the teams")
  expect tab.has_text(css(".summary"), "There's nobody to book.") and tab.is_disabled("Book them")
  tab.click("Cancel")
  tab.click("Undo")
  expect tab.texts(css(".stats dd"))[1] == "79 of 88" and tab.is_disabled("Undo")
}

test "cancelling changes nothing" {
  tab = open_tab("/")
  tab.click("Fill the teams")
  tab.click("Cancel")
  expect tab.count(css("dialog")) == 0 and tab.is_disabled("Undo")
  expect tab.texts(css(".stats dd"))[1] == "79 of 88"
}

test "unticking a hearing frees its people for another, and it's then given no reasons" {
  tab = filling_in(tour_of([hearing_in("Durban", 1), hearing_in("Cape Town", 1)], free: ["Anna"]))
  expect tab.texts(css(".added, .shortfall"))
    == ["Adds Anna", "Adds nobody", "Too few people are free for isiZulu"]

  durban = css(".outcomes > li:first-child input")
  tab.click(durban)
  expect tab.texts(css(".added, .shortfall")) == ["Adds nobody", "Adds Anna"]
  tab.click(durban)
  expect tab.texts(css(".added")) == ["Adds Anna", "Adds nobody"]
  tab.click(durban)
  tab.click("Book them")
  expect saved_tour(tab).hearings.map(it => it.team) == [[], [1]]
}

test "a language that nobody could carry is told apart from one that too few are free for" {
  people = ["Anna english=sepedi", "Ben sepedi=venda", "Cleo"]
  tab = filling_in(
    tour_of([hearing_in("Thohoyandou", 1, needs: [:venda], relays: 0)], free: people)
  )
  expect tab.texts(css(".added, .shortfall")) == ["Adds nobody", "The roster can't carry Tshivenda"]
  expect tab.has_text(css(".summary"), "There's nobody to book.")
}

test "nothing is booked from a proposal once another tab has changed the tour" {
  people = ["Anna", "Ben", "Cleo", "Dumi"]
  var tour = tour_of([hearing_in("Elim", 1), hearing_in("Polokwane", 3)], free: people)
  give_to(edit tour, "Polokwane", ["Cleo", "Dumi"])
  tab = filling_in(tour)
  expect tab.texts(css(".added")) == ["Adds Cleo and Dumi", "Adds nobody"]
  expect tab.texts(css(".outcomes > li:last-child .flags li"))
    == ["The trip from Elim hasn't been checked"]
  expect tab.count(css("dialog .alert")) == 0

  other = open_tab("/interpreters")
  other.click("Remove Dumi")
  theirs = saved_tour(other)
  expect tab.has_text(css("dialog .alert"), "The tour has changed")
  tab.click("Book them")
  expect tab.has_text(css("dialog .alert"), "Nothing was booked. The tour has changed")
  expect saved_tour(tab) == theirs and theirs.hearings[0].team == []

  tab.click("Cancel")
  tab.click("Fill the teams")
  expect tab.texts(css(".added")) == ["Adds Anna and Cleo", "Adds Anna"]
}

test "twenty empty hearings get just the people that were shown, from a roster of 60" {
  set_time_limit(120s)
  tab = filling_in(season(1, 30))
  shown = tab.texts(css(".added"))
  tab.click("Book them")
  saved = saved_tour(tab)
  teams = saved.hearings.map(hearing => saved.interpreters.filter(it => hearing.team.has(it.id)))
  expect shown == teams.map(team => "Adds {wording.joined(team.map(it => it.name))}")
}

test "a long proposal fits a phone, with its buttons in sight" {
  tab = open_tab("/")
  tab.resize(360, 740)
  tab.click("Fill the teams")
  button = tab.bounding_box("Book them")
  expect button.y + button.height < 740.0 and not tab.overflows_horizontally(css(".outcomes"))
}

test "a hearing's hours stay on one line on a phone" {
  tab = open_tab("/")
  tab.resize(each(320, 360, 390), 740)
  tab.click("Fill the teams")
  expect tab.texts(css(".heading small"))[0] == "Mon 1 March 2027, 10:00–15:00"
  expect tab.texts(css(".hours")) == List.filled(6, "10:00–15:00")

  // The town's name is one line of larger type.
  line = tab.bounding_box(css("strong", text: "Mthatha")).height
  expect tab.bounding_boxes(css(".hours")).all(it => it.height <= line)
  expect not tab.overflows_horizontally(css(".outcomes"))
}
