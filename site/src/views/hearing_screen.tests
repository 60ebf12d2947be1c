import test_tabs { css, open_tab }
import ../rules/samples { hearing_in, tour_of }
import ../saved_tours { open_tour }

with test_tabs

test "the grid shows that Sesotho speakers are followed, but can't follow" {
  tab = open_tab("/")
  tab.click("Mthatha")
  expect tab.texts(css(".paths thead th")) == ["English", "isiXhosa", "Sesotho", "SASL"]
  expect tab.texts(css(".cell strong")).chunks(4).map(row => row.join(", ")) == [
    "Floor, Direct, No path, Direct",
    "Direct, Floor, No path, Relay",
    "Direct, Relay, Floor, Relay",
    "Direct, Relay, No path, Floor",
  ]
  expect tab.texts(css(".tally")) == ["9 of 12 paths carried"]
  expect tab.texts(css(".withheld s")) == ["Sesotho"]
  expect tab.texts(css(".findings strong"))
    == ["Nobody works into Sesotho", "Palesa Mofokeng has no relief partner"]
}

test "a long relay names the languages that it passes through" {
  tab = open_tab("/")
  tab.click("Mbombela")
  expect tab.texts(css(".paths tbody tr:nth-child(2) small"))
    == ["via isiZulu", "via isiZulu and English", "via isiZulu and English"]
}

test "a hearing that's ready says so, and one that has gone offers the way back" {
  tab = open_tab("/")
  tab.click("Thohoyandou")
  expect tab.is_visible("Everyone can follow everyone, and nobody works alone.")
  tab.click("Upington")
  expect not tab.is_visible("Everyone can follow everyone, and nobody works alone.")
  tab.visit("/hearings/999")
  expect tab.is_visible("This hearing isn't on the tour")
}

test "picking a square traces its path through the people who carry it" {
  tab = open_tab("/")
  tab.click("Mthatha")
  expect tab.is_visible("While English has the floor")
  expect tab.texts(css(".node.unreached strong")) == ["Sesotho"]

  tab.click("Sesotho to SASL: Relay")
  expect tab.texts(css(".caption")) == ["Sesotho → English → SASL, through a second interpreter."]
  expect tab.texts(css(".node:not(.faded) strong")) == ["Sesotho", "English", "SASL"]
  expect tab.texts(css(".node[data-language=english] span")) == ["Palesa Mofokeng", "No relief"]
  expect tab.texts(css(".node[data-language=sign] span")) == ["Lerato Mokoena", "Jacques Fortuin"]
  expect tab.count(css(".flow-chart > svg path")) == 3
  expect tab.count(css(".flow-chart > svg path.faded")) == 1

  tab.click("SASL to Sesotho: No path")
  expect tab.texts(css(".caption"))
    == ["SASL doesn't reach Sesotho. Nobody here has the directions for it."]
}

test "a direct path is said to go through one interpreter" {
  tab = open_tour(tour_of([hearing_in("Durban", 1)], booked: ["Anna", "Ben"]))
  tab.click("Durban")
  tab.click("English to isiZulu: Direct")
  expect tab.texts(css(".caption")) == ["English → isiZulu, through one interpreter."]
}

test "the diagram marks a language that's only given for a relay, before any square is picked" {
  durban = hearing_in("Durban", 1, needs: [:venda])
  tab = open_tour(tour_of([durban], booked: ["Anna english=sepedi", "Ben sepedi=venda"]))
  tab.click("Durban")
  expect tab.texts(css(".node strong")) == ["English", "Sepedi for relay", "Tshivenda"]
  expect tab.texts(css(".caption")) == ["Pick any square above to trace its path."]
}

test "allowing fewer relays withdraws the language that needed them" {
  tab = open_tab("/")
  tab.click("Mbombela")
  tab.click("One")
  expect tab.texts(css(".tally")) == ["16 of 20 paths carried"] and tab.count(css(".withheld")) == 0
  tab.click("siSwati to SASL: Too long")
  expect tab.texts(css(".caption")) == [
    "siSwati doesn't reach SASL. siSwati → isiZulu → English → SASL has more relays than are allowed.",
  ]
  tab.click("None")
  expect tab.texts(css(".withheld s")) == ["siSwati"]
  tab.reload()
  expect tab.texts(css(".segmented [aria-pressed=true]")) == ["None"]
}

test "each arrow runs from the box that's followed to the box that follows it" {
  tab = open_tab("/")
  tab.click("Mthatha")

  // The floor is midway between two rows of 88 pixels, and each box is 36% wide.
  expect tab.attribute(css(".flow-chart > svg path:first-of-type"), "d")
    == "M 36 88 C 50 88 50 44 64 44"
  expect tab.attribute(css(".flow-chart > svg path:last-of-type"), "d")
    == "M 36 88 C 50 88 50 132 64 132"
}

test "partners who follow different sources are drawn with each one's source" {
  tab = open_tab("/")
  tab.click("Polokwane")
  tab.click("Sepedi to Xitsonga: Relay")
  expect tab.texts(css(".node[data-language=tsonga] span"))
    == ["Nyiko Maluleke, from Sepedi", "Tinyiko Baloyi, from English"]
}

test "the checks are above the grid on a phone, and beside it on a wide screen" {
  tab = open_tab("/hearings/25")
  tab.resize(390, 800)
  checks = tab.bounding_box(css(".checks"))
  expect checks.y + checks.height < tab.bounding_box(css(".following")).y

  tab.resize(1280, 800)
  (left, right) = (tab.bounding_box(css(".following")), tab.bounding_box(css(".checks")))
  expect left.y == right.y and left.x + left.width < right.x
  expect tab.bounding_box(css(".team")).x > right.x
}

test "a removed hearing can be put back" {
  tab = open_tab("/")
  tab.click("Mthatha")
  tab.click("Remove")
  expect tab.count(css(".stop")) == 5 and tab.count(css(".withheld")) == 0
  tab.click("Put back")
  expect tab.count(css(".stop")) == 6
}
