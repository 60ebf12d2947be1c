import test_tabs { css, open_tab }

with test_tabs

test "the example's hearings are listed in order, each with its state and its worst finding" {
  tab = open_tab("/")
  expect tab.texts(css(".stop h2"))
    == ["Thohoyandou", "Polokwane", "Mbombela", "Mthatha", "Upington", "Khayelitsha"]
  expect tab.texts(css(".stop .badge"))
    == ["Ready", "1 warning", "5 warnings", "1 problem", "3 problems", "Ready"]
  expect tab.texts(css(".worst")) == [
    "Annelie van Wyk has no relief partner",
    "Long relay: siSwati → isiZulu → English → Xitsonga",
    "Nobody works into Sesotho",
    "Lerato Mokoena can't be here",
  ]
  expect tab.texts(css(".withheld s")) == ["Sesotho", "SASL"]
}

test "the totals add up" {
  // Four hearings have 12 paths and two have 20. Mthatha lacks 3 of them, and Upington 6.
  expect open_tab("/").texts(css(".stats dd")) == ["2 of 6", "79 of 88", "4", "7"]
}
