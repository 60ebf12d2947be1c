import test_tabs { css, open_tab }

with test_tabs

test "the example's hearings are listed in order, each with its state and its worst finding" {
  tab = open_tab("/")
  expect tab.texts(css(".stop h2"))
    == ["Thohoyandou", "Polokwane", "Mbombela", "Mthatha", "Upington", "Khayelitsha"]
  expect tab.texts(css(".stop .badge"))
    == ["Ready", "1 warning", "5 warnings", "1 problem", "3 problems", "Ready"]
  expect tab.texts(css(".worst")) == [
    "Annelie van Wyk has no relief partner",
    "Long relay from siSwati to Xitsonga",
    "Nobody works into Sesotho",
    "Lerato Mokoena can't be here",
  ]
  expect tab.texts(css(".withheld s")) == ["Sesotho", "SASL"]
}

test "the totals add up" {
  // Four hearings have 12 paths and two have 20. Mthatha lacks 3 of them, and Upington 6.
  expect open_tab("/").texts(css(".stats dd")) == ["2 of 6", "79 of 88", "4", "7"]
}

test "the map has a pin for each hearing, and marks the road that someone can't drive in time" {
  tab = open_tab("/")
  expect tab.texts(css(".pin")) == ["1", "6", "2", "3", "4", "5"]
  expect tab.texts(css(".pin[data-status=has_problems]")) == ["4", "5"]
  expect tab.count(css(".road")) == 5 and tab.count(css(".road.blocked")) == 1

  // It runs from Mthatha (31.59° S, 28.79° E) to Upington (28.45° S, 21.26° E).
  ends = ["x1", "y1", "x2", "y2"].map(name => tab.attribute(css(".road.blocked"), name)?.to_float())
  expect ends.map(pixels => pixels?.to_fixed(0) else "") == ["440", "391", "183", "268"]
  tab.hover("Mbombela")
  expect tab.texts(css(".pin")).last() == "3"
}
