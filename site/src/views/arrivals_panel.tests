import test_tabs { css, open_tab }

with test_tabs

test "each hearing that someone comes from is listed once, and the first has none" {
  tab = open_tab("/")
  tab.click("Khayelitsha")

  // Lerato never gets to Upington, so she comes from Mthatha, as three others do.
  expect tab.texts(css(".arrivals strong"))
    == ["From Mthatha, Mon 8 March 2027", "From Upington, Tue 9 March 2027"]
  expect tab.texts(css(".arrivals small"))[0] == "About 15 h 30 min by road, with 58 h to do it in"
  expect tab.is_visible("Getting here")

  tab.click("Thohoyandou")
  expect not tab.is_visible("Getting here")
}
