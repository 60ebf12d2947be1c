import test_tabs { css, open_tab }
import ../rules/samples { hearing_in, tour_of }
import ../saved_tours { open_tour }

with test_tabs

test "someone who can't get there is counted once they're taken off the hearing before" {
  tab = open_tab("/")
  tab.click("Upington")
  expect tab.texts(css(".team li:has(.badge) strong")) == ["Lerato Mokoena"]
  expect tab.texts(css(".withheld s")) == ["SASL"]

  tab.click("Mthatha")
  expect tab.texts(css(".team small")).last() == "Sesotho → English"
  expect tab.texts(css(".team small")).first() == "English ⇄ SASL"
  tab.click("Take Lerato Mokoena off the team")
  expect tab.is_visible("Team of 4") and tab.is_visible("Jacques Fortuin has no relief partner")

  tab.click("Upington")
  expect not tab.is_visible("Not counted") and tab.count(css(".withheld")) == 0
}

test "a hearing says so if nobody is booked for it" {
  tab = open_tour(tour_of([hearing_in("Durban", 1)]))
  tab.click("Durban")
  expect tab.is_visible("Nobody is booked for this hearing yet.")
}
