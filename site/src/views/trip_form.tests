import test_tabs { open_tab }
import ../saved_tours { saved_tour }

with test_tabs

test "a time goes to the towns that it was typed for, though another tab changes the leg" {
  (first, second) = (open_tab("/"), open_tab("/"))
  first.click("Set the time from Mthatha to Upington")
  first.type("Hours", "6")
  second.click("Mthatha")
  second.click("Remove")
  first.click("Save time")
  expect saved_tour(first).trips.map(it => "{it.from} {it.to} {it.minutes}")
    == ["Mthatha Upington 405"]
}

test "a time that's nothing, negative or huge is refused" {
  (hours, minutes) = each(("", ""), ("-1", "90"), ("101", "0"), ("9007199254740991", "0"))
  tab = open_tab("/")
  tab.click("Set the time from Mthatha to Upington")
  tab.type("Hours", hours)
  tab.type("Minutes", minutes)
  tab.click("Save time")
  expect tab.is_visible("Give a time from 1 minute to 100 hours.")
}
