import test_tabs { css, open_tab }

with test_tabs

test "changes are undone and redone, by button or by key" {
  tab = open_tab("/")
  tab.click("Mthatha")
  tab.click("One")
  expect tab.is_disabled("Undo")

  tab.click("Take Lerato Mokoena off the team")
  tab.click("Take Ayanda Jali off the team")
  tab.click("Undo")
  expect tab.is_visible("Team of 4")
  tab.press("control+z")
  expect tab.is_visible("Team of 5") and tab.is_disabled("Undo")
  tab.click("Redo")
  tab.reload()
  expect tab.is_visible("Team of 4")
}

test "a toast puts back its own change, and never a later one" {
  tab = open_tab("/")
  tab.click("Mthatha")
  tab.click("Take Lerato Mokoena off the team")
  tab.click("Put back")
  expect tab.is_visible("Team of 5")

  tab.click("Take Lerato Mokoena off the team")
  tab.click("Two")
  tab.click("Put back")
  expect tab.is_visible("Team of 4") and tab.attribute("Two", "aria-pressed") == "true"
  expect tab.is_visible("The tour has changed since then, so nothing was put back.")
}

test "a toast still puts back its own change after two others that cancel out" {
  tab = open_tab("/")
  tab.click("Mthatha")
  tab.click("Take Lerato Mokoena off the team")
  tab.click("Two")
  tab.click("One")
  tab.click("Put back")
  expect tab.is_visible("Team of 5") and tab.attribute("One", "aria-pressed") == "true"
}

test "two tabs keep each other's changes, and can't undo them" {
  (first, second) = (open_tab("/"), open_tab("/"))
  first.click("Mthatha")
  second.click("Mthatha")
  first.click("Take Lerato Mokoena off the team")
  second.click("Take Ayanda Jali off the team")
  expect first.is_visible("Team of 3") and second.is_visible("Team of 3")
  expect first.is_disabled("Undo")
}

test "a form that was left open doesn't move a hearing back from the date that another tab gave it" {
  (first, second) = (open_tab("/"), open_tab("/"))
  for tab in [first, second] {
    tab.click("Mthatha")
    tab.click("Edit")
  }

  second.type("Date", "2027-03-20")
  second.click("Save hearing")
  first.type("Venue", "School")
  first.click("Save hearing")
  expect second.has_text(css("hgroup p"), "Sat 20 March 2027")
}

test "the last 100 changes can be undone" {
  set_time_limit(120s)
  tab = open_tab("/")
  tab.click("Mthatha")
  for change in 0..101 { tab.click(["Two", "None", "One"][change % 3]) }
  for _ in 0..99 { tab.press("control+z") }
  expect not tab.is_disabled("Undo")
  tab.press("control+z")
  expect tab.is_disabled("Undo") and tab.texts(css(".segmented [aria-pressed=true]")) == ["Two"]
}
