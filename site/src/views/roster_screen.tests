import test_tabs { css, open_tab, role }

with test_tabs

test "the roster is searched by name, language or town, and shows a booking that can't be kept" {
  tab = open_tab("/interpreters")
  expect tab.count(css(".who")) == 20
  tab.type("Search the roster", "sesotho")
  expect tab.texts(css(".who strong")) == ["Palesa Mofokeng", "Teboho Moloi"]
  expect tab.texts(css(".several .badge")) == ["Sesotho → English", "English ⇄ Sesotho"]
  expect tab.texts(css(".bookings")) == ["Mthatha", "Not booked"]
  tab.type("Search the roster", "upington")
  expect tab.count(css(".who")) == 5 and tab.texts(css(".missed")) == ["Upington (can't get there)"]
}

test "giving someone the reverse direction gets their language advertised" {
  tab = open_tab("/interpreters")
  tab.click("Edit Palesa Mofokeng")
  expect not tab.is_checked("Direction 1 both ways")
  tab.click("Direction 1 both ways")
  tab.click("Save interpreter")
  tab.click(role(:link, "Tour"))
  expect tab.texts(css(".withheld s")) == ["SASL"]
}

test "removing someone takes them off their teams, and can be put back" {
  tab = open_tab("/interpreters")
  tab.click("Remove Nomcebo Mkhonta")
  tab.click(role(:link, "Tour"))
  expect tab.texts(css(".withheld s")) == ["siSwati", "Sesotho", "SASL"]
  tab.click("Put back")
  expect tab.texts(css(".withheld s")) == ["Sesotho", "SASL"]
}
