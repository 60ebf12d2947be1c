import test_tabs { css, open_tab, role }

test "a line gives its reverse only if it's ticked, and no direction is given twice" {
  line = Line { from: :zulu, to: :english }
  forward = Direction { from: :zulu, to: :english }
  expect directions_of([line, Line {}, line]) == [forward]
  expect directions_of([line, Line { ..line, is_both_ways: true }]) == [forward, forward.reversed()]
}

test "opening the form and saving it changes nobody's directions" (directions: List<Direction>) {
  if directions.is_empty() { return }
  expect Set.of(directions_of(lines_of(directions))) == Set.of(directions)
}

test "each mistake is explained, and then the interpreter is saved" with test_tabs {
  tab = open_tab("/interpreters")
  tab.click(role(:button, "Add an interpreter"))
  for (field, typed, message) in [
    ("Name", " ", Mistake.no_name.message),
    ("Name", "neo  molefe", Mistake.name_taken.message),
    ("Name", "Katrina Witbooi", Mistake.no_directions.message),
    ("Direction 1 from", "Nama", Mistake.half_a_line.message),
    ("Direction 1 into", "Nama", Mistake.same_language.message),
  ] {
    tab.type(field, typed)
    tab.click("Save interpreter")
    expect tab.texts(css("dialog .alert")) == [message]
  }

  tab.click("Another direction")
  tab.type("Direction 2 from", "Nama")
  tab.type("Direction 2 into", "Afrikaans")
  tab.click("Remove direction 1")
  tab.click("Save interpreter")
  tab.type("Search the roster", "Katrina")
  expect tab.texts(css(".several .badge")) == ["Nama → Afrikaans"]
}

test "someone new can be added while booking, and is then offered" with test_tabs {
  tab = open_tab("/")
  tab.click("Mthatha")
  tab.click("Book an interpreter")
  tab.click("Someone new")
  tab.type("Name", "Thabo Tau")
  tab.type("Direction 1 from", "English")
  tab.type("Direction 1 into", "Sesotho")
  tab.click("Save interpreter")
  expect tab.texts(css(".prospects strong"))[..2] == ["Teboho Moloi", "Thabo Tau"]
}
