import test_tabs { css, open_tab, role }
import ../rules/samples { give_to, hearing_in, usual_tour }
import ../saved_tours { open_tour }

test "a line gives its reverse only if it's ticked, and no direction is given twice" {
  line = Line { from: :zulu, to: :english }
  forward = Direction { from: :zulu, to: :english }
  expect directions_of([line, Line {}, line]) == [forward]
  expect directions_of([line, Line { ..line, is_both_ways: true }]) == [forward, forward.reversed()]
}

test "opening the form and saving it changes nobody's directions" (directions: List<Direction>) {
  if directions.is_empty() { return }
  expect Set.of(directions_of(lines_of(directions))) == Set.of(directions)
}

test "each mistake is explained, and then the interpreter is saved" with test_tabs {
  tab = open_tab("/interpreters")
  tab.click(role(:button, "Add an interpreter"))
  for (field, typed, message) in [
    ("Name", " ", Mistake.no_name.message),
    ("Name", "neo  molefe", Mistake.name_taken.message),
    ("Name", "Neo\u{a0}Molefe", Mistake.name_taken.message),
    ("Name", "Katrina Witbooi", Mistake.no_directions.message),
    ("Direction 1 from", "Nama", Mistake.half_a_line.message),
    ("Direction 1 into", "Nama", Mistake.same_language.message),
  ] {
    tab.type(field, typed)
    tab.click("Save interpreter")
    expect tab.texts(css("dialog .alert")) == [message]
  }

  tab.click("Another direction")
  tab.type("Direction 2 from", "Nama")
  tab.type("Direction 2 into", "Afrikaans")
  tab.click("Remove direction 1")
  tab.click("Save interpreter")
  tab.type("Search the roster", "Katrina")
  expect tab.texts(css(".several .badge")) == ["Nama → Afrikaans"]
}

test "someone new can be added while booking, and is then offered" with test_tabs {
  tab = open_tab("/")
  tab.click("Mthatha")
  tab.click("Book an interpreter")
  tab.click("Someone new")
  tab.type("Name", "Thabo Tau")
  tab.type("Direction 1 from", "English")
  tab.type("Direction 1 into", "Sesotho")
  tab.click("Save interpreter")
  expect tab.texts(css(".prospects strong"))[..2] == ["Teboho Moloi", "Thabo Tau"]
}

test "days away are refused if they end before they start, and otherwise count at once"
    with test_tabs {
  var tour = usual_tour([hearing_in("Mthatha", 8), hearing_in("Upington", 9)])
  give_to(edit tour, "Upington", ["Anna"])
  tab = open_tour(tour, "/interpreters")
  tab.click("Edit Anna")
  tab.click("Add days away")
  for (field, typed, mistake) in [
    ("Period 1 first day", "2027-03-08", Mistake.half_a_period),
    ("Period 1 last day", "2027-03-05", Mistake.ends_too_soon),
  ] {
    tab.type(field, typed)
    tab.click("Save interpreter")
    expect tab.texts(css("dialog .alert")) == [mistake.message]
  }

  tab.type("Period 1 first day", "2027-03-05")
  tab.type("Period 1 last day", "2027-03-08")
  tab.click("Save interpreter")
  expect tab.texts(css(".away .badge")) == ["5–8 March 2027"]
  expect tab.texts(css(".missed")) == ["Mthatha (away)"]

  tab.click("Edit Anna")
  tab.type("Period 1 last day", "2027-03-07")
  tab.click("Save interpreter")
  expect tab.texts(css(".missed")) == ["Upington (can't get there)"]
}

test "someone new may have several periods away, and one can be removed" with test_tabs {
  tab = open_tab("/interpreters")
  tab.click(role(:button, "Add an interpreter"))
  tab.type("Name", "Thabo Tau")
  tab.type("Direction 1 from", "English")
  tab.type("Direction 1 into", "Sesotho")
  for at, (first, last) in [("2027-12-20", "2028-01-03"), ("2027-03-02", "2027-03-02")] {
    tab.click("Add days away")
    tab.type("Period {at + 1} first day", first)
    tab.type("Period {at + 1} last day", last)
  }

  tab.click("Add days away")
  tab.click("Save interpreter")
  tab.reload()
  expect tab.texts(css(".away .badge")) == ["2 March 2027", "20 December 2027 – 3 January 2028"]
  tab.click("Edit Thabo Tau")
  tab.click("Remove period 1")
  tab.click("Save interpreter")
  expect tab.texts(css(".away .badge")) == ["2 March 2027"]
}
