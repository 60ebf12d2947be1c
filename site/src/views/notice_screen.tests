import json
import test_tabs { BrowserTab, css, open_tab, role }
import ../rules/samples { unusual_tour }

with test_tabs

fn copied_from(tab: BrowserTab) -> Text {
  tab.click("Copy as text")
  tab.copied() else panic("nothing was copied")
}

test "the notice leaves out what can't be advertised, and says why beside it" {
  tab = open_tab("/notice")
  expect tab.texts(css(".offer")) == [
    "You can take part in English, Tshivenda, Xitsonga or South African Sign Language.",
    "You can take part in English, Sepedi, Xitsonga, Afrikaans or South African Sign Language.",
    "You can take part in English, siSwati, isiZulu, Xitsonga or South African Sign Language.",
    "You can take part in English, isiXhosa or South African Sign Language.",
    "You can take part in English, Afrikaans or Setswana.",
    "You can take part in English, isiXhosa, Afrikaans or South African Sign Language.",
  ]
  expect tab.texts(css(".caution > *")) == [
    "Mthatha",
    "Sesotho is left out, since English isn't carried into it.",
    "Upington",
    "SASL is left out, since it's carried neither to nor from English.",
  ]
}

test "the text that's copied says the same, without the cautions" {
  tab = open_tab("/notice")
  tab.click("Copy as text")
  text = tab.copied() else panic("nothing was copied")
  expect text.starts_with("Water Services Bill hearings\n\nTown Hall, Thohoyandou\n")
  expect text.lines()[18..21] == [
    "Community Hall, Upington",
    "Tue 9 March 2027, 10:00–15:00",
    "You can take part in English, Afrikaans or Setswana.",
  ]
  expect not text.contains("Sesotho")
}

test "the example has six towns, whose entries each read as one hearing" {
  tab = open_tab("/notice")
  expect tab.count(css(".entry")) == 6
  expect tab.texts(css(".entry:first-of-type :is(h3, p)"))[..3]
    == ["Thohoyandou", "Town Hall", "Mon 1 March 2027, 10:00–15:00"]
  expect copied_from(tab) == """
    Water Services Bill hearings

    Town Hall, Thohoyandou
    Mon 1 March 2027, 10:00–15:00
    You can take part in English, Tshivenda, Xitsonga or South African Sign Language.

    Library, Polokwane
    Tue 2 March 2027, 10:00–15:00
    You can take part in English, Sepedi, Xitsonga, Afrikaans or South African Sign Language.

    Civic Centre, Mbombela
    Thu 4 March 2027, 10:00–15:00
    You can take part in English, siSwati, isiZulu, Xitsonga or South African Sign Language.

    Town Hall, Mthatha
    Mon 8 March 2027, 10:00–15:00
    You can take part in English, isiXhosa or South African Sign Language.

    Community Hall, Upington
    Tue 9 March 2027, 10:00–15:00
    You can take part in English, Afrikaans or Setswana.

    Thusong Centre, Khayelitsha
    Fri 12 March 2027, 10:00–15:00
    You can take part in English, isiXhosa, Afrikaans or South African Sign Language.

    """
}

test "the printed notice is the poster alone, with nothing that's meant for the coordinator" {
  tab = open_tab("/")
  tab.click("Mthatha")
  tab.click("Take Lerato Mokoena off the team")
  tab.click(role(:link, "Notice"))
  poster = tab.texts(css(".poster"))
  expect poster.size == 1
  for words in ["Before you publish", "Sesotho is left out", "Lerato Mokoena", "Copy as text"] {
    expect tab.has_text(css("body"), words) and not poster[0].contains(words)
  }

  tab.set_printing(true)
  expect tab.texts(css("body")) == poster
}

test "each hearing is announced with its own place, time and chair" {
  tab = open_tab("/notice")
  tab.store(:local, "tour", json.encode(unusual_tour()))
  expect tab.texts(css(".entry")) == [
    "Ulundi Old Library Mon 1 March 2027, 08:45–12:05 You can take part in isiZulu or isiXhosa.",
    "Elim Tue 2 March 2027, 14:00–16:00 You can take part in isiXhosa or isiZulu.",
  ]
  expect tab.texts(css(".caution p")) == [
    "SASL is left out, since it's carried neither to nor from isiZulu.",
    "English is left out, since it's carried neither to nor from isiZulu.",
  ]
}
