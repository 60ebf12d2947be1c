import json
import test_tabs { BrowserTab, css, open_tab, role }
import ../rules/hearing { Hearing }
import ../rules/samples { hearing_in, tour_of, unusual_tour, usual_tour }
import ../saved_tours { open_file, open_tour, store_text }

with test_tabs

fn copied_from(tab: BrowserTab) -> Text {
  tab.click("Copy as text")
  tab.copied() else panic("nothing was copied")
}

test "the notice leaves out what can't be advertised, and says why beside it" {
  tab = open_tab("/notice")
  expect tab.texts(css(".offer")) == [
    "You can take part in English, Tshivenda, Xitsonga or South African Sign Language.",
    "You can take part in English, Sepedi, Xitsonga, Afrikaans or South African Sign Language.",
    "You can take part in English, siSwati, isiZulu, Xitsonga or South African Sign Language.",
    "You can take part in English, isiXhosa or South African Sign Language.",
    "You can take part in English, Afrikaans or Setswana.",
    "You can take part in English, isiXhosa, Afrikaans or South African Sign Language.",
  ]
  expect tab.texts(css(".caution > *")) == [
    "Mthatha",
    "Sesotho is left out, since English isn't carried into it.",
    "Upington",
    "SASL is left out, since it's carried neither to nor from English.",
  ]
}

test "with nothing left out, it says so beside the notice" {
  tab = open_tour(tour_of([hearing_in("Durban", 1)], booked: ["Anna", "Ben"]), "/notice")
  expect tab.texts(css("aside :is(h2, p)"))
    == ["Before you publish", "Every language that a town needs is on the notice."]
}

test "the text that's copied says the same, without the cautions" {
  tab = open_tab("/notice")
  tab.click("Copy as text")
  text = tab.copied() else panic("nothing was copied")
  expect text.starts_with("Water Services Bill hearings\n\nTown Hall, Thohoyandou\n")
  expect text.lines()[18..21] == [
    "Community Hall, Upington",
    "Tue 9 March 2027, 10:00–15:00",
    "You can take part in English, Afrikaans or Setswana.",
  ]
  expect not text.contains("Sesotho")
}

test "the example has six towns, whose entries each read as one hearing" {
  tab = open_tab("/notice")
  expect tab.count(css(".entry")) == 6
  expect tab.texts(css(".entry:first-of-type :is(h3, p)"))[..3]
    == ["Thohoyandou", "Town Hall", "Mon 1 March 2027, 10:00–15:00"]
  expect copied_from(tab) == """
    Water Services Bill hearings

    Town Hall, Thohoyandou
    Mon 1 March 2027, 10:00–15:00
    You can take part in English, Tshivenda, Xitsonga or South African Sign Language.

    Library, Polokwane
    Tue 2 March 2027, 10:00–15:00
    You can take part in English, Sepedi, Xitsonga, Afrikaans or South African Sign Language.

    Civic Centre, Mbombela
    Thu 4 March 2027, 10:00–15:00
    You can take part in English, siSwati, isiZulu, Xitsonga or South African Sign Language.

    Town Hall, Mthatha
    Mon 8 March 2027, 10:00–15:00
    You can take part in English, isiXhosa or South African Sign Language.

    Community Hall, Upington
    Tue 9 March 2027, 10:00–15:00
    You can take part in English, Afrikaans or Setswana.

    Thusong Centre, Khayelitsha
    Fri 12 March 2027, 10:00–15:00
    You can take part in English, isiXhosa, Afrikaans or South African Sign Language.

    """
}

test "the printed notice is the poster alone, with nothing that's meant for the coordinator" {
  tab = open_tab("/")
  tab.click("Mthatha")
  tab.click("Take Lerato Mokoena off the team")
  tab.click(role(:link, "Notice"))
  poster = tab.texts(css(".poster"))
  expect poster.size == 1
  for words in ["Before you publish", "Sesotho is left out", "Lerato Mokoena", "Copy as text"] {
    expect tab.has_text(css("body"), words) and not poster[0].contains(words)
  }

  tab.set_printing(true)
  expect tab.texts(css("body")) == poster
}

test "each hearing is announced with its own place, time and chair" {
  tab = open_tour(unusual_tour(), "/notice")
  expect tab.texts(css(".entry")) == [
    "Ulundi Old Library Mon 1 March 2027, 08:45–12:05 You can take part in isiZulu or isiXhosa.",
    "Elim Tue 2 March 2027, 14:00–16:00 You can take part in isiXhosa or isiZulu.",
  ]
  expect tab.texts(css(".caution p")) == [
    "SASL is left out, since it's carried neither to nor from isiZulu.",
    "English is left out, since it's carried neither to nor from isiZulu.",
  ]
}

const in_zulu = "You can take part in English or isiZulu."

fn open_notice(hearings: [Hearing]) -> BrowserTab {
  open_tour(tour_of(hearings, booked: ["Anna", "Ben", "Cleo english=xhosa"]), "/notice")
}

fn shown_lines(tab: BrowserTab) -> List<Text> { tab.texts(css(".entry :is(h3, p)")) }

// The screen, the copied text and the printed notice each have just these entries.
fn expect_everywhere(tab: BrowserTab, entries: [List<Text>]) {
  expect tab.texts(css(".entry")) == entries.map(lines => lines.join(" "))
  expect shown_lines(tab) == entries.flat_map(lines => lines)
  expect copied_from(tab) == "Test\n\n{entries.map(lines => lines.join("\n")).join("\n\n")}\n"
  tab.set_printing(true)
  expect shown_lines(tab) == entries.flat_map(lines => lines)
  tab.set_printing(false)
}

test "a town's hearings have a line each, and then one sentence" {
  tab = open_notice([
    hearing_in("Durban", 1, venue: "City Hall"),
    hearing_in("Durban", 1, "17-20", venue: "Library"),
    hearing_in("Durban", 2),
  ])

  expect_everywhere(tab, [
    [
      "Durban",
      "City Hall, Mon 1 March 2027, 10:00–15:00",
      "Library, Mon 1 March 2027, 17:00–20:00",
      "Tue 2 March 2027, 10:00–15:00",
      in_zulu,
    ],
  ])
}

test "an entry has the place and the spelling of its town's first hearing" {
  tab = open_notice([
    hearing_in("durban", 3), hearing_in("Pietermaritzburg", 2), hearing_in("Durban", 1),
  ])
  (first, second, third) = (
    "Mon 1 March 2027, 10:00–15:00",
    "Tue 2 March 2027, 10:00–15:00",
    "Wed 3 March 2027, 10:00–15:00",
  )
  expect_everywhere(tab, [["Durban", first, third, in_zulu], ["Pietermaritzburg", second, in_zulu]])

  tab.click(role(:link, "Tour"))
  expect tab.count(css(".stop")) == 3
  tab.click(role(:link, "Durban"))
  tab.click("Remove")
  tab.click(role(:link, "Notice"))
  expect_everywhere(tab, [["Pietermaritzburg", second, in_zulu], ["durban", third, in_zulu]])

  tab.click("Undo")
  expect_everywhere(tab, [["Durban", first, third, in_zulu], ["Pietermaritzburg", second, in_zulu]])
}

test "the same languages in another order, or under another chair, share the first's sentence" {
  second = each(hearing_in("Durban", 2, needs: [:xhosa, :zulu]), Hearing {
    ..hearing_in("Durban", 2, needs: [:english, :zulu]),
    chair: :xhosa,
  })

  tab = open_notice([hearing_in("Durban", 1, needs: [:zulu, :xhosa]), second])
  expect tab.texts(css(".offer")) == ["You can take part in English, isiZulu or isiXhosa."]
}

test "a language that only some of a town's hearings carry is offered at just those" {
  tab = open_notice([
    hearing_in("Durban", 1),
    hearing_in("Durban", 2),
    hearing_in("Durban", 3, needs: [:xhosa, :zulu]),
    hearing_in("Durban", 4),
  ])

  expect_everywhere(tab, [
    [
      "Durban",
      "Mon 1 March 2027, 10:00–15:00",
      "Tue 2 March 2027, 10:00–15:00",
      in_zulu,
      "Wed 3 March 2027, 10:00–15:00",
      "You can take part in English, isiZulu or isiXhosa.",
      "Thu 4 March 2027, 10:00–15:00",
      in_zulu,
    ],
  ])
}

test "a hearing that its team can't get to doesn't share the languages of the one before" {
  tab = open_notice([
    hearing_in("Durban", 1, venue: "City Hall"),
    hearing_in("Durban", 1, "15-18", venue: "Library"),
  ])

  expect_everywhere(tab, [
    [
      "Durban",
      "City Hall, Mon 1 March 2027, 10:00–15:00",
      in_zulu,
      "Library, Mon 1 March 2027, 15:00–18:00",
      "You can take part in English.",
    ],
  ])
}

test "a town with its province added is another town" {
  tab = open_notice([hearing_in("Middelburg", 1), hearing_in("Middelburg, Eastern Cape", 8)])
  expect_everywhere(tab, [
    ["Middelburg", "Mon 1 March 2027, 10:00–15:00", in_zulu],
    ["Middelburg, Eastern Cape", "Mon 8 March 2027, 10:00–15:00", in_zulu],
  ])
}

test "a caution in a town with several hearings says which it's about, and opens that one" {
  tab = open_notice([hearing_in("Durban", 1), hearing_in("Durban", 2, needs: [:zulu, :venda])])
  expect tab.texts(css(".offer")) == [in_zulu]
  expect tab.texts(css(".caution > *")) == [
    "Durban, Tue 2 March 2027, 10:00–15:00",
    "Tshivenda is left out, since it's carried neither to nor from English.",
  ]

  tab.click("Durban, Tue 2 March 2027, 10:00–15:00")
  expect tab.address() == "/hearings/5" and tab.texts(css(".withheld s")) == ["Tshivenda"]
}

test "the cautions keep the tour's order, and a town with one hearing needs no date" {
  tab = open_notice([
    hearing_in("Durban", 1, needs: []),
    hearing_in("Pietermaritzburg", 2, needs: []),
    hearing_in("durban", 3, needs: []),
  ])

  expect tab.texts(css(".caution a")) == [
    "Durban, Mon 1 March 2027, 10:00–15:00",
    "Pietermaritzburg",
    "durban, Wed 3 March 2027, 10:00–15:00",
  ]
}

test "a town's longer lines fit a phone, and never break in the hours" {
  venues = ["Town Hall", "Civic Centre", "Community Hall", "Imbali Sports Ground"]
  tab = open_notice(venues.map(venue => Hearing {
    ..hearing_in("Pietermaritzburg", 1, needs: []),
    venue,
  }))

  tab.resize(each(320, 360), 740)
  heights = tab.bounding_boxes(css(".hours")).map(it => it.height)
  line = tab.bounding_box(css("h3")).height
  expect heights.size == 8 and heights.all(it => it <= line)
  expect not tab.overflows_horizontally(css("html"))
}

// The 9th is too soon after Durban for its interpreters.
pub const cape_town_notice: List<Text> = [
  "Cape Town",
  "Mon 1 March 2027, 10:00–15:00",
  "You can take part in English or isiZulu.",
  "Tue 9 March 2027, 10:00–15:00",
  "You can take part in English.",
  "Durban",
  "Mon 8 March 2027, 10:00–15:00",
  "You can take part in English or isiZulu.",
]

test "a town that's spelt with other spaces, in a file or a saved tour, is the same town" {
  town = each("Cape\u{a0}Town", "Cape  Town")
  first = each("Cape Town", town)
  text =
    json.encode(usual_tour([hearing_in(first, 1), hearing_in("Durban", 8), hearing_in(town, 9)]))
  tab = open_tab("/")
  if each(true, false) { store_text(tab, text) } else { open_file(tab, text) }

  expect tab.count(css(".stop")) == 3 and not tab.has_text(css("body"), "isn't on this map")
  tab.visit("/notice")
  expect tab.texts(css(".entry :is(h3, p)")) == cape_town_notice
  tab.click("Copy as text")
  expect (tab.copied() else "").lines()[2] == "Cape Town"
}
