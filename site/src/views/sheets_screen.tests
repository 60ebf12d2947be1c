import random
import test_tabs { BrowserTab, css, open_tab }
import ../rules/language { Language }
import ../rules/model
import ../rules/review { review_all }
import ../rules/samples { directions, hearing_in, tour_of, unusual_tour }
import ../rules/tour { Tour }
import ../saved_tours { open_tour }

with test_tabs

fn rows(tab: BrowserTab) -> List<Text> {
  tab.texts(css(".cues tbody td")).chunks(4).map(row => row.join(" | "))
}

test "a hearing's sheet has each pair's cues, and what's still wrong" {
  tab = open_tab("/")
  tab.click("Mthatha")
  tab.click("Its sheet")
  expect tab.texts(css(".sheet h2")) == ["Town Hall, Mthatha"]
  expect rows(tab) == [
    "Lerato Mokoena and Jacques Fortuin | English | The floor | SASL",
    "Lerato Mokoena and Jacques Fortuin | isiXhosa or Sesotho | English relay | SASL",
    "Lerato Mokoena and Jacques Fortuin | SASL | The floor | English",
    "Lindiwe Gcaba and Ayanda Jali | English | The floor | isiXhosa",
    "Lindiwe Gcaba and Ayanda Jali | isiXhosa | The floor | English",
    "Lindiwe Gcaba and Ayanda Jali | Sesotho or SASL | English relay | isiXhosa",
    "Palesa Mofokeng, with no relief | Sesotho | The floor | English",
  ]
  expect tab.is_visible("Nobody works into Sesotho")
  tab.type("Sheets to show", "All sheets")
  expect tab.count(css(".sheet")) == 6
}

test "partners who follow different sources are each told which" {
  tab = open_tab("/")
  tab.click("Upington")
  tab.click("Book an interpreter")
  tab.click("Book Zanele Khoza")
  tab.click("Book Farah Adams")
  tab.click("Done")
  tab.click("Its sheet")
  expect rows(tab).has(
    "Zanele Khoza and Farah Adams | Afrikaans | Zanele Khoza: English relay. Farah Adams: The floor | SASL"
  )
}

test "an interpreter's sheet has their own cues and trips, and none for a hearing that they miss" {
  tab = open_tab("/sheets")
  tab.click("By interpreter")
  expect tab.count(css(".sheet")) == 16
  tab.type("Sheets to show", "Lerato Mokoena")
  expect tab.count(css(".call")) == 6 and tab.count(css(".cues")) == 5
  expect rows(tab).all(row => row.contains("Lerato Mokoena"))
  expect tab.texts(css(".call:has(.danger) small")) == ["Tue 9 March 2027, 10:00–15:00"]
  expect tab.texts(css(".call:last-child .muted"))
    == ["After Mthatha: About 15 h 30 min by road, with 58 h to do it in."]
}

test "a sheet sends someone to an advertised language, ahead of one that's off the notice" {
  durban = hearing_in("Durban", 1, needs: [:xhosa, :zulu, :sign])
  tour = tour_of([durban], booked: ["Anna", "Ben english=sign english>xhosa"])
  tab = open_tour(tour, "/sheets")
  expect rows(tab).filter(row => row.starts_with("Ben")) == [
    "Ben, with no relief | English | The floor | SASL",
    "Ben, with no relief | isiZulu | English relay | SASL",
    "Ben, with no relief | SASL | The floor | English",
  ]
}

test "someone with no job has the hearing on their sheet, and it's still ready" {
  tab = open_tour(tour_of([hearing_in("Durban", 1)], booked: ["Anna", "Ben", "Cleo english=venda"]))
  expect tab.texts(css(".stop .badge")) == ["Ready"]
  tab.visit("/sheets?by=interpreter")
  tab.type("Sheets to show", "Cleo")
  expect tab.texts(css(".call h3")) == ["Durban Mon 1 March 2027, 10:00–15:00"]
  expect tab.is_visible("There's nothing to interpret.")
}

test "a link to a sheet that has gone shows them all" {
  expect open_tab("/sheets?only=999").count(css(".sheet")) == 6
}

test "the sheets are printed whole, and without the page's controls" {
  tab = open_tab(each("/sheets", "/sheets?by=interpreter"))
  on_screen = tab.texts(css(".sheet"))
  expect tab.has_text(css("body"), "Upington") and tab.is_visible("Print")

  tab.set_printing(true)
  expect tab.texts(css("body")) == [on_screen.join(" ").replace(" Enter the travel time", "")]
}

test "the sheets give each hearing's own chair, and a trip's time as it was entered" {
  tab = open_tour(unusual_tour(), "/sheets")
  expect tab.texts(css(".sheet h2 + p")) == [
    "Mon 1 March 2027, 08:45–12:05 · Chaired in isiZulu",
    "Tue 2 March 2027, 14:00–16:00 · Chaired in isiXhosa",
  ]

  // There's 12:05 to 21:00, and 05:00 to 13:00.
  tab.click("By interpreter")
  expect tab.texts(css(".call .chair")) == ["Chaired in isiZulu", "Chaired in isiXhosa"]
  expect tab.texts(css(".call .muted"))
    == ["After Ulundi: 3 h 5 min as entered, with 16 h 55 min to do it in."]
}

test "a hearing in all twelve official languages has every pair's cues on its printed sheet" {
  var tour = Tour("Test"), team = List<Int>()
  needs: List<Language> = Language.all[1..12]
  for language in needs {
    for name in ["{language.short} A", "{language.short} B"] {
      team.push(tour.add_interpreter(name, directions("english={language.name}")))
    }
  }

  tour.add_hearing(Hearing { ..hearing_in("Soweto", 1, "9-13"), needs, team })
  tab = open_tour(tour, "/sheets")
  tab.set_printing(true)

  // Each pair has a cue for the chair, for their own language, and for all the others.
  expect rows(tab).size == 11 * 3
  expect rows(tab).has("SASL A and SASL B | English | The floor | SASL")
}

// Each job in these rows, as "who, floor, source, output", read as an interpreter would read it.
fn jobs_in(cells: [Text]) -> List<Text> {
  var jobs = List<Text>()
  for row in cells.chunks(4) {
    for who in row[0].replace(", with no relief", "").split_text(" and ") {
      follow = (row[2].cut_text("{who}: ").1 else row[2]).cut('.').0
      for floor in row[1].replace(" or ", ", ").split_text(", ") {
        source = follow.replace("The floor", floor).replace(" relay", "")
        jobs.push("{who}, {floor}, {source}, {row[3]}")
      }
    }
  }

  jobs.sorted()
}

test "the sheets give everyone each job that they're counted for, and no other, at any size" {
  set_time_limit(120s)
  languages = each(2, 5, 8, 11, Language.all.size)
  var rng = random.new(u64(languages)), tour = Tour("Random"), team = List<Int>()
  for person in model.random_team(edit rng, 2 * languages, languages, 3) {
    both_ways = person.directions + person.directions.map(it => it.reversed())
    team.push(tour.add_interpreter("Person {person.id}", both_ways))
  }

  needs: List<Language> = Language.all[1..languages]
  tour.add_hearing(Hearing { ..hearing_in("Soweto", 1, "9-13"), needs, relays: 2, team })
  counted = review_all(tour)[0].coverage.routings().flat_map(routing => {
    routing.posts.map(
      it => "{it.person.name}, {routing.floor.short}, {it.from.short}, {it.to.short}"
    )
  })

  tab = open_tour(tour, "/sheets")
  expect not counted.is_empty() and jobs_in(tab.texts(css(".cues tbody td"))) == counted.sorted()

  tab.click("By interpreter")
  for at, name in tab.texts(css(".sheet h2")) {
    own = jobs_in(tab.texts(css(".sheet:nth-of-type({at + 1}) .cues tbody tr:has(.language) td")))
    expect own.filter(job => job.starts_with("{name},"))
      == counted.filter(job => job.starts_with("{name},")).sorted()
  }

  expect tab.count(css(".sheet")) == team.size
}
