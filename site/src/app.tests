import random
import test_tabs { css, open_blank_tab, open_tab }
import ./rules/hearing { Hearing }
import ./rules/language { Language }
import ./rules/model
import ./rules/notice
import ./rules/samples { directions, hearing_in }
import ./rules/staffing
import ./rules/tour { Tour }
import ./rules/towns
import ./saved_tours { open_tour, store_tour }

with test_tabs

test "an address that leads nowhere offers the way back" {
  tab = open_tab("/nowhere")
  tab.click("Back to the tour")
  expect tab.texts(css("h1")) == ["Water Services Bill hearings"]
}

test "README.md's worked example runs as it's shown" {
  tab = open_tab("/")
  totals = css(".stats dd")
  expect tab.texts(totals) == ["2 of 6", "79 of 88", "4", "7"]
  for button in ["Fill the teams", "Book them"] { tab.click(button) }
  expect tab.texts(totals) == ["3 of 6", "88 of 88", "1", "2"]

  for control in ["Upington", "Take Lerato Mokoena off the team", "Tour"] { tab.click(control) }
  expect tab.texts(totals) == ["4 of 6", "88 of 88", "0", "2"]

  for control in ["Interpreters", "Add an interpreter", "Another direction"] { tab.click(control) }
  tab.type("Name", "Thabo Tau")
  for (line, language) in [(1, "siSwati"), (2, "Sesotho")] {
    tab.type("Direction {line} from", "English")
    tab.type("Direction {line} into", language)
    tab.click("Direction {line} both ways")
  }

  for control in ["Save interpreter", "Tour", "Fill the teams"] { tab.click(control) }
  expect tab.texts(css(".outcomes > li:has(.added:not(.muted)) :is(strong, .added)"))
    == ["Mbombela", "Adds Thabo Tau", "Mthatha", "Adds Thabo Tau"]
  tab.click("Book them")
  expect tab.texts(totals) == ["6 of 6", "88 of 88", "0", "0"]

  tab.click("Notice")
  expect tab.is_visible("Every language that a town needs is on the notice.")
  tab.click("Copy as text")
  expect (tab.copied() else "").lines()[14..21] == [
    "Town Hall, Mthatha",
    "Mon 8 March 2027, 10:00–15:00",
    "You can take part in English, isiXhosa, Sesotho or South African Sign Language.",
    "",
    "Community Hall, Upington",
    "Tue 9 March 2027, 10:00–15:00",
    "You can take part in English, Afrikaans, Setswana or South African Sign Language.",
  ]
}

test "every screen fits a phone" {
  tab = open_tab("/")
  tab.resize(360, 740)
  for address in [
    "/", "/hearings/23", "/interpreters", "/sheets", "/sheets?by=interpreter", "/notice",
  ] {
    tab.visit(address)
    expect not tab.is_visible("This hearing isn't on the tour")
    expect not tab.overflows_horizontally(css("html"))
  }
}

test "clicking and typing at random never breaks the page" {
  set_time_limit(120s)
  tab = open_tab(each("/", "/hearings/23", "/hearings/25", "/interpreters"))
  tab.run_random_steps(60)
  expect tab.count(css("h1")) == 1
}

// A month of hearings and 56 interpreters. The first hearing has every language, and a pair for
// each.
fn large_tour() -> Tour {
  var tour = Tour("Large")
  for at in 0..56 {
    (first, second) = (Language.all[1 + at % 14], Language.all[1 + (at + 3) % 14])
    tour.add_interpreter("Person {at}", directions("english={first.name} {second.name}>english"))
  }

  for day in 1..=30 {
    needs: List<Language> = if day == 1 { Language.all[1..] } else { Language.all[1..5] }
    team = tour.interpreters[..28].filter(it => needs.has(it.directions[0].to)).map(it => it.id)
    tour.add_hearing(Hearing { ..hearing_in(towns.all[17 + day % 7].name, day), needs, team })
  }

  tour
}

test "a month of hearings, one of them in every language, is worked out in full" {
  set_time_limit(120s)
  tab = open_tour(large_tour())
  tab.reload()
  expect tab.texts(css(".stats dd")) == ["30 of 30", "790 of 790", "0", "0"]
  tab.visit("/hearings/57")
  expect tab.count(css(".cell")) == 225
  tab.click("Book an interpreter")
  expect tab.count(css(".prospects li")) == 28

  // There are seven towns, and only the first hearing needs a sentence of its own.
  tab.visit("/notice")
  expect [".entry", ".entry .hours", ".offer"].map(it => tab.count(css(it))) == [7, 30, 8]
}

// Five people and four hearings, which are added out of order, and often clash.
fn random_tour(seed: u64) -> Tour {
  var rng = random.new(seed), tour = Tour("Random")
  for person in model.random_team(edit rng, 5, 4, 2) {
    reverses = person.directions.filter(_ => rng.below(4) > 0).map(it => it.reversed())
    tour.add_interpreter("Person {person.id}", person.directions + reverses)
  }

  for town in ["Giyani", "Elim", "Cape Town", "Giyani"] {
    starts = 8 + rng.below(8)
    tour.add_hearing(Hearing {
      ..hearing_in(town, 1 + rng.below(4), "{starts}-{starts + 3}"),
      chair: Language.all[rng.below(4)],
      needs: List.filled_by(4, _ => Language.all[rng.below(4)]),
      relays: rng.below(3),
      team: tour.interpreters.map(it => it.id).filter(_ => rng.below(4) > 0),
    })
  }

  tour
}

// No claim reaches what a screen draws, so this reads it back wherever languages are offered.
test "every screen offers just the languages that trying every assignment allows" {
  set_time_limit(120s)
  tour = random_tour(u64(each(0..8)))
  offers = tour.hearings.sorted_by(it => (it.date, it.starts, it.id)).map(hearing => {
    team = staffing.present_at(tour, hearing)
    (
      hearing,
      model.advertisable(model.best_turns(team, hearing.chair, hearing.needs, hearing.relays)),
    )
  })

  tab = open_blank_tab()
  store_tour(tab, tour)
  tab.visit("/notice")
  tab.click("Copy as text")
  lines = notice.model_entries(offers).flat_map(entry => entry)
  expect tab.texts(css(".entry :is(h3, p)")) == lines
  expect (tab.copied() else "").lines().filter(line => line != "").map(line => "{line}")[1..]
    == lines

  chips = css(".languages > li:not(.withheld)")
  for address in ["/", "/sheets"] {
    tab.visit(address)
    expect tab.texts(chips) == offers.flat_map(((_, offer)) => offer.map(it => "{it.short}"))
  }

  for (hearing, offer) in offers {
    tab.visit("/hearings/{hearing.id}")
    expect tab.texts(chips) == offer.map(it => "{it.short}")
  }
}
