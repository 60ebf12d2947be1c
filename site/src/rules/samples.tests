// Short ways to write the people and the hearings in a test.
import random
import time
import ./hearing { Hearing }
import ./interpreter { Direction, Interpreter }
import ./language { Language }
import ./leave { Period }
import ./review { Review, review }
import ./routing { Relays }
import ./tour { Tour }
import ./towns

// Reads directions such as "english>zulu zulu>english", where "english=zulu" stands for both.
pub fn directions(text: Str) -> List<Direction> {
  var found = List<Direction>()
  for word in text.words() {
    (left, right) = word.replace("=", ">").cut('>')
    from = Language.from_name(left) else panic("that isn't a language")
    to = Language.from_name(right else "") else panic("that isn't a language")
    found.push(Direction { from, to })
    if word.has('=') { found.push(Direction { from: to, to: from }) }
  }

  found
}

// A team with an interpreter for each text of directions. They're named A, B, C and so on.
pub fn team_of(skills: [Str]) -> List<Interpreter> {
  var team = List<Interpreter>()
  for id, text in skills {
    team.push(Interpreter { id, name: "{Char(u8(65 + id))}", directions: directions(text) })
  }

  team
}

// A hearing on a day of March 2027, with nobody booked. Its hours are written "9-13" or
// "8:45-12:05".
pub fn hearing_in(
  town: Str,
  day: Int,
  hours: Str = "10-15",
  venue: Str = "",
  needs: [Language] = [:zulu],
  relays: Relays = 1,
) -> Hearing {
  (from, some(to)) = hours.cut('-') else panic("those aren't hours")
  Hearing {
    id: 0,
    town,
    venue,
    date: march(day),
    starts: clock(from),
    ends: clock(to),
    needs,
    relays,
  }
}

pub fn march(day: Int) -> time.Date { time.Date.of(2027, 3, day) else panic("that isn't a day") }

fn clock(text: Str) -> time.TimeOfDay {
  (hour, minute) = text.cut(':')
  time.TimeOfDay.of(number(hour), number(minute else "0"), 0) else panic("that isn't a time")
}

fn number(text: Str) -> Int { text.to_int() else panic("that isn't a number") }

// Two hearings, in which nothing is left at its default. Thandi takes 3 h 5 min between them.
pub fn unusual_tour() -> Tour {
  var tour = Tour("Unusual")
  team = [tour.add_interpreter("Thandi", directions("zulu=xhosa"), away: [days(20, 22)])]
  first = Hearing {
    ..hearing_in("Ulundi", 1, "8:45-12:05", venue: "Old Library"),
    chair: :zulu,
    needs: [:sign, :xhosa, :english],
    relays: 2,
    team,
  }

  tour.add_hearing(first)
  tour.add_hearing(Hearing {
    ..hearing_in("Elim", 2, "14-16"),
    chair: :xhosa,
    needs: [:zulu],
    relays: 0,
    team,
  })

  tour.set_trip("Ulundi", "Elim", 185)
  tour
}

// A hearing that's chaired in English, with all of these people on its team.
pub fn review_of(skills: [Str], needs: [Language], relays: Relays = 1) -> Review {
  var tour = Tour("Test"), team = List<Int>()
  for person in team_of(skills) {
    team.push(tour.add_interpreter(person.name, person.directions))
  }

  tour.add_hearing(Hearing { ..hearing_in("Giyani", 1, "9-13"), needs, relays, team })
  review(tour, tour.hearings[0])
}

// Each of these needs isiZulu, which everyone works. Anna and Ben are booked for them all, and Cleo
// and Dumi for none.
pub fn zulu_tour(hearings: [Hearing]) -> Tour {
  var tour = Tour("Test")
  people = ["Anna", "Ben", "Cleo", "Dumi"].map(
    name => tour.add_interpreter(name, directions("english=zulu"))
  )
  for hearing in hearings {
    tour.add_hearing(Hearing { ..hearing, needs: [:zulu], team: people[..2] })
  }

  tour
}

// Makes these people the whole team of each hearing in that town.
pub fn give_to(edit tour: Tour, town: Str, names: [Str]) {
  team = tour.interpreters.filter(it => names.has(it.name)).map(it => it.id)
  for hearing in tour.hearings.filter(it => it.town == town) {
    tour.replace_hearing(Hearing { ..hearing, team })
  }
}

// From one day of March 2027 to another.
pub fn days(first: Int, last: Int) -> Period { Period { first: march(first), last: march(last) } }

// Makes these the only periods that someone is away.
pub fn send_away(edit tour: Tour, name: Str, away: [Period]) {
  person = tour.interpreters.first_where(it => it.name == name) else panic("they're on the roster")
  expect tour.revise_interpreter(person, Interpreter { ..person, away })
}

// Each person is a name and their directions, as in "Ben sepedi=venda", or just a name for someone
// who works English ⇄ isiZulu. Nobody is booked.
pub fn tour_with(people: [Str], hearings: [Hearing]) -> Tour {
  var tour = Tour("Test")
  for person in people {
    (name, skills) = person.cut(' ')
    tour.add_interpreter(name, directions(skills else "english=zulu"))
  }

  for hearing in hearings { tour.add_hearing(hearing) }
  tour
}

// Twenty empty hearings of four languages each, spread over that many days, and 60 interpreters who
// mostly work through English.
pub fn season(seed: u64, day_count: Int) -> Tour {
  var rng = random.new(seed), tour = Tour("Season")
  var others: List<Language> = Language.all[1..12]
  for at in 0..60 {
    rng.shuffle(edit others)
    (a, b, c) = (others[0].name, others[1].name, others[2].name)
    skills = [
      "english={a}",
      "english={a} english={b}",
      "english={a} english={b} {c}>english",
      "english={a} {a}={b}",
      "{a}={b} english>{c}",
    ]
    tour.add_interpreter("Person {at}", directions(skills[at % skills.size]))
  }

  for at in 0..20 {
    rng.shuffle(edit others)
    (town, day) = (towns.all[rng.below(towns.all.size)].name, 1 + at * day_count / 20)
    tour.add_hearing(hearing_in(town, day, needs: others[..4], relays: 1 + at % 2))
  }

  tour
}
