// Short ways to write the people and the hearings in a test.
import random
import time
import ./hearing { Hearing }
import ./interpreter { Direction, Interpreter }
import ./language { Language }
import ./leave { Period }
import ./review { Review, review }
import ./routing { Relays }
import ./tour { Tour }
import ./towns

// Reads directions such as "english>zulu zulu>english", where "english=zulu" stands for both.
pub fn directions(text: Str) -> List<Direction> {
  var found = List<Direction>()
  for word in text.words() {
    (left, right) = word.replace("=", ">").cut('>')
    from = Language.from_name(left) else panic("that isn't a language")
    to = Language.from_name(right else "") else panic("that isn't a language")
    found.push(Direction { from, to })
    if word.has('=') { found.push(Direction { from: to, to: from }) }
  }

  found
}

// A team with an interpreter for each text of directions. They're named A, B, C and so on.
pub fn team_of(skills: [Str]) -> List<Interpreter> {
  var team = List<Interpreter>()
  for id, text in skills {
    team.push(Interpreter { id, name: "{Char(u8(65 + id))}", directions: directions(text) })
  }

  team
}

// A hearing on a day of March 2027, with nobody booked. Its hours are written "9-13" or
// "8:45-12:05".
pub fn hearing_in(
  town: Str,
  day: Int,
  hours: Str = "10-15",
  venue: Str = "",
  needs: [Language] = [:zulu],
  relays: Relays = 1,
) -> Hearing {
  (from, some(to)) = hours.cut('-') else panic("those aren't hours")
  Hearing {
    id: 0,
    town,
    venue,
    date: march(day),
    starts: clock(from),
    ends: clock(to),
    needs,
    relays,
  }
}

pub fn march(day: Int) -> time.Date { time.Date.of(2027, 3, day) else panic("that isn't a day") }

fn clock(text: Str) -> time.TimeOfDay {
  (hour, minute) = text.cut(':')
  time.TimeOfDay.of(number(hour), number(minute else "0"), 0) else panic("that isn't a time")
}

fn number(text: Str) -> Int { text.to_int() else panic("that isn't a number") }

// Those who are `booked` are on every team, and those who are `free` are on none. Each is written
// as "Ben sepedi=venda", or as just a name if they work English ⇄ isiZulu.
pub fn tour_of(hearings: [Hearing], booked: [Str] = [], free: [Str] = []) -> Tour {
  var tour = Tour("Test"), ids = List<Int>()
  for person in booked + free {
    (name, skills) = person.cut(' ')
    ids.push(tour.add_interpreter(name, directions(skills else "english=zulu")))
  }

  for hearing in hearings {
    tour.add_hearing(Hearing { ..hearing, team: ids[..booked.size] })
  }

  tour
}

// The roster that most tests want.
pub fn usual_tour(hearings: [Hearing]) -> Tour {
  tour_of(hearings, booked: ["Anna", "Ben"], free: ["Cleo", "Dumi"])
}

// A hearing whose team has an interpreter for each text of directions, named as in `team_of`.
pub fn review_of(skills: [Str], needs: [Language], relays: Relays = 1) -> Review {
  people = team_of(skills).map(person => "{person.name} {skills[person.id]}")
  tour = tour_of(
    [hearing_in("Giyani", 1, needs: needs, relays: relays)],
    booked: people.map(it => it[..]),
  )
  review(tour, tour.hearings[0])
}

// Two hearings, in which nothing is left at its default. Thandi takes 3 h 5 min between them.
pub fn unusual_tour() -> Tour {
  var tour = Tour("Unusual")
  team = [tour.add_interpreter("Thandi", directions("zulu=xhosa"), away: [days(20, 22)])]
  needs: List<Language> = [:sign, :xhosa, :english]
  ulundi = hearing_in("Ulundi", 1, "8:45-12:05", venue: "Old Library", needs: needs, relays: 2)
  tour.add_hearing(Hearing { ..ulundi, chair: :zulu, team })
  tour.add_hearing(Hearing { ..hearing_in("Elim", 2, "14-16", relays: 0), chair: :xhosa, team })
  tour.set_travel_time("Ulundi", "Elim", 185)
  tour
}

// Makes these people the whole team of each hearing in that town.
pub fn give_to(edit tour: Tour, town: Str, names: [Str]) {
  team = tour.interpreters.filter(it => names.has(it.name)).map(it => it.id)
  for hearing in tour.hearings.filter(it => it.town == town) {
    tour.replace_hearing(Hearing { ..hearing, team })
  }
}

// From one day of March 2027 to another.
pub fn days(first: Int, last: Int) -> Period { Period { first: march(first), last: march(last) } }

// Makes these the only periods that someone is away.
pub fn send_away(edit tour: Tour, name: Str, away: [Period]) {
  person = tour.interpreters.first_where(it => it.name == name) else panic("they're on the roster")
  expect tour.revise_interpreter(person, Interpreter { ..person, away })
}

// Musina to Paarl is too far to go in two days, unless it's by way of Durban.
pub fn time_shortcut_by_durban(edit tour: Tour) {
  tour.set_travel_time("Musina", "Paarl", 30 * 60)
  tour.set_travel_time("Musina", "Durban", 2 * 60)
  tour.set_travel_time("Durban", "Paarl", 2 * 60)
}

// Twenty empty hearings of four languages each, spread over that many days, and 60 interpreters who
// mostly work through English.
pub fn season(seed: u64, day_count: Int) -> Tour {
  var rng = random.new(seed), tour = Tour("Season")
  var others: List<Language> = Language.all[1..12]
  for at in 0..60 {
    rng.shuffle(edit others)
    (a, b, c) = (others[0].name, others[1].name, others[2].name)
    skills = [
      "english={a}",
      "english={a} english={b}",
      "english={a} english={b} {c}>english",
      "english={a} {a}={b}",
      "{a}={b} english>{c}",
    ]
    tour.add_interpreter("Person {at}", directions(skills[at % skills.size]))
  }

  for at in 0..20 {
    rng.shuffle(edit others)
    (town, day) = (towns.all[rng.below(towns.all.size)].name, 1 + at * day_count / 20)
    tour.add_hearing(hearing_in(town, day, needs: others[..4], relays: 1 + at % 2))
  }

  tour
}
