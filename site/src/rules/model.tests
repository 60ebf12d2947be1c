// A slow model of a hearing, which shares no code with the search. It tries every way of giving
// each interpreter one of their directions, or nothing.
import random
import ./interpreter { Direction, Interpreter }
import ./language { Language }

fn every_choice(team: [Interpreter]) -> List<List<Direction>> {
  person = team.first() else return [[]]
  rest = every_choice(team[1..])
  rest + person.directions.flat_map(direction => rest.map(others => others + [direction]))
}

// The longest path into a language, or none if some path into it doesn't start at the floor.
pub fn longest_path(worked: [Direction], floor: Language, to: Language, steps_left: Int) -> Int? {
  if to == floor { return 0 }
  if steps_left == 0 { return none }
  var lengths = List<Int>()
  for direction in worked.filter(it => it.to == to) {
    lengths.push((try longest_path(worked, floor, direction.from, steps_left - 1)) + 1)
  }

  lengths.max()
}

// A better use of the team has a greater score. It's none for one that breaks a rule.
pub fn score(worked: [Direction], floor: Language, wanted: [Language], relays: Int) -> List<Bool>? {
  if worked.any(it => it.to == floor or longest_path(worked, floor, it.to, relays + 1) is none) {
    return none
  }

  lengths = wanted.map(to => longest_path(worked, floor, to, relays + 1) else 0)
  outputs = wanted + Language.all.filter(other => not wanted.has(other))
  lengths.map(it => it > 0)
    + lengths.map(it => it < 3)
    + outputs.map(to => worked.count(it => it.to == to) != 1)
    + lengths.map(it => it < 2)
}

pub fn best_score(
  team: [Interpreter],
  floor: Language,
  wanted: [Language],
  relays: Int,
) -> List<Bool> {
  every_choice(team).filter_map(worked => score(worked, floor, wanted, relays)).max()
    else panic("giving nobody a job breaks no rule")
}

// What the best use of a team does while one language has the floor.
pub data Turn { floor: Language, wanted: List<Language>, score: List<Bool> }

fn Turn.reaches(self, language: Language) -> Bool {
  @wanted.find(language) is some(at) and @score[at]
}

// Each moment of a hearing, the chair's first, with the README's order of who's served.
pub fn best_turns(
  team: [Interpreter],
  chair: Language,
  needs: [Language],
  relays: Int,
) -> List<Turn> {
  var town = List<Language>()
  for language in needs {
    if language != chair and not town.has(language) { town.push(language) }
  }

  answering = town.filter(floor => best_turn(team, floor, [chair], relays).reaches(chair))
  from_chair = best_turn(team, chair, answering + town.filter(it => not answering.has(it)), relays)

  offered = answering.filter(language => from_chair.reaches(language))
  order = [chair] + offered + town.filter(language => not offered.has(language))
  [from_chair] + town.map(floor => best_turn(team, floor, order.filter(it => it != floor), relays))
}

fn best_turn(team: [Interpreter], floor: Language, wanted: [Language], relays: Int) -> Turn {
  Turn { floor, wanted, score: best_score(team, floor, wanted, relays) }
}

pub fn advertisable(turns: [Turn]) -> List<Language> {
  chair = turns[0]
  turns
    .filter(it => it == chair or (it.reaches(chair.floor) and chair.reaches(it.floor)))
    .map(it => it.floor)
}

pub fn random_team(
  edit rng: random.Rng,
  size: Int,
  languages: Int,
  most_directions: Int,
) -> List<Interpreter> {
  var team = List<Interpreter>()
  for id in 0..size {
    var directions = List<Direction>()
    for _ in 0..=rng.below(most_directions) {
      (from, to) = (Language.all[rng.below(languages)], Language.all[rng.below(languages)])
      if from != to { directions.push(Direction { from, to }) }
    }

    team.push(Interpreter { id, name: "", directions })
  }

  team
}
