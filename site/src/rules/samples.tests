// Short ways to write the people in a test.
import ./interpreter { Direction, Interpreter }
import ./language { Language }

// Reads directions such as "english>zulu zulu>english", where "english=zulu" stands for both.
pub fn directions(text: Str) -> List<Direction> {
  var found = List<Direction>()
  for word in text.words() {
    (left, right) = word.replace("=", ">").cut('>')
    from = Language.from_name(left) else panic("that isn't a language")
    to = Language.from_name(right else "") else panic("that isn't a language")
    found.push(Direction { from, to })
    if word.has('=') { found.push(Direction { from: to, to: from }) }
  }

  found
}

// A team with an interpreter for each text of directions. They're named A, B, C and so on.
pub fn team_of(skills: [Str]) -> List<Interpreter> {
  var team = List<Interpreter>()
  for id, text in skills {
    team.push(Interpreter { id, name: "{Char(u8(65 + id))}", directions: directions(text) })
  }

  team
}
