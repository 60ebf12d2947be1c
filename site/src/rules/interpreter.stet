// Interpreters, and the directions that they can work in.
import time
import ./language { Language }
import ./leave { Period }

pub data Direction { from: Language, to: Language } where from != to

pub fn Direction.reversed(self) -> Direction { Direction { from: @to, to: @from } }

pub data Interpreter {
  key id: Int,
  name: Text,
  directions: List<Direction>,
  away: List<Period> = [],
}

pub spec fn Interpreter.is_away_on(self, date: time.Date) -> Bool { leave.includes(@away, date) }

// A direction says nothing about its reverse, so only one that's listed counts.
pub fn Interpreter.works(self, from: Language, to: Language) -> Bool {
  @directions.any(direction => direction.from == from and direction.to == to)
}

// Whether what's said in `from` can be put into `to` by a chain of at most `steps` of these
// interpreters, each working in a direction that's listed for them. The claims are held to this.
pub spec fn can_carry(team: [Interpreter], from: Language, to: Language, steps: Int) -> Bool {
  if from == to { return true }
  if steps <= 0 { return false }

  any person in team {
    any direction in person.directions {
      direction.to == to and can_carry(team, from, direction.from, steps - 1)
    }
  }
}
