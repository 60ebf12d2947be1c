// Finds who would help at one hearing. People are known by their positions in a list of the roster.
import ./aims { Aim, Score, score_of }
import ./coverage { cover }
import ./hearing { Hearing }
import ./interpreter { Interpreter }

pub type Recruiter {
  hearing: Hearing,
  people: List<Interpreter>,
  counted: List<Interpreter>,
  // People with the same directions score the same, so a score is kept under the first of them.
  first_alike: List<Int>,
  scores: Map<List<Int>, Score> = Map(),
}

// `counted` are those who are there already.
pub fn Recruiter.new(hearing: Hearing, people: [Interpreter], counted: [Interpreter]) -> Recruiter {
  var firsts = Map<List<(Int, Int)>, Int>(), first_alike = List<Int>()
  for at, person in people {
    skills = person.directions.map(it => (Int(it.from), Int(it.to))).sorted()
    first_alike.push(firsts.get_or_insert(skills, at))
  }

  Recruiter { hearing, people, counted, first_alike }
}

// How the hearing does with these people added.
pub fn Recruiter.score(edit self, added: [Int]) -> Score {
  key = added.map(person => @first_alike[person]).sorted()
  if @scores.get(key) is some(known) { return known }

  score = score_of(cover(@team_with(added), @hearing.chair, @hearing.needs, @hearing.relays))
  @scores[key] = score
  score
}

fn Recruiter.team_with(self, added: [Int]) -> List<Interpreter> {
  @counted + added.map(person => @people[person])
}

// Who in the pool would improve on `added` at this aim. Of people who tie, it takes the first.
pub fn Recruiter.helpers(edit self, added: [Int], pool: [Int], aim: Aim) -> List<Int>? {
  now = @score(added)
  var best: (Int, Score)? = none
  for person in pool {
    then = @score(added + [person])
    if not then.improves_on(now, aim) { continue }
    if best is some((_, rival)) and rival.points >= then.points { continue }
    best = (person, then)
  }

  [(try best).0]
}
