// Finds who would help at one hearing.
import ./aims { Aim, Score, score_of }
import ./coverage { Coverage, cover }
import ./hearing { Hearing }
import ./interpreter { Direction, Interpreter }
import ./language { Language }
import ./link { link }
import ./search

// A position in the roster once it's sorted by name. It isn't an interpreter's id.
pub type PersonIndex = index of Recruiter.people

pub type Recruiter {
  hearing: Hearing,
  people: List<Interpreter>,
  counted: List<Interpreter>,
  // Most teams that are tried differ only in names, or in directions that are of no use here. So
  // they're kept by their useful directions, and few have to be worked out.
  scores: Map<List<List<Int>>, Score> = Map(),
}

// `counted` are those who are there already.
pub fn Recruiter.new(hearing: Hearing, people: [Interpreter], counted: [Interpreter]) -> Recruiter {
  Recruiter { hearing, people, counted }
}

// How the hearing does with these people added.
pub fn Recruiter.score(edit self, added: [PersonIndex]) -> Score {
  team = @useful_part(@team_with(added))
  key = team.map(person => person.directions.map(number_of).sorted()).sorted()
  if @scores.get(key) is some(known) { return known }

  score = score_of(@coverage(team))
  @scores[key] = score
  score
}

fn number_of(direction: Direction) -> Int {
  Int(direction.from) * Language.all.size + Int(direction.to)
}

// A direction is only of use if each end is one of the hearing's languages, or is a relay that a
// colleague takes somewhere else.
fn Recruiter.useful_part(self, team: [Interpreter]) -> List<Interpreter> {
  listed = [@hearing.chair] + @hearing.needs
  team.filter_map(person => {
    directions = person.directions.filter(own => {
      (listed.has(own.from)
          or any_colleague(team, person, it => it.to == own.from and it.from != own.to))
        and (listed.has(own.to)
          or any_colleague(team, person, it => it.from == own.to and it.to != own.from))
    })

    if directions.is_empty() { none } else { Interpreter { id: person.id, name: "", directions } }
  })
}

fn any_colleague(team: [Interpreter], person: Interpreter, works: fn(Direction) -> Bool) -> Bool {
  team.any(other => other.id != person.id and other.directions.any(it => works(it)))
}

fn Recruiter.coverage(self, team: [Interpreter]) -> Coverage {
  cover(team, @hearing.chair, @hearing.needs, @hearing.relays)
}

fn Recruiter.team_with(self, added: [PersonIndex]) -> List<Interpreter> {
  @counted + added.map(person => @people[person])
}

// Whether the hearing would still advertise all that it did before anyone was added.
pub fn Recruiter.costs_no_language(edit self, score: Score) -> Bool {
  score.advertises(@score([]).advertised)
}

// Who in the pool would improve on `added` at this aim: one person, or failing that a group.
pub fn Recruiter.helpers(
  edit self,
  added: [PersonIndex],
  pool: [PersonIndex],
  aim: Aim,
) -> List<PersonIndex>? {
  if pool.is_empty() or @score(added).faults_at(aim) == 0 { return none }
  if @best_helper(added, pool, aim) is some(person) { return [person] }

  now = @coverage(@useful_part(@team_with(added)))

  // Mending one thing may need help with whatever it would displace, so last it tries them all.
  everything = now.routings().map(it => Errand { floor: it.floor, listeners: now.languages() })
  for errands in shortcomings(now, aim) + [everything] {
    if @group_for(added, pool, errands, aim) is some(group) { return group }
  }

  none
}

// The one person in the pool who'd improve on `added` the most. Of those who tie, it's the first.
pub fn Recruiter.best_helper(
  edit self,
  added: [PersonIndex],
  pool: [PersonIndex],
  aim: Aim,
) -> PersonIndex? {
  if pool.is_empty() { return none }
  now = @score(added)
  if now.faults_at(aim) == 0 { return none }

  var best: (PersonIndex, Score)? = none
  for person in pool {
    then = @score(added + [person])
    if then.points(aim: aim) <= now.points(aim: aim) or not @costs_no_language(then) { continue }
    if best is some((_, rival)) and rival.points() >= then.points() { continue }
    best = (person, then)
  }

  (try best).0
}

// To carry one language to some others, all at the same moment.
data Errand { floor: Language, listeners: List<Language> }

// Each thing that falls short of this aim, as the errands that would mend it.
fn shortcomings(now: Coverage, aim: Aim) -> List<List<Errand>> {
  if aim == :languages {
    return now.withheld().map(language => [
      Errand { floor: now.chair(), listeners: now.advertised() + [language] },
      Errand { floor: language, listeners: [now.chair()] },
    ])
  }

  var found = List<List<Errand>>()
  for routing in now.routings() {
    reached = now.languages().filter(language => routing.reaches(language))
    errand = Errand { floor: routing.floor, listeners: reached }
    match aim {
      :paths => for language in now.languages().filter(it => not reached.has(it)) {
        found.push([Errand { ..errand, listeners: reached + [language] }])
      }
      :short_relays if reached.any(it => link(routing, it) == :long_relay) => found.push([errand])
      :relief if routing.posts.any(it => routing.partner_of(it) is none) => found.push([errand])
      else => {}
    }
  }

  found
}

// People who only help together. The search picks them out of the whole pool, so that groups
// needn't be tried one by one.
fn Recruiter.group_for(
  edit self,
  added: [PersonIndex],
  pool: [PersonIndex],
  errands: [Errand],
  aim: Aim,
) -> List<PersonIndex>? {
  now = @score(added)
  var left: List<PersonIndex> = pool
  loop {
    everyone = @useful_part(@team_with(added + copy left))
    routings = errands.map(it => search.route(everyone, it.floor, it.listeners, @hearing.relays))
    picked = left.filter(person => routings.any(it => it.post_of(@people[person].id) is not none))
    if @score(added + picked) == now { return none }

    var group = copy picked
    while @spare_member(added, group, aim) is some(spare) {
      group.retain(person => person != spare)
    }

    then = @score(added + group)
    if then.advertises(now.advertised) and then.points(aim: aim) > now.points(aim: aim) {
      return group
    }

    // Others may be able to do it without taking a language off the notice.
    culprit = try @first_to_displace(added, picked)
    left.retain(person => person != culprit)
  }
}

fn Recruiter.first_to_displace(
  edit self,
  added: [PersonIndex],
  group: [PersonIndex],
) -> PersonIndex? {
  offered = @score(added).advertised
  for at, person in group {
    if not @score(added + group[..at + 1]).advertises(offered) { return person }
  }

  none
}

// The last of a group that would do as well without them.
fn Recruiter.spare_member(
  edit self,
  added: [PersonIndex],
  group: [PersonIndex],
  aim: Aim,
) -> PersonIndex? {
  offered = @score(added).advertised
  whole = @score(added + group)
  for person in reverse group {
    rest = @score(added + group.filter(other => other != person))
    if (rest.advertises(offered), rest.points(aim: aim))
        >= (whole.advertises(offered), whole.points(aim: aim)) {
      return person
    }
  }

  none
}
