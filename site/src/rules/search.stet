// Finds the best use of a team while one language has the floor. It tries a list of wishes, the
// most important first, and grants each one that can be met along with those granted before it.
import ./interpreter { Interpreter }
import ./language { Language }
import ./matching
import ./routing { Post, Relays, Routing }

// A path through more interpreters than this is a long relay.
pub const comfortable_steps = 2

type Wish = heard(Language) | within(Language, steps: Int) | paired(Language)

// What's asked of one language. It's given within `latest` steps if it's needed, and nobody may
// count on following it before step `earliest`.
data Need { is_needed: Bool = false, is_paired: Bool = false, earliest: Int = 1, latest: Int }

// A post before its step is known. `person` is a position in the team.
data Job { person: Int, from: Language, to: Language }

// `listeners` are the languages to reach. If they can't all be, those that come first are.
pub fn route(
  team: [Interpreter],
  floor: Language,
  listeners: [Language],
  relays: Relays,
) -> Routing {
  claim result.team == team and result.floor == floor and result.relays == relays

  posts = best_jobs(team, floor, listeners, relays).posts(team)
  Routing.checked(team, floor, relays, posts) else panic("the search broke a rule")
}

// Whether `route` would reach this listener if it came first, which is much quicker to find out.
pub fn can_reach(team: [Interpreter], floor: Language, listener: Language, relays: Relays) -> Bool {
  solve(jobs_by_output(team), with_wish(only_floor(floor, relays), :heard(listener))) is not none
}

fn best_jobs(team: [Interpreter], floor: Language, listeners: [Language], relays: Relays) -> Jobs {
  jobs_into = jobs_by_output(team)
  var needs = only_floor(floor, relays), best = Jobs { all: [] }
  for wish in wishes(floor, listeners) {
    asked = with_wish(needs, wish)
    if not best.meets(wish) { best = solve(jobs_into, asked) else continue }
    needs = asked
  }

  best
}

// The needs before any wish is granted.
fn only_floor(floor: Language, relays: Relays) -> List<Need> {
  var needs = Language.all.map(_ => Need { latest: relays + 1 })
  needs[Int(floor)] = Need { is_needed: true, earliest: 0, latest: 0 }
  needs
}

// For each language, every way in which someone could work into it, in the team's order.
fn jobs_by_output(team: [Interpreter]) -> List<List<Job>> {
  var jobs_into = Language.all.map(_ => List<Job>())
  for person, interpreter in team {
    for direction in interpreter.directions {
      jobs_into[Int(direction.to)].push(Job { person, from: direction.from, to: direction.to })
    }
  }

  jobs_into
}

// Being heard comes first, then avoiding a long relay, then relief, and last avoiding any relay. A
// language that nobody asked for can still be given, for other interpreters to follow.
fn wishes(floor: Language, listeners: [Language]) -> List<Wish> {
  wanted = listeners.filter(language => language != floor)
  outputs = wanted + Language.all.filter(other => other != floor and not wanted.has(other))

  wanted.map(language => Wish.heard(language))
    + wanted.map(language => Wish.within(language, comfortable_steps))
    + outputs.map(language => Wish.paired(language))
    + wanted.map(language => Wish.within(language, 1))
}

fn with_wish(take needs: List<Need>, wish: Wish) -> List<Need> {
  match wish {
    :heard(language) => needs[Int(language)].is_needed = true
    :paired(language) => needs[Int(language)].is_paired = true
    :within(language, steps) => {
      edit need = needs[Int(language)]
      need.latest = min(need.latest, steps)
    }
  }

  needs
}

// Staffs the needs as if any language could be followed. If someone is then following one that
// isn't sure to be there in time, there are just two ways out: do without it, or make sure of it.
fn solve(jobs_into: [List<Job>], needs: List<Need>) -> Jobs? {
  jobs = try staff_hopefully(jobs_into, needs)
  unsure = jobs.first_where(job => not is_sure(needs, job.from, job.to))
    else return Jobs { all: jobs }
  deadline = needs[Int(unsure.to)].latest

  var without = copy needs
  without[Int(unsure.from)].earliest = deadline
  if solve(jobs_into, without) is some(found) { return found }

  given = with_wish(copy needs, :heard(unsure.from))
  solve(jobs_into, with_wish(given, :within(unsure.from, deadline - 1)))
}

fn is_sure(needs: [Need], from: Language, to: Language) -> Bool {
  needs[Int(from)].is_needed and needs[Int(from)].latest < needs[Int(to)].latest
}

fn staff_hopefully(jobs_into: [List<Job>], needs: [Need]) -> List<Job>? {
  var seats = List<List<Job>>()
  for language in Language.all {
    need = needs[Int(language)]
    if not need.is_needed or need.latest == 0 { continue }
    offers = offers_for(language, jobs_into[Int(language)], needs)
    if offers.size < if need.is_paired { 2 } else { 1 } { return none }
    seats.push(offers)
    if need.is_paired { seats.push(offers) }
  }

  holders = try matching.fill_seats(seats.map(offers => offers.map(job => job.person)))
  var jobs = List<Job>()
  for seat, offers in seats {
    jobs.extend(offers.filter(job => job.person == holders[seat]))
  }

  jobs
}

// Everyone who might work into a language, each from the best source that they can follow.
fn offers_for(to: Language, jobs: [Job], needs: [Need]) -> List<Job> {
  var offers = List<Job>()
  for job in jobs {
    if needs[Int(job.from)].earliest >= needs[Int(to)].latest { continue }
    if offers.last() is some(own) and own.person == job.person {
      if source_rank(needs, own.from, to) <= source_rank(needs, job.from, to) { continue }
      _ = offers.pop()
    }

    offers.push(job)
  }

  offers.sorted_by(job => source_rank(needs, job.from, to))
}

// The floor ranks first, then the sources that are sure to be there, and then the rest.
fn source_rank(needs: [Need], from: Language, to: Language) -> Int {
  if is_sure(needs, from, to) { needs[Int(from)].latest } else { needs[Int(to)].latest }
}

data Jobs { all: List<Job> }

// The most interpreters that speech passes through on its way into a language.
fn Jobs.steps_to(self, language: Language) -> Int {
  @all.filter(job => job.to == language).map(job => @steps_to(job.from) + 1).max() else 0
}

// A wish about how a language is given is met by not giving it at all.
fn Jobs.meets(self, wish: Wish) -> Bool {
  match wish {
    :heard(language) => @all.any(job => job.to == language)
    :within(language, steps) => @steps_to(language) <= steps
    :paired(language) => @all.count(job => job.to == language) != 1
  }
}

fn Jobs.posts(self, team: [Interpreter]) -> List<Post> {
  @all
    .map(job => Post {
      person: team[job.person],
      from: job.from,
      to: job.to,
      step: @steps_to(job.to),
    })
    .sorted_by(post => post.step)
}
