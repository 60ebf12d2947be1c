// The claims say that trouble is never passed over. These say that each flag is true, and names the
// right languages and people.
import random
import ./coverage { cover }
import ./model
import ./routing { Relays }
import ./samples { give_to, hearing_in, usual_tour }

// The fewest interpreters in a row who join two languages, if nobody had anything else to do.
fn fewest_steps(team: [Interpreter], from: Language, to: Language) -> Int? {
  listed = team.flat_map(person => person.directions)
  var reached: List<Language> = [from]
  for steps in 0..Language.all.size {
    if reached.has(to) { return steps }
    reached += listed.filter(it => reached.has(it.from) and not reached.has(it.to)).map(it => it.to)
  }

  none
}

fn is_chain(worked: [Direction], chain: [Language]) -> Bool {
  every at in 1..chain.size {
    worked.any(it => it.from == chain[at - 1] and it.to == chain[at])
  }
}

fn jobs_in(routing: Routing) -> List<Direction> {
  routing.posts.map(post => Direction { from: post.from, to: post.to })
}

// The flags about one path, in a form that leaves out which of several chains was picked.
fn flags_on(found: [Finding], from: Language, to: Language) -> List<Text> {
  found.filter_map(finding => match finding {
    :missing(speaker, listeners) if speaker == from and listeners.has(to) => "missing"
    :busy(speaker, listeners) if speaker == from and listeners.has(to) => "busy"
    :too_long(chain) if chain.first() == from and chain.last() == to =>
      "too long by {chain.size - 1}"
    :long_relay(chain) if chain.first() == from and chain.last() == to => "long by {chain.size - 1}"
    else => none
  })
}

fn flags_due(routing: Routing, to: Language) -> List<Text> {
  if model.longest_path(jobs_in(routing), routing.floor, to, 3) is some(steps) {
    return if steps == 3 { ["long by 3"] } else { [] }
  }

  // A dead end has a flag of its own, in place of one for each path that it breaks.
  listed = routing.team.flat_map(person => person.directions)
  if listed.all(it => it.from != routing.floor) or listed.all(it => it.to != to) { return [] }
  steps = fewest_steps(routing.team, routing.floor, to) else return ["missing"]
  if steps > routing.relays + 1 { ["too long by {steps}"] } else { ["busy"] }
}

fn random_coverage(seed: u64, relays: Relays) -> Coverage {
  var rng = random.new(seed)
  team = model.random_team(edit rng, rng.below(10), 6, 3)
  cover(team, Language.all[rng.below(6)], Language.all[..2 + rng.below(4)], relays)
}

fn findings_for(covered: Coverage) -> List<Finding> {
  findings(Tour("Test"), hearing_in("Giyani", 1, "9-13"), covered)
}

test "each path has just the flag that it's due" (seed: u64, relays: Relays) {
  covered = random_coverage(seed, relays)
  found = findings_for(covered)
  listed = covered.team().flat_map(person => person.directions)
  for routing in covered.routings() {
    expect found.has(:nobody_from(routing.floor)) == listed.all(it => it.from != routing.floor)
    expect found.has(:nobody_into(routing.floor)) == listed.all(it => it.to != routing.floor)
    for to in covered.languages() {
      expect flags_on(found, routing.floor, to) == flags_due(routing, to)
    }
  }

  for finding in found {
    if finding is :too_long(chain) { expect is_chain(listed, chain) }
    if finding is :long_relay(chain) {
      expect covered.routing(chain[0]) is some(routing) and is_chain(jobs_in(routing), chain)
    }
  }
}

test "each person is flagged for just the jobs that they do alone, or for having none" (
  seed: u64,
  relays: Relays,
) {
  covered = random_coverage(seed, relays)
  found = findings_for(covered)
  for person in covered.team() {
    var alone = Set<Direction>(), is_used = false
    for routing in covered.routings() {
      for post in routing.posts.filter(it => it.person == person) {
        is_used = true
        if routing.posts.count(it => it.to == post.to) == 1 {
          alone.add(Direction { from: post.from, to: post.to })
        }
      }
    }

    flagged =
      found.flat_map(it => if it is :no_relief(who, jobs) and who == person { jobs } else { [] })
    expect flagged == alone.keys()
    expect found.has(:idle(person)) == not is_used
  }
}

test "a trip of unknown length is flagged once a hearing, and only for someone who makes it" {
  stops = [("Elim", 1), ("Hamburg", 2), ("Giyani", 3), ("Musina", 4)]
  var tour = usual_tour(stops.map(((town, day)) => hearing_in(town, day, "9-13")))
  give_to(edit tour, "Hamburg", [])
  expect tour.hearings.map(hearing => about_travel(tour, hearing))
    == [[], [], [:unchecked_trip("Elim")], [:unchecked_earlier_trip("Elim", "Giyani")]]
}

test "it's flagged once however the town that it leaves is spelt" {
  var tour = usual_tour([
    hearing_in("De Hoek", 1, "9-12"),
    hearing_in("de\u{a0}hoek", 1, "13-15"),
    hearing_in("Giyani", 3, "9-12"),
  ])
  give_to(edit tour, "de\u{a0}hoek", ["Ben"])
  expect about_travel(tour, tour.hearings[2]) == [:unchecked_trip("De Hoek")]
}

fn earlier_trips(tour: Tour, hearing: Hearing) -> List<Text> {
  about_travel(tour, hearing).filter_map(finding => match finding {
    :unchecked_earlier_trip(from, to) => "{from} to {to}"
    else => none
  })
}

test "an untimed trip to a hearing that's missed passes nothing on" {
  tour = usual_tour([
    hearing_in("Giyani", 1, "9-12"),
    hearing_in("Elim", 1, "13-15"),
    hearing_in("Musina", 3, "9-12"),
  ])
  expect staffing.present_at(tour, tour.hearings[1]) == []
  expect about_travel(tour, tour.hearings[2]) == []
}

test "of two untimed trips to one hearing, the one that leaves first is named" {
  (ends, named) = each((11, "Musina to Elim"), (12, "Giyani to Elim"), (13, "Giyani to Elim"))
  var tour = usual_tour([
    hearing_in("Elim", 3, "9-12"),
    hearing_in("Elim", 2, "9-12"),
    hearing_in("Musina", 1, "10-{ends}"),
    hearing_in("Giyani", 1, "9-12"),
  ])
  give_to(edit tour, "Musina", ["Anna"])
  give_to(edit tour, "Giyani", ["Ben"])
  expect earlier_trips(tour, tour.hearings[0]) == [named]
}

// Tries each pair of hearings before `stops[here]`, going only by who's counted at each.
fn earlier_trips_due(tour: Tour, stops: [Hearing], here: Int) -> List<Text> {
  counted = stops.map(stop => staffing.present_at(tour, stop))
  for to in 0..here {
    var first: Hearing? = none
    for from in 0..to {
      is_made = counted[here].any(person => {
        counted[to].has(person) and counted[..to].find_last_where(it => it.has(person)) == from
      })

      length = travel.length_between(stops[from].town, stops[to].town, tour.times)
      if not is_made or length != :unknown { continue }
      if first is some(other) and other.end() <= stops[from].end() { continue }
      first = stops[from]
    }

    if first is some(origin) { return ["{origin.town} to {stops[to].town}"] }
  }

  []
}

test "each hearing warns of just the earlier trip that it's due, however the teams crisscross" (
  seed: u64,
) {
  var rng = random.new(seed), tour = usual_tour([])
  places = ["Giyani", "Musina", "Polokwane", "Cape Town", "Elim", "Hamburg"]
  for _ in 0..8 {
    starts = 8 + 2 * rng.below(4)
    tour.add_hearing(Hearing {
      ..hearing_in(places[rng.below(6)], 1 + rng.below(5), "{starts}-{starts + 1 + rng.below(4)}"),
      team: tour.interpreters.map(it => it.id).filter(_ => rng.below(2) == 0),
    })
  }

  for _ in 0..4 {
    tour.set_travel_time(places[rng.below(4)], places[4 + rng.below(2)], 180)
  }

  stops = tour.hearings.sorted_by(it => (it.date, it.starts, it.id))
  for here, stop in stops {
    has_its_own = about_travel(tour, stop).any(it => it is :unchecked_trip(_))
    expect earlier_trips(tour, stop)
      == if has_its_own { [] } else { earlier_trips_due(tour, stops, here) }
  }
}
