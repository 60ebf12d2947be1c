// Holds the proposals for random tours to README.md's rules for filling the teams. It books people
// one at a time, as the coordinator would, and shares nothing with the search.
import random
import ./filling { propose }
import ./hearing { Hearing, in_order }
import ./language { Language }
import ./model
import ./review { review }
import ./samples { days, hearing_in, season }
import ./staffing
import ./tour { Tour }

// Up to seven people and that many hearings, which often clash.
fn random_tour(seed: u64, hearings: Int) -> Tour {
  var rng = random.new(seed), tour = Tour("Random")
  for person in model.random_team(edit rng, 3 + rng.below(5), 5, 2) {
    reverses = person.directions.filter(_ => rng.below(4) > 0).map(it => it.reversed())
    day = 1 + rng.below(12)
    tour.add_interpreter("P{rng.below(90) + 10}{person.id}", person.directions + reverses, away: [
      days(day, day),
    ])
  }

  places = ["Giyani", "Musina", "Elim", "Durban", "Cape Town"]
  for _ in 0..hearings {
    starts = 8 + rng.below(8)
    tour.add_hearing(Hearing {
      ..hearing_in(places[rng.below(5)], 1 + rng.below(3), "{starts}-{starts + 3}"),
      needs: List.filled_by(1 + rng.below(3), _ => Language.all[1 + rng.below(4)]),
      relays: rng.below(3),
      team: tour.interpreters.map(it => it.id).filter(_ => rng.below(5) == 0),
    })
  }

  for _ in 0..rng.below(6) {
    tour.set_travel_time(places[rng.below(5)], places[rng.below(5)], 60)
  }

  tour
}

fn hearing_of(tour: Tour, id: Int) -> Hearing { tour.hearing(id) else panic("it's on the tour") }

fn offered(tour: Tour, id: Int) -> List<Language> {
  staffing.coverage_at(tour, hearing_of(tour, id)).advertised()
}

// How a hearing does at each aim in turn. More is better.
fn marks(tour: Tour, id: Int) -> List<List<Int>> {
  found = review(tour, hearing_of(tour, id))
  advertised = found.coverage.advertised()
  alone = found.coverage.routings()
    .sum(routing => Language.all.count(language => routing.channel(language).size == 1))
  [
    [advertised.size] + found.hearing.needs.map(it => if advertised.has(it) { 1 } else { 0 }),
    [found.coverage.paths_carried()],
    [-found.findings.count(it => it is :long_relay(_))],
    [-alone],
  ]
}

fn costs_nothing(before: Tour, after: Tour) -> Bool {
  before.hearings.all(was => {
    now = hearing_of(after, was.id)
    due = staffing.present_at(before, was).map(it => it.id)
      + now.team.filter(id => not was.team.has(id))
    staffing.present_at(after, now).map(it => it.id).sorted() == due.sorted()
      and offered(before, was.id).all(language => offered(after, was.id).has(language))
  })
}

fn with_booked(take tour: Tour, people: [Int], id: Int) -> Tour {
  for person in people { tour.assign(person, id) }
  tour
}

fn outsiders(tour: Tour, id: Int) -> List<Int> {
  tour.interpreters.map(it => it.id).filter(person => not hearing_of(tour, id).team.has(person))
}

fn groups_of(people: [Int]) -> List<List<Int>> {
  first = people.first() else return [[]]
  groups_of(people[1..]).flat_map(rest => [rest, [first] + rest])
}

// A group that would leave someone without relief needn't be found, if relief is all that it's for.
test "no group of free people is left out who'd mend a path, or give everyone relief" (seed: u64) {
  after = propose(random_tour(seed, 1)).after
  id = after.hearings[0].id
  for group in groups_of(outsiders(after, id)) {
    trial = with_booked(copy after, group, id)
    (now, then) = (marks(after, id), marks(trial, id))
    helps = then[..3] > now[..3] or (then > now and then[3] == [0])
    expect not (helps and costs_nothing(after, trial))
  }
}

// Each new booking, as a person's id and a hearing's.
fn new_bookings(before: Tour, after: Tour) -> List<(Int, Int)> {
  in_order(after.hearings).flat_map(now => {
    now.team.filter(id => not hearing_of(before, now.id).team.has(id)).map(id => (id, now.id))
  })
}

fn without(take tour: Tour, person: Int, id: Int) -> Tour {
  tour.unassign(person, id)
  tour
}

test "filling costs nothing, and leaves out nobody who'd help" (seed: u64) {
  before = random_tour(seed, 4)
  unticked_ids = before.hearings[..Int(seed % 2)].map(it => it.id)
  after = propose(before, unticked_ids: unticked_ids).after
  expect costs_nothing(before, after) and propose(after, unticked_ids: unticked_ids).after == after
  expect new_bookings(before, after).all(((_, id)) => not unticked_ids.has(id))

  for hearing in after.hearings.filter(it => not unticked_ids.has(it.id)) {
    for person in outsiders(after, hearing.id) {
      trial = with_booked(copy after, [person], hearing.id)
      expect marks(trial, hearing.id) <= marks(after, hearing.id)
        or not costs_nothing(before, trial)
    }
  }
}

test "nobody who could win a language is spent on less, or on what a free person could do" (
  seed: u64,
) {
  before = random_tour(seed, 4)
  after = propose(before).after
  for (person, from) in new_bookings(before, after) {
    for to in after.hearings.filter(it => not it.team.has(person)).map(it => it.id) {
      moved = with_booked(without(copy after, person, from), [person], to)
      if offered(moved, to).size <= offered(after, to).size { continue }
      for stand_ins in groups_of(outsiders(after, from)).filter(it => it.size <= 1) {
        trial = with_booked(copy moved, stand_ins, from)
        expect offered(trial, from).size < offered(after, from).size
          or not costs_nothing(before, trial)
      }
    }
  }
}

test "where two hearings tie for a person, the first has them" (seed: u64) {
  before = random_tour(seed, 4)
  after = propose(before).after
  totals = tour_totals(after)
  stops = in_order(after.hearings)
  for (person, from) in new_bookings(before, after) {
    for to in stops[..stops.find_where(it => it.id == from) else 0].filter(
      it => not it.team.has(person)
    ) {
      moved = with_booked(without(copy after, person, from), [person], to.id)
      is_a_tie = tour_totals(moved) == totals and marks(moved, to.id) > marks(after, to.id)
      expect not (is_a_tie and costs_nothing(before, moved))
    }
  }
}

fn tour_totals(tour: Tour) -> List<Int> {
  List.filled_by(4, aim => tour.hearings.sum(it => marks(tour, it.id)[aim][0]))
}

test "no new booking is needless, or could go to a free person who ranks first" (seed: u64) {
  before = random_tour(seed, 4)
  after = propose(before).after
  for (person, id) in new_bookings(before, after) {
    rest = without(copy after, person, id)
    loses_a_language = offered(before, id).any(language => not offered(rest, id).has(language))
    expect marks(rest, id) < marks(after, id) or loses_a_language

    for other in outsiders(after, id).filter(it => standing(rest, it) < standing(rest, person)) {
      trial = with_booked(copy rest, [other], id)
      expect marks(trial, id) < marks(after, id) or not costs_nothing(before, trial)
    }
  }
}

fn standing(tour: Tour, person: Int) -> (Bool, Text) {
  (tour.hearings.all(it => not it.team.has(person)), tour.interpreter(person)?.name else "")
}

test "twenty hearings are filled at no cost and in one go, however hard they compete for people" {
  set_time_limit(120s)
  before = season(1, each(1, 5, 30))
  after = propose(before).after
  expect costs_nothing(before, after) and propose(after).after == after
  for (person, id) in new_bookings(before, after) {
    expect marks(without(copy after, person, id), id) < marks(after, id)
  }
}
