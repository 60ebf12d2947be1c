import random
import ./interpreter { Direction }
import ./model
import ./samples { team_of }

fn advertised(skills: [Str], needs: [Language], relays: Relays = 1) -> List<Language> {
  cover(team_of(skills), :english, needs, relays).advertised()
}

test "with no interpreters, only the chair's language is advertised" {
  expect advertised([], [:zulu]) == [:english]
  expect advertised([], []) == [:english]
}

test "a language that goes only one way isn't advertised" {
  expect advertised(["english>zulu"], [:zulu]) == [:english]
  expect advertised(["zulu>english"], [:zulu]) == [:english]
  expect advertised(["zulu>english", "english>zulu"], [:zulu]) == [:english, :zulu]
}

test "one interpreter can work both ways, since those are different moments" {
  expect advertised(["english=zulu"], [:zulu]) == [:english, :zulu]
}

test "one interpreter doesn't get two languages advertised" {
  expect advertised(["english=zulu english=xhosa"], [:xhosa, :zulu]) == [:english, :xhosa]
}

test "an interpreter goes to the language that can answer the chair" {
  expect advertised(["english>xhosa english=zulu"], [:xhosa, :zulu]) == [:english, :zulu]
}

test "an interpreter carries a speaker to the chair before carrying them to the town" {
  skills = ["english=zulu zulu>xhosa"]
  coverage = cover(team_of(skills), :english, [:xhosa, :zulu], 1)
  expect coverage.advertised() == [:english, :zulu]
  expect coverage.routing(:zulu)?.reaches(:xhosa) == false
}

test "two interpreters relay a speaker to the chair, though they could reach two other languages" {
  skills = ["venda=sepedi venda>tsonga", "sepedi=english venda>sign"]
  expect advertised(skills, [:tsonga, :sign, :venda]) == [:english, :venda]
}

test "a relayed language is advertised only if relays are allowed" {
  skills = ["english=sepedi", "sepedi=venda"]
  expect advertised(skills, [:venda], relays: 1) == [:english, :venda]
  expect advertised(skills, [:venda], relays: 0) == [:english]
}

test "a language that's listed twice, or is the chair's, counts once" {
  coverage =
    cover(team_of(["english=zulu", "english>sign"]), :english, [:zulu, :english, :sign, :zulu], 1)
  expect coverage.languages() == [:english, :zulu, :sign]
  expect coverage.withheld() == [:sign]
  expect coverage.paths_needed() == 6 and coverage.paths_carried() == 4
}

test "a whole hearing is covered as well as it can be, whoever has the floor" (
  seed: u64,
  relays: Relays,
) {
  var rng = random.new(seed)
  team = model.random_team(edit rng, 2 + rng.below(4), 5, 4)
  chair = Language.all[rng.below(5)]
  needs = List.filled_by(2 + rng.below(4), _ => Language.all[rng.below(5)])

  coverage = cover(team, chair, needs, relays)
  best = model.best_turns(team, chair, needs, relays)
  expect coverage.languages() == best.map(turn => turn.floor)
  expect coverage.advertised() == model.advertisable(best)
  for at, routing in coverage.routings() {
    worked = routing.posts.map(post => Direction { from: post.from, to: post.to })
    expect model.score(worked, routing.floor, best[at].wanted, relays) == best[at].score
  }
}

// These are the harms that the order of service is there to prevent. They need no model, so they're
// tried on teams of a real size.
test "other languages never keep a speaker from the chair, or the first need off the notice" (
  seed: u64,
  relays: Relays,
) {
  var rng = random.new(seed)
  team = model.random_team(edit rng, 1 + rng.below(14), 7, 8)
  var languages: List<Language> = Language.all[..7]
  rng.shuffle(edit languages)
  (chair, needs) = (languages[0], languages[1..])

  coverage = cover(team, chair, needs, relays)
  for language in needs {
    alone = cover(team, chair, [language], relays)
    expect coverage.routing(language)?.reaches(chair) == alone.from_public[0].reaches(chair)
    if language == needs[0] {
      expect coverage.advertised().has(language) == alone.advertised().has(language)
    }
  }
}

test "whoever speaks, the advertised languages are served as if no other were listening" (
  seed: u64,
  relays: Relays,
) {
  var rng = random.new(seed)
  team = model.random_team(edit rng, 1 + rng.below(14), 7, 8)
  var languages: List<Language> = Language.all[..7]
  rng.shuffle(edit languages)

  coverage = cover(team, languages[0], languages[1..], relays)
  advertised = coverage.advertised()
  for routing in coverage.routings() {
    on_their_own = search.route(team, routing.floor, advertised, relays)
    expect advertised.filter(it => routing.reaches(it))
      == advertised.filter(it => on_their_own.reaches(it))
  }
}
