import ./samples { team_of }

fn advertised(skills: [Str], needs: [Language], relays: Relays = 1) -> List<Language> {
  cover(team_of(skills), :english, needs, relays).advertised()
}

test "with no interpreters, only the chair's language is advertised" {
  expect advertised([], [:zulu]) == [:english]
  expect advertised([], []) == [:english]
}

test "a language that goes only one way isn't advertised" {
  expect advertised(["english>zulu"], [:zulu]) == [:english]
  expect advertised(["zulu>english"], [:zulu]) == [:english]
  expect advertised(["zulu>english", "english>zulu"], [:zulu]) == [:english, :zulu]
}

test "one interpreter can work both ways, since those are different moments" {
  expect advertised(["english=zulu"], [:zulu]) == [:english, :zulu]
}

test "one interpreter doesn't get two languages advertised" {
  expect advertised(["english=zulu english=xhosa"], [:xhosa, :zulu]) == [:english, :xhosa]
}

test "an interpreter goes to the language that can answer the chair" {
  expect advertised(["english>xhosa english=zulu"], [:xhosa, :zulu]) == [:english, :zulu]
}

test "a relayed language is advertised only if relays are allowed" {
  skills = ["english=sepedi", "sepedi=venda"]
  expect advertised(skills, [:venda], relays: 1) == [:english, :venda]
  expect advertised(skills, [:venda], relays: 0) == [:english]
}

test "a language that's listed twice, or is the chair's, counts once" {
  coverage =
    cover(team_of(["english=zulu", "english>sign"]), :english, [:zulu, :english, :sign, :zulu], 1)
  expect coverage.languages() == [:english, :zulu, :sign]
  expect coverage.withheld() == [:sign]
  expect coverage.paths_needed() == 6 and coverage.paths_carried() == 4
}
