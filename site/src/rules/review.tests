import ./routing { Relays }
import ./samples { directions, hearing_in, review_of, tour_of, unusual_tour }
import ./wording

fn headlines(found: Review) -> List<Text> { found.findings.map(wording.headline) }

fn problems(found: Review) -> List<Text> {
  found.findings.filter(it => it.severity() == :problem).map(wording.headline)
}

test "a pair for each language is ready, and a third person is only noted" {
  found = review_of(["english=zulu", "english=zulu", "english=zulu"], [:zulu])
  expect found.status() == :ready and headlines(found) == ["C has nothing to interpret"]
}

test "a hearing with no languages of its own isn't called ready" {
  found = review_of([], [:english])
  expect found.status() == :has_warnings and review_of([], []).findings == [:no_needs]
  expect headlines(found) == ["Only the chair's language is listed"]
}

test "relief is needed in each direction" {
  found = review_of(["english=zulu", "english>zulu"], [:zulu])
  expect found.status() == :has_warnings and headlines(found) == ["A has no relief partner"]
  expect wording.explanation(found.findings[0]) == "Works isiZulu → English alone."
}

test "one person can't be the relief for two outputs" {
  found =
    review_of(["english=zulu", "english=xhosa", "english=zulu english=xhosa"], [:zulu, :xhosa])
  expect found.findings.any(
    it => it is :no_relief(person, alone_in)
      and person.name == "B"
      and alone_in.has(directions("english>xhosa")[0])
  )
}

test "a missing direction is reported once, and not for each path that it breaks" {
  found = review_of(["english=zulu", "sesotho>english"], [:zulu, :sesotho])
  expect problems(found) == ["Nobody works into Sesotho"]
}

test "two groups of languages that don't meet are reported" {
  found = review_of(["english=zulu", "venda=tsonga"], [:zulu, :venda])
  expect problems(found) == [
    "No path from English to Tshivenda",
    "No path from isiZulu to Tshivenda",
    "No path from Tshivenda to English or isiZulu",
  ]
}

test "an interpreter who's wanted twice at once is reported" {
  found = review_of(["english=zulu english=xhosa"], [:zulu, :xhosa])
  expect problems(found) == [
    "Nobody is free to carry English into isiXhosa",
    "Nobody is free to carry isiZulu into isiXhosa",
    "Nobody is free to carry isiXhosa into isiZulu",
  ]
}

test "three interpreters in a row are a problem, or a warning where they're allowed" {
  skills = ["english=zulu", "zulu=swati", "english=sign"]
  expect problems(review_of(skills, [:swati, :sign]))
    == ["Too many relays from siSwati to SASL", "Too many relays from SASL to siSwati"]
  allowed = review_of(skills, [:swati, :sign], relays: 2)
  expect allowed.status() == :has_warnings
  expect headlines(allowed)[0] == "Long relay from siSwati to SASL"
  expect wording.explanation(allowed.findings[0])
    == "It takes 3 interpreters in a row, via isiZulu and English."
}

test "a hearing has a problem just when some path isn't carried" (
  people: List<List<(Few, Few)>>,
  relays: Relays,
) {
  skills = people.map(pairs => {
    pairs.filter(((a, b)) => a != b).map(((a, b)) => "{a.name}>{b.name}").join(" ")
  })

  found = review_of(skills[..min(skills.size, 12)].map(it => it[..]), [:zulu, :sign], relays)
  expect (found.problems() == 0) == (found.coverage.paths_carried() == 6)
}

type Few = english | zulu | sign | swati

test "travel that can't be done, or can't be checked, is explained" {
  hearings = [
    hearing_in("Pretoria", 1, "9-13"),
    hearing_in("Pretoria", 1, "12-14"),
    hearing_in("Polokwane", 1, "16-18"),
    hearing_in("Elim", 2, "9-13"),
  ]
  reviews = review_all(tour_of(hearings, booked: ["Thandi"]))
  expect wording.explanation(reviews[1].findings[0])
    == "They're in Pretoria until 13:00, so they aren't counted."
  expect wording.explanation(reviews[2].findings[0])
    == "The trip from Pretoria takes 4 h, with 2 h to do it in, so they aren't counted."
  expect headlines(reviews[3])[0] == "The trip from Pretoria hasn't been checked"
}

test "an absence is explained by the time that was entered" {
  var tour = unusual_tour()
  tour.set_travel_time("Elim", "Ulundi", 17 * 60)
  expect wording.explanation(review_all(tour)[1].findings[0])
    == "The trip from Ulundi takes 17 h, with 16 h 55 min to do it in, so they aren't counted."
}
