import random
import ./review { review_all }
import ./samples { directions, hearing_in, review_of }
import ./tour { Tour }

fn sentence_for(review: Review) -> Text { languages_line(entries([review])[0].offers[0]) }

test "a language that's left out is explained by the direction that it lacks" {
  found = review_of(["english>zulu", "xhosa>english"], [:zulu, :xhosa, :sign])
  expect sentence_for(found) == "You can take part in English."
  expect cautions(found) == [
    "isiZulu is left out, since it isn't carried into English.",
    "isiXhosa is left out, since English isn't carried into it.",
    "SASL is left out, since it's carried neither to nor from English.",
  ]
}

test "advertised languages that can't reach each other are pointed out" {
  found = review_of(["english=zulu", "english=sign"], [:zulu, :sign], relays: 0)
  expect sentence_for(found)
    == "You can take part in English, isiZulu or South African Sign Language."
  expect cautions(found) == [
    "isiZulu is advertised, but doesn't reach SASL.",
    "SASL is advertised, but doesn't reach isiZulu.",
  ]
}

test "a language that's left out doesn't take an interpreter from one that's advertised" {
  (skills, needs) = (["english=zulu", "english=sign english>xhosa"], [Language.xhosa, :zulu, :sign])
  found = review_of(skills, needs)
  expect sentence_for(found)
    == "You can take part in English, isiZulu or South African Sign Language."
  expect found.coverage.routing(:zulu)?.post_of(2) is some(ben)
    and (ben.from, ben.to) == (:english, :sign)
  expect cautions(found)
    == ["isiXhosa is left out, since it's carried neither to nor from English."]

  // It still gets whoever is left.
  with_cleo = review_of(skills + ["english>xhosa"], needs).coverage
  expect with_cleo.routing(:zulu) is some(routing) and needs.all(it => routing.reaches(it))
}

test "a hearing that lists only the chair's language is pointed out" {
  expect cautions(review_of([], [])) == ["Only the chair's language is listed."]
}

// The README's rules, a line at a time. It's given each hearing in the tour's order, with what that
// may advertise.
pub fn model_entries(listed: [(Hearing, List<Language>)]) -> List<List<Text>> {
  var found = List<List<Text>>()
  for at, (first, _) in listed {
    if listed[..at].any(((other, _)) => is_same_name(other.town, first.town)) { continue }
    in_town = listed.filter(((other, _)) => is_same_name(other.town, first.town))
    venue_of_one = if in_town.size == 1 and first.venue != "" { "{first.venue}, " } else { "" }
    var lines: List<Text> = [venue_of_one + first.town.trim()], order = [first.chair] + first.needs
    for number, (hearing, offered) in in_town {
      venue = if in_town.size > 1 and hearing.venue != "" { "{hearing.venue}, " } else { "" }
      lines.push(venue + wording.when(hearing))
      order += offered
      if in_town.get(number + 1) is some((_, next))
          and Language.all.all(it => next.has(it) == offered.has(it)) {
        continue
      }

      labels = Set.of(order).keys().filter(it => offered.has(it)).map(it => "{it.label}")
      lines.push("You can take part in {wording.joined(labels, "or")}.")
      order = [first.chair] + first.needs
    }

    found.push(lines)
  }

  found
}

// Up to eight hearings in three towns, which often start together, clash or differ in languages.
fn crowded_tour(seed: u64) -> Tour {
  var rng = random.new(seed), tour = Tour("Test")
  people = ["english=zulu", "english=xhosa", "english=zulu zulu=xhosa", "english>sign"].map(
    skills => tour.add_interpreter("Someone", directions(skills))
  )
  spellings = ["Durban", "durban", " DURBAN ", "Pinetown", "pinetown", "Durban North"]
  var languages: List<Language> = [:english, :zulu, :xhosa, :sign]
  for _ in 0..rng.below(9) {
    rng.shuffle(edit languages)
    starts = 9 + 4 * rng.below(3)
    tour.add_hearing(Hearing {
      ..hearing_in(spellings[rng.below(spellings.size)], 1 + rng.below(4), "{starts}-{starts + 3}"),
      venue: ["", "City Hall", "Library"][rng.below(3)],
      chair: if rng.below(4) == 0 { :zulu } else { :english },
      needs: languages[..2 + rng.below(3)],
      team: people.filter(_ => rng.below(5) > 0),
    })
  }

  tour
}

test "the copied text is what a plain model writes" (seed: u64) {
  reviews = review_all(crowded_tour(seed))
  expected = model_entries(reviews.map(it => (it.hearing, it.coverage.advertised())))
  expect plain_text("Test", reviews)
    == "Test\n\n{expected.map(lines => lines.join("\n")).join("\n\n")}\n"
}
