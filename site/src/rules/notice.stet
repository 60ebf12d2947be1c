// What the public is told, and what the coordinator should weigh before she tells them.
import ./language { Language }
import ./review { Review }
import ./wording

pub fn languages_line(review: Review) -> Text {
  labels = review.coverage.advertised().map(language => "{language.label}")
  "You can take part in {wording.joined(labels, "or")}."
}

pub fn plain_text(tour_name: Str, reviews: [Review]) -> Text {
  entries = reviews.map(review => {
    "{wording.place(review.hearing)}\n{wording.when(review.hearing)}\n{languages_line(review)}"
  })

  "{tour_name}\n\n{entries.join("\n\n")}\n"
}

pub fn cautions(review: Review) -> List<Text> {
  var lines = review.coverage.withheld().map(language => why_withheld(review, language))

  // Each advertised language reaches the chair, but that doesn't mean that they reach each other.
  advertised = review.coverage.advertised()
  for routing in review.coverage.routings().filter(it => advertised.has(it.floor)) {
    unreached = advertised.filter(language => not routing.reaches(language))
    if not unreached.is_empty() {
      lines.push(
        "{routing.floor.short} is advertised, but doesn't reach {wording.names(unreached, "or")}."
      )
    }
  }

  for finding in review.findings {
    if finding is :unchecked_trip(_) | :unchecked_earlier_trip(_, _) | :no_needs {
      lines.push("{wording.headline(finding)}.")
    }
  }

  lines
}

fn why_withheld(review: Review, language: Language) -> Text {
  chair = review.hearing.chair
  is_followed = review.coverage.routing(language)?.reaches(chair) == true
  reason = if is_followed {
    "{chair.short} isn't carried into it"
  } else if review.coverage.from_chair.reaches(language) {
    "it isn't carried into {chair.short}"
  } else {
    "it's carried neither to nor from {chair.short}"
  }

  "{language.short} is left out, since {reason}."
}
