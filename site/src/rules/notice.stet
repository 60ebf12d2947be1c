// What the public is told, and what the coordinator should weigh before she tells them.
import ./hearing { Hearing }
import ./language { Language }
import ./review { Review }
import ./spelling { are_one_name, is_same_name, key_of, tidy }
import ./wording

// All that the notice says of one town.
pub data Entry { town: Text, offers: List<Offer> }

// Hearings in a row in one town, which advertise the same languages and so share a sentence.
pub data Offer { hearings: List<Hearing>, languages: List<Language> }

// `reviews` are in the tour's order.
pub fn entries(reviews: [Review]) -> List<Entry> {
  // Each hearing's town has an entry, and no town has two.
  claim every review in reviews {
    any entry in result { are_one_name(entry.town, review.hearing.town) }
  }

  claim every at, entry in result {
    every earlier in 0..at { not are_one_name(result[earlier].town, entry.town) }
  }

  // An entry has just its town's hearings, once each and in order, and is spelt as the first is.
  claim every entry in result {
    entry.lists(reviews.filter(it => are_one_name(it.hearing.town, entry.town)))
  }

  claim every entry in result {
    every offer in entry.offers { offer.is_true_to(reviews) }
  }

  reviews.group_by(review => key_of(review.hearing.town)).values().map(entry_for)
}

// One sentence for hearings that differ would promise too much at one, or too little at another.
fn entry_for(in_town: [Review]) -> Entry {
  require not in_town.is_empty()
  claim result.lists(in_town)
  claim every offer in result.offers { offer.is_true_to(in_town) }

  order = in_town[0].coverage.languages()
  var offers = List<Offer>()
  for at, review in in_town {
    invariant offers.flat_map(offer => offer.hearings) == in_town[..at].map(it => it.hearing)
    invariant every offer in offers { offer.is_true_to(in_town) }

    languages = review.coverage.advertised().sorted_by(it => order.find(it) else order.size)
    prove every it: Language { languages.has(it) == review.coverage.advertised().has(it) }
    if offers.last() is some(last) and are_the_same(last.languages, languages) {
      offers[offers.size - 1].hearings.push(review.hearing)
      prove offers[offers.size - 1].is_true_to(in_town)
    } else {
      offers.push(Offer { hearings: [review.hearing], languages })
      prove offers[offers.size - 1].is_true_to(in_town)
    }
  }

  Entry { town: in_town[0].hearing.town, offers }
}

spec fn Entry.lists(self, in_town: [Review]) -> Bool {
  @offers.flat_map(offer => offer.hearings) == in_town.map(it => it.hearing)
    and in_town.size > 0
    and @town == in_town[0].hearing.town
}

// The sentence has every language that each of its hearings advertises, and no other.
pub spec fn Offer.is_true_to(self, reviews: [Review]) -> Bool {
  not @hearings.is_empty() and every hearing in @hearings {
    any review in reviews {
      review.hearing == hearing
        and review.coverage.advertised() returns _
        and every language: Language {
          @languages.has(language) == review.coverage.advertised().has(language)
        }
    }
  }
}

fn are_the_same(a: [Language], b: [Language]) -> Bool {
  claim result == every it: Language { a.has(it) == b.has(it) }

  a.all(it => b.has(it)) and b.all(it => a.has(it))
}

pub fn Entry.hearings(self) -> List<Hearing> { @offers.flat_map(offer => offer.hearings) }

// What comes before a hearing's date, when it's listed under a town that has several.
pub fn before_date(hearing: Hearing) -> Text {
  if hearing.has_visible_venue() { "{tidy(hearing.venue)}, " } else { "" }
}

pub fn languages_line(offer: Offer) -> Text {
  labels = offer.languages.map(language => "{language.label}")
  "You can take part in {wording.joined(labels, "or")}."
}

pub fn plain_text(tour_name: Str, reviews: [Review]) -> Text {
  "{tour_name}\n\n{entries(reviews).map(entry => lines_of(entry).join("\n")).join("\n\n")}\n"
}

fn lines_of(entry: Entry) -> List<Text> {
  if entry.hearings() is [only] {
    return [wording.place(only), wording.when(only), languages_line(entry.offers[0])]
  }

  [tidy(entry.town)] + entry.offers.flat_map(offer => {
    offer.hearings.map(it => before_date(it) + wording.when(it)) + [languages_line(offer)]
  })
}

pub fn shares_its_town(hearing: Hearing, reviews: [Review]) -> Bool {
  reviews.any(it => it.hearing.id != hearing.id and is_same_name(it.hearing.town, hearing.town))
}

pub fn cautions(review: Review) -> List<Text> {
  var lines = review.coverage.withheld().map(language => why_withheld(review, language))

  // Each advertised language reaches the chair, but that doesn't mean that they reach each other.
  advertised = review.coverage.advertised()
  for routing in review.coverage.routings().filter(it => advertised.has(it.floor)) {
    unreached = advertised.filter(language => not routing.reaches(language))
    if not unreached.is_empty() {
      lines.push(
        "{routing.floor.short} is advertised, but doesn't reach {wording.names(unreached, "or")}."
      )
    }
  }

  for finding in review.findings {
    if finding is :unchecked_trip(_) | :unchecked_earlier_trip(_, _) | :no_needs {
      lines.push("{wording.headline(finding)}.")
    }
  }

  lines
}

fn why_withheld(review: Review, language: Language) -> Text {
  chair = review.hearing.chair
  is_followed = review.coverage.routing(language)?.reaches(chair) == true
  reason = if is_followed {
    "{chair.short} isn't carried into it"
  } else if review.coverage.from_chair.reaches(language) {
    "it isn't carried into {chair.short}"
  } else {
    "it's carried neither to nor from {chair.short}"
  }

  "{language.short} is left out, since {reason}."
}
