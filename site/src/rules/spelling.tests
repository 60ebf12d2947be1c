import random
import ./hearing { Hearing }
import ./notice
import ./review { review_all }
import ./samples { hearing_in, usual_tour }
import ./staffing
import ./tour { Tour }
import ./towns

test tidy {
  ""                       => ""
  " "                      => ""
  "Cape Town"              => "Cape Town"
  " Cape Town"             => "Cape Town"
  "Cape Town "             => "Cape Town"
  "Cape  Town"             => "Cape Town"
  "Cape\tTown"             => "Cape Town"
  "Cape\u{a0}\u{200b}Town" => "Cape Town"
  "Kôkstad  Oos"           => "Kôkstad Oos"
}

// Unicode's white space, and its two spaces of no width.
const spaces =
  " \t\n\u{b}\u{c}\r\u{85}\u{a0}\u{1680}\u{2000}\u{2001}\u{2002}\u{2003}\u{2004}\u{2005}"
    + "\u{2006}\u{2007}\u{2008}\u{2009}\u{200a}\u{2028}\u{2029}\u{202f}\u{205f}\u{3000}\u{200b}\u{feff}"

fn some_spaces(edit rng: random.Rng, fewest: Int) -> Text {
  kinds = spaces.chars.list()
  List.filled_by(fewest + rng.below(3), _ => "{kinds[rng.below(kinds.size)]}").join("")
}

fn respaced(edit rng: random.Rng, name: Str) -> Text {
  some_spaces(edit rng, 0) + name.replace(" ", some_spaces(edit rng, 1)) + some_spaces(edit rng, 0)
}

// All that's worked out from the names of the towns and venues.
fn outcome(tour: Tour) -> List<Text> {
  reviews = review_all(tour)
  [notice.plain_text("Test", reviews)] + reviews.map(it => {
    counted = it.counted().map(person => person.name).join(" ")
    "{towns.named(it.hearing.town)?.name else "off the map"}: {counted}, {it.problems()}, {it.warnings()}"
  })
}

test "the kind of space in a name never changes who's counted, the map or the notice" (seed: u64) {
  var rng = random.new(seed), plain = usual_tour([]), pasted = usual_tour([])
  places = ["Cape Town", "East London", "Durban", "Bergrivier Oos", "De Hoek Wes"]
  for _ in 0..6 {
    starts = 8 + 2 * rng.below(4)
    hearing = Hearing {
      ..hearing_in(places[rng.below(5)], 1 + rng.below(3), "{starts}-{starts + 2}"),
      venue: ["", "City Hall", "Old Public Library"][rng.below(3)],
      needs: [:zulu],
      team: plain.interpreters.map(it => it.id).filter(_ => rng.below(3) > 0),
    }

    plain.add_hearing(hearing)
    (town, venue) = (respaced(edit rng, hearing.town), respaced(edit rng, hearing.venue))
    pasted.add_hearing(Hearing { ..hearing, town, venue })
  }

  for _ in 0..rng.below(6) {
    (from, to, minutes) = (places[rng.below(5)], places[rng.below(5)], 60 + 600 * rng.below(3))
    plain.set_travel_time(from, to, minutes)
    pasted.set_travel_time(respaced(edit rng, from), respaced(edit rng, to), minutes)
  }

  expect outcome(pasted) == outcome(plain)
}

test "a space still parts two words" {
  expect not is_same_name("Cape Town", "CapeTown")
    and not is_same_name("Cape\u{a0}Town", "CapeTown")
}

test "a venue of spaces is blank, and one of joiners is another hall that the notice can't show" {
  (venue, is_named) = each((" \u{a0}\u{200b}", false), ("\u{2060}", true), ("\u{200d} ", true))
  later = hearing_in("Durban", 1, "12-15", venue: venue)
  tour = usual_tour([hearing_in("Durban", 1, "9-12", venue: "City Hall"), later])
  expect staffing.present_at(tour, tour.hearings[1]).is_empty() == is_named
  expect notice.before_date(later) == ""
}
