import ../example
import ./hearing { Hearing }
import ./language { Language }
import ./samples {
  days, directions, give_to, hearing_in, send_away, time_shortcut_by_durban, tour_of,
}

// Who'd be added to each hearing, in the tour's order.
fn added(tour: Tour, unticked_ids: [Int] = []) -> List<Text> {
  propose(tour, unticked_ids: unticked_ids)
    .outcomes()
    .map(it => it.added.map(person => person.name).join(" "))
}

test "the example gets five bookings, and then no more" {
  expect added(example.tour())
    == ["", "Ridwaan Isaacs", "Bongani Shongwe", "Teboho Moloi", "Zanele Khoza Farah Adams", ""]
  filled = propose(example.tour()).after
  expect propose(filled).after == filled
}

test "an empty tour, or an empty roster, gets nobody" {
  expect added(tour_of([], free: ["Anna"])) == []
    and added(tour_of([hearing_in("Durban", 1)])) == [""]
}

test "every notice comes before any relief, and the first hearing wins a tie unless it's unticked" {
  hearings = [hearing_in("Durban", 1), hearing_in("Cape Town", 1)]
  expect added(tour_of(hearings, free: ["Anna", "Ben", "Cleo"])) == ["Anna Cleo", "Ben"]
  tour = tour_of(hearings, free: ["Anna"])
  expect added(tour) == ["Anna", ""]
    and added(tour, unticked_ids: [tour.hearings[0].id]) == ["", "Anna"]

  // The tour goes by date, whatever order its hearings were added in.
  expect added(tour_of([hearing_in("Upington", 9), hearing_in("Mthatha", 8)], free: ["Anna"]))
    == ["Anna", ""]
}

test "nobody is booked who'd then miss a later hearing" {
  var tour = tour_of([hearing_in("Mthatha", 8), hearing_in("Upington", 9)], free: ["Anna"])
  give_to(edit tour, "Upington", ["Anna"])
  expect added(tour) == ["", ""]
}

test "someone who's kept away is made up for, and nobody is booked across their own days away" {
  var tour =
    tour_of([hearing_in("Cape Town", 1), hearing_in("Polokwane", 3)], free: ["Anna", "Ben", "Cleo"])
  send_away(edit tour, "Anna", [days(2, 2)])
  expect added(tour) == ["Ben Cleo", "Ben Cleo"]
  for town in ["Cape Town", "Polokwane"] { give_to(edit tour, town, ["Anna", "Ben"]) }
  expect added(tour) == ["", "Cleo"]
  send_away(edit tour, "Cleo", [days(3, 9)])
  expect added(tour) == ["", ""]
}

test "of people who tie, it prefers those with another booking, though their trip is untimed" {
  people = ["Anna", "Ben", "Cleo", "Dumi"]
  var tour = tour_of([hearing_in("Elim", 1), hearing_in("Polokwane", 3)], free: people)
  give_to(edit tour, "Polokwane", ["Cleo", "Dumi"])
  expect added(tour) == ["Cleo Dumi", ""]
}

test "then it goes by name, whatever the capitals and accents" {
  expect added(tour_of([hearing_in("Durban", 1)], free: ["Zodwa", "Émile", "Farah", "anna"]))
    == ["Émile anna"]
}

test "one person who does a whole job goes before two who'd each do half" {
  people = ["Anna english>zulu", "Ben zulu>english", "Cleo", "Dumi"]
  var tour = tour_of([hearing_in("Durban", 1)], free: people)
  give_to(edit tour, "Durban", ["Dumi"])
  expect added(tour) == ["Cleo"]
}

test "the halves of a relay are booked together, if relays are allowed" {
  people = ["Anna english=sepedi", "Ben sepedi=venda", "Cleo"]
  proposal = propose(tour_of([hearing_in("Thohoyandou", 1, needs: [:venda])], free: people))
  expect proposal.after.hearings[0].team == [1, 2] and proposal.outcomes()[0].gained == [:venda]
  expect added(tour_of([hearing_in("Thohoyandou", 1, needs: [:venda], relays: 0)], free: people))
    == [""]
}

test "so are six who each work one step of a long relay, in one direction" {
  people = [
    "A english>zulu", "B zulu>swati", "C swati>tsonga", "D tsonga>venda", "E venda>sepedi",
    "F sepedi>english", "G english>sign",
  ]
  expect added(tour_of([hearing_in("Giyani", 1, needs: [:tsonga], relays: 2)], free: people))
    == ["A B C D E F"]
}

test "so are those who together open a path, shorten a relay or give relief" {
  (booked, free, relays) = each(
    (["A english=zulu"], ["X english>sepedi", "Y sepedi>venda"], 1),
    (
      ["A english=zulu", "B zulu=swati", "C swati=venda"],
      ["X english=sepedi", "Y sepedi=venda"],
      2,
    ),
    (["A english=venda"], ["X english=sepedi", "Y english=sepedi", "Z sepedi=venda"], 1),
  )
  tour =
    tour_of([hearing_in("Giyani", 1, needs: [:venda], relays: relays)], booked: booked, free: free)
  expect added(tour) == [free.map(it => it[..1]).join(" ")]
}

test "someone who'd take a language off the notice is only booked with someone who puts it back" {
  hearing = hearing_in("Thohoyandou", 1, needs: [:venda, :zulu])
  var tour = tour_of([hearing], free: ["Anna english=zulu sepedi=venda", "Ben english=sepedi"])

  // Until Anna is booked there's nothing to take off, and the more pressing language wins.
  expect propose(tour).outcomes()[0].gained == [:venda]
  give_to(edit tour, "Thohoyandou", ["Anna"])
  expect added(tour) == [""]
  tour.add_interpreter("Cleo", directions("english=zulu"))
  expect added(tour) == ["Ben Cleo"]
  expect propose(tour).outcomes()[0].review.coverage.advertised() == [:english, :venda, :zulu]
}

test "a relay that would take a language off the notice doesn't hide one that wouldn't" {
  people = [
    "Anna english=zulu sepedi=venda",
    "Ben english=sepedi",
    "Bongi english=sepedi",
    "Cleo sepedi=sign",
    "Dumi english=afrikaans",
    "Eve afrikaans=sign",
  ]
  var tour = tour_of([hearing_in("Thohoyandou", 1, needs: [:venda, :sign, :zulu])], free: people)
  give_to(edit tour, "Thohoyandou", ["Anna"])

  // Cleo is still of use, for the paths between SASL and Tshivenda.
  expect added(tour) == ["Cleo Dumi Eve"] and propose(tour).outcomes()[0].gained == [:sign]
}

fn at_once(first: Language, second: Language) -> List<Hearing> {
  [hearing_in("Durban", 1, needs: [first]), hearing_in("Cape Town", 1, needs: [second])]
}

test "someone who could put a language on a notice isn't spent on a job that another could do" {
  tour = tour_of(at_once(:zulu, :sign), free: ["Anna english=zulu english=sign", "Ben"])
  expect added(tour) == ["Ben", "Anna"]
}

test "nor on one that a relay could do, or someone who'd otherwise be relief" {
  anna = "Anna english=zulu english=sign"
  expect added(tour_of(at_once(:zulu, :sign), free: [anna, "Ben english=xhosa", "Cleo xhosa=zulu"]))
    == ["Ben Cleo", "Anna"]

  people = [anna, "Ben english=zulu english=xhosa", "Cleo english=xhosa"]
  hearings = at_once(:zulu, :xhosa) + [hearing_in("Musina", 1, needs: [:sign])]
  expect added(tour_of(hearings, free: people)) == ["Ben", "Cleo", "Anna"]
}

test "nor are both halves of a relay" {
  people = [
    "Anna english=zulu english=sepedi",
    "Ben english=xhosa sepedi=venda",
    "Cleo",
    "Dumi english=xhosa",
  ]
  hearings = [
    hearing_in("Durban", 1, needs: [:zulu, :xhosa]),
    hearing_in("Musina", 1, needs: [:venda]),
  ]
  expect added(tour_of(hearings, free: people)) == ["Cleo Dumi", "Anna Ben"]
}

test "someone who could be relief at either hearing goes to the first, unless another can" {
  people = ["Anna english=zulu english=sign", "Ben", "Dumi english=sign"]
  var tour = tour_of(at_once(:sign, :zulu), free: people)
  give_to(edit tour, "Durban", ["Dumi"])
  expect added(tour) == ["Anna", "Ben"]

  tour = tour_of(at_once(:zulu, :sign), free: people + ["Cleo"])
  give_to(edit tour, "Cape Town", ["Dumi"])
  expect added(tour) == ["Ben Cleo", "Anna"]
}

test "a booking in the same proposal counts as another booking" {
  people = ["Anna", "Ben", "Zodwa english=zulu english=sign"]
  hearings = [hearing_in("Durban", 1), hearing_in("Durban", 2, needs: [:sign])]
  expect added(tour_of(hearings, free: people)) == ["Anna Zodwa", "Zodwa"]
}

test "nobody is booked where they aren't needed, just to get them somewhere else" {
  people = [
    "Anna english=zulu english=sign",
    "Ben english=zulu english=xhosa",
    "Cleo english=zulu english=xhosa",
  ]
  hearings = [
    hearing_in("Musina", 1, needs: []),
    hearing_in("Durban", 2),
    hearing_in("Paarl", 3, needs: [:sign]),
  ]
  var tour = tour_of(hearings, free: people)
  give_to(edit tour, "Musina", ["Anna"])
  time_shortcut_by_durban(edit tour)
  expect added(tour) == ["", "Anna Ben", "Anna"]
  give_to(edit tour, "Durban", ["Ben", "Cleo"])
  expect added(tour) == ["", "", ""]
}

test "someone who could win a language by way of a hearing that needs them is not spent on relief" {
  hearings = [
    hearing_in("Musina", 1, needs: []),
    hearing_in("Durban", 2),
    hearing_in("Pietermaritzburg", 3),
    hearing_in("Paarl", 3, needs: [:sign]),
  ]
  var tour = tour_of(hearings, free: ["Anna english=zulu english=sign", "Ben"])
  give_to(edit tour, "Musina", ["Anna"])
  for town in ["Durban", "Pietermaritzburg"] { give_to(edit tour, town, ["Ben"]) }
  time_shortcut_by_durban(edit tour)
  expect added(tour) == ["", "Anna", "", "Anna"]
}
