import test_tabs { BrowserTab, css, open_tab }
import ../example
import ../rules/hearing { Hearing }
import ../rules/samples { hearing_in, tour_of, usual_tour }
import ../rules/tour { Tour }
import ../saved_tours { open_tour }

with test_tabs

fn booking_for(town: Str, tour: Tour = example.tour()) -> BrowserTab {
  tab = open_tour(tour)
  tab.click(town)
  tab.click("Book an interpreter")
  tab
}

test "the best booking comes first, and does what it says" {
  tab = booking_for("Mthatha")
  expect tab.texts(css(".prospects li:first-child .badge"))
    == ["Lets you advertise Sesotho", "Opens 3 paths", "Relieves Palesa Mofokeng"]
  tab.double_click(css(".prospects li:first-child button"))
  expect tab.texts(css(".so-far span:first-child")) == ["Team of 6, 12 of 12 paths carried"]
  tab.click("Done")
  expect tab.texts(css(".tally")) == ["12 of 12 paths carried"] and tab.count(css(".withheld")) == 0
  expect tab.texts(css(".findings p")) == ["Works English → Sesotho alone."]
}

test "a direct interpreter is offered for long relays" {
  tab = booking_for("Mbombela")
  expect tab.texts(css(".prospects li:first-child strong")) == ["Bongani Shongwe"]
  expect tab.texts(css(".prospects li:first-child .badge")).first() == "Shortens 4 long relays"
}

test "a booking that clashes with another hearing says which" {
  tab = booking_for("Upington")
  tab.type("Search by name or language", "jacques")
  expect tab.texts(css(".prospects .badge")) == ["Can't get here from Mthatha"]

  other = booking_for("Mthatha")
  other.type("Search by name or language", "afrikaans")
  expect other.texts(css(".prospects strong")).size == 3
  other.type("Search by name or language", "Annelie")
  expect other.texts(css(".prospects .badge")) == ["Would miss Upington", "Mends nothing here"]
  other.type("Search by name or language", "Klingon")
  expect other.is_visible("Nobody matches that.")
}

test "a booking that would cost another language its interpreter says which" {
  kokstad = hearing_in("Kokstad", 1, needs: [:xhosa, :zulu])
  tour =
    tour_of([kokstad], booked: ["Ayanda english>xhosa english=zulu"], free: ["Sipho xhosa>english"])
  badges = booking_for("Kokstad", tour).texts(css(".prospects .badge"))
  expect badges.has("Lets you advertise isiXhosa") and badges.has("Displaces isiZulu")
}

test "someone who's held up in the same town is said to be at the venue, if that's another" {
  (venue, named) =
    each(("City Hall", "City Hall"), ("library", "Johannesburg"), ("", "Johannesburg"))
  var tour = usual_tour([hearing_in("Johannesburg", 1, "9-12", venue: venue)])
  later = tour.add_hearing(hearing_in("Johannesburg", 1, "11-15", venue: "Library", needs: []))
  tab = open_tour(tour, "/hearings/{later}")
  tab.click("Book an interpreter")
  expect tab.texts(css(".prospects .warning")) == List.filled(2, "Can't get here from {named}")
}

test "someone who'd miss a hearing in the same town is said to miss the venue, if that's another" {
  (town, venue, starts, named) = each(
    ("Durban", "Library", "15:30", "Library"),
    ("durban", "Library", "14:00", "Library"),
    ("Durban", "city hall", "14:00", "Durban"),
    ("Durban", "", "14:00", "Durban"),
    ("Pietermaritzburg", "Library", "15:30", "Pietermaritzburg"),
  )

  var tour = tour_of([hearing_in(town, 1, "{starts}-18", venue: venue)], booked: ["Anna"])
  earlier = tour.add_hearing(hearing_in("Durban", 1, venue: "City Hall"))
  tab = open_tour(tour, "/hearings/{earlier}")
  tab.click("Book an interpreter")
  expect tab.texts(css(".prospects .danger")) == ["Would miss {named}"]
}

// The list for a hearing whose team is the first `booked` of these people.
fn booking_among(people: [Str], booked: Int, hearing: Hearing) -> BrowserTab {
  booking_for(hearing.town, tour_of([hearing], booked: people[..booked], free: people[booked..]))
}

fn names_and_badges(tab: BrowserTab) -> List<Text> {
  tab.texts(css(".prospects :is(strong, .badge)"))
}

test "someone who'd take over a job doesn't relieve whoever had it" {
  people = [
    "Anna sesotho=xhosa sesotho=zulu",
    "Ben english=xhosa",
    "Cleo english=zulu",
    "Dumi english=xhosa",
  ]
  tab = booking_among(people, 2, hearing_in("Durban", 1, needs: [:sesotho]))
  expect names_and_badges(tab) == ["Dumi", "Relieves Ben", "Cleo", "Mends nothing here"]
}

test "someone who'd leave Anna as alone as before doesn't relieve her, and breaks no path" {
  people = [
    "Anna sesotho=zulu",
    "Ben english=sign",
    "Cleo english=sesotho english=swati",
    "Dumi swati>xhosa",
  ]
  durban = hearing_in("Durban", 1, needs: [:xhosa, :zulu, :sesotho, :sign], relays: 2)
  tab = booking_among(people, 3, durban)
  expect names_and_badges(tab) == ["Dumi", "Mends nothing here"]
  expect tab.texts(css(".tally")) == ["12 of 20 paths carried"]
  tab.click("Book Dumi")
  tab.click("Done")
  expect tab.texts(css(".tally")) == ["12 of 20 paths carried"]
  expect tab.is_visible("SASL to isiZulu: Long relay") and tab.is_visible("SASL to Sesotho: Relay")
}

test "a long relay that would be broken isn't shortened" {
  people = [
    "Anna zulu=xhosa",
    "Ben swati=sign xhosa=sign",
    "Cleo zulu=sesotho",
    "Dumi english=swati",
  ]
  durban = hearing_in("Durban", 1, needs: [:sesotho, :sign, :xhosa, :swati], relays: 2)
  expect names_and_badges(booking_among(people, 3, durban))
    == ["Dumi", "Lets you advertise SASL and siSwati", "Opens 3 paths"]
}

test "long relays that would be direct are shortened, and those who lose them aren't relieved" {
  people = ["Anna english=zulu", "Ben zulu=xhosa", "Cleo xhosa=sesotho", "Dumi english=sesotho"]
  tab = booking_among(people, 3, hearing_in("Durban", 1, needs: [:sesotho], relays: 2))
  expect names_and_badges(tab) == ["Dumi", "Shortens 2 long relays"]
}

test "an empty list says whether the roster is empty, or all on the team" {
  durban = hearing_in("Durban", 1)
  expect booking_for("Durban", tour_of([durban])).texts(css("dialog > .muted"))
    == ["There are no interpreters on the roster yet."]

  tab = booking_for("Durban", tour_of([durban], booked: ["Anna", "Ben"]))
  expect tab.texts(css("dialog > .muted")) == ["Everyone on the roster is already on this team."]
}
