// Puts the rules' answers into words.
import time
import ./coverage { Coverage }
import ./findings { Finding }
import ./hearing { Hearing, on_the_hour }
import ./interpreter { Direction }
import ./language { Language }
import ./leave { Period }
import ./link { chain_to, link }
import ./routing { Routing }
import ./spelling { is_same_name, tidy }
import ./travel { Timing }

const weekdays = ["Mon", "Tue", "Wed", "Thu", "Fri", "Sat", "Sun"]

// Dates are always in South African order, whatever the browser's language, since they're
// published.
pub fn day(date: time.Date) -> Text { "{weekdays[date.weekday() - 1]} {calendar_day(date)}" }

fn calendar_day(date: time.Date) -> Text {
  "{date.day} {time.month_names[date.month - 1]} {date.year}"
}

pub fn period(away: Period) -> Text {
  last = calendar_day(away.last)
  if away.first == away.last { return last }
  if away.first.year_month() == away.last.year_month() { return "{away.first.day}–{last}" }
  "{calendar_day(away.first)} – {last}"
}

pub fn clock(at: time.TimeOfDay) -> Text { "{at.hour.zero_pad(2)}:{at.minute.zero_pad(2)}" }

pub fn hours(hearing: Hearing) -> Text { "{clock(hearing.starts)}–{clock(hearing.ends)}" }

pub fn when(hearing: Hearing) -> Text { "{day(hearing.date)}, {hours(hearing)}" }

pub fn place(hearing: Hearing) -> Text {
  if hearing.has_venue() {
    "{tidy(hearing.venue)}, {tidy(hearing.town)}"
  } else {
    tidy(hearing.town)
  }
}

// Where another hearing is, which within a town is its venue, if it names another.
pub fn elsewhere(other: Hearing, here: Hearing) -> Text {
  is_another_venue = other.has_visible_venue() and not is_same_name(other.venue, here.venue)
  if is_another_venue and is_same_name(other.town, here.town) { other.venue } else { other.town }
}

pub fn duration(minutes: Int) -> Text {
  if minutes < 60 { return "{minutes} min" }
  if minutes % 60 == 0 { "{minutes / 60} h" } else { "{minutes / 60} h {minutes % 60} min" }
}

pub fn trip_time(timing: Timing) -> Text {
  if timing.verdict == :overlapping { return "These two overlap" }
  if timing.changeover is some(minutes) {
    return "Another venue needs an hour to set up, with {duration(minutes)} to do it in"
  }

  allowed = time_allowed(timing)
  match timing.length {
    :same_town => "Same town"
    :estimated(minutes) => "About {duration(minutes)} by road, {allowed}"
    :entered(minutes) => "{duration(minutes)} as entered, {allowed}"
    :unknown => "Travel time unknown, {allowed}"
  }
}

fn time_allowed(timing: Timing) -> Text {
  "with {duration(timing.available)} to do it in{because_of_leave(timing)}"
}

fn because_of_leave(timing: Timing) -> Text {
  match timing.days_away {
    0 => ""
    1 => " because of a day away"
    else => " because of {timing.days_away} days away"
  }
}

pub fn travel_rule() -> Text {
  daytime = "{clock(on_the_hour(travel.first_hour))} and {clock(on_the_hour(travel.last_hour))}"
  "Teams travel between {daytime}, and arrive {duration(travel.setup_minutes)} early to set up."
}

// Gives "A", "A and B" or "A, B and C".
pub fn joined(items: [Text], last_word: Str = "and") -> Text {
  if items.size <= 1 { return items.join("") }
  "{items[..items.size - 1].join(", ")} {last_word} {items[items.size - 1]}"
}

pub fn names(languages: [Language], last_word: Str = "and") -> Text {
  joined(languages.map(language => "{language.short}"), last_word)
}

pub fn chain(languages: [Language]) -> Text { languages.map(it => "{it.short}").join(" → ") }

// These two describe a chain that has at least one relay.
pub fn via(languages: [Language]) -> Text { "via {names(languages[1..languages.size - 1])}" }

fn from_and_to(languages: [Language]) -> Text {
  "from {languages[0].short} to {languages[languages.size - 1].short}"
}

pub fn direction(worked: Direction) -> Text { chain([worked.from, worked.to]) }

// Two directions are only written as one, with a double arrow, when both are listed.
pub fn skills(directions: [Direction]) -> List<Text> {
  var lines = List<Text>()
  for at, worked in directions {
    if directions[..at].any(earlier => earlier == worked or earlier == worked.reversed()) {
      continue
    }

    arrow = if directions.has(worked.reversed()) { "⇄" } else { "→" }
    lines.push("{worked.from.short} {arrow} {worked.to.short}")
  }

  lines
}

pub fn tally(coverage: Coverage) -> Text {
  "{coverage.paths_carried()} of {coverage.paths_needed()} paths carried"
}

// How the floor reaches one language, or why it doesn't.
pub fn path(routing: Routing, listener: Language) -> Text {
  taken = chain(chain_to(routing, listener))
  ends = "{routing.floor.short} doesn't reach {listener.short}"
  match link(routing, listener) {
    :same => "Pick any square above to trace its path."
    :direct => "{taken}, through one interpreter."
    :relay => "{taken}, through a second interpreter."
    :long_relay => "{taken}, through three interpreters in a row."
    :broken(:missing) => "{ends}. Nobody here has the directions for it."
    :broken(:busy) => "{ends}. Someone would have to give two outputs at once."
    :broken(:too_long(languages)) => "{ends}. {chain(languages)} has more relays than are allowed."
  }
}

pub fn headline(finding: Finding) -> Text {
  match finding {
    :absent(person, _, _) => "{person.name} can't be here"
    :away(person) => "{person.name} is away"
    :nobody_into(language) => "Nobody works into {language.short}"
    :nobody_from(language) => "Nobody works from {language.short}"
    :missing(speaker, listeners) => "No path from {speaker.short} to {names(listeners, "or")}"
    :busy(speaker, listeners) =>
      "Nobody is free to carry {speaker.short} into {names(listeners, "or")}"
    :too_long(languages) => "Too many relays {from_and_to(languages)}"
    :long_relay(languages) => "Long relay {from_and_to(languages)}"
    :no_relief(person, _) => "{person.name} has no relief partner"
    :unchecked_trip(from) => "The trip from {from} hasn't been checked"
    :unchecked_earlier_trip(from, to) => "The earlier trip from {from} to {to} hasn't been checked"
    :no_needs => "Only the chair's language is listed"
    :idle(person) => "{person.name} has nothing to interpret"
  }
}

pub fn explanation(finding: Finding) -> Text {
  match finding {
    :absent(_, held_by, timing) => "{obstacle(held_by, timing)}, so they aren't counted."
    :away(_) => "This is one of their days away, so they aren't counted."
    :nobody_into(language) => "People who use {language.short} can't follow anyone else."
    :nobody_from(language) => "Nobody else can follow people who use {language.short}."
    :missing(_, _) => "The team's directions don't join up, even by relay."
    :busy(_, _) =>
      "The team has the directions, but someone would have to give two outputs at once."
    :too_long(languages) =>
      "It would take {languages.size - 1} interpreters in a row, {via(languages)}."
    :long_relay(languages) => "It takes 3 interpreters in a row, {via(languages)}."
    :no_relief(_, alone_in) => "Works {joined(alone_in.map(direction))} alone."
    :unchecked_trip(_) => "One of the towns isn't on the map. Enter how long the trip takes."
    :unchecked_earlier_trip(_, _) =>
      "Someone who's counted here makes that trip first. Enter how long it takes."
    :no_needs => "Edit the hearing to add the languages that the town needs."
    :idle(_) => "None of their directions is used here, so they could be freed."
  }
}

fn obstacle(held_by: Hearing, timing: Timing) -> Text {
  if timing.verdict == :overlapping {
    return "They're in {held_by.town} until {clock(held_by.ends)}"
  }

  if timing.verdict == :too_soon {
    until = clock(held_by.ends)
    return "They're at {held_by.venue} until {until}, and another venue needs an hour to set up"
  }

  minutes = timing.length.minutes()
    else return "There's no time to travel from {held_by.town}{because_of_leave(timing)}"
  "The trip from {held_by.town} takes {duration(minutes)}, {time_allowed(timing)}"
}

test "lists and lengths of time read naturally" {
  expect names([]) == "" and names([:sign]) == "SASL"
  expect names([:zulu, :xhosa, :sign], "or") == "isiZulu, isiXhosa or SASL"
  expect [duration(0), duration(60), duration(135)] == ["0 min", "1 h", "2 h 15 min"]
}
