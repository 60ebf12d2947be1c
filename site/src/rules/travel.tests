import time
import ./samples { hearing_in }

fn verdict(earlier: Hearing, later: Hearing, minutes: TripMinutes) -> Verdict {
  timing_of(earlier, later, [TravelTime { from: earlier.town, to: later.town, minutes }]).verdict
}

test "a trip is estimated from the map, in whole quarters of an hour" {
  // They're 241 km apart, which is 301 km of road and just over three and three quarter hours.
  expect length_between("Pretoria", "Polokwane", []) == :estimated(240)
  expect length_between("Pretoria", "pretoria", []) == :same_town
  expect length_between("Pretoria", "Nieu-Bethesda", []) == :unknown
}

test "a time that was entered is used both ways, and only for its own towns" {
  flight = [TravelTime { from: "Pretoria", to: "Cape Town", minutes: 240 }]
  expect length_between("Cape Town", "Pretoria", flight) == :entered(240)
  expect length_between("Pretoria", "Cape Town", flight) == :entered(240)
  expect length_between("Durban", "Cape Town", flight) is :estimated(_)
}

test "a time that was entered is found however either town is typed" {
  times = [TravelTime { from: "Elim", to: "Bergrivier Oos", minutes: 90 }]
  elim = each("Elim", "ELIM", " elim ")
  bergrivier = each("Bergrivier Oos", "bergrivier oos")
  expect length_between(elim, bergrivier, times) == :entered(90)
  expect length_between(bergrivier, elim, times) == :entered(90)
  expect length_between(elim, "Bergrivier", times) == :unknown
}

test "the night and the hour for setting up aren't time for travel" {
  // That leaves 17:00 to 21:00, and 05:00 to 08:00.
  (monday, tuesday) = (hearing_in("Giyani", 1, "9-17"), hearing_in("Ermelo", 2, "9-17"))
  expect minutes_available(monday, tuesday) == 7 * 60
  expect verdict(monday, tuesday, 420) == :in_time and verdict(monday, tuesday, 421) == :too_far
  expect minutes_available(monday, hearing_in("Ermelo", 3, "9-17")) == 23 * 60
  expect minutes_available(hearing_in("Giyani", 1, "18-23"), hearing_in("Ermelo", 2, "5-9")) == 0
}

test "a night is the same at the end of a year, on a leap day, and at any date" {
  (year, month, day) =
    each((2027, 12, 31), (2028, 2, 28), (2028, 2, 29), (1969, 12, 31), (9999, 12, 30))
  date = time.Date.of(year, month, day) else panic("that's a day")
  next_day = date.plus_days(1) else panic("it isn't the last")
  first = Hearing { ..hearing_in("Giyani", 1, "9-17"), date }
  expect minutes_available(first, Hearing { ..first, date: next_day }) == 7 * 60
}

test "hearings may be back to back only in the same town" {
  morning = hearing_in("Giyani", 1, "9-12")
  expect timing_of(morning, hearing_in("Giyani", 1, "12-15"), []).verdict == :in_time
  expect timing_of(morning, hearing_in("Giyani", 1, "11-15"), []).verdict == :overlapping
  expect verdict(morning, hearing_in("Tzaneen", 1, "12-15"), 1) == :too_far
}

test "a trip of unknown length is unchecked, unless there's no time for any trip" {
  morning = hearing_in("Giyani", 1, "9-12")
  expect timing_of(morning, hearing_in("Elim", 2, "9-12"), []).verdict == :unchecked
  expect timing_of(morning, hearing_in("Elim", 1, "13-15"), []).verdict == :too_far
}

test "another venue needs an hour, at any time of day" {
  hour = each(2, 12, 21)
  first = hearing_in("Durban", 1, "{hour - 1}-{hour}", venue: "City Hall")
  verdicts = ["{hour - 1}:59", "{hour}", "{hour}:59", "{hour + 1}"].map(
    starts => timing_of(first, hearing_in("Durban", 1, "{starts}-23", venue: "Library"), []).verdict
  )
  expect verdicts == [:overlapping, :too_soon, :too_soon, :in_time]
}

test "the hour for another venue may run past midnight" {
  (ends, due) = each(("23:30", Verdict.in_time), ("23:31", Verdict.too_soon))
  first = hearing_in("Durban", 1, "20-{ends}", venue: "City Hall")
  expect timing_of(first, hearing_in("Durban", 2, "0:30-2", venue: "Library"), []).verdict == due
}

test "the same venue, or a blank one, needs no time" {
  venue = each("City Hall", " city HALL ", "", "  ")
  for (first, second) in [(venue, "City Hall"), ("City Hall", venue)] {
    timing = timing_of(
      hearing_in("Durban", 1, "9-12", venue: first),
      hearing_in("Durban", 1, "12-15", venue: second),
      [],
    )
    expect timing.verdict == :in_time and timing.changeover is none
  }
}
