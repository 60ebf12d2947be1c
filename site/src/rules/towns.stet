// The towns whose places are known. A hearing can be anywhere, but only these are on the map.
import csv
import ./spelling { key_of }

pub data Town { name: Text, province: Text, latitude: F64, longitude: F64 }
Town is csv.Csv

const listing: [u8] = embed "towns.csv"

pub const all: List<Town> = read_listing()
const by_name = Map.of(all, town => (key_of(town.name), town))

const earth_radius_km = 6371.0
const radians_a_degree = 0.017453292519943295

fn read_listing() -> List<Town> {
  csv.decode<Town>(listing.utf8_lossy(), ',') catch _ { panic("towns.csv is damaged") }
}

pub fn named(name: Str) -> Town? { by_name.get(key_of(name)) }

// The distance as the crow flies.
pub fn kilometres_between(a: Town, b: Town) -> F64 {
  (north_a, north_b) = (a.latitude * radians_a_degree, b.latitude * radians_a_degree)
  across = (a.longitude - b.longitude) * radians_a_degree
  cosine = north_a.sin() * north_b.sin() + north_a.cos() * north_b.cos() * across.cos()
  earth_radius_km * min(cosine, 1.0).acos()
}

test "a town is found however its name is capitalised" {
  expect named("EMALAHLENI")?.name == "eMalahleni" and named("Atlantis") is none
}

test "Cape Town is about 1,260 km from Johannesburg" {
  cape_town = named("Cape Town") else panic("it's listed")
  johannesburg = named("Johannesburg") else panic("it's listed")
  expect 1255.0 < kilometres_between(cape_town, johannesburg) < 1270.0
}

// A slip in a row, such as a lost minus sign, would spoil the estimate of each trip to that town.
test "every town is listed once, and lies within South Africa's bounds" {
  for town in all {
    expect named(town.name) == town
    expect -35.0 < town.latitude < -22.0 and 16.0 < town.longitude < 33.0
  }
}
