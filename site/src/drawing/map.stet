// Lays out the map of a tour, closing in on the towns if they're all in one part of the country.
import ../rules/towns { Town }

pub const width = 600.0
pub const height = 540.0

// At South Africa's latitude, a degree of longitude is this much of a degree of latitude.
const narrowing = 0.875
const whole_country = Frame { longitude: 24.7, latitude: -28.5, scale: 39.0 }
const closest_scale = 260.0
const margin = 110.0

const pin_radius = 12.0
const letter_width = 8.0

pub data Point { x: F64, y: F64 }

// The place at the middle of the map, and how many pixels a degree of latitude takes.
pub data Frame { longitude: F64, latitude: F64, scale: F64 }

pub fn frame_for(places: [Town]) -> Frame {
  (west, east) = span(places.map(town => town.longitude)) else return whole_country
  (south, north) = span(places.map(town => town.latitude)) else return whole_country
  across = (width - 2.0 * margin) / max((east - west) * narrowing, 0.1)
  down = (height - 2.0 * margin) / max(north - south, 0.1)
  scale = min(min(across, down), closest_scale)
  if places.size == 1 or scale < 1.5 * whole_country.scale { return whole_country }

  Frame { longitude: (west + east) / 2.0, latitude: (south + north) / 2.0, scale }
}

fn span(values: [F64]) -> (F64, F64)? { (try values.min(), try values.max()) }

fn Frame.project(self, longitude: F64, latitude: F64) -> Point {
  Point {
    x: width / 2.0 + (longitude - @longitude) * narrowing * @scale,
    y: height / 2.0 - (latitude - @latitude) * @scale,
  }
}

pub fn Frame.point(self, town: Town) -> Point { @project(town.longitude, town.latitude) }

// A border, as a polygon's points.
pub fn Frame.outline(self, border: [(F64, F64)]) -> Text {
  points = border.map(((longitude, latitude)) => @project(longitude, latitude))
  points.map(point => "{point.x.to_fixed(1)},{point.y.to_fixed(1)}").join(" ")
}

// `at` is the middle of the name.
pub data Label { name: Text, at: Point }

// Puts each town's name beside its pin, wherever there's room. A name with no room is left out.
pub fn Frame.labels(self, places: [Town]) -> List<Label> {
  var taken = places.map(town => Patch { at: @point(town), half_width: pin_radius })
  var labels = List<Label>()
  for town in places {
    if labels.any(label => label.name == town.name) { continue }
    choices = patches_round(@point(town), F64(town.name.char_count()) * letter_width / 2.0)
    free = choices.first_where(it => it.is_on_map() and not taken.any(other => other.touches(it)))
      else continue
    labels.push(Label { name: town.name, at: free.at })
    taken.push(free)
  }

  labels
}

// The room that a pin or a name takes. All are as tall as a pin.
data Patch { at: Point, half_width: F64 }

fn patches_round(pin: Point, half_width: F64) -> List<Patch> {
  (aside, above) = (half_width + pin_radius + 4.0, 2.0 * pin_radius + 1.0)
  [(aside, 0.0), (-aside, 0.0), (0.0, -above), (0.0, above)].map(((x, y)) => Patch {
    at: Point { x: pin.x + x, y: pin.y + y },
    half_width,
  })
}

fn Patch.is_on_map(self) -> Bool { @half_width <= @at.x <= width - @half_width }

fn Patch.touches(self, other: Patch) -> Bool {
  (@at.x - other.at.x).abs() < @half_width + other.half_width
    and (@at.y - other.at.y).abs() < 2.0 * pin_radius
}

test "any two towns are on the map, with north up and east to the right" {
  for a in towns.all {
    for b in towns.all {
      frame = frame_for([a, b])
      (here, there) = (frame.point(a), frame.point(b))
      expect 0.0 < here.x < width and 0.0 < here.y < height
      expect (here.x < there.x) == (a.longitude < b.longitude)
      expect (here.y < there.y) == (a.latitude > b.latitude)
    }
  }
}

test "the names of neighbouring towns go on opposite sides" {
  places = ["Soweto", "Johannesburg", "Soweto"].filter_map(name => towns.named(name))
  labels = whole_country.labels(places)
  expect labels.size == 2 and (labels[0].at.x - labels[1].at.x).abs() > 72.0
}
