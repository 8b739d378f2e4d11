import ./samples { jagged }
import ./standards { Standard }

fn route(from: (Int, Int), to: (Int, Int)) -> Route {
  Route { from: Place.at(from.0, from.1), to: Place.at(to.0, to.1) }
}

test "a quarter of the way round is 10,008 km" {
  expect route((0, 0), (0, 90)).km().round() == 10_008.0
  expect route((45, -90), (45, 90)).km().round() == 10_008.0
}

test "a route bows toward the pole, as far as spherical trigonometry says" {
  // The top is where the tangent is tan 45° / cos 45°.
  top = route((45, -45), (45, 45)).waypoints().map(place => place.latitude).max()
  expect top == 54_74 or top == 54_73
}

test "where a route is split depends on the central meridian" {
  pacific = route((0, 170), (0, -170))
  expect edge.is_split(pacific.legs(0)) and not edge.is_split(pacific.legs(90_00))
  expect edge.is_split(route((10, -20), (10, 20)).legs(180_00))
}

// A shortest route goes the short way round in longitude, so its two ends settle this.
test "a route is split just when its pins are over half the map apart" (
  from: Place,
  to: Place,
  meridian: Longitude,
) {
  trip = Route {
    from: Place.snapped(from.latitude, from.longitude),
    to: Place.snapped(to.latitude, to.longitude),
  }

  if trip.is_antipodal() { return }
  apart = trip.from.seen_from(meridian).longitude - trip.to.seen_from(meridian).longitude
  expect trip.is_split(meridian) == (apart.abs() > 180_00)
}

test "a route over a pole isn't split, but one that just misses it behind the edge is" {
  (latitude, meridian) = (each(-89, -45, 1, 30, 60, 89), each(0, 15_00))
  expect not route((latitude, -100), (latitude, 80)).is_split(meridian)
  expect not route((latitude, -100), (latitude, 79)).is_split(meridian)
  expect route((latitude, -100), (latitude, 81)).is_split(meridian)
}

test "a route along the edge stays on one side" {
  legs = route((-40, each(180, -180)), (60, each(180, -180))).legs(0)
  expect legs.all(leg => leg.from.longitude == 180_00 and leg.to.longitude == 180_00)
}

test "a route that goes nowhere, or to the far side of the globe, is still a route" {
  expect route((5, 5), (5, 5)).legs(0) == [Leg { from: Place.at(5, 5), to: Place.at(5, 5) }]
  opposite = route((30, 20), (-30, -160))
  expect opposite.is_antipodal() and opposite.waypoints().last() == Place.at(-30, -160)

  // That's due north.
  expect opposite.waypoints()[1] == Place { latitude: 30_87, longitude: 20_00 }
  expect not route((30, 20), (-30, -159)).is_antipodal()
}

test "the legs add up to the shortest distance, and are short away from the poles" (
  trip: Route,
  meridian: Longitude,
) {
  legs = trip.legs(meridian)
  expect sphere.arc(legs[0].from, trip.from.seen_from(meridian)) < 1e-6
  expect sphere.arc(legs[legs.size - 1].to, trip.to.seen_from(meridian)) < 1e-6
  expect (legs.sum(leg => sphere.arc(leg.from, leg.to)) * radius_km).is_near(trip.km(), 25.0)
  for leg in legs {
    if leg.from.latitude.abs() < 89 * degree {
      expect (leg.to.longitude - leg.from.longitude).abs() < 2 * degree
    }
  }
}

test "a level line on the map follows a parallel, even the long way round" {
  map = Standard.robinson.projection()

  // The parallel at 60° is half as long as the equator's 40,030 km.
  expect (route((60, -90), (60, 90)).straight_km(map, 0) else 0.0).is_near(10_008.0, 2.0)
  expect (route((0, 170), (0, -170)).straight_km(map, 0) else 0.0).is_near(37_806.0, 2.0)
  expect (route((0, 170), (0, -170)).straight_km(map, 180_00) else 0.0).is_near(2224.0, 2.0)
}

test "a straight line may leave a map that has a waist, but not one that it runs along the edge of" {
  var lengths = List.filled(91, globe.one)
  for parallel in 0..10 { lengths[parallel] = globe.one / 2 }
  waisted = Projection(lengths, List.filled(90, globe.one))
  expect route((40, 170), (-40, 170)).straight_km(waisted, 0) is none
  expect route((40, 180), (-40, 180)).straight_km(Standard.mercator.projection(), 0) is not none
  expect route((89, 180), (0, 180)).straight_km(Standard.mollweide.projection(), 0) is not none
}

// A route between whole degrees, as pins are. The scale makes short ones as likely as long ones.
fn pinned(from: Place, north: i8, east: i8, scale: Scale) -> Route {
  start = Place.snapped(from.latitude, from.longitude)
  end = Place.snapped(start.latitude + scale.unit * north, start.longitude + 2 * scale.unit * east)
  Route { from: start, to: end }
}

table Scale | unit: Int {
  nearby    | 3
  regional  | 20
  worldwide | 140
}

// A straight line on Mercator's map is a rhumb line, whose length navigators have a formula for.
fn rhumb_km(trip: Route) -> F64 {
  (from, to) = (globe.radians(trip.from.latitude), globe.radians(trip.to.latitude))
  shrink = if from == to {
    from.cos()
  } else {
    (to - from) / (to.tan().asinh() - from.tan().asinh())
  }

  6371.0 * (to - from).hypot(shrink * globe.radians(trip.to.longitude - trip.from.longitude))
}

test "on Mercator's map, a straight line of any length is as long as the rhumb line" (
  from: Place,
  north: i8,
  east: i8,
  scale: Scale,
) {
  trip = pinned(from, north, east, scale)
  if max(trip.from.latitude.abs(), trip.to.latitude.abs()) > 70 * degree { return }
  km = trip.straight_km(Standard.mercator.projection(), 0) else panic("the map is a rectangle")

  // The table is straight within each degree, which the formula isn't. At 70° that's worth 0.02%.
  expect km.is_near(rhumb_km(trip), km * 0.0002)
}

// A point of a straight line on the map. `overshoot` is how far outside the map it is, in radii.
data Waymark { latitude: F64, longitude: F64, overshoot: F64 }

// Many points along a sloping line, among which are all those on a whole parallel. They're found
// from the projection's table alone.
fn waymarks(trip: Route, map: Projection) -> List<Waymark> {
  (start, end) = (map.locate(trip.from).in_radii(), map.locate(trip.to).in_radii())
  south = min(trip.from.latitude, trip.to.latitude)
  bands = (trip.to.latitude - trip.from.latitude).abs() / degree
  parts = 100 + 10_000 / bands
  List.filled_by(bands * parts + 1, step => {
    band = min(step / parts, bands - 1)
    share = F64(step - band * parts) / F64(parts)
    below = map.point(south + band * degree, 180_00).in_radii()
    above = map.point(south + (band + 1) * degree, 180_00).in_radii()
    (edge, y) = (below.0 + (above.0 - below.0) * share, below.1 + (above.1 - below.1) * share)
    x = start.0 + (end.0 - start.0) * (y - start.1) / (end.1 - start.1)
    latitude = globe.radians(south) + (F64(band) + share).to_radians()
    Waymark { latitude, longitude: pi * x / edge, overshoot: x.abs() - edge }
  })
}

fn haversine_km(from: Waymark, to: Waymark) -> F64 {
  up = ((to.latitude - from.latitude) / 2.0).sin().powi(2)
  across = ((to.longitude - from.longitude) / 2.0).sin().powi(2)
  2.0 * 6371.0 * (up + from.latitude.cos() * to.latitude.cos() * across).sqrt().asin()
}

test "on any map, a sloping line is as long as its many short parts, unless one is off the map" (
  standard: Standard?,
  lengths: List<u8>,
  spacings: List<u8>,
  from: Place,
  north: i8,
  east: i8,
  scale: Scale,
) {
  map = standard?.projection() else jagged(lengths, spacings)
  trip = pinned(from, north, east, scale)
  if trip.from.latitude == trip.to.latitude { return }
  marks = waymarks(trip, map)

  // A line that's outside by less than a pixel may count either way.
  worst = marks.map(mark => mark.overshoot).max() else panic("a line has two ends")
  if worst > 0.005 { expect trip.straight_km(map, 0) is none }
  if worst > 1e-9 { return }

  var exact = 0.0
  for at in 1..marks.size { exact += haversine_km(marks[at - 1], marks[at]) }

  // On a jagged map a line can swing right across in half a step. At 89°, the parallels that far
  // apart differ in length by 0.5%.
  km = trip.straight_km(map, 0) else panic("the line stays on the map")
  expect km.is_near(exact, if standard is none { exact * 0.005 } else { 1.0 })
}
