import ./globe { degree }
import ./samples { jagged }
import ./standards { Standard }

fn route(from: (Int, Int), to: (Int, Int)) -> Route {
  Route { from: Place.at(from.0, from.1), to: Place.at(to.0, to.1) }
}

test "a quarter of the way round is 10,008 km" {
  expect route((0, 0), (0, 90)).km().round() == 10_008.0
  expect route((45, -90), (45, 90)).km().round() == 10_008.0
}

test "a route bows toward the pole, as far as spherical trigonometry says" {
  // The top is where the tangent is tan 45° / cos 45°.
  top = route((45, -45), (45, 45)).waypoints().map(place => place.latitude).max()
  expect top == 54_74 or top == 54_73
}

test "where a route is split depends on the central meridian" {
  pacific = route((0, 170), (0, -170))
  expect edge.is_split(pacific.legs(0)) and not edge.is_split(pacific.legs(90_00))
  expect edge.is_split(route((10, -20), (10, 20)).legs(180_00))
}

// A shortest route goes the short way round in longitude, so its two ends settle this.
test "a route is split just when its pins are over half the map apart" (
  from: Place,
  to: Place,
  meridian: Longitude,
) {
  trip = Route {
    from: Place.snapped(from.latitude, from.longitude),
    to: Place.snapped(to.latitude, to.longitude),
  }

  if trip.is_antipodal() { return }
  apart = trip.from.seen_from(meridian).longitude - trip.to.seen_from(meridian).longitude
  expect trip.is_split(meridian) == (apart.abs() > 180_00)
}

test "a route over a pole isn't split, but one that just misses it behind the edge is" {
  (latitude, meridian) = (each(-89, -45, 1, 30, 60, 89), each(0, 15_00))
  expect not route((latitude, -100), (latitude, 80)).is_split(meridian)
  expect not route((latitude, -100), (latitude, 79)).is_split(meridian)
  expect route((latitude, -100), (latitude, 81)).is_split(meridian)
}

test "a route along the edge stays on one side" {
  legs = route((-40, each(180, -180)), (60, each(180, -180))).legs(0)
  expect legs.all(leg => leg.from.longitude == 180_00 and leg.to.longitude == 180_00)
}

test "a route that goes nowhere, or to the far side of the globe, is still a route" {
  expect route((5, 5), (5, 5)).legs(0) == [Leg { from: Place.at(5, 5), to: Place.at(5, 5) }]
  opposite = route((30, 20), (-30, -160))
  expect opposite.is_antipodal() and opposite.waypoints().last() == Place.at(-30, -160)

  // That's due north.
  expect opposite.waypoints()[1] == Place { latitude: 30_87, longitude: 20_00 }
  expect not route((30, 20), (-30, -159)).is_antipodal()
}

test "the legs add up to the shortest distance, and are short away from the poles" (
  trip: Route,
  meridian: Longitude,
) {
  legs = trip.legs(meridian)
  expect sphere.arc(legs[0].from, trip.from.seen_from(meridian)) < 1e-6
  expect sphere.arc(legs[legs.size - 1].to, trip.to.seen_from(meridian)) < 1e-6
  expect (legs.sum(leg => sphere.arc(leg.from, leg.to)) * radius_km).is_near(trip.km(), 25.0)
  for leg in legs {
    if leg.from.latitude.abs() < 89 * degree {
      expect (leg.to.longitude - leg.from.longitude).abs() < 2 * degree
    }
  }
}

test "a level line on the map follows a parallel, even the long way round" {
  map = Standard.robinson.projection()

  // The parallel at 60° is half as long as the equator's 40,030 km.
  expect (route((60, -90), (60, 90)).straight_km(map, 0) else 0.0).is_near(10_008.0, 2.0)
  expect (route((0, 170), (0, -170)).straight_km(map, 0) else 0.0).is_near(37_806.0, 2.0)
  expect (route((0, 170), (0, -170)).straight_km(map, 180_00) else 0.0).is_near(2224.0, 2.0)
}

test "a straight line may leave a map that has a waist, but not one that it runs along the edge of" {
  var lengths = List.filled(91, globe.one)
  for parallel in 0..10 { lengths[parallel] = globe.one / 2 }
  waisted = Projection(lengths, List.filled(90, globe.one))
  expect route((40, 170), (-40, 170)).straight_km(waisted, 0) is none
  expect route((40, 180), (-40, 180)).straight_km(Standard.mercator.projection(), 0) is not none
  expect route((89, 180), (0, 180)).straight_km(Standard.mollweide.projection(), 0) is not none
}

// A route between whole degrees, as pins are. The scale makes short ones as likely as long ones.
fn pinned(from: Place, north: i8, east: i8, scale: Scale) -> Route {
  start = Place.snapped(from.latitude, from.longitude)
  end = Place.snapped(start.latitude + scale.unit * north, start.longitude + 2 * scale.unit * east)
  Route { from: start, to: end }
}

table Scale | unit: Int {
  nearby    | 3
  regional  | 20
  worldwide | 140
}

// A straight line on Mercator's map is a rhumb line, whose length navigators have a formula for.
fn rhumb_km(trip: Route) -> F64 {
  (from, to) = (globe.radians(trip.from.latitude), globe.radians(trip.to.latitude))
  shrink = if from == to {
    from.cos()
  } else {
    (to - from) / (to.tan().asinh() - from.tan().asinh())
  }

  6371.0 * (to - from).hypot(shrink * globe.radians(trip.to.longitude - trip.from.longitude))
}

test "on Mercator's map, a straight line of any length is as long as the rhumb line" (
  from: Place,
  north: i8,
  east: i8,
  scale: Scale,
) {
  trip = pinned(from, north, east, scale)
  if max(trip.from.latitude.abs(), trip.to.latitude.abs()) > 70 * degree { return }
  km = trip.straight_km(Standard.mercator.projection(), 0) else panic("the map is a rectangle")
  expect km.is_near(rhumb_km(trip), 1.0)
}

// Where the straight line on the map crosses each hundredth of a degree of latitude, as a latitude
// and a longitude in radians.
fn crossings(trip: Route, map: Projection) -> List<(F64, F64)> {
  (start, end) = (map.locate(trip.from), map.locate(trip.to))
  (south, north) =
    (min(trip.from.latitude, trip.to.latitude), max(trip.from.latitude, trip.to.latitude))
  List.filled_by(north - south + 1, step => {
    edge = map.locate(Place { latitude: south + step, longitude: 180_00 })
    x = F64(start.x) + F64(end.x - start.x) * F64(edge.y - start.y) / F64(end.y - start.y)
    (globe.radians(south + step), pi * x / F64(edge.x))
  })
}

fn haversine_km(from: (F64, F64), to: (F64, F64)) -> F64 {
  up = ((to.0 - from.0) / 2.0).sin().powi(2)
  across = from.0.cos() * to.0.cos() * ((to.1 - from.1) / 2.0).sin().powi(2)
  2.0 * 6371.0 * (up + across).sqrt().asin()
}

// How far outside the map a crossing is, in radii. A two-hundredth is under a pixel.
fn overshoot(map: Projection, point: (F64, F64)) -> F64 {
  width = map.width_at(globe.from_degrees(point.0.to_degrees()))
  (point.1.abs() - pi) * globe.from_millionths(width) / F64(degree)
}

test "on any map, a sloping line is as long as its many short parts, unless one is off the map" (
  standard: Standard?,
  lengths: List<u8>,
  spacings: List<u8>,
  from: Place,
  north: i8,
  east: i8,
  scale: Scale,
) {
  map = standard?.projection() else jagged(lengths, spacings)
  trip = pinned(from, north, east, scale)
  if trip.from.latitude == trip.to.latitude { return }
  points = crossings(trip, map)
  worst = points.map(point => overshoot(map, point)).max() else panic("a line has two ends")
  if worst > 0.005 { expect trip.straight_km(map, 0) is none }
  if worst > 1e-9 { return }

  var exact = 0.0
  for at in 1..points.size { exact += haversine_km(points[at - 1], points[at]) }

  // A card rounds to the nearest 10 km.
  km = trip.straight_km(map, 0) else panic("the line stays on the map")
  expect km.is_near(exact, 5.0)
}
