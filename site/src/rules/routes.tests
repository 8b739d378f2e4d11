import ./globe { degree }
import ./standards { Standard }

fn route(from: (Int, Int), to: (Int, Int)) -> Route {
  Route { from: Place.at(from.0, from.1), to: Place.at(to.0, to.1) }
}

test "a quarter of the way round is 10,008 km" {
  expect route((0, 0), (0, 90)).km().round() == 10_008.0
  expect route((45, -90), (45, 90)).km().round() == 10_008.0
}

test "a route bows toward the pole, as far as spherical trigonometry says" {
  // The top is where the tangent is tan 45° / cos 45°.
  top = route((45, -45), (45, 45)).waypoints().map(place => place.latitude).max()
  expect top == 54_74 or top == 54_73
}

test "where a route is split depends on the central meridian" {
  pacific = route((0, 170), (0, -170))
  expect edge.is_split(pacific.legs(0)) and not edge.is_split(pacific.legs(90_00))
  expect edge.is_split(route((10, -20), (10, 20)).legs(180_00))
}

// A shortest route goes the short way round in longitude, so its two ends settle this.
test "a route is split just when its pins are over half the map apart" (
  from: Place,
  to: Place,
  meridian: Longitude,
) {
  trip = Route {
    from: Place.snapped(from.latitude, from.longitude),
    to: Place.snapped(to.latitude, to.longitude),
  }

  if trip.is_antipodal() { return }
  apart = trip.from.seen_from(meridian).longitude - trip.to.seen_from(meridian).longitude
  expect trip.is_split(meridian) == (apart.abs() > 180_00)
}

test "a route over a pole isn't split, but one that just misses it behind the edge is" {
  (latitude, meridian) = (each(-89, -45, 1, 30, 60, 89), each(0, 15_00))
  expect not route((latitude, -100), (latitude, 80)).is_split(meridian)
  expect not route((latitude, -100), (latitude, 79)).is_split(meridian)
  expect route((latitude, -100), (latitude, 81)).is_split(meridian)
}

test "a route along the edge stays on one side" {
  legs = route((-40, each(180, -180)), (60, each(180, -180))).legs(0)
  expect legs.all(leg => leg.from.longitude == 180_00 and leg.to.longitude == 180_00)
}

test "a route that goes nowhere, or to the far side of the globe, is still a route" {
  expect route((5, 5), (5, 5)).legs(0) == [Leg { from: Place.at(5, 5), to: Place.at(5, 5) }]
  opposite = route((30, 20), (-30, -160))
  expect opposite.is_antipodal() and opposite.waypoints().last() == Place.at(-30, -160)

  // That's due north.
  expect opposite.waypoints()[1] == Place { latitude: 30_87, longitude: 20_00 }
  expect not route((30, 20), (-30, -159)).is_antipodal()
}

test "the legs add up to the shortest distance, and are short away from the poles" (
  trip: Route,
  meridian: Longitude,
) {
  legs = trip.legs(meridian)
  expect sphere.arc(legs[0].from, trip.from.seen_from(meridian)) < 1e-6
  expect sphere.arc(legs[legs.size - 1].to, trip.to.seen_from(meridian)) < 1e-6
  expect (legs.sum(leg => sphere.arc(leg.from, leg.to)) * radius_km).is_near(trip.km(), 25.0)
  for leg in legs {
    if leg.from.latitude.abs() < 89 * degree {
      expect (leg.to.longitude - leg.from.longitude).abs() < 2 * degree
    }
  }
}

test "a level line on the map follows a parallel, even the long way round" {
  map = Standard.robinson.projection()

  // The parallel at 60° is half as long as the equator's 40,030 km.
  expect (route((60, -90), (60, 90)).straight_km(map, 0) else 0.0).is_near(10_008.0, 2.0)
  expect (route((0, 170), (0, -170)).straight_km(map, 0) else 0.0).is_near(37_806.0, 2.0)
  expect (route((0, 170), (0, -170)).straight_km(map, 180_00) else 0.0).is_near(2224.0, 2.0)
}

test "a straight line may leave a map that has a waist, but not one that it runs along the edge of" {
  var lengths = List.filled(91, globe.one)
  for parallel in 0..10 { lengths[parallel] = globe.one / 2 }
  waisted = Projection(lengths, List.filled(90, globe.one))
  expect route((40, 170), (-40, 170)).straight_km(waisted, 0) is none
  expect route((40, 180), (-40, 180)).straight_km(Standard.mercator.projection(), 0) is not none
  expect route((89, 180), (0, 180)).straight_km(Standard.mollweide.projection(), 0) is not none
}
