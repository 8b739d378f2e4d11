// The shortest way between two places, which is an arc of a great circle.
import math { pi }
import ./edge { Leg }
import ./globe { Latitude, Longitude, Place, degree }
import ./projection { Point, Projection }
import ./sphere { Vector }

// The made-up world is the size of the Earth.
const radius_km = 6371.0

pub data Route { from: Place, to: Place }

pub fn Route.km(self) -> F64 { sphere.arc(@from, @to) * radius_km }

// Between opposite ends of the globe, every direction is as short as any other.
pub fn Route.is_antipodal(self) -> Bool { sphere.arc(@from, @to).is_near(pi, 1e-6) }

// The direction to set off in. If any would do, it's north.
fn Route.heading(self) -> Vector {
  (start, end) = (sphere.toward(@from), sphere.toward(@to))
  along_ground = end - start * start.dot(end)
  if along_ground.length() < 1e-9 { return sphere.north_of(@from) }
  along_ground / along_ground.length()
}

// Places along the route, close enough together to be joined by straight strokes on a map.
pub fn Route.waypoints(self) -> List<Place> {
  claim result.size >= 2
  claim result[0] == @from.standard() and result[result.size - 1] == @to.standard()

  (start, heading, length) = (sphere.toward(@from), @heading(), sphere.arc(@from, @to))
  var places: List<Place> = [@from.standard()], gone = 0.0
  loop {
    // Meridians crowd together near a pole, so the steps get shorter there.
    nearness = globe.radians(places[places.size - 1].latitude).cos()
    gone += max(nearness, 0.01).to_radians()
    if gone >= length { break }
    places.push((start * gone.cos() + heading * gone.sin()).place())
  }

  places.push(@to.standard())
  places
}

// The waypoints, with their longitudes counted from the middle of the map.
fn Route.line(self, meridian: Longitude) -> List<Place> {
  spec places = @waypoints()
  claim result.size == places.size
  claim every at, place in places { result[at] == place.seen_from(meridian) }

  @waypoints().map(place => place.seen_from(meridian))
}

// The strokes that draw the route on a map with this meridian in its middle.
pub fn Route.legs(self, meridian: Longitude) -> List<Leg> {
  claim every leg in result {
    (leg.to.longitude - leg.from.longitude).abs() <= globe.half_turn
  }

  // They run from pin to pin through every waypoint, and only break from one edge to the other.
  claim result.size >= 1 and result[0].from == @from.standard().seen_from(meridian)
  claim result[result.size - 1].to == @to.standard().seen_from(meridian)
  claim edge.draws(result, @line(meridian))
  claim every at in 1..result.size { edge.joins(result[at - 1], result[at]) }

  edge.split(@line(meridian))
}

pub fn Route.is_split(self, meridian: Longitude) -> Bool {
  spec line = @line(meridian)
  claim result == edge.has_gap(@legs(meridian))
  claim result == any at in 1..line.size { edge.crosses_edge(line[at - 1], line[at]) }

  edge.is_split(@legs(meridian))
}

// A straight line is measured at every tenth of a degree, which takes in each corner of the map's
// outline. Where the outline turns in or out steeply, it's at every hundredth.
fn is_measured(map: Projection, latitude: Latitude) -> Bool {
  if latitude % (degree / 10) == 0 { return true }
  band = latitude.abs() / degree
  (near, far) = (map.lengths[band], map.lengths[band + 1])
  10 * (far - near).abs() > min(near, far)
}

// How far someone would really go by following a straight line on the map. It's none if that line
// leaves the map.
pub fn Route.straight_km(self, map: Projection, meridian: Longitude) -> F64? {
  ends = [@from.seen_from(meridian), @to.seen_from(meridian)].sorted_by(end => end.latitude)
  (south, north) = (ends[0], ends[1])
  var here = Position.at(south), total = 0.0
  for latitude in south.latitude + 1..north.latitude {
    if not is_measured(map, latitude) { continue }
    next = try line_crossing(map, south, north, latitude)
    total += here.step_to(next)
    here = next
  }

  (total + here.step_to(Position.at(north))) * radius_km
}

// A position in radians. Rounded to a `Place`, a short line's steps would make a staircase.
data Position { latitude: F64, longitude: F64 }

fn Position.at(place: Place) -> Position {
  Position { latitude: globe.radians(place.latitude), longitude: globe.radians(place.longitude) }
}

// The distance in radii to a position at nearly the same latitude, going along the parallel.
fn Position.step_to(self, next: Position) -> F64 {
  shrink = ((@latitude + next.latitude) / 2.0).cos()
  (next.latitude - @latitude).hypot(shrink * (next.longitude - @longitude))
}

// Where the straight line between two places meets a latitude that's between theirs. It's none if
// that's off the map.
fn line_crossing(map: Projection, south: Place, north: Place, latitude: Latitude) -> Position? {
  (start, end, y) = (map.locate(south), map.locate(north), map.height_at(latitude))
  x = F64(start.x) + F64(end.x - start.x) * F64(y - start.y) / F64(end.y - start.y)
  if map.place_at(Point { x: x.to_int_clamped(), y }) is none { return none }

  // A line that runs along the edge may be a hair outside it.
  longitude = (x / F64(map.width_at(latitude) * degree)).clamp(-180.0, 180.0)
  Position { latitude: globe.radians(latitude), longitude: longitude.to_radians() }
}
