// The shortest way between two places, which is an arc of a great circle.
import math { pi }
import ./edge { Leg }
import ./globe { Longitude, Place }
import ./projection { Point, Projection }
import ./sphere { Vector }

// The made-up world is the size of the Earth.
const radius_km = 6371.0

pub data Route { from: Place, to: Place }

pub fn Route.km(self) -> F64 { sphere.arc(@from, @to) * radius_km }

// Between opposite ends of the globe, every direction is as short as any other.
pub fn Route.is_antipodal(self) -> Bool { sphere.arc(@from, @to).is_near(pi, 1e-6) }

// The direction to set off in. If any would do, it's north.
fn Route.heading(self) -> Vector {
  (start, end) = (sphere.toward(@from), sphere.toward(@to))
  along_ground = end - start * start.dot(end)
  if along_ground.length() < 1e-9 { return sphere.north_of(@from) }
  along_ground / along_ground.length()
}

// Places along the route, close enough together to be joined by straight strokes on a map.
pub fn Route.waypoints(self) -> List<Place> {
  claim result.size >= 2
  claim result[0] == @from.standard() and result[result.size - 1] == @to.standard()

  (start, heading, length) = (sphere.toward(@from), @heading(), sphere.arc(@from, @to))
  var places: List<Place> = [@from.standard()], gone = 0.0
  loop {
    // Meridians crowd together near a pole, so the steps get shorter there.
    nearness = globe.radians(places[places.size - 1].latitude).cos()
    gone += max(nearness, 0.01).to_radians()
    if gone >= length { break }
    places.push((start * gone.cos() + heading * gone.sin()).place())
  }

  places.push(@to.standard())
  places
}

// The waypoints, with their longitudes counted from the middle of the map.
fn Route.line(self, meridian: Longitude) -> List<Place> {
  spec places = @waypoints()
  claim result.size == places.size
  claim every at, place in places { result[at] == place.seen_from(meridian) }

  @waypoints().map(place => place.seen_from(meridian))
}

// The strokes that draw the route on a map with this meridian in its middle.
pub fn Route.legs(self, meridian: Longitude) -> List<Leg> {
  claim every leg in result {
    (leg.to.longitude - leg.from.longitude).abs() <= globe.half_turn
  }

  // They run from pin to pin through every waypoint, and only break from one edge to the other.
  claim result.size >= 1 and result[0].from == @from.standard().seen_from(meridian)
  claim result[result.size - 1].to == @to.standard().seen_from(meridian)
  claim edge.draws(result, @line(meridian))
  claim every at in 1..result.size { edge.joins(result[at - 1], result[at]) }

  edge.split(@line(meridian))
}

pub fn Route.is_split(self, meridian: Longitude) -> Bool {
  spec line = @line(meridian)
  claim result == edge.has_gap(@legs(meridian))
  claim result == any at in 1..line.size { edge.crosses_edge(line[at - 1], line[at]) }

  edge.is_split(@legs(meridian))
}

const straight_steps = 400

// How far someone would really go by following a straight line on the map. It's none if that line
// leaves the map.
pub fn Route.straight_km(self, map: Projection, meridian: Longitude) -> F64? {
  var here = @from.seen_from(meridian), total = 0.0
  (start, end) = (map.locate(here), map.locate(@to.seen_from(meridian)))
  for step in 1..=straight_steps {
    next = try map.place_at(Point {
      x: start.x + (end.x - start.x) / straight_steps * step,
      y: start.y + (end.y - start.y) / straight_steps * step,
    })

    total += sphere.arc(here, next)
    here = next
  }

  total * radius_km
}
