// Splits a line on the globe where it crosses the map's edge. Longitudes here are counted from the
// middle of the map, so the edges are at 180° either way.
import ./globe { Place, full_turn, half_turn }

// A part of a line that's drawn as one straight stroke.
pub data Leg { from: Place, to: Place }

// Whether the shorter way from one to the other is round the back of the map.
spec fn crosses_edge(from: Place, to: Place) -> Bool {
  (to.longitude - from.longitude).abs() > half_turn
}

// Whether these are one place on the globe, as it's drawn at the two edges.
spec fn face_each_other(a: Place, b: Place) -> Bool {
  a.latitude == b.latitude and a.longitude.abs() == half_turn and b.longitude == -a.longitude
}

spec fn joins(a: Leg, b: Leg) -> Bool { a.to == b.from or face_each_other(a.to, b.from) }
spec fn span(leg: Leg) -> Int { (leg.to.longitude - leg.from.longitude).abs() }

// One step of a line is one leg, or two if it crosses the edge.
pub fn split_step(from: Place, to: Place) -> List<Leg> {
  claim if not crosses_edge(from, to) { result == [Leg { from, to }] }
  claim if crosses_edge(from, to) {
    result.size == 2
      and result[0].from == from
      and result[1].to == to
      and face_each_other(result[0].to, result[1].from)
      and min(from.latitude, to.latitude)
        <= result[0].to.latitude
        <= max(from.latitude, to.latitude)
  }

  // The two halves together go the short way round, and no further.
  claim if crosses_edge(from, to) {
    span(result[0]) + span(result[1]) == full_turn - span(Leg { from, to })
  }

  if (to.longitude - from.longitude).abs() <= half_turn { return [Leg { from, to }] }
  edge = if from.longitude > 0 { half_turn } else { -half_turn }
  (before, after) = (half_turn - from.longitude.abs(), half_turn - to.longitude.abs())
  latitude = from.latitude + (to.latitude - from.latitude) * before / max(before + after, 1)
  [
    Leg { from, to: Place { latitude, longitude: edge } },
    Leg { from: Place { latitude, longitude: -edge }, to },
  ]
}

pub fn split(line: [Place]) -> List<Leg> {
  require line.size >= 2

  // No stroke runs the long way across the map.
  claim every leg in result { not crosses_edge(leg.from, leg.to) }

  // The line is all there, and is only broken from one edge to the same latitude on the other.
  claim result.size >= 1 and result[0].from == line[0]
  claim result[result.size - 1].to == line[line.size - 1]
  claim every place in line[1..] {
    any leg in result { leg.to == place }
  }

  claim every at in 1..result.size { joins(result[at - 1], result[at]) }

  var legs = split_step(line[0], line[1])
  for at in 2..line.size { legs.append(split_step(line[at - 1], line[at])) }
  legs
}

pub fn is_split(legs: [Leg]) -> Bool {
  for at in 1..legs.size {
    if legs[at - 1].to != legs[at].from { return true }
  }

  false
}
