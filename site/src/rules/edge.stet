// Splits a line on the globe where it crosses the map's edge. Longitudes here are counted from the
// middle of the map, so the edges are at 180° either way.
import ./globe { Place, full_turn, half_turn }

// A part of a line that's drawn as one straight stroke.
pub data Leg { from: Place, to: Place }

// Whether the shorter way from one to the other is round the back of the map.
pub spec fn crosses_edge(from: Place, to: Place) -> Bool {
  (to.longitude - from.longitude).abs() > half_turn
}

// Whether these are one place on the globe, as it's drawn at the two edges.
spec fn face_each_other(a: Place, b: Place) -> Bool {
  a.latitude == b.latitude and a.longitude.abs() == half_turn and b.longitude == -a.longitude
}

pub spec fn joins(a: Leg, b: Leg) -> Bool { a.to == b.from or face_each_other(a.to, b.from) }
spec fn span(leg: Leg) -> Int { (leg.to.longitude - leg.from.longitude).abs() }

// Whether this is where a step that crosses the edge meets it, to within a unit of latitude.
spec fn is_cut(cut: Place, from: Place, to: Place) -> Bool {
  whole = full_turn - (to.longitude - from.longitude).abs()
  part = (cut.longitude - from.longitude).abs()
  cut.longitude.abs() == half_turn
    and part <= whole
    and min(from.latitude, to.latitude) <= cut.latitude <= max(from.latitude, to.latitude)
    and ((cut.latitude - from.latitude) * whole - (to.latitude - from.latitude) * part).abs()
      <= whole
}

// One step of a line is one leg, or two if it crosses the edge.
pub fn split_step(from: Place, to: Place) -> List<Leg> {
  claim if not crosses_edge(from, to) { result == [Leg { from, to }] }
  claim if crosses_edge(from, to) {
    result.size == 2
      and result[0].from == from
      and result[1].to == to
      and face_each_other(result[0].to, result[1].from)
      and is_cut(result[0].to, from, to)
  }

  // The two halves together go the short way round, and no further.
  claim if crosses_edge(from, to) {
    span(result[0]) + span(result[1]) == full_turn - span(Leg { from, to })
  }

  if (to.longitude - from.longitude).abs() <= half_turn { return [Leg { from, to }] }
  edge = if from.longitude > 0 { half_turn } else { -half_turn }
  (before, after) = (half_turn - from.longitude.abs(), half_turn - to.longitude.abs())
  latitude = from.latitude + (to.latitude - from.latitude) * before / max(before + after, 1)
  [
    Leg { from, to: Place { latitude, longitude: edge } },
    Leg { from: Place { latitude, longitude: -edge }, to },
  ]
}

// How often a line crosses the edge on its way to the place at `last`.
pub spec fn crossings(line: [Place], last: Int) -> Int {
  claim result >= 0
  claim if last < line.size {
    (result > 0) == any at in 1..=last { crosses_edge(line[at - 1], line[at]) }
  }

  decreases max(last, 0)

  if not 1 <= last < line.size { return 0 }
  crossings(line, last - 1) + if crosses_edge(line[last - 1], line[last]) { 1 } else { 0 }
}

// Whether the legs get to this place of the line after one leg for each step and each crossing. If
// the step to it crosses, the leg before the last ends where that step meets the edge.
spec fn reaches(legs: [Leg], line: [Place], at: Int) -> Bool {
  count = at + crossings(line, at)
  if not (1 <= at < line.size and 1 <= count <= legs.size) { return false }
  (from, to) = (line[at - 1], line[at])
  legs[count - 1].to == to
    and (not crosses_edge(from, to) or (count >= 2 and is_cut(legs[count - 2].to, from, to)))
}

// Whether the legs start where the line does, reach each of its places in turn, and stop there.
pub spec fn draws(legs: [Leg], line: [Place]) -> Bool {
  last = line.size - 1
  last >= 1
    and legs.size == last + crossings(line, last)
    and legs[0].from == line[0]
    and every at in 1..=last { reaches(legs, line, at) }
}

pub fn split(line: [Place]) -> List<Leg> {
  require line.size >= 2

  // No stroke runs the long way across the map.
  claim every leg in result { not crosses_edge(leg.from, leg.to) }

  // The line is all there, and is only broken from one edge to the same latitude on the other.
  claim draws(result, line)
  claim every at in 1..result.size { joins(result[at - 1], result[at]) }

  // It's broken just if it crosses.
  claim has_gap(result) == (crossings(line, line.size - 1) > 0)

  var legs = split_step(line[0], line[1])
  for at in 2..line.size {
    invariant legs.size == at - 1 + crossings(line, at - 1)
    invariant has_gap(legs) == (crossings(line, at - 1) > 0)
    invariant every done in 1..at { reaches(legs, line, done) }

    legs.append(split_step(line[at - 1], line[at]))
  }

  legs
}

pub spec fn has_gap(legs: [Leg]) -> Bool {
  any at in 1..legs.size { legs[at - 1].to != legs[at].from }
}

pub fn is_split(legs: [Leg]) -> Bool {
  claim result == has_gap(legs)

  for at in 1..legs.size {
    if legs[at - 1].to != legs[at].from { return true }
  }

  false
}
