// The projection that a student is working on, and the ways to change it.
import math { pi }
import ./equal_area { is_equal_area }
import ./globe { Parallel, degree, one, pole }
import ./projection { Projection, max_length, max_spacing }

pub type Design { pub readonly map: Projection, pub readonly is_locked: Bool }
  claim if @is_locked { is_equal_area(@map) }

// The lock only holds on a map that's already equal-area. Otherwise the map is kept, and not the
// lock.
pub fn Design.new(map: Projection, wants_lock: Bool = false) -> Design {
  claim result.map == map and result.is_locked == (wants_lock and is_equal_area(map))

  Design { map, is_locked: wants_lock and is_equal_area(map) }
}

// Locking keeps the parallels' lengths, and unlocking keeps everything.
pub fn Design.with_lock(self, is_locked: Bool) -> Design {
  claim result.is_locked == is_locked and result.map.lengths == @map.lengths
  claim if not is_locked { result.map == @map }

  Design { map: if is_locked { equal_area.spacings_follow(@map) } else { @map }, is_locked }
}

pub table Curve | title: Str | most: Int {
  length        | "Length"   | max_length
  spacing       | "Spacing"  | max_spacing
}

// How many degrees each way a pull on a curve is felt.
pub table Reach | title: Str | degrees: Int {
  narrow        | "Narrow"   | 15
  medium        | "Medium"   | 35
  wide          | "Wide"     | 70
}

// Whether the two differ only from the parallel `low` to `high`. Either may be off the table.
pub spec fn differ_only_between(a: Projection, b: Projection, low: Int, high: Int) -> Bool {
  are_lengths_kept = every parallel in 0..=90 {
    low <= parallel <= high or a.lengths[parallel] == b.lengths[parallel]
  }

  are_lengths_kept
    and every band in 0..90 { low <= band < high or a.spacings[band] == b.spacings[band] }
}

// A spacing belongs to a band, so at a parallel it's the mean of those on either side.
pub fn Curve.at(self, map: Projection, parallel: Parallel) -> Int {
  match self {
    :length => map.lengths[parallel]
    :spacing => (map.spacings[max(parallel - 1, 0)] + map.spacings[min(parallel, 89)]) / 2
  }
}

fn Curve.values(self, map: Projection) -> List<Int> {
  match self {
    :length => map.lengths.map(length => Int(length))
    :spacing => map.spacings.map(spacing => Int(spacing))
  }
}

// The latitude that one of `values` belongs to. The last spacing stands for the pole.
fn Curve.latitude_of(self, index: Int) -> Int {
  if self is :length {
    index * degree
  } else if index == 89 {
    pole
  } else {
    index * degree + degree / 2
  }
}

// Replaces one curve. If area is locked, the other follows it.
fn Design.with_curve(self, curve: Curve, values: [Int]) -> Design {
  claim result.is_locked == @is_locked
  claim if not @is_locked and curve is :length { result.map.spacings == @map.spacings }
  claim if not @is_locked and curve is :spacing { result.map.lengths == @map.lengths }

  map = match (curve, @is_locked) {
    (:length, false) => Projection(values, @map.spacings)
    (:spacing, false) => Projection(@map.lengths, values)
    (:length, true) => equal_area.with_lengths(@map, values)
    (:spacing, true) => equal_area.with_spacings(@map, values)
  }

  Design { map, is_locked: @is_locked }
}

// The lowest that one of a curve's values can be pulled.
fn Design.least(self, curve: Curve, index: Int) -> Int {
  if curve is :length { return projection.min_length(index) }
  true_length = (globe.true_length(index) + globe.true_length(index + 1)) / 2

  // With the lock on, tighter spacing would call for parallels that are too long.
  if @is_locked { return true_length * one / max_length }

  // Any spacing keeps the parallels in order, but with next to none they'd be drawn as one line. A
  // fifth of the true length leaves a gap, and is well below the locked limit of two thirds.
  true_length / 5
}

// Pulls a curve to `target` at one parallel, or as near as it can go. Its neighbors come along,
// less and less out to the edge of the reach.
pub fn Design.bent(self, curve: Curve, parallel: Parallel, target: Int, reach: Reach) -> Design {
  claim result.is_locked == @is_locked
  claim if not @is_locked and curve is :length { result.map.spacings == @map.spacings }
  claim if not @is_locked and curve is :spacing { result.map.lengths == @map.lengths }

  // Locked or not, neither curve changes at all beyond the reach.
  claim differ_only_between(result.map, @map, parallel - reach.degrees, parallel + reach.degrees)

  values = curve.values(@map)
  pull = target - curve.at(@map, parallel)
  rooms = List.filled_by(values.size, index => {
    room = if pull > 0 { curve.most - values[index] } else { values[index] - @least(curve, index) }
    F64(max(room, 0))
  })

  held_room = rooms[min(parallel, rooms.size - 1)]
  if pull == 0 or held_room == 0.0 { return self }

  distance = min(F64(pull.abs()), held_room)
  bent_values = List.filled_by(values.size, index => {
    latitude = curve.latitude_of(index)
    if (latitude - parallel * degree).abs() >= reach.degrees * degree { return values[index] }
    full_move = distance * influence(globe.degrees(latitude), parallel, reach)
    move = eased(full_move, rooms[index], held_room)
    values[index] + if pull > 0 { move } else { -move }
  })

  @with_curve(curve, bent_values)
}

// A value with less room than the one that's held moves less, so that the curve eases up to its
// limit with no corner.
fn eased(move: F64, room: F64, held_room: F64) -> Int {
  min(move * 2.0 * room / (room + held_room), room).round().to_int_clamped()
}

// What share of a pull on the parallel `held` is felt at this latitude, which is within its reach.
fn influence(latitude: F64, held: Parallel, reach: Reach) -> F64 {
  // A pole is the curve's loose end. A bell there would give the map a lip, like a jar's.
  if held == 90 {
    return (1.0 - (90.0 - latitude) / F64(reach.degrees)).powi(3)
  }

  // A pull in the north has a twin in the south. Adding the two keeps the equator free of a kink.
  twins = bell(latitude - F64(held), reach) + bell(latitude + F64(held), reach)
  twins / (1.0 + bell(2.0 * F64(held), reach))
}

fn bell(offset: F64, reach: Reach) -> F64 {
  if offset.abs() >= F64(reach.degrees) {
    0.0
  } else {
    (1.0 + (pi * offset / F64(reach.degrees)).cos()) / 2.0
  }
}

// A height adds up the spacings below it, so only the part of a pull that lands there moves it.
// This is about half the narrow reach. Nine tenths of a narrow pull then land below the parallel,
// and the bands right under it are still bent.
const degrees_below_height = 8

// Moves a parallel to the height `target`, or as near as it can go, by bending the spacing just
// below it. So the parallels above are pushed along, and none can be overtaken.
pub fn Design.raised(self, parallel: Parallel, target: Int, reach: Reach) -> Design {
  claim result.is_locked == @is_locked
  claim if not @is_locked { result.map.lengths == @map.lengths }
  spec held = max(parallel - 8, 0)
  claim differ_only_between(result.map, @map, held - reach.degrees, held + reach.degrees)

  latitude = parallel * degree
  if target == @map.height_at(latitude) { return self }
  below = max(parallel - degrees_below_height, 0)
  var low = 0, high = max_spacing
  while high - low > 1 {
    middle = (low + high) / 2
    if @bent(:spacing, below, middle, reach).map.height_at(latitude) < target {
      low = middle
    } else {
      high = middle
    }
  }

  @bent(:spacing, below, high, reach)
}

// Bends both curves halfway to another projection's. That seldom leaves a map equal-area, even if
// both were, so under the lock the spacings may have to follow the lengths instead.
pub fn Design.blended(self, other: Projection) -> Design {
  spec mean = projection.halfway(@map, other)
  claim result.is_locked == @is_locked and result.map.lengths == mean.lengths
  claim if not @is_locked or is_equal_area(mean) { result.map == mean }

  map = projection.halfway(@map, other)
  if @is_locked and not is_equal_area(map) { return @with_curve(:length, Curve.length.values(map)) }
  Design { map, is_locked: @is_locked }
}

// Irons out small bumps in both curves.
pub fn Design.smoothed(self) -> Design {
  claim result.is_locked == @is_locked

  with_lengths = @with_curve(:length, blurred(Curve.length.values(@map)))
  if @is_locked { return with_lengths }
  with_lengths.with_curve(:spacing, blurred(Curve.spacing.values(@map)))
}

// This many spread each value over about 4.5° each way. So a press of Smooth takes about a fifth
// off the bump from a narrow pull, and hardly changes a wide one.
const blur_passes = 40

// Each pass moves every value toward its neighbors. The last stays, so a pointed pole stays one.
fn blurred(values: [Int]) -> List<Int> {
  var smooth = values.map(value => value)
  for _ in 0..blur_passes {
    smooth = List.filled_by(values.size, index => {
      if index == values.size - 1 { return smooth[index] }
      (smooth[(index - 1).abs()] + 2 * smooth[index] + smooth[index + 1] + 2) / 4
    })
  }

  smooth
}
