import ./samples { even_map, jagged }
import ./standards { Standard }

fn start(standard: Standard, is_locked: Bool = false) -> Design {
  Design(standard.projection()).with_lock(is_locked)
}

fn reading(design: Design, curve: Curve, parallel: Parallel) -> F64 {
  globe.from_millionths(curve.at(design.map, parallel))
}

test "a curve goes where it's pulled, whether or not area is locked" {
  design = start(:equal_earth, is_locked: each(false, true))
  (curve, parallel, reach) = (each(Curve.all), each(0, 15, 45, 75, 90), each(Reach.all))
  bent = design.bent(curve, parallel, 800_000, reach)
  expect reading(bent, curve, parallel).is_near(0.8, 0.005)
}

test "on any map, a length goes just where it's pulled, or stops at a third of true or at 1.5" (
  lengths: List<u8>,
  is_locked: Bool,
  parallel: Parallel,
  target: u8,
  reach: Reach,
) {
  before = Design(jagged(lengths, [])).with_lock(is_locked)
  bent = before.bent(:length, parallel, 8000 * Int(target), reach)
  expect bent.map.lengths[parallel]
    == (8000 * Int(target)).clamp((globe.true_length(parallel) + 2) / 3, 1_500_000)

  // Its neighbors never go the other way.
  pull = bent.map.lengths[parallel] - before.map.lengths[parallel]
  for other, length in bent.map.lengths { expect (length - before.map.lengths[other]) * pull >= 0 }
}

test "a pull fades out at the edge of its reach" {
  bent = start(:plate_carree).bent(:length, 45, 600_000, :narrow)
  expect bent.map.lengths[30] == one and bent.map.lengths[60] == one
  expect 600_000 < bent.map.lengths[40] < bent.map.lengths[35] < one
}

test "with area locked, a pull on either curve leaves both as they were beyond its reach" {
  design = start(each(Standard.mollweide, Standard.equal_earth), is_locked: true)
  (before, after) = (design.map, design.bent(each(Curve.all), 45, 600_000, :narrow).map)
  expect after.lengths[..=30] == before.lengths[..=30]
  expect after.lengths[60..] == before.lengths[60..]
  expect after.spacings[..30] == before.spacings[..30]
  expect after.spacings[60..] == before.spacings[60..]

  // It's felt right up to there.
  expect after.lengths[31] != before.lengths[31] and after.lengths[59] != before.lengths[59]
}

test "fifty pulls to and fro on a locked Mollweide leave its pole pointed, and don't blur it" {
  original = start(:mollweide, is_locked: true)
  var design = original
  for _ in 0..50 {
    for pull in [10_000, -10_000] {
      design = design.bent(:spacing, 15, Curve.spacing.at(design.map, 15) + pull, :medium)
    }
  }

  expect design.map.lengths[50..] == original.map.lengths[50..] and design.map.lengths[90] == 0
  expect design.map.spacings[50..] == original.map.spacings[50..]
  for parallel in 0..50 {
    expect reading(design, :length, parallel).is_near(reading(original, :length, parallel), 0.002)
  }
}

test "opening a pointed pole into a line leaves the outline bulging outward" {
  map = start(:mollweide, is_locked: true).bent(:length, 90, 300_000, :medium).map
  slopes = List.filled_by(18, step => {
    F64(map.lengths[5 * step + 5] - map.lengths[5 * step])
      / F64(map.height_at(500 * step + 500) - map.height_at(500 * step))
  })

  for step in 1..18 { expect slopes[step] < slopes[step - 1] }
}

test "a pull that goes nowhere changes nothing" {
  design = start(:mollweide, is_locked: true)
  expect design.bent(:spacing, 45, Curve.spacing.at(design.map, 45), :wide) == design
  expect design.raised(45, design.map.height_at(45_00), :wide) == design
}

test "with area locked, halving a parallel's length doubles its spacing, and the other way round" {
  design = start(:sinusoidal, is_locked: true)
  expect reading(design.bent(:length, 0, one / 2, :medium), :spacing, 0).is_near(2.0, 0.005)
  expect reading(design.bent(:spacing, 60, 2 * one, :medium), :length, 60).is_near(0.25, 0.005)
}

test "a parallel goes to the height that it's raised or lowered to" {
  design = start(:robinson, is_locked: each(false, true))
  parallel = each(15, 45, 90)
  target = design.map.height_at(parallel * 100) * each(97, 110) / 100
  raised = design.raised(parallel, target, :medium)
  expect (raised.map.height_at(parallel * 100) - target).abs() < target / 10_000
}

test "a parallel that's dragged across the equator stops above the one below it" {
  map = start(:robinson).raised(30, -1_000_000_000_000, :narrow).map
  expect 0 < map.height_at(15_00) < map.height_at(30_00) < map.height_at(45_00)
}

test "smoothing lowers a bump, and leaves a flat curve and a pointed pole alone" {
  bump = start(:plate_carree).bent(:length, 45, 1_400_000, :narrow)
  expect 1.2 < reading(bump.smoothed(), :length, 45) < 1.35
  expect start(:plate_carree).smoothed() == start(:plate_carree)
  expect start(:mollweide).smoothed().map.lengths[90] == start(:mollweide).map.lengths[90]
}

test "smoothing lowers a bump in either curve, whether or not area is locked" {
  curve = each(Curve.all)
  bump = start(:sinusoidal, is_locked: each(false, true)).bent(curve, 45, 1_400_000, :narrow)
  expect 1.1 < reading(bump.smoothed(), curve, 45) < 1.35
}

test "a blend takes the mean of each length and spacing, and rounds halves up" {
  (a, b) = (even_map(800_000, 4), even_map(1_200_001, 1))
  expect Design(a).blended(b) == Design(even_map(1_000_001, 3))
  expect Design(b).blended(a) == Design(even_map(1_000_001, 3))
  expect Design(a).blended(even_map(600_000, 3_000_000)) == Design(even_map(700_000, 1_500_002))
}

test "a locked blend keeps its areas: the lengths go halfway, and the spacings follow" {
  // At 60°, the plain mean would have a length of 0.75 and a spacing of 0.75, which is 12% over.
  lambert = start(:plate_carree, is_locked: true)
  blend = lambert.blended(Standard.sinusoidal.projection())
  expect blend.is_locked and blend.map.lengths[60] == 750_000
  expect reading(blend, :spacing, 60).is_near(2.0 / 3.0, 0.001)

  // With the same lengths, there's nothing to follow.
  expect lambert.blended(Standard.mercator.projection()) == lambert
}

test "a locked blend is the plain mean for just as long as that passes the check" {
  design = start(:sinusoidal, is_locked: true)
  (more, spacing) = each((19_000, 1_009_500), (21_000, 1_000_000))
  other = Projection(design.map.lengths, List.filled(90, one + more))
  expect design.blended(other).is_locked
  expect design.blended(other).map == Projection(design.map.lengths, List.filled(90, spacing))
}

test "any design can be blended with any map, and blending with its own changes nothing" (
  lengths: List<u8>,
  spacings: List<u8>,
  is_locked: Bool,
) {
  (design, other) =
    (Design(jagged(lengths, spacings)).with_lock(is_locked), jagged(spacings, lengths))
  expect design.blended(design.map) == design
  blend = design.blended(other)
  expect blend.is_locked == is_locked
  if is_locked {
    expect is_equal_area(blend.map)
  } else {
    expect blend == Design(other).blended(design.map)
  }
}

type Step = bend(Curve, Parallel, i8, Reach) | raise(Parallel, i8, Reach) | lock(Bool) | smooth

test "no run of changes folds the map, or lets a locked one lose its areas" (
  standard: Standard,
  steps: List<Step>,
) {
  var design = start(standard)
  for step in steps[..min(steps.size, 8)] {
    design = match step {
      :bend(curve, parallel, amount, reach) =>
        design.bent(curve, parallel, 30_000 * Int(amount), reach)
      :raise(parallel, amount, reach) =>
        design.raised(parallel, 10_000_000_000 * Int(amount), reach)
      :lock(is_locked) => design.with_lock(is_locked)
      :smooth => design.smoothed()
    }

    for band in 0..90 {
      expect design.map.height_at(band * 100) < design.map.height_at(band * 100 + 100)
      if design.is_locked {
        expect equal_area.area_scale(design.map, band).is_near(1.0, 0.001)
      }
    }
  }
}
