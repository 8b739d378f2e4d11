// The check behind the "Equal area" label, and the two ways to make a projection pass it.
//
// The checked points lie halfway between one whole degree of latitude and the next. The area scale
// is the same all along a parallel and in both hemispheres, so 90 of them cover the map.
import ./globe { Band, one, true_length }
import ./projection { Projection }

pub const tolerance_percent = 1

// A band's area is its height times the length along its middle. Both of these are twice that.
fn area_on_map(map: Projection, band: Band) -> Int {
  (map.lengths[band] + map.lengths[band + 1]) * map.spacings[band]
}

fn area_on_globe(band: Band) -> Int { (true_length(band) + true_length(band + 1)) * one }

// How many times its true area a small patch in the middle of this band covers.
pub fn area_scale(map: Projection, band: Band) -> F64 {
  F64(area_on_map(map, band)) / F64(area_on_globe(band))
}

pub fn passes(map: Projection, band: Band) -> Bool {
  error = (area_on_map(map, band) - area_on_globe(band)).abs()
  error * 100 <= area_on_globe(band) * tolerance_percent
}

// The rule in other words: the band has 99% to 101% of its true area.
spec fn is_true_to_area(map: Projection, band: Band) -> Bool {
  drawn = (map.lengths[band] + map.lengths[band + 1]) * map.spacings[band]
  real = (true_length(band) + true_length(band + 1)) * 1_000_000
  99 * real <= 100 * drawn <= 101 * real
}

pub type Verdict = equal_area | unequal(failures: Int)

pub fn verdict(map: Projection) -> Verdict {
  claim (result is :equal_area) == every band in 0..90 { is_true_to_area(map, band) }
  claim if result is :unequal(count) {
    count == range_list(0, 90).count(band => 0 <= band < 90 and not is_true_to_area(map, band))
  }

  var failures = 0
  for band in 0..90 {
    if not passes(map, band) { failures += 1 }
  }

  if failures == 0 { :equal_area } else { :unequal(failures) }
}

pub fn is_equal_area(map: Projection) -> Bool { verdict(map) is :equal_area }

// Keeps the lengths, and spaces the parallels so that every band has its true area.
pub fn spacings_follow(map: Projection) -> Projection {
  claim is_equal_area(result)
  claim result.lengths == map.lengths

  Projection(map.lengths, List.filled_by(90, band => spacing_for(map, band)))
}

// The spacing that gives a band its true area.
pub fn spacing_for(map: Projection, band: Band) -> Int {
  area_on_globe(band) / (map.lengths[band] + map.lengths[band + 1])
}

// The length along a band's middle that gives it its true area.
pub fn length_for(map: Projection, band: Band) -> Int {
  area_on_globe(band) / (2 * map.spacings[band])
}

// Keeps the spacings as nearly as it can, and gives the parallels the lengths that they call for.
// A parallel borders two bands and has to split the difference, so the spacings are then trimmed to
// fit. They also give way wherever a parallel would be too long.
pub fn lengths_follow(map: Projection) -> Projection {
  claim is_equal_area(result)

  middles = List.filled_by(90, band => length_for(map, band))
  var lengths =
    List.filled_by(90, parallel => (middles[max(parallel - 1, 0)] + middles[parallel]) / 2)

  // The last band gets just what it calls for, without the pole's length going below zero.
  lengths[89] = min(lengths[89], 2 * middles[89])
  lengths.push(2 * middles[89] - lengths[89])
  spacings_follow(Projection(lengths, map.spacings))
}
