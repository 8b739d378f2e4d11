// The check behind the "Equal area" label, and the two ways to make a projection pass it.
//
// The checked points lie halfway between one whole degree of latitude and the next. The area scale
// is the same all along a parallel and in both hemispheres, so 90 of them cover the map.
import ./globe { Band, Longitude, Place, degree, one, true_length }
import ./projection { Projection, max_length, min_length }

pub const tolerance_percent = 1

// A band's area is its height times the length along its middle. Both of these are twice that.
fn area_on_map(map: Projection, band: Band) -> Int {
  (map.lengths[band] + map.lengths[band + 1]) * map.spacings[band]
}

fn area_on_globe(band: Band) -> Int { (true_length(band) + true_length(band + 1)) * one }

// How many times its true area a small patch in the middle of this band covers.
pub fn area_scale(map: Projection, band: Band) -> F64 {
  F64(area_on_map(map, band)) / F64(area_on_globe(band))
}

pub fn passes(map: Projection, band: Band) -> Bool {
  claim result == is_true_to_area(map, band)

  error = (area_on_map(map, band) - area_on_globe(band)).abs()
  error * 100 <= area_on_globe(band) * tolerance_percent
}

// The rule in other words: the band has 99% to 101% of its true area.
spec fn is_true_to_area(map: Projection, band: Band) -> Bool {
  drawn = (map.lengths[band] + map.lengths[band + 1]) * map.spacings[band]
  real = (true_length(band) + true_length(band + 1)) * 1_000_000
  99 * real <= 100 * drawn <= 101 * real
}

pub type Verdict = equal_area | unequal(failures: Int)

pub fn verdict(map: Projection) -> Verdict {
  claim (result is :equal_area) == every band in 0..90 { is_true_to_area(map, band) }
  claim if result is :unequal(count) {
    count == range_list(0, 90).count(band => 0 <= band < 90 and not is_true_to_area(map, band))
  }

  var failures = 0
  for band in 0..90 {
    if not passes(map, band) { failures += 1 }
  }

  if failures == 0 { :equal_area } else { :unequal(failures) }
}

pub fn is_equal_area(map: Projection) -> Bool { verdict(map) is :equal_area }

// The check reads the table. This says the same of the points that are drawn: on a map with the
// label, the cell between any two meridians has 99% to 101% of its true area, in any band of either
// hemisphere. Both areas are doubled, and in the units of a `Point`.
pub proof fn drawn_cells_are_true_to_area(
  map: Projection,
  south: Int,
  west: Longitude,
  east: Longitude,
) {
  require is_equal_area(map) and -90 <= south < 90 and west < east

  spec south_west = map.locate(Place { latitude: south * degree, longitude: west })
  spec south_east = map.locate(Place { latitude: south * degree, longitude: east })
  spec north_west = map.locate(Place { latitude: (south + 1) * degree, longitude: west })
  spec north_east = map.locate(Place { latitude: (south + 1) * degree, longitude: east })
  spec sides = south_east.x - south_west.x + north_east.x - north_west.x
  spec drawn = sides * (north_west.y - south_west.y)
  spec true_sides =
    (true_length(south.abs()) + true_length((south + 1).abs())) * degree * (east - west)
  spec real = true_sides * one * degree * degree
  claim 99 * real <= 100 * drawn <= 101 * real

  projection.bands_follow_the_table(map, south)
  band = min(south.abs(), (south + 1).abs())
  prove is_true_to_area(map, band)
  prove drawn == area_on_map(map, band) * (east - west) * degree * degree * degree
  prove real == area_on_globe(band) * (east - west) * degree * degree * degree
}

// Keeps the lengths, and spaces the parallels so that every band has its true area.
pub fn spacings_follow(map: Projection) -> Projection {
  claim is_equal_area(result)
  claim result.lengths == map.lengths

  Projection(map.lengths, List.filled_by(90, band => spacing_for(map, band)))
}

// The spacing that gives a band its true area.
pub fn spacing_for(map: Projection, band: Band) -> Int {
  area_on_globe(band) / (map.lengths[band] + map.lengths[band + 1])
}

// The length along a band's middle that gives it its true area.
pub fn length_for(map: Projection, band: Band) -> Int {
  area_on_globe(band) / (2 * map.spacings[band])
}

// Gives an equal-area map new lengths, and respaces just the bands beside those that changed.
pub fn with_lengths(before: Projection, lengths: [Int]) -> Projection {
  require lengths.size == 91
  proved require is_equal_area(before)
  claim is_equal_area(result)
  claim every parallel in 0..=90 {
    result.lengths[parallel] == lengths[parallel].clamp(min_length(parallel), max_length)
  }

  claim every band in 0..90 {
    if lengths[band] == before.lengths[band] and lengths[band + 1] == before.lengths[band + 1] {
      result.spacings[band] == before.spacings[band]
    }
  }

  asked = Projection(lengths, before.spacings)
  spacings = List.filled_by(90, band => {
    is_kept = asked.lengths[band] == before.lengths[band]
      and asked.lengths[band + 1] == before.lengths[band + 1]
    if is_kept { Int(before.spacings[band]) } else { spacing_for(asked, band) }
  })

  Projection(asked.lengths, spacings)
}

// Gives an equal-area map new spacings, as nearly as it can, by changing its lengths. A parallel
// borders two bands and has to split the difference, so the spacings are then trimmed to fit. They
// also give way wherever a parallel would be too long.
pub fn with_spacings(before: Projection, spacings: [Int]) -> Projection {
  require spacings.size == 90
  proved require is_equal_area(before)
  claim is_equal_area(result)

  // A band that keeps its spacing stays just as it was, unless it's beside a last band that
  // doesn't.
  claim every band in 0..90 {
    if spacings[band] == before.spacings[band]
        and (band < 88 or spacings[89] == before.spacings[89]) {
      result.spacings[band] == before.spacings[band]
        and result.lengths[band] == before.lengths[band]
        and result.lengths[band + 1] == before.lengths[band + 1]
    }
  }

  asked = Projection(before.lengths, spacings)
  var lengths = List.filled_by(90, parallel => followed_length(before, asked, parallel))
  lengths.push(before.lengths[90])

  // The last band gets just what it calls for, without the pole's length going below zero.
  if asked.spacings[89] != before.spacings[89] {
    both_sides = 2 * length_for(asked, 89)
    lengths[89] = min(lengths[89], both_sides)
    lengths[90] = both_sides - lengths[89]
  }

  with_lengths(before, lengths)
}

// A parallel goes to the mean of the lengths that its two bands call for. It was usually a little
// off that mean, and to forget that at once would blur the curve at the slightest pull. So it's
// forgotten by degrees, and fully once the mean has changed by a quarter.
fn followed_length(before: Projection, asked: Projection, parallel: Band) -> Int {
  below = max(parallel - 1, 0)

  // If one of its bands wasn't respaced, moving the parallel would disturb that one.
  if [below, parallel].any(band => asked.spacings[band] == before.spacings[band]) {
    return before.lengths[parallel]
  }

  now = (length_for(asked, below) + length_for(asked, parallel)) / 2
  then = (length_for(before, below) + length_for(before, parallel)) / 2
  now + (before.lengths[parallel] - then) * max(then - 4 * (now - then).abs(), 0) / then
}
