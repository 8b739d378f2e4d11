// The tables that can be exported. x and y are for a globe of radius 1, and longitudes are counted
// from the central meridian.
import csv
import ./design { Curve }
import ./distortion
import ./globe { Parallel, Place }
import ./projection { Projection }

pub table Listing | title: Str               | step: Int | is_grid: Bool {
  grid_30         | "Grid points, every 30°" | 30        | true
  grid_15         | "Grid points, every 15°" | 15        | true
  grid_5          | "Grid points, every 5°"  | 5         | true
  parallels_5     | "Parallels, every 5°"    | 5         | false
  parallels_1     | "Parallels, every 1°"    | 1         | false
}

pub fn Listing.headings(self) -> List<Text> {
  if @is_grid {
    ["latitude", "longitude", "x", "y", "h", "k", "area_scale", "angle_error"]
  } else {
    ["latitude", "length", "spacing", "x_at_edge", "y", "area_scale"]
  }
}

pub fn Listing.rows(self, map: Projection) -> List<List<Text>> {
  var rows = List<List<Text>>()
  if @is_grid {
    for south in 0..=180 by @step {
      for longitude in -180..=180 by @step { rows.push(grid_row(map, 90 - south, longitude)) }
    }
  } else {
    for parallel in 0..=90 by @step { rows.push(parallel_row(map, parallel)) }
  }

  rows
}

fn grid_row(map: Projection, latitude: Int, longitude: Int) -> List<Text> {
  place = Place.at(latitude, longitude)
  (x, y) = map.locate(place).in_radii()
  stretch = distortion.stretch_at(map, place)
  scales = [
    stretch.along_meridian(), stretch.along_parallel(), stretch.area(), stretch.angle_error(),
  ]
  position: List<Text> = ["{latitude}", "{longitude}", x.to_fixed(5), y.to_fixed(5)]
  position + scales.map(scale => scale_text(scale, latitude))
}

fn parallel_row(map: Projection, parallel: Parallel) -> List<Text> {
  end = Place.at(parallel, 180)
  (x, y) = map.locate(end).in_radii()
  [
    "{parallel}",
    globe.from_millionths(Curve.length.at(map, parallel)).to_fixed(5),
    globe.from_millionths(Curve.spacing.at(map, parallel)).to_fixed(3),
    x.to_fixed(5),
    y.to_fixed(5),
    scale_text(distortion.stretch_at(map, end).area(), parallel),
  ]
}

// A pole has no scale, so its cells are left blank.
fn scale_text(scale: F64, latitude: Int) -> Text {
  if latitude.abs() == 90 { "" } else { scale.to_fixed(3) }
}

pub fn Listing.csv(self, map: Projection) -> Text {
  var writer = csv.Writer.for_programs(',')
  writer.write_row(@headings())
  for row in @rows(map) { writer.write_row(row) }
  writer.take_text()
}

pub fn Listing.file_name(self) -> Text { "projection-{@name.replace("_", "-")}.csv" }
