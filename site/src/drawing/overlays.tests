import ../rules/standards { Standard }

// At this scale, a degree on the globe is two pixels, and a true circle's radius is eight.
fn sheet_of(standard: Standard, meridian: Int = 0) -> Sheet {
  Sheet { map: standard.projection(), scale: 2.0.to_degrees(), meridian }
}

test "an ellipse is stretched and leaned as the map is" {
  expect ellipse(sheet_of(:plate_carree), Place.at(60, 0)) == "matrix(16 0 0 8 500 140)"

  // In the north-east the meridians lean left going up, which is right going down the drawing.
  expect ellipse(sheet_of(:sinusoidal), Place.at(30, 90)) == "matrix(8 0 6.28 8 655.88 200)"
}

test "the ellipses stay on the grid as the map turns" {
  places = ellipse_places(sheet_of(:robinson, meridian: 25_00))
  expect places.all(place => (place.longitude + 25_00) % 30_00 == 0)
  expect places.count(place => place.latitude == 0) == 12
}

test "the plate carrée's bands are classed by the secant of their latitude" {
  map = Standard.plate_carree.projection()
  expect [7, 8, 36, 37, 59, 60].map(band => area_class(map, band))
    == [:faithful, :largish, :largish, :large, :large, :huge]
  expect area_shade(sheet_of(:plate_carree), :huge).starts_with("M140,140L860,140L860,138L140,138Z")
  expect area_shade(sheet_of(:plate_carree), :small) == ""
}

test "each class of shading starts where its key says" {
  lengths = Standard.sinusoidal.projection().lengths
  classes = [499, 501, 799, 801, 989, 991, 1009, 1011, 1249, 1251, 1999, 2001].map(thousandths => {
    area_class(Projection(lengths, List.filled(90, 1000 * thousandths)), 40).label
  })

  expect classes == [
    "under ×0.5", "×0.5–0.8", "×0.5–0.8", "×0.8–1", "×0.8–1", "true", "true", "×1–1.25", "×1–1.25",
    "×1.25–2", "×1.25–2", "over ×2",
  ]
}

test "a place is in the clear just when its angle error is within the level" (
  standard: Standard,
  place: Place,
) {
  level = each(10, 40)
  span = clear_span(distortion.profile(standard.projection(), place.latitude), level)
  error = distortion.stretch_at(standard.projection(), place).angle_error()
  if place.longitude.abs() < span { expect error <= F64(level) }
  if place.longitude.abs() > span { expect error >= F64(level) }
}

test "the plate carrée's angle shading passes 40° between the parallels at 60° and 61°" {
  paper = sheet_of(:plate_carree)
  hole = angle_shade(paper, 40).strip_prefix(paper.outline()) else panic("the outline comes first")
  expect hole.contains("L140,140L500,138L") and hole.contains("L500,138L860,140L")
}
