import test_tabs { css, open_tab }
import ../drawing/paths { Pixel }
import ../helpers { drawn_lines, is_at, link_to, square_grid_tab }
import ../rules/samples { jagged }

with test_tabs

// Where the sinusoidal puts a place, by its formula. It has the plate carrée's scale.
fn on_sinusoidal(latitude: Int, longitude: Int) -> Pixel {
  across = F64(longitude) * F64(latitude).to_radians().cos()
  Pixel { x: 500.0 + across * 912.0 / 360.0, y: 260.0 - F64(latitude) * 912.0 / 360.0 }
}

fn is_parallel(line: [Pixel], latitude: Int) -> Bool {
  line.size == 2
    and is_at(line[0], on_sinusoidal(latitude, -180))
    and is_at(line[1], on_sinusoidal(latitude, 180))
}

fn expect_meridian(line: [Pixel], longitude: Int) {
  expect line.size == 181
  for row, corner in line { expect is_at(corner, on_sinusoidal(row - 90, longitude)) }
}

test "the grid, the equator and the outline are all where the projection's formula puts them" {
  tab = open_tab("/")
  tab.click("Sinusoidal")
  grid = drawn_lines(tab, ".map .grid")
  expect grid.size == 11 + 24
  for row in 0..11 { expect is_parallel(grid[row], 15 * row - 75) }
  for column in 0..24 { expect_meridian(grid[11 + column], 15 * column - 180) }
  expect is_parallel(drawn_lines(tab, ".map .equator")[0], 0)

  [outline] = drawn_lines(tab, ".map .outline") else panic("it should be one ring")
  expect_meridian(outline[..181], -180)
  expect_meridian(outline[181..].reversed(), 180)
}

test "lands and ellipses are cut off at the outline, and routes aren't" {
  tab = square_grid_tab()
  expect drawn_lines(tab, "#map-edge path") == drawn_lines(tab, ".map .outline")
  clipped = `.map [clip-path="url(#map-edge)"]`
  for part in [".land", ".ellipse"] {
    expect tab.count(css("{clipped} {part}")) == tab.count(css(".map {part}")) > 0
  }

  expect tab.count(css("{clipped} .route")) == 0 and tab.count(css(".map .route")) == 3
}

test "a map that's pulled far wider than its frame shrinks to stay inside it" {
  tab = square_grid_tab()
  helpers.pull(tab, "Length at 45°", 150.0, 0.0)
  across = drawn_lines(tab, ".map .outline")[0].map(corner => corner.x)
  expect across.min() == 0.0 and across.max() == 1000.0
}

test "the angle shading is drawn at the levels in its key" {
  tab = square_grid_tab()
  tab.click(css(".options button", text: "Angle"))

  // Here sin(ω/2) is tan²(latitude/2), so ω is 10° at 32.9°, 20° at 45.2°, 40° at 60.6° and 60° at
  // 70.5°.
  for index, last_clear in [32, 45, 60, 70] {
    hole = drawn_lines(tab, ".shade.angle:nth-child({index + 1} of .angle)")[1]
    top = hole.filter(corner => corner.x == 44.0).map(corner => corner.y).min() else 0.0
    expect top.is_near(260.0 - F64(last_clear) * 912.0 / 360.0, 0.06)
  }
}

test "the most extreme maps that a link can hold are drawn in order, and can be measured" {
  set_time_limit(120s)
  tab = open_tab("/")
  tab.click(css(".options button", text: "Angle"))
  patterns: List<List<u8>> = [[0], [255], [0, 255]]
  for lengths in patterns {
    for spacings in patterns {
      tab.visit(link_to(jagged(lengths, spacings)))
      heights = drawn_lines(tab, ".map .grid")[..11].map(parallel => parallel[0].y)
      expect heights == heights.sorted_by(y => -y)
      expect tab.count(css(".score strong")) == 3 and tab.count(css(".detour")) == 3
      screen = tab.screen().lower_ascii()
      expect not screen.contains("nan") and not screen.contains("inf")
    }
  }
}

test "the lands and the ellipses are drawn over the shading" {
  tab = square_grid_tab()
  tab.click(css(".options button", text: each("Area", "Angle")))
  for part in [".land", ".ellipse"] {
    expect tab.count(css(".map .shade ~ {part}")) == tab.count(css(".map {part}")) > 0
    expect tab.count(css(".map {part} ~ .shade")) == 0
  }
}

test "each longitude's label is at its meridian, and follows Center" {
  tab = square_grid_tab()
  expect tab.texts(css(".close text")) == [
    "0°", "30°E", "60°E", "90°E", "120°E", "150°E", "180°", "150°W", "120°W", "90°W", "60°W",
    "30°W",
  ]

  for (center, label, x) in [("0", "60°E", 652), ("90", "60°E", 424), ("90", "150°W", 804)] {
    tab.type("Central meridian", center)
    expect tab.attribute(css(".close text", text: label), "transform") == "translate({x},260)"
  }
}

test "the longitudes' labels are clear of each other, on a phone too" {
  tab = open_tab("/")
  tab.type("Compare with", each("Nothing", "Mercator"))
  (width, selector) = each((1280, ".close text"), (360, ".sparse text"))
  tab.resize(width, 800)
  boxes = tab.bounding_boxes(css(selector))
  expect boxes.size >= 4 and boxes.all(box => box.height >= 8.0)
  for at, box in boxes { expect not boxes[..at].any(other => box.overlaps(other)) }
}
