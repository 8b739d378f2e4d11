import test_tabs { BrowserTab, css }
import ../drawing/paths { Pixel }
import ../helpers { drawn_lines, map_zoom, square_grid_tab, touch_tab }

with test_tabs

// The position is in the drawing's own units.
fn point_at_map(tab: BrowserTab, x: F64, y: F64) {
  zoom = map_zoom(tab)
  tab.point_at(css(".map"), x * zoom, y * zoom)
}

test "pointing at the map reads off the place and its distortion, and leaving the map keeps them" {
  tab = square_grid_tab()
  tab.type("Central meridian", "30")
  point_at_map(tab, 576.0, 412.0)
  expect tab.texts(css(".place")) == ["60°S, 60°E"]
  expect tab.texts(css(".probe dd")) == ["×2.00", "38.9°", "×1.00", "×2.00"]
  expect tab.attribute(css(".map .spot"), "transform") == "matrix(20.27 0 0 10.13 576 412)"
  point_at_map(tab, 990.0, 500.0)
  expect tab.texts(css(".place")) == ["60°S, 60°E"]
}

test "the reading depends on how far the place is from the central meridian" {
  tab = square_grid_tab()
  tab.click("Sinusoidal")
  tab.type("Central meridian", "15")
  expect tab.texts(css(".place")) == ["45°N, 15°E"]
  expect tab.texts(css(".probe dd")) == ["×1.00", "0.0°", "×1.00", "×1.00"]

  // A quarter turn from the middle, the lean is π/2 × sin 45°, which is 1.11.
  tab.type("Central meridian", "-75")
  expect tab.texts(css(".probe dd")) == ["×1.00", "58.1°", "×1.49", "×1.00"]
}

test "the globe turns by a drag or by the keys, and stops short of the pole" {
  tab = square_grid_tab()
  globe = css(".probe svg")
  tab.hover(globe)
  tab.pointer_down()
  tab.point_at(globe, 102.0 * 30.0.to_radians(), 0.0)  // These are the drawing's own units.
  tab.pointer_up()
  expect tab.texts(css(".place")) == ["45°N, 15°W"]
  for _ in 0..6 { tab.press_in(globe, "shift+up") }
  expect tab.texts(css(".place")) == ["89°N, 15°W"]
  tab.press("down")
  expect tab.texts(css(".place")) == ["88°N, 15°W"]
}

test "leaving the window lets go of the globe" {
  tab = square_grid_tab()
  tab.hover(css(".probe svg"))
  tab.pointer_down()
  tab.hide()
  tab.show()
  tab.point_at(css(".probe svg"), 50.0, 0.0)
  expect tab.texts(css(".place")) == ["45°N, 15°E"]
}

test "the globe faces the probed place, however the map is turned" {
  tab = square_grid_tab()
  tab.type("Central meridian", "30")

  // These steps lead to pin A, so its route starts at the center.
  tab.focus(css(".probe svg"))
  for _ in 0..9 { tab.press("shift+left") }
  for key in ["left", "left", "left", "down", "down", "down"] { tab.press(key) }
  expect tab.texts(css(".place")) == ["42°N, 78°W"]
  expect (tab.attribute(css(".arc.chosen"), "d") else "").starts_with("M0,0L")

  // From pin B, it's the route's end that's there.
  for _ in 0..16 { tab.press("shift+right") }
  for key in ["right", "right", "down", "down"] { tab.press(key) }
  expect tab.texts(css(".place")) == ["40°N, 84°E"]
  [arc] = drawn_lines(tab, ".arc.chosen") else panic("the arc should be in one piece")
  expect arc.last() == Pixel { x: 0.0, y: 0.0 }
}

test "a finger, which can't hover, probes the map with a tap" {
  tab = touch_tab(1280, height: 800)
  tab.tap(css(".map"))
  expect tab.texts(css(".place")) == ["0°, 0°"]
}
