import test_tabs { BrowserTab, css, role }
import ./helpers { drag_by, pull, square_grid_tab }

with test_tabs

fn degree_on_screen(tab: BrowserTab) -> F64 { tab.bounding_box(css(".map")).width * 0.912 / 360.0 }

// Where each stroke of a route starts and ends, across the drawing.
fn strokes(tab: BrowserTab, route: Str) -> List<(F64, F64)> {
  path = tab.attribute(css(route), "d") else panic("there's no such route")
  path[1..].split('M').list().map(stroke => {
    (from, to) = stroke.cut('L')
    (from.cut(',').0.to_float() else 0.0, (to else "").cut(',').0.to_float() else 0.0)
  })
}

test "each card gives the distances that the spherical law of cosines does" {
  tab = square_grid_tab()
  expect tab.texts(css(".shortest")) == ["10,720 km", "8,920 km", "13,640 km"]
  expect tab.texts(css(".card-second .ends")) == ["34°S, 108°W → 34°S, 150°E"]

  // C and D are on one parallel, and the straight line goes 258° along it.
  expect tab.texts(css(".card-second .detour")) == ["23,780 km"]
}

test "a route that crosses the edge is drawn in two parts, until the map is turned" {
  tab = square_grid_tab()
  expect tab.texts(css(".remark")).filter(text => text != "") == ["Split at the map's edge"]
  expect tab.texts(css(".card-second .remark")) == ["Split at the map's edge"]
  drawn = strokes(tab, ".route-second")
  expect drawn.all(((from, to)) => (to - from).abs() < 5.0)
  expect drawn.any(((_, to)) => to == 44.0) and drawn.any(((from, _)) => from == 956.0)

  tab.type("Central meridian", "180")
  expect not tab.has_text(css(".card-second"), "Split")
    and tab.has_text(css(".card-first"), "Split")
  expect strokes(tab, ".route-second").all(((from, _)) => 420.0 < from < 690.0)
  expect tab.texts(css(".card-second .detour")) == ["9,400 km"]
}

test "a pin goes where it's dragged, on a turned map too, and its route becomes the chosen one" {
  tab = square_grid_tab()
  tab.type("Central meridian", "90")
  drag_by(tab, css(".pin-d"), 50.0 * degree_on_screen(tab), -14.0 * degree_on_screen(tab))
  expect tab.name_of(css(".pin-d")) == "Pin D, at 20°S, 160°W"
  expect tab.texts(css(".pin.chosen")) == ["C", "D"]
  expect tab.attribute(css(".straight"), "d") == "M910.4,346.1L778.7,310.7"
}

test "a pin that's dragged off the map stays on it, and Escape puts it back" {
  tab = square_grid_tab()
  pull(tab, css(".pin-b"), 400.0, -200.0)
  expect tab.name_of(css(".pin-b")) == "Pin B, at 89°N, 179°E"
  tab.press("escape")
  tab.point_at(css(".map"), 300.0, 300.0)
  tab.pointer_up()
  expect tab.name_of(css(".pin-b")) == "Pin B, at 40°N, 84°E"
}

test "the keys move a pin, and the card says when there's no single shortest route" {
  tab = square_grid_tab()
  for _ in 0..8 { tab.press_in(css(".pin-b"), "shift+down") }
  for key in ["down", "down", "shift+right", "shift+right", "left", "left"] { tab.press(key) }
  expect tab.name_of(css(".pin-b")) == "Pin B, at 42°S, 102°E"
  expect tab.texts(css(".card-first .shortest")) == ["20,020 km"]
  expect tab.has_text(css(".card-first"), "One of many equally short")
}

test "choosing a card brings hidden routes back" {
  tab = square_grid_tab()
  tab.click(css("label", text: "Routes"))
  expect tab.count(css(".pin")) == 0 and tab.count(css(".route")) == 0
  tab.click(css(".card-third"))
  expect tab.texts(css(".pin.chosen")) == ["E", "F"]
}

test "a pin on the 180th meridian is at the same edge as its route's end" {
  tab = square_grid_tab()
  for _ in 0..7 { tab.press_in(css(".pin-c"), "shift+left") }
  for _ in 0..2 { tab.press("left") }
  expect tab.name_of(css(".pin-c")) == "Pin C, at 34°S, 180°"
  expect (tab.attribute(css(".straight"), "d") else "").starts_with("M956,")
  expect strokes(tab, ".route-second")[0].0 == 956.0
}

test "a pin that's hidden while it's held is let go" {
  tab = square_grid_tab()
  pull(tab, css(".pin-b"), 10.0 * degree_on_screen(tab), 0.0)
  tab.press_in(role(:checkbox, "Routes"), "space")
  tab.pointer_up()
  tab.press("space")
  tab.point_at(css(".map"), 300.0, 300.0)
  expect tab.name_of(css(".pin-b")) == "Pin B, at 40°N, 94°E"
}
