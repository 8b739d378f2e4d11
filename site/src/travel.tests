import test_tabs { BrowserTab, css, open_tab, role, wait }
import ./helpers {
  breaks, degree_on_screen, drag_by, drawn_lines, is_at, is_on, link_to, on_square_grid, placed_at,
  pull, square_grid_tab, touch_tab,
}
import ./rules/projection { Projection }

with test_tabs

// Where each stroke of a route starts and ends, across the drawing.
fn strokes(tab: BrowserTab, route: Str) -> List<(F64, F64)> {
  drawn_lines(tab, route).map(stroke => (stroke[0].x, stroke[1].x))
}

test "each card gives the distances that the spherical law of cosines does" {
  tab = square_grid_tab()
  expect tab.texts(css(".shortest")) == ["10,720 km", "8,920 km", "13,640 km"]
  expect tab.texts(css(".card-second .ends")) == ["34°S, 108°W → 34°S, 150°E"]

  // C and D are on one parallel, and the straight line goes 258° along it.
  expect tab.texts(css(".card-second .detour")) == ["23,780 km"]
}

test "a route that crosses the edge is drawn in two parts, until the map is turned" {
  tab = square_grid_tab()
  expect tab.texts(css(".remark")).filter(text => text != "") == ["Split at the map's edge"]
  expect tab.texts(css(".card-second .remark")) == ["Split at the map's edge"]
  drawn = strokes(tab, ".route-second")
  expect drawn.all(((from, to)) => (to - from).abs() < 5.0)
  expect drawn.any(((_, to)) => to == 44.0) and drawn.any(((from, _)) => from == 956.0)

  tab.type("Central meridian", "180")
  expect not tab.has_text(css(".card-second"), "Split")
    and tab.has_text(css(".card-first"), "Split")
  expect strokes(tab, ".route-second").all(((from, _)) => 420.0 < from < 690.0)
  expect tab.texts(css(".card-second .detour")) == ["9,400 km"]
}

// Counts a route's breaks. It has to run from its first pin to its last, and break only at the
// edge.
fn breaks_between_pins(tab: BrowserTab, trip: Trip) -> Int {
  route = ".route-{trip.name}"
  drawn = drawn_lines(tab, route)
  expect is_at(drawn[0][0], placed_at(tab, css(".pin-{trip.from.name}")))
  expect is_at(drawn[drawn.size - 1][1], placed_at(tab, css(".pin-{trip.to.name}")))

  // None of these maps has 4 units between two corners of its outline.
  ends = breaks(tab, route)
  for end in ends { expect is_on(tab, ".map .outline", end, within: 4.0) }
  ends.size
}

test "every route is drawn from pin to pin, and breaks only at the edge, when its card says so" {
  set_time_limit(120s)
  tab = open_tab("/")
  tab.click(each("Robinson", "Mollweide", "Gall–Peters"))
  for (meridian, counts) in [("0", [0, 1, 0]), ("-85", [0, 0, 0]), ("180", [1, 0, 1])] {
    tab.type("Central meridian", meridian)
    expect Trip.all.map(trip => breaks_between_pins(tab, trip)) == counts
    for trip in Trip.all {
      expect tab.has_text(css(".card-{trip.name}"), "Split") == (counts[Int(trip)] == 1)
    }
  }
}

// The latitude of the great circle through two places, by the navigator's formula. All in degrees.
fn great_circle_latitude(from: (F64, F64), to: (F64, F64), longitude: F64) -> F64 {
  from_part = from.0.to_radians().tan() * (to.1 - longitude).to_radians().sin()
  to_part = to.0.to_radians().tan() * (longitude - from.1).to_radians().sin()
  ((from_part + to_part) / (to.1 - from.1).to_radians().sin()).atan().to_degrees()
}

test "every stroke lies on its route's great circle, in the south as in the north" {
  tab = square_grid_tab()
  for (route, from, to) in [
    (".route-first", (42.0, -78.0), (40.0, 84.0)),
    (".route-second", (-34.0, -108.0), (-34.0, 150.0)),
    (".route-third", (-48.0, -72.0), (12.0, 54.0)),
  ] {
    ends = drawn_lines(tab, route).flat_map(stroke => stroke)
    expect ends.size > 100
    for end in ends {
      (latitude, longitude) = ((260.0 - end.y) * 360.0 / 912.0, (end.x - 500.0) * 360.0 / 912.0)
      expect latitude.is_near(great_circle_latitude(from, to, longitude), 0.1)
    }
  }
}

test "between pins that are close together, the straight line is hardly a detour" {
  tab = square_grid_tab()
  for _ in 0..16 { tab.press_in(css(".pin-b"), "shift+left") }
  for key in ["right", "up", "up", "up", "up"] { tab.press(key) }
  expect tab.texts(css(".card-first .ends")) == ["42°N, 78°W → 44°N, 75°W"]
  expect tab.texts(css(".card-first b")) == ["330 km", "330 km"]
}

test "a card measures the straight line on the map as it's been bent, or says that it leaves it" {
  tab = square_grid_tab()
  tab.click("Narrow")
  for _ in 0..7 { tab.press_in("Length at 0°", "shift+left") }

  // The equator now ends where 54° was. The line from E to F crosses it inside that, until it's
  // moved 85° to the right.
  expect tab.has_text(css(".card-third .detour"), " km")
  tab.type("Central meridian", "-85")
  expect tab.texts(css(".card-third .detour")) == ["leaves the map"]
}

test "a straight line leaves the map even by a notch that's only at the equator" {
  lengths = List.filled_by(91, parallel => if parallel == 0 { 500_000 } else { 1_000_000 })
  tab = open_tab(link_to(Projection(lengths, List.filled(90, 1_000_000))))
  tab.type("Central meridian", "-85")
  expect tab.texts(css(".card-third .detour")) == ["leaves the map"]
}

test "a pin goes where it's dragged, on a turned map too, and its route becomes the chosen one" {
  tab = square_grid_tab()
  tab.type("Central meridian", "90")
  drag_by(tab, css(".pin-d"), 50.0 * degree_on_screen(tab), -14.0 * degree_on_screen(tab))
  expect tab.name_of(css(".pin-d")) == "Pin D, at 20°S, 160°W"
  expect tab.texts(css(".pin.chosen")) == ["C", "D"]
  expect tab.attribute(css(".straight"), "d") == "M910.4,346.1L778.7,310.7"
}

test "a pin that's pressed near its rim stays put if the hand shakes" {
  tab = square_grid_tab()
  tab.point_at(css(".pin-b"), 1.0, 10.0)
  tab.pointer_down()
  tab.point_at(css(".pin-b"), 1.5, 10.0)
  tab.pointer_up()
  expect tab.name_of(css(".pin-b")) == "Pin B, at 40°N, 84°E"
}

test "a pin that's dragged off the map stays on it, and Escape puts it back" {
  tab = square_grid_tab()
  pull(tab, css(".pin-b"), 400.0, -200.0)
  expect tab.name_of(css(".pin-b")) == "Pin B, at 89°N, 179°E"
  tab.press("escape")
  tab.point_at(css(".map"), 300.0, 300.0)
  tab.pointer_up()
  expect tab.name_of(css(".pin-b")) == "Pin B, at 40°N, 84°E"
}

test "the keys move a pin, and the card says when there's no single shortest route" {
  tab = square_grid_tab()
  for _ in 0..8 { tab.press_in(css(".pin-b"), "shift+down") }
  for key in ["down", "down", "shift+right", "shift+right", "left", "left"] { tab.press(key) }
  expect tab.name_of(css(".pin-b")) == "Pin B, at 42°S, 102°E"
  expect tab.texts(css(".card-first .shortest")) == ["20,020 km"]
  expect tab.has_text(css(".card-first"), "One of many equally short")
}

test "a pin is a button, and Space on it doesn't scroll the page" {
  tab = square_grid_tab()
  top = tab.bounding_box(css("h1")).y
  tab.press_in(role(:button, "Pin B, at 40°N, 84°E"), "space")
  wait(1s)
  expect tab.bounding_box(css("h1")).y == top
}

test "choosing a card brings hidden routes back" {
  tab = square_grid_tab()
  tab.click(css("label", text: "Routes"))
  expect tab.count(css(".pin")) == 0 and tab.count(css(".route")) == 0
  tab.click(css(".card-third"))
  expect tab.texts(css(".pin.chosen")) == ["E", "F"]
}

test "a pin on the 180th meridian is at the same edge as its route's end" {
  tab = square_grid_tab()
  for _ in 0..7 { tab.press_in(css(".pin-c"), "shift+left") }
  for _ in 0..2 { tab.press("left") }
  expect tab.name_of(css(".pin-c")) == "Pin C, at 34°S, 180°"
  expect (tab.attribute(css(".straight"), "d") else "").starts_with("M956,")
  expect strokes(tab, ".route-second")[0].0 == 956.0
}

test "a pin that's hidden while it's held is let go" {
  tab = square_grid_tab()
  pull(tab, css(".pin-b"), 10.0 * degree_on_screen(tab), 0.0)
  tab.press_in(role(:checkbox, "Routes"), "space")
  tab.pointer_up()
  tab.press("space")
  tab.point_at(css(".map"), 300.0, 300.0)
  expect tab.name_of(css(".pin-b")) == "Pin B, at 40°N, 94°E"
}

test "a second finger doesn't move a held pin, and a canceled touch puts it back" {
  tab = on_square_grid(touch_tab(1280, height: 800))
  pin = tab.bounding_box(css(".pin-b"))
  tab.finger_down(css(".pin-b"), pin.width / 2.0, pin.height / 2.0)
  tab.finger_move(css(".pin-b"), pin.width / 2.0 + 10.0 * degree_on_screen(tab), pin.height / 2.0)
  tab.finger_down(css(".pin-e"), 5.0, 5.0, finger: 2)
  tab.finger_move(css(".pin-e"), 50.0, 5.0, finger: 2)
  tab.finger_up(finger: 2)
  expect tab.name_of(css(".pin-b")) == "Pin B, at 40°N, 94°E"
  expect tab.name_of(css(".pin-e")) == "Pin E, at 48°S, 72°W"
  tab.cancel_touch()
  expect tab.name_of(css(".pin-b")) == "Pin B, at 40°N, 84°E"
}
