// Which handle or pin a press takes, where they crowd together.
import random
import test_tabs { BrowserTab, css, open_tab, wait }
import ./drawing/paths { Pixel }
import ./helpers { degree_on_screen, link_to, reading, square_grid_tab, start_from, touch_tab }
import ./rules/samples { jagged }
import ./rules/standards { Standard }
import ./travel { Pin }

with test_tabs

// A step won't press an element that another covers, so points are counted from this one's corner.
const bench = css(".bench")

fn middles(tab: BrowserTab, target: Str) -> List<Pixel> {
  corner = tab.bounding_box(bench)
  tab.bounding_boxes(target).map(box => Pixel {
    x: box.x + box.width / 2.0 - corner.x,
    y: box.y + box.height / 2.0 - corner.y,
  })
}

test "on a phone, Gall–Peters' round handles at 60° and 90° each move their own parallel" {
  tab = touch_tab(375)
  start_from(tab, "Gall–Peters")
  wait(1s)
  for parallel in [60, 90] {
    expect reading(tab, "Length at {parallel}°") == "0.71"
    at = middles(tab, "Length at {parallel}°, on the map")[0]
    tab.finger_down(bench, at.x, at.y)
    tab.finger_move(bench, at.x - 30.0, at.y)
    tab.finger_up()
    expect reading(tab, "Length at {parallel}°") == "0.54"
    tab.click("Undo")
  }
}

test "on a phone, a touch on the middle of the 60° diamond takes that one" {
  tab = touch_tab(390)
  if each(true, false) {
    for control in ["Plate carrée", "Lock equal area"] { tab.click(control) }
  } else {
    tab.type("Compare with", "Mercator")
  }

  wait(1s)
  at = middles(tab, "Height of 60°, on the map")[0]
  tab.finger_down(bench, at.x, at.y)
  expect tab.name_of(css(".held")) == "Height of 60°, on the map"
}

// Every handle and pin, in the page's order.
const marks = css(".grip, .pin")

const mark_names: List<Text> = [0, 30, 60, 90]
    .flat_map(parallel => [
      "Length at {parallel}°, on the map",
      "Height of {parallel}°, on the map",
    ])
    .filter(name => not name.starts_with("Height of 0°"))
  + Pin.all.map(pin => "Pin {pin.letter()}")
  + List.filled_by(14, at => "{if at < 7 { "Length" } else { "Spacing" }} at {at % 7 * 15}°")

fn distance(a: Pixel, b: Pixel) -> F64 { (a.x - b.x).hypot(a.y - b.y) }

fn pin_places(tab: BrowserTab) -> List<Text> {
  tab.texts(css(".ends")).flat_map(ends => ends.split_text(" → ").list().map(end => Text(end)))
}

fn drag(tab: BrowserTab, from: Pixel, to: Pixel, is_finger: Bool) {
  if is_finger {
    tab.finger_down(bench, from.x, from.y)
    tab.finger_move(bench, to.x, to.y)
  } else {
    tab.point_at(bench, from.x, from.y)
    tab.pointer_down()
    tab.point_at(bench, to.x, to.y)
  }
}

// The names of all that a drag from this point takes hold of. The drag is then taken back.
fn taken_from(tab: BrowserTab, from: Pixel, is_finger: Bool) -> List<Text> {
  before = pin_places(tab)
  (corner, map) = (tab.bounding_box(bench), tab.bounding_box(css(".map-panel")))
  is_on_map = from.x + corner.x < map.x + map.width and from.y + corner.y < map.y + map.height
  equator = middles(tab, css(".map"))[0].y
  drag(
    tab,
    from,
    Pixel { ..from, y: from.y + if from.y < equator { 20.0 } else { -20.0 } },
    is_finger,
  )
  after = pin_places(tab)
  var taken =
    Pin.all.filter(pin => before[Int(pin)] != after[Int(pin)]).map(pin => "Pin {pin.letter()}")

  // A length shows as held both on the map and on its plot.
  held = css(if is_on_map { ".map .held" } else { ".plot .held" })
  if tab.count(held) > 0 { taken.push(tab.name_of(held)) }
  tab.press("escape")
  if is_finger { tab.finger_up() } else { tab.pointer_up() }
  taken
}

fn near(at: Pixel, most: F64, edit dice: random.Rng) -> Pixel {
  Pixel { x: at.x + most * (2.0 * dice.float() - 1.0), y: at.y + most * (2.0 * dice.float() - 1.0) }
}

// A map that may be tall, flat or shrunk by another, with pins beside its handles and each other.
fn crowd(tab: BrowserTab, is_finger: Bool, edit dice: random.Rng) {
  noise = List.filled_by(8, _ => u8([0, 10, 60, 255][dice.below(4)]))
  tab.visit(link_to(jagged(noise[..4], noise[4..])))
  if dice.below(2) == 0 { start_from(tab, Standard.all[dice.below(7)].title) }
  if dice.below(2) == 0 { tab.type("Compare with", "Mercator") }
  wait(6s)
  for pin in 7..11 {
    places = middles(tab, marks)
    drag(tab, places[pin], near(places[dice.below(13)], 8.0, edit dice), is_finger)
    if is_finger { tab.finger_up() } else { tab.pointer_up() }
  }
}

test "on any map, a press on or beside a handle or a pin takes the one whose middle is nearest" {
  set_time_limit(120s)
  (width, is_finger) =
    each([320, 390, 760, 1400].flat_map(width => [(width, true), (width, false)]))
  var dice = random.new(u64(width + if is_finger { 1 } else { 0 }))
  tab = if is_finger { touch_tab(width) } else { open_tab("/") }
  tab.resize(width, 1500)
  crowd(tab, is_finger, edit dice)

  places = middles(tab, marks)
  expect places.size == mark_names.size
  for middle in places {
    // What's alone has been tried by other tests.
    if places.count(other => distance(other, middle) < 30.0) == 1 { continue }
    for from in [middle, near(middle, 7.0, edit dice)] {
      taken = taken_from(tab, from, is_finger)
      least = places.map(place => distance(place, from)).min() else 0.0
      expect taken.size == 1
      at = mark_names.find(taken[0]) else panic("that has no name")
      expect distance(places[at], from).is_near(least, 0.001)
    }
  }
}

test "the handle that lights up under the mouse is the one that gets the press, and then the keys" {
  tab = open_tab("/")
  tab.resize(320, 1500)
  for control in ["Plate carrée", "Lock equal area"] { tab.click(control) }
  wait(1s)
  for handle in ["Height of 90°, on the map", "Height of 60°, on the map"] {
    at = middles(tab, handle)[0]
    tab.point_at(bench, at.x, at.y)
    expect tab.name_of(css(".aimed")) == handle
    tab.pointer_down()
    expect tab.name_of(css(".held")) == handle
    tab.pointer_up()
    expect tab.is_focused(handle) and tab.count(css(".held")) == 0
  }

  tab.hover(css("h1"))
  expect tab.count(css(".aimed")) == 0
}

test "a tap on a pin that's under another chooses its own route, and a hidden pin takes nothing" {
  tab = touch_tab(375)
  handle = middles(tab, "Length at 0°, on the map")[0]
  for (pin, left) in [(".pin-d", 12.0), (".pin-e", 18.0)] {
    drag(tab, middles(tab, css(pin))[0], Pixel { ..handle, x: handle.x - left }, true)
    tab.finger_up()
  }

  at = middles(tab, css(".pin-d"))[0]
  tab.finger_down(bench, at.x, at.y)
  tab.finger_up()
  expect tab.texts(css(".pin.chosen")) == ["C", "D"] and tab.is_focused(css(".pin-d"))

  tab.click(css("label", text: "Routes"))
  expect taken_from(tab, Pixel { ..handle, x: handle.x - 9.0 }, true)
    == ["Length at 0°, on the map"]
  tab.click(css("label", text: "Routes"))
  expect taken_from(tab, at, true) == ["Pin D"]
}

test "of two pins with the very same middle, a drag takes the one on top" {
  tab = square_grid_tab()
  for _ in 0..16 { tab.press_in(css(".pin-b"), "shift+left") }
  for key in ["left", "left", "up", "up"] { tab.press(key) }
  expect tab.texts(css(".card-first .ends")) == ["42°N, 78°W → 42°N, 78°W"]
  expect tab.texts(css(".card-first b")) == ["0 km", "0 km"]

  from = middles(tab, css(".pin-a"))[0]
  drag(tab, from, Pixel { ..from, x: from.x + 10.0 * degree_on_screen(tab) }, false)
  tab.pointer_up()
  expect tab.texts(css(".card-first .ends")) == ["42°N, 78°W → 42°N, 68°W"]
}

test "between the two plots, the nearer handle is taken, and moves at its own plot's scale" {
  tab = open_tab(link_to(jagged([255], [0])))
  (length, spacing) = (middles(tab, "Length at 45°")[0], middles(tab, "Spacing at 45°")[0])
  expect spacing.x - length.x < 22.0

  // The length's plot runs from 0 to 1.5.
  from = Pixel { ..length, x: length.x + 9.0 }
  third = tab.bounding_box(css(".plot.length")).width / 3.0
  drag(tab, from, Pixel { ..from, x: from.x - third }, each(true, false))
  expect reading(tab, "Length at 45°") == "1.00" and reading(tab, "Spacing at 45°") == "0.00"
}
