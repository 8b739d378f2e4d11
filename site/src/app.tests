import test_tabs { BrowserTab, css, open_tab, role, wait }
import ./helpers {
  chosen_start, degree_on_screen, drag_by, on_square_grid, pull, reading, square_grid_tab,
  touch_tab,
}

with test_tabs

test "the page opens on Robinson's projection, and can start from another" {
  tab = open_tab("/")
  expect chosen_start(tab) == ["Robinson"]
  tab.click("Plate carrée")
  expect chosen_start(tab) == ["Plate carrée"]

  // That map is twice as wide as it's tall, and 912 pixels is all the width there is.
  outline = tab.attribute(css(".map .outline"), "d") else ""
  expect outline.starts_with("M44,488L") and outline.contains("L44,32L956,32L")
}

// In pixels. That stands for a length of 1.5, or a spacing of 3.
fn plot_width(tab: BrowserTab) -> F64 { tab.bounding_box(css(".plot.length")).width }

test "the curves show the projection's own numbers" {
  tab = open_tab("/")
  tab.click("Mercator")
  expect tab.texts(css(".plot.spacing .amount"))
    == ["1.00", "1.04", "1.15", "1.41", "2.00", "3.00", "3.00"]
  tab.click("Sinusoidal")
  expect tab.texts(css(".plot.length .amount"))
    == ["1.00", "0.97", "0.87", "0.71", "0.50", "0.26", "0.00"]

  // At 60°, two thirds of the way up, a length of 0.5 is a third of the way across.
  expect (tab.attribute(css(".length .curve"), "d") else "").contains("L33.3,33.3L")
}

test "a handle follows the pointer, and the whole drag is one step to undo" {
  tab = square_grid_tab()
  pull(tab, "Length at 90°", -plot_width(tab) / 3.0, 0.0)
  expect reading(tab, "Length at 90°") == "0.50" and reading(tab, "Length at 45°") == "1.00"
  tab.pointer_up()
  expect chosen_start(tab).is_empty() and reading(tab, "Spacing at 90°") == "1.00"

  tab.click("Undo")
  expect chosen_start(tab) == ["Plate carrée"]
  tab.press("ctrl+shift+z")
  expect reading(tab, "Length at 90°") == "0.50" and tab.is_disabled("Redo")
}

test "a handle that's dragged far past its plot stops at its limit" {
  tab = square_grid_tab()
  drag_by(tab, "Spacing at 0°", -600.0, 0.0)
  expect reading(tab, "Spacing at 0°") == "0.20"
}

test "a press that doesn't move leaves nothing to undo" {
  tab = open_tab("/")
  tab.click("Length at 45°")
  expect tab.is_disabled("Undo") and chosen_start(tab) == ["Robinson"]
}

test "Escape takes a drag back, and later moves don't resume it" {
  tab = open_tab("/")
  pull(tab, "Length at 45°", -40.0, 0.0)
  expect chosen_start(tab).is_empty()
  tab.press("escape")
  tab.point_at(css(".plot.length"), 10.0, 10.0)
  tab.pointer_up()
  expect chosen_start(tab) == ["Robinson"] and tab.is_disabled("Undo")
}

test "Undo in the middle of a drag takes back just that drag" {
  tab = square_grid_tab()
  pull(tab, "Length at 45°", -40.0, 0.0)
  tab.press("ctrl+z")
  tab.point_at(css(".plot.length"), 10.0, 10.0)
  tab.pointer_up()
  expect chosen_start(tab) == ["Plate carrée"]
}

test "a second finger doesn't disturb a drag, and a canceled touch takes it back" {
  tab = on_square_grid(touch_tab(1280, height: 800))
  tab.finger_down("Length at 90°", 14.0, 14.0)
  tab.finger_move("Length at 90°", 14.0 - plot_width(tab) / 3.0, 14.0)
  tab.finger_down("Spacing at 30°", 14.0, 14.0, finger: 2)
  tab.finger_move("Spacing at 30°", 50.0, 14.0, finger: 2)
  tab.finger_up(finger: 2)
  expect reading(tab, "Length at 90°") == "0.50" and reading(tab, "Spacing at 30°") == "1.00"
  tab.cancel_touch()
  expect chosen_start(tab) == ["Plate carrée"]
}

test "the arrow keys move a handle, and the reach decides whether its neighbors come too" {
  tab = square_grid_tab()
  tab.click("Narrow")
  tab.press_in("Spacing at 45°", "shift+right")
  tab.press("left")
  expect reading(tab, "Spacing at 45°") == "1.09" and reading(tab, "Spacing at 60°") == "1.00"
  tab.click("Wide")
  tab.press_in("Spacing at 45°", "shift+right")
  expect reading(tab, "Spacing at 60°") == "1.09"
}

test "an arrow key with Ctrl, Alt or ⌘ moves no handle and no pin" {
  tab = open_tab("/")
  for target in ["Length at 45°", css(".pin-b")] {
    for key in ["ctrl+right", "alt+right", "meta+right"] { tab.press_in(target, key) }
  }

  expect reading(tab, "Length at 45°") == "0.76" and tab.is_disabled("Undo")
  expect tab.name_of(css(".pin-b")) == "Pin B, at 40°N, 84°E"
}

test "Smooth lowers a narrow bump" {
  tab = square_grid_tab()
  tab.click("Narrow")
  tab.press_in("Length at 45°", "shift+right")
  tab.click("Smooth")
  expect reading(tab, "Length at 45°") == "1.08"
}

test "the equal-area label is on just the maps that pass, whether or not they're locked" {
  tab = square_grid_tab()
  expect not tab.is_visible("Equal area")
  expect tab.is_visible("Area is over 1% out at 82 of 90 checked latitudes")
  tab.click("Mollweide")
  expect tab.is_visible("Equal area") and not tab.is_checked("Lock equal area")
  tab.press_in("Length at 60°", "right")
  expect not tab.is_visible("Equal area")
}

test "locking respaces the parallels, and then either curve leads the other" {
  tab = square_grid_tab()
  tab.click("Lock equal area")
  expect tab.is_visible("Equal area")
  expect reading(tab, "Length at 60°") == "1.00" and reading(tab, "Spacing at 60°") == "0.50"

  // Length times spacing stays at the cosine of 60°, which is a half.
  for _ in 0..3 { tab.press_in("Length at 60°", "shift+left") }
  expect reading(tab, "Length at 60°") == "0.70" and reading(tab, "Spacing at 60°") == "0.71"
  for _ in 0..2 { tab.press_in("Spacing at 60°", "shift+right") }
  expect reading(tab, "Length at 60°") == "0.55" and tab.is_visible("Equal area")
}

test "with the lock on, a handle that's out of reach stays where it was" {
  tab = open_tab("/")
  tab.click("Mollweide")
  tab.click("Lock equal area")
  tab.press_in("Spacing at 15°", "right")
  expect reading(tab, "Spacing at 15°") == "1.11" and reading(tab, "Length at 15°") == "0.87"
  tab.press("left")
  expect reading(tab, "Length at 15°") == "0.88" and reading(tab, "Length at 90°") == "0.00"
}

test "the lock lets go for a standard that isn't equal-area, and Undo brings it back" {
  tab = open_tab("/")
  tab.click("Lock equal area")
  tab.click("Sinusoidal")
  expect tab.is_checked("Lock equal area") and chosen_start(tab) == ["Sinusoidal"]
  tab.click("Mercator")
  expect not tab.is_checked("Lock equal area") and not tab.is_visible("Equal area")
  tab.click("Undo")
  expect tab.is_checked("Lock equal area") and tab.is_visible("Equal area")
}

test "a parallel's end can be dragged on the map, and stays under the pointer" {
  tab = square_grid_tab()
  handle = "Length at 60°, on the map"
  start = tab.bounding_box(handle)
  distance = 45.0 * degree_on_screen(tab)
  pull(tab, handle, -distance, 0.0)
  expect reading(tab, "Length at 60°") == "0.75"
  expect tab.bounding_box(handle).x.is_near(start.x - distance, 1.0)
}

test "wherever a pin or a handle is held, it moves just as far as the pointer" {
  (target, right, down) = each(
    (css(".pin-b"), -10.0, 10.0),
    (css(`[aria-label="Length at 60°, on the map"]`), -10.0, 0.0),
    (css(`[aria-label="Height of 60°, on the map"]`), 0.0, 10.0),
    (css(`[aria-label="Length at 45°"]`), -10.0, 0.0),
  )

  (across, below) = each((0.2, 0.25), (0.8, 0.75))
  tab = square_grid_tab()

  // A pin stays on whole degrees, so the moves are counted in those.
  degree = degree_on_screen(tab)
  start = tab.bounding_box(target)
  (x, y) = (start.width * across, start.height * below)
  tab.point_at(target, x, y)
  tab.pointer_down()
  tab.point_at(target, x + right * degree, y + down * degree)
  end = tab.bounding_box(target)
  expect (end.x - start.x).is_near(right * degree, 1.0)
  expect (end.y - start.y).is_near(down * degree, 1.0)
}

test "whatever is being dragged stays where it is once the window has been left" {
  (target, figures) = each(
    (css(`[aria-label="Length at 45°"]`), css(".amount")),
    (css(`[aria-label="Height of 60°, on the map"]`), css(".amount")),
    (css(".pin-b"), css(".ends")),
    (css(".probe svg"), css(".place")),
  )

  tab = square_grid_tab()
  at_first = tab.texts(figures)
  tab.point_at(target, 12.0, 12.0)
  tab.pointer_down()
  tab.point_at(target, 2.0, 22.0)
  dragged = tab.texts(figures)
  expect dragged != at_first

  tab.hide()
  tab.show()
  tab.point_at(target, 20.0, 4.0)
  expect tab.texts(figures) == dragged
}

test "a map that's pulled wider keeps its scale until it's let go, and then fits its frame again" {
  tab = square_grid_tab()
  handle = "Length at 0°, on the map"
  start = tab.bounding_box(handle)
  pull(tab, handle, 20.0, 0.0)
  expect tab.bounding_box(handle).x.is_near(start.x + 20.0, 1.0)
  tab.pointer_up()
  expect tab.bounding_box(handle).x.is_near(start.x, 1.0)
}

test "a parallel can be lowered on the map, but never past the ones below it" {
  tab = square_grid_tab()
  handle = "Height of 60°, on the map"
  expect reading(tab, handle) == "1.05"
  expect tab.bounding_box(handle).y.is_near(tab.bounding_box("Length at 60°, on the map").y, 0.5)
  drag_by(tab, handle, 0.0, 0.2.to_degrees() * degree_on_screen(tab))
  expect reading(tab, handle) == "0.85" and reading(tab, "Length at 60°") == "1.00"

  drag_by(tab, handle, 0.0, 300.0)
  expect tab.bounding_box(handle).y < tab.bounding_box("Height of 30°, on the map").y
}

test "moving the central meridian slides the lands, and isn't a change to the projection" {
  tab = square_grid_tab()
  tab.type("Central meridian", "-85")
  expect tab.is_visible("85°W") and chosen_start(tab) == ["Plate carrée"]

  // Calder's name is at 24°S, 84°W, and a degree is 2.53 units.
  expect tab.attribute(css(".land-name", text: "Calder"), "transform") == "translate(502.5,320.8)"
}

test "the ellipses follow the projection, and can be hidden" {
  tab = square_grid_tab()

  // At 60°N on the central meridian, the ellipse is twice as wide as the true radius of 10.13.
  expect tab.count(css(`.ellipse[transform="matrix(20.27 0 0 10.13 500 108)"]`)) == 1
  tab.click("Ellipses")
  expect tab.count(css(".ellipse")) == 0
}

test "area shading clears once area is locked, and angle shading has its own key" {
  tab = square_grid_tab()
  tab.click(css(".options button", text: "Area"))
  expect tab.attribute(css(".shade.area-huge"), "d") != "" and tab.is_visible("over ×2")
  tab.click("Lock equal area")
  expect tab.attribute(css(".shade.area-huge"), "d") == ""
  tab.click(css(".options button", text: "Angle"))
  expect tab.count(css(".shade.angle")) == 4 and tab.is_visible("over 60°")
}

test "the page fits a phone" {
  tab = open_tab("/")
  tab.resize(360, 740)
  expect not tab.overflows_horizontally(css("html"))
  tab.click("Export table")
  box = tab.bounding_box("Download CSV")
  expect box.x + box.width <= 360.0
}

test "the curves' headings keep to their own plots, and the page doesn't scroll sideways" {
  tab = open_tab("/")
  tab.type("Compare with", "Mercator")
  for width in [320, 340, 360, 375, 390, 400, 430, 700] {
    tab.resize(width, 740)
    expect not tab.overflows_horizontally(css("html"))
    expect not tab.overflows_horizontally(css(".plots h2"))
  }
}

test "on a phone, a button's tip is right above or below it" {
  set_time_limit(120s)
  tab = open_tab("/")
  tab.resize(each(320, 360, 375, 390), 1500)
  tab.type("Compare with", "Mercator")
  for label in ["Blend", "Smooth", "Wide"] {
    tab.hover(css("h1"))
    wait(1s)
    tab.hover(label)
    wait(1s)
    (button, tip) = (tab.bounding_box(label), tab.bounding_box(role(:tooltip)))
    expect 0.0 < max(button.y - tip.y - tip.height, tip.y - button.y - button.height) < 6.0
  }
}

test "the map glides to a new start, but follows a drag at once" {
  tab = open_tab("/")
  tab.set_reduced_motion(true)
  tab.click("Mollweide")
  expect tab.count(css(".gliding")) == 1
  pull(tab, "Length at 45°", 10.0, 0.0)
  expect tab.count(css(".gliding")) == 0
}

test "no session of random clicks and keys breaks the page" {
  set_time_limit(120s)
  open_tab("/").run_random_steps(60)
}
