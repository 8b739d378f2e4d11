import test_tabs { BrowserTab, css, open_tab }
import ../drawing/paths { Pixel }
import ../helpers {
  answer, breaks, copied_link, degree_on_screen, delete_entry, drawn_lines, is_on, keep_as, link_to,
  map_title, map_zoom, rename_to, square_grid_tab, start_from,
}
import ../rules/samples { jagged }

with test_tabs

// The top left and bottom right corners of the box round a drawn outline.
fn extent(tab: BrowserTab, selector: Str) -> (Pixel, Pixel) {
  corners = drawn_lines(tab, selector)[0]
  (across, down) =
    (corners.map(it => it.x).sorted_by(x => x), corners.map(it => it.y).sorted_by(y => y))
  (Pixel { x: across[0], y: down[0] }, Pixel { x: across[across.size - 1], y: down[down.size - 1] })
}

fn expect_both_centered_in_frame(tab: BrowserTab) {
  for selector in [".map .outline", ".rival-outline"] {
    (start, end) = extent(tab, selector)
    expect start.x >= 0.0 and start.y >= 0.0
    expect (start.x + end.x).is_near(1000.0, 0.11) and (start.y + end.y).is_near(520.0, 0.11)
  }
}

test "nothing is compared as the page opens, and any standard or kept design can be" {
  tab = open_tab("/")
  keep_as(tab, "Nothing")
  tab.type("Compare with", "Mercator")
  expect tab.count(css(".rival-outline")) == 1
  tab.reload()
  expect tab.value("Compare with") == "" and tab.count(css(".rival-outline")) == 0
  expect tab.count(css(".compare-with option")) == 1 + 7 + 1
}

test "Mercator is drawn at Robinson's scale, and both are in the frame" {
  tab = open_tab("/")
  tab.type("Compare with", "Mercator")
  expect tab.texts(css(".map-panel .rival-key")) == ["Mercator: outline, 30° grid and route"]
  expect_both_centered_in_frame(tab)
  (own, other) = (extent(tab, ".map .outline").0, extent(tab, ".rival-outline").0)
  expect ((500.0 - other.x) / (500.0 - own.x)).to_fixed(2) == "1.18"
  expect ((260.0 - other.y) / (260.0 - own.y)).to_fixed(2) == "2.06"
}

test "the widest and the tallest maps both fit, whichever is the student's" {
  (wide, tall) = (jagged([255], [0]), jagged([0], [255]))
  (other, own) = each((wide, tall), (tall, wide))
  tab = open_tab(link_to(other))
  keep_as(tab, "Other")
  tab.visit(link_to(own))
  tab.type("Compare with", "Other")
  expect_both_centered_in_frame(tab)
}

test "the chosen route is split on both maps, each at its own edge, or on neither" {
  tab = open_tab("/")
  tab.type("Compare with", "Mercator")
  expect breaks(tab, ".rival-route").is_empty()
  tab.click(css(".card-second"))
  for (route, outline, not_outline) in [
    (".route-second", ".map .outline", ".rival-outline"),
    (".rival-route", ".rival-outline", ".map .outline"),
  ] {
    [end] = breaks(tab, route) else panic("there should be one break")
    expect is_on(tab, outline, end) and not is_on(tab, not_outline, end)
  }

  tab.type("Central meridian", "180")
  expect breaks(tab, ".route-second").is_empty() and breaks(tab, ".rival-route").is_empty()
  tab.click("Routes")
  expect tab.count(css(".rival-route")) == 0 and tab.count(css(".rival-outline")) == 1
}

test "the other grid has a line every 30°, and follows Center" {
  tab = open_tab("/")
  start_from(tab, "Sinusoidal")
  tab.type("Compare with", "Plate carrée")
  tab.type("Central meridian", "10")
  grid = drawn_lines(tab, ".rival-grid")
  expect grid[..5].map(line => line[0].y) == [412.0, 336.0, 260.0, 184.0, 108.0]

  // A degree is 912/360 units, so the prime meridian is at 474.7.
  expect grid[5..].map(line => line[0].x).sorted_by(x => x)
    == List.filled_by(12, at => (94.7 + 76.0 * F64(at)).round_to(1))
}

test "on shading, the other grid has a pale line under it, which doesn't cover the lands' names" {
  tab = open_tab("/")
  start_from(tab, "Sinusoidal")
  tab.type("Compare with", "Mollweide")
  expect tab.count(css(".grid-casing")) == 0
  tab.click(css(".options button", text: each("Angle", "Area")))
  expect drawn_lines(tab, ".grid-casing") == drawn_lines(tab, ".grid-casing + .rival-grid")
  expect tab.count(css(".grid-casing ~ g .land-name")) == 7
}

test "handles, pins and pointing work on the student's map, at the scale that it's shrunk to" {
  tab = square_grid_tab()
  tab.type("Compare with", "Mercator")
  (start, _) = extent(tab, ".map .outline")
  (zoom, degree) = (map_zoom(tab), degree_on_screen(tab, equator: 1000.0 - 2.0 * start.x))
  tab.point_at(css(".map"), 500.0 * zoom + 60.0 * degree, 260.0 * zoom + 30.0 * degree)
  expect tab.texts(css(".place")) == ["30°S, 60°E"]

  helpers.drag_by(tab, css(".pin-b"), -10.0 * degree, 20.0 * degree)
  expect tab.texts(css(".card-first .ends")) == ["42°N, 78°W → 20°N, 74°E"]
  helpers.pull(tab, "Length at 60°, on the map", -45.0 * degree, 0.0)
  expect helpers.reading(tab, "Length at 60°") == "0.75"
  expect_both_centered_in_frame(tab)
}

test "a comparison changes no label, Undo, link or export" {
  tab = open_tab("/")
  var seen = List<(Text, Text)>()
  for other in ["Nothing", "Equal Earth"] {
    tab.type("Compare with", other)
    expect not tab.is_visible("Equal area") and tab.is_disabled("Undo")
    for button in ["Export table", "Download CSV", "Close"] { tab.click(button) }
    seen.push((copied_link(tab), tab.downloads().last()?.text() else panic("it was downloaded")))
  }

  expect seen[0] == seen[1] and map_title(tab) == "Robinson"
}

test "a comparison follows its entry in any tab, and ends when that's deleted" {
  (first, second) = (square_grid_tab(), open_tab("/"))
  for name in ["One", "Two"] { keep_as(first, name) }
  second.click("Open One")
  second.type("Compare with", "One")
  expect drawn_lines(second, ".rival-outline") == drawn_lines(second, ".map .outline")

  rename_to(first, "One", "First")
  start_from(first, "Sinusoidal")
  keep_as(first, "FIRST")
  answer(first, "Replace")
  expect second.texts(css(".map-panel .rival-key b")) == ["FIRST"]
  expect drawn_lines(second, ".rival-outline") == drawn_lines(first, ".map .outline")

  link = copied_link(second)
  delete_entry(first, "FIRST")
  keep_as(first, "FIRST")
  expect second.value("Compare with") == "" and second.count(css(".rival-outline")) == 0
  expect copied_link(second) == link
}

test "each score card adds the student's figure minus the other's" {
  tab = open_tab("/")
  expect tab.count(css(".difference")) == 0
  tab.type("Compare with", "Equal Earth")
  expect tab.texts(css(".difference")) == ["+19.4, worse", "−7.9, better", "−10.6, better"]
  start_from(tab, "Equal Earth")
  expect tab.texts(css(".difference")) == ["same", "same", "same"]

  // The plate carrée has 57.1%, 16.8° and 28.5%, and Equal Earth 0.0%, 29.1° and 37.3%.
  keep_as(tab, "Mine")
  tab.type("Compare with", "Mine")
  start_from(tab, "Plate carrée")
  expect tab.texts(css(".difference")) == ["+57.1, worse", "−12.3, better", "−8.8, better"]
}

test "the other projection's curves are on the plots" {
  tab = open_tab("/")
  start_from(tab, "Mollweide")
  curves = [".length .curve", ".spacing .curve"].map(selector => drawn_lines(tab, selector))
  start_from(tab, "Mercator")
  expect tab.count(css(".rival-curve")) == 0
  tab.type("Compare with", "Mollweide")
  expect drawn_lines(tab, ".length .rival-curve") == curves[0]
  expect drawn_lines(tab, ".spacing .rival-curve") == curves[1]
  expect tab.texts(css(".curves .rival-key")) == ["Mollweide: length and spacing"]
}

test "the map says that Mercator is capped, just while it's showing or compared with" {
  tab = open_tab("/")
  note = "Mercator is capped past 70°."
  expect not tab.is_visible(note)
  start_from(tab, "Mercator")
  keep_as(tab, "Copy")
  expect tab.is_visible(note)
  tab.press_in("Length at 45°", "left")
  expect not tab.is_visible(note)
  for (other, is_noted) in [("Mercator", true), ("Robinson", false), ("Copy", true)] {
    tab.type("Compare with", other)
    expect tab.is_visible(note) == is_noted
  }
}

test "the keys choose what to compare with, and Undo still works from there" {
  tab = open_tab("/")
  start_from(tab, "Mollweide")
  tab.press_in("Compare with", "down")
  expect tab.texts(css(".map-panel .rival-key b")) == ["Plate carrée"]
  tab.press("ctrl+z")
  expect map_title(tab) == "Robinson" and tab.value("Compare with") == "plate_carree"
}

test "the largest scores that a link can hold still fit a phone, kept and compared" {
  tab = open_tab(link_to(jagged([0, 255], [255, 0])))
  tab.resize(360, 740)
  keep_as(tab, "Jagged")
  tab.type("Compare with", "Robinson")
  expect not tab.overflows_horizontally(css("html"))
}
