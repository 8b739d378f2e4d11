// The Blend button, from the page's side. The arithmetic is tested in rules/design.tests.
import test_tabs { BrowserTab, css, open_tab, wait }
import ./helpers {
  chosen_start, copied_link, delete_entry, half_a_spacing, keep_as, link_to, map_title, reading,
  shown_scores, square_grid_tab, start_from,
}
import ./rules/design { Design }
import ./rules/link_code
import ./rules/projection { Projection }
import ./rules/samples { even_map }
import ./rules/standards { Standard }

with test_tabs

fn blend(tab: BrowserTab, other: Str) {
  tab.type("Compare with", other)
  tab.click("Blend")
}

// The plate carrée, blended with the sinusoidal.
fn winkel_tab() -> BrowserTab {
  tab = square_grid_tab()
  blend(tab, "Sinusoidal")
  tab
}

test "the plate carrée and the sinusoidal blend into Winkel's projection" {
  tab = winkel_tab()
  expect [0, 60, 90].map(parallel => reading(tab, "Length at {parallel}°"))
    == ["1.00", "0.75", "0.50"]
  expect tab.texts(css(".plot.spacing .amount")) == List.filled(7, Text("1.00"))
  expect map_title(tab) == "Your projection" and shown_scores(tab) == ["28.5%", "23.5°", "28.9%"]
  expect tab.texts(css(".difference")) == ["+28.5, worse", "−15.5, better", "−22.1, better"]

  for button in ["Export table", "Download CSV"] { tab.click(button) }
  expect tab.downloads()[0].text().lines()[13] == "60,0.75000,1.000,2.35619,1.04720,1.500"
}

test "a second press goes halfway again, and each is one step that's saved" {
  tab = winkel_tab()
  winkel = copied_link(tab)
  tab.click("Blend")
  expect reading(tab, "Length at 45°") == "0.78" and reading(tab, "Length at 90°") == "0.25"
  expect shown_scores(tab) == ["14.3%", "30.4°", "36.4%"]

  tab.click("Undo")
  expect copied_link(tab) == winkel
  tab.click("Undo")
  expect chosen_start(tab) == ["Plate carrée"] and tab.value("Compare with") == "sinusoidal"
  tab.click("Redo")
  expect copied_link(tab) == winkel
  tab.reload()
  expect copied_link(tab) == winkel and copied_link(open_tab("/")) == winkel
}

test "a blend leaves Reach and Center as they're set, and is the same from either side" {
  tab = open_tab("/")
  tab.click("Narrow")
  tab.type("Central meridian", "90")
  blend(tab, "Mercator")
  expect reading(tab, "Length at 60°") == "0.84" and reading(tab, "Spacing at 60°") == "1.44"
  expect shown_scores(tab) == ["79.7%", "9.3°", "29.4%"]
  expect tab.texts(css(".tools [aria-pressed=true]")) == ["Narrow"]
  expect tab.value("Central meridian") == "90"

  link = copied_link(tab)
  start_from(tab, "Mercator")
  tab.click("Wide")
  blend(tab, "Robinson")
  expect copied_link(tab) == link
}

test "blending with a kept design leaves that entry as it was" {
  tab = winkel_tab()
  winkel = copied_link(tab)
  keep_as(tab, "Winkel")
  start_from(tab, "Robinson")
  blend(tab, "Winkel")
  expect shown_scores(tab) == ["21.1%", "22.0°", "26.9%"]
  expect tab.texts(css(".ranking tr:has(.kept-row) td")) == ["Winkel", "28.5%", "23.5°", "28.9%"]
  tab.click("Open Winkel")
  expect copied_link(tab) == winkel

  // Nor is an entry changed by blending while it's the one that's open.
  blend(tab, "Mercator")
  tab.reload()
  tab.click("Open Winkel")
  expect copied_link(tab) == winkel
}

test "Blend is disabled while nothing is compared, or both projections are the same" {
  tab = open_tab("/")
  expect tab.is_disabled("Blend")
  tab.type("Compare with", "Robinson")
  expect tab.is_disabled("Blend")
  tab.press_in("Length at 45°", "right")
  expect not tab.is_disabled("Blend")

  keep_as(tab, "Mine")
  start_from(tab, "Mollweide")
  tab.type("Compare with", "Mine")
  expect not tab.is_disabled("Blend")
  delete_entry(open_tab("/"), "Mine")
  expect tab.is_disabled("Blend")

  // The lock isn't part of the projection.
  tab.click("Lock equal area")
  tab.type("Compare with", "Mollweide")
  expect tab.is_disabled("Blend")
}

test "a press that changes nothing isn't a step, and leaves Redo alone" {
  // Half a millionth rounds back up.
  near = even_map(1_000_001, 1_000_000)
  tab = open_tab(link_to(near))
  start_from(tab, "Mollweide")
  tab.click("Undo")
  link = copied_link(tab)
  blend(tab, "Plate carrée")
  expect copied_link(tab) == link and not tab.is_disabled("Redo")
  tab.click("Undo")
  expect chosen_start(tab) == ["Robinson"]
}

const lock_notice =
  "The equal-area lock keeps the map as it is. Unlock it to blend the spacing too."

test "a press that the lock holds back says so, and isn't a step" {
  tab = square_grid_tab()
  tab.click("Lock equal area")
  blend(tab, "Mercator")
  expect tab.is_visible(lock_notice) and tab.is_checked("Lock equal area")
  expect reading(tab, "Length at 60°") == "1.00" and reading(tab, "Spacing at 60°") == "0.50"
  tab.click("Undo")
  expect chosen_start(tab) == ["Plate carrée"] and not tab.is_checked("Lock equal area")

  wait(10s)
  tab.click("Blend")
  expect reading(tab, "Spacing at 60°") == "1.50" and tab.count(css(".toast")) == 0
}

test "a press that's too small to change anything says so, and doesn't blame the lock" {
  map = Standard.sinusoidal.projection()
  near = Projection(map.lengths, map.spacings.map(spacing => spacing + 1))
  is_locked = each(true, false)
  tab = open_tab("/#{link_code.write(Design(near, wants_lock: is_locked))}")
  expect tab.is_checked("Lock equal area") == is_locked
  blend(tab, "Sinusoidal")
  expect tab.is_visible("The two maps are too close to blend any further.")
  expect not tab.is_visible(lock_notice)
}

test "a locked map stays locked and equal-area through a blend, and Undo brings it back" {
  tab = square_grid_tab()
  tab.click("Lock equal area")
  lambert = copied_link(tab)
  blend(tab, "Sinusoidal")
  expect tab.is_checked("Lock equal area") and tab.is_visible("Equal area")
  expect reading(tab, "Length at 60°") == "0.75" and reading(tab, "Spacing at 60°") == "0.67"
  tab.click("Undo")
  expect copied_link(tab) == lambert

  // Unlocked, the same two equal-area maps give the plain mean, which hasn't earned the label.
  for control in ["Lock equal area", "Blend"] { tab.click(control) }
  expect reading(tab, "Spacing at 60°") == "0.75" and not tab.is_visible("Equal area")
}

test "a blend in the middle of a drag ends it, and Undo goes back to where it had got to" {
  tab = square_grid_tab()
  tab.type("Compare with", "Sinusoidal")
  helpers.pull(tab, "Spacing at 45°", half_a_spacing(tab), 0.0)
  tab.press_in("Blend", "enter")
  tab.point_at(css(".plot.spacing"), 10.0, 10.0)
  tab.pointer_up()
  expect reading(tab, "Spacing at 45°") == "1.25"
  tab.click("Undo")
  expect reading(tab, "Spacing at 45°") == "1.50" and reading(tab, "Length at 90°") == "1.00"
}

test "Blend comes after Compare with for the keys, and its tip says what it does" {
  tab = square_grid_tab()
  tab.type("Compare with", "Sinusoidal")
  tab.press_in("Compare with", "tab")
  wait(1s)
  expect tab.is_visible("Bend your map halfway to the one it's compared with")
  for key in ["enter", "space"] { tab.press(key) }
  expect reading(tab, "Length at 90°") == "0.25"
  tab.press("ctrl+z")
  expect reading(tab, "Length at 90°") == "0.50"

  tab.click("Lock equal area")
  expect (tab.attribute("Blend", "data-tip") else "").contains("Area is locked")
}

test "the keys still undo a blend that has disabled its own button" {
  tab = open_tab(link_to(even_map(999_999, 1_000_000)))
  tab.type("Compare with", "Plate carrée")
  expect tab.bounding_box("Blend").width > 0.0  // This takes the test to a real browser.
  tab.press_in("Blend", "enter")
  expect tab.is_disabled("Blend") and map_title(tab) == "Plate carrée"
  tab.press("ctrl+z")
  expect not tab.is_disabled("Blend") and map_title(tab) == "Your projection"
}

test "Blend stays beside Compare with on a phone" {
  tab = open_tab("/")
  tab.resize(each(320, 360), 740)
  keep_as(tab, "W".repeat(40))
  tab.type("Compare with", "W".repeat(40))
  (panel, select, button) = (
    tab.bounding_box(css(".map-panel")),
    tab.bounding_box("Compare with"),
    tab.bounding_box("Blend"),
  )

  expect select.width > 90.0 and button.y.is_near(select.y, 4.0)
  expect select.x + select.width < button.x and button.x + button.width < panel.x + panel.width
}
