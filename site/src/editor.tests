import random
import test_tabs { BrowserTab, css, open_blank_tab, open_tab, wait }
import ./helpers {
  chosen_start, drag_by, half_a_spacing, link_to, reading, saved_design, shown_design,
  square_grid_tab,
}
import ./rules/design { Curve }
import ./rules/design_code

with test_tabs

test "a drag has the chosen reach, and is saved once it's let go" {
  tab = square_grid_tab()
  tab.click("Narrow")
  drag_by(tab, "Spacing at 45°", half_a_spacing(tab), 0.0)
  tab.reload()
  expect reading(tab, "Spacing at 45°") == "1.50" and reading(tab, "Spacing at 60°") == "1.00"
}

test "bringing the pointer back in one drag brings a locked map back exactly" {
  tab = open_tab("/")
  tab.click("Equal Earth")
  tab.click("Lock equal area")
  wait(1s)
  plot = tab.bounding_box(css(".plot.spacing"))
  grip = tab.bounding_box("Spacing at 75°")
  (x, y) = (grip.x + grip.width / 2.0 - plot.x, grip.y + grip.height / 2.0 - plot.y)
  tab.point_at(css(".plot.spacing"), x, y)
  tab.pointer_down()
  tab.point_at(css(".plot.spacing"), x + 40.0, y)
  expect chosen_start(tab).is_empty()
  tab.point_at(css(".plot.spacing"), x, y)
  tab.pointer_up()
  expect chosen_start(tab) == ["Equal Earth"]
}

test "one arrow key and then its opposite bring a locked map back exactly" {
  tab = open_tab("/")
  tab.click("Equal Earth")
  tab.click("Lock equal area")
  tab.press_in("Spacing at 75°", "right")
  expect chosen_start(tab).is_empty()
  tab.press("left")
  expect reading(tab, "Length at 90°") == "0.51" and chosen_start(tab) == ["Equal Earth"]
}

fn random_handle(edit dice: random.Rng) -> Handle {
  if dice.below(4) == 0 { return :height(30 + 30 * dice.below(3)) }
  :on_curve(Curve.all[dice.below(2)], 15 * dice.below(7))
}

const arrow_keys: List<(Text, Int)> = [
  ("right", 1), ("left", -1), ("shift+up", 10), ("shift+down", -10),
]

test "any run of arrow keys on a handle leaves the map that one drag as far would" {
  set_time_limit(120s)
  start = each(Standard.all)
  var dice = random.new(u64(Int(start)))
  var design = Design(start.projection()).with_lock(dice.below(3) > 0)
  tab = open_blank_tab()
  tab.store(:local, "bend-a-world-map.design", "\"{design_code.write(design)}\"")
  tab.visit("/")
  for chosen in Reach.all {
    handle = random_handle(edit dice)
    label = handle.title() + if handle is :height(_) { ", on the map" } else { "" }
    tab.click(chosen.title)
    var dragged = copy design, steps = 0
    for _ in 0..6 {
      (key, more) = arrow_keys[dice.below(arrow_keys.size)]
      offset = F64(steps + more) / 100.0
      next = handle.moved(design, offset, chosen)

      // Past a limit a pointer runs on alone, and a key has nothing to match that.
      if not handle.value(next.map).is_near(handle.value(design.map) + offset, 0.002) { continue }
      tab.press_in(label, key)
      (dragged, steps) = (next, steps + more)
      expect saved_design(tab) == dragged
    }

    design = dragged
  }
}

test "a height has the chosen reach too" {
  (choice, is_felt) = each(("Narrow", false), ("Wide", true))
  tab = square_grid_tab()
  tab.click(choice)
  tab.press_in("Height of 60°, on the map", "shift+up")
  expect reading(tab, "Height of 60°, on the map") == "1.15"
  expect (reading(tab, "Spacing at 30°") != "1.00") == is_felt
}

test "a key or a link in the middle of a drag ends it, and isn't wiped out by its next move" {
  tab = square_grid_tab()
  helpers.pull(tab, "Spacing at 45°", half_a_spacing(tab), 0.0)
  if each(true, false) {
    tab.press_in("Length at 0°", "shift+left")
  } else {
    tab.visit(link_to(Standard.mollweide.projection()))
  }

  tab.point_at(css(".plot.spacing"), 10.0, 10.0)
  tab.pointer_up()
  expect reading(tab, "Length at 0°") == "0.90"
  tab.click("Undo")
  expect reading(tab, "Length at 0°") == "1.00" and reading(tab, "Spacing at 45°") == "1.50"
}

test "leaving the window lets go of a handle" {
  tab = square_grid_tab()
  helpers.pull(tab, "Spacing at 45°", half_a_spacing(tab), 0.0)
  expect tab.count(css(".held")) == 1
  tab.hide()
  tab.show()
  expect tab.count(css(".held")) == 0 and reading(tab, "Spacing at 45°") == "1.50"
}

test "a browser that can't save still lets the map be bent" {
  tab = square_grid_tab()
  tab.set_storage_full(true)
  tab.press_in("Length at 0°", "shift+left")
  expect reading(tab, "Length at 0°") == "0.90"
  tab.click("Undo")
  expect chosen_start(tab) == ["Plate carrée"]
}

test "a held arrow key doesn't put an earlier design beyond Undo" {
  set_time_limit(120s)
  tab = open_tab("/")
  tab.press_in("Length at 45°", "shift+right")
  bent = shown_design(tab)
  tab.click("Plate carrée")
  tab.focus("Spacing at 45°")
  for (key, end) in [("right", "2.00"), ("left", "1.00")] {
    tab.key_down(key)
    for _ in 1..100 { tab.key_repeat(key) }
    tab.key_up(key)
    expect reading(tab, "Spacing at 45°") == end
  }

  tab.click("Undo")
  expect reading(tab, "Length at 45°") == "0.86" and shown_design(tab) == bent
}

test "a run of arrow keys on one handle is one step" {
  tab = square_grid_tab()
  for key in ["shift+right", "right"] { tab.press_in("Length at 45°", key) }
  tab.press_in("Spacing at 30°", "right")
  expect reading(tab, "Length at 45°") == "1.11" and reading(tab, "Spacing at 30°") == "1.01"
  tab.click("Undo")
  expect reading(tab, "Length at 45°") == "1.11" and reading(tab, "Spacing at 30°") == "1.00"
  tab.click("Undo")
  expect chosen_start(tab) == ["Plate carrée"]
  tab.click("Redo")
  expect reading(tab, "Length at 45°") == "1.11"
}

test "a run that ends where it began is no step, and leaves Redo alone" {
  tab = square_grid_tab()
  for button in ["Mollweide", "Undo"] { tab.click(button) }
  tab.press_in("Length at 45°", "right")
  expect tab.is_disabled("Redo")
  tab.press("left")
  tab.click("Redo")
  expect chosen_start(tab) == ["Mollweide"]
  for _ in 0..2 { tab.click("Undo") }
  expect chosen_start(tab) == ["Robinson"] and tab.is_disabled("Undo")
}

test "another Reach, a Redo or a drag ends a run, and what changes nothing doesn't" {
  (between, after_undo) = each(
    ("another reach", "1.10"),
    ("redo", "1.10"),
    ("drag", "1.10"),
    ("same reach", "1.00"),
    ("click", "1.00"),
  )

  tab = square_grid_tab()
  tab.press_in("Length at 45°", "shift+right")
  match between {
    "another reach" => for button in ["Wide", "Medium"] { tab.click(button) }
    "redo" => tab.press("ctrl+shift+z")
    "drag" => drag_by(tab, "Spacing at 45°", half_a_spacing(tab), 0.0)
    "same reach" => tab.click("Medium")
    else => tab.click("Length at 45°")
  }

  tab.press_in("Length at 45°", "shift+right")
  tab.click("Undo")
  expect reading(tab, "Length at 45°") == after_undo
}

test "a run goes on after a drag that's taken back, and on the same handle's twin on the map" {
  tab = square_grid_tab()
  tab.press_in("Length at 60°", "shift+left")
  helpers.pull(tab, "Spacing at 30°", half_a_spacing(tab), 0.0)
  expect reading(tab, "Spacing at 30°") == "1.50"
  tab.press("escape")
  tab.pointer_up()
  tab.press_in("Length at 60°, on the map", "shift+left")
  expect reading(tab, "Length at 60°") == "0.80"
  tab.click("Undo")
  expect chosen_start(tab) == ["Plate carrée"]
}

test "Undo goes back 200 steps" {
  set_time_limit(120s)
  tab = square_grid_tab()
  for step in 0..200 { tab.press_in("Spacing at {step % 2 * 90}°", "right") }
  for _ in 0..199 { tab.press("ctrl+z") }
  tab.click("Undo")
  expect chosen_start(tab) == ["Plate carrée"] and tab.is_disabled("Undo")
}
