import random
import test_tabs { BrowserTab, css, open_tab, wait }
import ./helpers { chosen_start, drag_by, link_to, reading, square_grid_tab }
import ./rules/design { Curve }

with test_tabs

// The whole design that the page holds.
fn shown(tab: BrowserTab) -> Design? {
  tab.click("Copy link")
  design_code.read((tab.copied() else "").cut('#').1 else "")
}

type Step =
  | start(Standard)
  | nudge(Curve, Bool)
  | flip_lock
  | smooth
  | link(Standard)
  | undo
  | redo
  | reload

// Undo comes up the most, so that sessions also reach Redo and the start of the history.
fn random_step(edit dice: random.Rng) -> Step {
  choice = Standard.all[dice.below(Standard.all.size)]
  match dice.below(12) {
    0 => :start(choice)
    1 | 2 => :nudge(Curve.all[dice.below(2)], dice.below(2) == 0)
    3 => :flip_lock
    4 => :smooth
    5 => :link(choice)
    6 => :reload
    7 | 8 => :redo
    else => :undo
  }
}

// The designs that Undo and Redo go through, which of them is showing, and what a reload opens.
data Model { designs: List<Design>, at: Int = 0, kept: Design }

fn Model.now(self) -> Design { @designs[@at] }

fn Model.show(edit self, next: Design) {
  if next == @now() { return }
  @designs.truncate(@at + 1)
  @designs.push(next)
  @at += 1
}

fn Model.change(edit self, next: Design) {
  if next != @now() { @kept = next }
  @show(next)
}

fn Model.travel(edit self, steps: Int) {
  if not 0 <= @at + steps < @designs.size { return }
  @at += steps
  @kept = @now()
}

fn take_step(tab: BrowserTab, edit model: Model, step: Step) {
  now = model.now()
  match step {
    :start(choice) => {
      tab.click(css(".starts button", text: choice.title))
      model.change(Design(choice.projection(), wants_lock: now.is_locked))
    }
    :nudge(curve, is_up) => {
      tab.press_in("{curve.title} at 45°", if is_up { "shift+right" } else { "shift+left" })
      model.change(Handle.on_curve(curve, 45).moved(now, if is_up { 0.1 } else { -0.1 }, :medium))
    }
    :flip_lock => {
      tab.click("Lock equal area")
      model.change(now.with_lock(not now.is_locked))
    }
    :smooth => {
      tab.click("Smooth")
      model.change(now.smoothed())
    }
    :link(choice) => {
      tab.visit(link_to(choice.projection()))
      model.show(Design(choice.projection()))
    }
    :undo => {
      tab.press_in("Smooth", "ctrl+z")
      model.travel(-1)
    }
    :redo => {
      tab.press_in("Smooth", "ctrl+shift+z")
      model.travel(1)
    }
    :reload => {
      tab.reload()
      model = Model { designs: [model.kept], kept: model.kept }
    }
  }
}

test "changes, links, Undo, Redo and reloads agree with a plain list of designs" {
  set_time_limit(120s)
  tab = open_tab("/")
  first = Design(Standard.robinson.projection())
  var model = Model { designs: [first], kept: first }
  var dice = random.new(u64(each(0..6)))
  for _ in 0..40 {
    take_step(tab, edit model, random_step(edit dice))
    expect shown(tab) == model.now()
    expect tab.is_checked("Lock equal area") == model.now().is_locked
    expect tab.is_disabled("Undo") == (model.at == 0)
    expect tab.is_disabled("Redo") == (model.at == model.designs.size - 1)
  }
}

// The spacing plot runs from 0 to 3.
fn half_a_spacing(tab: BrowserTab) -> F64 { tab.bounding_box(css(".plot.spacing")).width / 6.0 }

test "a drag has the chosen reach, and is saved once it's let go" {
  tab = square_grid_tab()
  tab.click("Narrow")
  drag_by(tab, "Spacing at 45°", half_a_spacing(tab), 0.0)
  tab.reload()
  expect reading(tab, "Spacing at 45°") == "1.50" and reading(tab, "Spacing at 60°") == "1.00"
}

test "bringing the pointer back in one drag brings a locked map back exactly" {
  tab = open_tab("/")
  tab.click("Equal Earth")
  tab.click("Lock equal area")
  wait(1s)
  plot = tab.bounding_box(css(".plot.spacing"))
  grip = tab.bounding_box("Spacing at 75°")
  (x, y) = (grip.x + grip.width / 2.0 - plot.x, grip.y + grip.height / 2.0 - plot.y)
  tab.point_at(css(".plot.spacing"), x, y)
  tab.pointer_down()
  tab.point_at(css(".plot.spacing"), x + 40.0, y)
  expect chosen_start(tab).is_empty()
  tab.point_at(css(".plot.spacing"), x, y)
  tab.pointer_up()
  expect chosen_start(tab) == ["Equal Earth"]
}

test "a height has the chosen reach too" {
  (choice, is_felt) = each(("Narrow", false), ("Wide", true))
  tab = square_grid_tab()
  tab.click(choice)
  tab.press_in("Height of 60°, on the map", "shift+up")
  expect reading(tab, "Height of 60°, on the map") == "1.15"
  expect (reading(tab, "Spacing at 30°") != "1.00") == is_felt
}

test "a key or a link in the middle of a drag ends it, and isn't wiped out by its next move" {
  tab = square_grid_tab()
  helpers.pull(tab, "Spacing at 45°", half_a_spacing(tab), 0.0)
  if each(true, false) {
    tab.press_in("Length at 0°", "shift+left")
  } else {
    tab.visit(link_to(Standard.mollweide.projection()))
  }

  tab.point_at(css(".plot.spacing"), 10.0, 10.0)
  tab.pointer_up()
  expect reading(tab, "Length at 0°") == "0.90"
  tab.click("Undo")
  expect reading(tab, "Length at 0°") == "1.00" and reading(tab, "Spacing at 45°") == "1.50"
}

test "leaving the window lets go of a handle" {
  tab = square_grid_tab()
  helpers.pull(tab, "Spacing at 45°", half_a_spacing(tab), 0.0)
  expect tab.count(css(".held")) == 1
  tab.hide()
  tab.show()
  expect tab.count(css(".held")) == 0 and reading(tab, "Spacing at 45°") == "1.50"
}

test "a browser that can't save still lets the map be bent" {
  tab = square_grid_tab()
  tab.set_storage_full(true)
  tab.press_in("Length at 0°", "shift+left")
  expect reading(tab, "Length at 0°") == "0.90"
  tab.click("Undo")
  expect chosen_start(tab) == ["Plate carrée"]
}
