import random
import test_tabs { BrowserTab, css, open_blank_tab, open_tab, wait }
import ./helpers {
  answer, chosen_start, copied_code, drag_by, half_a_spacing, keep_as, kept_names, link_to,
  map_title, reading, square_grid_tab,
}
import ./rules/design { Curve }
import ./rules/equal_area
import ./rules/link_code

with test_tabs

// The whole design that the page holds.
fn shown(tab: BrowserTab) -> Design? { link_code.read(copied_code(tab)) }

type Step =
  | start(Standard)
  | nudge(Curve, Bool)
  | set_reach(Reach)
  | flip_lock
  | smooth
  | blend(Standard)
  | link(Standard)
  | undo
  | redo
  | reload

// Undo comes up the most, so that sessions also reach Redo and the start of the history.
fn random_step(edit dice: random.Rng) -> Step {
  choice = Standard.all[dice.below(Standard.all.size)]
  match dice.below(14) {
    0 => :start(choice)
    1 | 2 => :nudge(Curve.all[dice.below(2)], dice.below(2) == 0)
    3 => :flip_lock
    4 => :smooth
    5 => :link(choice)
    6 => :reload
    7 | 8 => :redo
    9 | 10 => :blend(choice)
    else => :undo
  }
}

// Mostly keys on one handle, so that runs get long and come back to where they began.
fn random_key_step(edit dice: random.Rng) -> Step {
  match dice.below(10) {
    0 => :set_reach(Reach.all[dice.below(2)])
    1 | 2 | 3 => random_step(edit dice)
    else => :nudge(:length, dice.below(2) == 0)
  }
}

// Mostly links and reloads, so that each comes after the other.
fn random_link_step(edit dice: random.Rng) -> Step {
  match dice.below(4) {
    0 => :link(Standard.all[dice.below(3)])
    1 => :reload
    else => random_key_step(edit dice)
  }
}

data Entry { design: Design, is_from_link: Bool = false }

// A run of arrow keys, and the list as it was before the first of them.
data Run { curve: Curve, keys: KeyRun, entries: List<Entry>, at: Int }

// The designs that a tab's Undo and Redo go through, and which of them is showing.
data Model { entries: List<Entry>, at: Int = 0, reach: Reach = :medium, run: Run? = none }

fn Model.new(design: Design) -> Model { Model { entries: [Entry { design }] } }
fn Model.now(self) -> Design { @entries[@at].design }

// A link has only been looked at, so the student's own work is the last design that isn't one.
fn Model.own(self) -> Design {
  last = @entries[..=@at].last_where(entry => not entry.is_from_link)
  last?.design else panic("a tab starts with its own design")
}

fn Model.show(edit self, next: Entry) {
  if next.design == @now() { return }
  @run = none
  @entries.truncate(@at + 1)
  @entries.push(next)
  @at += 1
}

// `kept` is what the next visit opens with, which all tabs share.
fn Model.change(edit self, next: Design, edit kept: Design) {
  if next != @now() { kept = next }
  @show(Entry { design: next })
}

// The list becomes what it would be if the whole run so far had been one change.
fn Model.press(edit self, curve: Curve, steps: Int, edit kept: Design) {
  before = @now()
  keys = key_runs.resumed(none, before, :on_curve(curve, 45), @reach)
  var run = Run { curve, keys, entries: @entries, at: @at }
  if @run is some(last) and last.curve == curve { run = last }
  run.keys.press(steps)
  (@entries, @at) = (run.entries, run.at)
  @show(Entry { design: run.keys.design() })
  if @now() != before { kept = @own() }
  @run = run
}

fn Model.travel(edit self, steps: Int, edit kept: Design) {
  @run = none
  if not 0 <= @at + steps < @entries.size { return }
  before = @own()
  @at += steps
  if @own() != before { kept = @own() }
}

fn means(own: [Int], other: [Int]) -> List<Int> {
  List.filled_by(own.size, at => (F64(own[at] + other[at]) / 2.0).ceil().to_int_clamped())
}

// Each number becomes the mean of the two, unless that would break the lock.
fn plain_blend(now: Design, other: Projection) -> Design {
  lengths = means(now.map.lengths, other.lengths)
  mean = Projection(lengths, means(now.map.spacings, other.spacings))
  if not now.is_locked { return Design(mean) }
  if equal_area.is_equal_area(mean) { return Design(mean, wants_lock: true) }
  Design(equal_area.with_lengths(now.map, lengths), wants_lock: true)
}

fn take_step(tab: BrowserTab, edit model: Model, edit kept: Design, step: Step) {
  now = model.now()
  match step {
    :start(choice) => {
      tab.click(css(".starts button", text: choice.title))
      model.change(Design(choice.projection(), wants_lock: now.is_locked), edit kept)
    }
    :nudge(curve, is_up) => {
      tab.press_in("{curve.title} at 45°", if is_up { "shift+right" } else { "shift+left" })
      model.press(curve, if is_up { 10 } else { -10 }, edit kept)
    }
    :set_reach(choice) => {
      tab.click(choice.title)
      if choice != model.reach { model.run = none }
      model.reach = choice
    }
    :flip_lock => {
      tab.click("Lock equal area")
      model.change(now.with_lock(not now.is_locked), edit kept)
    }
    :smooth => {
      tab.click("Smooth")
      model.change(now.smoothed(), edit kept)
    }
    :blend(choice) => {
      tab.type("Compare with", choice.title)
      expect tab.is_disabled("Blend") == (now.map == choice.projection())
      if now.map != choice.projection() { tab.click("Blend") }
      model.change(plain_blend(now, choice.projection()), edit kept)
    }
    :link(choice) => {
      tab.visit(link_to(choice.projection()))
      model.show(Entry { design: Design(choice.projection()), is_from_link: true })
    }
    :undo => {
      tab.press_in("Smooth", "ctrl+z")
      model.travel(-1, edit kept)
    }
    :redo => {
      tab.press_in("Smooth", "ctrl+shift+z")
      model.travel(1, edit kept)
    }
    :reload => {
      tab.reload()
      model = Model(model.own())
      model.show(Entry { design: now, is_from_link: true })
    }
  }
}

fn in_storage(tab: BrowserTab) -> Design? {
  design_code.read((try tab.stored(:local, "bend-a-world-map.design")).replace(`"`, ""))
}

// Each step is taken in one of the tabs, at random.
fn expect_session_to_match_model(
  tab_count: Int,
  seed: Int,
  next_step: fn(edit random.Rng) -> Step,
) {
  first = Design(Standard.robinson.projection())
  tabs = List.filled_by(tab_count, _ => open_tab("/"))
  var models = List.filled(tab_count, Model(first)), kept = copy first
  var dice = random.new(u64(seed))
  for _ in 0..40 {
    which = if tab_count == 1 { 0 } else { dice.below(tab_count) }
    tab = tabs[which]
    edit model = models[which]
    take_step(tab, edit model, edit kept, next_step(edit dice))
    expect shown(tab) == model.now()
    expect (in_storage(tab) else first) == kept
    expect tab.is_checked("Lock equal area") == model.now().is_locked
    expect tab.is_disabled("Undo") == (model.at == 0)
    expect tab.is_disabled("Redo") == (model.at == model.entries.size - 1)
  }

  for which, tab in tabs {
    for earlier in reverse models[which].entries[..models[which].at] {
      tab.click("Undo")
      expect shown(tab) == earlier.design
    }

    expect tab.is_disabled("Undo")
  }
}

test "changes, links, Undo, Redo and reloads agree with a plain list of designs" {
  set_time_limit(120s)
  expect_session_to_match_model(1, each(0..6), random_step)
}

test "two tabs that take turns agree with a list of designs each" {
  set_time_limit(120s)
  expect_session_to_match_model(2, each(6..10), random_step)
}

test "runs of arrow keys, and whatever ends them, agree with that list too" {
  set_time_limit(120s)
  expect_session_to_match_model(1, each(0..6), random_key_step)
}

test "a reload shows what was showing, and saves nothing, whatever came before it" {
  set_time_limit(120s)
  expect_session_to_match_model(2, each(0..3), random_link_step)
}

data Named { name: Text, design: Design }

const names: List<Text> = ["one", "ONE", "two", "Two", "three"]

// Keeps, opens, renames or deletes a design, in the tab and in a plain list that all tabs share.
fn take_list_step(
  tab: BrowserTab,
  edit model: Model,
  edit kept: Design,
  edit list: List<Named>,
  edit dice: random.Rng,
) {
  name = names[dice.below(names.size)]
  namesake = list.find_where(named => named.name.lower_ascii() == name.lower_ascii())
  at = dice.below(max(list.size, 1))
  match if list.is_empty() { 0 } else { dice.below(6) } {
    0 | 1 => {
      keep_as(tab, name)
      named = Named { name, design: model.now() }
      replaced = namesake else return list.push(named)
      answer(tab, "Replace")
      list[replaced] = named
    }
    2 | 3 => {
      tab.click("Open {list[at].name}")
      model.change(list[at].design, edit kept)
    }
    4 => {
      helpers.rename_to(tab, list[at].name, name)
      if namesake is none or namesake == at { list[at].name = name } else { tab.click("Cancel") }
    }
    else => helpers.delete_entry(tab, list.remove(at).name)
  }
}

fn title_for(design: Design, list: [Named]) -> Text {
  list.first_where(named => named.design == design)?.name
    else Standard.all.first_where(choice => choice.projection() == design.map)?.title
    else "Your projection"
}

test "two tabs that also keep, open, rename and delete agree with one plain list of names" {
  set_time_limit(120s)
  first = Design(Standard.robinson.projection())
  tabs = [open_tab("/"), open_tab("/")]
  var models = List.filled(2, Model(first)), kept = copy first, list = List<Named>()
  var dice = random.new(u64(each(0..3)))
  for _ in 0..40 {
    which = dice.below(2)
    tab = tabs[which]
    edit model = models[which]
    if dice.below(2) == 0 {
      take_step(tab, edit model, edit kept, random_step(edit dice))
    } else {
      take_list_step(tab, edit model, edit kept, edit list, edit dice)
    }

    expect shown(tab) == model.now() and (in_storage(tab) else first) == kept
    expect tab.is_disabled("Undo") == (model.at == 0)
    expect tab.is_disabled("Redo") == (model.at == model.entries.size - 1)
    for index, either in tabs {
      expect kept_names(either) == list.map(named => named.name)
      expect map_title(either) == title_for(models[index].now(), list)
    }
  }

  last = open_tab("/")
  for named in list {
    last.click("Open {named.name}")
    expect shown(last) == named.design
  }
}

test "a drag has the chosen reach, and is saved once it's let go" {
  tab = square_grid_tab()
  tab.click("Narrow")
  drag_by(tab, "Spacing at 45°", half_a_spacing(tab), 0.0)
  tab.reload()
  expect reading(tab, "Spacing at 45°") == "1.50" and reading(tab, "Spacing at 60°") == "1.00"
}

test "bringing the pointer back in one drag brings a locked map back exactly" {
  tab = open_tab("/")
  tab.click("Equal Earth")
  tab.click("Lock equal area")
  wait(1s)
  plot = tab.bounding_box(css(".plot.spacing"))
  grip = tab.bounding_box("Spacing at 75°")
  (x, y) = (grip.x + grip.width / 2.0 - plot.x, grip.y + grip.height / 2.0 - plot.y)
  tab.point_at(css(".plot.spacing"), x, y)
  tab.pointer_down()
  tab.point_at(css(".plot.spacing"), x + 40.0, y)
  expect chosen_start(tab).is_empty()
  tab.point_at(css(".plot.spacing"), x, y)
  tab.pointer_up()
  expect chosen_start(tab) == ["Equal Earth"]
}

test "one arrow key and then its opposite bring a locked map back exactly" {
  tab = open_tab("/")
  tab.click("Equal Earth")
  tab.click("Lock equal area")
  tab.press_in("Spacing at 75°", "right")
  expect chosen_start(tab).is_empty()
  tab.press("left")
  expect reading(tab, "Length at 90°") == "0.51" and chosen_start(tab) == ["Equal Earth"]
}

fn random_handle(edit dice: random.Rng) -> Handle {
  if dice.below(4) == 0 { return :height(30 + 30 * dice.below(3)) }
  :on_curve(Curve.all[dice.below(2)], 15 * dice.below(7))
}

const arrow_keys: List<(Text, Int)> = [
  ("right", 1), ("left", -1), ("shift+up", 10), ("shift+down", -10),
]

test "any run of arrow keys on a handle leaves the map that one drag as far would" {
  set_time_limit(120s)
  start = each(Standard.all)
  var dice = random.new(u64(Int(start)))
  var design = Design(start.projection()).with_lock(dice.below(3) > 0)
  tab = open_blank_tab()
  tab.store(:local, "bend-a-world-map.design", "\"{design_code.write(design)}\"")
  tab.visit("/")
  for chosen in Reach.all {
    handle = random_handle(edit dice)
    label = handle.title() + if handle is :height(_) { ", on the map" } else { "" }
    tab.click(chosen.title)
    var dragged = copy design, steps = 0
    for _ in 0..6 {
      (key, more) = arrow_keys[dice.below(arrow_keys.size)]
      offset = F64(steps + more) / 100.0
      next = handle.moved(design, offset, chosen)

      // Past a limit a pointer runs on alone, and a key has nothing to match that.
      if not handle.value(next.map).is_near(handle.value(design.map) + offset, 0.002) { continue }
      tab.press_in(label, key)
      (dragged, steps) = (next, steps + more)
      expect in_storage(tab) == dragged
    }

    design = dragged
  }
}

test "a height has the chosen reach too" {
  (choice, is_felt) = each(("Narrow", false), ("Wide", true))
  tab = square_grid_tab()
  tab.click(choice)
  tab.press_in("Height of 60°, on the map", "shift+up")
  expect reading(tab, "Height of 60°, on the map") == "1.15"
  expect (reading(tab, "Spacing at 30°") != "1.00") == is_felt
}

test "a key or a link in the middle of a drag ends it, and isn't wiped out by its next move" {
  tab = square_grid_tab()
  helpers.pull(tab, "Spacing at 45°", half_a_spacing(tab), 0.0)
  if each(true, false) {
    tab.press_in("Length at 0°", "shift+left")
  } else {
    tab.visit(link_to(Standard.mollweide.projection()))
  }

  tab.point_at(css(".plot.spacing"), 10.0, 10.0)
  tab.pointer_up()
  expect reading(tab, "Length at 0°") == "0.90"
  tab.click("Undo")
  expect reading(tab, "Length at 0°") == "1.00" and reading(tab, "Spacing at 45°") == "1.50"
}

test "leaving the window lets go of a handle" {
  tab = square_grid_tab()
  helpers.pull(tab, "Spacing at 45°", half_a_spacing(tab), 0.0)
  expect tab.count(css(".held")) == 1
  tab.hide()
  tab.show()
  expect tab.count(css(".held")) == 0 and reading(tab, "Spacing at 45°") == "1.50"
}

test "a browser that can't save still lets the map be bent" {
  tab = square_grid_tab()
  tab.set_storage_full(true)
  tab.press_in("Length at 0°", "shift+left")
  expect reading(tab, "Length at 0°") == "0.90"
  tab.click("Undo")
  expect chosen_start(tab) == ["Plate carrée"]
}

test "a held arrow key doesn't put an earlier design beyond Undo" {
  set_time_limit(120s)
  tab = open_tab("/")
  tab.press_in("Length at 45°", "shift+right")
  bent = shown(tab)
  tab.click("Plate carrée")
  tab.focus("Spacing at 45°")
  for (key, end) in [("right", "2.00"), ("left", "1.00")] {
    tab.key_down(key)
    for _ in 1..100 { tab.key_repeat(key) }
    tab.key_up(key)
    expect reading(tab, "Spacing at 45°") == end
  }

  tab.click("Undo")
  expect reading(tab, "Length at 45°") == "0.86" and shown(tab) == bent
}

test "a run of arrow keys on one handle is one step" {
  tab = square_grid_tab()
  for key in ["shift+right", "right"] { tab.press_in("Length at 45°", key) }
  tab.press_in("Spacing at 30°", "right")
  expect reading(tab, "Length at 45°") == "1.11" and reading(tab, "Spacing at 30°") == "1.01"
  tab.click("Undo")
  expect reading(tab, "Length at 45°") == "1.11" and reading(tab, "Spacing at 30°") == "1.00"
  tab.click("Undo")
  expect chosen_start(tab) == ["Plate carrée"]
  tab.click("Redo")
  expect reading(tab, "Length at 45°") == "1.11"
}

test "a run that ends where it began is no step, and leaves Redo alone" {
  tab = square_grid_tab()
  for button in ["Mollweide", "Undo"] { tab.click(button) }
  tab.press_in("Length at 45°", "right")
  expect tab.is_disabled("Redo")
  tab.press("left")
  tab.click("Redo")
  expect chosen_start(tab) == ["Mollweide"]
  for _ in 0..2 { tab.click("Undo") }
  expect chosen_start(tab) == ["Robinson"] and tab.is_disabled("Undo")
}

test "another Reach, a Redo or a drag ends a run, and what changes nothing doesn't" {
  (between, after_undo) = each(
    ("another reach", "1.10"),
    ("redo", "1.10"),
    ("drag", "1.10"),
    ("same reach", "1.00"),
    ("click", "1.00"),
  )

  tab = square_grid_tab()
  tab.press_in("Length at 45°", "shift+right")
  match between {
    "another reach" => for button in ["Wide", "Medium"] { tab.click(button) }
    "redo" => tab.press("ctrl+shift+z")
    "drag" => drag_by(tab, "Spacing at 45°", half_a_spacing(tab), 0.0)
    "same reach" => tab.click("Medium")
    else => tab.click("Length at 45°")
  }

  tab.press_in("Length at 45°", "shift+right")
  tab.click("Undo")
  expect reading(tab, "Length at 45°") == after_undo
}

test "a run goes on after a drag that's taken back, and on the same handle's twin on the map" {
  tab = square_grid_tab()
  tab.press_in("Length at 60°", "shift+left")
  helpers.pull(tab, "Spacing at 30°", half_a_spacing(tab), 0.0)
  expect reading(tab, "Spacing at 30°") == "1.50"
  tab.press("escape")
  tab.pointer_up()
  tab.press_in("Length at 60°, on the map", "shift+left")
  expect reading(tab, "Length at 60°") == "0.80"
  tab.click("Undo")
  expect chosen_start(tab) == ["Plate carrée"]
}

test "Undo goes back 200 steps" {
  set_time_limit(120s)
  tab = square_grid_tab()
  for step in 0..200 { tab.press_in("Spacing at {step % 2 * 90}°", "right") }
  for _ in 0..199 { tab.press("ctrl+z") }
  tab.click("Undo")
  expect chosen_start(tab) == ["Plate carrée"] and tab.is_disabled("Undo")
}
