// Random sessions, each checked at every step against a plain model of Undo, saving and kept
// designs. The model is written from the rules, and mustn't share the editor's history.
import random
import test_tabs { BrowserTab, open_tab }
import ./helpers {
  answer, delete_entry, keep_as, kept_names, link_to, map_title, rename_to, saved_design,
  shown_design, start_from,
}
import ./rules/design { Curve, Design, Reach }
import ./rules/equal_area
import ./rules/key_runs { KeyRun }
import ./rules/projection { Projection }
import ./rules/standards { Standard }

with test_tabs

type Step =
  | start(Standard)
  | nudge(Curve, Bool)
  | set_reach(Reach)
  | flip_lock
  | smooth
  | blend(Standard)
  | link(Standard)
  | undo
  | redo
  | reload

// Undo comes up the most, so that sessions also reach Redo and the start of the history.
fn random_step(edit dice: random.Rng) -> Step {
  choice = Standard.all[dice.below(Standard.all.size)]
  match dice.below(14) {
    0 => :start(choice)
    1 | 2 => :nudge(Curve.all[dice.below(2)], dice.below(2) == 0)
    3 => :flip_lock
    4 => :smooth
    5 => :link(choice)
    6 => :reload
    7 | 8 => :redo
    9 | 10 => :blend(choice)
    else => :undo
  }
}

// Mostly keys on one handle, so that runs get long and come back to where they began.
fn random_key_step(edit dice: random.Rng) -> Step {
  match dice.below(10) {
    0 => :set_reach(Reach.all[dice.below(2)])
    1 | 2 | 3 => random_step(edit dice)
    else => :nudge(:length, dice.below(2) == 0)
  }
}

// Mostly links and reloads, so that each comes after the other.
fn random_link_step(edit dice: random.Rng) -> Step {
  match dice.below(4) {
    0 => :link(Standard.all[dice.below(3)])
    1 => :reload
    else => random_key_step(edit dice)
  }
}

// A design that Undo or Redo stops at.
data Stop { design: Design, is_from_link: Bool = false }

// A run of arrow keys, and the list as it was before the first of them.
data Run { curve: Curve, keys: KeyRun, stops: List<Stop>, at: Int }

// The designs that a tab's Undo and Redo go through, and which of them is showing.
data Model { stops: List<Stop>, at: Int = 0, reach: Reach = :medium, run: Run? = none }

fn Model.new(design: Design) -> Model { Model { stops: [Stop { design }] } }
fn Model.now(self) -> Design { @stops[@at].design }

// A link has only been looked at, so the student's own work is the last design that isn't one.
fn Model.own(self) -> Design {
  last = @stops[..=@at].last_where(stop => not stop.is_from_link)
  last?.design else panic("a tab starts with its own design")
}

fn Model.show(edit self, next: Stop) {
  if next.design == @now() { return }
  @run = none
  @stops.truncate(@at + 1)
  @stops.push(next)
  @at += 1
}

// `saved` is what the next visit opens with, which all tabs share.
fn Model.change(edit self, next: Design, edit saved: Design) {
  if next != @now() { saved = next }
  @show(Stop { design: next })
}

// The list becomes what it would be if the whole run so far had been one change.
fn Model.press(edit self, curve: Curve, steps: Int, edit saved: Design) {
  before = @now()
  keys = KeyRun(:on_curve(curve, 45), @reach)
  var run = Run { curve, keys, stops: @stops, at: @at }
  if @run is some(last) and last.curve == curve { run = last }
  (@stops, @at) = (run.stops, run.at)
  @show(Stop { design: run.keys.press(@now(), steps) })
  if @now() != before { saved = @own() }
  @run = run
}

fn Model.travel(edit self, steps: Int, edit saved: Design) {
  @run = none
  if not 0 <= @at + steps < @stops.size { return }
  before = @own()
  @at += steps
  if @own() != before { saved = @own() }
}

fn means(own: [Int], other: [Int]) -> List<Int> {
  List.filled_by(own.size, at => (F64(own[at] + other[at]) / 2.0).ceil().to_int_clamped())
}

// Each number becomes the mean of the two, unless that would break the lock.
fn plain_blend(now: Design, other: Projection) -> Design {
  lengths = means(now.map.lengths, other.lengths)
  mean = Projection(lengths, means(now.map.spacings, other.spacings))
  if not now.is_locked { return Design(mean) }
  if equal_area.is_equal_area(mean) { return Design(mean, wants_lock: true) }
  Design(equal_area.with_lengths(now.map, lengths), wants_lock: true)
}

fn take_step(tab: BrowserTab, edit model: Model, edit saved: Design, step: Step) {
  now = model.now()
  match step {
    :start(choice) => {
      start_from(tab, choice.title)
      model.change(Design(choice.projection(), wants_lock: now.is_locked), edit saved)
    }
    :nudge(curve, is_up) => {
      tab.press_in("{curve.title} at 45°", if is_up { "shift+right" } else { "shift+left" })
      model.press(curve, if is_up { 10 } else { -10 }, edit saved)
    }
    :set_reach(choice) => {
      tab.click(choice.title)
      if choice != model.reach { model.run = none }
      model.reach = choice
    }
    :flip_lock => {
      tab.click("Lock equal area")
      model.change(now.with_lock(not now.is_locked), edit saved)
    }
    :smooth => {
      tab.click("Smooth")
      model.change(now.smoothed(), edit saved)
    }
    :blend(choice) => {
      tab.type("Compare with", choice.title)
      expect tab.is_disabled("Blend") == (now.map == choice.projection())
      if now.map != choice.projection() { tab.click("Blend") }
      model.change(plain_blend(now, choice.projection()), edit saved)
    }
    :link(choice) => {
      tab.visit(link_to(choice.projection()))
      model.show(Stop { design: Design(choice.projection()), is_from_link: true })
    }
    :undo => {
      tab.press_in("Smooth", "ctrl+z")
      model.travel(-1, edit saved)
    }
    :redo => {
      tab.press_in("Smooth", "ctrl+shift+z")
      model.travel(1, edit saved)
    }
    :reload => {
      tab.reload()
      model = Model(model.own())
      model.show(Stop { design: now, is_from_link: true })
    }
  }
}

data Named { name: Text, design: Design }

const names: List<Text> = ["one", "ONE", "two", "Two", "three"]

// Keeps, opens, renames or deletes a design, in the tab and in a plain list that all tabs share.
fn take_kept_step(
  tab: BrowserTab,
  edit model: Model,
  edit saved: Design,
  edit kept: List<Named>,
  edit dice: random.Rng,
) {
  name = names[dice.below(names.size)]
  namesake = kept.find_where(named => named.name.lower_ascii() == name.lower_ascii())
  at = dice.below(max(kept.size, 1))
  match if kept.is_empty() { 0 } else { dice.below(6) } {
    0 | 1 => {
      keep_as(tab, name)
      named = Named { name, design: model.now() }
      replaced = namesake else return kept.push(named)
      answer(tab, "Replace")
      kept[replaced] = named
    }
    2 | 3 => {
      tab.click("Open {kept[at].name}")
      model.change(kept[at].design, edit saved)
    }
    4 => {
      rename_to(tab, kept[at].name, name)
      if namesake is none or namesake == at { kept[at].name = name } else { tab.click("Cancel") }
    }
    else => delete_entry(tab, kept.remove(at).name)
  }
}

fn title_for(design: Design, kept: [Named]) -> Text {
  kept.first_where(named => named.design == design)?.name
    else Standard.all.first_where(choice => choice.projection() == design.map)?.title
    else "Your projection"
}

// Each step is taken in one of the tabs, at random. With `keeps_designs`, about half of them are
// steps on the kept designs.
fn expect_session_to_match_model(
  tab_count: Int,
  seed: Int,
  next_step: fn(edit random.Rng) -> Step,
  keeps_designs: Bool = false,
) {
  first = Design(Standard.robinson.projection())
  tabs = List.filled_by(tab_count, _ => open_tab("/"))
  var models = List.filled(tab_count, Model(first)), saved = copy first, kept = List<Named>()
  var dice = random.new(u64(seed))
  for _ in 0..40 {
    which = if tab_count == 1 { 0 } else { dice.below(tab_count) }
    tab = tabs[which]
    edit model = models[which]
    if keeps_designs and dice.below(2) == 1 {
      take_kept_step(tab, edit model, edit saved, edit kept, edit dice)
    } else {
      take_step(tab, edit model, edit saved, next_step(edit dice))
    }

    expect_to_show(tab, model)
    expect (saved_design(tab) else first) == saved
    for index, any_tab in tabs {
      expect kept_names(any_tab) == kept.map(named => named.name)
      expect map_title(any_tab) == title_for(models[index].now(), kept)
    }
  }

  for which, tab in tabs { expect_to_undo_all(tab, models[which]) }
  if keeps_designs { expect_to_open_all(open_tab("/"), kept) }
}

fn expect_to_show(tab: BrowserTab, model: Model) {
  expect shown_design(tab) == model.now()
  expect tab.is_checked("Lock equal area") == model.now().is_locked
  expect tab.is_disabled("Undo") == (model.at == 0)
  expect tab.is_disabled("Redo") == (model.at == model.stops.size - 1)
}

fn expect_to_undo_all(tab: BrowserTab, model: Model) {
  for earlier in reverse model.stops[..model.at] {
    tab.click("Undo")
    expect shown_design(tab) == earlier.design
  }

  expect tab.is_disabled("Undo")
}

fn expect_to_open_all(tab: BrowserTab, kept: [Named]) {
  for named in kept {
    tab.click("Open {named.name}")
    expect shown_design(tab) == named.design
  }
}

test "changes, links, Undo, Redo and reloads agree with a plain list of designs" {
  set_time_limit(120s)
  expect_session_to_match_model(1, each(0..6), random_step)
}

test "two tabs that take turns agree with a list of designs each" {
  set_time_limit(120s)
  expect_session_to_match_model(2, each(6..10), random_step)
}

test "runs of arrow keys, and whatever ends them, agree with that list too" {
  set_time_limit(120s)
  expect_session_to_match_model(1, each(0..6), random_key_step)
}

test "a reload shows what was showing, and saves nothing, whatever came before it" {
  set_time_limit(120s)
  expect_session_to_match_model(2, each(0..3), random_link_step)
}

test "two tabs that also keep, open, rename and delete agree with one plain list of names" {
  set_time_limit(120s)
  expect_session_to_match_model(2, each(0..3), random_step, keeps_designs: true)
}
