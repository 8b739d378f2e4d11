// The design that's being edited, the controls' ways to change it, and the drag that's under way.
import ./drawing/paths { Pixel }
import ./library
import ./notices
import ./rules/design { Design, Reach }
import ./rules/handles { Handle }
import ./rules/history { Action }
import ./rules/kept
import ./rules/projection { Projection }
import ./rules/scores
import ./rules/standards { Standard }
import ./saving

// Each move bends `resting` afresh, so bringing the pointer back brings the design back.
pub data Drag { handle: Handle, pointer: Int, origin: Pixel, bent: Design }

var history = saving.first_history()
var drag: Drag? = none
pub var reach = Reach.medium

// What's showing, but for a drag that's under way.
pub live resting = @history.now.shown
pub live current = @drag?.bent else @resting
pub live held_handle = @drag?.handle

pub live standard = standards.matching(@current.map)
pub live entry = kept.matching(library.entries, @current)
pub live score = scores.score(@current.map)
pub live can_undo = @history.can_undo()
pub live can_redo = @history.can_redo()

// This also runs as the page opens, since another tab may replace the design that it opened with.
task save_for_reload {
  restart on @history.now

  saving.save_for_reload(@history.now)
}

// Every action goes through here, and nothing else saves a design or announces a challenge.
fn apply(action: Action) {
  before = @history.now
  @history.apply(action)
  now = @history.now
  is_change = action is :change(_) | :nudge(_, _, _) and now.shown != before.shown

  // A step to or from a link changes nothing of the student's, so it mustn't be saved over what
  // another tab has done since.
  if is_change or now.own != before.own { saving.save_for_next_visit(now.own) }
  if is_change { notices.announce_challenges(before.shown.map, now.shown.map) }
}

// A drag that's still under way ends first, or its next move would wipe this action out.
fn apply_after_drag(action: Action) {
  finish_drag()
  apply(action)
}

fn change_to(next: Design) { apply_after_drag(:change(next)) }
pub fn nudge(handle: Handle, steps: Int) { apply_after_drag(:nudge(handle, @reach, steps)) }
pub fn open_shared(shared: Design) { apply_after_drag(:open_link(shared)) }
pub fn undo_step() { apply_after_drag(:undo) }
pub fn redo_step() { apply_after_drag(:redo) }

// A drag goes on, with the new reach.
pub fn set_reach(choice: Reach) {
  @reach = choice
  apply(:set_reach(choice))
}

pub fn start_from(choice: Standard) {
  change_to(Design(choice.projection(), wants_lock: @current.is_locked))
  glide()
}

pub fn open_kept(design: Design) {
  change_to(design)
  glide()
}

pub fn set_lock(is_locked: Bool) {
  change_to(@current.with_lock(is_locked))
  glide()
}

pub fn smooth() { change_to(@current.smoothed()) }

pub fn blend_with(other: Projection) {
  claim never uses library.store
  claim never uses library.erase

  blended = @current.blended(other)
  if blended == @current { notices.explain_unblended(@current, other) }
  change_to(blended)
  glide()
}

// While this runs, the styles ease the drawings into their new shapes. The design itself has
// already changed, so nothing has to wait for it.
pub action glide() {
  restart if running

  await sleep(500ms)
}

// Only one handle is held at a time, so a second finger does nothing.
pub fn grab(handle: Handle, event: PointerEvent) {
  if event.button != 0 or (@drag is some(held) and held.pointer != event.id) { return }
  finish_drag()
  glide.stop()
  origin = Pixel { x: event.client_x, y: event.client_y }
  @drag = Drag { handle, pointer: event.id, origin, bent: @resting }
}

// `across` and `up` are how many pixels on the screen stand for a change of 1 in a handle's value.
pub fn pull(event: PointerEvent, across: F64, up: F64) {
  held = held_by(event) else return
  offset = match held.handle {
    :on_curve(_, _) => (event.client_x - held.origin.x) / across
    :height(_) => (held.origin.y - event.client_y) / up
  }

  @drag = Drag { ..held, bent: held.handle.moved(@resting, offset, @reach) }
}

pub fn held_by(event: PointerEvent) -> Drag? {
  if @drag?.pointer == event.id { @drag } else { none }
}

pub fn finish_drag() {
  if @drag.take() is some(held) { apply(:change(held.bent)) }
}

pub fn cancel_drag() { @drag = none }
