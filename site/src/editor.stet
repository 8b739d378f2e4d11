// The design that's being edited, its history, and the drag that's under way.
import storage
import extra/undo
import widgets/toasts
import ./drawing/paths { Pixel }
import ./library
import ./rules/challenges
import ./rules/design { Design, Reach }
import ./rules/design_code
import ./rules/handles { Handle }
import ./rules/kept
import ./rules/key_runs { KeyRun }
import ./rules/projection { Projection }
import ./rules/scores
import ./rules/standards { Standard }

// Each move bends `before` afresh, so bringing the pointer back brings the design back.
pub data Drag { handle: Handle, pointer: Int, origin: Pixel, before: Design }

// What Undo and Redo bring back.
data Version { shown: Design, own: Design }

// Like a drag, a run of arrow keys only goes in the history once it's over, since it may yet come
// back to where it began.
data OpenRun { keys: KeyRun, start: Version }

// Each tab keeps its own design for a reload, and the one that changed last is what the next visit
// opens with. One notice is enough for a browser that can't save.
live saved = storage.slot<Text>("bend-a-world-map.design", "")

live saved_for_tab =
  storage.slot<Text>("bend-a-world-map.tab-design", "", area: :session, shows_notice: false)

// The link that the tab is looking at, if any, which only a reload opens with.
live link_for_tab =
  storage.slot<Text>("bend-a-world-map.tab-link", "", area: :session, shows_notice: false)

// The student's latest design, which is the one to save. It's also the one that's showing, except
// during a drag and while a link is being looked at.
var own = design_code.read(@saved_for_tab.value)
  else design_code.read(@saved.value)
  else Design(Standard.robinson.projection())

pub var current = design_code.read(@link_for_tab.value) else @own
pub var reach = Reach.medium
pub var drag: Drag? = none
var open_run: OpenRun? = none
var history = first_history(@current, @own)

// What's showing, but for a drag that's under way.
pub live resting = @drag?.before else @current

pub live standard = standards.matching(@current.map)
pub live entry = kept.matching(library.entries, @current)
pub live score = scores.score(@current.map)
live is_run_a_step = @open_run is some(run) and run.keys.design() != run.start.shown
pub live can_undo = @is_run_a_step or @history.can_undo()
pub live can_redo = not @is_run_a_step and @history.can_redo()

// This also runs as the page opens, since another tab may replace the design that it opened with.
task save_for_reload {
  restart on @own, @resting

  @saved_for_tab.set(design_code.write(@own))
  @link_for_tab.set(if @resting == @own { "" } else { design_code.write(@resting) })
}

// If the page opens on a link's map, the student's own is one Undo away.
fn first_history(shown: Design, own_design: Design) -> undo.History<Version> {
  var steps = undo.History<Version>.new(max_steps: 200)
  if shown != own_design { steps.record(Version { shown: own_design, own: own_design }) }
  steps
}

pub fn set_reach(choice: Reach) {
  if choice != @reach { end_run() }
  @reach = choice
}

pub fn start_from(choice: Standard) {
  change_to(Design(choice.projection(), wants_lock: @current.is_locked))
  glide()
}

pub fn open_kept(design: Design) {
  change_to(design)
  glide()
}

pub fn nudge(handle: Handle, steps: Int) {
  finish_drag()
  before = @current
  var keys = key_runs.resumed(@open_run?.keys, before, handle, @reach)
  if keys != @open_run?.keys { end_run() }
  start = @open_run?.start else Version { shown: before, own: @own }
  keys.press(steps)
  @open_run = OpenRun { keys, start }
  @current = keys.design()
  if @current == before { return }

  // Coming back to a link's map leaves it only looked at.
  save(if @current == start.shown { start.own } else { @current })
  announce_challenges(before)
}

fn end_run() {
  if @is_run_a_step and @open_run is some(run) { @history.record(run.start) }
  @open_run = none
}

pub fn set_lock(is_locked: Bool) {
  change_to(@current.with_lock(is_locked))
  glide()
}

pub fn smooth() { change_to(@current.smoothed()) }

pub fn blend_with(other: Projection) {
  claim never uses library.store
  claim never uses library.erase

  blended = @current.blended(other)
  if blended == @current { toasts.show(why_unblended(other)) }
  change_to(blended)
  glide()
}

// The lock is the reason just when the same press would do something without it.
fn why_unblended(other: Projection) -> Text {
  if @current.with_lock(false).blended(other).map == @current.map {
    "The two maps are too close to blend any further."
  } else {
    "The equal-area lock keeps the map as it is. Unlock it to blend the spacing too."
  }
}

// While this runs, the styles ease the drawings into their new shapes. The design itself has
// already changed, so nothing has to wait for it.
pub action glide() {
  restart if running

  await sleep(500ms)
}

// A drag that's still under way ends first, or its next move would wipe this change out.
fn change_to(next: Design) {
  finish_drag()
  before = @current
  @current = next
  keep_step(before)
}

fn keep_step(before: Design) {
  if before == @current { return }
  record_step(before)
  save(@current)
  announce_challenges(before)
}

fn record_step(before: Design) {
  end_run()
  @history.record(Version { shown: before, own: @own })
}

// The list of challenges is usually out of sight while the map is being bent.
fn announce_challenges(before: Design) {
  met_before = challenges.met_by(before.map)
  for challenge in challenges.met_by(@current.map) {
    if not met_before.has(challenge) {
      toasts.show("Challenge met: {challenge.title}", kind: :success)
    }
  }
}

fn save(design: Design) {
  @own = design
  @saved.set(design_code.write(design))
}

// Looking at someone else's design doesn't replace the saved one, until it's changed.
pub fn open_shared(shared: Design) {
  finish_drag()
  if shared != @current { record_step(@current) }
  @current = shared
}

pub fn undo_step() {
  finish_drag()
  end_run()
  var version = Version { shown: @current, own: @own }
  if @history.undo(edit version) { restore(version) }
}

pub fn redo_step() {
  finish_drag()
  end_run()
  var version = Version { shown: @current, own: @own }
  if @history.redo(edit version) { restore(version) }
}

// A step to or from a link changes nothing of the student's, so it mustn't be saved over what
// another tab has done since.
fn restore(version: Version) {
  @current = version.shown
  if version.own != @own { save(version.own) }
}

// Only one handle is held at a time, so a second finger does nothing.
pub fn grab(handle: Handle, event: PointerEvent) {
  if event.button != 0 or (@drag is some(held) and held.pointer != event.id) { return }
  finish_drag()
  glide.stop()
  origin = Pixel { x: event.client_x, y: event.client_y }
  @drag = Drag { handle, pointer: event.id, origin, before: @current }
}

// `across` and `up` are how many pixels on the screen stand for a change of 1 in a handle's value.
pub fn pull(event: PointerEvent, across: F64, up: F64) {
  held = @drag else return
  if held.pointer != event.id { return }
  offset = match held.handle {
    :on_curve(_, _) => (event.client_x - held.origin.x) / across
    :height(_) => (held.origin.y - event.client_y) / up
  }

  @current = held.handle.moved(held.before, offset, @reach)
}

pub fn is_held_by(event: PointerEvent) -> Bool { @drag?.pointer == event.id }

pub fn finish_drag() {
  if @drag.take() is some(held) { keep_step(held.before) }
}

pub fn cancel_drag() {
  if @drag.take() is some(held) { @current = held.before }
}
