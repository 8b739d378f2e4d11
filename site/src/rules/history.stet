// One tab's design, with the steps that Undo and Redo go through. `History.apply` is the only way
// to change it, so that's where to see what becomes a step.
import extra/undo
import ./design { Design, Reach }
import ./handles { Handle }
import ./key_runs { KeyRun }

const max_steps = 200

// `own` is the student's latest design, which is the one to save. It's also the one that's shown,
// except while a link is being looked at.
pub type Version { pub readonly shown: Design, pub readonly own: Design }

fn Version.new(own: Design) -> Version { Version { shown: own, own } }
fn Version.looking_at(self, link: Design) -> Version { Version { shown: link, own: @own } }

pub type Action =
  | change(Design)
  | nudge(Handle, Reach, steps: Int)
  | open_link(Design)
  | set_reach(Reach)
  | undo
  | redo

// Like a drag, a run of arrow keys is only recorded once it's over, since it may yet come back to
// where it began.
data OpenRun { start: Version, keys: KeyRun }

pub type History { pub readonly now: Version, run: OpenRun? = none, steps: undo.History<Version> }
  // A run never outlasts another change, which its next key would wipe out.
  claim if @run is some(run) { run.keys.design(run.start.shown) == @now.shown }

// If the tab opens on a link's map, the student's own is one Undo away.
pub fn History.new(own: Design, link: Design? = none) -> History {
  var first = History { now: Version(own), steps: undo.History<Version>.new(max_steps: max_steps) }
  if link is some(shared) { first.apply(:open_link(shared)) }
  first
}

pub fn History.can_undo(self) -> Bool { @is_run_a_step() or @steps.can_undo() }
pub fn History.can_redo(self) -> Bool { not @is_run_a_step() and @steps.can_redo() }

pub fn History.apply(edit self, action: Action) {
  // A key bends its own handle with its own reach.
  claim if action is :nudge(handle, reach, _) {
    @run is some(run) and run.keys.handle == handle and run.keys.reach == reach
  }

  if @is_run_ended_by(action) { @end_run() }
  match action {
    :change(design) => @step_to(Version(design))
    :nudge(handle, reach, steps) => @nudge(@run_for(handle, reach), steps)
    :open_link(shared) => @step_to(@now.looking_at(shared))
    :set_reach(_) => {}
    :undo => @steps.undo(edit @now)
    :redo => @steps.redo(edit @now)
  }
}

fn History.is_run_ended_by(self, action: Action) -> Bool {
  keys = @run?.keys else return false
  match action {
    :change(design) | :open_link(design) => design != @now.shown
    :nudge(handle, reach, _) => handle != keys.handle or reach != keys.reach
    :set_reach(reach) => reach != keys.reach
    :undo | :redo => true
  }
}

fn History.is_run_a_step(self) -> Bool { @run is some(run) and run.start.shown != @now.shown }

fn History.end_run(edit self) {
  if @is_run_a_step() and @run is some(run) { @steps.record(run.start) }
  @run = none
}

fn History.step_to(edit self, take next: Version) {
  proved require @run is none or next.shown == @now.shown

  if next.shown != @now.shown { @steps.record(replace(edit @now, next)) }
}

// The open run, or else a new one. Either way, it goes on from the design that's shown.
fn History.run_for(self, handle: Handle, reach: Reach) -> OpenRun {
  claim result.keys.design(result.start.shown) == @now.shown

  @run else OpenRun { start: @now, keys: KeyRun(handle, reach) }
}

fn History.nudge(edit self, take run: OpenRun, steps: Int) {
  bent = run.keys.press(run.start.shown, steps)

  // Coming back to a link's map leaves it only looked at.
  @now = if bent == run.start.shown { run.start } else { Version(bent) }
  @run = run
}
