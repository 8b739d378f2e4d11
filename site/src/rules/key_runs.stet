// Arrow keys that are pressed one after another on a handle.
//
// They work as one drag does. Each press bends the design from before the first, so stepping back
// brings that design back. A second pull wouldn't, since neighbors slow down near a limit.
import ./design { Design, Reach }
import ./handles { Handle }

const steps_per_unit = 100.0

pub type KeyRun { handle: Handle, reach: Reach, before: Design, steps: Int = 0 }

pub fn KeyRun.design(self) -> Design { @design_at(@steps) }

fn KeyRun.design_at(self, steps: Int) -> Design {
  @handle.moved(@before, F64(steps) / steps_per_unit, @reach)
}

// The run that a press on this handle belongs to. The last one goes on if nothing else has changed.
pub fn resumed(last: KeyRun?, now: Design, handle: Handle, reach: Reach) -> KeyRun {
  claim result.design() == now and result.handle == handle and result.reach == reach

  if last is some(run) and run.handle == handle and run.reach == reach and run.design() == now {
    return run
  }

  KeyRun { handle, reach, before: now }
}

// Steps past a limit aren't counted, so the first press the other way is felt at once.
pub fn KeyRun.press(edit self, steps: Int) {
  claim @design() == (old self).design_at(old @steps + steps)

  @steps += steps
  reached = @design()
  back = if @steps > 0 { -1 } else { 1 }
  while @steps != 0 and @design_at(@steps + back) == reached { @steps += back }
}
