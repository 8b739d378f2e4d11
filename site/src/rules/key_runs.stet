// Arrow keys that are pressed one after another on a handle.
//
// They work as one drag does. Each press bends the design from before the first, so stepping back
// brings that design back. A second pull wouldn't, since neighbors slow down near a limit.
import ./design { Design, Reach }
import ./handles { Handle }

const steps_per_unit = 100.0

pub type KeyRun { pub readonly handle: Handle, pub readonly reach: Reach, steps: Int = 0 }

pub fn KeyRun.new(handle: Handle, reach: Reach) -> KeyRun { KeyRun { handle, reach } }

pub fn KeyRun.design(self, before: Design) -> Design { @design_at(before, @steps) }

fn KeyRun.design_at(self, before: Design, steps: Int) -> Design {
  @handle.moved(before, F64(steps) / steps_per_unit, @reach)
}

// Returns the design that the run has now made of `before`. Steps past a limit aren't counted, so
// the first press the other way is felt at once.
pub fn KeyRun.press(edit self, before: Design, steps: Int) -> Design {
  claim result == (old self).design_at(before, old @steps + steps) and result == @design(before)
  claim @handle == old @handle and @reach == old @reach

  @steps += steps
  reached = @design(before)
  back = if @steps > 0 { -1 } else { 1 }
  while @steps != 0 and @design_at(before, @steps + back) == reached { @steps += back }
  reached
}
