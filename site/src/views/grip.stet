// A handle to drag, or to move with the arrow keys. The view that it's in hears the pointer's
// moves, since only that knows its own scale.
import ../editor
import ../rules/handles { Handle }
import ./arrows
import ./presses { Pressable }

// `left` and `top` are percentages of the nearest positioned element.
pub view Grip(handle: Handle, label: Str, left: F64, top: F64) {
  live amount = handle.value(editor.current.map).to_fixed(2)

  <Pressable
    mark={:grip(handle, label)}
    class="grip {handle.curve().name}"
    class.upright={handle is :height(_)}
    class.held={editor.held_handle == handle}
    class.far-right={left > 72.0}
    style.left="{left}%"
    style.top="{top}%"
    role="slider"
    aria-label={label}
    aria-orientation={if handle is :height(_) { "vertical" } else { "horizontal" }}
    aria-valuemin="0"
    aria-valuemax={handle.most().to_fixed(2)}
    aria-valuenow={@amount}
    on.keydown={move_by_key(handle, event)}
  >
    <span class="amount" aria-hidden="true">{@amount}</span>
  </Pressable>
}

fn move_by_key(handle: Handle, event: KeyEvent) {
  (up, right) = arrows.step(event) else return
  editor.nudge(handle, up + right)
}
