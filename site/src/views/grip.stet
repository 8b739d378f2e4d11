// A handle to drag, or to move with the arrow keys. The view that it's in hears the pointer's
// moves, since only that knows its own scale.
import browser
import ../editor
import ../rules/handles { Handle }
import ./arrows
import ./presses { Mark }

// `left` and `top` are percentages of the nearest positioned element.
pub view Grip(handle: Handle, label: Str, left: F64, top: F64) {
  live amount = handle.value(editor.current.map).to_fixed(2)
  live mark = Mark.grip(handle, label)

  <div
    class="grip {handle.curve().name}"
    class.upright={handle is :height(_)}
    class.aimed={presses.aimed == @mark}
    class.held={editor.held_handle == handle}
    class.far-right={left > 72.0}
    style.left="{left}%"
    style.top="{top}%"
    role="slider"
    tabindex="0"
    aria-label={label}
    aria-orientation={if handle is :height(_) { "vertical" } else { "horizontal" }}
    aria-valuemin="0"
    aria-valuemax={handle.most().to_fixed(2)}
    aria-valuenow={@amount}
    on.mount={presses.enlist(@mark, element)}
    on.pointerenter={presses.aim(@mark, event)}
    on.pointermove={presses.aim(@mark, event)}
    on.pointerleave={presses.look_away()}
    on.pointerdown={presses.press(@mark, event)}
    on.pointerup={if editor.is_held_by(event) { editor.finish_drag() }}
    on.pointercancel={if editor.is_held_by(event) { editor.cancel_drag() }}
    on.keydown={press(handle, event)}
  >
    <span class="amount" aria-hidden="true">{@amount}</span>
  </div>
}

fn press(handle: Handle, event: KeyEvent) {
  (up, right) = arrows.step(event) else return
  editor.nudge(handle, up + right)
}
