// The equal-area lock, and the label that says whether the map has earned it.
import icons { Icon }
import ../editor
import ../rules/equal_area { tolerance_percent }

pub view Lock() {
  <label class="lock">
    <input
      type="checkbox"
      role="switch"
      aria-label="Lock equal area"
      checked={editor.current.is_locked}
      on.change={editor.set_lock(checked)}
    />
    <span>
      <strong>"Lock equal area"</strong>
      <small>
        if editor.current.is_locked {
          "Drag either curve, and the other follows."
        } else {
          "The dashed lines show what it would take."
        }
      </small>
    </span>
  </label>
}

// The label comes from checking the map that's drawn, and never from the lock.
pub view AreaLabel() {
  <p class="area-label">
    match equal_area.verdict(editor.current.map) {
      :equal_area => {
        <small>"All 90 checked latitudes are within {tolerance_percent}%"</small>
        <EarnedLabel/>
      }
      :unequal(failures) => {
        <small>"Area is over {tolerance_percent}% out at {failures} of 90 checked latitudes"</small>
      }
    }
  </p>
}

pub view EarnedLabel() {
  <strong class="earned"><Icon name={icons.badge_check}/>"Equal area"</strong>
}
