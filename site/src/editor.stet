// The design that's being edited.
import ./rules/design { Design }
import ./rules/standards { Standard }

pub var current = Design(Standard.robinson.projection())

pub live standard = standards.matching(@current.map)

pub fn start_from(choice: Standard) {
  @current = Design(choice.projection(), wants_lock: @current.is_locked)
}
