// Taking hold of a handle or a pin with a pointer, and letting go of it. A press goes to the one
// whose middle is nearest. Where they crowd together, the browser would give it to whichever is on
// top.
import browser
import ../drawing/paths { Pixel }
import ../editor
import ../rules/handles { Handle }
import ../travel { Pin, Trip }

// A handle can be both on its plot and on the map, and its label tells the two apart.
pub type Mark = grip(Handle, label: Text) | pin(Trip, Pin)

// They're measured at each press, since they may be gliding.
data Drawn { mark: Mark, element: HTMLElement }

var drawn: List<Drawn> = []

// The one that a press would take now.
var aimed: Mark? = none

// The element that a handle or a pin is drawn as.
pub view Pressable(mark: Mark, children: view(), ...div) {
  <div
    class.aimed={@aimed == mark}
    tabindex="0"
    on.mount={enlist(mark, element)}
    on.pointerenter={aim(mark, event)}
    on.pointermove={aim(mark, event)}
    on.pointerleave={@aimed = none}
    on.pointerdown={press(mark, event)}
    on.pointerup={let_go(mark, event)}
    on.pointercancel={take_back(mark, event)}
    ...
  >
    children()
  </div>
}

fn enlist(mark: Mark, element: HTMLElement) {
  @drawn.retain(other => other.mark != mark)
  @drawn.push(Drawn { mark, element })
}

// How far the pointer is from its middle.
fn Drawn.offset(self, event: PointerEvent) -> Pixel {
  box = @element.get_bounding_client_rect()
  Pixel {
    x: event.client_x - box.x - box.width / 2.0,
    y: event.client_y - box.y - box.height / 2.0,
  }
}

// `on_top` is the one that heard the event, and it wins a tie.
fn nearest(on_top: Mark, event: PointerEvent) -> Drawn {
  @drawn.filter(it => it.element.is_connected).min_by(it => {
    offset = it.offset(event)
    (offset.x.hypot(offset.y), it.mark != on_top)
  }) else panic("the one on top is drawn")
}

fn aim(on_top: Mark, event: PointerEvent) {
  is_held = editor.held_by(event) is not none or travel.held_by(event) is not none
  @aimed = if is_held { on_top } else { nearest(on_top, event).mark }
}

fn press(on_top: Mark, event: PointerEvent) {
  taken = nearest(on_top, event)
  match taken.mark {
    :grip(handle, _) => editor.grab(handle, event)
    :pin(trip, pin) => {
      travel.choose(trip)
      travel.pick_up(pin, event, taken.offset(event))
    }
  }

  // The focus and the rest of the drag go to it too.
  if taken.mark != on_top and event.button == 0 {
    event.prevent_default()
    taken.element.focus(focus_visible: false, prevent_scroll: true)
    taken.element.set_pointer_capture(event.id)
  }
}

fn let_go(mark: Mark, event: PointerEvent) {
  match mark {
    :grip(_, _) => if editor.held_by(event) is not none { editor.finish_drag() }
    :pin(_, _) => if travel.held_by(event) is not none { travel.drop_pin() }
  }
}

fn take_back(mark: Mark, event: PointerEvent) {
  match mark {
    :grip(_, _) => if editor.held_by(event) is not none { editor.cancel_drag() }
    :pin(_, _) => if travel.held_by(event) is not none { travel.put_back() }
  }
}
