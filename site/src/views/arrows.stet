// The arrow keys, for everything on the page that can be dragged.

// How many steps up and right a key asks for, which is ten with Shift. An arrow is then kept from
// scrolling the page.
pub fn step(event: KeyEvent) -> (Int, Int)? {
  if event.ctrl or event.meta or event.alt { return none }
  size = if event.shift { 10 } else { 1 }
  steps = match event.key {
    "ArrowUp" => (size, 0)
    "ArrowDown" => (-size, 0)
    "ArrowRight" => (0, size)
    "ArrowLeft" => (0, -size)
    else => return none
  }

  event.prevent_default()
  steps
}
