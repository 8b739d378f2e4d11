// Steps and readings that the page tests share.
import test_tabs { BrowserTab, css, open_tab, wait }

// On the plate carrée, a degree is 912/360 units of the drawing, whose middle is at 500, 260.
pub fn square_grid_tab() -> BrowserTab {
  tab = open_tab("/")
  tab.click("Plate carrée")
  wait(1s)  // The handles glide to their new places.
  tab
}

// The number that a handle stands for, as the page gives it.
pub fn reading(tab: BrowserTab, handle: Str) -> Text {
  tab.attribute(handle, "aria-valuenow") else panic("that isn't a handle")
}

pub fn chosen_start(tab: BrowserTab) -> List<Text> { tab.texts(css(".starts [aria-pressed=true]")) }

// Presses on the middle of something, and moves by so many pixels without letting go.
pub fn pull(tab: BrowserTab, target: Str, right: F64, down: F64) {
  tab.hover(target)
  tab.pointer_down()
  box = tab.bounding_box(target)
  tab.point_at(target, box.width / 2.0 + right, box.height / 2.0 + down)
}

pub fn drag_by(tab: BrowserTab, target: Str, right: F64, down: F64) {
  pull(tab, target, right, down)
  tab.pointer_up()
}
