// Steps and readings that the page tests share.
import test_tabs { BrowserTab, css, open_blank_tab, open_tab, wait }
import ./drawing/paths { Pixel }
import ./rules/design { Design }
import ./rules/link_code
import ./rules/projection { Projection }

// On the plate carrée, a degree is 912/360 units of the drawing, whose middle is at 500, 260.
pub fn square_grid_tab() -> BrowserTab {
  tab = open_tab("/")
  tab.click("Plate carrée")
  wait(1s)  // The handles glide to their new places.
  tab
}

pub fn touch_tab(width: Int) -> BrowserTab {
  tab = open_blank_tab()
  tab.add_touch_screen()
  tab.resize(width, 1500)
  tab.visit("/")
  tab
}

// An address that opens the page on this map.
pub fn link_to(map: Projection) -> Text { "/#{link_code.write(Design(map))}" }

// The number that a handle stands for, as the page gives it.
pub fn reading(tab: BrowserTab, handle: Str) -> Text {
  tab.attribute(handle, "aria-valuenow") else panic("that isn't a handle")
}

pub fn chosen_start(tab: BrowserTab) -> List<Text> { tab.texts(css(".starts [aria-pressed=true]")) }

// Presses on the middle of something, and moves by so many pixels without letting go.
pub fn pull(tab: BrowserTab, target: Str, right: F64, down: F64) {
  tab.hover(target)
  tab.pointer_down()
  box = tab.bounding_box(target)
  tab.point_at(target, box.width / 2.0 + right, box.height / 2.0 + down)
}

pub fn drag_by(tab: BrowserTab, target: Str, right: F64, down: F64) {
  pull(tab, target, right, down)
  tab.pointer_up()
}

// The corners of each separate line of a drawn path.
pub fn drawn_lines(tab: BrowserTab, selector: Str) -> List<List<Pixel>> {
  path = tab.attribute(css(selector), "d") else panic("there's no such path")
  path.replace("Z", "").split('M').list()[1..].map(line => line.split('L').list().map(pixel_from))
}

fn pixel_from(text: Str) -> Pixel {
  (x, y) = text.cut(',')
  Pixel { x: number_from(x), y: number_from(y else "") }
}

fn number_from(text: Str) -> F64 { text.to_float() else panic("that isn't a number") }

// Where a pin or a handle is placed on the map, in the drawing's units.
pub fn placed_at(tab: BrowserTab, target: Str) -> Pixel {
  style = tab.attribute(target, "style") else ""
  Pixel { x: 10.0 * percentage(style, "left: "), y: 5.2 * percentage(style, "top: ") }
}

fn percentage(style: Str, name: Str) -> F64 {
  number_from((style.cut_text(name).1 else "").cut('%').0)
}

// A path is written to a tenth of a unit.
pub fn is_at(drawn: Pixel, exact: Pixel) -> Bool {
  drawn.x.is_near(exact.x, 0.06) and drawn.y.is_near(exact.y, 0.06)
}

// The address that Copy link gives, which holds the whole design.
pub fn copied_link(tab: BrowserTab) -> Text {
  tab.click("Copy link")
  tab.copied() else panic("nothing was copied")
}

pub fn map_title(tab: BrowserTab) -> Text { tab.texts(css(".map-panel h2"))[0] }
pub fn kept_names(tab: BrowserTab) -> List<Text> { tab.texts(css(".entry-name")) }

// What the notices say, without their buttons.
pub fn notices(tab: BrowserTab) -> List<Text> {
  tab.texts(css(".toast")).map(notice => notice.replace(" ×", ""))
}

// Chooses a standard, though a chart or a list may have its name too.
pub fn start_from(tab: BrowserTab, title: Str) { tab.click(css(".starts button", text: title)) }

// The dialog stays open if the name is refused or in use.
pub fn keep_as(tab: BrowserTab, name: Str) {
  tab.click("Keep design")
  tab.type("Name", name)
  tab.click("Keep")
}

// Answers a question, which may be over a dialog that has its own Cancel.
pub fn answer(tab: BrowserTab, button: Str) { tab.click(css(".confirm button", text: button)) }

pub fn rename_to(tab: BrowserTab, name: Str, new_name: Str) {
  tab.click("Rename {name}")
  tab.type("Name", new_name)
  tab.press("enter")
}

pub fn delete_entry(tab: BrowserTab, name: Str) {
  tab.click("Delete {name}")
  answer(tab, "Delete")
}
