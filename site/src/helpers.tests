// Steps and readings that the page tests share.
import test_tabs { BrowserTab, css, open_blank_tab, open_tab, wait }
import ./drawing/paths { Pixel }
import ./rules/design { Design }
import ./rules/design_code
import ./rules/link_code
import ./rules/projection { Projection }

// On the plate carrée, a degree is 912/360 units of the drawing, whose middle is at 500, 260.
pub fn square_grid_tab() -> BrowserTab { on_square_grid(open_tab("/")) }

pub fn on_square_grid(tab: BrowserTab) -> BrowserTab {
  tab.click("Plate carrée")
  wait(1s)  // The handles glide to their new places.
  tab
}

pub fn touch_tab(width: Int, height: Int = 1500) -> BrowserTab {
  tab = open_blank_tab()
  tab.add_touch_screen()
  tab.resize(width, height)
  tab.visit("/")
  tab
}

// An address that opens the page on this map.
pub fn link_to(map: Projection) -> Text { "/#{link_code.write(Design(map))}" }

// The number that a handle stands for, as the page gives it.
pub fn reading(tab: BrowserTab, handle: Str) -> Text {
  tab.attribute(handle, "aria-valuenow") else panic("that isn't a handle")
}

pub fn chosen_start(tab: BrowserTab) -> List<Text> { tab.texts(css(".starts [aria-pressed=true]")) }

pub fn shown_scores(tab: BrowserTab) -> List<Text> { tab.texts(css(".score strong")) }

// How many pixels on the screen stand for one unit of the map's drawing.
pub fn map_zoom(tab: BrowserTab) -> F64 { tab.bounding_box(css(".map")).width / 1000.0 }

// A degree of the plate carrée, in pixels. `equator` is how long that's drawn, in the drawing's
// units.
pub fn degree_on_screen(tab: BrowserTab, equator: F64 = 912.0) -> F64 {
  map_zoom(tab) * equator / 360.0
}

// In pixels. The spacing plot runs from 0 to 3.
pub fn half_a_spacing(tab: BrowserTab) -> F64 { tab.bounding_box(css(".plot.spacing")).width / 6.0 }

// Presses on the middle of something, and moves by so many pixels without letting go.
pub fn pull(tab: BrowserTab, target: Str, right: F64, down: F64) {
  tab.hover(target)
  tab.pointer_down()
  box = tab.bounding_box(target)
  tab.point_at(target, box.width / 2.0 + right, box.height / 2.0 + down)
}

pub fn drag_by(tab: BrowserTab, target: Str, right: F64, down: F64) {
  pull(tab, target, right, down)
  tab.pointer_up()
}

// The corners of each separate line of a drawn path.
pub fn drawn_lines(tab: BrowserTab, selector: Str) -> List<List<Pixel>> {
  path = tab.attribute(css(selector), "d") else panic("there's no such path")
  path.replace("Z", "").split('M').list()[1..].map(line => line.split('L').list().map(pixel_from))
}

fn pixel_from(text: Str) -> Pixel {
  (x, y) = text.cut(',')
  Pixel { x: number_from(x), y: number_from(y else "") }
}

fn number_from(text: Str) -> F64 { text.to_float() else panic("that isn't a number") }

// Where a pin or a handle is placed on the map, in the drawing's units.
pub fn placed_at(tab: BrowserTab, target: Str) -> Pixel {
  style = tab.attribute(target, "style") else ""
  Pixel { x: 10.0 * percentage(style, "left: "), y: 5.2 * percentage(style, "top: ") }
}

fn percentage(style: Str, name: Str) -> F64 {
  number_from((style.cut_text(name).1 else "").cut('%').0)
}

// A path is written to a tenth of a unit.
pub fn is_at(drawn: Pixel, exact: Pixel) -> Bool {
  drawn.x.is_near(exact.x, 0.06) and drawn.y.is_near(exact.y, 0.06)
}

// Where a route's strokes leave off, without the next one going on from there. Every stroke has to
// be short, and after a break the route has to go on from the mirror image of that point.
pub fn breaks(tab: BrowserTab, route: Str) -> List<Pixel> {
  strokes = drawn_lines(tab, route)
  var ends = List<Pixel>()
  for at, stroke in strokes {
    expect stroke.size == 2 and (stroke[1].x - stroke[0].x).abs() < 15.0
    end = stroke[1]
    if strokes.get(at + 1) is some(next) and not is_at(next[0], end) {
      expect is_at(next[0], Pixel { x: 1000.0 - end.x, y: end.y })
      ends.push(end)
    }
  }

  ends
}

// Whether an outline, which has a corner at every degree, has one this near.
pub fn is_on(tab: BrowserTab, outline: Str, pixel: Pixel, within: F64 = 2.0) -> Bool {
  drawn_lines(tab, outline)[0]
    .any(corner => (corner.x - pixel.x).hypot(corner.y - pixel.y) < within)
}

// The address that Copy link gives, which holds the whole design.
pub fn copied_link(tab: BrowserTab) -> Text {
  tab.click("Copy link")
  tab.copied() else panic("nothing was copied")
}

// What follows the `#` in that address.
pub fn copied_code(tab: BrowserTab) -> Text {
  copied_link(tab).cut('#').1 else panic("the link has no code")
}

// The whole design that the page holds.
pub fn shown_design(tab: BrowserTab) -> Design? { link_code.read(copied_code(tab)) }

// The one that the next visit would open with, if any has been saved.
pub fn saved_design(tab: BrowserTab) -> Design? {
  design_code.read((try tab.stored(:local, "bend-a-world-map.design")).replace(`"`, ""))
}

pub fn map_title(tab: BrowserTab) -> Text { tab.texts(css(".map-panel h2"))[0] }
pub fn kept_names(tab: BrowserTab) -> List<Text> { tab.texts(css(".entry-name")) }

// What the notices say, without their buttons.
pub fn notices(tab: BrowserTab) -> List<Text> {
  tab.texts(css(".toast")).map(notice => notice.replace(" ×", ""))
}

// Chooses a standard, though a chart or a list may have its name too.
pub fn start_from(tab: BrowserTab, title: Str) { tab.click(css(".starts button", text: title)) }

// The dialog stays open if the name is refused or in use.
pub fn keep_as(tab: BrowserTab, name: Str) {
  tab.click("Keep design")
  tab.type("Name", name)
  tab.click("Keep")
}

// Answers a question, which may be over a dialog that has its own Cancel.
pub fn answer(tab: BrowserTab, button: Str) { tab.click(css(".confirm button", text: button)) }

pub fn rename_to(tab: BrowserTab, name: Str, new_name: Str) {
  tab.click("Rename {name}")
  tab.type("Name", new_name)
  tab.press("enter")
}

pub fn delete_entry(tab: BrowserTab, name: Str) {
  tab.click("Delete {name}")
  answer(tab, "Delete")
}
