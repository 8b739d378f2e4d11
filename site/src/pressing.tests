// Which handle or pin a press takes, where they crowd together.
import test_tabs { BrowserTab, css, wait }
import ./drawing/paths { Pixel }
import ./helpers { reading, start_from, touch_tab }

with test_tabs

// A step won't press an element that another covers, so points are counted from this one's corner.
const bench = css(".bench")

fn middles(tab: BrowserTab, target: Str) -> List<Pixel> {
  corner = tab.bounding_box(bench)
  tab.bounding_boxes(target).map(box => Pixel {
    x: box.x + box.width / 2.0 - corner.x,
    y: box.y + box.height / 2.0 - corner.y,
  })
}

test "on a phone, Gall–Peters' round handles at 60° and 90° each move their own parallel" {
  tab = touch_tab(375)
  start_from(tab, "Gall–Peters")
  wait(1s)
  for parallel in [60, 90] {
    expect reading(tab, "Length at {parallel}°") == "0.71"
    at = middles(tab, "Length at {parallel}°, on the map")[0]
    tab.finger_down(bench, at.x, at.y)
    tab.finger_move(bench, at.x - 30.0, at.y)
    tab.finger_up()
    expect reading(tab, "Length at {parallel}°") == "0.54"
    tab.click("Undo")
  }
}

test "on a phone, a touch on the middle of the 60° diamond takes that one" {
  tab = touch_tab(390)
  if each(true, false) {
    for control in ["Plate carrée", "Lock equal area"] { tab.click(control) }
  } else {
    tab.type("Compare with", "Mercator")
  }

  wait(1s)
  at = middles(tab, "Height of 60°, on the map")[0]
  tab.finger_down(bench, at.x, at.y)
  expect tab.name_of(css(".held")) == "Height of 60°, on the map"
}
