import test_tabs { BrowserTab, css, open_tab, wait }
import ../helpers { drawn_lines, link_to, pull }
import ../rules/samples { sinusoidal_with }

with test_tabs

// This is all that the label says, so nothing can show beside it.
fn expect_failures(tab: BrowserTab, count: Int) {
  expect tab.texts(css(".area-label > *"))
    == if count == 0 {
      ["All 90 checked latitudes are within 1%", "Equal area"]
    } else {
      ["Area is over 1% out at {count} of 90 checked latitudes"]
    }

  expect tab.is_visible("Equal area") == (count == 0)
}

test "a map that's exactly 1% out in every band has the label" {
  scales = List.filled_by(90, band => (band, if band % 2 == 0 { 1_010_000 } else { 990_000 }))
  expect_failures(open_tab(link_to(sinusoidal_with(scales))), 0)
}

test "a single band that's a millionth further out loses the label, and is shaded" {
  (band, scale, class) = each((0, 1_010_001, "largish"), (89, 989_999, "smallish"))
  tab = open_tab(link_to(sinusoidal_with([(band, scale)])))
  expect_failures(tab, 1)

  // It's shaded once in each hemisphere.
  tab.click(css(".options button", text: "Area"))
  [north, south] = drawn_lines(tab, ".shade.area-{class}") else panic("there should be two")
  expect north[2].y < 260.0 and (north[2].y + south[2].y).is_near(520.0, 0.11)
  expect drawn_lines(tab, ".shade.area-faithful").size == 2 * 89
}

test "the label counts the bands that fail, however few or many" {
  tab = open_tab("/")
  for count in [2, 3, 10, 89, 90] {
    tab.visit(link_to(sinusoidal_with(List.filled_by(count, band => (band, 1_010_001)))))
    expect_failures(tab, count)
  }
}

test "locking a map that only just fails earns the label, and unlocking keeps it" {
  tab = open_tab(link_to(sinusoidal_with([(30, 989_999)])))
  tab.click("Lock equal area")
  expect_failures(tab, 0)
  tab.click("Lock equal area")
  expect not tab.is_checked("Lock equal area")
  expect_failures(tab, 0)
}

test "the label goes in the middle of a drag, and comes back if that's canceled" {
  tab = open_tab("/")
  tab.click("Sinusoidal")
  wait(1s)
  pull(tab, "Length at 45°", 20.0, 0.0)
  expect not tab.is_visible("Equal area")
  tab.press("escape")
  expect_failures(tab, 0)
}
