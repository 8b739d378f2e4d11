import test_tabs { css, open_tab }
import ../helpers { square_grid_tab }

with test_tabs

test "the cards give the plate carrée's scores, and how many standards each beats" {
  tab = square_grid_tab()
  expect tab.texts(css(".score strong")) == ["57.1%", "16.8°", "28.5%"]
  expect tab.texts(css(".score small"))
    == ["beats 1 of 7 standards", "beats 5 of 7 standards", "beats 5 of 7 standards"]

  // The root of 57.1/200 is 0.534, 16.8/45 is 0.374, and 28.54/60 is 0.476.
  for (card, left) in [
    (".score-area b", "53.4%"), (".score-angle b", "37.4%"), (".score-distance b", "47.6%"),
  ] {
    expect (tab.attribute(css(card), "style") else "").contains("left: {left}")
  }

  style = tab.attribute(css(".dot.mine"), "style") else ""
  expect style.contains("left: 53.4%") and style.contains("bottom: 37.4%")
}

test "the table ranks the design among the standards, by any score" {
  tab = square_grid_tab()
  tab.click("Lock equal area")
  expect tab.texts(css(".ranking td:first-child")) == [
    "Mercator", "Plate carrée", "Robinson", "Equal Earth", "Yours", "Mollweide", "Gall–Peters",
    "Sinusoidal",
  ]

  // That's Lambert's cylindrical projection, whose published mean angle error is 30.9°.
  expect tab.texts(css(".ranking tr:has(.own-row) td"))[..3] == ["Yours", "0.0%", "30.9°"]
  tab.click(css(".ranking th button", text: "Distance"))
  expect tab.texts(css(".ranking td:last-child"))[..2] == ["26.7%", "28.5%"]
}

test "a challenge is ticked for as long as the design meets it" {
  tab = open_tab("/")
  tab.click("Equal Earth")
  tab.click("Lock equal area")
  expect tab.count(css(".met")) == 0
  tab.press_in("Length at 60°", "shift+right")
  expect tab.texts(css(".met strong")) == ["Fair and shapely"]

  // It's announced once, and not again at each change that still meets it.
  tab.press("right")
  expect tab.count(css(".met")) == 1 and tab.count(css(".toast")) == 1
  expect tab.is_visible("Challenge met: Fair and shapely")
  for _ in 0..2 { tab.click("Undo") }
  expect tab.count(css(".met")) == 0
}

test "a score that's beyond the chart says so" {
  tab = open_tab("/")
  tab.click("Sinusoidal")
  expect tab.texts(css(".legend")) == ["Yours"]
  for _ in 0..5 { tab.press_in("Length at 0°", "shift+right") }
  expect tab.texts(css(".legend")) == ["Yours, off the chart"]
}
