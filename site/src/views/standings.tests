import test_tabs { css, open_tab }
import ../helpers { keep_as, shown_scores, square_grid_tab, start_from }

with test_tabs

test "the cards give the plate carrée's scores, and how many standards each beats" {
  tab = square_grid_tab()
  expect shown_scores(tab) == ["57.1%", "16.8°", "28.5%"]
  expect tab.texts(css(".score small"))
    == ["beats 1 of 7 standards", "beats 5 of 7 standards", "beats 5 of 7 standards"]

  // The root of 57.1/200 is 0.534, 16.8/45 is 0.374, and 28.54/60 is 0.476.
  for (card, left) in [
    (".score-area b", "53.4%"), (".score-angle b", "37.4%"), (".score-distance b", "47.6%"),
  ] {
    expect (tab.attribute(css(card), "style") else "").contains("left: {left}")
  }

  style = tab.attribute(css(".dot.mine"), "style") else ""
  expect style.contains("left: 53.4%") and style.contains("bottom: 37.4%")
}

test "the table ranks the design among the standards, by any score" {
  tab = square_grid_tab()
  tab.click("Lock equal area")
  expect tab.texts(css(".ranking td:first-child")) == [
    "Mercator", "Plate carrée", "Robinson", "Equal Earth", "Yours", "Mollweide", "Gall–Peters",
    "Sinusoidal",
  ]

  // That's Lambert's cylindrical projection, whose published mean angle error is 30.9°.
  expect tab.texts(css(".ranking tr:has(.own-row) td"))[..3] == ["Yours", "0.0%", "30.9°"]
  tab.click(css(".ranking th button", text: "Distance"))
  expect tab.texts(css(".ranking td:last-child"))[..2] == ["26.7%", "28.5%"]
}

test "a score that's beyond the chart says so" {
  tab = open_tab("/")
  tab.click("Sinusoidal")
  expect tab.texts(css(".legend")) == ["Yours"]
  for _ in 0..5 { tab.press_in("Length at 0°", "shift+right") }
  expect tab.texts(css(".legend")) == ["Yours, off the chart"]
  keep_as(tab, "Far out")
  expect tab.texts(css(".kept-legend")) == ["My designs, 1 off the chart"]
}

test "a kept design joins the table and the chart, marked apart, and isn't a standard to beat" {
  tab = open_tab("/")
  tab.click("Lock equal area")
  keep_as(tab, "Fair try")
  expect tab.count(css(".ranking tbody tr")) == 9
  expect tab.texts(css(".ranking tr:has(.kept-row) td")) == ["Fair try", "0.0%", "28.0°", "36.2%"]
  expect tab.texts(css(".score-angle small")) == ["beats 4 of 7 standards"]

  // Robinson's angle error is lower than the kept design's, too. 28.0/45 is 0.622.
  start_from(tab, "Robinson")
  expect tab.texts(css(".score-angle small")) == ["beats 4 of 7 standards"]
  expect (tab.attribute(css(".dot.kept"), "style") else "").contains("bottom: 62.2%")
  expect tab.texts(css(".kept-name")) == ["Fair try"]
  expect tab.texts(css(".kept-legend")) == ["My designs"]
}

test "the table has a row for each design of a full list" {
  tab = open_tab("/")
  for at in 0..12 { keep_as(tab, "Try {at}") }
  expect tab.count(css(".ranking tbody tr")) == 20 and tab.count(css(".dot.kept")) == 12
}

test "the chart's key is outside the chart" {
  tab = open_tab("/")
  expect tab.count(css(".mine")) == 2 and tab.count(css(".chart .mine")) == 1
  expect not tab.bounding_box(css(".chart-key")).overlaps(tab.bounding_box(css(".chart")))
}
