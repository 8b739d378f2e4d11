import random
import test_tabs { BrowserTab, css, open_tab, wait }
import unicode
import ../helpers { copied_code, keep_as, notices, shown_scores, square_grid_tab, start_from }

with test_tabs

test "the cards give the plate carrée's scores, and how many standards each beats" {
  tab = square_grid_tab()
  expect shown_scores(tab) == ["57.1%", "16.8°", "28.5%"]
  expect tab.texts(css(".score small"))
    == ["beats 1 of 7 standards", "beats 5 of 7 standards", "beats 5 of 7 standards"]

  // The root of 57.1/200 is 0.534, 16.8/45 is 0.374, and 28.54/60 is 0.476.
  for (card, left) in [
    (".score-area b", "53.4%"), (".score-angle b", "37.4%"), (".score-distance b", "47.6%"),
  ] {
    expect (tab.attribute(css(card), "style") else "").contains("left: {left}")
  }

  style = tab.attribute(css(".dot.mine"), "style") else ""
  expect style.contains("left: 53.4%") and style.contains("bottom: 37.4%")
}

test "the table ranks the design among the standards, by any score" {
  tab = square_grid_tab()
  tab.click("Lock equal area")
  expect tab.texts(css(".ranking td:first-child")) == [
    "Mercator", "Plate carrée", "Robinson", "Equal Earth", "Yours", "Mollweide", "Gall–Peters",
    "Sinusoidal",
  ]

  // That's Lambert's cylindrical projection, whose published mean angle error is 30.9°.
  expect tab.texts(css(".ranking tr:has(.own-row) td"))[..3] == ["Yours", "0.0%", "30.9°"]
  tab.click(css(".ranking th button", text: "Distance"))
  expect tab.texts(css(".ranking td:last-child"))[..2] == ["26.7%", "28.5%"]
}

test "a challenge is ticked for as long as the design meets it" {
  tab = open_tab("/")
  tab.click("Equal Earth")
  tab.click("Lock equal area")
  expect tab.count(css(".met")) == 0
  tab.press_in("Length at 60°", "shift+right")
  expect tab.texts(css(".met strong")) == ["Fair and shapely"]

  // It's announced once, and not again at each change that still meets it.
  tab.press("right")
  expect tab.count(css(".met")) == 1 and tab.count(css(".toast")) == 1
  expect tab.is_visible("Challenge met: Fair and shapely")
  for _ in 0..2 { tab.click("Undo") }
  expect tab.count(css(".met")) == 0
}

test "a challenge that Redo or a link brings back is ticked, but isn't announced" {
  tab = open_tab("/")
  for control in ["Equal Earth", "Lock equal area"] { tab.click(control) }
  tab.press_in("Length at 60°", "shift+right")
  expect shown_scores(tab) == ["0.0%", "26.9°", "37.2%"]
  expect notices(tab) == ["Challenge met: Fair and shapely"]

  wait(10s)
  tab.click("Undo")
  expect tab.count(css(".met")) == 0
  tab.click("Redo")
  expect tab.texts(css(".met strong")) == ["Fair and shapely"] and notices(tab).is_empty()

  friend = open_tab("/#{copied_code(tab)}", browser: "friend")
  expect friend.texts(css(".met strong")) == ["Fair and shapely"]
  expect notices(friend) == ["Opened the projection from the link."]
}

test "a score that's beyond the chart says so" {
  tab = open_tab("/")
  tab.click("Sinusoidal")
  expect tab.texts(css(".legend")) == ["Yours"]
  for _ in 0..5 { tab.press_in("Length at 0°", "shift+right") }
  expect tab.texts(css(".legend")) == ["Yours, off the chart"]
  keep_as(tab, "Far out")
  expect tab.texts(css(".kept-legend")) == ["My designs, 1 off the chart"]
}

test "a kept design joins the table and the chart, marked apart, and isn't a standard to beat" {
  tab = open_tab("/")
  tab.click("Lock equal area")
  keep_as(tab, "Fair try")
  expect tab.count(css(".ranking tbody tr")) == 9
  expect tab.texts(css(".ranking tr:has(.kept-row) td")) == ["Fair try", "0.0%", "28.0°", "36.2%"]
  expect tab.texts(css(".score-angle small")) == ["beats 4 of 7 standards"]

  // Robinson's angle error is lower than the kept design's, too. 28.0/45 is 0.622.
  start_from(tab, "Robinson")
  expect tab.texts(css(".score-angle small")) == ["beats 4 of 7 standards"]
  expect (tab.attribute(css(".dot.kept"), "style") else "").contains("bottom: 62.2%")
  expect tab.texts(css(".kept-name")) == ["Fair try"]
  expect tab.texts(css(".kept-legend")) == ["My designs"]
}

test "a kept design that meets a challenge doesn't meet it for the one that's showing" {
  tab = open_tab("/")
  start_from(tab, "Equal Earth")
  tab.click("Lock equal area")
  tab.press_in("Length at 60°", "shift+right")
  keep_as(tab, "Winner")
  expect tab.count(css(".met")) == 1
  start_from(tab, "Mercator")
  expect tab.count(css(".met")) == 0
}

test "the table has a row for each design of a full list" {
  tab = open_tab("/")
  for at in 0..12 { keep_as(tab, "Try {at}") }
  expect tab.count(css(".ranking tbody tr")) == 20 and tab.count(css(".dot.kept")) == 12
}

test "the chart's key is outside the chart" {
  tab = open_tab("/")
  expect tab.count(css(".mine")) == 2 and tab.count(css(".chart .mine")) == 1
  expect not tab.bounding_box(css(".chart-key")).overlaps(tab.bounding_box(css(".chart")))
}

test "a name that's too long for the chart keeps its end, on a phone too" {
  tab = open_tab("/")
  tab.resize(each(1280, 360), 800)
  keep_as(tab, "Wider shoulders, take 1")
  start_from(tab, "Mollweide")
  keep_as(tab, "Wider shoulders, take 2")
  wait(100ms)
  for at, shown in tab.texts(css(".kept-name")) {
    expect shown.starts_with("Wid") and shown.ends_with("…take {at + 1}")
  }

  expect not tab.overflows_horizontally(css(".kept-name"))
  room = 0.3 * tab.bounding_box(css(".chart")).width
  expect tab.bounding_boxes(css(".kept-name")).map(label => label.width <= room) == [true, true]
}

// The browser orders and joins the letters of each of these by themselves.
fn name_pieces(tab: BrowserTab) -> List<Text> {
  tab.texts(css(":is(.kept-name, .kept-name *):not(:has(*))"))
}

test "a name that fits the chart is drawn in one piece, in any script" {
  tab = open_tab("/")
  tab.resize(1400, 900)
  names: List<Text> = ["خريطة Robinson", "מפה Mollweide", "الإسقاط المتوازن"]
  for name in names { keep_as(tab, name) }
  expect name_pieces(tab) == names

  keep_as(tab, "Equal area attempt 10 (wide)")
  long = name_pieces(tab)[3]
  expect long.starts_with("Equal area") and long.ends_with("…(wide)")
}

const words: List<Text> = [
  "خريطة",
  "المتوازن",
  "מפה",
  "ירושלים",
  "Robinson",
  "WWWWWW",
  "ill",
  "12",
  "(2)",
  "世界地図",
  "🇫🇷🇩🇪",
  "e\u{301}te\u{301}",
]

fn random_name(number: Int, edit dice: random.Rng) -> Text {
  var name = ""
  for _ in 0..=dice.below(4) {
    name.add(words[dice.below(words.size)] + ["", " "][dice.below(2)])
  }

  "{name}{number}"
}

// Whether it's some whole characters from each end of the name, with an ellipsis between them.
fn lacks_only_middle(shown: Str, name: Str) -> Bool {
  (start, some(end)) = shown.cut_text("…") else return false
  0 < start.size < name.size - end.size < name.size
    and name.starts_with(start)
    and name.ends_with(end)
    and [start.size, name.size - end.size].all(cut => unicode.grapheme_start(name, cut) == cut)
}

test "any name is one piece on the chart, and loses its middle only for want of room" {
  set_time_limit(120s)
  var dice = random.new(u64(each(0..2)))
  tab = open_tab("/")
  names = List.filled_by(12, number => random_name(number, edit dice))
  for name in names { keep_as(tab, name) }
  for width in [320, 1400, 700, 390] {
    tab.resize(width, 900)
    wait(100ms)
    pieces = name_pieces(tab)
    expect pieces.size == names.size
    expect not tab.overflows_horizontally(css(".kept-name, .kept-name *"))

    // No one character here is 30 px wide.
    room = 0.3 * tab.bounding_box(css(".chart")).width
    for at, label in tab.bounding_boxes(css(".kept-name")) {
      expect label.width <= room
      if pieces[at] == names[at] { continue }
      expect lacks_only_middle(pieces[at], names[at]) and label.width > room - 30.0
    }
  }
}

test "a renamed design's label follows, and what's left of it runs the same way as the whole" {
  tab = open_tab("/")
  tab.resize(320, 900)
  keep_as(tab, "Mine")
  expect tab.attribute(css(".kept-name span"), "dir") == "ltr"
  helpers.rename_to(tab, "Mine", "2027-01-09 מפה Mollweide")
  wait(100ms)
  [shown] = name_pieces(tab) else panic("there's one design")
  expect shown.starts_with("2") and shown.ends_with("…lweide") and not shown.contains("מ")
  expect tab.attribute(css(".kept-name span"), "dir") == "rtl"
}
