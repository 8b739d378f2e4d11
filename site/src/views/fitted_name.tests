import random
import test_tabs { BrowserTab, css, open_tab, wait }
import unicode
import ../helpers { keep_as, start_from }

with test_tabs

test "a name that's too long for the chart keeps its end, on a phone too" {
  tab = open_tab("/")
  tab.resize(each(1280, 360), 800)
  keep_as(tab, "Wider shoulders, take 1")
  start_from(tab, "Mollweide")
  keep_as(tab, "Wider shoulders, take 2")
  wait(100ms)
  for at, shown in tab.texts(css(".kept-name")) {
    expect shown.starts_with("Wid") and shown.ends_with("…take {at + 1}")
  }

  expect not tab.overflows_horizontally(css(".kept-name"))
  room = 0.3 * tab.bounding_box(css(".chart")).width
  expect tab.bounding_boxes(css(".kept-name")).map(label => label.width <= room) == [true, true]
}

// The browser orders and joins the letters of each of these by themselves.
fn name_pieces(tab: BrowserTab) -> List<Text> {
  tab.texts(css(":is(.kept-name, .kept-name *):not(:has(*))"))
}

test "a name that fits the chart is drawn in one piece, in any script" {
  tab = open_tab("/")
  tab.resize(1400, 900)
  names: List<Text> = ["خريطة Robinson", "מפה Mollweide", "الإسقاط المتوازن"]
  for name in names { keep_as(tab, name) }
  expect name_pieces(tab) == names

  keep_as(tab, "Equal area attempt 10 (wide)")
  long = name_pieces(tab)[3]
  expect long.starts_with("Equal area") and long.ends_with("…(wide)")
}

const words: List<Text> = [
  "خريطة",
  "المتوازن",
  "מפה",
  "ירושלים",
  "Robinson",
  "WWWWWW",
  "ill",
  "12",
  "(2)",
  "世界地図",
  "🇫🇷🇩🇪",
  "e\u{301}te\u{301}",
]

fn random_name(number: Int, edit dice: random.Rng) -> Text {
  var name = ""
  for _ in 0..=dice.below(4) {
    name.add(words[dice.below(words.size)] + ["", " "][dice.below(2)])
  }

  "{name}{number}"
}

// Whether it's some whole characters from each end of the name, with an ellipsis between them.
fn lacks_only_middle(shown: Str, name: Str) -> Bool {
  (start, some(end)) = shown.cut_text("…") else return false
  0 < start.size < name.size - end.size < name.size
    and name.starts_with(start)
    and name.ends_with(end)
    and [start.size, name.size - end.size].all(cut => unicode.grapheme_start(name, cut) == cut)
}

test "any name is one piece on the chart, and loses its middle only for want of room" {
  set_time_limit(120s)
  var dice = random.new(u64(each(0..2)))
  tab = open_tab("/")
  names = List.filled_by(12, number => random_name(number, edit dice))
  for name in names { keep_as(tab, name) }
  for width in [320, 1400, 700, 390] {
    tab.resize(width, 900)
    wait(100ms)
    pieces = name_pieces(tab)
    expect pieces.size == names.size
    expect not tab.overflows_horizontally(css(".kept-name, .kept-name *"))

    // No one character here is 30 px wide.
    room = 0.3 * tab.bounding_box(css(".chart")).width
    for at, label in tab.bounding_boxes(css(".kept-name")) {
      expect label.width <= room
      if pieces[at] == names[at] { continue }
      expect lacks_only_middle(pieces[at], names[at]) and label.width > room - 30.0
    }
  }
}

test "a renamed design's label follows, and what's left of it runs the same way as the whole" {
  tab = open_tab("/")
  tab.resize(320, 900)
  keep_as(tab, "Mine")
  expect tab.attribute(css(".kept-name span"), "dir") == "ltr"
  helpers.rename_to(tab, "Mine", "2027-01-09 מפה Mollweide")
  wait(100ms)
  [shown] = name_pieces(tab) else panic("there's one design")
  expect shown.starts_with("2") and shown.ends_with("…lweide") and not shown.contains("מ")
  expect tab.attribute(css(".kept-name span"), "dir") == "rtl"
}
