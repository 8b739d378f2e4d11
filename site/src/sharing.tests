import test_tabs { BrowserTab, css, open_tab }
import ./helpers { chosen_start, copied_code, notices, reading, shown_scores, square_grid_tab }

with test_tabs

// A link to Lambert's cylindrical projection, with area locked.
fn friends_link() -> Text {
  friend = open_tab("/", browser: "friend")
  friend.click("Plate carrée")
  friend.click("Lock equal area")
  code = copied_code(friend)
  expect friend.is_visible("Copied a link to this projection.")
  "/#{code}"
}

fn shows_lambert(tab: BrowserTab) -> Bool {
  reading(tab, "Length at 60°") == "1.00"
    and reading(tab, "Spacing at 60°") == "0.50"
    and tab.is_checked("Lock equal area")
}

test "the design is still there after a reload, and so is an Undo or a Redo" {
  tab = square_grid_tab()
  tab.click("Lock equal area")
  tab.reload()
  expect shows_lambert(tab)
  tab.click("Mercator")
  tab.click("Undo")
  tab.reload()
  expect shows_lambert(tab)
  for button in ["Mercator", "Undo", "Redo"] { tab.click(button) }
  tab.reload()
  expect chosen_start(tab) == ["Mercator"]
}

test "a link opens its design, and Undo brings one's own back" {
  link = friends_link()
  square_grid_tab().close()
  tab = open_tab(link)
  expect shows_lambert(tab)
  tab.click("Undo")
  expect chosen_start(tab) == ["Plate carrée"]
}

test "a link's map outlasts reloads without being saved, and one Undo brings one's own back" {
  friend = open_tab("/", browser: "friend")
  friend.press_in("Length at 45°", "shift+right")
  link = "/#{copied_code(friend)}"
  square_grid_tab().close()
  tab = open_tab(link)
  for _ in 0..2 {
    tab.reload()
    expect shown_scores(tab) == ["21.6%", "22.5°", "29.6%"]
  }

  expect chosen_start(open_tab("/")) == ["Plate carrée"]
  tab.click("Undo")
  expect chosen_start(tab) == ["Plate carrée"] and tab.is_disabled("Undo")
  tab.reload()
  expect chosen_start(tab) == ["Plate carrée"]
}

test "going back and forth to a link, or undoing a change to it, leaves one's own design saved" {
  link = friends_link()
  square_grid_tab().close()
  tab = open_tab(link)
  for button in each(["Undo", "Redo"], ["Mercator", "Undo"]) { tab.click(button) }
  expect shows_lambert(tab)
  tab.close()
  expect chosen_start(open_tab("/")) == ["Plate carrée"]
}

test "leaving a link by Undo doesn't save an old design over another tab's newer one" {
  link = friends_link()
  working = square_grid_tab()
  looking = open_tab(link)
  working.click("Mollweide")
  working.close()
  looking.click("Undo")
  looking.close()
  expect chosen_start(open_tab("/")) == ["Mollweide"]
}

test "changes to a design from a link survive a reload" {
  tab = open_tab(friends_link())
  tab.press_in("Length at 0°", "shift+left")
  tab.reload()
  expect reading(tab, "Length at 0°") == "0.90"
}

test "a link that was cut short is reported, and changes nothing" {
  link = friends_link()
  tab = square_grid_tab()
  tab.visit(link[..300])
  expect tab.is_visible("That link is damaged, so it wasn't opened.")
  expect chosen_start(tab) == ["Plate carrée"]
}

test "a tab's damaged design gives way to the saved one, and that to Robinson's projection" {
  tab = square_grid_tab()
  damaged = each(`"AAAA"`, "[1, 2")
  tab.store(:session, "bend-a-world-map.tab-design", damaged)
  tab.reload()
  expect chosen_start(tab) == ["Plate carrée"]

  tab.store(:session, "bend-a-world-map.tab-design", damaged)
  tab.store(:local, "bend-a-world-map.design", damaged)
  tab.reload()
  expect chosen_start(tab) == ["Robinson"]
}

test "a damaged link's map that was stored for a reload gives way to one's own, quietly" {
  tab = square_grid_tab()
  tab.store(:session, "bend-a-world-map.tab-link", each(`"AAAA"`, "AAAA"))
  tab.reload()
  expect chosen_start(tab) == ["Plate carrée"] and tab.is_disabled("Undo")
  expect notices(tab).is_empty()
}

test "a link to the design that's showing opens, but isn't a step" {
  tab = open_tab("/")
  tab.visit("/#{copied_code(tab)}")
  expect tab.is_visible("Opened the projection from the link.") and tab.is_disabled("Undo")
}

test "two tabs keep their own designs, and the last change is the one that's saved" {
  first = square_grid_tab()
  second = open_tab("/")
  second.click("Mollweide")
  expect chosen_start(first) == ["Plate carrée"]
  first.click("Lock equal area")
  expect chosen_start(second) == ["Mollweide"] and shows_lambert(open_tab("/"))
}

test "a tab that's reloaded still has its own design, whatever another tab has saved since" {
  first = square_grid_tab()

  // The design may have been made in this tab, or on an earlier visit.
  working = if each(true, false) { first } else { open_tab("/") }
  open_tab("/").click("Mollweide")
  working.reload()
  expect chosen_start(working) == ["Plate carrée"]
  expect chosen_start(open_tab("/")) == ["Mollweide"]
}

test "arrow keys that bring a link's map back as it was leave one's own design saved" {
  link = friends_link()
  square_grid_tab().close()
  tab = open_tab(link)
  tab.press_in("Length at 0°", "shift+left")
  expect reading(open_tab("/"), "Length at 0°") == "0.90"
  tab.press("shift+right")
  expect shows_lambert(tab) and chosen_start(open_tab("/")) == ["Plate carrée"]
  tab.click("Undo")
  expect chosen_start(tab) == ["Plate carrée"]
}

test "a reload in the middle of a drag shows the map from before it, and isn't taken for a link" {
  tab = square_grid_tab()
  helpers.pull(tab, "Length at 45°", -40.0, 0.0)
  tab.reload()
  expect chosen_start(tab) == ["Plate carrée"] and tab.is_disabled("Undo")
}

// What follows the `#` in Robinson's link.
fn robinsons_code() -> Text { copied_code(open_tab("/", browser: "friend")) }

test "Robinson's link opens, but not with its 245th character changed" {
  code = robinsons_code()
  tab = square_grid_tab()
  tab.visit("/#{code[..244]}A{code[245..]}")
  expect tab.is_visible("That link is damaged, so it wasn't opened.")
  expect chosen_start(tab) == ["Plate carrée"]
  tab.visit("/#{code}")
  expect shown_scores(tab) == ["19.4%", "21.2°", "26.7%"]
}

test "a link that's damaged in any way is reported, and changes nothing" {
  set_time_limit(120s)
  code = robinsons_code()
  (at, skipped) = each([0, 3, 8, 9, 500, code.size - 1].flat_map(at => [(at, 0), (at, 1)]))
  tab = square_grid_tab()

  // The browser and the router give some of these a meaning of their own.
  for other in ["B", "%", "#", "?", ".", "é", ""] {
    damaged = "{code[..at]}{other}{code[at + skipped..]}"
    if damaged == code { continue }
    tab.visit("/#{damaged}")
    expect tab.texts(css(".toast")).all(it => it.contains("That link is damaged"))
    tab.click("Dismiss")
    expect chosen_start(tab) == ["Plate carrée"]
  }

  tab.click("Undo")
  expect chosen_start(tab) == ["Robinson"] and tab.is_disabled("Undo")
}
