import test_tabs { css, open_tab, wait }
import ../helpers { copied_code, keep_as, notices, shown_scores, start_from }

with test_tabs

test "a challenge is ticked for as long as the design meets it" {
  tab = open_tab("/")
  tab.click("Equal Earth")
  tab.click("Lock equal area")
  expect tab.count(css(".met")) == 0
  tab.press_in("Length at 60°", "shift+right")
  expect tab.texts(css(".met strong")) == ["Fair and shapely"]

  // It's announced once, and not again at each change that still meets it.
  tab.press("right")
  expect tab.count(css(".met")) == 1 and tab.count(css(".toast")) == 1
  expect tab.is_visible("Challenge met: Fair and shapely")
  for _ in 0..2 { tab.click("Undo") }
  expect tab.count(css(".met")) == 0
}

test "a challenge that Redo or a link brings back is ticked, but isn't announced" {
  tab = open_tab("/")
  for control in ["Equal Earth", "Lock equal area"] { tab.click(control) }
  tab.press_in("Length at 60°", "shift+right")
  expect shown_scores(tab) == ["0.0%", "26.9°", "37.2%"]
  expect notices(tab) == ["Challenge met: Fair and shapely"]

  wait(10s)
  tab.click("Undo")
  expect tab.count(css(".met")) == 0
  tab.click("Redo")
  expect tab.texts(css(".met strong")) == ["Fair and shapely"] and notices(tab).is_empty()

  friend = open_tab("/#{copied_code(tab)}", browser: "friend")
  expect friend.texts(css(".met strong")) == ["Fair and shapely"]
  expect notices(friend) == ["Opened the projection from the link."]
}

test "a kept design that meets a challenge doesn't meet it for the one that's showing" {
  tab = open_tab("/")
  start_from(tab, "Equal Earth")
  tab.click("Lock equal area")
  tab.press_in("Length at 60°", "shift+right")
  keep_as(tab, "Winner")
  expect tab.count(css(".met")) == 1
  start_from(tab, "Mercator")
  expect tab.count(css(".met")) == 0
}
