import test_tabs { BrowserTab, css, open_tab, role, wait }
import ../helpers {
  answer, chosen_start, copied_link, delete_entry, keep_as, kept_names, map_title, rename_to,
  start_from,
}

with test_tabs

// Robinson's lengths, with equal area locked.
fn tab_with_fair_try() -> BrowserTab {
  tab = open_tab("/")
  tab.click("Lock equal area")
  keep_as(tab, "  Fair try ")
  tab
}

// An entry's three scores, and then its label if it has one.
fn figures(tab: BrowserTab, position: Int) -> List<Text> {
  tab.texts(css(".entry:nth-child({position}) :is(dd, .earned)"))
}

fn problem(tab: BrowserTab) -> Text { tab.texts(css("#name-problem")).join("") }

test "a kept design is listed, outlasts a reload, and opens with its lock as one step" {
  tab = tab_with_fair_try()
  expect kept_names(tab) == ["Fair try"] and map_title(tab) == "Fair try"
  expect figures(tab, 1) == ["0.0%", "28.0°", "36.2%", "Equal area"]
  expect tab.attribute(css(".entry .open path"), "d") == tab.attribute(css(".map .outline"), "d")
  link = copied_link(tab)

  start_from(tab, "Mercator")
  tab.reload()
  tab.click("Open Fair try")
  expect tab.is_checked("Lock equal area") and copied_link(tab) == link
  tab.click("Undo")
  expect map_title(tab) == "Mercator" and not tab.is_checked("Lock equal area")
  expect tab.is_disabled("Undo")
}

test "the title is an entry's name only while the design is that entry's" {
  tab = tab_with_fair_try()
  tab.click("Open Fair try")
  tab.press_in("Length at 45°", "right")
  expect map_title(tab) == "Your projection"
  expect figures(tab, 1) == ["0.0%", "28.0°", "36.2%", "Equal area"]
  tab.press("left")
  expect map_title(tab) == "Fair try"
  tab.click("Lock equal area")
  expect map_title(tab) == "Your projection"
}

test "the oldest match is the title, even over a standard, and an unlocked entry unlocks" {
  tab = open_tab("/")
  start_from(tab, "Mollweide")
  for name in ["Older", "Newer"] { keep_as(tab, name) }
  tab.click("Lock equal area")
  expect map_title(tab) == "Mollweide"
  tab.click("Open Newer")
  expect map_title(tab) == "Older" and not tab.is_checked("Lock equal area")
  expect chosen_start(tab) == ["Mollweide"] and figures(tab, 2).last() == "Equal area"
}

test "a name that's refused says why, and can be corrected" {
  (name, reason) = each(
    ("   ", "A name needs at least one character that isn't a space."),
    ("robinson", "That's the name of a standard projection. Choose another."),
    ("yours", "“Yours” stands for the design that's showing. Choose another name."),
    ("a".repeat(41), "A name can have at most 40 characters."),
  )

  tab = open_tab("/")
  keep_as(tab, name)
  expect problem(tab) == reason and kept_names(tab).is_empty()
  tab.type("Name", "a".repeat(40))
  expect problem(tab) == ""
  tab.press("enter")
  expect kept_names(tab) == ["a".repeat(40)] and tab.count(role(:dialog)) == 0
}

test "keeping under a name in use asks, and then replaces that entry in its place" {
  tab = tab_with_fair_try()
  keep_as(tab, "Second")
  start_from(tab, "Plate carrée")
  keep_as(tab, "FAIR TRY")
  expect tab.is_visible("Replace “Fair try”?")
  answer(tab, "Cancel")
  expect kept_names(tab) == ["Fair try", "Second"] and figures(tab, 1)[0] == "0.0%"

  tab.click("Keep")
  answer(tab, "Replace")
  expect kept_names(tab) == ["FAIR TRY", "Second"]
  expect figures(tab, 1) == ["57.1%", "16.8°", "28.5%"] and figures(tab, 2)[0] == "0.0%"
}

test "an entry can be renamed, though not to another's name" {
  tab = tab_with_fair_try()
  start_from(tab, "Mercator")
  keep_as(tab, "Second")
  rename_to(tab, "Second", "fair TRY")
  expect problem(tab) == "Another of your designs has that name."
  tab.press("escape")
  expect kept_names(tab) == ["Fair try", "Second"]

  rename_to(tab, "Second", "SECOND")
  rename_to(tab, "Fair try", "Zed")
  expect kept_names(tab) == ["Zed", "SECOND"] and map_title(tab) == "SECOND"
  expect figures(tab, 1) == ["0.0%", "28.0°", "36.2%", "Equal area"]
}

test "deleting asks first, and leaves the map as it is" {
  tab = tab_with_fair_try()
  link = copied_link(tab)
  tab.click("Delete Fair try")
  expect tab.is_visible("Delete “Fair try”?")
  answer(tab, "Cancel")
  expect kept_names(tab) == ["Fair try"]
  delete_entry(tab, "Fair try")
  expect kept_names(tab).is_empty() and map_title(tab) == "Your projection"
  expect copied_link(tab) == link
}

test "a thirteenth design is refused until one is deleted, and then comes last" {
  tab = open_tab("/")
  names = List.filled_by(12, at => "Try {12 - at}")
  for name in names { keep_as(tab, name) }
  start_from(tab, "Plate carrée")
  keep_as(tab, "New")
  expect problem(tab) == "My designs is full, at 12. Delete one, or use its name to replace it."
  expect kept_names(tab) == names

  tab.type("Name", "Try 10")
  tab.press("enter")
  answer(tab, "Replace")
  expect kept_names(tab) == names and figures(tab, 3)[0] == "57.1%"
  delete_entry(tab, "Try 12")
  keep_as(tab, "New")
  expect kept_names(tab) == names[1..] + ["New"]
}

test "keeping, opening, renaming and deleting all work by keyboard, and keep the focus" {
  tab = open_tab("/")
  tab.press_in("Keep design", "enter")
  expect tab.is_focused("Name")
  for key in ["a", "enter"] { tab.press(key) }
  expect tab.is_focused("Keep design")

  start_from(tab, "Mercator")
  tab.press_in("Open a", "enter")
  expect map_title(tab) == "a"
  for key in ["tab", "enter"] { tab.press(key) }
  expect tab.is_focused("Name") and tab.value("Name") == "a"
  tab.type("Name", "b")
  tab.press("enter")
  expect tab.is_focused("Rename b")
  for key in ["tab", "enter"] { tab.press(key) }
  tab.press_in(css(".confirm button", text: "Delete"), "enter")
  expect kept_names(tab).is_empty() and tab.is_focused(css(".my-designs"))
}

test "the longest name fits a phone, and opening its entry there brings the map into sight" {
  tab = open_tab("/")
  tab.resize(360, 740)
  name = "W".repeat(40)
  for _ in 0..2 { keep_as(tab, name) }
  expect not tab.overflows_horizontally(css(".confirm"))
  answer(tab, "Replace")
  expect not tab.overflows_horizontally(css("html"))

  tab.click("Open {name}")
  wait(1s)
  expect 0.0 <= tab.bounding_box(css(".map")).y < 400.0
}

test "an entry that's only a little off equal area doesn't have the label" {
  tab = open_tab("/")
  start_from(tab, "Equal Earth")
  tab.press_in("Length at 60°", "right")
  keep_as(tab, "Nearly")
  expect figures(tab, 1) == ["0.4%", "28.6°", "36.9%"]
  expect tab.is_visible("Area is over 1% out at 29 of 90 checked latitudes")
}
