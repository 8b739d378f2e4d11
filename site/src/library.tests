import test_tabs { BrowserTab, css, open_tab, wait }
import ./helpers {
  answer, chosen_start, copied_link, delete_entry, keep_as, kept_names, link_to, map_title,
  rename_to, start_from,
}
import ./rules/standards { Standard }

with test_tabs

// A tab that has kept each of these standards, under the name beside it.
fn tab_with(designs: [(Str, Str)]) -> BrowserTab {
  tab = open_tab("/")
  for (name, standard) in designs {
    start_from(tab, standard)
    keep_as(tab, name)
  }

  tab
}

fn expect_to_open(tab: BrowserTab, name: Str, standard: Str) {
  tab.click("Open {name}")
  expect chosen_start(tab) == [standard]
}

fn key_of(tab: BrowserTab, name: Str) -> Text {
  tab.stored_keys(:unsent)
      .first_where(key => (tab.stored(:unsent, key) else "").contains(`"` + name + `"`))
    else panic("that entry isn't stored")
}

const not_stored = "This browser couldn't store the change, so it wasn't made."

test "two tabs show each other's changes, and Undo doesn't bring an entry back" {
  (first, second) = (tab_with([("One", "Mollweide")]), open_tab("/"))
  start_from(second, "Mercator")
  keep_as(second, "Two")
  expect kept_names(first) == ["One", "Two"] and kept_names(second) == ["One", "Two"]

  second.click("Open One")
  delete_entry(first, "One")
  expect kept_names(second) == ["Two"] and map_title(second) == "Mollweide"
  for tab in [first, second] {
    tab.click("Undo")
    expect kept_names(first) == ["Two"] and kept_names(second) == ["Two"]
  }
}

test "keeping a link's design doesn't make it the one that the page reopens with" {
  tab = open_tab("/")
  start_from(tab, "Mollweide")
  tab.press_in("Length at 45°", "shift+right")
  bent = copied_link(tab)
  tab.visit(link_to(Standard.sinusoidal.projection()))
  keep_as(tab, "Friend")
  tab.close()

  next = open_tab("/")
  expect copied_link(next) == bent and kept_names(next) == ["Friend"]
  expect_to_open(next, "Friend", "Sinusoidal")
}

test "a damaged entry is left out with a notice, and is never written over" {
  tab = tab_with([("One", "Mollweide"), ("Two", "Mercator"), ("Three", "Sinusoidal")])
  expect tab.count(css(".my-designs .alert")) == 0
  key = key_of(tab, "Two")
  sound = tab.stored(:unsent, key) else ""
  damaged = each("", "[1, 2", sound[..500], sound.replace("AQAA", "AQEA"))
  tab.store(:unsent, key, damaged)
  if each(true, false) { tab.reload() }
  expect kept_names(tab) == ["One", "Three"]
  expect tab.is_visible("Left out 1 damaged design that couldn't be read.")
  expect_to_open(tab, "One", "Mollweide")
  expect_to_open(tab, "Three", "Sinusoidal")

  keep_as(tab, "Two")
  expect kept_names(tab) == ["One", "Three", "Two"] and tab.stored(:unsent, key) == damaged
}

test "a change that can't be stored says so, isn't shown, and can be tried again" {
  tab = tab_with([("One", "Mollweide")])
  start_from(tab, "Mercator")
  tab.set_storage_full(true)
  change = each("keep", "replace", "rename")
  if change == "rename" { rename_to(tab, "One", "Two") }
  if change == "keep" { keep_as(tab, "Two") }
  if change == "replace" {
    keep_as(tab, "ONE")
    answer(tab, "Replace")
  }

  expect tab.is_visible(not_stored) and kept_names(tab) == ["One"] and map_title(tab) == "Mercator"
  expect_to_open(open_tab("/"), "One", "Mollweide")

  tab.set_storage_full(false)
  tab.type("Name", "Three")
  tab.press("enter")
  expect kept_names(tab).last() == "Three"
}

test "an entry can be deleted to make room when storage is full" {
  tab = tab_with([("One", "Mollweide")])
  tab.set_storage_full(true)
  delete_entry(tab, "One")
  tab.reload()
  expect kept_names(tab).is_empty()
}

test "a yes doesn't cover a design that another tab has put there since the question" {
  (tab, other) = (tab_with([("One", "Mollweide")]), open_tab("/"))
  button = each("Replace", "Delete")
  if button == "Replace" { keep_as(tab, "One") } else { tab.click("Delete One") }
  start_from(other, "Mercator")
  keep_as(other, "One")
  answer(other, "Replace")

  answer(tab, button)
  expect tab.has_text(css(".confirm"), "Another tab has just changed it.")
  expect_to_open(other, "One", "Mercator")
  answer(tab, button)
  expect kept_names(other) == if button == "Replace" { ["One"] } else { [] }
  expect map_title(other) == "Mercator"
}

test "an entry that's renamed during the question isn't replaced under its old name" {
  (tab, other) = (tab_with([("One", "Mollweide")]), open_tab("/"))
  start_from(tab, "Mercator")
  keep_as(tab, "One")
  rename_to(other, "One", "Safe")
  answer(tab, "Replace")
  expect kept_names(tab) == ["Safe", "One"]
  expect_to_open(tab, "Safe", "Mollweide")
}

test "a yes to deleting doesn't take a new entry that has the old one's name" {
  (tab, other) = (tab_with([("One", "Mollweide")]), open_tab("/"))
  tab.click("Delete One")
  delete_entry(other, "One")
  keep_as(other, "One")
  answer(tab, "Delete")
  expect kept_names(tab) == ["One"] and tab.count(css(".confirm")) == 0
}

test "renaming neither brings back a deleted entry, nor the design that one used to have" {
  (tab, other) = (tab_with([("One", "Mollweide"), ("Two", "Sinusoidal")]), open_tab("/"))
  tab.click("Rename One")
  keep_as(other, "One")
  answer(other, "Replace")
  tab.type("Name", "First")
  tab.press("enter")
  expect_to_open(tab, "First", "Sinusoidal")

  tab.click("Rename Two")
  delete_entry(other, "Two")
  tab.press("enter")
  expect tab.is_visible("That design has been deleted in another tab.")
  expect kept_names(other) == ["First"]
}

fn store_unheard(tab: BrowserTab, id: Str, order: Int, name: Str) {
  entry = Entry { id, order, name, design: Design(Standard.mercator.projection()) }
  tab.store(:unsent, prefix + id, entry_code.write(entry), is_heard: false)
}

test "a tab that has missed another's entry doesn't lose it or reuse its name" {
  tab = tab_with([("One", "Mollweide")])
  store_unheard(tab, "missed", 2, "Missed")
  if each(true, false) {
    keep_as(tab, "missed")
    expect tab.is_visible("Replace “Missed”?")
  } else {
    rename_to(tab, "One", "missed")
    expect tab.is_visible("Another of your designs has that name.")
  }

  expect kept_names(tab) == ["One", "Missed"]
}

test "if two tabs take the last place and the same name at once, both entries stay" {
  tab = open_tab("/")
  for order in 1..=11 { store_unheard(tab, "id-{order}", order, "Try {order}") }
  for id in ["b", "a"] { store_unheard(tab, id, 12, "Last") }
  tab.reload()
  expect kept_names(tab)[9..] == ["Try 10", "Try 11", "Last", "Last"]
  keep_as(tab, "More")
  expect kept_names(tab).size == 13
}

// This area is copied to IndexedDB, to be put back after a crash. `--browser` tries the real one.
test "an old copy doesn't undo a deletion or a replacement, in any tab" {
  set_time_limit(120s)
  (tab, other) = (tab_with([("One", "Mollweide"), ("Two", "Sinusoidal")]), open_tab("/"))
  wait(5s)
  delete_entry(tab, "One")
  start_from(other, "Mercator")
  keep_as(other, "Two")
  answer(other, "Replace")
  wait(each(0s, 5s))
  for closing in [tab, other] { closing.close() }

  next = open_tab("/")
  wait(5s)
  expect kept_names(next) == ["Two"]
  expect_to_open(next, "Two", "Mercator")
}
