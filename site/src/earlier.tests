// What people already have. All of this text was written by the page before links had a checksum.
import test_tabs { BrowserTab, open_blank_tab }
import ./helpers { chosen_start, kept_names, map_title, start_from }

with test_tabs

const robinson: Text =
  "AQAADPM8AAzyuAAM8gIADPEXAAzv9QAM7pgADOz-AAzrJAAM6QcADOamAAzj_AAM4QIADN28AAzaKQAM1kcADNIV"
    + "AAzNcQAMyIIADMNPAAy93wAMuDkADLLAAAytBwAMpv0ADKCUAAyZuQAMkioADIoXAAyBewAMeFUADG6gAAxkPgAM"
    + "WU0ADE3RAAxBzgAMNUUADChYAAwa5QAMDOsAC_5mAAvvUgAL33gAC88XAAu-NgALrN8AC5sdAAuJTAALdw4AC2RW"
    + "AAtRGQALPUsACyiVAAsTSgAK_XIACucUAArQOQAKuOgACqEoAAqI_wAKcHMACleMAAo-YwAKJOYACgsZAAnw_gAJ"
    + "1pUACbwjAAmhWQAJhicACWp_AAlOVAAJMZkACRQ-AAj2MwAI12kACLfRAAiWJAAIc9oACFExAAguaQAIC8EAB-nK"
    + "AAfIXAAHp6MAB4fKAAdo-gAHS2AABy8lAAcUdAAG-3kABuReAA6o_QAOqP0ADqj9AA6o_QAOqP0ADqj9AA6o_QAO"
    + "qP0ADqj9AA6o_QAOqP0ADqj9AA6o_QAOqP0ADqj9AA6o_QAOqP0ADqj9AA6o_QAOqP0ADqj9AA6o_QAOqP0ADqj9"
    + "AA6o_QAOqP0ADqj9AA6o_QAOqP0ADqj9AA6q7QAOqnEADql5AA6oBQAOphYADqSiAA6hfAAOnZwADpkCAA6TrwAO"
    + "jaEADobaAA5_WAAOdx0ADm4nAA5lcAAOWsgADk8pAA5CkgAONQMADiZ8AA4W_QAOBoYADfUXAA3isAANz1EADbr6"
    + "AA2lrAANj2UADXgmAA1g6AANR3wADSzZAA0RAQAM8_MADNanAAy27wAMlcMADHMjAAxPDwAML1cADAboAAvbkAAL"
    + "rVEAC3wqAAtq-QALK0sACt_-AAqJEQAKJoYACa2zAAk2kwAItn0ACC1xAAebcAAHAHoABlyOAAWvrQAE-dYABDsK"

const locked_equal_earth: Text =
  "AQEADSVrAA0lLAANJHAADSM3AA0hgAANH00ADRycAA0ZbgANFcMADRGcAA0M-AANB9cADQI7AAz8IwAM9Y8ADO6A"
    + "AAzm9gAM3vIADNZzAAzNegAMxAgADLodAAyvugAMpN4ADJmLAAyNwQAMgYEADHTKAAxnnwAMWf4ADEvqAAw9YgAM"
    + "LmcADB77AAwPHQAL_s4AC-4QAAvc4wALy0gAC7k_AAumywALk-sAC4ChAAts7gALWNMAC0RSAAsvbQALGiQACwR6"
    + "AArucgAK2AwACsFNAAqqOAAKks4ACnsWAApjEgAKSsgACjI-AAoZeQAKAIEACeddAAnOFgAJtLUACZtEAAmB0AAJ"
    + "aGUACU8QAAk14AAJHOQACQQvAAjr0QAI094ACLxqAAiliQAIj1IACHnaAAhlOAAIUYIACD7QAAgtOQAIHNIACA2w"
    + "AAf_6QAH85AAB-i1AAffagAH17sAB9G1AAfNYQAHysUAB8nmABG10QARtRgAEbOmABGxfAARrpgAEar7ABGmowAR"
    + "oZIAEZvFABGVPQARjfkAEYX4ABF9OAARc7gAEWl5ABFeeAARUrMAEUYrABE43QARKscAERvnABEMOwAQ-8QAEOp8"
    + "ABDYYwAQxXYAELGzABCdFgAQh54AEHFGABBaDAAQQe8AECjoABAO9QAP9BIAD9g7AA-7bAAPnaAAD37UAA9fAAAP"
    + "PiIADxwzAA75LQAO1QsADq_FAA6JUwAOYa8ADjjSAA4OsgAN40UADbaCAA2IXAANWMwADSfCAAz1MQAMwQwADItC"
    + "AAxTwwAMGn4AC99fAAuiVAALY0YACyIeAArexwAKmScAClEmAAoGqgAJuZkACWnaAAkXUgAIwewACGmOAAgOJgAH"
    + "r6EAB03xAAbpDwAGgPYABhWoAAWnLgAFNZkABMEFAARJlAADz3AAA1LRAALT9AACUyAAAdClAAFM2QAAyBgAAELD"

fn entry(order: Int, name: Str, code: Str, checksum: Int) -> Text {
  "\{'order':{order},'name':'{name}','code':'{code}','checksum':{checksum}\}".replace("'", `"`)
}

fn expect_to_show(tab: BrowserTab, standard: Str, is_locked: Bool) {
  expect chosen_start(tab) == [standard] and tab.is_checked("Lock equal area") == is_locked
  expect not tab.screen().contains("damaged")
}

test "earlier links, saved designs and kept designs open as they were" {
  tab = open_blank_tab()
  tab.store(:local, "bend-a-world-map.design", "\"{locked_equal_earth}\"")
  tab.visit("/")
  tab.store(:unsent, "bend-a-world-map.kept.a", entry(1, "Old Robinson", robinson, 3964286336))
  tab.store(
    :unsent,
    "bend-a-world-map.kept.b",
    entry(2, "Old Earth", locked_equal_earth, 1767855208),
  )
  tab.reload()
  expect_to_show(tab, "Equal Earth", true)
  expect kept_names(tab) == ["Old Robinson", "Old Earth"]

  for (name, code, standard, is_locked) in [
    ("Old Robinson", robinson, "Robinson", false),
    ("Old Earth", locked_equal_earth, "Equal Earth", true),
  ] {
    tab.click("Open {name}")
    expect_to_show(tab, standard, is_locked)
    start_from(tab, "Mercator")
    tab.visit("/#{code}")
    expect_to_show(tab, standard, is_locked)
    expect map_title(tab) == name
  }
}
