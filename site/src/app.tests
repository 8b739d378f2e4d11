import test_tabs { css, open_tab }

with test_tabs

test "the page opens on Robinson's projection, and can start from another" {
  tab = open_tab("/")
  expect tab.texts(css(".starts [aria-pressed=true]")) == ["Robinson"]
  tab.click("Plate carrée")
  expect tab.texts(css(".starts [aria-pressed=true]")) == ["Plate carrée"]

  // That map is twice as wide as it's tall, and 912 pixels is all the width there is.
  outline = tab.attribute(css(".map .outline"), "d") else ""
  expect outline.starts_with("M44,488L") and outline.contains("L44,32L956,32L")
}
