import test_tabs { css, open_tab, wait }
import ../helpers { notices, reading, shown_scores, square_grid_tab }

with test_tabs

test "the download has the design as it's been bent, and matches what the dialog shows" {
  tab = square_grid_tab()
  tab.press_in("Length at 0°", "shift+left")
  tab.click("Export table")
  expect tab.texts(css(".preview td"))[..6]
    == ["0", "0.90000", "1.000", "2.82743", "0.00000", "0.900"]

  tab.click("Download CSV")
  [file] = tab.downloads() else panic("there should be one download")
  lines = file.text().lines()
  expect file.name == "projection-parallels-5.csv" and lines.size == 20
  expect lines[0] == "latitude,length,spacing,x_at_edge,y,area_scale"
  expect lines[1] == "0,0.90000,1.000,2.82743,0.00000,0.900"
  expect lines[13] == "60,1.00000,1.000,3.14159,1.04720,2.000"
}

test "the grid's points can be exported instead, and the dialog closes" {
  tab = square_grid_tab()
  tab.click("Export table")
  tab.type("Rows", "Grid points, every 15°")
  expect tab.texts(css(".preview td"))[..4] == ["90", "-180", "-3.14159", "1.57080"]
  tab.click("Download CSV")
  expect tab.downloads()[0].text().contains("\r\n-45,90,1.57080,-0.78540,1.000,1.414,1.414,19.75")
  tab.press("escape")
  expect not tab.is_visible("Download CSV")
}

test "the preview's last column is no further from its neighbor than the others are" {
  tab = square_grid_tab()
  tab.click("Export table")
  tab.type("Rows", each("Parallels, every 5°", "Grid points, every 15°"))
  widths = tab.bounding_boxes(css(".preview th")).map(box => box.width)
  expect widths.size >= 6 and widths.all(width => width.is_near(widths[0], 2.0))
  expect widths.sum() <= tab.bounding_box(css(".preview")).width + 1.0
}

test "README.md's example works as it's shown" {
  tab = open_tab("/")
  for control in ["Equal Earth", "Lock equal area"] { tab.click(control) }
  wait(1s)
  expect reading(tab, "Length at 60°") == "0.65" and reading(tab, "Spacing at 60°") == "0.77"
  tab.click("Length at 60°")
  tab.press("shift+right")
  expect reading(tab, "Length at 60°") == "0.75" and reading(tab, "Spacing at 60°") == "0.67"
  expect shown_scores(tab) == ["0.0%", "26.9°", "37.2%"]
  expect notices(tab) == ["Challenge met: Fair and shapely"]

  for button in ["Export table", "Download CSV"] { tab.click(button) }
  file = tab.downloads()[0]
  expect file.name == "projection-parallels-5.csv"
  expect file.text().lines()[13] == "60,0.74905,0.668,2.35322,1.05462,1.000"
}
