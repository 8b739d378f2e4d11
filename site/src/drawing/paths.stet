// The text of SVG paths.

// A position in a drawing, where y points down.
pub data Pixel { x: F64, y: F64 }

pub fn Pixel.text(self) -> Text { "{@x.round_to(1)},{@y.round_to(1)}" }

pub fn line(pixels: [Pixel]) -> Text {
  var path = ""
  for index, pixel in pixels {
    path.add(if index == 0 { "M" } else { "L" })
    path.add(pixel.text())
  }

  path
}

pub fn ring(pixels: [Pixel]) -> Text {
  if pixels.is_empty() { "" } else { line(pixels) + "Z" }
}

expect line([Pixel { x: 1.04, y: 2.0 }, Pixel { x: 3.56, y: 4.0 }]) == "M1,2L3.6,4"
expect ring([]) == ""
