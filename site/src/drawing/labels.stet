// Finds room for the kept designs' names on the trade-off chart, where a student's attempts tend to
// pile up. Positions are percentages of the chart, from its top left corner.
import unicode
import ./paths { Pixel }

pub const width = 30.0
const height = 4.5
const gap = 3.0

// Any more, and a phone would have no room for the start of a name.
const end_columns = 6

// How many characters make up a name's end, which is the last part to be cut short. That's whole
// words if the last one is short enough, and otherwise at least one character.
fn end_length(name: Str) -> Int {
  var at: Int = name.size, count = 0, in_whole_words: Int? = none
  while at > 0 {
    at = unicode.grapheme_start(name, at - 1)
    if count > 0 and unicode.display_width(name[at..]) > end_columns { break }
    count += 1
    if at == 0 or name[at - 1] == ' ' { in_whole_words = count }
  }

  in_whole_words else count
}

// The name without more and more of its middle. Its start goes before its end does, and the first
// and last characters always stay.
pub fn shortenings(name: Str) -> List<Text> {
  characters = unicode.graphemes(name).list()
  count = characters.size
  end = min(end_length(name), count - 2)
  var found = List<Text>()
  for kept in reverse 2..count {
    from_end = min(end, kept - 1)
    start = characters[..kept - from_end].join("")
    found.push("{start.trim_end()}…{characters[count - from_end..].join("")}")
  }

  found
}

// A line of text or a dot. `start` is the middle of its left end.
pub data Patch { start: Pixel, width: F64 }

fn Patch.overlaps(self, other: Patch) -> Bool {
  (@start.y - other.start.y).abs() < height - 0.01
    and @start.x < other.start.x + other.width
    and other.start.x < @start.x + @width
}

// Where each dot's label starts. It's the nearest place that's clear of `taken`, the dots and the
// earlier labels, or if there's none, the nearest of those that cover least.
pub fn places(dots: [Pixel], taken: [Patch]) -> List<Pixel> {
  var patches = dots.map(dot => Patch { start: Pixel { x: dot.x - 1.5, y: dot.y }, width: gap })
  patches.extend(taken)
  var starts = List<Pixel>()
  for dot in dots {
    best = candidates(dot)
      .min_by(label => (patches.count(other => label.overlaps(other)), distance(dot, label.start)))

    label = best else panic("a dot on the chart has a row beside it")
    patches.push(label)
    starts.push(label.start)
  }

  starts
}

// A steep line to a label is hard to follow, so going up or down counts for more.
fn distance(dot: Pixel, start: Pixel) -> Int {
  (start.x - dot.x).hypot(4.0 * (start.y - dot.y)).round().to_int_clamped()
}

fn candidates(dot: Pixel) -> List<Patch> {
  var found = List<Patch>()
  for column in -2..=2 {
    x = (dot.x + gap + F64(column) * (width + gap)).clamp(gap, 100.0 - width)
    for row in -22..=22 {
      y = dot.y + F64(row) * height
      if 0.0 <= y <= 100.0 - height / 2.0 { found.push(Patch { start: Pixel { x, y }, width }) }
    }
  }

  found
}
