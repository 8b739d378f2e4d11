import ./globe { Parallel }
import ./samples { even_map }
import ./standards { Standard }

fn robinson_with(at: Int, replacement: [u8]) -> Text {
  code = write(Design(Standard.robinson.projection()))
  var bytes = codec.from_base64_exact(code, codec.base64_url_safe) else panic("it was just written")
  for offset, byte in replacement { bytes[at + offset] = byte }
  codec.base64_url(bytes)
}

test "a design reads back as it was written" (
  standard: Standard,
  is_locked: Bool,
  parallel: Parallel,
  target: u16,
) {
  bent = Design(standard.projection())
    .with_lock(is_locked)
    .bent(:length, parallel, 20 * Int(target), :medium)
  expect read(write(bent)) == bent
}

test "a code that's damaged, or that breaks a rule, is refused" {
  expect read(robinson_with(0, [1])) is not none
  expect read("") is none and read("not a code") is none
  expect read(robinson_with(0, [1])[..900]) is none
  expect read(robinson_with(0, [2])) is none  // A later version.
  expect read(robinson_with(1, [1])) is none  // A lock on a map that isn't equal-area.
  expect read(robinson_with(2, [255])) is none  // A huge length.
  expect read(robinson_with(2 + 4 * 100, [0, 0, 0, 0])) is none  // A spacing of zero.
}

// People have kept links like this one, so it has to go on opening.
test "a code of version 1 means what it always has" {
  code = "AQAAD0JA" + "AA9CQAAPQkAAD0JA".repeat(30) + "AAehIAAHoSAAB6Eg".repeat(30)
  expect read(code) == Design(even_map(1_000_000, 500_000))
}
