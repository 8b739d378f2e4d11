import ./design { Design }
import ./samples { jagged }
import ./standards { Standard }

test "an entry reads back as it was, whatever its name and its map" (
  name: Text,
  order: u16,
  lengths: List<u8>,
  spacings: List<u8>,
  is_locked: Bool,
) {
  design = Design(jagged(lengths, spacings)).with_lock(is_locked)
  entry = Entry { id: "id", order, name, design }
  expect read("id", write(entry)) == entry
}

test "an entry with any one character changed, or cut short anywhere, is damaged" {
  design = Design(Standard.robinson.projection())
  text = write(Entry { id: "id", order: 3, name: "Fair try", design })
  for at in 0..text.size {
    other = if text[at] == '1' { "2" } else { "1" }
    expect read("id", "{text[..at]}{other}{text[at + 1..]}") is none
    expect read("id", text[..at]) is none
  }
}

test "a checksum doesn't vouch for a lock on a map that isn't equal-area" {
  unlocked = design_code.write(Design(Standard.robinson.projection()))
  (code, is_read) = each((unlocked, true), ("AQE{unlocked[3..]}", false))
  stored = Stored { order: 1, name: "Forged", code, checksum: checksum_of(1, "Forged", code) }
  expect (read("id", json.encode(stored)) is not none) == is_read
}
