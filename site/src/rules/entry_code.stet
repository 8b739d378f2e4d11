// A kept design as text, for the browser's storage. Its id is in the key that it's stored under.
import crc
import json { Json }
import ./design_code
import ./kept { Entry }

// Most changes to a design's code give the code of another design, so it takes a checksum to notice
// them.
data Stored { order: Int, name: Text, code: Text, checksum: u32 }
Stored is Json { is_saved = true }

fn checksum_of(order: Int, name: Str, code: Str) -> u32 { crc.crc32(0, "{order} {code} {name}") }

pub fn write(entry: Entry) -> Text {
  (order, code) = (entry.order, design_code.write(entry.design))
  checksum = checksum_of(order, entry.name, code)
  json.encode(Stored { order, name: entry.name, code, checksum })
}

// It's none if the text is damaged.
pub fn read(id: Str, text: Str) -> Entry? {
  stored = try json.try_decode<Stored>(text)
  if stored.checksum != checksum_of(stored.order, stored.name, stored.code) { return none }
  Entry { id, order: stored.order, name: stored.name, design: try design_code.read(stored.code) }
}

// Whatever is kept opens with the same name, place, projection and lock.
pub proof fn reads_back(entry: Entry) {
  claim read(entry.id, write(entry)) == entry

  design_code.reads_back(entry.design)
}
