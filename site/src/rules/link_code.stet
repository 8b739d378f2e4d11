// What follows the `#` in a link: a checksum, a dot, and the design's code.
//
// Earlier links have the code alone. The checksum comes first so that no link can be cut down to
// one of those.
import ./design { Design }
import ./design_code

const digits = 9

// Each character counts by its place, so a swap of two is noticed too.
fn weighted(code: [u8]) -> List<Int> { List.filled_by(code.size, at => (at + 1) * Int(code[at])) }
fn checksum(code: [u8]) -> Int { weighted(code).sum() }

pub fn write(shared: Design) -> Text {
  code = design_code.write(shared)
  "{checksum(code).zero_pad(digits)}.{code}"
}

pub fn read(text: Str) -> Design? {
  (_, some(code)) = text.cut('.') else return design_code.read(text)
  found = try design_code.read(code)
  if write(found) == text { found } else { none }
}

// A link opens exactly the design that it was copied from, and so does an earlier one.
pub proof fn reads_back(shared: Design) {
  claim read(write(shared)) == shared
  claim read(design_code.write(shared)) == shared

  design_code.reads_back(shared)
}

spec fn differ_just_at(a: [u8], b: [u8], at: Int) -> Bool {
  a.size == b.size
    and 0 <= at < a.size
    and a[at] != b[at]
    and every index in 0..a.size { index == at or a[index] == b[index] }
}

proof fn checksum_notices(a: [u8], b: [u8], at: Int) {
  require differ_just_at(a, b, at)
  claim checksum(a) != checksum(b)

  prove weighted(b) == weighted(a).with_item_at(at, weighted(b)[at])
}

// A design's code has 968 characters, so its checksum never needs more than nine digits.
proof fn checksum_fits(code: [u8]) {
  require code.size <= 968
  claim 0 <= checksum(code) <= code.size * 968 * 255
}

proof fn layout(shared: Design) {
  (text, code) = (write(shared), design_code.write(shared))
  claim code.size == 968 and text.size == 978 and text[digits] == '.'
  claim text.bytes[digits + 1..] == code.bytes
  claim text.bytes[..digits] == zero_padded(checksum(code), digits)

  checksum_fits(code)
}

// With one character wrong, it opens nothing.
pub proof fn wrong_character_is_refused(shared: Design, damaged: Str, at: Int) {
  require differ_just_at(damaged.bytes, write(shared).bytes, at)
  claim read(damaged) is none

  found = read(damaged) else return
  layout(shared)
  (code, other) = (design_code.write(shared), design_code.write(found))
  if at > digits { checksum_notices(other, code, at - digits - 1) }
}

// Nor does it with one added or missing. A character may take up to four bytes.
pub proof fn wrong_size_is_refused(shared: Design, damaged: Str) {
  require 1 <= (damaged.size - write(shared).size).abs() <= 4
  claim read(damaged) is none

  layout(shared)
}

// Nor if it's cut short.
pub proof fn cut_short_is_refused(shared: Design, damaged: Str) {
  require damaged.size < write(shared).size and write(shared).starts_with(damaged)
  claim read(damaged) is none
}
