// What follows the `#` in a link.
import ./design { Design }
import ./design_code

pub fn write(shared: Design) -> Text { design_code.write(shared) }

pub fn read(text: Str) -> Design? { design_code.read(text) }

// A link opens exactly the design that it was copied from, and so does an earlier one.
pub proof fn reads_back(shared: Design) {
  claim read(write(shared)) == shared
  claim read(design_code.write(shared)) == shared

  design_code.reads_back(shared)
}

spec fn differ_just_at(a: [u8], b: [u8], at: Int) -> Bool {
  a.size == b.size
    and 0 <= at < a.size
    and every index in 0..a.size { (a[index] != b[index]) == (index == at) }
}

// With one character wrong, it opens nothing.
pub proof fn wrong_character_is_refused(shared: Design, damaged: Str, at: Int) {
  require differ_just_at(damaged.bytes, write(shared).bytes, at)
  claim read(damaged) is none
}

// Nor does it with one added or missing. A character may take up to four bytes.
pub proof fn wrong_size_is_refused(shared: Design, damaged: Str) {
  require 1 <= (damaged.size - write(shared).size).abs() <= 4
  claim read(damaged) is none
}

// Nor if it's cut short.
pub proof fn cut_short_is_refused(shared: Design, damaged: Str) {
  require damaged.size < write(shared).size and write(shared).starts_with(damaged)
  claim read(damaged) is none
}
