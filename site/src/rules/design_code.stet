// A design as one word of text, for a link or the browser's storage.
//
// It's URL-safe base64 of a version byte, a byte for the lock, and then four bytes for each length
// and each spacing.
import codec
import ./design { Design }
import ./projection { Projection }

const version = 1
const header_size = 2
const number_count = 91 + 90

pub fn write(written: Design) -> Text {
  var bytes: List<u8> = [version, if written.is_locked { 1 } else { 0 }]
  for length in written.map.lengths { bytes.put_be32(u32(length)) }
  for spacing in written.map.spacings { bytes.put_be32(u32(spacing)) }
  codec.base64_url(bytes)
}

// The text may have been cut short or made up. Anything that `write` couldn't have given is
// refused, such as a spacing of zero, or a lock on a map that isn't equal-area.
pub fn read(code: Str) -> Design? {
  bytes = try codec.from_base64_exact(code, codec.base64_url_safe)
  if bytes.size != header_size + 4 * number_count { return none }
  var numbers = List<Int>()
  for at in header_size..bytes.size by 4 { numbers.push(Int(try bytes.be32(at))) }
  found = Design(Projection(numbers[..91], numbers[91..]), wants_lock: bytes[1] == 1)
  if write(found) == code { found } else { none }
}
