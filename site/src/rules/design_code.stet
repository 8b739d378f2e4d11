// A design as one word of text, for a link or the browser's storage.
//
// It's URL-safe base64 of a version byte, a byte for the lock, and then four bytes for each length
// and each spacing.
import codec
import ./design { Design }
import ./projection { Projection }

const version = 1
const header_size = 2
const number_count = 91 + 90

// Whether these bytes are laid out as above, and have this design's lock and numbers.
spec fn holds(bytes: [u8], held: Design) -> Bool {
  bytes.size == header_size + 4 * number_count
    and bytes[0] == version
    and bytes[1] == (if held.is_locked { 1 } else { 0 })
    and (every at in 0..91 { number_at(bytes, at) == held.map.lengths[at] })
    and (every at in 0..90 { number_at(bytes, 91 + at) == held.map.spacings[at] })
}

spec fn number_at(bytes: [u8], index: Int) -> Int {
  Int(bytes.be32(header_size + 4 * index) else 0)
}

pub fn write(written: Design) -> Text { codec.base64_url(to_bytes(written)) }

fn to_bytes(written: Design) -> List<u8> {
  claim holds(result, written)

  var bytes: List<u8> = [version, if written.is_locked { 1 } else { 0 }]
  numbers = written.map.lengths.map(length => Int(length))
    + written.map.spacings.map(spacing => Int(spacing))
  for index, number in numbers {
    invariant bytes.size == header_size + 4 * index
    invariant every done in 0..index { number_at(bytes, done) == numbers[done] }

    bytes.put_be32(u32(number))
  }

  bytes
}

// The text may have been cut short or made up. Anything that `write` couldn't have given is
// refused, such as a spacing of zero, or a lock on a map that isn't equal-area.
pub fn read(code: Str) -> Design? {
  bytes = try codec.from_base64_exact(code, codec.base64_url_safe)
  if bytes.size != header_size + 4 * number_count { return none }
  found = from_bytes(bytes)
  if write(found) == code { found } else { none }
}

fn from_bytes(bytes: [u8]) -> Design {
  require bytes.size == header_size + 4 * number_count

  numbers = List.filled_by(number_count, index => {
    Int(bytes.be32(header_size + 4 * index) else panic("the size was checked"))
  })

  Design(Projection(numbers[..91], numbers[91..]), wants_lock: bytes[1] == 1)
}

// Whatever is saved or shared opens as exactly the same design.
pub proof fn reads_back(written: Design) {
  claim read(write(written)) == written

  bytes = to_bytes(written)
  projection.is_settled_by_its_curves(from_bytes(bytes).map, written.map)
}
