// Maps for tests that should hold of any projection, and not only the standards.
import ./projection { Projection, max_length, max_spacing }

// No drag makes a map this jagged, but a link can hold one. A zero gives the lowest value allowed.
pub fn jagged(lengths: [u8], spacings: [u8]) -> Projection {
  Projection(repeated(lengths, 91, max_length), repeated(spacings, 90, max_spacing))
}

fn repeated(noise: [u8], count: Int, most: Int) -> List<Int> {
  List.filled_by(count, at => most * Int(noise.get(at % max(noise.size, 1)) else 0) / 255)
}
