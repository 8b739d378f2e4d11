// Maps for tests, other than the standards.
import ./globe { one }
import ./projection { Projection, max_length, max_spacing }

pub fn even_map(length: Int, spacing: Int) -> Projection {
  Projection(List.filled(91, length), List.filled(90, spacing))
}

pub fn square_grid() -> Projection { even_map(one, one) }

// The sinusoidal, but with these bands at so many millionths of their true area.
pub fn sinusoidal_with(scales: [(Int, Int)]) -> Projection {
  var spacings = List.filled(90, one)
  for (band, scale) in scales { spacings[band] = scale }
  Projection(List.filled_by(91, parallel => globe.true_length(parallel)), spacings)
}

// No drag makes a map this jagged, but a link can hold one. A zero gives the lowest value allowed.
pub fn jagged(lengths: [u8], spacings: [u8]) -> Projection {
  Projection(repeated(lengths, 91, max_length), repeated(spacings, 90, max_spacing))
}

fn repeated(noise: [u8], count: Int, most: Int) -> List<Int> {
  List.filled_by(count, at => most * Int(noise.get(at % max(noise.size, 1)) else 0) / 255)
}
