// The lines on a curve's plot, which is 100 units each way. Latitude runs up it, as on the map.
import ../rules/design { Curve }
import ../rules/equal_area
import ../rules/globe { Band }
import ../rules/projection { Projection }
import ./paths { Pixel }

pub fn position(curve: Curve, value: Int, latitude: F64) -> Pixel {
  Pixel { x: 100.0 * F64(value) / F64(curve.most), y: 100.0 - 100.0 * latitude / 90.0 }
}

fn pixels(curve: Curve, map: Projection) -> List<Pixel> {
  List.filled_by(91, parallel => position(curve, curve.at(map, parallel), F64(parallel)))
}

pub fn line(curve: Curve, map: Projection) -> Text { paths.line(pixels(curve, map)) }

// The region between the curve and zero.
pub fn region(curve: Curve, map: Projection) -> Text {
  paths.ring(pixels(curve, map) + [position(curve, 0, 90.0), position(curve, 0, 0.0)])
}

// Where this curve would have to be for equal area, if the other stayed as it is.
pub fn equal_area_line(curve: Curve, map: Projection) -> Text {
  paths.line(List.filled_by(90, band => {
    position(curve, min(wanted(curve, map, band), curve.most), F64(band) + 0.5)
  }))
}

fn wanted(curve: Curve, map: Projection, band: Band) -> Int {
  match curve {
    :length => equal_area.length_for(map, band)
    :spacing => equal_area.spacing_for(map, band)
  }
}
