// The grid's longitudes. They go along the equator, since a pole may be just a point.
import ../rules/globe { Place }
import ../viewer

// The drawing shrinks with the screen, so a phone has fewer and larger labels.
pub view Longitudes() {
  <g class="longitudes close"><Labels room={54.0}/></g>
  <g class="longitudes sparse"><Labels room={100.0}/></g>
}

view Labels(room: F64) {
  for longitude in viewer.paper.labeled_longitudes(room) {
    at = viewer.paper.pixel_of(Place { latitude: 0, longitude })
    <text transform="translate({at.text()})" y="24">{globe.longitude_text(longitude)}</text>
  }
}
