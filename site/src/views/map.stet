// The map itself.
import math { pi }
import ../drawing/paths { Pixel }
import ../drawing/sheet
import ../editor
import ../rules/globe { degree }
import ../rules/projection { Point }
import ../rules/world
import ../travel { Carry }
import ../viewer
import ./distortion { Ellipses, Shading }
import ./longitudes { Longitudes }
import ./map_grips { MapGrips, Ruler }
import ./probe { ProbeEllipse }
import ./rival { RivalMap }
import ./routes { Pins, RouteLines }

// With an offset, it's the point under the middle of something that's held that far from there.
fn point_under(event: PointerEvent, offset: Pixel = Pixel { x: 0.0, y: 0.0 }) -> Point {
  zoom = sheet.width / event.width
  viewer.paper.point_at(Pixel { x: (event.x - offset.x) * zoom, y: (event.y - offset.y) * zoom })
}

fn follow_pointer(event: PointerEvent) {
  if travel.held_by(event) is some(held) { carry(held, event) }
  if editor.held_handle is none { aim_probe(event) } else { pull(event) }
}

fn aim_probe(event: PointerEvent) {
  place = viewer.paper.map.place_at(point_under(event)) else return
  viewer.point_at(place.seen_from(-viewer.meridian))
}

// A pin stops just inside the edge, since one that was right on it might jump to the other side.
fn carry(held: Carry, event: PointerEvent) {
  place = viewer.paper.map.place_near(point_under(event, offset: held.offset))
  travel.put(
    held.pin,
    place.latitude,
    place.longitude.clamp(-179 * degree, 179 * degree) + viewer.meridian,
  )
}

// A length of 1 puts a parallel's end π radii from the middle.
fn pull(event: PointerEvent) {
  radius = viewer.resting_scale * event.width / sheet.width
  editor.pull(event, across: pi * radius, up: radius)
}

pub view WorldMap() {
  live outline = viewer.paper.outline()

  <div class="map" on.pointermove={follow_pointer(event)}>
    <svg
      viewBox="0 0 {sheet.width} {sheet.height}"
      role="img"
      aria-label="The world on your projection"
      on.pointerdown={aim_probe(event)}
    >
      <clipPath id="map-edge"><path d={@outline}/></clipPath>
      <path class="sea" d={@outline}/>
      <g clip-path="url(#map-edge)">
        <Shading/>
        for index, land in world.lands key index {
          <path class="land land-{index}" d={viewer.paper.coast(land)}/>
        }
        <path class="grid" d={viewer.paper.grid()}/>
        <path class="equator" d={viewer.paper.parallel(0)}/>
        if viewer.shows_ellipses { <Ellipses/> }
        <ProbeEllipse/>
      </g>
      <path class="outline" d={@outline}/>
      if viewer.rival_paper is some(paper) { <RivalMap paper={paper}/> }
      <g clip-path="url(#map-edge)">
        for land in world.lands.filter(it => not it.name.is_empty()) key land.name {
          at = viewer.paper.pixel_of(land.middle)
          <text class="land-name" transform="translate({at.text()})">{land.name}</text>
        }
      </g>
      <Longitudes/>
      if viewer.shows_routes { <RouteLines/> }
      <Ruler/>
    </svg>
    <MapGrips/>
    if viewer.shows_routes { <Pins/> }
  </div>
}
