// The map itself.
import math { pi }
import ../drawing/sheet
import ../editor
import ../rules/world
import ../viewer
import ./distortion { Ellipses, Shading }
import ./map_grips { MapGrips, Ruler }

// A length of 1 puts a parallel's end π radii from the middle.
fn pull(event: PointerEvent) {
  radius = viewer.resting_scale * event.width / sheet.width
  editor.pull(event, across: pi * radius, up: radius)
}

pub view WorldMap() {
  live outline = viewer.paper.outline()

  <div class="map" on.pointermove={pull(event)}>
    <svg
      viewBox="0 0 {sheet.width} {sheet.height}"
      role="img"
      aria-label="The world on your projection"
    >
      <clipPath id="map-edge"><path d={@outline}/></clipPath>
      <path class="sea" d={@outline}/>
      <g clip-path="url(#map-edge)">
        for index, land in world.lands key index {
          <path class="land land-{index}" d={viewer.paper.coast(land)}/>
        }
        <Shading/>
        <path class="grid" d={viewer.paper.grid()}/>
        <path class="equator" d={viewer.paper.parallel(0)}/>
        if viewer.shows_ellipses { <Ellipses/> }
      </g>
      <path class="outline" d={@outline}/>
      for land in world.lands.filter(it => not it.name.is_empty()) key land.name {
        at = viewer.paper.pixel_of(land.middle)
        <text class="land-name" transform="translate({at.text()})">{land.name}</text>
      }
      <Ruler/>
    </svg>
    <MapGrips/>
  </div>
}
