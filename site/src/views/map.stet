// The map itself.
import ../drawing/sheet { Sheet }
import ../editor
import ../rules/world

live paper = Sheet { map: editor.current.map, scale: sheet.fitting_scale(editor.current.map) }

pub view WorldMap() {
  live outline = @paper.outline()

  <div class="map">
    <svg
      viewBox="0 0 {sheet.width} {sheet.height}"
      role="img"
      aria-label="The world on your projection"
    >
      <clipPath id="map-edge"><path d={@outline}/></clipPath>
      <path class="sea" d={@outline}/>
      <g clip-path="url(#map-edge)">
        for index, land in world.lands key index {
          <path class="land land-{index}" d={@paper.coast(land)}/>
        }
        <path class="grid" d={@paper.grid()}/>
        <path class="equator" d={@paper.parallel(0)}/>
      </g>
      <path class="outline" d={@outline}/>
      for land in world.lands.filter(it => not it.name.is_empty()) key land.name {
        at = @paper.pixel_of(land.middle)
        <text class="land-name" transform="translate({at.text()})">{land.name}</text>
      }
    </svg>
  </div>
}
