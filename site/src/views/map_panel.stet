// The map, with its title above it and its options below.
import ../editor
import ../rivals
import ../rules/globe { degree }
import ../rules/standards { Standard }
import ../viewer { Shading }
import ./distortion { Key }
import ./lock { AreaLabel }
import ./map { WorldMap }
import ./rival { CompareWith }

pub view MapPanel() {
  <section
    id="map-panel"
    class="panel map-panel"
    class.shaded={viewer.shading != :plain}
    aria-label="Map"
  >
    <header>
      <h2>{editor.entry?.name else editor.standard?.title else "Your projection"}</h2>
      <AreaLabel/>
    </header>
    <WorldMap/>
    <Key/>
    <MapOptions/>
    <footer><CompareWith/><MercatorNote/></footer>
  </section>
}

// It stays until a drag is over, so that nothing shifts under the pointer.
view MercatorNote() {
  mercator = Standard.mercator.projection()

  if viewer.resting_map == mercator or rivals.chosen?.map == mercator {
    <small class="cap-note">"Mercator is capped past 70°."</small>
  }
}

view MapOptions() {
  <div class="options">
    <div class="row">
      <span class="eyebrow">"Shading"</span>
      <div class="segmented" role="group" aria-label="Shading">
        for shading in Shading.all {
          <button
            class="small"
            aria-pressed={viewer.shading == shading}
            on.click={viewer.shade_by(shading)}
          >
            {shading.title}
          </button>
        }
      </div>
    </div>
    <label>
      <input
        type="checkbox"
        checked={viewer.shows_ellipses}
        on.change={viewer.show_ellipses(checked)}
      />
      "Ellipses"
    </label>
    <label>
      <input type="checkbox" checked={viewer.shows_routes} on.change={viewer.show_routes(checked)}/>
      "Routes"
    </label>
    <label class="meridian">
      <span class="eyebrow">"Center"</span>
      <input
        type="range"
        aria-label="Central meridian"
        aria-valuetext={globe.longitude_text(viewer.meridian)}
        min="-180"
        max="180"
        step="5"
        value={viewer.meridian / degree}
        on.input={viewer.center_on(value * degree)}
      />
      <span class="longitude">{globe.longitude_text(viewer.meridian)}</span>
    </label>
  </div>
}
