// The map, with its title above it and its options below.
import ../editor
import ../rules/globe { degree }
import ../viewer
import ./lock { AreaLabel }
import ./map { WorldMap }

pub view MapPanel() {
  <section class="panel map-panel" aria-label="Map">
    <header>
      <h2>{editor.standard?.title else "Your projection"}</h2>
      <AreaLabel/>
    </header>
    <WorldMap/>
    <MapOptions/>
  </section>
}

view MapOptions() {
  <div class="options">
    <label class="meridian">
      <span class="eyebrow">"Center"</span>
      <input
        type="range"
        aria-label="Central meridian"
        aria-valuetext={globe.longitude_text(viewer.meridian)}
        min="-180"
        max="180"
        step="5"
        value={viewer.meridian / degree}
        on.input={viewer.center_on(value * degree)}
      />
      <span class="longitude">{globe.longitude_text(viewer.meridian)}</span>
    </label>
  </div>
}
