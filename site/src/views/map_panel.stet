// The map, with its title above it.
import ../editor
import ./lock { AreaLabel }
import ./map { WorldMap }

pub view MapPanel() {
  <section class="panel map-panel" aria-label="Map">
    <header>
      <h2>{editor.standard?.title else "Your projection"}</h2>
      <AreaLabel/>
    </header>
    <WorldMap/>
  </section>
}
