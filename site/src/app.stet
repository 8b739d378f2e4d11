// Bend a World Map: a page on which to invent a map projection, and see what it distorts.
import site
import widgets/tooltips
import ./views/map { WorldMap }
import ./views/starts { Starts }

const config = site.Config { base: "./" }

view Page() {
  <div class="page">
    <header class="masthead">
      <hgroup>
        <h1>"Bend a World Map"</h1>
        <p>
          "No flat map is true to the globe. Drag the handles, and choose what yours gets wrong."
        </p>
      </hgroup>
    </header>
    <main>
      <Starts/>
      <div class="bench">
        <section class="panel map-panel" aria-label="Map"><WorldMap/></section>
      </div>
    </main>
    <tooltips.Tooltips/>
  </div>
}
