// The list of kept designs.
import ../editor
import ../library
import ../rules/equal_area
import ../rules/kept { Entry }
import ../rules/scores { Measure }
import ./lock { EarnedLabel }
import ./silhouette { Silhouette }

pub view MyDesigns() {
  <section class="panel my-designs" aria-label="My designs">
    <header>
      <h2>"My designs"</h2>
      <small class="muted">"{library.entries.size} of {kept.max_entries}"</small>
    </header>
    if library.entries.is_empty() {
      <p class="muted">
        "None yet. Press Keep design to hold on to an attempt, and come back to it later."
      </p>
    }
    <ul>
      for entry in library.entries { <Card entry={entry}/> }
    </ul>
  </section>
}

view Card(entry: Entry) {
  live score = scores.score(entry.design.map)

  <li class="entry">
    <button
      class="plain open"
      aria-label="Open {entry.name}"
      aria-pressed={editor.entry?.id == entry.id}
      on.click={open(entry)}
    >
      <Silhouette map={entry.design.map}/>
      <span class="entry-name">{entry.name}</span>
    </button>
    <dl>
      for measure in Measure.all {
        <div><dt>{measure.title}</dt><dd>{@score.text(measure)}</dd></div>
      }
    </dl>
    if equal_area.is_equal_area(entry.design.map) { <EarnedLabel/> }
  </li>
}

// In one column, the map is a few screens away.
fn open(entry: Entry) {
  editor.open_kept(entry.design)
  if Window.matches_media("(width < 60rem)") { Window.scroll_into_view("map-panel") }
}
