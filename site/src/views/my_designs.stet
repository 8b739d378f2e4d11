// The list of kept designs.
import icons { Icon }
import ../editor
import ../library
import ../rules/equal_area
import ../rules/kept { Entry }
import ../rules/scores { Measure }
import ./lock { EarnedLabel }
import ./naming { RenameDialog }
import ./silhouette { Silhouette }

pub view MyDesigns() {
  var renaming: Entry? = none

  // The section takes the focus when the entry that had it is deleted.
  <section class="panel my-designs" aria-label="My designs" tabindex="-1">
    <header>
      <h2>"My designs"</h2>
      <small class="muted">"{library.entries.size} of {kept.max_entries}"</small>
    </header>
    if library.damaged_count > 0 {
      <p class="alert warning" role="status">
        "Left out {library.damaged_count.with_noun("damaged design", "damaged designs")} that "
        "couldn't be read."
      </p>
    } else if library.entries.is_empty() {
      <p class="muted">
        "None yet. Press Keep design to hold on to an attempt, and come back to it later."
      </p>
    }
    <ul>
      for entry in library.entries { <Card entry={entry} on.rename={@renaming = entry}/> }
    </ul>
  </section>
  if @renaming is some(entry) {
    <RenameDialog key={entry.id} entry={entry} on.close={@renaming = none}/>
  }
}

view Card(entry: Entry, on.rename) {
  live score = scores.score(entry.design.map)

  <li class="entry">
    <button
      class="plain open"
      aria-label="Open {entry.name}"
      aria-pressed={editor.entry?.id == entry.id}
      on.click={open(entry)}
    >
      <Silhouette map={entry.design.map}/>
      <span class="entry-name">{entry.name}</span>
    </button>
    <div class="entry-actions">
      <button
        class="ghost icon small"
        aria-label="Rename {entry.name}"
        data-tip="Rename"
        on.click={on.rename()}
      >
        <Icon name={icons.pencil}/>
      </button>
      <button
        class="ghost icon small"
        aria-label="Delete {entry.name}"
        data-tip="Delete"
        on.click={library.delete(entry.id)}
      >
        <Icon name={icons.trash_2}/>
      </button>
    </div>
    <dl>
      for measure in Measure.all {
        <div><dt>{measure.title}</dt><dd>{@score.text(measure)}</dd></div>
      }
    </dl>
    if equal_area.is_equal_area(entry.design.map) { <EarnedLabel/> }
  </li>
}

// In one column, the map is a few screens away.
fn open(entry: Entry) {
  editor.open_kept(entry.design)
  if Window.matches_media("(width < 60rem)") { Window.scroll_into_view("map-panel") }
}
