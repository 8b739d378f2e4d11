// The row of standard projections to start from.
import ../drawing/sheet { Sheet }
import ../editor
import ../rules/standards { Standard }

pub view Starts() {
  <div class="starts" role="group" aria-label="Start from a standard projection">
    <span class="eyebrow">"Start from"</span>
    for standard in Standard.all {
      <button
        aria-pressed={editor.standard == standard}
        data-tip={standard.about}
        on.click={editor.start_from(standard)}
      >
        <Silhouette standard={standard}/>
        {standard.title}
      </button>
    }
  </div>
}

view Silhouette(standard: Standard) {
  live map = standard.projection()

  <svg viewBox="0 0 {sheet.width} {sheet.height}" aria-hidden="true">
    <path d={Sheet { map: @map, scale: sheet.fitting_scale(@map) }.outline()}/>
  </svg>
}
