// The row of standard projections to start from.
import ../editor
import ../rules/standards { Standard }
import ./silhouette { Silhouette }

pub view Starts() {
  <div class="starts" role="group" aria-label="Start from a standard projection">
    <span class="eyebrow">"Start from"</span>
    for standard in Standard.all {
      <button
        aria-pressed={editor.standard == standard}
        data-tip={standard.about}
        on.click={editor.start_from(standard)}
      >
        <Silhouette map={standard.projection()}/>
        {standard.title}
      </button>
    }
  </div>
}
