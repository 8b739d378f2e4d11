// Choosing a projection to compare with, blending with it, and drawing it over the student's map.
import icons { Icon }
import ../drawing/sheet { Sheet }
import ../editor
import ../rivals
import ../travel
import ../viewer

pub view CompareWith() {
  <div class="compare-with">
    <div class="choice">
      <label>
        <span class="eyebrow">"Compare with"</span>
        <select value={rivals.chosen?.id else ""} on.change={rivals.choose(value)}>
          <option value="">"Nothing"</option>
          <optgroup label="Standards">
            for rival in rivals.standard_rivals { <option value={rival.id}>{rival.name}</option> }
          </optgroup>
          if not rivals.kept_rivals.is_empty() {
            <optgroup label="My designs">
              for rival in rivals.kept_rivals { <option value={rival.id}>{rival.name}</option> }
            </optgroup>
          }
        </select>
      </label>
      <BlendButton/>
    </div>
    <RivalKey
      parts={
        if viewer.shows_routes { "outline, 30° grid and route" } else { "outline and 30° grid" }
      }
    />
  </div>
}

// Its tip goes above it, so as not to hide the scores.
view BlendButton() {
  live lock_note = if editor.current.is_locked {
    ". Area is locked, so the spacing follows if it must"
  } else {
    ""
  }

  <button
    class="small"
    data-tip="Bend your map halfway to the one it's compared with{@lock_note}"
    data-tip-side="top"
    disabled={rivals.chosen is none or rivals.chosen?.map == editor.current.map}
    on.click={if rivals.chosen is some(rival) { editor.blend_with(rival.map) }}
  >
    <Icon name={icons.blend}/>"Blend"
  </button>
}

// Names the color that the other projection is drawn in.
pub view RivalKey(parts: Str) {
  rival = rivals.chosen else return

  <p class="rival-key"><i></i><span><b>{rival.name}</b>": {parts}"</span></p>
}

// This goes in the map's drawing. A pale line under each of its own keeps it clear on any shading.
pub view RivalMap(paper: Sheet) {
  live grid = paper.grid(step: 30)
  live outline = paper.outline()

  if viewer.shading != :plain { <path class="casing grid-casing" d={@grid}/> }
  <path class="rival-grid" class.on-shading={viewer.shading != :plain} d={@grid}/>
  <path class="casing" d={@outline}/>
  <path class="rival-outline" d={@outline}/>
  if viewer.shows_routes { <RivalRoute paper={paper}/> }
}

view RivalRoute(paper: Sheet) {
  live legs = travel.route_of(travel.chosen).legs(viewer.meridian)
  live strokes = paper.strokes(@legs)

  <path class="casing" d={@strokes}/>
  <path class="rival-route" d={@strokes}/>
}
