// The choice of a projection to compare with, and its drawing over the student's map.
import ../drawing/sheet { Sheet }
import ../rivals
import ../travel
import ../viewer

pub view CompareWith() {
  <div class="compare-with">
    <label>
      <span class="eyebrow">"Compare with"</span>
      <select value={rivals.chosen?.id else ""} on.change={rivals.choose(value)}>
        <option value="">"Nothing"</option>
        <optgroup label="Standards">
          for rival in rivals.standard_rivals { <option value={rival.id}>{rival.name}</option> }
        </optgroup>
        if not rivals.kept_rivals.is_empty() {
          <optgroup label="My designs">
            for rival in rivals.kept_rivals { <option value={rival.id}>{rival.name}</option> }
          </optgroup>
        }
      </select>
    </label>
    <RivalKey
      parts={
        if viewer.shows_routes { "outline, 30° grid and route" } else { "outline and 30° grid" }
      }
    />
  </div>
}

// Names the color that the other projection is drawn in.
pub view RivalKey(parts: Str) {
  rival = rivals.chosen else return

  <p class="rival-key"><i></i><span><b>{rival.name}</b>": {parts}"</span></p>
}

// This goes in the map's drawing. A pale line under each of its own keeps it clear on any shading.
pub view RivalMap(paper: Sheet) {
  live outline = paper.outline()

  <path class="rival-grid" d={paper.grid(step: 30)}/>
  <path class="casing" d={@outline}/>
  <path class="rival-outline" d={@outline}/>
  if viewer.shows_routes { <RivalRoute paper={paper}/> }
}

view RivalRoute(paper: Sheet) {
  live legs = travel.route_of(travel.chosen).legs(viewer.meridian)
  live strokes = paper.strokes(@legs)

  <path class="casing" d={@strokes}/>
  <path class="rival-route" d={@strokes}/>
}
