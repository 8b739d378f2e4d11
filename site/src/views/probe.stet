// The globe, turned to the place that was last pointed at, and what the map does to that place.
import ../drawing/ball { Ball }
import ../drawing/overlays
import ../editor
import ../rules/distortion
import ../rules/globe { degree }
import ../rules/sphere
import ../travel { Trip }
import ../viewer
import ./arrows

pub view Probe() {
  live stretch = distortion.stretch_at(editor.current.map, viewer.probe.seen_from(viewer.meridian))

  <section class="panel probe" aria-label="The real globe">
    <Globe/>
    <div>
      <h2 class="eyebrow">"Point at the map"</h2>
      <p class="place">{viewer.probe.text()}</p>
      <dl>
        <dt>"Area"</dt><dd>"×{@stretch.area().to_fixed(2)}"</dd>
        <dt>"Angle error"</dt><dd>"{@stretch.angle_error().to_fixed(1)}°"</dd>
        <dt>"Meridian scale " <var>"h"</var></dt><dd>"×{@stretch.along_meridian().to_fixed(2)}"</dd>
        <dt>"Parallel scale " <var>"k"</var></dt><dd>"×{@stretch.along_parallel().to_fixed(2)}"</dd>
      </dl>
    </div>
  </section>
}

// This goes in the map's drawing. It's the circle that's in the middle of the globe.
pub view ProbeEllipse() {
  <circle
    class="spot"
    r="1"
    transform={overlays.ellipse(viewer.paper, viewer.probe.seen_from(viewer.meridian))}
  />
}

view Globe() {
  live seen = Ball.facing(viewer.probe)

  <svg
    viewBox="-102 -102 204 204"
    role="img"
    tabindex="0"
    aria-label="The globe. Drag it, or use the arrow keys, to turn it"
    on.pointerdown={viewer.hold_globe(event)}
    on.pointermove={if viewer.globe_pointer == event.id { turn(event) }}
    on.pointerup={viewer.let_go_of_globe()}
    on.pointercancel={viewer.let_go_of_globe()}
    on.keydown={
      (north, east) = arrows.step(event) else return
      viewer.move_probe(north * degree, east * degree)
    }
  >
    <radialGradient id="daylight" cx="0.38" cy="0.32" r="0.75">
      <stop offset="0.45" stop-color="#0b2233" stop-opacity="0"/>
      <stop offset="1" stop-color="#0b2233" stop-opacity="0.3"/>
    </radialGradient>
    <circle class="sea" r={ball.radius}/>
    for index, coast in ball.coasts key index {
      <path class="land land-{index}" d={@seen.land(coast)}/>
    }
    <path class="graticule" d={@seen.grid()}/>
    if viewer.shows_routes {
      for trip in Trip.all { <Arc trip={trip} seen={@seen}/> }
    }
    <circle class="spot" r={ball.radius * overlays.circle_radius.to_radians().sin()}/>
    <circle class="rim" r={ball.radius} fill="url(#daylight)"/>
  </svg>
}

view Arc(trip: Trip, seen: Ball) {
  live points = travel.route_of(trip).waypoints().map(sphere.toward)

  <path class="arc" class.chosen={travel.chosen == trip} d={seen.line(@points)}/>
}

// The ground follows the pointer, so the place in the middle goes the other way.
fn turn(event: PointerEvent) {
  degrees_per_pixel = (2.0 / event.width).to_degrees()
  viewer.move_probe(
    globe.from_degrees(event.dy * degrees_per_pixel),
    globe.from_degrees(-event.dx * degrees_per_pixel),
  )
}
