// The routes: their lines and pins on the map, and a card of figures for each.
import ../drawing/paths
import ../drawing/sheet
import ../editor
import ../rules/globe { degree }
import ../rules/routes { Route }
import ../travel { Pin, Trip }
import ../viewer
import ./arrows
import ./presses { Pressable }

pub view RouteLines() {
  live chosen = travel.route_of(travel.chosen)

  <path
    class="straight"
    d={paths.line([viewer.paper.pixel_of(@chosen.from), viewer.paper.pixel_of(@chosen.to)])}
  />
  for trip in Trip.all { <RouteLine trip={trip}/> }
}

view RouteLine(trip: Trip) {
  live legs = travel.route_of(trip).legs(viewer.meridian)

  <path
    class="route route-{trip.name}"
    class.chosen={travel.chosen == trip}
    d={viewer.paper.strokes(@legs)}
  />
}

pub view Pins() {
  for trip in Trip.all {
    for pin in [trip.from, trip.to] { <PinButton trip={trip} pin={pin}/> }
  }
}

view PinButton(trip: Trip, pin: Pin) {
  live at = viewer.paper.pixel_of(travel.place_of(pin))

  <Pressable
    mark={:pin(trip, pin)}
    class="pin pin-{pin.name}"
    class.chosen={travel.chosen == trip}
    style.left="{100.0 * @at.x / sheet.width}%"
    style.top="{100.0 * @at.y / sheet.height}%"
    role="button"
    aria-label="Pin {pin.letter()}, at {travel.place_of(pin).text()}"
    on.focus={travel.choose(trip)}
    on.keydown={move_by_key(pin, event)}
  >
    {pin.letter()}
  </Pressable>
}

fn move_by_key(pin: Pin, event: KeyEvent) {
  // As on any button, Space doesn't scroll the page.
  if event.key == " " { event.prevent_default() }
  (north, east) = arrows.step(event) else return
  place = travel.place_of(pin)
  travel.put(pin, place.latitude + north * degree, place.longitude + east * degree)
}

pub view RouteCards() {
  <section class="cards" aria-label="Routes">
    for trip in Trip.all { <RouteCard trip={trip}/> }
  </section>
}

view RouteCard(trip: Trip) {
  live route = travel.route_of(trip)
  live remark = remark_on(@route)

  <button
    class="plain panel card-{trip.name}"
    aria-pressed={travel.chosen == trip}
    data-tip="Both are real distances on a globe the size of the Earth. Drag the pins to move the route."
    on.click={show(trip)}
  >
    <span class="half">
      <span class="heading">
        <strong>"{trip.from.letter()} to {trip.to.letter()}"</strong>
        <small class="remark">{@remark}</small>
      </span>
      <small class="ends">"{@route.from.text()} → {@route.to.text()}"</small>
    </span>
    <span class="half">
      <span class="figure">
        <i></i>"Shortest route" <b class="shortest">{km_text(@route.km())}</b>
      </span>
      <span class="figure">
        <i class="dashed"></i>"Via straight line" <b class="detour">{straight_text(@route)}</b>
      </span>
    </span>
  </button>
}

fn show(trip: Trip) {
  travel.choose(trip)
  viewer.show_routes(true)
}

fn remark_on(route: Route) -> Text {
  if route.is_antipodal() {
    "One of many equally short"
  } else if route.is_split(viewer.meridian) {
    "Split at the map's edge"
  } else {
    ""
  }
}

fn straight_text(route: Route) -> Text {
  km_text(route.straight_km(editor.current.map, viewer.meridian) else return "leaves the map")
}

// A straight line is measured in small steps, so its last digit wouldn't mean anything.
fn km_text(km: F64) -> Text {
  "{((km / 10.0).round().to_int_clamped() * 10).with_commas()} km"
}
