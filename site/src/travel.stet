// The routes on the map, and the pin that's being moved.
import ./drawing/paths { Pixel }
import ./rules/globe { Place }
import ./rules/routes { Route }

// A route runs between two pins that are next to each other here.
pub type Pin = a | b | c | d | e | f

pub table Trip | from: Pin | to: Pin {
  first        | :a        | :b
  second       | :c        | :d
  third        | :e        | :f
}

// `offset` is how far from the pin's middle it's held, in pixels on the screen.
pub data Carry { pin: Pin, pointer: Int, offset: Pixel, before: Place }

// One route bows toward a pole, one crosses the map's edge, and one crosses the equator.
var places: List<Place> = [
  Place.at(42, -78), Place.at(40, 84),
  Place.at(-34, -108), Place.at(-34, 150),
  Place.at(-48, -72), Place.at(12, 54),
]

var carry: Carry? = none
pub var chosen = Trip.first

pub fn Pin.letter(self) -> Text { @name.upper_ascii() }
pub fn place_of(pin: Pin) -> Place { @places[Int(pin)] }
pub fn route_of(trip: Trip) -> Route { Route { from: place_of(trip.from), to: place_of(trip.to) } }

pub fn choose(trip: Trip) { @chosen = trip }

pub fn put(pin: Pin, latitude: Int, longitude: Int) {
  @places[Int(pin)] = Place.snapped(latitude, longitude)
}

pub fn pick_up(pin: Pin, event: PointerEvent, offset: Pixel) {
  if event.button != 0 or (@carry is some(held) and held.pointer != event.id) { return }
  @carry = Carry { pin, pointer: event.id, offset, before: place_of(pin) }
}

pub fn held_by(event: PointerEvent) -> Carry? {
  if @carry?.pointer == event.id { @carry } else { none }
}

pub fn drop_pin() { @carry = none }

pub fn put_back() {
  if @carry.take() is some(held) { @places[Int(held.pin)] = held.before }
}
