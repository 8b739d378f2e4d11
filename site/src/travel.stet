// The routes on the map, and the pin that's being moved.
import ./rules/globe { Place, degree }
import ./rules/routes { Route }

// A route runs between two pins that are next to each other here.
pub type Pin = a | b | c | d | e | f

pub table Trip | from: Pin | to: Pin {
  first        | :a        | :b
  second       | :c        | :d
  third        | :e        | :f
}

data Carry { pin: Pin, pointer: Int, before: Place }

// One route bows toward a pole, one crosses the map's edge, and one crosses the equator.
var places: List<Place> = [
  Place.at(42, -78), Place.at(40, 84),
  Place.at(-34, -108), Place.at(-34, 150),
  Place.at(-48, -72), Place.at(12, 54),
]

var carry: Carry? = none
pub var chosen = Trip.first

pub fn Pin.letter(self) -> Text { @name.upper_ascii() }
pub fn place_of(pin: Pin) -> Place { @places[Int(pin)] }
pub fn route_of(trip: Trip) -> Route { Route { from: place_of(trip.from), to: place_of(trip.to) } }

pub fn choose(trip: Trip) { @chosen = trip }

// Pins keep to whole degrees, so that their labels are exact. They stay off the poles, which have
// no longitude.
pub fn put(pin: Pin, latitude: Int, longitude: Int) {
  @places[Int(pin)] = Place {
    latitude: whole_degrees(latitude).clamp(-89, 89) * degree,
    longitude: globe.wrapped(whole_degrees(longitude) * degree),
  }
}

fn whole_degrees(angle: Int) -> Int { (angle + degree / 2).floor_div(degree) }

pub fn pick_up(pin: Pin, event: PointerEvent) {
  if event.button != 0 or (@carry is some(held) and held.pointer != event.id) { return }
  @carry = Carry { pin, pointer: event.id, before: place_of(pin) }
}

pub fn carried_by(event: PointerEvent) -> Pin? {
  held = try @carry
  if held.pointer == event.id { held.pin } else { none }
}

pub fn drop_pin() { @carry = none }

pub fn put_back() {
  if @carry.take() is some(held) { @places[Int(held.pin)] = held.before }
}
