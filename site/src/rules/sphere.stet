// Geometry on the globe, done with vectors from its center.
import ./globe { Place }

// z points to the north pole, and x to where the prime meridian meets the equator.
pub data Vector { x: F64 = 0.0, y: F64 = 0.0, z: F64 = 0.0 }
pub Vector is vector

pub fn Vector.dot(self, other: Vector) -> F64 { @x * other.x + @y * other.y + @z * other.z }
pub fn Vector.length(self) -> F64 { @dot(self).sqrt() }

pub fn toward(place: Place) -> Vector {
  (latitude, longitude) = (globe.radians(place.latitude), globe.radians(place.longitude))
  Vector {
    x: latitude.cos() * longitude.cos(),
    y: latitude.cos() * longitude.sin(),
    z: latitude.sin(),
  }
}

// The directions along the ground at a place.
pub fn east_of(place: Place) -> Vector {
  longitude = globe.radians(place.longitude)
  Vector { x: -longitude.sin(), y: longitude.cos() }
}

pub fn north_of(place: Place) -> Vector {
  (latitude, longitude) = (globe.radians(place.latitude), globe.radians(place.longitude))
  Vector {
    x: -latitude.sin() * longitude.cos(),
    y: -latitude.sin() * longitude.sin(),
    z: latitude.cos(),
  }
}

// The 180th meridian always comes out as east, so a line along it doesn't hop between the edges.
pub fn Vector.place(self) -> Place {
  Place {
    latitude: globe.from_degrees(@z.atan2(@x.hypot(@y)).to_degrees()),
    longitude: globe.standard_longitude(globe.from_degrees(@y.atan2(@x).to_degrees())),
  }
}

// The distance between two places, in radii.
pub fn arc(from: Place, to: Place) -> F64 {
  (a, b) = (toward(from), toward(to))
  2.0 * (a - b).length().atan2((a + b).length())
}
