// The things that can be dragged. Each stands for one number of the design.
import ./design { Curve, Design, Reach }
import ./globe { Parallel, degree }
import ./projection { Projection }

pub type Handle = on_curve(Curve, Parallel) | height(Parallel)

// A length or a spacing is a scale, and a height is in radii of the globe.
pub fn Handle.value(self, map: Projection) -> F64 {
  match self {
    :on_curve(curve, parallel) => globe.from_millionths(curve.at(map, parallel))
    :height(parallel) => projection.to_radii(map.height_at(parallel * degree))
  }
}

// No design has a larger value than this.
pub fn Handle.most(self) -> F64 {
  match self {
    :on_curve(curve, _) => globe.from_millionths(curve.most)
    :height(parallel) => globe.from_millionths(Curve.spacing.most) * F64(parallel).to_radians()
  }
}

// The curve that moving this handle bends.
pub fn Handle.curve(self) -> Curve {
  match self {
    :on_curve(curve, _) => curve
    :height(_) => :spacing
  }
}

pub fn Handle.title(self) -> Text {
  match self {
    :on_curve(curve, parallel) => "{curve.title} at {parallel}°"
    :height(parallel) => "Height of {parallel}°"
  }
}

// The parallel that a pull on this handle is centered on.
spec fn Handle.center(self) -> Int {
  match self {
    :on_curve(_, parallel) => parallel
    :height(parallel) => max(parallel - 8, 0)
  }
}

// The design that results from moving this handle's value by `offset`, as far as it will go.
pub fn Handle.moved(self, before: Design, offset: F64, reach: Reach) -> Design {
  claim result.is_locked == before.is_locked
  claim if not before.is_locked {
    if self is :on_curve(:length, _) {
      result.map.spacings == before.map.spacings
    } else {
      result.map.lengths == before.map.lengths
    }
  }

  spec low = @center() - reach.degrees
  spec high = @center() + reach.degrees
  claim design.differ_only_between(result.map, before.map, low, high)

  if offset == 0.0 { return before }
  target = (@value(before.map) + offset).clamp(0.0, @most())
  match self {
    :on_curve(curve, parallel) => before.bent(curve, parallel, globe.to_millionths(target), reach)
    :height(parallel) => before.raised(parallel, projection.from_radii(target), reach)
  }
}
