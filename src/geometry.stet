// Vectors, and how a list of indices describes triangles.
//
// A *corner* is a position in the list of indices, so triangle t has corners 3t, 3t + 1 and 3t + 2.
// A *side* runs from a corner to the next one in its triangle, and is numbered by where it starts.
// It *pulls* at both of its corners. Pull 2s is where side s starts, and 2s + 1 is where it ends.
import vectors

// A position or a velocity, as the engine stores it.
pub data Vec3 { x: F32, y: F32, z: F32 }

// The library's own arithmetic is in 64 bits. Gravity moves a point by micrometers in a substep,
// which 32 bits would round away a few hundred meters from the origin.
pub type Vector = vectors.Vec3<F64>

pub fn Vec3.is_finite(self) -> Bool {
  // Other claims call this, so it has one of its own.
  claim result == every part in [@x, @y, @z] { is_from(part, -F32.max_value()) }

  @x.is_finite() and @y.is_finite() and @z.is_finite()
}

pub fn Vec3.widen(self) -> Vector { vectors.vec3(F64(@x), F64(@y), F64(@z)) }

pub fn triangle_area(a: Vector, b: Vector, c: Vector) -> F64 { (b - a).cross(c - a).length() / 2.0 }

pub fn narrow(vector: Vector) -> Vec3 {
  Vec3 { x: F32(vector.x), y: F32(vector.y), z: F32(vector.z) }
}

// Whether a number is from `least` to the largest finite one. Claims use this in place of the
// code's own helpers.
pub spec fn is_from(number: F32, least: F32) -> Bool { least <= number <= F32.max_value() }

pub fn is_positive(number: F32) -> Bool { number.is_finite() and number > 0.0 }

// Returns the corner at the far end of the side that starts at `corner`.
pub fn next_corner(corner: Size) -> Size {
  if corner % 3 == 2 { corner - 2 } else { corner + 1 }
}

// Returns the corner that's across its triangle from `side`.
pub fn opposite_corner(side: Size) -> Size { next_corner(next_corner(side)) }

pub fn pulled_corner(pull: Size) -> Size {
  if pull % 2 == 0 { pull / 2 } else { next_corner(pull / 2) }
}

// Returns the pull at the other end of the same side.
pub fn opposite_pull(pull: Size) -> Size {
  if pull % 2 == 0 { pull + 1 } else { pull - 1 }
}

pub fn is_zero_or_more(number: F32) -> Bool { number.is_finite() and number >= 0.0 }

// Returns the place in a triangle that's nearest to `target`, as a weight for each of its points.
pub fn nearest_weights(places: [Vector; 3], target: Vector) -> [F64; 3] {
  (a, b, c) = (places[0] - target, places[1] - target, places[2] - target)
  normal = (b - a).cross(c - a)
  areas = [b.cross(c).dot(normal), c.cross(a).dot(normal), a.cross(b).dot(normal)]
  if areas.all(area => area > 0.0) {
    total = areas[0] + areas[1] + areas[2]
    return [areas[0] / total, areas[1] / total, areas[2] / total]
  }

  // The target isn't over the triangle's face, so the nearest place is on a side.
  var nearest = [1.0, 0.0, 0.0], least = a.length_squared()
  for side in 0..3 {
    from = places[side] - target
    span = places[next_corner(side)] - places[side]
    if span.length_squared() == 0.0 { continue }
    along = (-from.dot(span) / span.length_squared()).clamp(0.0, 1.0)
    squared = (from + span * along).length_squared()
    if squared < least {
      (nearest, least) = ([0.0; 3], squared)
      (nearest[side], nearest[next_corner(side)]) = (1.0 - along, along)
    }
  }

  nearest
}
