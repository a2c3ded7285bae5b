// How much strain each point can bear. It's kept by corner, so a new point has its source's.
import ./geometry { next_corner }
import ./material { Material, is_good_material }
import ./mesh { Mesh }
import ./tailoring { Seam, Tailoring, is_good_tailoring }
import ./tailoring_rules { is_stitched_strength, own_strength }
import ./tear_rules { end_of }

pub type Strengths {
  // For each corner, its point's own strength.
  pub readonly own: List<F32>,
  // For each corner, its point's strength while that's stitched.
  pub readonly stitched: List<F32>,
  // For each side, a length up to which it's within all the strengths of both its ends. Nearly
  // every side is, so a step can pass over it with one test.
  pub readonly safe_lengths: List<F64>,
}
  claim @stitched.size == @own.size and @safe_lengths.size == @own.size

pub fn Strengths.new(
  mesh: Mesh,
  rest_lengths: [F64],
  material: Material,
  tailoring: Tailoring,
) -> Strengths {
  proved require is_good_material(material)
    and is_good_tailoring(tailoring, mesh.positions.size, mesh.indices)
  proved require rest_lengths.size == mesh.indices.size
  claim result.fits(rest_lengths)
  claim every corner, point in mesh.indices {
    identical(result.own[corner], own_strength(point, material, tailoring))
      and is_stitched_strength(result.stitched[corner], result.own[corner], point, tailoring.seams)
  }

  own = if tailoring.strengths is some(painted) {
    painted.map(bearable)
  } else {
    List.filled(mesh.positions.size, material.strength)
  }

  stitched = weaken(own, tailoring.seams)
  Strengths {
    own: mesh.indices.map(point => own[point]),
    stitched: mesh.indices.map(point => stitched[point]),
    safe_lengths: List.filled_by(rest_lengths.size, side => {
      (a, b) = (mesh.indices[side], mesh.indices[next_corner(side)])
      safe_length(rest_lengths[side], [own[a], own[b], stitched[a], stitched[b]])
    }),
  }
}

// Whether the safe lengths are right for sides that are this long at rest.
pub spec fn Strengths.fits(self, rest_lengths: [F64]) -> Bool {
  @own.size == rest_lengths.size and @own.size % 3 == 0 and every pull in 0..2 * @own.size {
    (safe, rest_length) = (@safe_lengths[pull / 2], rest_lengths[pull / 2])
    not is_over(safe, rest_length, @own[end_of(pull)])
      and not is_over(safe, rest_length, @stitched[end_of(pull)])
  }
}

// Whether a side of this length exceeds a strength.
pub spec fn is_over(length: F64, rest_length: F64, strength: F32) -> Bool {
  length > rest_length * (1.0 + F64(strength))
}

// Returns the greatest length that's within a strength.
pub fn longest(rest_length: F64, strength: F32) -> F64 { rest_length * (1.0 + F64(strength)) }

fn safe_length(rest_length: F64, strengths: [F32; 4]) -> F64 {
  claim every strength in strengths { not is_over(result, rest_length, strength) }

  var safe = F64.infinity()
  for strength in strengths {
    if longest(rest_length, strength) < safe { safe = longest(rest_length, strength) }
  }

  safe
}

// Returns for each point the least of its own strength and those of the seams through it.
fn weaken(own: [F32], seams: [Seam]) -> List<F32> {
  proved require every strength in own { strength >= 0.0 }
  proved require every seam in seams { seam.strength >= 0.0 }
  claim result.size == own.size
  claim every point, strength in result { is_stitched_strength(strength, own[point], point, seams) }

  var least = copy own
  for seam in seams {
    strength = bearable(seam.strength)
    spec before = least
    for place, point in seam.points {
      invariant every other, now in least {
        is_weaker = seam.points[..place].has(other) and strength < before[other]
        identical(now, if is_weaker { strength } else { before[other] })
      }

      if strength < least[point] { least[point] = strength }
    }
  }

  least
}

// The largest finite strength means "never", but a short edge can be stretched even further.
fn bearable(strength: F32) -> F32 {
  if strength == F32.max_value() { F32.infinity() } else { strength }
}
