// How much strain each point can bear. It's kept by corner, so a new point has its source's.
import ./material { Material }
import ./mesh { Mesh }
import ./tailoring { Seam, Tailoring, is_good_tailoring }
import ./tailoring_rules { is_stitched_strength, own_strength }

pub type Strengths {
  // For each corner, its point's own strength.
  pub readonly own: List<F32>,
  // For each corner, its point's strength while that's stitched.
  pub readonly stitched: List<F32>,
}
  claim @stitched.size == @own.size

pub fn Strengths.new(mesh: Mesh, material: Material, tailoring: Tailoring) -> Strengths {
  proved require is_good_tailoring(tailoring, mesh.positions.size, mesh.indices)
  claim result.own.size == mesh.indices.size
  claim every corner, point in mesh.indices {
    identical(result.own[corner], own_strength(point, material, tailoring))
      and is_stitched_strength(result.stitched[corner], result.own[corner], point, tailoring.seams)
  }

  own = if tailoring.strengths is some(painted) {
    painted.map(bearable)
  } else {
    List.filled(mesh.positions.size, material.strength)
  }

  stitched = weaken(own, tailoring.seams)
  Strengths {
    own: mesh.indices.map(point => own[point]),
    stitched: mesh.indices.map(point => stitched[point]),
  }
}

// Returns for each point the least of its own strength and those of the seams through it.
fn weaken(own: [F32], seams: [Seam]) -> List<F32> {
  var least = copy own
  for seam in seams {
    strength = bearable(seam.strength)
    for point in seam.points {
      if strength < least[point] { least[point] = strength }
    }
  }

  least
}

// The largest finite strength means "never", but a short edge can be stretched even further.
fn bearable(strength: F32) -> F32 {
  if strength == F32.max_value() { F32.infinity() } else { strength }
}
