// How much strain each point can bear. It's kept by corner, so a new point has its source's.
import ./material { Material }
import ./mesh { Mesh }
import ./tailoring { Tailoring, is_good_tailoring }
import ./tailoring_rules { own_strength }

pub type Strengths {
  // For each corner, its point's own strength.
  pub readonly own: List<F32>,
}

pub fn Strengths.new(mesh: Mesh, material: Material, tailoring: Tailoring) -> Strengths {
  proved require is_good_tailoring(tailoring, mesh.positions.size, mesh.indices)
  claim result.own.size == mesh.indices.size
  claim every corner, point in mesh.indices {
    identical(result.own[corner], own_strength(point, material, tailoring))
  }

  own = mesh.indices.map(point => {
    if tailoring.strengths is some(painted) { bearable(painted[point]) } else { material.strength }
  })

  Strengths { own }
}

// The largest finite strength means "never", but a short edge can be stretched even further.
fn bearable(strength: F32) -> F32 {
  if strength == F32.max_value() { F32.infinity() } else { strength }
}
