// What a cloth remembers of its shape at rest. It's all kept by triangle and not by point, so it
// stays true however the points are split.
import ./bending { Hinge }
import ./material { Material }
import ./mesh { Mesh }

pub type Fabric {
  // For each side.
  pub readonly rest_lengths: List<F64>,
  pub readonly hinges: List<Hinge>,
  // For each point, 1 / its mass. It's 0 for a point that no triangle uses, which so never moves.
  pub readonly inverse_masses: List<F64>,
}

pub fn Fabric.new(mesh: Mesh, material: Material) -> Fabric {
  triangle_masses =
    List.filled_by(mesh.triangle_count(), triangle => mesh.area(triangle) * material.density)
  Fabric {
    rest_lengths: List.filled_by(mesh.indices.size, side => mesh.length(side)),
    hinges: bending.find_hinges(mesh),
    inverse_masses: share_masses(mesh, triangle_masses),
  }
}

// Each triangle gives a third of its mass to each of its points.
fn share_masses(mesh: Mesh, triangle_masses: [F64]) -> List<F64> {
  var masses = List.filled(mesh.positions.size, 0.0)
  for corner, point in mesh.indices { masses[point] += triangle_masses[corner / 3] / 3.0 }
  masses.map(mass => if mass > 0.0 { 1.0 / mass } else { 0.0 })
}
