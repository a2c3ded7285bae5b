// What a cloth remembers of its shape at rest. Lengths and masses are kept by triangle and not by
// point, so they stay true however the points are split.
import ./bending
import ./cover { Cover }
import ./geometry { Vec3, next_corner, opposite_corner }
import ./material { Material }
import ./mesh { Mesh }
import ./stretching
import ./tear_rules
import ./twins { Twins }

pub type Fabric {
  // For each corner.
  pub readonly rest_positions: List<Vec3>,
  triangle_masses: List<F64>,
  // For each side.
  pub readonly rest_lengths: List<F64>,
  pub readonly mean_length: F64,
  pub readonly twins: Twins,
  // The triangles whose sides are corrected as a rule. src/passes.stet says how often.
  pub readonly cover: Cover,
  // What takes the cover's place in a piece that's snagged. It has every triangle.
  pub readonly batches_if_snagged: List<stretching.Batch>,
  pub readonly hinges: List<bending.Batch>,
  // For each point, 1 / its mass. It's 0 for a point that no triangle uses, which so never moves.
  pub readonly inverse_masses: List<F64>,
}
  claim @rest_positions.size == @rest_lengths.size and @rest_positions.size % 3 == 0

pub fn Fabric.new(mesh: Mesh, material: Material) -> Fabric {
  triangle_masses =
    List.filled_by(mesh.triangle_count(), triangle => mesh.area(triangle) * material.density)
  (rest_lengths, twins) = (mesh.lengths(), Twins.new(mesh))
  Fabric {
    mean_length: if rest_lengths.is_empty() {
      0.0
    } else {
      rest_lengths.sum() / F64(rest_lengths.size)
    },
    cover: Cover.new(mesh, twins, rest_lengths),
    batches_if_snagged: stretching.all_batches(mesh, rest_lengths),
    twins,
    rest_lengths,
    hinges: bending.find_batches(mesh),
    inverse_masses: share_masses(mesh, triangle_masses),
    rest_positions: mesh.indices.map(point => mesh.positions[point]),
    triangle_masses,
  }
}

// Catches up with a mesh whose points have been split.
pub fn Fabric.follow_tears(edit self, mesh: Mesh) {
  @twins.follow_tears(mesh)
  @cover.follow_tears(mesh, @twins, @rest_lengths)
  for edit batch in @batches_if_snagged { batch.follow_tears(mesh) }
  for edit batch in @hinges { batch.follow_tears(mesh) }
  @inverse_masses = share_masses(mesh, @triangle_masses)
}

// Says how far the triangle at `corner` lies ahead of its point, looking from corner `from` to
// corner `to`. It's below 0 if the triangle is behind. This goes by the shape at rest, so a
// crumpled cloth still tears along a clean line.
pub fn Fabric.lead(self, corner: Size, from: Size, to: Size) -> F64 {
  claim identical(result, tear_rules.lead(@rest_positions, corner, from, to))

  middle = @rest_span(corner, next_corner(corner)) + @rest_span(corner, opposite_corner(corner))
  middle.normalize_or_zero().dot(@rest_span(from, to))
}

fn Fabric.rest_span(self, from: Size, to: Size) -> geometry.Vector {
  @rest_positions[to].widen() - @rest_positions[from].widen()
}

// Each triangle gives a third of its mass to each of its points.
fn share_masses(mesh: Mesh, triangle_masses: [F64]) -> List<F64> {
  var masses = List.filled(mesh.positions.size, 0.0)
  for corner, point in mesh.indices { masses[point] += triangle_masses[corner / 3] / 3.0 }
  masses.map(mass => if mass > 0.0 { 1.0 / mass } else { 0.0 })
}
