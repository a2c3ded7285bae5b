// Works out the panels around each point of a seam. They're the groups of its triangles that are
// joined across edges there that no seam runs along. A point is *stitched* while it has several.
import graph { UnionFind }
import ./geometry { pulled_corner }
import ./mesh { Mesh }
import ./tailoring { Seam }
import ./tailoring_rules { are_panels, is_stitched }

pub type Panels {
  // For each corner, a number that it shares with just those at its point that are in its panel. A
  // point that's on no seam has one panel. These go by the mesh as it was made.
  pub readonly numbers: List<Size>,
  // For each point, whether it's stitched now.
  pub readonly stitched: List<Bool>,
}

pub fn Panels.new(mesh: Mesh, seams: [Seam]) -> Panels {
  claim are_panels(result.numbers, mesh.indices, seams) and result.fits(mesh)

  numbers = number_panels(mesh, seams)
  Panels { stitched: find_stitched(mesh, numbers), numbers }
}

// Catches up with a mesh whose points have been split.
pub fn Panels.follow_tears(edit self, mesh: Mesh) {
  proved require @numbers.size == mesh.indices.size
  claim @numbers == old @numbers and @fits(mesh)

  @stitched = find_stitched(mesh, @numbers)
}

// Whether `stitched` is up to date.
pub spec fn Panels.fits(self, mesh: Mesh) -> Bool {
  @numbers.size == mesh.indices.size
    and @stitched.size == mesh.positions.size
    and every point, stitched in @stitched {
      stitched == is_stitched(point, mesh.indices, @numbers)
    }
}

fn number_panels(mesh: Mesh, seams: [Seam]) -> List<Size> {
  claim are_panels(result, mesh.indices, seams)

  if seams.is_empty() { return List.filled(mesh.indices.size, Size(0)) }

  var on_seam = List.filled(mesh.positions.size, false), sewn = Set<(u32, u32)>()
  for seam in seams {
    for point in seam.points { on_seam[point] = true }
    for next in 1..seam.points.size { sewn.add(seam.edge_to(next)) }
  }

  // Each corner is joined to the first that has the same edge at the same point.
  var joins = UnionFind.new(), firsts = Map<(u32, (u32, u32)), Size>()
  for pull in 0..2 * mesh.indices.size {
    corner = pulled_corner(pull)
    (point, edge) = (mesh.indices[corner], mesh.edge(pull / 2))
    if on_seam[point] and not sewn.has(edge) {
      _ = joins.union(corner, firsts.get_or_insert((point, edge), corner))
    }
  }

  roots = joins.labels(mesh.indices.size)
  List.filled_by(roots.size, corner => if on_seam[mesh.indices[corner]] {
    roots[corner]
  } else {
    0
  })
}

fn find_stitched(mesh: Mesh, numbers: [Size]) -> List<Bool> {
  proved require numbers.size == mesh.indices.size
  claim result.size == mesh.positions.size
  claim every point, stitched in result { stitched == is_stitched(point, mesh.indices, numbers) }

  var stitched = List.filled(mesh.positions.size, false)
  var last_seen = List<Size?>.filled(mesh.positions.size, none)
  for corner, point in mesh.indices {
    if last_seen[point] is some(last) and numbers[last] != numbers[corner] {
      stitched[point] = true
    }

    last_seen[point] = corner
  }

  stitched
}
