// What the artist says about where a cloth may rip.
import ./geometry { is_from, is_zero_or_more }
import ./mesh { Mesh, ends }

// A line along which cloth parts cleanly. Seams may loop, cross, overlap, or end inside the cloth.
pub data Seam {
  // A chain of two or more points, each joined to the next by an edge. A loop ends with its first.
  points: [u32],
  // The strain at which it opens, unless a point's own strength is less.
  strength: F32,
}

// Decides where a cloth rips, and doesn't change how it moves until then. Each strength is a
// strain, like the material's, and has to be finite and 0 or more. A strength of FLT_MAX is never
// exceeded.
pub data Tailoring {
  // A strength for each point, in place of the material's.
  strengths: [F32]? = none,
  seams: [Seam] = [],
}

// Why a Tailoring was refused.
pub type BadTailoring =
  // There are strengths, but not one for each point.
  | wrong_strength_count
  // This point's strength is negative or not finite.
  | bad_strength(Size)
  // This seam's strength is negative or not finite.
  | bad_seam_strength(Size)
  // This seam has fewer than two points.
  | short_seam(Size)
  // This seam names a point that isn't there.
  | missing_point(Size)
  // This seam has two points in a row that no edge joins.
  | missing_edge(Size)

// Whether a Tailoring has none of the faults that BadTailoring lists.
pub spec fn is_good_tailoring(tailoring: Tailoring, point_count: Int, indices: [u32]) -> Bool {
  is_good_paint(tailoring.strengths, point_count)
    and every seam in tailoring.seams { is_good_seam(seam, point_count, indices) }
}

spec fn is_good_paint(paint: [F32]?, point_count: Int) -> Bool {
  strengths = paint else return true
  strengths.size == point_count and every strength in strengths { is_from(strength, 0.0) }
}

spec fn is_good_seam(seam: Seam, point_count: Int, indices: [u32]) -> Bool {
  is_from(seam.strength, 0.0)
    and seam.points.size >= 2
    and (every point in seam.points { point < point_count })
    and every next in 1..seam.points.size {
      is_edge(seam.points[next - 1], seam.points[next], indices)
    }
}

spec fn is_edge(a: u32, b: u32, indices: [u32]) -> Bool {
  indices.size % 3 == 0 and any side in 0..indices.size {
    ends(indices, side) == (a, b) or ends(indices, side) == (b, a)
  }
}

pub fn Tailoring.check(self, mesh: Mesh) fails BadTailoring {
  claim succeeds == is_good_tailoring(self, mesh.positions.size, mesh.indices)

  if @strengths is some(strengths) {
    if strengths.size != mesh.positions.size { fail :wrong_strength_count }
    if strengths.find_where(strength => not is_zero_or_more(strength)) is some(point) {
      fail :bad_strength(point)
    }
  }

  if @seams.is_empty() { return }
  edges = find_edges(mesh)
  for index, seam in @seams {
    if not is_zero_or_more(seam.strength) { fail :bad_seam_strength(index) }
    if seam.points.size < 2 { fail :short_seam(index) }
    if seam.points.any(point => point >= mesh.positions.size) { fail :missing_point(index) }
    for next in 1..seam.points.size {
      if not edges.has(seam.edge_to(next)) { fail :missing_edge(index) }
    }
  }
}

// Returns the edge from a seam's previous point to this one, in the form that Mesh.edge does.
fn Seam.edge_to(self, next: Size) -> (u32, u32) {
  (from, to) = (@points[next - 1], @points[next])
  (min(from, to), max(from, to))
}

fn find_edges(mesh: Mesh) -> Set<(u32, u32)> {
  claim every a: u32 {
    every b: u32 {
      result.has((min(a, b), max(a, b))) == is_edge(a, b, mesh.indices)
    }
  }

  var edges = Set<(u32, u32)>()
  for side in 0..mesh.indices.size {
    invariant every done in 0..side { edges.has(mesh.edge(done)) }
    invariant every edge in edges {
      any done in 0..side { mesh.edge(done) == edge }
    }

    edges.add(mesh.edge(side))
  }

  edges
}
