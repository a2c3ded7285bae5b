// Works out the panels around each point of a seam. They're the groups of its triangles that are
// joined across edges there that no seam runs along. A point is *stitched* while it has several.
import graph { UnionFind }
import ./geometry { opposite_pull, pulled_corner }
import ./mesh { Mesh }
import ./tailoring { Seam }
import ./tailoring_rules {
  are_one_cloth, are_panels, is_on_seam, is_sewn, is_stitched, keeps_panels, share_panel,
}
import ./tear_rules { end_of, toward_of }

pub type Panels {
  // For each corner, a number that it shares with just those at its point that are in its panel. A
  // point that's on no seam has one panel. These go by the mesh as it was made.
  pub readonly numbers: List<Size>,
  // For each point, whether it's stitched now.
  pub readonly stitched: List<Bool>,
}

pub fn Panels.new(mesh: Mesh, seams: [Seam]) -> Panels {
  claim are_panels(result.numbers, mesh.indices, seams) and result.fits(mesh)

  numbers = number_panels(mesh, seams)
  Panels { stitched: find_stitched(mesh, numbers), numbers }
}

// Catches up with a mesh whose points have been split.
pub fn Panels.follow_tears(edit self, mesh: Mesh) {
  proved require @numbers.size == mesh.indices.size
  claim @numbers == old @numbers and @fits(mesh)

  @stitched = find_stitched(mesh, @numbers)
}

// Whether `stitched` is up to date.
pub spec fn Panels.fits(self, mesh: Mesh) -> Bool {
  @numbers.size == mesh.indices.size
    and @stitched.size == mesh.positions.size
    and every point, stitched in @stitched {
      stitched == is_stitched(point, mesh.indices, @numbers)
    }
}

fn number_panels(mesh: Mesh, seams: [Seam]) -> List<Size> {
  spec indices = mesh.indices
  claim are_panels(result, indices, seams)

  (on_seam, sewn) = (find_points(seams), find_sewn(seams))

  // Each pull is joined to the first that's along the same edge, from the same point.
  var joins = UnionFind.new(), firsts = Map<(u32, u32), Size>()
  for pull in 0..2 * mesh.indices.size {
    invariant every way, first in firsts {
      first < pull and way == (indices[end_of(first)], indices[toward_of(first)])
    }

    invariant every done in 0..pull {
      way = (indices[end_of(done)], indices[toward_of(done)])
      if on_seam.has(way.0) and not sewn.has(way) {
        firsts.get(way) is some(first)
          and joins.smallest_in_set(end_of(done)) == joins.smallest_in_set(end_of(first))
      }
    }

    // Those say that enough is joined, and this that nothing else is.
    invariant joins_no_more(joins, indices, seams)

    way = (mesh.point_of(pull), mesh.point_of(opposite_pull(pull)))
    if not on_seam.has(way.0) or sewn.has(way) { continue }
    if firsts.get(way) is some(first) {
      join(edit joins, mesh, seams, pull, first)
    } else {
      firsts[way] = pull
    }
  }

  roots = joins.labels(mesh.indices.size)
  numbers = List.filled_by(roots.size, corner => if on_seam.has(mesh.indices[corner]) {
    roots[corner]
  } else {
    0
  })

  prove keeps_panels(numbers, indices, seams)
  prove every a, point in indices {
    every b, other in indices {
      if point == other and not on_seam.has(point) {
        end_of(2 * a) == a
          and end_of(2 * b) == b
          and are_one_cloth(2 * a, 2 * b, indices, seams)
          and share_panel(a, b, indices, seams)
      }
    }
  }

  numbers
}

fn join(edit joins: UnionFind, mesh: Mesh, seams: [Seam], a: Size, b: Size) {
  proved require a < 2 * mesh.indices.size and b < 2 * mesh.indices.size
  proved require are_one_cloth(a, b, mesh.indices, seams)
    and joins_no_more(joins, mesh.indices, seams)
  claim joins_no_more(joins, mesh.indices, seams)

  _ = joins.union(pulled_corner(a), pulled_corner(b))
}

// Whether corners have only been joined if they're in one panel.
spec fn joins_no_more(joins: UnionFind, indices: [u32], seams: [Seam]) -> Bool {
  every a in 0..indices.size {
    every b in 0..indices.size {
      if joins.smallest_in_set(a) == joins.smallest_in_set(b) { share_panel(a, b, indices, seams) }
    }
  }
}

fn find_points(seams: [Seam]) -> Set<u32> {
  claim every point: u32 { result.has(point) == is_on_seam(point, seams) }

  var points = Set<u32>()
  for seam in seams { points.extend(seam.points) }
  points
}

// Returns the edges that seams run along, in both directions.
fn find_sewn(seams: [Seam]) -> Set<(u32, u32)> {
  claim every a: u32 {
    every b: u32 { result.has((a, b)) == is_sewn(a, b, seams) }
  }

  var sewn = Set<(u32, u32)>()
  for index, seam in seams {
    for next in 1..seam.points.size {
      invariant every a: u32 {
        every b: u32 {
          sewn.has((a, b))
            == (is_sewn(a, b, seams[..index])
              or tailoring_rules.runs_along(seam.points[..min(next, seam.points.size)], a, b))
        }
      }

      (from, to) = (seam.points[next - 1], seam.points[next])
      sewn.add((from, to))
      sewn.add((to, from))
    }
  }

  sewn
}

fn find_stitched(mesh: Mesh, numbers: [Size]) -> List<Bool> {
  proved require numbers.size == mesh.indices.size
  claim result.size == mesh.positions.size
  claim every point, stitched in result { stitched == is_stitched(point, mesh.indices, numbers) }

  var stitched = List.filled(mesh.positions.size, false)
  var last_seen = List<Size?>.filled(mesh.positions.size, none)
  for corner, point in mesh.indices {
    invariant every other, seen in last_seen {
      if seen is some(last) { last < corner and mesh.indices[last] == other }
    }

    invariant every done in 0..corner {
      last_seen[mesh.indices[done]] is some(last)
        and (stitched[mesh.indices[done]] or numbers[done] == numbers[last])
    }

    if last_seen[point] is some(last) and numbers[last] != numbers[corner] {
      stitched[point] = true
    }

    last_seen[point] = corner
  }

  stitched
}
