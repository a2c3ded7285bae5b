// Works out which triangles still hang together. Two do if they share a point.
import graph { UnionFind }
import ./mesh { Mesh }
import ./scene { Pin }

// A piece of cloth that has just separated from another.
pub data Piece {
  // Pieces are numbered from 0, in the order that they appear.
  number: u32,
  // The piece that it was torn from.
  parent: u32,
  // Whether one of this step's pins holds it. If none does, it's free to fall.
  is_pinned: Bool,
  // Its triangles, in ascending order.
  triangles: List<u32>,
}

pub type Pieces {
  // For each triangle, the number of its piece.
  pub readonly numbers: List<u32>,
  count: Size,
}

pub fn Pieces.new(mesh: Mesh) -> Pieces {
  groups = find_groups(mesh)
  var numbers = List.filled(mesh.triangle_count(), u32(0))
  for number, triangles in groups {
    for triangle in triangles { numbers[triangle] = u32(number) }
  }

  Pieces { numbers, count: groups.size }
}

// Catches up with a mesh whose points have been split, and returns the new pieces.
pub fn Pieces.follow_tears(edit self, mesh: Mesh, pins: [Pin]) -> List<Piece> {
  var has_pin = List.filled(mesh.positions.size, false)
  for pin in pins { has_pin[pin.point] = true }

  var parts = List<Piece>()
  for triangles in take find_groups(mesh) {
    parent = @numbers[triangles[0]]
    is_pinned = triangles.any(triangle => mesh.points_of(triangle).any(point => has_pin[point]))
    parts.push(Piece { number: parent, parent, is_pinned, triangles })
  }

  // The first part of each old piece keeps its number. That's a pinned one if there is one, so that
  // what falls away is always reported, and then the largest.
  parts.sort_by(piece => (not piece.is_pinned, -piece.triangles.size))
  var is_inherited = List.filled(@count, false), separated = List<Piece>()
  for piece in take parts {
    if not replace(edit is_inherited[piece.parent], true) { continue }
    number = u32(@count)
    @count += 1
    for triangle in piece.triangles { @numbers[triangle] = number }
    separated.push(Piece { ..piece, number })
  }

  separated
}

// Returns the triangles of each piece, in the order of their first triangles.
fn find_groups(mesh: Mesh) -> List<List<u32>> {
  var joins = UnionFind.new()
  for triangle in 0..mesh.triangle_count() {
    points = mesh.points_of(triangle)
    _ = joins.union(points[0], points[1])
    _ = joins.union(points[0], points[2])
  }

  var groups = List<List<u32>>(), group_of_root = List<Size?>.filled(mesh.positions.size, none)
  for triangle in 0..mesh.triangle_count() {
    root = joins.find(mesh.points_of(triangle)[0])
    group = group_of_root[root] else groups.size
    if group == groups.size { groups.push([]) }
    group_of_root[root] = group
    groups[group].push(u32(triangle))
  }

  groups
}
