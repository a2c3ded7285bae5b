// The cloth as the engine sees it: points, and the triangles that join them.
import ./geometry { Vec3, next_corner, pulled_corner, triangle_area }

// Why a mesh was refused.
pub type BadMesh =
  // The number of indices isn't a multiple of 3.
  | incomplete_triangle
  // Once fully torn, the mesh could have more points than a 32-bit index can name.
  | too_large
  // This point's position is NaN or infinite.
  | bad_position(Size)
  // This triangle names a point that isn't there.
  | missing_point(Size)
  // This triangle has no area to speak of, so it would have no mass, and no shape to keep.
  | flat_triangle(Size)

pub type Mesh { pub readonly positions: List<Vec3>, pub readonly indices: List<u32> }
  claim @indices.size % 3 == 0
  claim every point in @indices { point < @positions.size }
  claim every position in @positions { position.is_finite() }

// Whether a mesh has none of the faults that BadMesh lists.
pub spec fn is_good_mesh(positions: [Vec3], indices: [u32]) -> Bool {
  indices.size % 3 == 0
    and positions.size + indices.size < 1 << 32
    and (every position in positions { position.is_finite() })
    and (every point in indices { point < positions.size })
    and every triangle in 0..indices.size / 3 { not has_no_area(positions, indices, triangle) }
}

// Whether a triangle's area is at most 1e-14 of the square of its perimeter.
spec fn has_no_area(positions: [Vec3], indices: [u32], triangle: Int) -> Bool {
  opaque

  require 0 <= triangle < indices.size / 3, every point in indices { point < positions.size }

  (a, b, c) = (indices[3 * triangle], indices[3 * triangle + 1], indices[3 * triangle + 2])
  perimeter = span(positions, (a, b)) + span(positions, (b, c)) + span(positions, (c, a))
  (ab, ac) =
    (positions[b].widen() - positions[a].widen(), positions[c].widen() - positions[a].widen())
  ab.cross(ac).length() / 2.0 <= 1e-14 * perimeter * perimeter
}

pub fn Mesh.new(positions: [Vec3], indices: [u32]) -> Mesh fails BadMesh {
  claim succeeds == is_good_mesh(positions, indices)
  claim if succeeds {
    identical(result.positions, positions) and result.indices == indices
  }

  if indices.size % 3 != 0 { fail :incomplete_triangle }
  if positions.size + indices.size > u32.max_value() { fail :too_large }
  if positions.find_where(position => not position.is_finite()) is some(point) {
    fail :bad_position(point)
  }

  if indices.find_where(point => point >= positions.size) is some(corner) {
    fail :missing_point(corner / 3)
  }

  mesh = Mesh { positions, indices }
  for triangle in 0..mesh.triangle_count() {
    if mesh.is_flat(triangle) { fail :flat_triangle(triangle) }
  }

  mesh
}

pub fn Mesh.triangle_count(self) -> Size { @indices.size / 3 }

pub fn Mesh.points_of(self, triangle: Size) -> [u32; 3] {
  [@indices[3 * triangle], @indices[3 * triangle + 1], @indices[3 * triangle + 2]]
}

pub fn Mesh.position_at(self, corner: Size) -> geometry.Vector {
  @positions[@indices[corner]].widen()
}

pub fn Mesh.point_of(self, pull: Size) -> u32 { @indices[pulled_corner(pull)] }

// Returns the two points of a side, in the same order whichever way the side runs.
pub fn Mesh.edge(self, side: Size) -> (u32, u32) {
  (from, to) = (@indices[side], @indices[next_corner(side)])
  (min(from, to), max(from, to))
}

// Returns the two points of a side. Claims use this in place of the code's own helpers.
pub spec fn ends(indices: [u32], side: Int) -> (u32, u32) {
  require indices.size % 3 == 0, 0 <= side < indices.size

  (indices[side], indices[side / 3 * 3 + (side + 1) % 3])
}

// Returns the distance between two points.
pub spec fn span(positions: [Vec3], points: (u32, u32)) -> F64 {
  require points.0 < positions.size, points.1 < positions.size

  (a, b) = (positions[points.0], positions[points.1])
  (x, y, z) = (F64(b.x) - F64(a.x), F64(b.y) - F64(a.y), F64(b.z) - F64(a.z))
  (x * x + y * y + z * z).sqrt()
}

pub fn Mesh.length(self, side: Size) -> F64 {
  claim identical(result, span(@positions, ends(@indices, side)))

  (@position_at(next_corner(side)) - @position_at(side)).length()
}

// Returns the length of each side.
pub spec fn spans(positions: [Vec3], indices: [u32]) -> [F64] {
  require indices.size % 3 == 0, every point in indices { point < positions.size }

  range_list(0, indices.size).map(side => span(positions, ends(indices, side)))
}

pub simd fn Mesh.lengths(self) -> List<F64> {
  claim identical(result, spans(@positions, @indices))
  claim every length in result { length >= 0.0 }

  List.filled_by(@indices.size, side => @length(side))
}

pub fn Mesh.area(self, triangle: Size) -> F64 {
  first = 3 * triangle
  triangle_area(@position_at(first), @position_at(first + 1), @position_at(first + 2))
}

// Returns a unit vector that's square to a triangle, or zero if it's been crushed into a line.
pub fn Mesh.normal(self, triangle: Size) -> geometry.Vector {
  first = @position_at(3 * triangle)
  (b, c) = (@position_at(3 * triangle + 1), @position_at(3 * triangle + 2))
  (b - first).cross(c - first).normalize_or_zero()
}

// Whether a triangle's area is so small for its length that rounding could make its height 0.
// Bending divides by that height.
fn Mesh.is_flat(self, triangle: Size) -> Bool {
  claim result == has_no_area(@positions, @indices, triangle)

  first = 3 * triangle
  perimeter = @length(first) + @length(first + 1) + @length(first + 2)
  @area(triangle) <= 1e-14 * perimeter * perimeter
}

pub fn Mesh.move_to(edit self, take positions: List<Vec3>) {
  require positions.size == @positions.size
  proved require every position in positions { position.is_finite() }

  @positions = positions
}

pub fn Mesh.move_point(edit self, point: u32, position: Vec3) {
  proved require position.is_finite()

  @positions[point] = position
}

// Gives some of a point's corners to a new point, in the same place, in order to relieve `pull`.
pub data Cut { point: u32, corners: List<Size>, pull: Size, is_opening: Bool = false }

// A point that tearing has added. It should get a copy of whatever the engine keeps for `source`,
// such as its texture coordinates. It starts where that point is, unless that's pinned inside a
// sphere. Then it starts just outside the spheres.
pub data Split {
  point: u32,
  source: u32,
  // Whether it opened a seam. If not, the cloth itself tore.
  is_opening: Bool,
}

// An edit to the triangle list: `indices[corner]` is now `point`. The triangle is `corner / 3`.
pub data Change { corner: u32, point: u32 }

pub data Tears { splits: List<Split> = [], changes: List<Change> = [] }

// Whether each corner has this point.
pub spec fn all_at(corners: [Size], point: Int, indices: [u32]) -> Bool {
  every corner in corners { corner < indices.size and indices[corner] == point }
}

// Returns the triangle list that an engine has after it makes these edits, in order.
pub spec fn edited(indices: [u32], changes: [Change]) -> [u32] {
  claim result.size == indices.size

  last = changes.last() else return indices
  before = edited(indices, changes[..changes.size - 1])
  if last.corner >= before.size { return before }
  before[..last.corner] + [last.point] + before[last.corner + 1..]
}

// Whether each corner still has its point, or else has a new point that was split from that one.
pub spec fn only_follows(before: [u32], after: [u32], splits: [Split]) -> Bool {
  after.size == before.size and every corner, point in after {
    point == before[corner]
      or any split in splits { split.point == point and split.source == before[corner] }
  }
}

pub fn Mesh.tear(edit self, cuts: [Cut]) -> Tears {
  proved require every cut in cuts {
    cut.point < @positions.size and all_at(cut.corners, cut.point, @indices)
  }

  proved require every a, first in cuts {
    every b in 0..a { cuts[b].point != first.point }
  }

  claim @indices == edited(old @indices, result.changes)
  claim every change in result.changes { change.corner < @indices.size }
  claim only_follows(old @indices, @indices, result.splits)
  claim result.splits.size == cuts.size
  claim every index, cut in cuts {
    every corner, point in @indices {
      (point == old @positions.size + index) == cut.corners.has(corner)
    }
  }

  claim every corner, point in @indices {
    point >= old @positions.size or point == (old @indices)[corner]
  }

  claim every index, split in result.splits {
    split.point == old @positions.size + index
      and split.source == cuts[index].point
      and split.is_opening == cuts[index].is_opening
  }

  claim @positions.size == old @positions.size + result.splits.size
  claim identical(@positions[..old @positions.size], old @positions)
  claim every split in result.splits {
    split.source < old @positions.size
      and identical(@positions[split.point], @positions[split.source])
  }

  var tears = Tears {}
  for cut in cuts {
    point = u32(@positions.size)
    @positions.push(@positions[cut.point])
    tears.splits.push(Split { point, source: cut.point, is_opening: cut.is_opening })
    for corner in cut.corners {
      @indices[corner] = point
      tears.changes.push(Change { corner: u32(corner), point })
    }
  }

  tears
}
