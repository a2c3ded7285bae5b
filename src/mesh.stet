// The cloth as the engine sees it: points, and the triangles that join them.
import ./geometry { Vec3, next_corner, triangle_area }

// Why a mesh was refused.
pub type BadMesh =
  // The number of indices isn't a multiple of 3.
  | incomplete_triangle
  // Once fully torn, the mesh could have more points than a 32-bit index can name.
  | too_large
  // This point's position is NaN or infinite.
  | bad_position(Size)
  // This triangle names a point that isn't there.
  | missing_point(Size)
  // This triangle has no area, so it would have no mass, and no shape to keep.
  | flat_triangle(Size)

pub type Mesh { pub readonly positions: List<Vec3>, pub readonly indices: List<u32> }
  claim @indices.size % 3 == 0
  claim every point in @indices { point < @positions.size }

pub fn Mesh.new(positions: [Vec3], indices: [u32]) -> Mesh fails BadMesh {
  claim if succeeds {
    identical(result.positions, positions) and result.indices == indices
  }

  if indices.size % 3 != 0 { fail :incomplete_triangle }
  if positions.size + indices.size > u32.max_value() { fail :too_large }
  if positions.find_where(position => not position.is_finite()) is some(point) {
    fail :bad_position(point)
  }

  if indices.find_where(point => point >= positions.size) is some(corner) {
    fail :missing_point(corner / 3)
  }

  mesh = Mesh { positions, indices }
  for triangle in 0..mesh.triangle_count() {
    if mesh.area(triangle) == 0.0 { fail :flat_triangle(triangle) }
  }

  mesh
}

pub fn Mesh.triangle_count(self) -> Size { @indices.size / 3 }

pub fn Mesh.points_of(self, triangle: Size) -> [u32; 3] {
  [@indices[3 * triangle], @indices[3 * triangle + 1], @indices[3 * triangle + 2]]
}

pub fn Mesh.position_at(self, corner: Size) -> geometry.Vector {
  @positions[@indices[corner]].widen()
}

// Returns the two points of a side, in the same order whichever way the side runs.
pub fn Mesh.edge(self, side: Size) -> (u32, u32) {
  (from, to) = (@indices[side], @indices[next_corner(side)])
  (min(from, to), max(from, to))
}

pub fn Mesh.length(self, side: Size) -> F64 {
  (@position_at(next_corner(side)) - @position_at(side)).length()
}

pub fn Mesh.area(self, triangle: Size) -> F64 {
  first = 3 * triangle
  triangle_area(@position_at(first), @position_at(first + 1), @position_at(first + 2))
}

pub fn Mesh.move_to(edit self, take positions: List<Vec3>) {
  require positions.size == @positions.size

  @positions = positions
}

// Gives some of a point's corners to a new point, in the same place.
pub data Cut { point: u32, corners: List<Size> }

// A point that tearing has added. It starts where `source` is, and should get a copy of whatever
// the engine keeps for that point, such as its texture coordinates.
pub data Split { point: u32, source: u32 }

// An edit to the triangle list: `indices[corner]` is now `point`. The triangle is `corner / 3`.
pub data Change { corner: u32, point: u32 }

pub data Tears { splits: List<Split> = [], changes: List<Change> = [] }

pub fn Mesh.tear(edit self, cuts: [Cut]) -> Tears {
  claim @positions.size == old @positions.size + result.splits.size
  claim identical(@positions[..old @positions.size], old @positions)

  var tears = Tears {}
  for cut in cuts {
    point = u32(@positions.size)
    @positions.push(@positions[cut.point])
    tears.splits.push(Split { point, source: cut.point })
    for corner in cut.corners {
      @indices[corner] = point
      tears.changes.push(Change { corner: u32(corner), point })
    }
  }

  tears
}
