// Meshes and measurements that the tests share.
import /src/geometry { Vec3 }

pub data Sheet { positions: List<Vec3>, indices: List<u32> }

pub fn at(x: F64, y: F64, z: F64) -> Vec3 { Vec3 { x: F32(x), y: F32(y), z: F32(z) } }

// Returns an upright grid of points, numbered row by row from its top left, which is the origin.
pub fn grid(columns: Size, rows: Size, spacing: F64 = 0.1) -> Sheet {
  var sheet = Sheet { positions: [], indices: [] }
  for row in 0..rows {
    for column in 0..columns {
      sheet.positions.push(at(F64(column) * spacing, F64(-row) * spacing, 0.0))
      if row == 0 or column == 0 { continue }
      below = u32(row * columns + column)
      above = below - u32(columns)
      sheet.indices.extend([above - 1, below - 1, above, above, below - 1, below])
    }
  }

  sheet
}
