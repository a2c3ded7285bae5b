import /cloth { Cloth }
import /src/material { Material }
import ./helpers { at, grid }

test "a new cloth has the mesh that it was given" {
  sheet = grid(3, 2)
  made = Cloth.new(sheet.positions, sheet.indices, Material {})
  expect made.positions() == sheet.positions and made.indices() == sheet.indices
}

test "a mesh may be empty, or have points that no triangle uses" {
  expect Cloth.new([], [], Material {}).positions().is_empty()
  expect Cloth.new(grid(2, 2).positions, [0, 1, 2], Material {}).positions().size == 4
}

test "a broken mesh is refused, with the place where it's broken" {
  positions = grid(3, 2).positions
  expect Cloth.new(positions, [0, 1, 3, 4], Material {}) fails :mesh(:incomplete_triangle)
  expect Cloth.new(positions, [0, 1, 3, 1, 3, 6], Material {}) fails :mesh(:missing_point(1))
  expect Cloth.new(positions, [0, 1, 3, 4, 4, 5], Material {}) fails :mesh(:flat_triangle(1))
  expect Cloth.new(positions, [0, 1, 2], Material {}) fails :mesh(:flat_triangle(0))

  bad = each(F64.nan(), F64.infinity())
  point = each(at(bad, 0.0, 0.0), at(0.0, bad, 0.0), at(0.0, 0.0, bad))
  expect Cloth.new(positions + [point], [0, 1, 3], Material {}) fails :mesh(:bad_position(6))
}
