import /cloth { Cloth }
import /src/material { Material }
import /src/scene { Scene }
import ./helpers { Sheet, at, breeze, grid, on_earth, run }

test "a new cloth has the mesh that it was given" {
  sheet = grid(3, 2)
  made = Cloth.new(sheet.positions, sheet.indices, Material {})
  expect made.positions() == sheet.positions and made.indices() == sheet.indices
}

test "a mesh may be empty, or have points that no triangle uses" {
  expect Cloth.new([], [], Material {}).positions().is_empty()
  expect Cloth.new(grid(2, 2).positions, [0, 1, 2], Material {}).positions().size == 4
}

test "a broken mesh is refused, with the place where it's broken" {
  positions = grid(3, 2).positions
  expect Cloth.new(positions, [0, 1, 3, 4], Material {}) fails :mesh(:incomplete_triangle)
  expect Cloth.new(positions, [0, 1, 3, 1, 3, 6], Material {}) fails :mesh(:missing_point(1))
  expect Cloth.new(positions, [0, 1, 3, 4, 4, 5], Material {}) fails :mesh(:flat_triangle(1))
  expect Cloth.new(positions, [0, 1, 2], Material {}) fails :mesh(:flat_triangle(0))

  bad = each(F64.nan(), F64.infinity())
  point = each(at(bad, 0.0, 0.0), at(0.0, bad, 0.0), at(0.0, 0.0, bad))
  expect Cloth.new(positions + [point], [0, 1, 3], Material {}) fails :mesh(:bad_position(6))
}

test "a triangle whose height is lost in rounding is refused" {
  positions = [at(0.0, 0.0, 1e-20), at(0.0, 1.0, 1.0), at(0.0, 0.0, 0.0), at(0.0, 0.0, -1e4)]
  expect Cloth.new(positions, [0, 1, 2, 1, 0, 3], Material {}) fails :mesh(:flat_triangle(0))
}

test "a sliver, such as an export leaves along an edge, hangs like any other triangle" {
  positions = grid(2, 2).positions + [at(0.05, -0.05, 1e-8)]
  sheet = Sheet { positions, indices: [0, 2, 1, 1, 2, 4, 1, 4, 3, 4, 2, 3] }
  var subject = sheet.cloth()
  run(edit subject, Scene { ..on_earth(sheet.pins([0, 1])), wind: breeze(1.0, 5.0, 0.15) }, 60)
  expect subject.positions().size == 5 and sheet.worst_strain(subject) < 0.01
}
