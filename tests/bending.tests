import /src/material { Material }
import /src/scene { Pin }
import ./helpers { Sheet, at, distance, grid, on_earth, run, weightless }

// Holds a level strip by its first two rows, and returns the lowest that its end gets.
fn droop(sheet: Sheet, bend_stiffness: F32) -> F64 {
  var cloth = sheet.cloth(Material { bend_stiffness }), lowest = 0.0
  for _ in 0..30 {
    lowest = min(lowest, cloth.step(on_earth(sheet.pins([0, 1, 2, 3]))).positions[9].y)
  }

  -lowest
}

test "stiff cloth sticks out where limp cloth hangs down" {
  strip = grid(2, 5).level()
  expect droop(strip, 0.0) > 0.28
  expect 0.01 < droop(strip, 0.1) < 0.1
  expect droop(strip, 10.0) < 0.005
}

test "it doesn't matter which way a triangle is wound" {
  strip = grid(2, 5).level()
  var mixed = copy strip
  for first in 0..mixed.indices.size by 6 { mixed.indices.swap(first, first + 1) }
  expect droop(mixed, 0.1).is_near(droop(strip, 0.1), 0.001)
}

test "a shape that's made with a fold keeps it, and springs back to it" {
  positions = [at(0.0, 0.0, 0.0), at(0.1, 0.0, 0.0), at(0.02, 0.1, 0.0), at(0.07, 0.0, 0.1)]
  sheet = Sheet { positions, indices: [0, 1, 2, 1, 0, 3] }
  var cloth = sheet.cloth(Material { bend_stiffness: 1.0 })
  run(edit cloth, weightless(), 10)
  expect distance(cloth.positions()[3], positions[3]) < 1e-6

  pins = sheet.pins([0, 1, 2])
  run(edit cloth, weightless(pins + [Pin { point: 3, position: at(0.07, -0.06, 0.08) }]), 2)
  run(edit cloth, weightless(pins), 30)
  expect distance(cloth.positions()[3], positions[3]) < 1e-3
}

test "triangles may be double-sided, and three may share an edge" {
  positions = grid(2, 2).positions + [at(0.05, -0.05, 0.1)]
  sheet = Sheet { positions, indices: [0, 2, 1, 0, 1, 2, 1, 2, 3, 1, 2, 4] }
  var cloth = sheet.cloth(Material { bend_stiffness: 1.0 })
  run(edit cloth, on_earth(sheet.pins([0, 1, 2])), 30)
  expect distance(cloth.positions()[4], positions[4]) < 0.001
}
