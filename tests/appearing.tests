// Tests spheres that are already in the cloth when a step begins.
import random
import /src/material { Material }
import /src/scene { Pin, Scene }
import /src/spheres { Sphere }
import ./engine { Engine }
import ./helpers {
  Spot, Tenths, at, between, breeze, distance, grid, moved, on_earth, run, still, weightless,
}

test "a sphere that appears in the cloth doesn't throw it" {
  var cloth = grid(2, 2).cloth(Material { drag: 0.0 })
  run(edit cloth, Scene { ..weightless(), spheres: [still(at(0.05, -0.05, -9.8), 10.0)] }, 10)
  expect cloth.positions().all(position => 0.19 < position.z < 0.5)
}

test "a sphere that appears between the points doesn't throw the cloth either" {
  var cloth = grid(2, 2, 1.0).cloth(Material { drag: 0.0 })
  run(edit cloth, Scene { ..weightless(), spheres: [still(at(0.33, -0.33, -0.015), 0.03)] }, 10)
  expect cloth.positions().all(position => position.z.abs() < 0.1)
}

// This cloth is too limp to spring back, so any speed that it gets has come from the sphere.
test "a still sphere gives cloth no speed, wherever it appears" (spot: Spot, size: Tenths) {
  limp = Material { stretch_stiffness: 1e-9, bend_stiffness: 0.0, drag: 0.0, strength: 1e9 }
  var cloth = grid(3, 3, 0.2).cloth(limp)
  center =
    moved(at(0.213, -0.207, 0.011), F64(spot.x) / 20.0, F64(spot.y) / 20.0, F64(spot.z) / 40.0)
  before = cloth.step(Scene { ..weightless(), spheres: [still(center, F64(size + 5) / 30.0)] })
  for point, position in cloth.step(weightless()).positions {
    expect distance(position, before.positions[point]) * 60.0 < 0.1
  }
}

// The engine checks that the points are outside the sphere, from the first step on.
test "hanging cloth just settles, wherever a still sphere appears in it" (seed: u32) {
  var rng = random.new(seed)
  sheet = grid(9, 13, 0.04)
  pins = sheet.pins(sheet.top_row())
  var engine = Engine(sheet)
  for _ in 0..rng.below(3) { _ = engine.step(on_earth(pins)) }

  // Half are at the limit. The sphere cuts a circle from the cloth, which has to miss the pins.
  radius = between(edit rng, 0.1, 0.6).powi(2)
  depth = min(radius / 2.0, 0.15) * min(between(edit rng, 0.0, 2.0), 1.0)
  circle = (depth * (2.0 * radius - depth)).sqrt()
  (x, y) = (between(edit rng, -0.04, 0.36), -circle - between(edit rng, 0.0, 0.3))
  side = if rng.below(2) == 0 { 1.0 } else { -1.0 }
  scene = Scene { ..on_earth(pins), spheres: [still(at(x, y, side * (radius - depth)), radius)] }

  var before = engine.step(scene)
  expect before.splits.is_empty()
  for _ in 0..15 {
    tick = engine.step(scene)
    expect tick.splits.is_empty()
    for point, position in tick.positions {
      expect distance(position, before.positions[point]) * 60.0 <= 3.0
    }

    before = tick
  }
}

test "a sphere that appears in one piece leaves another alone" {
  sheet = grid(4, 4).beside(grid(4, 4).moved(5.0, 0.0, 0.0))
  scene = Scene { ..on_earth(sheet.pins([0, 3, 16])), wind: breeze(3.0, 2.0, 0.15) }
  var struck = sheet.cloth()
  run(edit struck, scene, 5)
  var untouched = copy struck
  middle = struck.positions()[10]
  run(edit struck, Scene { ..scene, spheres: [still(moved(middle, 0.0, 0.0, -0.05), 0.1)] }, 5)
  run(edit untouched, scene, 5)
  expect struck.positions()[..16] != untouched.positions()[..16]
  expect struck.positions()[16..] == untouched.positions()[16..]
}

test "nor does it disturb another that's being crushed" {
  sheet = grid(4, 4).beside(grid(3, 3).moved(5.0, 0.0, 0.0))
  scene = on_earth(sheet.pins([0, 3, 16]) + [Pin { point: 18, position: at(5.1, 0.0, 0.0) }])
  var struck = sheet.cloth()
  _ = struck.step(scene)
  var untouched = copy struck
  tick = struck.step(Scene { ..scene, spheres: [still(at(0.15, -0.35, 0.0), 0.1)] })
  expect tick.positions[16..] == untouched.step(scene).positions[16..]
}

test "loose cloth falls freely while it settles" {
  var falling = grid(5, 5).cloth(Material { drag: 0.0 })
  _ = falling.step(Scene { ..weightless(), spheres: [still(at(0.2, -0.2, -0.1), 0.2)] })
  var floating = copy falling
  run(edit falling, on_earth(), 60)
  run(edit floating, weightless(), 60)
  expect distance(falling.positions()[12], moved(floating.positions()[12], 0.0, -4.9, 0.0)) < 0.01
}

// Returns how far a flag's tip travels in the third and fourth seconds after these spheres were
// there for a tick.
fn flapping_after(spheres: [Sphere]) -> F64 {
  sheet = grid(7, 4)
  var cloth = sheet.cloth(), travel = 0.0
  scene = Scene { ..on_earth(sheet.pins([0, 7, 14, 21])), wind: breeze(10.0, 0.0, 0.15) }
  _ = cloth.step(Scene { ..scene, spheres })
  run(edit cloth, scene, 120)
  for _ in 0..120 {
    before = cloth.positions()[6]
    travel += distance(cloth.step(scene).positions[6], before)
  }

  travel
}

test "a flag flaps about as freely as ever once it has settled" {
  expect flapping_after([still(at(0.3, -0.15, -0.05), 0.1)]) > 0.7 * flapping_after([])
}
