import /src/material { Material }
import /src/scene { Scene }
import ./helpers { Sheet, at, breeze, distance, grid, on_earth, run, weightless }

// Returns the speed at which a sheet falls after a second.
fn falling_speed(sheet: Sheet) -> F64 {
  var cloth = sheet.cloth()
  run(edit cloth, on_earth(), 60)
  before = cloth.positions()[0]
  distance(cloth.step(on_earth()).positions[0], before) * 60.0
}

test "a level sheet floats down at the speed where drag equals its weight, however it's wound" {
  sheet = Sheet { ..grid(2, 2).level(), indices: each([0, 2, 1, 1, 2, 3], [0, 2, 1, 2, 1, 3]) }
  expect falling_speed(sheet).is_near((0.2 * 9.8 / (0.5 * 1.2 * 1.2)).sqrt(), 0.05)
}

test "an upright sheet slices through the air" {
  expect falling_speed(grid(2, 2)) > 3.0 * falling_speed(grid(2, 2).level())
}

test "a gale carries loose cloth off, but never faster than itself" {
  var cloth = grid(2, 2).cloth(Material { density: 0.001, substeps: 1 })
  run(edit cloth, Scene { ..weightless(), wind: breeze(0.0, 60.0) }, 60)
  expect cloth.positions().all(position => 59.0 < position.z <= 60.0)
}

test "a flag flies out in a gusty wind, and goes on flapping" {
  sheet = grid(7, 4)
  var cloth = sheet.cloth()
  scene = Scene { ..on_earth(sheet.pins([0, 7, 14, 21])), wind: breeze(10.0, 0.0, 0.15) }
  run(edit cloth, scene, 60)

  var swings = 0, mean_reach = 0.0
  for _ in 0..60 {
    before = cloth.positions()[6]
    tip = cloth.step(scene).positions[6]
    mean_reach += tip.x / 60.0
    if before.z < 0.0 <= tip.z { swings += 1 }
  }

  expect mean_reach > 0.5  // The flag is 0.6 long, and its tip curls back at the end of each swing.
  expect 2 <= swings <= 12
}

test "gusts are carried past cloth that's too heavy to move with them" {
  var cloth = grid(2, 2).level().cloth(Material { density: 10_000.0 })
  scene = Scene { ..weightless(), wind: breeze(6.0, 0.0, 0.3) }
  var heights = List<F64>()
  for _ in 0..12 {
    run(edit cloth, scene, 6)
    heights.push(cloth.positions()[0].y)
  }

  lifts = List.filled_by(10, i => heights[i + 2] - 2.0 * heights[i + 1] + heights[i])
  expect lifts.any(lift => lift > 1e-7) and lifts.any(lift => lift < -1e-7)
}
