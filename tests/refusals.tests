// Tests that bad materials and scenes are refused. Bad meshes, paint, seams and repaints are tried
// in the files for those subjects.
import /src/material { Material }
import /src/scene { Pin, Scene }
import /src/spheres { Sphere }
import ./helpers { at, breeze, grid, on_earth, still }

test "a material that's out of range is refused" {
  sheet = grid(2, 2)
  bad = each(F32(-1.0), F32.nan(), F32.infinity())
  expect sheet.cloth(Material { density: each(bad, 0.0) }) fails :material(:density)
  expect sheet.cloth(Material { stretch_stiffness: each(bad, 0.0) }) fails :material(
    :stretch_stiffness
  )
  expect sheet.cloth(Material { bend_stiffness: bad }) fails :material(:bend_stiffness)
  expect sheet.cloth(Material { drag: bad }) fails :material(:drag)
  expect sheet.cloth(Material { friction: bad }) fails :material(:friction)
  expect sheet.cloth(Material { strength: bad }) fails :material(:strength)
  expect sheet.cloth(Material { ticks_to_tear: 0 }) fails :material(:ticks_to_tear)
  expect sheet.cloth(Material { substeps: 0 }) fails :material(:substeps)
}

test "a bad step is refused, and changes nothing" {
  sheet = grid(2, 2)
  var cloth = sheet.cloth()
  nowhere = at(0.0, F64.nan(), 0.0)
  origin = Pin { point: 0, position: at(0.0, 0.0, 0.0) }

  seconds = each(F32(0.0), -1.0, F32.nan(), F32.infinity())
  expect cloth.step(Scene { ..on_earth(), seconds }) fails :bad_seconds
  expect cloth.step(Scene { ..on_earth(), gravity: nowhere }) fails :bad_gravity
  wind = each(breeze(F64.nan(), 0.0), breeze(1.0, 0.0, -0.1))
  expect cloth.step(Scene { ..on_earth(), wind }) fails :bad_wind
  expect cloth.step(on_earth([origin, Pin { ..origin, point: 4 }])) fails :bad_pin(1)
  expect cloth.step(on_earth([Pin { point: 0, position: nowhere }])) fails :bad_pin(0)
  expect cloth.step(on_earth([
    origin,
    Pin { point: 0, position: at(1.0, 0.0, 0.0) },
  ])) fails :pinned_twice(1)
  expect cloth.step(Scene { ..on_earth(), seconds: 1e30 }) fails :overflow

  var untouched = sheet.cloth()
  expect cloth.step(on_earth([origin, origin])) == untouched.step(on_earth([origin]))
}

test "a bad sphere is refused" {
  var cloth = grid(2, 2).cloth()
  good = still(at(0.0, 0.0, 0.0), 0.0)
  nowhere = at(F64.infinity(), 0.0, 0.0)
  bad = each(
    Sphere { ..good, from: nowhere },
    Sphere { ..good, to: nowhere },
    Sphere { ..good, radius: -1.0 },
  )
  expect cloth.step(Scene { ..on_earth(), spheres: [good, bad] }) fails :bad_sphere(1)
}
