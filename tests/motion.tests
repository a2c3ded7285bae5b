import /src/material { Material }
import /src/scene { Pin, Scene }
import ./helpers { Sheet, at, breeze, distance, grid, moved, on_earth, run, weightless }

test "with no air, loose cloth falls 4.9 meters in a second, even far from the origin" {
  height = each(0.0, 5000.0)
  positions = [at(0.0, height, 0.0), at(1.0, height, 0.0), at(0.0, height, 1.0)]
  var cloth = Sheet { positions, indices: [0, 1, 2] }.cloth(Material { drag: 0.0 })
  run(edit cloth, on_earth(), 60)
  expect distance(cloth.positions()[0], at(0.0, height - 4.9, 0.0)) < 0.01
}

test "rounding doesn't tear cloth of strength 0.01 that's within a kilometer of the origin" {
  (x, y, z) = each((999.0, 0.0, 0.0), (0.0, -999.0, 0.0), (577.0, 577.0, 577.0))
  sheet = grid(9, 6, 0.04).moved(x, y, z)
  pins = sheet.pins(sheet.top_row())
  var cloth = sheet.cloth(Material { strength: 0.01 })
  for _ in 0..60 {
    expect cloth.step(Scene { ..on_earth(pins), wind: breeze(0.3, 0.5, 0.15) }).splits.is_empty()
  }
}

test "a point that no triangle uses stays where it is" {
  sheet = Sheet { positions: grid(2, 2).positions, indices: [0, 1, 2] }
  var cloth = sheet.cloth()
  expect cloth.step(on_earth()).positions[3] == sheet.positions[3]
}

test "a pinned point ends each step exactly at its pin" {
  var cloth = grid(2, 2).cloth()
  for position in [at(0.1, 0.2, 0.3), at(1e9, -7.0, 0.0), at(1e-20, 0.7, -0.1)] {
    expect cloth.step(on_earth([Pin { point: 1, position }])).positions[1] == position
  }
}

test "cloth that's let go keeps the speed of its pins" {
  sheet = grid(2, 2)
  var cloth = sheet.cloth(Material { drag: 0.0 })
  pins =
    sheet.pins([0, 1, 2, 3]).map(pin => Pin { ..pin, position: moved(pin.position, 0.0, 0.0, 0.1) })
  _ = cloth.step(weightless(pins))
  expect distance(cloth.step(weightless()).positions[0], at(0.0, 0.0, 0.2)) < 1e-6
}
