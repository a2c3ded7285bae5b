import /src/material { Material }
import /src/scene { Pin, Scene }
import ./helpers { Sheet, at, breeze, distance, grid, moved, on_earth, run, weightless }

test "cloth that nothing acts on keeps its shape" {
  sheet = grid(4, 4)
  var cloth = sheet.cloth()
  run(edit cloth, weightless(), 30)
  for point, position in cloth.positions() {
    expect distance(position, sheet.positions[point]) < 1e-9
  }
}

test "a curtain hangs from two pins and hardly stretches" {
  sheet = grid(6, 6)
  var cloth = sheet.cloth()
  run(edit cloth, on_earth(sheet.pins([0, 5])), 60)
  expect 0.0 < sheet.worst_strain(cloth) < 0.01
}

test "a weight sags as far as the stiffness says, whatever the number of substeps" {
  // The tip weighs 1 kg. Its two sides have 500 N/m each, and hang at 45 degrees.
  sheet = Sheet {
    positions: [at(-1.0, 0.0, 0.0), at(1.0, 0.0, 0.0), at(0.0, -1.0, 0.0)],
    indices: [0, 1, 2],
  }

  var cloth =
    sheet.cloth(Material { density: 3.0, stretch_stiffness: 1000.0, substeps: each(u32(1), 2) })
  run(edit cloth, on_earth(sheet.pins([0, 1])), 300)
  expect distance(cloth.positions()[2], at(0.0, -1.0 - 9.8 / 500.0, 0.0)) < 0.001
}

test "extra passes near a pin leave a weight sagging as far as the stiffness says" {
  // It's the same weight, but a sheet hangs from one of its pins, to make it a small share of a
  // piece.
  hung = grid(7, 7)
  sheet = Sheet {
    positions: hung.positions + [at(-2.0, 0.0, 0.0), at(-1.0, -1.0, 0.0)],
    indices: hung.indices + [49, 0, 50],
  }

  pin_passes = each(u32(1), 16)
  var cloth =
    sheet.cloth(Material { density: 3.0, stretch_stiffness: 1000.0, substeps: 1, pin_passes })
  run(edit cloth, on_earth(sheet.pins([49, 0])), 300)
  expect distance(cloth.positions()[50], at(-1.0, -1.0 - 9.8 / 500.0, 0.0)) < 0.001
}

// Hangs stiff cloth by its top corners, with too few substeps, and returns its worst strain.
fn strain_on_corners(pin_passes: u32) -> F64 {
  sheet = grid(13, 13)
  var cloth = sheet.cloth(Material { substeps: 4, strength: 10.0, pin_passes })
  run(edit cloth, on_earth(sheet.pins([0, 12])), 60)
  sheet.worst_strain(cloth)
}

test "extra passes keep the cloth at a pin from stretching like rubber" {
  expect strain_on_corners(3) < 0.6 * strain_on_corners(0)
}

test "a default banner bears its wind while its pole creeps along" {
  sheet = grid(37, 25, 0.04)
  var cloth = sheet.cloth(), pins = sheet.pins([0, 36])
  for _ in 0..12 {
    for edit pin in pins { pin.position = moved(pin.position, 0.0, 0.0, 1e-4) }
    expect cloth.step(Scene { ..on_earth(pins), wind: breeze(0.0, 6.0, 0.15) }).splits.is_empty()
  }
}

type Nudge = Int where -3 <= it <= 3
type Meters = Int where 0 <= it <= 100

test "cloth hangs as firmly from pins that are gently carried and turned as from still ones" (
  nudges: [Nudge; 4],
  offset: Meters,
  is_on_pole: Bool,
) {
  sheet = grid(9, 9).moved(F64(offset), 0.0, 0.0)
  still = sheet.pins(if is_on_pole { sheet.top_row() } else { [0, 8] })
  var hung = sheet.cloth(Material { substeps: 2, strength: F32.max_value() }), carried = copy hung
  for tick in 1..=10 {
    shift = nudges.map(nudge => F64(nudge * tick) * 1e-5)
    pins = still.map(pin => {
      arm = F64(pin.position.x) - F64(offset)
      turned = at(F64(offset) + arm * shift[3].cos(), 0.0, arm * shift[3].sin())
      Pin { ..pin, position: moved(turned, shift[0], shift[1], shift[2]) }
    })

    _ = hung.step(on_earth(still))
    _ = carried.step(on_earth(pins))
  }

  expect sheet.worst_strain(carried) < 1.1 * sheet.worst_strain(hung)
}

test "cloth follows a pin that drags it" {
  sheet = grid(4, 4)
  var cloth = sheet.cloth()
  for tick in 1..=60 {
    _ = cloth.step(weightless([Pin { point: 0, position: at(F64(-tick) / 60.0, 0.0, 0.0) }]))
  }

  expect cloth.positions().all(position => position.x < -0.5)
  expect sheet.worst_strain(cloth) < 0.01
}

test "two points may be pinned to the same place" {
  sheet = grid(2, 2)
  var cloth = sheet.cloth()
  run(
    edit cloth,
    on_earth([0, 1].map(point => Pin { point: u32(point), position: at(0.0, 0.0, 0.0) })),
    10,
  )
  expect cloth.positions().all(position => distance(position, at(0.0, 0.0, 0.0)) < 0.2)
}
