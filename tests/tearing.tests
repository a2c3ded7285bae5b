import /src/material { Material }
import /src/repainting { PointStrength }
import /src/scene { Pin, Scene }
import /src/spheres { Sphere }
import /src/tailoring { Seam, Tailoring }
import ./engine { Engine }
import ./helpers { Sheet, at, breeze, distance, grid, moved, never_tears, on_earth, weightless }

// Holds the left edge of a 4 by 3 grid, and holds its right edge `extra` meters too far away.
fn stretched(sheet: Sheet, extra: F64) -> List<Pin> {
  sheet.pins([0, 4, 8]) + sheet.pins([3, 7, 11])
    .map(pin => Pin { ..pin, position: moved(pin.position, extra, 0.0, 0.0) })
}

test "cloth tears on exactly the set tick, and a tick of rest starts the count again" {
  ticks_to_tear = each(u32(1), 2, 5)
  sheet = grid(4, 3)
  var engine = Engine(sheet, Material { ticks_to_tear })
  for _ in 1..ticks_to_tear {
    expect engine.step(weightless(stretched(sheet, 0.2))).splits.is_empty()
  }

  expect engine.step(weightless(stretched(sheet, 0.0))).splits.is_empty()
  for _ in 1..ticks_to_tear {
    expect engine.step(weightless(stretched(sheet, 0.2))).splits.is_empty()
  }

  expect not engine.step(weightless(stretched(sheet, 0.2))).splits.is_empty()
}

test "cloth that's stretched within its strength never tears" {
  sheet = grid(4, 3)
  (strength, extra) = each((F32(0.25), 0.03), (F32.max_value(), 100.0))
  var engine = Engine(sheet, Material { strength })
  for _ in 0..20 {
    expect engine.step(weightless(stretched(sheet, extra))).splits.is_empty()
  }
}

test "cloth that's pulled apart tears until the strain is gone, and not into confetti" {
  sheet = grid(4, 3)
  var engine = Engine(sheet)
  for tick in 1..=60 {
    _ = engine.step(weightless(stretched(sheet, F64(tick) / 100.0)))
  }

  expect sheet.worst_strain(engine.cloth) < 0.01
  expect 3 <= engine.homes.size - sheet.positions.size <= 6
}

test "cloth rips off a pin, which keeps a scrap" {
  sheet = grid(3, 3)
  var engine = Engine(sheet, Material { density: 5000.0, drag: 0.0 })
  for _ in 0..60 { _ = engine.step(on_earth(sheet.pins([1]))) }
  expect engine.cloth.positions()[7].y < -2.0
}

test "two flaps that meet at a point come apart there" {
  positions = grid(3, 3).positions
  sheet = Sheet { positions, indices: [0, 3, 4, 0, 4, 1, 4, 7, 8, 4, 8, 5] }
  var engine = Engine(sheet, Material { ticks_to_tear: 1 })
  pins = sheet.pins([0, 1, 3])
    + sheet.pins([5, 7, 8]).map(pin => Pin { ..pin, position: moved(pin.position, 0.1, -0.1, 0.0) })
  tick = engine.step(weightless(pins))
  expect tick.splits.map(split => split.source) == [4] and tick.changes.size == 2
  expect engine.indices[2] == engine.indices[4] and engine.indices[6] == engine.indices[9]
}

test "a lone triangle can't tear" {
  var engine = Engine(Sheet { positions: grid(2, 2).positions, indices: [0, 1, 2] })
  pins = [
    Pin { point: 0, position: at(0.0, 0.0, 0.0) },
    Pin { point: 1, position: at(5.0, 0.0, 0.0) },
  ]
  for _ in 0..5 { expect engine.step(weightless(pins)).splits.is_empty() }
}

type Tenths = Int where -6 <= it <= 6
type Point = u32 where it < 12
type Wait = u32 where 1 <= it <= 3
data Yank { point: Point, x: Tenths, y: Tenths, z: Tenths, has_ball: Bool }

// An entry of a repaint. It may be for any point that the cloth has by then.
data Dab { place: u8, grade: Grade }

// Yanks the cloth about, with three ticks for each yank. Each tick follows a repaint, as long as
// there are any left.
fn abuse(
  sheet: Sheet,
  yanks: [Yank],
  ticks_to_tear: Wait,
  tailoring: Tailoring = Tailoring {},
  repaints: [[Dab; 4]] = [],
) {
  var engine = Engine(sheet, Material { ticks_to_tear, substeps: 2 }, tailoring)
  for index, yank in yanks {
    place = at(F64(yank.x) / 10.0, F64(yank.y) / 10.0, F64(yank.z) / 10.0)
    pins = [Pin { point: yank.point, position: place }] + sheet.pins([(yank.point + 5) % 12])
    ball = Sphere {
      from: place,
      to: at(0.15, -0.1, 0.0),
      radius: if yank.has_ball { 0.1 } else { 0.0 },
    }

    for now in 3 * index..3 * index + 3 {
      if repaints.get(now) is some(dabs) {
        engine.repaint(dabs[..].map(dab => PointStrength {
          point: u32(dab.place % engine.homes.size),
          strength: dab.grade.strength,
        }))
      }

      _ = engine.step(Scene { ..on_earth(pins), wind: breeze(3.0, 1.0, 0.2), spheres: [ball] })
    }

    expect_pieces_free(engine)
  }
}

// However a piece is pulled, no other piece moves any differently.
fn expect_pieces_free(engine: Engine) {
  for number in Set.of(engine.piece_numbers) {
    triangle = engine.piece_numbers.find(number) else panic("it came from this list")
    point = engine.indices[3 * triangle]
    var left = copy engine.cloth, right = copy engine.cloth
    pulled_left = left.step(on_earth([Pin { point, position: at(-3.0, 1.0, 2.0) }])).positions
    pulled_right = right.step(on_earth([Pin { point, position: at(3.0, -1.0, -2.0) }])).positions
    for corner, other in engine.indices {
      if engine.piece_numbers[corner / 3] != number {
        expect pulled_left[other] == pulled_right[other]
      }
    }
  }
}

test "the rules hold however a sheet is yanked" (yanks: [Yank; 4], ticks_to_tear: Wait) {
  abuse(grid(4, 3), yanks, ticks_to_tear)
}

fn tangle(triangles: [[Point; 3]]) -> Sheet {
  // No three points of this curve are in line.
  positions = List.filled_by(12, i => at(F64(i) / 30.0, -F64(i * i) / 400.0, F64(i % 2) / 20.0))
  indices = triangles
    .filter(points => Set.of(points).size == 3)
    .flat_map(points => points.map(point => u32(point)))
  Sheet { positions, indices }
}

test "the rules hold for any tangle of triangles" (triangles: [[Point; 3]; 10], yanks: [Yank; 3]) {
  abuse(tangle(triangles), yanks, 1)
}

table Grade | strength: F32 {
  nothing   | 0.0
  weak      | 0.1
  plain     | 0.25
  strong    | 1.0
  endless   | never_tears
}

test "the rules hold however a sheet is painted" (
  paint: [Grade; 12],
  yanks: [Yank; 4],
  ticks_to_tear: Wait,
) {
  abuse(grid(4, 3), yanks, ticks_to_tear, Tailoring {
    strengths: paint.map(grade => grade.strength),
  })
}

// A seam that wanders from a corner's point, taking one of the edges there at each turn.
data Walk { start: u8, turns: [u8; 4], grade: Grade }

fn Walk.points(self, indices: [u32]) -> List<u32> {
  var points: List<u32> = [indices[@start % indices.size]]
  for turn in @turns {
    here = points[points.size - 1]
    around = indices.chunks(3)
      .filter(triangle => triangle.has(here))
      .flat_map(triangle => triangle.filter(point => point != here))
    points.push(around[turn % around.size])
  }

  points
}

fn abuse_sewn(
  sheet: Sheet,
  paint: [Grade],
  walks: [Walk],
  yanks: [Yank],
  ticks_to_tear: Wait,
  repaints: [[Dab; 4]] = [],
) {
  chains = walks.map(walk => walk.points(sheet.indices))
  seams = List.filled_by(walks.size, index => Seam {
    points: chains[index],
    strength: walks[index].grade.strength,
  })

  strengths = paint.map(grade => grade.strength)
  abuse(sheet, yanks, ticks_to_tear, Tailoring { strengths, seams }, repaints)
}

test "the rules hold however a sheet is sewn" (
  paint: [Grade; 12],
  walks: [Walk; 3],
  yanks: [Yank; 4],
  ticks_to_tear: Wait,
) {
  abuse_sewn(grid(4, 3), paint, walks, yanks, ticks_to_tear)
}

test "the rules hold however a tangle is sewn" (
  triangles: [[Point; 3]; 9],
  paint: [Grade; 12],
  walks: [Walk; 3],
  yanks: [Yank; 3],
) {
  abuse_sewn(tangle([[0, 1, 2]] + triangles), paint, walks, yanks, 1)
}

test "the rules hold however a plain sheet is repainted" (
  repaints: [[Dab; 4]; 12],
  yanks: [Yank; 4],
  ticks_to_tear: Wait,
) {
  abuse(grid(4, 3), yanks, ticks_to_tear, repaints: repaints)
}

test "the rules hold however a sewn sheet is repainted" (
  paint: [Grade; 12],
  walks: [Walk; 3],
  repaints: [[Dab; 4]; 12],
  yanks: [Yank; 4],
  ticks_to_tear: Wait,
) {
  abuse_sewn(grid(4, 3), paint, walks, yanks, ticks_to_tear, repaints)
}
