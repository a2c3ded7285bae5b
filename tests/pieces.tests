import /src/material { Material }
import /src/pieces { Piece }
import /src/scene { Pin, Scene }
import ./engine { Engine }
import ./helpers { Sheet, at, breeze, distance, grid, moved, on_earth, weightless }

test "a mesh may start in several pieces, which aren't reported as new" {
  var engine =
    Engine(Sheet { positions: grid(2, 4).positions, indices: [4, 5, 6, 0, 1, 2, 5, 6, 7] })
  expect engine.step(on_earth()).pieces.is_empty()
  expect engine.cloth.piece_numbers() == [0, 1, 0]
}

test "a torn piece is reported once, and then falls as if the rest weren't there" {
  sheet = grid(2, 8)
  var engine = Engine(sheet, Material { drag: 0.0, bend_stiffness: 0.1 }), pieces = List<Piece>()
  for tick in 1..=40 {
    pulled = sheet.pins([14, 15])
      .map(pin => Pin { ..pin, position: moved(pin.position, 0.0, F64(-tick) / 100.0, 0.0) })
    pieces += engine.step(weightless(sheet.pins([0, 1]) + pulled)).pieces
  }

  number = engine.piece_numbers[13]
  expect pieces.count(piece => piece.is_pinned) == 1 and number != engine.piece_numbers[0]

  for _ in 0..60 {
    expect engine.step(on_earth(sheet.pins([0, 1]))).pieces.is_empty()
  }

  for corner, point in engine.indices {
    height = engine.cloth.positions()[point].y
    if engine.piece_numbers[corner / 3] == number { expect height < -4.0 }
    if engine.piece_numbers[corner / 3] == engine.piece_numbers[0] { expect height > -0.8 }
  }
}

test "it's the cloth that falls that's reported, even if it leaves only a scrap" {
  sheet = grid(3, 3)
  var engine = Engine(sheet, Material { density: 5000.0, drag: 0.0 }), pieces = List<Piece>()
  for _ in 0..60 { pieces += engine.step(on_earth(sheet.pins([0]))).pieces }
  expect pieces.map(piece => (piece.number, piece.parent, piece.is_pinned, piece.triangles.size))
    == [(1, 0, false, 7)]
}

test "a default banner bears its wind while a separate scrap is carried off" {
  sheet = grid(37, 25, 0.04).beside(grid(2, 2, 0.04))
  var cloth = sheet.cloth()
  for tick in 1..=12 {
    hook = Pin { point: 37 * 25, position: at(0.0, 0.0, F64(tick) / 1000.0) }
    scene = Scene { ..on_earth(sheet.pins([0, 36]) + [hook]), wind: breeze(0.0, 6.0, 0.15) }
    expect cloth.step(scene).splits.is_empty()
  }
}

type Rows = Size where 2 <= it <= 6

// The two runs correct their sides in different orders, so they agree closely but not exactly.
test "a piece hangs as firmly as it would alone, however another is pinned" (
  rows: Rows,
  pinned_rows: Rows,
  is_pulled: Bool,
) {
  (curtain, other) = (grid(9, 9), grid(6, rows))
  both = curtain.beside(other)
  material = Material { substeps: 2, strength: F32.max_value() }
  var alone = curtain.cloth(material), together = both.cloth(material)
  var others = both.pins(List.filled_by(6 * min(rows, pinned_rows), point => u32(81 + point)))
  for _ in 0..10 {
    if is_pulled { others[0].position.x -= 0.01 }
    _ = alone.step(on_earth(curtain.pins([0, 8])))
    _ = together.step(on_earth(curtain.pins([0, 8]) + others))
  }

  // Point 9 hangs right under a pin.
  sag = distance(alone.positions()[9], curtain.positions[9])
  expect distance(together.positions()[9], curtain.positions[9]).is_near(sag, sag / 10.0)
}
