import random
import ./geometry { Vec3 }
import /tests/helpers { at, between, grid, moved }

// Moves point 7 of a sheet that's also pinned at 0 and 4, and returns the ticks that are snags.
fn snagged_ticks(places: [Vec3]) -> List<Size> {
  sheet = grid(5, 3)
  var cloth = Mesh.new(sheet.positions, sheet.indices), ticks = List<Size>()
  var history = PinHistory.new(sheet.positions.size)
  for tick, position in places {
    pins = sheet.pins([0, 4]) + [Pin { point: 7, position }]
    snags = Snags.find(history, cloth, Pieces.new(cloth), pins)
    if snags.is_snagged == [true] { ticks.push(tick) }
    history = snags.history
    cloth.move_point(7, position)
  }

  ticks
}

const home = at(0.2, -0.1, 0.0)

test "a pin that's drawn away is a snag once it has used up its play, and until it stops" {
  // It goes 2 mm a tick, straight away from one of the others.
  sideways = each(-1.0, 1.0) * 2.0
  places = List.filled_by(10, tick => {
    along = 0.002 * F64(min(tick, 6)) / (5.0).sqrt()
    moved(home, sideways * along, -along, 0.0)
  })

  expect snagged_ticks(places) == [3, 4, 5, 6]
}

test "a pin that's dragged straight toward one pin is a snag for another" {
  expect snagged_ticks([at(each(0.1, 0.3), -0.05, 0.0)]) == [0]
}

test "a pin that trembles is no snag, even after it has been one" (seed: u32) {
  var rng = random.new(seed)
  pulled = moved(home, 0.0, -0.05, 0.0)
  places = List.filled_by(50, _ => moved(pulled, 0.0, between(edit rng, -0.002, 0.002), 0.0))
  expect snagged_ticks([pulled, pulled] + places) == [0]
}

test "a pin that comes nearer may go back" {
  expect snagged_ticks([at(0.2, -0.01, 0.0), at(0.2, -0.05, 0.0), home]).is_empty()
}
