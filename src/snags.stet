// Tells pins that pull at a snag from those that only hold the cloth up.
//
// Pins that follow an animation are never quite still, so it isn't enough that they've moved. They
// have to go on parting, by more than a tremble could explain.
import ./mesh { Mesh, Split }
import ./pieces { Pieces }
import ./scene { Pin }

// In meters. Two pins that each tremble by 1 mm can part by 4 mm.
const play = 0.005

// What a cloth remembers of its pins from one step to the next.
pub type PinHistory {
  // For each point.
  pub readonly partings: List<Parting>,
}

// How many meters a pin has moved away from the lowest- and highest-numbered pinned points of its
// piece, since it was pinned or last stopped pulling. Each is below 0 if it has come nearer, and is
// 0 for a point that isn't pinned. One wouldn't do, since a snag may be dragged straight toward it.
pub data Parting { from_first: F64 = 0.0, from_last: F64 = 0.0 }

pub fn PinHistory.new(point_count: Size) -> PinHistory {
  PinHistory { partings: List.filled(point_count, Parting {}) }
}

// Gives each new point the history of its source.
pub fn PinHistory.follow_tears(edit self, splits: [Split]) {
  for split in splits { @partings.push(@partings[split.source]) }
}

// What a step's pins do to a cloth.
pub data Snags {
  // For each piece.
  is_snagged: List<Bool>,
  // As the step ends.
  history: PinHistory,
}

pub fn Snags.find(before: PinHistory, mesh: Mesh, pieces: Pieces, pins: [Pin]) -> Snags {
  claim result.history.partings.size == mesh.positions.size

  var piece_at = List<u32?>.filled(mesh.positions.size, none)
  for corner, point in mesh.indices { piece_at[point] = pieces.numbers[corner / 3] }

  var ends_of = Map<u32, [Pin; 2]>()
  for pin in pins {
    number = piece_at[pin.point] else continue
    edit ends = ends_of.get_or_insert(number, [pin, pin])
    if pin.point < ends[0].point { ends[0] = pin }
    if pin.point > ends[1].point { ends[1] = pin }
  }

  var is_snagged = List.filled(pieces.count, false), history = PinHistory.new(mesh.positions.size)
  for pin in pins {
    number = piece_at[pin.point] else continue
    (ends, parting) = (ends_of[number], before.partings[pin.point])
    (from_first, pulls_first) = measure(pin, ends[0], parting.from_first, mesh)
    (from_last, pulls_last) = measure(pin, ends[1], parting.from_last, mesh)
    history.partings[pin.point] = Parting { from_first, from_last }
    if pulls_first or pulls_last { is_snagged[number] = true }
  }

  Snags { is_snagged, history }
}

// Returns how far two pins have parted as the step ends, and whether they're pulling at a snag.
fn measure(a: Pin, b: Pin, parted_before: F64, mesh: Mesh) -> (F64, Bool) {
  growth = gap_growth(a, b, mesh)
  total = parted_before + growth
  is_pulling = total > play and growth > rounding(a, b)

  // Pins that have stopped pulling get all their play again.
  (if is_pulling or total <= play { total } else { 0.0 }, is_pulling)
}

// Returns how much farther apart two pins end the step than they began it.
fn gap_growth(a: Pin, b: Pin, mesh: Mesh) -> F64 {
  before = (mesh.positions[b.point].widen() - mesh.positions[a.point].widen()).length()
  (b.position.widen() - a.position.widen()).length() - before
}

// Returns how much of that the engine's rounding could explain.
fn rounding(a: Pin, b: Pin) -> F64 {
  2.0 * F64(F32.epsilon()) * (a.position.widen().length() + b.position.widen().length())
}
