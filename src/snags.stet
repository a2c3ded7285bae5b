// Tells pins that pull at a snag from those that only hold the cloth up.
//
// Pins that follow an animation are never quite still, so it isn't enough that they've moved. They
// have to go on parting, by more than a tremble could explain.
import ./mesh { Mesh }
import ./particle { Motion }
import ./pieces { Pieces }
import ./scene { Pin }

// In meters. Two pins that each tremble by 1 mm can part by 4 mm.
const play = 0.005

pub data Snags {
  // For each piece.
  is_snagged: List<Bool>,
  // For each point, what its Motion's `parted` is as the step ends.
  parted: List<[F64; 2]>,
}

// Measures each pin against the first and last pinned points of its piece. One wouldn't do, since a
// snag may be dragged straight toward it.
pub fn Snags.find(motions: [Motion], mesh: Mesh, pieces: Pieces, pins: [Pin]) -> Snags {
  var piece_at = List<u32?>.filled(mesh.positions.size, none)
  for corner, point in mesh.indices { piece_at[point] = pieces.numbers[corner / 3] }

  var ends_of = Map<u32, [Pin; 2]>()
  for pin in pins {
    number = piece_at[pin.point] else continue
    edit ends = ends_of.get_or_insert(number, [pin, pin])
    if pin.point < ends[0].point { ends[0] = pin }
    if pin.point > ends[1].point { ends[1] = pin }
  }

  var is_snagged = List.filled(pieces.count, false), parted = List.filled(motions.size, [0.0; 2])
  for pin in pins {
    number = piece_at[pin.point] else continue
    for k, end in ends_of[number] {
      growth = parting(pin, end, mesh)
      total = motions[pin.point].parted[k] + growth
      is_pulling = total > play and growth > rounding(pin, end)
      if is_pulling { is_snagged[number] = true }

      // Pins that have stopped pulling get all their play again.
      parted[pin.point][k] = if is_pulling or total <= play { total } else { 0.0 }
    }
  }

  Snags { is_snagged, parted }
}

// Returns how much farther apart two pins end the step than they began it.
fn parting(a: Pin, b: Pin, mesh: Mesh) -> F64 {
  before = (mesh.positions[b.point].widen() - mesh.positions[a.point].widen()).length()
  (b.position.widen() - a.position.widen()).length() - before
}

// Returns how much of that the engine's rounding could explain.
fn rounding(a: Pin, b: Pin) -> F64 {
  2.0 * F64(F32.epsilon()) * (a.position.widen().length() + b.position.widen().length())
}
