// Decides how many times each triangle's sides are corrected in a substep.
//
// A correction moves only a side's two light points, so one pass can carry only so much load,
// however stiff the cloth is. That's enough where the load is spread out, but all of it goes
// through the few sides around a pin. Those would stretch far more than their stiffness says, and
// tear.
import ./fabric { Fabric }
import ./mesh { Mesh }
import ./particle { Particle }
import ./pieces { Pieces }
import ./scene { Pin }
import ./stretching { Batch, batches_of }

// The most rings of triangles around a pin that get extra passes. By then its load has spread out.
const most_rings = 7

// Each triangle is in one of the two lists.
pub type Passes { once: List<Batch>, near_pins: List<Batch> = [], extra: Int = 0 }

// Plans `extra` more passes near the pins. Together they correct at most half as many triangles as
// the piece has, so many pins get fewer rings, but then they also share the load. Each piece is
// planned as if it were alone, since it bears no other's load.
//
// The plan mustn't depend on strain. Cloth that stiffens when it's stretched trembles as it hangs,
// and slips over a sphere that should go through it.
pub fn Passes.plan(mesh: Mesh, fabric: Fabric, pieces: Pieces, pins: [Pin], extra: u32) -> Passes {
  if extra == 0 { return Passes { once: fabric.triangles } }

  is_near = find_near(mesh, pieces, pins, find_limits(mesh, pieces, pins, extra))
  near =
    List<Size>.filled_by(is_near.size, triangle => triangle).filter(triangle => is_near[triangle])

  // A batch that has a near triangle is broken up, and its other triangles make new ones.
  var once = List<Batch>(), left_over = Set<Size>()
  for batch in fabric.triangles {
    if batch.triangles.any(triangle => is_near[triangle]) {
      left_over.extend(batch.triangles.filter(triangle => not is_near[triangle]))
    } else {
      once.push(batch)
    }
  }

  once.append(batches_of(left_over.keys(), mesh, fabric.rest_lengths))
  Passes { once, near_pins: batches_of(near, mesh, fabric.rest_lengths), extra }
}

// Makes one substep's passes. `firmness` is a side's stiffness times the square of the substep.
pub fn Passes.correct(self, edit particles: [Particle], firmness: F64) {
  stretching.correct(edit particles, @once, firmness)
  if @near_pins.is_empty() { return }
  stretching.correct_repeatedly(edit particles, @near_pins, firmness, 1 + @extra)
}

// Returns how many triangles of each piece may get the extra passes.
fn find_limits(mesh: Mesh, pieces: Pieces, pins: [Pin], extra: u32) -> List<Int> {
  var sizes = List.filled(pieces.count, 0)
  for number in pieces.numbers { sizes[number] += 1 }
  var limits = sizes.map(size => size / 2 / extra)

  var piece_at = List<u32?>.filled(mesh.positions.size, none)
  for corner, point in mesh.indices { piece_at[point] = pieces.numbers[corner / 3] }

  // Pins that don't move as one may be pulling at a snag. If the cloth around that were made
  // stronger, the rip would come later and somewhere else.
  var first_pins = Map<u32, Pin>()
  for pin in pins {
    number = piece_at[pin.point] else continue
    if not keep_distance(first_pins.get_or_insert(number, pin), pin, mesh) { limits[number] = 0 }
  }

  limits
}

// Whether two pins end the step as far apart as they began it, allowing for the engine's rounding.
fn keep_distance(a: Pin, b: Pin, mesh: Mesh) -> Bool {
  before = (mesh.positions[b.point].widen() - mesh.positions[a.point].widen()).length()
  (from, to) = (a.position.widen(), b.position.widen())
  rounding = 2.0 * F64(F32.epsilon()) * (from.length() + to.length())
  (to - from).length().is_near(before, rounding)
}

// Says for each triangle whether it's near a pin. Each piece takes whole rings, while they come to
// no more triangles than its limit.
fn find_near(mesh: Mesh, pieces: Pieces, pins: [Pin], limits: [Int]) -> List<Bool> {
  var is_reached = List.filled(mesh.positions.size, false)
  var is_near = List.filled(mesh.triangle_count(), false), left = copy limits
  for pin in pins { is_reached[pin.point] = true }
  for _ in 0..most_rings {
    var ring = List<Size>()
    for triangle, number in pieces.numbers {
      if not is_near[triangle] and mesh.points_of(triangle).any(point => is_reached[point]) {
        ring.push(triangle)
        left[number] -= 1
      }
    }

    ring.retain(triangle => left[pieces.numbers[triangle]] >= 0)
    if ring.is_empty() { break }
    for triangle in ring {
      is_near[triangle] = true
      for point in mesh.points_of(triangle) { is_reached[point] = true }
    }
  }

  is_near
}
