// Decides which triangles have their sides corrected in a substep, how often, and in what order.
// `Treatment` gives the answer, which departs from one pass over every triangle in three ways.
//
// 1. Each pass is made again backward. A pass that only goes one way is lopsided, since each side
//    feels those before it and not those after. Unlike a spring, it can then feed a vibration, and
//    curved cloth would shake by itself. A round trip can only take energy away.
// 2. To pay for that, just the triangles of the *cover* are corrected. That's about every other
//    one, and they pull for the rest.
// 3. Those near a pin get extra passes. A correction moves only a side's two light points, so one
//    pass can carry only so much load, however stiff the cloth is. All of the load goes through the
//    few sides around a pin, which would stretch far more than their stiffness says, and tear.
//
// The round trip and the extra passes both spread the strain, so a rip would come later and
// somewhere else. That's why a piece that's snagged gets just the one plain pass.
import ./fabric { Fabric }
import ./mesh { Mesh }
import ./particle { Particle }
import ./pieces { Pieces }
import ./scene { Pin }
import ./stretching { Batch, batches_of }

// How often a triangle is corrected in each substep.
type Treatment =
  // Once, at full stiffness.
  | snagged
  // Never, since a neighbor in the cover pulls for each of its sides.
  | left_out
  // Twice, as it's on a round trip.
  | far_from_pins
  // On a round trip, with each way repeated for the material's `pin_passes`.
  | near_pins

table treatment(is_snagged: Bool, is_in_cover: Bool, is_near_pin: Bool) -> Treatment {
  true  | _     | _     => :snagged
  false | false | _     => :left_out
  false | true  | false => :far_from_pins
  false | true  | true  => :near_pins
}

// The most rings of triangles around a pin that get extra passes. By then its load has spread out.
const most_rings = 5

// Two pulls of half the stiffness, one after the other, come to more than one whole pull. This much
// ease makes up for that.
const ease_each_way = 1.5

// The triangles that get each treatment.
pub type Passes { snagged: List<Batch>, far_from_pins: RoundTrip, near_pins: RoundTrip, extra: Int }

// The same corrections in opposite orders, each with half of the stiffness.
data RoundTrip { there: List<Batch>, back: List<Batch> }

fn RoundTrip.new(all: [Batch], fabric: Fabric) -> RoundTrip {
  there = all.map(batch => batch.weighted(side => fabric.cover.weight(side, fabric.twins) / 2.0))
  RoundTrip { back: there.reversed().map(batch => batch.reversed()), there }
}

// Plans `extra` more passes near the pins. Together they correct at most half as many triangles as
// the piece has, so many pins get fewer rings, but then they also share the load. Each piece is
// planned as if it were alone, since it bears no other's load.
//
// The plan mustn't depend on strain. Cloth that gets more passes wherever it's stretched trembles
// as it hangs, and slips over a sphere that should go through it.
pub fn Passes.plan(
  mesh: Mesh,
  fabric: Fabric,
  pieces: Pieces,
  pins: [Pin],
  is_snagged: [Bool],
  extra: u32,
) -> Passes {
  limits = find_limits(pieces, is_snagged, extra)
  is_near = find_near(mesh, fabric.twins.border(mesh), pieces, pins, limits)
  treatments = List.filled_by(mesh.triangle_count(), triangle => {
    treatment(is_snagged[pieces.numbers[triangle]], fabric.cover.has(triangle), is_near[triangle])
  })

  snagged = filter_batches(
    fabric.batches_if_snagged,
    mesh,
    fabric,
    triangle => treatments[triangle] is :snagged,
  )
  far = filter_batches(
    fabric.cover.batches(),
    mesh,
    fabric,
    triangle => treatments[triangle] is :far_from_pins,
  )
  near = List<Size>
    .filled_by(treatments.size, triangle => triangle)
    .filter(triangle => treatments[triangle] is :near_pins)
  Passes {
    snagged,
    far_from_pins: RoundTrip.new(far, fabric),
    near_pins: RoundTrip.new(batches_of(near, mesh, fabric.rest_lengths), fabric),
    extra,
  }
}

// Makes one substep's passes. `firmness` is a side's stiffness times the square of the substep.
pub fn Passes.correct(self, edit particles: [Particle], firmness: F64) {
  stretching.correct(edit particles, @snagged, firmness)
  stretching.correct(edit particles, @far_from_pins.there, firmness, ease_each_way)
  if not @near_pins.there.is_empty() {
    stretching.correct_repeatedly(edit particles, @near_pins.there, firmness, 1 + @extra)
    stretching.correct_repeatedly(edit particles, @near_pins.back, firmness, 1 + @extra)
  }

  stretching.correct(edit particles, @far_from_pins.back, firmness, ease_each_way)
}

// Returns batches of just the wanted triangles. One that has others too is broken up and regrouped.
fn filter_batches(
  all: [Batch],
  mesh: Mesh,
  fabric: Fabric,
  is_wanted: fn(Size) -> Bool,
) -> List<Batch> {
  var whole = List<Batch>(), left_over = Set<Size>()
  whole.reserve(all.size)
  for batch in all {
    if batch.triangles.all(is_wanted) {
      whole.push(batch)
    } else {
      for triangle in batch.triangles {
        if is_wanted(triangle) { left_over.add(triangle) }
      }
    }
  }

  whole + batches_of(left_over.keys(), mesh, fabric.rest_lengths)
}

// Returns how many triangles of each piece may get the extra passes.
fn find_limits(pieces: Pieces, is_snagged: [Bool], extra: u32) -> List<Int> {
  var sizes = List.filled(pieces.count, 0)
  for number in pieces.numbers { sizes[number] += 1 }
  List.filled_by(sizes.size, number => {
    if extra == 0 or is_snagged[number] { 0 } else { sizes[number] / 2 / extra }
  })
}

// Says for each triangle whether it's near a pin. Each piece takes whole rings, while they come to
// no more triangles than its limit. They spread twice as fast along the border, where the load has
// just one side to spread to.
fn find_near(
  mesh: Mesh,
  border: [(u32, u32)],
  pieces: Pieces,
  pins: [Pin],
  limits: [Int],
) -> List<Bool> {
  var is_reached = List.filled(mesh.positions.size, false)
  var is_near = List.filled(mesh.triangle_count(), false), left = copy limits
  for pin in pins { is_reached[pin.point] = true }
  for _ in 0..most_rings {
    for (a, b) in border.filter(((from, to)) => is_reached[from] != is_reached[to]) {
      (is_reached[a], is_reached[b]) = (true, true)
    }

    var ring = List<Size>()
    for triangle, number in pieces.numbers {
      if not is_near[triangle] and mesh.points_of(triangle).any(point => is_reached[point]) {
        ring.push(triangle)
        left[number] -= 1
      }
    }

    ring.retain(triangle => left[pieces.numbers[triangle]] >= 0)
    if ring.is_empty() { break }
    for triangle in ring {
      is_near[triangle] = true
      for point in mesh.points_of(triangle) { is_reached[point] = true }
    }
  }

  is_near
}
