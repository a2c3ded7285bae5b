// Pulls the sides of triangles back toward their lengths at rest. src/passes.stet decides which
// triangles, and how often.
import ./batches { Row, lanes, map_array }
import ./mesh { Mesh }
import ./particle { Particle }

// Triangles that share no points.
pub type Batch {
  pub readonly triangles: [Size; lanes],
  // These are by corner or side, and then by lane.
  points: [[u32; lanes]; 3],
  rest_squared: [[F64; lanes]; 3],
  // How hard each side pulls, as a multiple of its own stiffness.
  weights: [[F64; lanes]; 3] = [[1.0; lanes]; 3],
}

// Returns all the triangles of a mesh.
pub fn all_batches(mesh: Mesh, rest_lengths: [F64]) -> List<Batch> {
  batches_of(List<Size>.filled_by(mesh.triangle_count(), triangle => triangle), mesh, rest_lengths)
}

// Returns just these triangles. `rest_lengths` has every side of the mesh.
pub fn batches_of(chosen: [Size], mesh: Mesh, rest_lengths: [F64]) -> List<Batch> {
  items = chosen.map(triangle => mesh.points_of(triangle))
  batches.schedule(items, mesh.positions.size).map(group => {
    triangles = map_array(group, item => chosen[item])
    Batch {
      triangles,
      points: by_corner(triangles, corner => mesh.indices[corner]),
      rest_squared: by_corner(triangles, side => rest_lengths[side].powi(2)),
    }
  })
}

pub fn Batch.follow_tears(edit self, mesh: Mesh) {
  @points = by_corner(@triangles, corner => mesh.indices[corner])
}

pub fn Batch.weighted(self, weight_of: fn(Size) -> F64) -> Batch {
  Batch { ..self, weights: by_corner(@triangles, weight_of) }
}

// Returns a batch that corrects the same sides in the opposite order.
pub fn Batch.reversed(self) -> Batch {
  Batch {
    triangles: @triangles,
    points: [@points[0], @points[2], @points[1]],
    rest_squared: [@rest_squared[2], @rest_squared[1], @rest_squared[0]],
    weights: [@weights[2], @weights[1], @weights[0]],
  }
}

fn by_corner<T: Plain>(triangles: [Size; lanes], value: fn(Size) -> T) -> [[T; lanes]; 3] {
  map_array([0, 1, 2], k => map_array(triangles, triangle => value(3 * triangle + k)))
}

// Corrects every side once. `firmness` is a side's stiffness times the square of the substep.
// However stiff it is, a side is taken no more than 1 / `ease` of the way to its length at rest.
pub simd fn correct(edit particles: [Particle], all: [Batch], firmness: F64, ease: F64 = 1.0) {
  for batch in all {
    var a = Row.load(particles, batch.points[0])
    var b = Row.load(particles, batch.points[1])
    var c = Row.load(particles, batch.points[2])
    correct_side(edit a, edit b, batch, 0, firmness, ease)
    correct_side(edit b, edit c, batch, 1, firmness, ease)
    correct_side(edit c, edit a, batch, 2, firmness, ease)
    a.store(edit particles, batch.points[0])
    b.store(edit particles, batch.points[1])
    c.store(edit particles, batch.points[2])
  }
}

inline fn correct_side(
  edit a: Row,
  edit b: Row,
  batch: Batch,
  side: Size,
  firmness: F64,
  ease: F64,
) {
  for lane in 0..lanes {
    span = b.position(lane) - a.position(lane)
    (now, rest) = (span.length_squared(), batch.rest_squared[side][lane])
    own = firmness * batch.weights[side][lane]

    // Near the rest length, (now - rest) / (now + rest) is the share of the span that's too long.
    // It needs no square root, and is finite even if the two points meet.
    resistance = 1.0 + ease * own * (a.inverse_mass[lane] + b.inverse_mass[lane])
    pull = span * (own * (now - rest) / ((now + rest) * resistance))
    a.push(lane, pull)
    b.push(lane, -pull)
  }
}

// Under a heavy load, repeated passes that each pull all the way would leave some sides slack, and
// all the strain in others. So they have this much ease. Half of it has faded by `fading_strain`,
// so the sides that are nearest to tearing pull the hardest.
const most_ease = 5.0
const fading_strain = 1.0 / 6.0

// Corrects every side `passes` times. Each pass allows for how hard the side has pulled already, so
// more passes bring the cloth nearer to its stiffness, and don't make it stiffer than that. That
// takes longer than a pass of `correct`, which is why they don't share their code.
pub simd fn correct_repeatedly(
  edit particles: [Particle],
  all: [Batch],
  firmness: F64,
  passes: Int,
) {
  // These are by batch, side and lane.
  var tensions = List.filled(all.size, [[0.0; lanes]; 3])
  for _ in 0..passes {
    for index, batch in all {
      edit tension = tensions[index]
      var a = Row.load(particles, batch.points[0])
      var b = Row.load(particles, batch.points[1])
      var c = Row.load(particles, batch.points[2])
      adjust_side(edit a, edit b, edit tension[0], batch, 0, firmness)
      adjust_side(edit b, edit c, edit tension[1], batch, 1, firmness)
      adjust_side(edit c, edit a, edit tension[2], batch, 2, firmness)
      a.store(edit particles, batch.points[0])
      b.store(edit particles, batch.points[1])
      c.store(edit particles, batch.points[2])
    }
  }
}

// Like `correct_side`, but pulls only by what `tension` still lacks, and adds that to it.
inline fn adjust_side(
  edit a: Row,
  edit b: Row,
  edit tension: [F64; lanes],
  batch: Batch,
  side: Size,
  firmness: F64,
) {
  for lane in 0..lanes {
    span = b.position(lane) - a.position(lane)
    (now, rest) = (span.length_squared(), batch.rest_squared[side][lane])
    own = firmness * batch.weights[side][lane]
    strain = (now - rest) / (now + rest)
    mobility = a.inverse_mass[lane] + b.inverse_mass[lane]

    // Its ease is (most_ease + fade) / (1 + fade), which is multiplied out to save a division.
    square = strain * strain * (1.0 / (fading_strain * fading_strain))
    fade = square * square
    resistance = 1.0 + fade + (most_ease + fade) * (own * mobility)
    added = (own * strain - tension[lane]) * (1.0 + fade) / resistance
    tension[lane] += added
    pull = span * added
    a.push(lane, pull)
    b.push(lane, -pull)
  }
}
