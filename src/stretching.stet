// Pulls each side of each triangle back toward its length at rest.
import ./batches { Row, lanes, map_array }
import ./mesh { Mesh }
import ./particle { Particle }

// Triangles that share no points.
pub type Batch {
  pub readonly triangles: [Size; lanes],
  // These are by corner or side, and then by lane.
  points: [[u32; lanes]; 3],
  rest_squared: [[F64; lanes]; 3],
}

// Returns all the triangles of a mesh that's at rest.
pub fn find_batches(mesh: Mesh) -> List<Batch> {
  triangles = List<Size>.filled_by(mesh.triangle_count(), triangle => triangle)
  batches_of(triangles, mesh, List.filled_by(mesh.indices.size, side => mesh.length(side)))
}

// Returns just these triangles. `rest_lengths` has every side of the mesh.
pub fn batches_of(chosen: [Size], mesh: Mesh, rest_lengths: [F64]) -> List<Batch> {
  items = chosen.map(triangle => mesh.points_of(triangle))
  batches.schedule(items, mesh.positions.size).map(group => {
    triangles = map_array(group, item => chosen[item])
    Batch {
      triangles,
      points: points_of(triangles, mesh),
      rest_squared: map_array(
        [0, 1, 2],
        k => map_array(triangles, triangle => rest_lengths[3 * triangle + k].powi(2)),
      ),
    }
  })
}

pub fn Batch.follow_tears(edit self, mesh: Mesh) { @points = points_of(@triangles, mesh) }

fn points_of(triangles: [Size; lanes], mesh: Mesh) -> [[u32; lanes]; 3] {
  map_array([0, 1, 2], k => map_array(triangles, triangle => mesh.indices[3 * triangle + k]))
}

// Corrects every side once. `firmness` is a side's stiffness times the square of the substep.
pub simd fn correct(edit particles: [Particle], all: [Batch], firmness: F64) {
  for batch in all {
    var a = Row.load(particles, batch.points[0])
    var b = Row.load(particles, batch.points[1])
    var c = Row.load(particles, batch.points[2])
    correct_side(edit a, edit b, batch.rest_squared[0], firmness)
    correct_side(edit b, edit c, batch.rest_squared[1], firmness)
    correct_side(edit c, edit a, batch.rest_squared[2], firmness)
    a.store(edit particles, batch.points[0])
    b.store(edit particles, batch.points[1])
    c.store(edit particles, batch.points[2])
  }
}

inline fn correct_side(edit a: Row, edit b: Row, rest_squared: [F64; lanes], firmness: F64) {
  for lane in 0..lanes {
    span = b.position(lane) - a.position(lane)
    (now, rest) = (span.length_squared(), rest_squared[lane])

    // Near the rest length, (now - rest) / (now + rest) is the share of the span that's too long.
    // It needs no square root, and is finite even if the two points meet.
    resistance = 1.0 + firmness * (a.inverse_mass[lane] + b.inverse_mass[lane])
    pull = span * (firmness * (now - rest) / ((now + rest) * resistance))
    a.push(lane, pull)
    b.push(lane, -pull)
  }
}

// Corrects every side `passes` times. Each pass allows for how hard the side has pulled already, so
// more passes bring the cloth nearer to its stiffness, and don't make it stiffer than that. That
// takes a fifth longer than a pass of `correct`, which is why they don't share their code.
pub simd fn correct_repeatedly(
  edit particles: [Particle],
  all: [Batch],
  firmness: F64,
  passes: Int,
) {
  // These are by batch, side and lane.
  var tensions = List.filled(all.size, [[0.0; lanes]; 3])
  for _ in 0..passes {
    for index, batch in all {
      edit tension = tensions[index]
      var a = Row.load(particles, batch.points[0])
      var b = Row.load(particles, batch.points[1])
      var c = Row.load(particles, batch.points[2])
      adjust_side(edit a, edit b, edit tension[0], batch.rest_squared[0], firmness)
      adjust_side(edit b, edit c, edit tension[1], batch.rest_squared[1], firmness)
      adjust_side(edit c, edit a, edit tension[2], batch.rest_squared[2], firmness)
      a.store(edit particles, batch.points[0])
      b.store(edit particles, batch.points[1])
      c.store(edit particles, batch.points[2])
    }
  }
}

// Like `correct_side`, but pulls only by what `tension` still lacks, and adds that to it.
inline fn adjust_side(
  edit a: Row,
  edit b: Row,
  edit tension: [F64; lanes],
  rest_squared: [F64; lanes],
  firmness: F64,
) {
  for lane in 0..lanes {
    span = b.position(lane) - a.position(lane)
    (now, rest) = (span.length_squared(), rest_squared[lane])
    resistance = 1.0 + firmness * (a.inverse_mass[lane] + b.inverse_mass[lane])
    added = (firmness * (now - rest) - tension[lane] * (now + rest)) / ((now + rest) * resistance)
    tension[lane] += added
    pull = span * added
    a.push(lane, pull)
    b.push(lane, -pull)
  }
}
