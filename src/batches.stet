// Groups corrections that share no points, so that vector instructions can do several at once.
// Tearing only ever gives triangles fewer points in common, so the groups stay good.
import vectors { vec3 }
import ./geometry { Vector }
import ./particle { Particle }

pub const lanes = 4

// Sorts items, each given by its points, into batches in which no two share a point. A batch that
// can't be filled repeats its last item, which does no harm, since both lanes get the same answer.
pub fn schedule<n>(items: [[u32; n]], point_count: Size) -> List<[Size; lanes]> {
  var batches = List<[Size; lanes]>(), waiting = List<Size>.filled_by(items.size, item => item)
  var last_round = List.filled(point_count, 0), round = 0
  while not waiting.is_empty() {
    round += 1
    var chosen = List<Size>(), deferred = List<Size>()
    for item in waiting {
      if items[item].any(point => last_round[point] == round) {
        deferred.push(item)
      } else {
        chosen.push(item)
        for point in items[item] { last_round[point] = round }
      }
    }

    for group in chosen.chunks(lanes) {
      var batch: [Size; lanes] = [group[group.size - 1]; lanes]
      for lane, item in group { batch[lane] = item }
      batches.push(batch)
    }

    waiting = deferred
  }

  batches
}

// One particle in each lane.
pub data Row { x: [F64; lanes], y: [F64; lanes], z: [F64; lanes], inverse_mass: [F64; lanes] }

pub inline fn Row.load(particles: [Particle], points: [u32; lanes]) -> Row {
  var x = [0.0; lanes], y = [0.0; lanes], z = [0.0; lanes], inverse_mass = [0.0; lanes]
  for lane in 0..lanes {
    particle = particles[points[lane]]
    x[lane] = particle.position.x
    y[lane] = particle.position.y
    z[lane] = particle.position.z
    inverse_mass[lane] = particle.inverse_mass
  }

  Row { x, y, z, inverse_mass }
}

pub inline fn Row.store(self, edit particles: [Particle], points: [u32; lanes]) {
  for lane in 0..lanes { particles[points[lane]].position = @position(lane) }
}

pub inline fn Row.position(self, lane: Size) -> Vector { vec3(@x[lane], @y[lane], @z[lane]) }

// Moves a lane's particle by as much as its mass allows.
pub inline fn Row.push(edit self, lane: Size, push: Vector) {
  @x[lane] += push.x * @inverse_mass[lane]
  @y[lane] += push.y * @inverse_mass[lane]
  @z[lane] += push.z * @inverse_mass[lane]
}

// Like a list's `map`, but makes an array of the same size, which needs no allocation.
pub fn map_array<T, U: Plain, n>(items: [T; n], convert: fn(T) -> U) -> [U; n] {
  var converted: [U; n] = [convert(items[0]); n]
  for index in 1..n { converted[index] = convert(items[index]) }
  converted
}
