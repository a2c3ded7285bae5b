// Lists the triangles that are near each ball, so that most substeps needn't look at the others.
import ./geometry { Vector }
import ./particle { Particle }
import ./spheres { Ball }

// A triangle's points, and the position of a ball in its list.
pub data Pair { points: [u32; 3], ball: Size }

pub type Nearby {
  // Every pair that's within `margin` of touching is listed. So the list is good until the points
  // and the balls have moved that far between them.
  margin: F64,
  pub readonly pairs: List<Pair> = [],
  // Where they were when the list was made.
  places: List<Vector> = [],
  centers: List<Vector> = [],
}

pub fn Nearby.new(margin: F64) -> Nearby { Nearby { margin } }

// Makes sure that every triangle that touches a ball is listed with it. Each call has to be given
// the same triangles and balls, though they may have moved.
pub fn Nearby.update(edit self, particles: [Particle], indices: [u32], balls: [Ball]) {
  if balls.is_empty() or not @is_stale(particles, balls) { return }

  @places = particles.map(particle => particle.position)
  @centers = balls.map(ball => ball.center)
  @pairs.clear()
  for index, ball in balls {
    faces = @places.map(place => faces_beyond(place - ball.center, ball.radius + @margin))
    for first in 0..indices.size by 3 {
      (a, b, c) = (indices[first], indices[first + 1], indices[first + 2])
      if (faces[a] & faces[b] & faces[c]) != 0 { continue }
      low = @places[a].min(@places[b]).min(@places[c])
      high = @places[a].max(@places[b]).max(@places[c])
      gap = ball.center.max(low).min(high) - ball.center
      if gap.length() <= ball.radius + @margin {
        @pairs.push(Pair { points: [a, b, c], ball: index })
      }
    }
  }
}

fn Nearby.is_stale(self, particles: [Particle], balls: [Ball]) -> Bool {
  if @centers.is_empty() { return true }

  var slack = @margin
  for index, ball in balls {
    slack = min(slack, @margin - (ball.center - @centers[index]).length())
  }

  if slack < 0.0 { return true }

  for point, particle in particles {
    if (particle.position - @places[point]).length_squared() > slack * slack { return true }
  }

  false
}

// Returns a bit for each face of a cube that `offset` is beyond. A triangle whose points are all
// beyond the same face is clear of the cube.
fn faces_beyond(offset: Vector, reach: F64) -> u8 {
  u8(offset.x > reach)
    | u8(offset.x < -reach) << 1
    | u8(offset.y > reach) << 2
    | u8(offset.y < -reach) << 3
    | u8(offset.z > reach) << 4
    | u8(offset.z < -reach) << 5
}
