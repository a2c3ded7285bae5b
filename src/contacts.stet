// Pushes the cloth out of the balls, and keeps what it learns of them for the rest of the step.
import ./geometry { Vector }
import ./mesh { Mesh }
import ./nearby { Nearby }
import ./particle { Particle }
import ./pinches { Pinches }
import ./spheres { Ball }

// Cloth that's pinned in a sphere, or caught between two, may never get clear.
const most_rounds = 16

// Each call has to be given the same triangles and balls, though they may have moved.
pub type Contacts { nearby: Nearby, pinches: Pinches }

pub fn Contacts.new(margin: F64) -> Contacts {
  Contacts { nearby: Nearby.new(margin), pinches: Pinches.new() }
}

// Returns the free points that are more than `depth` inside a ball. No step leaves one there, so
// the ball has just appeared, or a pin has let go.
pub fn Contacts.find_sunk(
  edit self,
  particles: [Particle],
  mesh: Mesh,
  balls: [Ball],
  depth: F64,
) -> Set<u32> {
  dented = @meet(particles, mesh, balls)
  var sunk = Set<u32>()
  for point, particle in particles {
    if particle.is_free() and dented.any(ball => ball.depth_of(particle.position) > depth) {
      sunk.add(u32(point))
    }
  }

  sunk
}

// Pushes the cloth out of the balls until no point moves by more than `slack`. One round isn't
// enough, since pushing a triangle out tilts it and its neighbors in.
pub fn Contacts.make_room(
  edit self,
  edit particles: [Particle],
  mesh: Mesh,
  balls: [Ball],
  slack: F64,
) {
  for _ in 0..most_rounds {
    places = particles.map(particle => particle.position)
    @push_out(edit particles, places, mesh, balls, 0.0)

    var farthest = 0.0
    for point, place in places {
      farthest = max(farthest, (particles[point].position - place).length())
    }

    if farthest <= slack { return }
  }
}

// Pushes each triangle out of the balls once, and then each point.
pub fn Contacts.push_out(
  edit self,
  edit particles: [Particle],
  previous: [Vector],
  mesh: Mesh,
  balls: [Ball],
  friction: F64,
) {
  dented = @meet(particles, mesh, balls)
  for pair in @nearby.pairs {
    spheres.push_triangle(edit particles, previous, pair.points, dented[pair.ball], friction)
  }

  spheres.push_points(edit particles, dented)
}

// Leaves free points inside only those balls that still have cloth between them. Pushing the
// others' points out may end another pinch.
pub fn Contacts.finish(edit self, edit particles: [Particle], mesh: Mesh, balls: [Ball]) {
  loop {
    @nearby.update(particles, mesh.indices, balls)
    if not @pinches.release(particles, @nearby, balls) { return }
    spheres.push_points(edit particles, @pinches.dent(balls))
  }
}

// Catches up with the cloth and the balls, and returns the balls with their dents.
fn Contacts.meet(edit self, particles: [Particle], mesh: Mesh, balls: [Ball]) -> List<Ball> {
  @nearby.update(particles, mesh.indices, balls)
  @pinches.find(particles, @nearby, balls)
  @pinches.dent(balls)
}
