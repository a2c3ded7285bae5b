// Moves the cloth through one step, in many small substeps.
import ./air { Airflow }
import ./bending
import ./buckling
import ./fabric { Fabric }
import ./geometry { Vector }
import ./material { Material }
import ./mesh { Mesh }
import ./nearby { Nearby }
import ./particle { Motion, Particle }
import ./passes { Passes }
import ./pieces { Pieces }
import ./scene { Scene }
import ./spheres { Ball }

// In meters per second. Cloth that's pushed no faster than this doesn't look thrown.
const gentle_speed = 0.01

// Cloth that's pinned in a sphere, or caught between two, may never get clear.
const most_rounds = 16

// Returns each point's motion at the end of the step. `drift` is how far the wind has blown so far.
pub fn advance(
  motions: [Motion],
  mesh: Mesh,
  fabric: Fabric,
  pieces: Pieces,
  material: Material,
  scene: Scene,
  drift: Vector,
) -> List<Motion> {
  claim result.size == motions.size

  seconds = F64(scene.seconds) / F64(material.substeps)
  fall = scene.gravity.widen() * (seconds * seconds)
  flows = air.flows(motions, mesh.indices, material, scene.wind, drift, seconds)

  // Two triangles share most edges, so each side has half of the stiffness.
  stretch_firmness = material.stretch_stiffness / 2.0 * seconds * seconds
  bend_firmness = material.bend_stiffness * seconds * seconds

  var particles = List.filled_by(motions.size, point => {
    Particle { position: motions[point].position, inverse_mass: fabric.inverse_masses[point] }
  })

  for pin in scene.pins { particles[pin.point].inverse_mass = 0.0 }
  buckling.nudge(edit particles, mesh, fabric.rest_lengths)

  // A sphere that has only just appeared should move the cloth aside without throwing it.
  var nearby = Nearby.new(fabric.mean_length)
  first_balls = spheres.balls_at(scene.spheres, 0, material.substeps)
  make_room(edit particles, edit nearby, mesh, first_balls, gentle_speed * seconds)

  // A velocity is kept as where the point was a substep ago, so moving a point also changes it.
  var previous = List.filled_by(
    motions.size,
    point => particles[point].position - motions[point].velocity * seconds,
  )

  passes = Passes.plan(mesh, fabric, pieces, scene.pins, material.pin_passes)
  for substep in 1..=material.substeps {
    progress = F64(substep) / F64(material.substeps)
    coast(edit particles, edit previous, flows, fall)
    for pin in scene.pins {
      start = motions[pin.point].position
      particles[pin.point].position = start.mix(pin.position.widen(), progress)
    }

    bending.correct(edit particles, fabric.hinges, bend_firmness)
    passes.correct(edit particles, stretch_firmness)

    balls = spheres.balls_at(scene.spheres, substep, material.substeps)
    push_out(edit particles, edit nearby, previous, mesh, balls, material.friction)
  }

  List.filled_by(particles.size, point => {
    position = particles[point].position
    Motion { position, velocity: (position - previous[point]) / seconds }
  })
}

// Pushes the cloth out of the balls until no point moves by more than `slack`. One round isn't
// enough, since pushing a triangle out tilts it and its neighbors in.
fn make_room(
  edit particles: [Particle],
  edit nearby: Nearby,
  mesh: Mesh,
  balls: [Ball],
  slack: F64,
) {
  for _ in 0..most_rounds {
    places = particles.map(particle => particle.position)
    push_out(edit particles, edit nearby, places, mesh, balls, 0.0)

    var farthest = 0.0
    for point, place in places {
      farthest = max(farthest, (particles[point].position - place).length())
    }

    if farthest <= slack { return }
  }
}

// Pushes each triangle out of the balls once, and then each point.
fn push_out(
  edit particles: [Particle],
  edit nearby: Nearby,
  previous: [Vector],
  mesh: Mesh,
  balls: [Ball],
  friction: F64,
) {
  nearby.update(particles, mesh.indices, balls)
  for pair in nearby.pairs {
    spheres.push_triangle(edit particles, previous, pair.points, balls[pair.ball], friction)
  }

  spheres.push_points(edit particles, balls)
}

// Moves each free point as if it weren't joined to any other.
fn coast(edit particles: [Particle], edit previous: [Vector], flows: [Airflow], fall: Vector) {
  for point, edit particle in particles {
    travel = flows[point].drag(particle.position - previous[point] + fall)
    previous[point] = particle.position
    if particle.is_free() { particle.position += travel }
  }
}
