// Moves the cloth through one step, in many small substeps.
import vectors { vec3 }
import ./air { Airflow }
import ./batches { map_array }
import ./bending
import ./buckling
import ./contacts { Contacts }
import ./fabric { Fabric }
import ./geometry { Vector }
import ./material { Material }
import ./mesh { Mesh }
import ./particle { Motion, Particle }
import ./passes { Passes }
import ./pieces { Pieces }
import ./scene { Scene }
import ./settling
import ./spheres

// It's far below the least 32-bit number, so the engine can't tell it from 0.
const speck = 1e-60

// Returns each point's motion at the end of the step. `drift` is how far the wind has blown so far.
pub fn advance(
  motions: [Motion],
  mesh: Mesh,
  fabric: Fabric,
  pieces: Pieces,
  material: Material,
  scene: Scene,
  is_snagged: [Bool],
  drift: Vector,
) -> List<Motion> {
  claim result.size == motions.size

  seconds = F64(scene.seconds) / F64(material.substeps)
  fall = scene.gravity.widen() * (seconds * seconds)
  flows = air.flows(motions, mesh.indices, material, scene.wind, drift, seconds)

  // Two triangles share most edges, so each side has half of the stiffness.
  stretch_firmness = material.stretch_stiffness / 2.0 * seconds * seconds
  bend_firmness = material.bend_stiffness * seconds * seconds

  var particles = List.filled_by(motions.size, point => {
    Particle { position: motions[point].position, inverse_mass: fabric.inverse_masses[point] }
  })

  for pin in scene.pins { particles[pin.point].inverse_mass = 0.0 }
  buckling.nudge(edit particles, mesh, fabric.rest_lengths)

  passes = Passes.plan(mesh, fabric, pieces, scene.pins, is_snagged, material.pin_passes)

  // A sphere that has only just appeared should move the cloth aside without throwing it.
  var contacts = Contacts.new(fabric.mean_length)
  struck = settling.move_aside(
    edit particles,
    edit contacts,
    mesh,
    fabric,
    pieces,
    material,
    scene,
    (edit relaxing, stiffening) => {
      bending.correct(edit relaxing, fabric.hinges, stiffening * bend_firmness)
      passes.correct(edit relaxing, stretch_firmness)
    },
  )

  var settling_for = motions.map(motion => motion.settling_for)
  for point in struck { settling_for[point] = settling.duration }
  is_settling = settling_for.any(left => left > 0.0)

  // A velocity is kept as where the point was a substep ago, so moving a point also changes it.
  var previous = List.filled_by(
    motions.size,
    point => particles[point].position - motions[point].velocity * seconds,
  )

  for substep in 1..=material.substeps {
    progress = F64(substep) / F64(material.substeps)
    if is_settling {
      settling.damp(particles, edit previous, mesh.indices, settling_for, seconds)
    }

    coast(edit particles, edit previous, flows, fall)
    for pin in scene.pins {
      start = motions[pin.point].position
      particles[pin.point].position = start.mix(pin.position.widen(), progress)
    }

    bending.correct(edit particles, fabric.hinges, bend_firmness)
    passes.correct(edit particles, stretch_firmness)

    balls = spheres.balls_at(scene.spheres, substep, material.substeps)
    contacts.push_out(edit particles, previous, mesh, balls, material.friction)
  }

  // These are taken first, so that cloth that's left in a pinch that has ended isn't thrown out.
  velocities =
    List.filled_by(particles.size, point => (particles[point].position - previous[point]) / seconds)
  last_balls = spheres.balls_at(scene.spheres, material.substeps, material.substeps)
  contacts.finish(edit particles, mesh, last_balls)

  List.filled_by(particles.size, point => Motion {
    position: without_specks(particles[point].position),
    velocity: without_specks(velocities[point]),
    settling_for: max(settling_for[point] - scene.seconds, 0.0),
  })
}

// Moves each free point as if it weren't joined to any other.
fn coast(edit particles: [Particle], edit previous: [Vector], flows: [Airflow], fall: Vector) {
  for point, edit particle in particles {
    travel = flows[point].drag(particle.position - previous[point] + fall)
    previous[point] = particle.position
    if particle.is_free() { particle.position += travel }
  }
}

// What's left of a motion would shrink for ever, down to numbers that a processor is very slow on.
fn without_specks(vector: Vector) -> Vector {
  parts =
    map_array([vector.x, vector.y, vector.z], part => if part.abs() < speck { 0.0 } else { part })
  vec3(parts[0], parts[1], parts[2])
}
