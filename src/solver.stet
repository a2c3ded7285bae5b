// Moves the cloth through one step, in many small substeps.
import vectors { vec3 }
import ./air { Airflow }
import ./batches { map_array }
import ./buckling
import ./contacts { Contacts }
import ./geometry { Vector }
import ./particle { Motion, Particle }
import ./plan { Plan }
import ./scene { Pin }
import ./settling { Damping }

// It's far below the least 32-bit number, so the engine can't tell it from 0.
const speck = 1e-60

// Returns each point's motion at the end of the step. `drift` is how far the wind has blown so far.
pub fn advance(motions: [Motion], plan: Plan, drift: Vector) -> List<Motion> {
  claim result.size == motions.size

  var particles = find_particles(motions, plan), contacts = Contacts.new(plan.fabric.mean_length)
  buckling.nudge(edit particles, plan.mesh, plan.fabric.rest_lengths)
  struck = settling.move_aside(edit particles, edit contacts, plan)
  damping = Damping.new(motions, struck)
  velocities = run_substeps(edit particles, edit contacts, motions, plan, damping, drift)

  // The velocities don't include this, so cloth that's left in a pinch that has ended isn't thrown.
  contacts.finish(edit particles, plan.mesh, plan.balls_at(plan.material.substeps))

  List.filled_by(motions.size, point => Motion {
    position: without_specks(particles[point].position),
    velocity: without_specks(velocities[point]),
    settling_for: damping.left_after(point, plan.scene.seconds),
  })
}

// Returns the points as the step begins. Only their pins may move those that are pinned.
fn find_particles(motions: [Motion], plan: Plan) -> List<Particle> {
  var particles = List.filled_by(motions.size, point => {
    Particle { position: motions[point].position, inverse_mass: plan.fabric.inverse_masses[point] }
  })

  for pin in plan.scene.pins { particles[pin.point].inverse_mass = 0.0 }
  particles
}

// Lets the step's time pass, and returns each point's velocity at the end. It's `simd` so that the
// small helpers that it calls get AVX2's instructions too.
simd fn run_substeps(
  edit particles: [Particle],
  edit contacts: Contacts,
  motions: [Motion],
  plan: Plan,
  damping: Damping,
  drift: Vector,
) -> List<Vector> {
  Plan { mesh, material, scene, .. } = plan
  seconds = plan.substep_seconds()
  fall = scene.gravity.widen() * (seconds * seconds)
  flows = air.flows(motions, mesh.indices, material, scene.wind, drift, seconds)

  // A velocity is kept as where the point was a substep ago, so moving a point also changes it.
  var previous = List.filled_by(
    motions.size,
    point => particles[point].position - motions[point].velocity * seconds,
  )

  for substep in 1..=material.substeps {
    damping.apply(particles, edit previous, mesh.indices, seconds)
    coast(edit particles, edit previous, flows, fall)
    carry_pins(edit particles, motions, scene.pins, F64(substep) / F64(material.substeps))
    plan.correct_shape(edit particles)
    contacts.push_out(edit particles, previous, mesh, plan.balls_at(substep), material.friction)
  }

  List.filled_by(particles.size, point => (particles[point].position - previous[point]) / seconds)
}

// Moves each free point as if it weren't joined to any other.
fn coast(edit particles: [Particle], edit previous: [Vector], flows: [Airflow], fall: Vector) {
  for point, edit particle in particles {
    travel = flows[point].drag(particle.position - previous[point] + fall)
    previous[point] = particle.position
    if particle.is_free() { particle.position += travel }
  }
}

// Puts each pinned point this share of the way from where it began the step to its pin.
fn carry_pins(edit particles: [Particle], motions: [Motion], pins: [Pin], progress: F64) {
  for pin in pins {
    particles[pin.point].position = motions[pin.point].position.mix(pin.position.widen(), progress)
  }
}

// What's left of a motion would shrink for ever, down to numbers that a processor is very slow on.
fn without_specks(vector: Vector) -> Vector {
  parts =
    map_array([vector.x, vector.y, vector.z], part => if part.abs() < speck { 0.0 } else { part })
  vec3(parts[0], parts[1], parts[2])
}
