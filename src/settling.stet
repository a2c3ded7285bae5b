// Lets cloth settle around a sphere that has appeared in it.
//
// Moving the cloth aside stretches it over the sphere like a drum, or crushes it if the sphere is
// at its edge, and it would spring away. So the sphere is swollen in stages and the cloth is
// relaxed, with no time passing. It then has to fall into place, where a fold or a corner may crack
// like a whip, so its flutter is damped for a while.
import ./buckling
import ./contacts { Contacts }
import ./geometry { Vector }
import ./mesh { Mesh }
import ./particle { Motion, Particle }
import ./pieces { Pieces }
import ./plan { Plan }
import ./spheres { Ball }

// In meters per second. Cloth that's pushed no faster than this doesn't look thrown.
const gentle_speed = 0.01

// In meters per second. Cloth that relaxes no faster than this has little spring left in it.
const creeping_speed = 0.1

// As a share of a side's length. A sphere that appears no deeper than this hardly stretches cloth.
const harmless_depth = 0.1

// Relaxing takes up to this many times the work of a step.
const most_rounds = 16

// How many of those rounds may be stages of swelling.
const most_stages = 10

// As a share of a side's length. A stage that swells a sphere by no more than this can't push a
// point past its neighbor.
const stage_depth = 1.0 / 3.0

// How many times harder cloth is to bend while a sphere swells. It then bows out in one curve, and
// not in tight creases that would snap open later.
const stiffening = 50.0

// The share of its speed that a point keeps from one substep of relaxing to the next. With more,
// the cloth overshoots and is left high in the air. With less, it takes longer.
const momentum = 0.85

// How long flutter is damped for, in seconds. The damping fades steadily over that time.
const duration = 2.0

// How fast a triangle's points are brought to the same velocity at first, per second.
const damping_rate = 300.0

// Moves the cloth out of the spheres as the step begins, without giving it speed. Returns the
// points of the pieces that had to be relaxed.
pub fn move_aside(edit particles: [Particle], edit contacts: Contacts, plan: Plan) -> Set<u32> {
  // No time passes, so friction mustn't carry the cloth along with a sphere that's about to move.
  balls = plan.balls_at(0).map(ball => Ball { ..ball, travel: Vector.zero() })
  sunk = contacts.find_sunk(particles, plan.mesh, balls, harmless_depth * plan.fabric.mean_length)
  var struck = Set<u32>()
  if not sunk.is_empty() {
    struck = whole_pieces(sunk, plan.mesh, plan.pieces)

    // The other pieces are held still.
    var moving = copy particles
    for point, edit particle in moving {
      if not struck.has(u32(point)) { particle.inverse_mass = 0.0 }
    }

    drape(edit moving, edit contacts, plan, balls, sunk)
    for point in struck { particles[point].position = moving[point].position }
  }

  contacts.make_room(edit particles, plan.mesh, balls, gentle_push(plan))
  struck
}

// Returns how far a point moves in a substep, at the gentle speed.
fn gentle_push(plan: Plan) -> F64 { gentle_speed * plan.substep_seconds() }

// Swells the balls from under the points that are sunk in them, and lets the cloth relax over them.
fn drape(
  edit particles: [Particle],
  edit contacts: Contacts,
  plan: Plan,
  balls: [Ball],
  sunk: Set<u32>,
) {
  Plan { mesh, fabric, material, .. } = plan
  stages = swelling(balls, sunk.map(point => particles[point].position), fabric.mean_length)
  for swollen in stages {
    // A Contacts is only good for balls of one size. With no friction, cloth can slide off these.
    var early = Contacts.new(fabric.mean_length)
    early.make_room(edit particles, mesh, swollen, gentle_push(plan))
    buckling.nudge(edit particles, mesh, fabric.rest_lengths)
    relax(edit particles, plan, 1, (edit creeping, previous) => {
      plan.correct_shape(edit creeping, stiffening)
      early.push_out(edit creeping, previous, mesh, swollen, 0.0)
    })
  }

  relax(edit particles, plan, most_rounds - stages.size, (edit creeping, previous) => {
    plan.correct_shape(edit creeping)
    contacts.push_out(edit creeping, previous, mesh, balls, material.friction)
  })
}

// Returns the balls at each stage, as they swell from just touching these places to full size.
fn swelling(balls: [Ball], places: [Vector], mean_length: F64) -> List<List<Ball>> {
  var depths = List.filled(balls.size, 0.0), deepest = 0.0
  for index, ball in balls {
    for place in places { depths[index] = max(depths[index], ball.depth_of(place)) }
    deepest = max(deepest, depths[index])
  }

  count = (deepest / (stage_depth * mean_length)).ceil().to_int_clamped(1, most_stages)
  List.filled_by(count, stage => {
    left = 1.0 - F64(stage + 1) / F64(count)
    List.filled_by(balls.size, index => Ball {
      ..balls[index],
      radius: balls[index].radius - left * depths[index],
    })
  })
}

// Returns all the points of the pieces that have any of these.
fn whole_pieces(points: Set<u32>, mesh: Mesh, pieces: Pieces) -> Set<u32> {
  var numbers = Set<u32>(), all = Set<u32>()
  for corner, point in mesh.indices {
    if points.has(point) { numbers.add(pieces.numbers[corner / 3]) }
  }

  for corner, point in mesh.indices {
    if numbers.has(pieces.numbers[corner / 3]) { all.add(point) }
  }

  all
}

// Lets the points creep to where the cloth is slack, for `rounds` of a step's substeps, or until
// they all but stop. `correct` makes a substep's corrections, given where they were.
fn relax(
  edit particles: [Particle],
  plan: Plan,
  rounds: Int,
  correct: fn(edit [Particle], [Vector]),
) {
  creep = creeping_speed * plan.scene.seconds
  var previous = particles.map(particle => particle.position)
  for _ in 0..rounds {
    starts = particles.map(particle => particle.position)
    for _ in 0..plan.material.substeps {
      for point, edit particle in particles {
        travel = (particle.position - previous[point]) * momentum
        previous[point] = particle.position
        particle.position += travel
      }

      correct(edit particles, previous)
    }

    var farthest = 0.0
    for point, start in starts {
      farthest = max(farthest, (particles[point].position - start).length())
    }

    if farthest <= creep { return }
  }
}

// Which points have their flutter damped in a step, and how much.
pub type Damping {
  // For each point, how many seconds it has to go as the step begins.
  left: List<F64>,
  is_needed: Bool,
}

// The points that a sphere has just struck start afresh, and the others go on counting down.
pub fn Damping.new(motions: [Motion], struck: Set<u32>) -> Damping {
  var left = motions.map(motion => motion.settling_for)
  for point in struck { left[point] = duration }
  Damping { is_needed: left.any(seconds => seconds > 0.0), left }
}

// Returns how long a point has to go, after a step of this length.
pub fn Damping.left_after(self, point: Size, seconds: F32) -> F64 {
  max(@left[point] - seconds, 0.0)
}

// Evens out the velocities within each triangle that's settling, for a substep of `seconds`. That
// leaves a piece free to fall, swing or be carried.
pub fn Damping.apply(
  self,
  particles: [Particle],
  edit previous: [Vector],
  indices: [u32],
  seconds: F64,
) {
  if not @is_needed { return }

  for points in indices.chunks(3) {
    share = min(damping_rate * seconds * @left[points[0]] / duration, 1.0)
    if share == 0.0 { continue }

    var mean = Vector.zero()
    for point in points { mean += (particles[point].position - previous[point]) / 3.0 }
    for point in points {
      previous[point] = previous[point].mix(particles[point].position - mean, share)
    }
  }
}
