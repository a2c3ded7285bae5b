// The push of the wind, and the drag of still air.
import vectors { vec3 }
import ./geometry { Vec3, Vector }
import ./material { Material }
import ./particle { Motion }

pub data Wind {
  // In meters per second.
  velocity: Vec3,
  // How far gusts stray from `velocity`, as a share of its speed, 0 or more. At 0.15, a flag flaps.
  gustiness: F32,
}

// Kilograms per cubic meter.
const air_density = 1.2

// Air that slides along the cloth drags it by this share of what it would head on.
const skin_friction = 0.05

// In meters per second. Drag goes by the square of the speed, so a slow swing would all but never
// end. Below this speed, head-on drag goes by just the speed, as it does in a viscous flow.
const viscous_speed = 0.5

// How the air acts on one point, in each substep of a step.
pub data Airflow {
  // How far the air moves.
  travel: Vector,
  normal: Vector,
  // How much of the way to the air's velocity the point is brought. These are under 1, so drag
  // can't overshoot, however strong the wind.
  head_on_share: F64,
  sliding_share: F64,
}

// Returns how far a point moves in a substep, if it would have moved by `travel` with no air.
pub fn Airflow.drag(self, travel: Vector) -> Vector {
  slip = @travel - travel
  head_on = @normal * slip.dot(@normal)
  travel + head_on * @head_on_share + (slip - head_on) * @sliding_share
}

// Returns the airflow at each point, for substeps that last `seconds`. `drift` is how far the wind
// has blown so far.
pub fn flows(
  motions: [Motion],
  indices: [u32],
  material: Material,
  wind: Wind,
  drift: Vector,
  seconds: F64,
) -> List<Airflow> {
  normals = find_normals(motions, indices)
  steady = wind.velocity.widen()
  gust_speed = steady.length() * wind.gustiness
  grip_per_speed = 0.5 * air_density * material.drag * seconds / material.density

  List.filled_by(motions.size, point => {
    motion = motions[point]
    velocity = steady + gust(motion.position - drift) * gust_speed
    speed = (velocity - motion.velocity).length()
    grip = grip_per_speed * max(speed, viscous_speed)
    rub = grip_per_speed * speed * skin_friction
    Airflow {
      travel: velocity * seconds,
      normal: normals[point].normalize_or_zero(),
      head_on_share: grip / (1.0 + grip),
      sliding_share: rub / (1.0 + rub),
    }
  })
}

// Gusts are a fixed pattern that the wind carries along, with eddies a meter or more across. Each
// component is from -1 to 1.
fn gust(place: Vector) -> Vector {
  vec3(
    wave(place.dot(vec3(0.37, 0.43, 0.97))),
    wave(place.dot(vec3(0.29, 0.17, -0.23))),
    wave(place.dot(vec3(0.89, -0.41, 0.31))),
  )
}

// A cheap stand-in for a sine, which repeats with each whole turn.
fn wave(turns: F64) -> F64 {
  phase = turns - turns.floor() - 0.5
  16.0 * phase * (0.5 - phase.abs())
}

// Returns a vector that's square to the cloth at each point. It may face either way.
fn find_normals(motions: [Motion], indices: [u32]) -> List<Vector> {
  var normals = List.filled(motions.size, Vector.zero())
  for first in 0..indices.size by 3 {
    a = motions[indices[first]].position
    (b, c) = (motions[indices[first + 1]].position, motions[indices[first + 2]].position)
    facing = (b - a).cross(c - a)

    // Triangles that are wound opposite ways mustn't cancel out.
    for point in indices[first..first + 3] {
      normals[point] += facing * (1.0).copysign(facing.dot(normals[point]))
    }
  }

  normals
}
