// Keeps the cloth out of the engine's spheres.
import vectors { vec3 }
import ./geometry { Vec3, Vector, is_zero_or_more, nearest_weights }
import ./particle { Particle }

// An obstacle, whose center goes in a straight line during the step.
pub data Sphere { from: Vec3, to: Vec3, radius: F32 }

pub fn Sphere.is_valid(self) -> Bool {
  @from.is_finite() and @to.is_finite() and is_zero_or_more(@radius)
}

// Whether a position is inside a sphere as the step ends.
pub spec fn ends_around(sphere: Sphere, position: Vec3) -> Bool {
  (position.widen() - sphere.to.widen()).length_squared() < F64(sphere.radius) * F64(sphere.radius)
}

// A sphere at the end of a substep, and how far it moved in that substep.
pub data Ball { center: Vector, radius: F64, travel: Vector, dents: List<Dent> = [] }

// Where a ball gives way to another that pinches the cloth against it. It gives way by `depth`
// within `radius` of the other's center, and by less and less over the next `depth` beyond that.
pub data Dent { center: Vector, radius: F64, depth: F64 }

// Returns how large the ball is for cloth that's at this place.
fn Ball.radius_at(self, place: Vector) -> F64 {
  var deepest = 0.0
  for dent in @dents {
    gap = max((place - dent.center).length() - dent.radius, 0.0)
    deepest = max(deepest, dent.depth - gap)
  }

  @radius - deepest
}

// Returns how far inside a place is, allowing for the dents. It's below 0 for one that's outside.
pub fn Ball.depth_of(self, place: Vector) -> F64 { @radius_at(place) - (place - @center).length() }

fn Ball.holds(self, place: Vector) -> Bool {
  (place - @center).length_squared() < @radius * @radius
}

// Returns the way out from a place. From the very center, any way will do.
fn Ball.outward(self, place: Vector) -> Vector {
  (place - @center).normalize() else vec3(0.0, 1.0, 0.0)
}

// Returns the spheres as they are after `substep` of the step's substeps.
pub fn balls_at(spheres: [Sphere], substep: u32, substeps: u32) -> List<Ball> {
  spheres.map(sphere => {
    travel = (sphere.to.widen() - sphere.from.widen()) / F64(substeps)
    Ball {
      center: sphere.to.widen() - travel * F64(substeps - substep),
      radius: sphere.radius,
      travel,
    }
  })
}

// Pushes a whole triangle away, so that a sphere that's smaller than it can't slip between its
// points. `previous` is where each point was a substep ago.
pub fn push_triangle(
  edit particles: [Particle],
  previous: [Vector],
  points: [u32; 3],
  ball: Ball,
  friction: F64,
) {
  places = [
    particles[points[0]].position,
    particles[points[1]].position,
    particles[points[2]].position,
  ]
  weights = nearest_weights(places, ball.center)
  var contact = Vector.zero(), before = Vector.zero(), leverage = 0.0
  for k, weight in weights {
    contact += places[k] * weight
    before += previous[points[k]] * weight
    leverage += weight * weight
  }

  if not ball.holds(contact) { return }
  outward = ball.outward(contact)
  depth = ball.depth_of(contact)
  if depth < 0.0 { return }

  // Friction takes away sliding, up to an amount that grows with how hard the cloth is pressed.
  slip = contact - before - ball.travel
  slide = slip - outward * slip.dot(outward)
  held = if slide.length() > friction * depth {
    slide * (friction * depth / slide.length())
  } else {
    slide
  }

  // The free points don't make up for a pinned one, or a contact beside a pin would fling them.
  push = (outward * depth - held) / leverage
  for k, point in points {
    if particles[point].is_free() { particles[point].position += push * weights[k] }
  }
}

// Leaves no free point inside any ball, or deeper than its dents.
pub fn push_points(edit particles: [Particle], balls: [Ball]) {
  for edit particle in particles {
    if particle.is_free() and balls.any(ball => ball.holds(particle.position)) {
      met = balls.map(ball => Ball {
        center: ball.center,
        radius: ball.radius_at(particle.position),
        travel: ball.travel,
      })

      particle.position = escape(particle.position, met)
    }
  }
}

// Returns where a point goes that's set free here as a step ends, or none if no sphere is in its
// way.
pub fn way_out(position: Vec3, spheres: [Sphere]) -> Vector? {
  claim (result is not none) == any sphere in spheres { ends_around(sphere, position) }

  balls = spheres.map(sphere => Ball {
    center: sphere.to.widen(),
    radius: sphere.radius,
    travel: Vector.zero(),
  })

  if not balls.any(ball => ball.holds(position.widen())) { return none }
  escape(position.widen(), balls)
}

// Returns a place near `start` that's outside all the balls.
fn escape(start: Vector, balls: [Ball]) -> Vector {
  var place = start, outward = Vector.zero()
  for ball in balls {
    if not ball.holds(place) { continue }
    outward = ball.outward(place)
    place = ball.center + outward * ball.radius
  }

  // Where balls overlap, one may have pushed it into another. It then leaves along a straight line,
  // which can't come back to a ball that it has passed through. That heads away from all the balls
  // that it now touches, or sideways if they push straight against each other.
  var heading = Vector.zero()
  for ball in balls {
    if ball.touches(place) { heading += ball.outward(place) }
  }

  way = if heading.length() > 1e-6 { heading.normalize() } else { outward.unit_perpendicular() }
  direction = way else vec3(0.0, 1.0, 0.0)
  for _ in balls {
    ball = balls.first_where(ball => ball.holds_deeply(place)) else break
    offset = place - ball.center
    ahead = offset.dot(direction)
    inside = ball.radius * ball.radius - offset.length_squared()
    place += direction * ((ahead * ahead + inside).sqrt() - ahead)
  }

  place
}

// Whether a place is inside by more than rounding could explain.
fn Ball.holds_deeply(self, place: Vector) -> Bool {
  (place - @center).length() < @radius - @rounding()
}

// Whether a place is inside, or on the surface.
fn Ball.touches(self, place: Vector) -> Bool { (place - @center).length() <= @radius + @rounding() }

fn Ball.rounding(self) -> F64 { 1e-12 * (@radius + @center.max_abs_component()) }
