// Finds the pairs of balls that overlap with cloth between them, and dents them to make room.
//
// There's no way between two such balls. Cloth that had to be outside both would be forced away
// from the middle in every direction, which makes a hole.
import ./geometry { Vector, nearest_weights }
import ./nearby { Nearby }
import ./particle { Particle }
import ./spheres { Ball, Dent }

// In meters, with some to spare beyond the 2 cm that cloth has to bear. Up to this overlap, balls
// can pinch the very border of the cloth. Beyond it, they push a border out of their crease.
const light_overlap = 0.025

// In meters. Balls with no cloth between them are looked at again once they've closed by this much.
const least_closing = 1e-4

// What's been found during one step. A ball is named by its position in the list.
pub type Pinches {
  // A pinch lasts until `release`, since cloth that was squeezed out in a substep would be thrown.
  pairs: Set<(Size, Size)> = Set(),
  // The pairs that had no cloth between them, and how far they overlapped then.
  empty_at: Map<(Size, Size), F64> = Map(),
}

pub fn Pinches.new() -> Pinches { Pinches {} }

// Adds the pinches that have begun. `nearby` has to be up to date.
pub fn Pinches.find(edit self, particles: [Particle], nearby: Nearby, balls: [Ball]) {
  // A scene may have many balls, and only a pair that has one near the cloth can pinch it.
  var is_near = List.filled(balls.size, false)
  for near in nearby.pairs { is_near[near.ball] = true }
  for first in 0..balls.size {
    if not is_near[first] { continue }
    for second in 0..balls.size {
      if is_near[second] and second <= first { continue }
      pair = (min(first, second), max(first, second))
      depth = overlap(balls[first], balls[second])
      if depth <= 0.0 or @pairs.has(pair) { continue }

      // Looking is slow, and only balls that are closing on the cloth can begin to pinch it.
      if @empty_at.get(pair) is some(before) {
        if before > light_overlap or depth < before + least_closing { continue }
      }

      if has_cloth_between(pair, particles, nearby, balls) {
        @pairs.add(pair)
      } else {
        @empty_at[pair] = depth
      }
    }
  }
}

// Forgets the pinches that the cloth has left, and returns whether there were any.
pub fn Pinches.release(edit self, particles: [Particle], nearby: Nearby, balls: [Ball]) -> Bool {
  count = @pairs.size
  @pairs.retain(pair => has_cloth_between(pair, particles, nearby, balls))
  @pairs.size < count
}

// Returns the balls as the cloth meets them.
pub fn Pinches.dent(self, balls: [Ball]) -> List<Ball> {
  var dented = copy balls
  for (first, second) in @pairs {
    dented[first].dents.push(dent_in(balls[first], balls[second]))
    dented[second].dents.push(dent_in(balls[second], balls[first]))
  }

  dented
}

// Each ball gives way by the whole overlap, so the cloth has a gap to slide through. But a small
// one keeps half of its radius, or its center would go through the cloth. It then presses the cloth
// into the other, whose dent has to be wide enough for the cloth not to jam there.
fn dent_in(ball: Ball, other: Ball) -> Dent {
  Dent {
    center: other.center,
    radius: max(other.radius, 2.0 * overlap(ball, other)),
    depth: min(overlap(ball, other), ball.radius / 2.0),
  }
}

fn overlap(a: Ball, b: Ball) -> F64 { a.radius + b.radius - (a.center - b.center).length() }

// Whether the cloth crosses the line between two balls' centers, or they've caught its border.
fn has_cloth_between(
  pair: (Size, Size),
  particles: [Particle],
  nearby: Nearby,
  balls: [Ball],
) -> Bool {
  (a, b) = (balls[pair.0], balls[pair.1])
  var is_border_near = false
  for near in nearby.pairs {
    if near.ball != pair.0 and near.ball != pair.1 { continue }
    triangle = Triangle.at(near.points, particles)
    if not triangle.separates(a.center, b.center) { continue }
    if triangle.is_pierced(a.center, b.center) { return true }
    is_border_near = is_border_near or is_pressed(triangle, a, b)
  }

  // What looks like a border may be a fold that lies in the crease, with both balls on one side of
  // it. Each layer of such a fold hides the other from one of them.
  is_border_near and nearby.pairs.all(near => {
    triangle = Triangle.at(near.points, particles)
    not is_pressed(triangle, a, b)
      or (triangle.separates(a.center, b.center)
        and not is_hidden(triangle, a.center, particles, nearby)
        and not is_hidden(triangle, b.center, particles, nearby))
  })
}

// Whether two balls overlap lightly, and a triangle is near enough to both to be in their dents.
fn is_pressed(triangle: Triangle, a: Ball, b: Ball) -> Bool {
  reach = overlap(a, b)
  reach <= light_overlap
    and triangle.distance_to(a.center) < a.radius + reach
    and triangle.distance_to(b.center) < b.radius + reach
}

// Whether there's other cloth on the way from a place to the middle of a triangle.
fn is_hidden(triangle: Triangle, from: Vector, particles: [Particle], nearby: Nearby) -> Bool {
  // The way stops just short, so that the triangle doesn't hide itself.
  to = from.mix((triangle.a + triangle.b + triangle.c) / 3.0, 0.999)
  nearby.pairs.any(near => {
    other = Triangle.at(near.points, particles)
    other.separates(from, to) and other.is_pierced(from, to)
  })
}

data Triangle { a: Vector, b: Vector, c: Vector }

fn Triangle.at(points: [u32; 3], particles: [Particle]) -> Triangle {
  Triangle {
    a: particles[points[0]].position,
    b: particles[points[1]].position,
    c: particles[points[2]].position,
  }
}

fn Triangle.distance_to(self, place: Vector) -> F64 {
  weights = nearest_weights([@a, @b, @c], place)
  (@a * weights[0] + @b * weights[1] + @c * weights[2] - place).length()
}

// Whether two places are on opposite sides of the triangle's plane.
fn Triangle.separates(self, from: Vector, to: Vector) -> Bool {
  normal = (@b - @a).cross(@c - @a)
  normal.dot(from - @a) * normal.dot(to - @a) < 0.0
}

// Whether the line through two places goes through the triangle.
fn Triangle.is_pierced(self, from: Vector, to: Vector) -> Bool {
  (a, b, c, line) = (@a - from, @b - from, @c - from, to - from)
  turns = [a.cross(b).dot(line), b.cross(c).dot(line), c.cross(a).dot(line)]
  turns.all(turn => turn >= 0.0) or turns.all(turn => turn <= 0.0)
}
