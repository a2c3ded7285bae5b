import vectors { vec3 }
import ./geometry { nearest_weights }
import /tests/helpers { grid, jostled }

type Hundredths = Int where -6 <= it <= 6
data Move { x: Hundredths, y: Hundredths, z: Hundredths, moves_cloth: Bool }

test "every triangle that touches a ball is listed, however they move" (
  moves: [Move; 12],
  seed: u32,
) {
  sheet = grid(5, 4)
  var particles = jostled(sheet, seed), nearby = Nearby.new(0.05)
  var balls = [0.03, 0.15].map(radius => Ball {
    center: vec3(0.2, -0.15, radius),
    radius,
    travel: Vector.zero(),
  })

  for move in moves {
    offset = vec3(F64(move.x), F64(move.y), F64(move.z)) / 100.0
    if move.moves_cloth {
      for edit particle in particles { particle.position += offset }
    } else {
      for edit ball in balls { ball.center += offset }
    }

    nearby.update(particles, sheet.indices, balls)
    for points in sheet.indices.chunks(3) {
      (a, b, c) = (
        particles[points[0]].position,
        particles[points[1]].position,
        particles[points[2]].position,
      )
      for index, ball in balls {
        weights = nearest_weights([a, b, c], ball.center)
        if (a * weights[0] + b * weights[1] + c * weights[2] - ball.center).length() < ball.radius {
          expect nearby.pairs.has(Pair { points: [points[0], points[1], points[2]], ball: index })
        }
      }
    }
  }
}
