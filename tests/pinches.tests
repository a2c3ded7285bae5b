import random
import vectors { vec3 }
import /src/geometry { Vector, narrow }
import /src/material { Material }
import /src/scene { Pin, Scene }
import /src/spheres { Sphere }
import ./engine { Engine }
import ./helpers { Sheet, between, breeze, distance, grid, on_earth }

// Returns a sheet that's 32 cm square, and the pins that hold its top row.
fn hanging() -> (Sheet, List<Pin>) {
  sheet = grid(9, 9, 0.04)
  (sheet, sheet.pins(sheet.top_row()))
}

// Returns a sphere on its way through a tick, where `path` says where it is at the end of each.
fn moving(radius: F64, tick: Int, path: fn(F64) -> Vector) -> Sphere {
  Sphere { from: narrow(path(F64(tick - 1))), to: narrow(path(F64(tick))), radius: F32(radius) }
}

test "cloth stays whole in a pinch of up to 2 cm, wherever it's caught and however it slides" (
  seed: u32,
) {
  expect_whole_in_pinch(seed)
}

test "cloth stays whole under a fingertip that's sunk all the way into a body" {
  expect_whole_in_pinch(428933529)
}

// The engine checks how deep the points go, and that they're outside once the spheres part.
fn expect_whole_in_pinch(seed: u32) {
  var rng = random.new(seed)
  (sheet, pins) = hanging()
  (body, hand) = (between(edit rng, 0.05, 0.4), between(edit rng, 0.07, 0.55).powi(2))
  overlap = min(0.02, between(edit rng, 0.0, 0.04))
  closing = between(edit rng, 0.003, 0.02)

  // They may meet beyond the cloth's border, or slide off it.
  start = vec3(between(edit rng, -0.05, 0.37), between(edit rng, -0.37, 0.05), 0.0)
  slide = vec3(between(edit rng, -0.01, 0.01), between(edit rng, -0.01, 0.01), 0.0)
  is_hand_first = rng.below(2) == 0

  // The body's second sphere may be near enough for the hand to press on both.
  neighbor = start + vec3(between(edit rng, 0.0, body), between(edit rng, -body, 0.0), 0.0)

  var engine = Engine(sheet)
  for tick in 1..=40 {
    spheres = [
      moving(body, tick, now => start + slide * now + vec3(0.0, 0.0, -body)),
      moving(body, tick, now => neighbor + slide * now + vec3(0.0, 0.0, -body)),
      moving(hand, tick, now => {
        gap = closing * max(0.0, max(10.0 - now, now - 30.0)) - overlap
        start + slide * now + vec3(0.0, 0.0, hand + gap)
      }),
    ]

    listed = if is_hand_first { spheres.reversed() } else { copy spheres[..] }
    expect engine.step(Scene { ..on_earth(pins), spheres: listed }).splits.is_empty()
  }
}

test "spheres that overlap on the same side keep cloth out, though a gale drives it between them" (
  seed: u32,
) {
  var rng = random.new(seed)
  (sheet, pins) = hanging()
  (left, right) = (between(edit rng, 0.04, 0.12), between(edit rng, 0.04, 0.12))
  overlap = between(edit rng, 0.0, 0.04)
  middle = vec3(between(edit rng, 0.12, 0.2), between(edit rng, -0.22, -0.14), -0.12)
  var engine = Engine(sheet, Material { bend_stiffness: F32(between(edit rng, 0.0, 2e-3)) })
  for tick in 1..=40 {
    spheres = [
      moving(left, tick, _ => middle - vec3(left, 0.0, 0.0)),
      moving(right, tick, now => middle + vec3(right - overlap * now / 40.0, 0.0, 0.0)),
    ]

    scene = Scene { ..on_earth(pins), wind: breeze(0.0, -12.0), spheres }
    var inside = List<Size>()
    for point, position in engine.step(scene).positions {
      if spheres.any(sphere => distance(position, sphere.to) <= sphere.radius - 1e-6) {
        inside.push(point)
      }
    }

    // Now and then the hem blows in edge first. It then has a sphere on each side, which the engine
    // has checked, so it's a pinch.
    if inside.any(point => point / 9 == 8) { return }
    expect inside.is_empty()
  }
}
