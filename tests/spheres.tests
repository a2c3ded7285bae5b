import random
import /src/geometry { Vec3, nearest_weights }
import /src/material { Material }
import /src/scene { Pin, Scene }
import /src/spheres { Sphere, way_out }
import ./engine { Engine }
import ./helpers {
  Sheet, Spot, Tenths, at, distance, grid, moved, on_earth, run, still, strip, weightless,
}

// In kilometers from the origin, where positions are coarser.
type Offset = Int where 0 <= it <= 1

// The engine checks that.
test "apart from a pinch, no free point ends a step in a sphere, however the spheres overlap" (
  moves: [(Spot, Spot, Tenths); 4],
) {
  spheres = moves.map(((from, to, size)) => Sphere {
    from: from.place(),
    to: to.place(),
    radius: F32(size + 4) / 10.0,
  })

  sheet = grid(3, 3)
  var engine = Engine(sheet, Material { substeps: 2 })
  _ = engine.step(Scene { ..on_earth(sheet.pins([0])), spheres })
}

test "no free point is left in a sphere while spheres tear the cloth from its pins" (
  moves: [[(Spot, Spot, Tenths); 3]; 4],
  offset: Offset,
) {
  shift = F64(offset) * 1000.0
  sheet = grid(4, 3).moved(shift, 0.0, 0.0)
  var engine = Engine(sheet, Material { substeps: 2, ticks_to_tear: 1 })
  for turn in moves {
    spheres = turn.map(((from, to, size)) => Sphere {
      from: moved(from.place(), shift, 0.0, 0.0),
      to: moved(to.place(), shift, 0.0, 0.0),
      radius: F32(size + 4) / 20.0,
    })

    _ = engine.step(Scene { ..on_earth(sheet.pins([0, 3, 5, 11])), spheres })
  }
}

// Returns two triangles that meet only at point 0, and pins that overstretch the second.
fn pulled_bow_tie() -> (Engine, List<Pin>) {
  positions =
    [(0.0, 0.0), (-1.0, 1.0), (-1.0, -1.0), (1.0, 1.0), (1.0, -1.0)].map(((x, y)) => at(x, y, 0.0))
  sheet = Sheet { positions, indices: [0, 1, 2, 0, 3, 4] }
  pulled =
    sheet.pins([3, 4]).map(pin => Pin { ..pin, position: moved(pin.position, 1.0, 0.0, 0.0) })
  (Engine(sheet, Material { ticks_to_tear: 1 }), sheet.pins([0, 1, 2]) + pulled)
}

test "a point that's torn from a pin inside a sphere starts on the sphere's surface" {
  var (engine, pins) = pulled_bow_tie()
  tick = engine.step(Scene { ..weightless(pins), spheres: [still(at(-0.25, 0.0, 0.0), 0.5)] })
  expect tick.splits.map(split => (split.point, split.source)) == [(5, 0)]
  expect tick.positions[0] == at(0.0, 0.0, 0.0) and tick.positions[5] == at(0.25, 0.0, 0.0)

  // It's really there, and doesn't go back once the sphere is gone.
  brief = Scene { ..weightless(pins), seconds: 1e-9 }
  expect distance(engine.step(brief).positions[5], at(0.25, 0.0, 0.0)) < 1e-6
}

test "a point that's freed where two spheres meet doesn't go through one of them" {
  var (engine, pins) = pulled_bow_tie()
  (left, right) = (still(at(-0.195, -0.05, 0.0), 0.2), still(at(0.185, -0.05, 0.0), 0.2))
  spheres = each([left, right], [right, left])
  tick = engine.step(Scene { ..weightless(pins), spheres })

  // The crease between them is 13 mm away.
  expect distance(tick.positions[5], at(0.0, 0.0, 0.0)) < 0.03
}

test "a point that's right between two spheres leaves sideways" {
  spheres = [still(at(0.0, 0.19, 0.0), 0.2), still(at(0.0, -0.19, 0.0), 0.2)]
  expect way_out(at(0.0, 0.0, 0.0), spheres) is some(place) and place.length() < 0.1
}

// Returns how far it is from inside two spheres to the nearest place that's outside both. That's
// straight out of one of them, or else on the circle where they meet.
fn shortest_way(start: Vec3, a: Sphere, b: Sphere) -> F64 {
  var ways = List<F64>()
  for (own, other) in [(a, b), (b, a)] {
    exit = own.to.widen() + (start.widen() - own.to.widen()).normalize_or_zero() * F64(own.radius)
    if (exit - other.to.widen()).length() > other.radius - 1e-6 {
      ways.push((exit - start.widen()).length())
    }
  }

  (ra, rb, apart) = (F64(a.radius), F64(b.radius), distance(a.to, b.to))
  if (ra - rb).abs() < apart < ra + rb {
    axis = (b.to.widen() - a.to.widen()) / apart
    along = (apart * apart + ra * ra - rb * rb) / (2.0 * apart)
    offset = start.widen() - a.to.widen()
    across = max(ra * ra - along * along, 0.0).sqrt() - offset.cross(axis).length()
    ways.push(across.hypot(offset.dot(axis) - along))
  }

  ways.min() else panic("two spheres have an outside")
}

test "a point leaves two spheres by nearly the shortest way" (seed: u32) {
  var rng = random.new(seed)
  start = at(0.0, 0.0, 0.0)
  for _ in 0..200 {
    spheres = List.filled_by(2, _ => {
      still(at(rng.float() - 0.5, rng.float() - 0.5, rng.float() - 0.5), 0.1 + rng.float() / 2.0)
    })

    place = way_out(start, spheres) else continue
    expect place.length() < 3.0 * shortest_way(start, spheres[0], spheres[1]) + 1e-5
  }
}

test "a tear whose new point would be pushed out of range is refused, and changes nothing" {
  var (engine, pins) = pulled_bow_tie()
  far = F64(F32.max_value())
  lifted = pins.map(pin => Pin { ..pin, position: moved(pin.position, 0.0, 0.0, far) })
  sphere = still(at(0.0, 0.0, far * 0.75), far / 2.0)
  expect engine.step(Scene { ..weightless(lifted), spheres: [sphere] }) fails :overflow

  var (untouched, _) = pulled_bow_tie()
  expect engine.step(weightless(pins)) == untouched.step(weightless(pins))
}

test "no place in a triangle is nearer than the nearest" (spots: [Spot; 3], spot: Spot) {
  (a, b, c) = (spots[0].place().widen(), spots[1].place().widen(), spots[2].place().widen())
  target = spot.place().widen()
  weights = nearest_weights([a, b, c], target)
  expect weights.all(weight => weight >= 0.0) and weights.sum().is_near(1.0, 1e-9)

  least = (a * weights[0] + b * weights[1] + c * weights[2] - target).length()
  for i in 0..=6 {
    for j in 0..=6 - i {
      expect ((a * F64(i) + b * F64(j) + c * F64(6 - i - j)) / 6.0 - target).length() > least - 1e-9
    }
  }
}

test "a small, fast sphere doesn't slip between the points" {
  var cloth = grid(2, 2, 1.0).cloth()
  pellet = Sphere { from: at(0.33, -0.33, -0.1), to: at(0.33, -0.33, 0.2), radius: 0.03 }
  positions = cloth.step(Scene { ..weightless(), spheres: [pellet] }).positions
  expect (positions[0].z + positions[1].z + positions[2].z) / 3.0 > 0.2
}

test "friction keeps cloth on a ball that it would slide off" {
  friction = each(F32(0.0), 0.8)
  var cloth = grid(5, 5).level().cloth(Material { friction })
  run(edit cloth, Scene { ..on_earth(), spheres: [still(at(0.17, -0.3, 0.2), 0.3)] }, 90)
  expect (cloth.positions()[12].y > -0.05) == (friction > 0.0)
}

test "a point that no triangle uses stays in a sphere, and goes just where it's pinned" {
  var engine = Engine(Sheet { ..strip(), indices: [0, 3, 1, 1, 3, 4] })
  scene = Scene { ..on_earth(), spheres: [still(at(2.0, -1.0, 0.1), 0.3)] }
  expect engine.step(scene).positions[5] == at(2.0, -1.0, 0.0)

  pin = Pin { point: 5, position: at(2.0, -1.0, 0.25) }
  expect engine.step(Scene { ..scene, pins: [pin] }).positions[5] == pin.position
  for _ in 3..=4 { expect engine.step(scene).positions[5] == pin.position }
}
