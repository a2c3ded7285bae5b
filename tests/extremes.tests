// A panic would take the whole engine down, so no numbers may cause one, however absurd.
import /cloth { Cloth }
import /src/air { Wind }
import /src/geometry { Vec3 }
import /src/material { Material }
import /src/scene { Pin, Scene }
import /src/spheres { Sphere }
import ./engine { Engine }
import ./helpers { Sheet, at, grid }

type Magnitude = least | tiny | small | one | large | huge | most

table Magnitude.value(self) -> F32 {
  :least => 1e-45
  :tiny  => 1e-20
  :small => 0.01
  :one   => 1.0
  :large => 1e4
  :huge  => 1e20
  :most  => F32.max_value()
}

type Sign = Int where -1 <= it <= 1
data Wild { parts: [(Sign, Magnitude); 3] }

fn Wild.vector(self) -> Vec3 {
  numbers = @parts.map(((sign, size)) => F32(sign) * size.value())
  Vec3 { x: numbers[0], y: numbers[1], z: numbers[2] }
}

fn wild_material(numbers: [F32]) -> Material {
  Material {
    density: numbers[0],
    stretch_stiffness: numbers[1],
    bend_stiffness: numbers[2],
    drag: numbers[3],
    friction: numbers[4],
    strength: numbers[5],
    ticks_to_tear: 1,
    substeps: 2,
  }
}

test "any finite scene is stepped by the rules, or is refused as an overflow" (
  stuff: [Magnitude; 6],
  sizes: [Magnitude; 3],
  vectors: [Wild; 5],
) {
  var engine = Engine(grid(3, 2), wild_material(stuff.map(size => size.value())))
  pins = [Pin { point: 0, position: vectors[0].vector() }]
  spheres = [
    Sphere { from: vectors[1].vector(), to: vectors[2].vector(), radius: sizes[0].value() },
  ]
  wind = Wind { velocity: vectors[3].vector(), gustiness: sizes[1].value() }
  scene = Scene { seconds: sizes[2].value(), gravity: vectors[4].vector(), wind, pins, spheres }
  for _ in 0..3 {
    _ = engine.step(scene) catch :overflow { return }
  }
}

// The test above would pass if every step overflowed.
type Tame = Magnitude where it is :small | :one | :large
type Meters = Int where -20 <= it <= 20

test "a scene whose numbers are from 0.01 to 10,000 is never refused" (
  stuff: [Tame; 6],
  sizes: [Tame; 4],
  places: [[Meters; 3]; 7],
) {
  vectors = places.map(place => at(F64(place[0]), F64(place[1]), F64(place[2])))
  var engine = Engine(grid(3, 3), wild_material(stuff.map(size => size.value())))
  scene = Scene {
    seconds: sizes[0].value(),
    gravity: vectors[0],
    wind: Wind { velocity: vectors[1], gustiness: sizes[1].value() },
    pins: [Pin { point: 4, position: vectors[2] }],
    spheres: [
      Sphere { from: vectors[3], to: vectors[4], radius: sizes[2].value() },
      Sphere { from: vectors[5], to: vectors[6], radius: sizes[3].value() },
    ],
  }

  for _ in 0..20 { _ = engine.step(scene) }
}

test "any mesh that's accepted can be stepped" (corners: [Wild; 4]) {
  positions = corners.map(corner => corner.vector())
  var subject = Cloth.new(positions, [0, 1, 2, 1, 0, 3], Material { substeps: 2 }) catch e {
    expect e is :mesh(:flat_triangle(_))
    return
  }

  _ = subject.step(helpers.weightless())
}
