// A panic would take the whole engine down, so no numbers may cause one, however absurd.
import /cloth { Cloth }
import /src/air { Wind }
import /src/geometry { Vec3 }
import /src/material { Material }
import /src/scene { Pin, Scene }
import /src/spheres { Sphere }
import ./engine { Engine }
import ./helpers { Sheet, grid }

type Magnitude = least | tiny | small | one | large | huge | most

table Magnitude.value(self) -> F32 {
  :least => 1e-45
  :tiny  => 1e-20
  :small => 0.01
  :one   => 1.0
  :large => 1e4
  :huge  => 1e20
  :most  => F32.max_value()
}

type Sign = Int where -1 <= it <= 1
data Wild { parts: [(Sign, Magnitude); 3] }

fn Wild.vector(self) -> Vec3 {
  numbers = @parts.map(((sign, size)) => F32(sign) * size.value())
  Vec3 { x: numbers[0], y: numbers[1], z: numbers[2] }
}

fn wild_material(sizes: [Magnitude; 6]) -> Material {
  Material {
    density: sizes[0].value(),
    stretch_stiffness: sizes[1].value(),
    bend_stiffness: sizes[2].value(),
    drag: sizes[3].value(),
    friction: sizes[4].value(),
    strength: sizes[5].value(),
    ticks_to_tear: 1,
    substeps: 2,
  }
}

test "any finite scene is stepped by the rules, or is refused as an overflow" (
  stuff: [Magnitude; 6],
  sizes: [Magnitude; 3],
  vectors: [Wild; 5],
) {
  var engine = Engine(grid(3, 2), wild_material(stuff))
  pins = [Pin { point: 0, position: vectors[0].vector() }]
  spheres = [
    Sphere { from: vectors[1].vector(), to: vectors[2].vector(), radius: sizes[0].value() },
  ]
  wind = Wind { velocity: vectors[3].vector(), gustiness: sizes[1].value() }
  scene = Scene { seconds: sizes[2].value(), gravity: vectors[4].vector(), wind, pins, spheres }
  for _ in 0..3 {
    _ = engine.step(scene) catch :overflow { return }
  }
}

test "any mesh that's accepted can be stepped" (corners: [Wild; 4]) {
  positions = corners.map(corner => corner.vector())
  var subject = Cloth.new(positions, [0, 1, 2, 1, 0, 3], Material { substeps: 2 }) catch e {
    expect e is :mesh(:flat_triangle(_))
    return
  }

  _ = subject.step(helpers.weightless())
}
