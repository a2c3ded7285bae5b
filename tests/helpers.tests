// Meshes and measurements that the tests share.
import random
import /cloth { Cloth }
import /src/air { Wind }
import /src/geometry { Vec3, next_corner }
import /src/material { Material }
import /src/mesh { Split }
import /src/particle { Particle }
import /src/repainting { PointStrength }
import /src/scene { Pin, Scene }
import /src/spheres { Sphere }

pub data Sheet { positions: List<Vec3>, indices: List<u32> }

pub fn at(x: F64, y: F64, z: F64) -> Vec3 { Vec3 { x: F32(x), y: F32(y), z: F32(z) } }

pub type Tenths = Int where -4 <= it <= 4

// A place near the origin, for a test to choose at random.
pub data Spot { x: Tenths, y: Tenths, z: Tenths }

pub fn Spot.place(self) -> Vec3 { at(F64(@x) / 10.0, F64(@y) / 10.0, F64(@z) / 10.0) }

// Returns an upright grid of points, numbered row by row from its top left, which is the origin.
pub fn grid(columns: Size, rows: Size, spacing: F64 = 0.1) -> Sheet {
  var sheet = Sheet { positions: [], indices: [] }
  for row in 0..rows {
    for column in 0..columns {
      sheet.positions.push(at(F64(column) * spacing, F64(-row) * spacing, 0.0))
      if row == 0 or column == 0 { continue }
      below = u32(row * columns + column)
      above = below - u32(columns)
      sheet.indices.extend([above - 1, below - 1, above, above, below - 1, below])
    }
  }

  sheet
}

// Returns two squares of a meter each. Points 0 to 2 are along the top, and 3 to 5 along the
// bottom.
pub fn strip() -> Sheet { grid(3, 2, 1.0) }

// Returns these pins, with others that hold the rest of the strip where it starts.
pub fn strip_pins(pulling: [Pin]) -> List<Pin> {
  strip().pins([0, 1, 2, 3, 4, 5]).filter(pin => pulling.all(other => other.point != pin.point))
    + pulling
}

pub const never_tears = F32.max_value()

// Returns the strip's strengths, which are the default but at these points.
pub fn painted(points: [u32], strength: F32) -> List<F32> {
  List.filled_by(6, point => if points.has(u32(point)) { strength } else { 0.25 })
}

// Returns a repaint that gives all these points one strength.
pub fn all_to(points: [u32], strength: F32) -> List<PointStrength> {
  points.map(point => PointStrength { point, strength })
}

// Returns the pins that pull the strip's right edge.
pub fn pulling_right() -> List<Pin> {
  [Pin { point: 2, position: at(2.2, 0.0, 0.0) }, Pin { point: 5, position: at(2.15, -1.0, 0.0) }]
}

pub fn torn(point: u32, source: u32) -> Split { Split { point, source, is_opening: false } }

pub fn opened(point: u32, source: u32) -> Split { Split { point, source, is_opening: true } }

// Returns one mesh that has both sheets, which share no points. The other's are numbered last.
pub fn Sheet.beside(self, other: Sheet) -> Sheet {
  Sheet {
    positions: @positions + other.positions,
    indices: @indices + other.indices.map(point => point + u32(@positions.size)),
  }
}

pub fn Sheet.moved(self, x: F64, y: F64, z: F64) -> Sheet {
  Sheet { ..self, positions: @positions.map(position => moved(position, x, y, z)) }
}

pub fn Sheet.cloth(self, material: Material = Material {}) -> Cloth {
  Cloth.new(@positions, @indices, material)
}

// Returns pins that hold these points where the sheet has them.
pub fn Sheet.pins(self, points: [u32]) -> List<Pin> {
  points.map(point => Pin { point, position: @positions[point] })
}

// Returns the points that are as high as the first, which in an upright grid are its top row.
pub fn Sheet.top_row(self) -> List<u32> {
  List
    .filled_by(@positions.size, point => u32(point))
    .filter(point => @positions[point].y == @positions[0].y)
}

pub fn still(center: Vec3, radius: F64) -> Sphere {
  Sphere { from: center, to: center, radius: F32(radius) }
}

pub fn breeze(x: F64, z: F64, gustiness: F32 = 0.0) -> Wind {
  Wind { velocity: at(x, 0.0, z), gustiness }
}

// Returns a sixtieth of a second in which nothing but the pins and still air acts on the cloth.
pub fn weightless(pins: [Pin] = []) -> Scene {
  Scene {
    seconds: 1.0 / 60.0,
    gravity: at(0.0, 0.0, 0.0),
    wind: breeze(0.0, 0.0),
    pins,
    spheres: [],
  }
}

pub fn on_earth(pins: [Pin] = []) -> Scene {
  Scene { ..weightless(pins), gravity: at(0.0, -9.8, 0.0) }
}

pub fn run(edit subject: Cloth, scene: Scene, ticks: Size) {
  for _ in 0..ticks { _ = subject.step(scene) }
}

pub fn distance(a: Vec3, b: Vec3) -> F64 { (a.widen() - b.widen()).length() }

pub fn moved(from: Vec3, x: F64, y: F64, z: F64) -> Vec3 { at(from.x + x, from.y + y, from.z + z) }

// Returns the strain of the side that's now stretched the most, where 0.1 is a tenth too long.
pub fn Sheet.worst_strain(self, subject: Cloth) -> F64 {
  var worst = -1.0
  for side, point in subject.indices() {
    far = next_corner(side)
    length = distance(subject.positions()[point], subject.positions()[subject.indices()[far]])
    worst =
      max(worst, length / distance(@positions[@indices[side]], @positions[@indices[far]]) - 1.0)
  }

  worst
}

// Returns the same sheet, turned so that it lies level and its rows go along z.
pub fn Sheet.level(self) -> Sheet {
  Sheet { ..self, positions: @positions.map(position => at(position.x, 0.0, -position.y)) }
}

pub fn between(edit rng: random.Rng, low: F64, high: F64) -> F64 {
  low + (high - low) * rng.float()
}

// Returns the sheet's points, each moved a little at random, with various masses and some pinned.
pub fn jostled(sheet: Sheet, seed: u32) -> List<Particle> {
  var rng = random.new(seed), particles = List<Particle>()
  for position in sheet.positions {
    place = moved(position, rng.float() / 20.0, rng.float() / 20.0, rng.float() / 20.0)
    particles.push(Particle { position: place.widen(), inverse_mass: F64(rng.below(4)) })
  }

  particles
}
