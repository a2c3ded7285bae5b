import random
import vectors { vec3 }
import ./geometry { Vector }
import ./material { Material }
import /tests/helpers { Sheet, grid, jostled }

// A sheet of one piece, at rest, that's held at some of its points.
data Held { mesh: Mesh, fabric: Fabric, pieces: Pieces, pins: List<Pin> }

fn Held.new(sheet: Sheet, points: [u32]) -> Held {
  rest = Mesh.new(sheet.positions, sheet.indices)
  Held {
    fabric: Fabric.new(rest, Material {}),
    pieces: Pieces.new(rest),
    mesh: rest,
    pins: sheet.pins(points),
  }
}

fn Held.plan(self, extra: u32, is_snagged: Bool = false) -> Passes {
  Passes.plan(@mesh, @fabric, @pieces, @pins, [is_snagged], extra)
}

// Returns the triangles near the pins, whether or not they're in the cover.
fn Held.near(self, extra: u32) -> List<Size> {
  limits = find_limits(@pieces, [false], extra)
  is_near = find_near(@mesh, @fabric.twins.border(@mesh), @pieces, @pins, limits)
  List<Size>.filled_by(is_near.size, triangle => triangle).filter(triangle => is_near[triangle])
}

fn Held.cover(self) -> List<Size> { triangles_in(@fabric.cover.batches()).sorted() }

fn triangles_in(all: [Batch]) -> List<Size> {
  all.flat_map(batch => Set.of(batch.triangles).keys())
}

type Point = u32 where it < 12 * 10
type Extra = u32 where it <= 4

test "each triangle of the cover is planned once, and extra passes cost at most half a pass" (
  points: [Point; 2],
  extra: Extra,
) {
  held = Held.new(grid(12, 10), points.map(point => u32(point)))
  (plan, near) = (held.plan(extra), held.near(extra))
  repeated = triangles_in(plan.near_pins.there)
  expect repeated.sorted() == held.cover().filter(triangle => near.has(triangle))
  expect (triangles_in(plan.far_from_pins.there) + repeated).sorted() == held.cover()
  expect plan.snagged.is_empty() and near.size * plan.extra <= 99
}

test "a lone pin gets five rings, and a row of pins gets as many as can be afforded" {
  sheet = grid(20, 20)
  top_row = Held.new(sheet, sheet.top_row())
  (held, extra, count) = each(
    // Point 820 is in the middle. Point 0 is at a corner, so its rings run on along the border.
    (Held.new(grid(40, 40), [820]), u32(3), 6 * 5 * 5),
    (Held.new(sheet, [0]), u32(3), 73),
    // A row of squares has 38 triangles, and the rings also run down the two sides.
    (top_row, u32(3), 2 * 38 + 9),
    (top_row, u32(0), 0),
    (top_row, u32.max_value(), 0),
  )

  near = held.near(extra)
  expect near.size == count
  expect triangles_in(held.plan(extra).near_pins.there).sorted()
    == held.cover().filter(triangle => near.has(triangle))
}

test "every triangle of a snagged piece gets just one pass" {
  plan = Held.new(grid(20, 20), [0, 19, 210]).plan(3, is_snagged: true)
  expect plan.near_pins.there.is_empty() and plan.far_from_pins.there.is_empty()
  expect triangles_in(plan.snagged).sorted() == List.filled_by(722, triangle => triangle)
}

// Returns the force on each point, if the points are moved a very little from where they rest.
fn forces(plan: Passes, resting: [Particle], moves: [Vector]) -> List<Vector> {
  var particles = copy resting
  for point, edit particle in particles { particle.position += moves[point] * 1e-8 }
  before = copy particles
  plan.correct(edit particles, 10.0)
  List.filled_by(moves.size, point => {
    (particles[point].position - before[point].position) / (1e-8 * resting[point].inverse_mass)
  })
}

// Any springs obey this. Forces that don't can drive a vibration.
test "one move does as much work against a second's forces as the second does against its" (
  seed: u32,
  pin: Point,
  extra: Extra,
) {
  flat = grid(12, 10)
  bumps = jostled(flat, seed)
  sheet = Sheet { ..flat, positions: bumps.map(bump => geometry.narrow(bump.position)) }
  plan = Held.new(sheet, [pin]).plan(extra)
  resting = List.filled_by(120, point => Particle {
    position: sheet.positions[point].widen(),
    inverse_mass: 1.0 + bumps[point].inverse_mass,
  })

  var rng = random.new(seed)
  first = List.filled_by(120, _ => vec3(rng.float(), rng.float(), rng.float()))
  second = List.filled_by(120, _ => vec3(rng.float(), rng.float(), rng.float()))
  (from_first, from_second) = (forces(plan, resting, first), forces(plan, resting, second))
  var difference = 0.0
  for point in 0..120 {
    difference += first[point].dot(from_second[point]) - second[point].dot(from_first[point])
  }

  expect difference.abs() < 1e-5
}
