import random
import vectors { vec3 }
import ./geometry { Vector }
import ./material { Material }
import /tests/helpers { Sheet, grid, jostled }

fn plan_for(columns: Size, rows: Size, points: [u32], extra: u32) -> Passes {
  sheet = grid(columns, rows)
  rest = Mesh.new(sheet.positions, sheet.indices)
  Passes.plan(
    rest,
    Fabric.new(rest, Material {}),
    Pieces.new(rest),
    sheet.pins(points),
    [false],
    extra,
  )
}

fn triangles_in(all: [Batch]) -> List<Size> {
  all.flat_map(batch => Set.of(batch.triangles).keys())
}

type Point = u32 where it < 12 * 10
type Extra = u32 where it <= 4

test "each triangle of the cover is planned once, and extra passes cost at most half a pass" (
  points: [Point; 2],
  extra: Extra,
) {
  plan = plan_for(12, 10, points.map(point => u32(point)), extra)
  near = triangles_in(plan.near_pins.there)
  expect (triangles_in(plan.once.there) + near).sorted() == cover_of(12, 10).sorted()
  expect plan.snagged.is_empty()
    and near_for(12, 10, points.map(point => u32(point)), extra).size * plan.extra <= 99
}

fn cover_of(columns: Size, rows: Size) -> List<Size> {
  sheet = grid(columns, rows)
  rest = Mesh.new(sheet.positions, sheet.indices)
  triangles_in(Cover.new(rest, rest.lengths()).batches())
}

// Returns the triangles near the pins, once it has checked that those of the cover are planned so.
fn near_for(columns: Size, rows: Size, points: [u32], extra: u32) -> List<Size> {
  sheet = grid(columns, rows)
  rest = Mesh.new(sheet.positions, sheet.indices)
  whole = Pieces.new(rest)
  is_near = find_near(
    rest,
    Cover.new(rest, rest.lengths()).border(rest),
    whole,
    sheet.pins(points),
    find_limits(whole, [false], extra),
  )
  planned = triangles_in(plan_for(columns, rows, points, extra).near_pins.there)
  expect planned.sorted() == cover_of(columns, rows).filter(triangle => is_near[triangle]).sorted()
  List<Size>.filled_by(is_near.size, triangle => triangle).filter(triangle => is_near[triangle])
}

test "a lone pin gets five rings, and a row of pins gets as many as can be afforded" {
  // Point 820 is in the middle. Point 0 is at a corner, so its rings run on along the border.
  expect near_for(40, 40, [820], 3).size == 6 * 5 * 5
  expect near_for(20, 20, [0], 3).size == 73

  top_row = List.filled_by(20, point => u32(point))

  // A row of squares has 38 triangles, and the rings also run down the two sides.
  expect near_for(20, 20, top_row, 3).size == 2 * 38 + 9
  expect near_for(20, 20, top_row, each(u32(0), u32.max_value())).is_empty()
}

test "every triangle of a snagged piece gets just one pass" {
  sheet = grid(20, 20)
  rest = Mesh.new(sheet.positions, sheet.indices)
  pins = sheet.pins([0, 19, 210])
  plan = Passes.plan(rest, Fabric.new(rest, Material {}), Pieces.new(rest), pins, [true], 3)
  expect plan.near_pins.there.is_empty() and plan.once.there.is_empty()
  expect triangles_in(plan.snagged).sorted() == List.filled_by(722, triangle => triangle)
}

// Returns the force on each point, if the points are moved a very little from where they rest.
fn forces(plan: Passes, resting: [Particle], moves: [Vector]) -> List<Vector> {
  var particles = copy resting
  for point, edit particle in particles { particle.position += moves[point] * 1e-8 }
  before = copy particles
  plan.correct(edit particles, 10.0)
  List.filled_by(moves.size, point => {
    (particles[point].position - before[point].position) / (1e-8 * resting[point].inverse_mass)
  })
}

// Any springs obey this. Forces that don't can drive a vibration.
test "one move does as much work against a second's forces as the second does against its" (
  seed: u32,
  pin: Point,
  extra: Extra,
) {
  flat = grid(12, 10)
  bumps = jostled(flat, seed)
  sheet = Sheet { ..flat, positions: bumps.map(bump => geometry.narrow(bump.position)) }
  rest = Mesh.new(sheet.positions, sheet.indices)
  plan = Passes.plan(
    rest,
    Fabric.new(rest, Material {}),
    Pieces.new(rest),
    sheet.pins([pin]),
    [false],
    extra,
  )
  resting = List.filled_by(120, point => Particle {
    position: sheet.positions[point].widen(),
    inverse_mass: 1.0 + bumps[point].inverse_mass,
  })

  var rng = random.new(seed)
  first = List.filled_by(120, _ => vec3(rng.float(), rng.float(), rng.float()))
  second = List.filled_by(120, _ => vec3(rng.float(), rng.float(), rng.float()))
  (from_first, from_second) = (forces(plan, resting, first), forces(plan, resting, second))
  var difference = 0.0
  for point in 0..120 {
    difference += first[point].dot(from_second[point]) - second[point].dot(from_first[point])
  }

  expect difference.abs() < 1e-5
}
