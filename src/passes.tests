import ./material { Material }
import /tests/helpers { at, grid }

fn plan_for(columns: Size, rows: Size, points: [u32], extra: u32) -> Passes {
  sheet = grid(columns, rows)
  rest = Mesh.new(sheet.positions, sheet.indices)
  Passes.plan(rest, Fabric.new(rest, Material {}), Pieces.new(rest), sheet.pins(points), extra)
}

fn triangles_in(all: [Batch]) -> List<Size> {
  all.flat_map(batch => Set.of(batch.triangles).keys())
}

type Point = u32 where it < 12 * 10
type Extra = u32 where it <= 4

test "each triangle is planned once, and extra passes cost at most half a pass" (
  points: [Point; 2],
  extra: Extra,
) {
  plan = plan_for(12, 10, points.map(point => u32(point)), extra)
  near = triangles_in(plan.near_pins)
  expect (triangles_in(plan.once) + near).sorted() == List.filled_by(198, triangle => triangle)
  expect near.size * plan.extra <= 99
}

test "a lone pin gets seven rings, and a row of pins gets as many as can be afforded" {
  expect triangles_in(plan_for(20, 20, [0], 3).near_pins).size == 7 * 7

  top_row = List.filled_by(20, point => u32(point))
  expect triangles_in(plan_for(20, 20, top_row, 3).near_pins).size == 3 * 38
  expect plan_for(20, 20, top_row, each(u32(0), u32.max_value())).near_pins.is_empty()
}

test "no pin gets extra passes while one on its piece pulls away from the others" {
  sheet = grid(20, 20)
  rest = Mesh.new(sheet.positions, sheet.indices)
  pins = sheet.pins([0, 19]) + [Pin { point: 210, position: at(1.0, -1.0, 0.01) }]
  expect Passes.plan(rest, Fabric.new(rest, Material {}), Pieces.new(rest), pins, 3).near_pins
    .is_empty()
}
