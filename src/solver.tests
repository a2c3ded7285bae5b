import ./fabric { Fabric }
import ./material { Material }
import ./mesh { Mesh }
import ./pieces { Pieces }
import ./scene { Scene }
import /tests/helpers { breeze, grid, on_earth, weightless }

type Side = Size where 3 <= it <= 5
type Hold = by_border | by_top | not_at_all

// A processor is many times slower on numbers under 1e-308, and the solver takes fourth powers.
fn is_quick(vector: Vector) -> Bool {
  [vector.x, vector.y, vector.z].all(part => part == 0.0 or part.abs() > 1e-77)
}

test "cloth that comes to rest carries no number that's small enough to slow a step" (
  columns: Side,
  rows: Side,
  hold: Hold,
  has_weight: Bool,
) {
  sheet = grid(columns, rows, 0.04)
  pins = sheet.pins(List.filled_by(columns * rows, point => u32(point))).filter(pin => {
    (column, row) = (Int(pin.point) % columns, Int(pin.point) / columns)
    match hold {
      :by_border => column == 0 or row == 0 or column == columns - 1 or row == rows - 1
      :by_top => row == 0
      :not_at_all => false
    }
  })

  // Long steps with one substep bring it to rest quickly.
  material = Material { substeps: 1 }
  calm = Scene { ..if has_weight { on_earth(pins) } else { weightless(pins) }, seconds: 0.5 }
  rest = Mesh.new(sheet.positions, sheet.indices)
  (stuff, whole) = (Fabric.new(rest, material), Pieces.new(rest))
  var motions =
    sheet.positions.map(place => Motion { position: place.widen(), velocity: Vector.zero() })
  for tick in 0..500 {
    now = if tick == 0 { Scene { ..calm, wind: breeze(0.0, 0.1) } } else { calm }
    motions = advance(motions, Plan.new(rest, stuff, whole, material, now, [false]), Vector.zero())
    expect motions.all(motion => is_quick(motion.position) and is_quick(motion.velocity))
  }
}
