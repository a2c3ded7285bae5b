import vectors { vec3 }
import /src/geometry { Vector, narrow }
import /src/scene { Pin, Scene }
import ./engine { Engine }
import ./helpers { Sheet, grid, weightless }

type Slope = Int where -1 <= it <= 1
type Gap = Size where it is 2 | 4 | 8
type Winding = same | mixed | double_sided

// Returns the sheet with its triangles wound as an engine might give them.
fn Sheet.wound(self, winding: Winding) -> Sheet {
  var indices = copy @indices
  match winding {
    :same => {}
    :mixed => for first in 0..indices.size by 6 { indices.swap(first, first + 1) }
    :double_sided => indices += @indices.reversed()
  }

  Sheet { ..self, indices }
}

test "flat cloth that's pushed together folds and stays whole, whichever way it faces" (
  slopes: [Slope; 3],
  gap: Gap,
  winding: Winding,
  has_weight: Bool,
) {
  normal = vec3(F64(slopes[0]), F64(slopes[1]), F64(slopes[2])).normalize() else vec3(0.0, 0.0, 1.0)
  across = normal.unit_perpendicular() else panic("the normal isn't zero")
  up = normal.cross(across)
  upright = grid(9, 4, 0.04).wound(winding)
  sheet = Sheet {
    ..upright,
    positions: upright.positions.map(place => narrow(across * F64(place.x) + up * F64(place.y))),
  }

  gravity = narrow(if has_weight { up * -9.8 } else { Vector.zero() })
  hooks = sheet.pins(List.filled_by(8 / gap + 1, hook => u32(hook * gap)))
  var engine = Engine(sheet), twin = sheet.cloth()
  for tick in 1..=20 {
    share = 1.0 - F64(tick) / 50.0
    pins = hooks.map(hook => Pin { ..hook, position: narrow(hook.position.widen() * share) })
    scene = Scene { ..weightless(pins), gravity }
    result = engine.step(scene)
    expect result.splits.is_empty() and result == twin.step(scene)
  }

  expect engine.cloth.positions().any(position => position.widen().dot(normal).abs() > 0.01)
}
