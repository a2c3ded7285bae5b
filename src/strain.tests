import ./geometry { Vec3 }
import ./material { Material }
import ./tailoring { Tailoring }

// Returns a right triangle whose side 0 has the given length, and is 1 long at rest.
fn triangle(length: F32) -> Mesh {
  origin = Vec3 { x: 0.0, y: 0.0, z: 0.0 }
  Mesh.new([origin, Vec3 { ..origin, x: length }, Vec3 { ..origin, y: 10.0 }], [0, 1, 2])
}

const rest_lengths: [F64; 3] = [1.0, 10.0, 10.0]

// Records a tick in which side 0 has this length, and returns the pulls that are then due.
fn Strain.tick(edit self, length: F32, paint: [F32] = [0.25; 3]) -> List<Size> {
  shape = triangle(length)
  strengths = Strengths.new(shape, Material {}, Tailoring { strengths: paint })
  due = @due(shape.lengths(), rest_lengths, strengths, shape, Panels.new(shape, []))
  @record(shape.lengths())
  due
}

test "a side that's exactly at its strength, or squeezed, isn't overstretched" {
  var strain = Strain.new(3, 1)
  expect strain.tick(each(F32(0.1), 1.25)).is_empty()
  expect strain.tick(1.2501) == [0, 1]
}

test "a side is due just at the end whose strength it has exceeded" {
  var strain = Strain.new(3, 1)
  weak_end = each(0, 1)
  paint = List.filled_by(3, corner => if corner == weak_end { F32(0.1) } else { 0.25 })
  expect strain.tick(1.2, paint: paint) == [weak_end]
}

type Wait = u32 where 1 <= it <= 4

test "a side is due when its last ticks were all overstretched" (
  history: [Bool],
  ticks_to_tear: Wait,
) {
  var strain = Strain.new(3, ticks_to_tear)
  for now, is_overstretched in history {
    due = strain.tick(if is_overstretched { 1.5 } else { 1.0 })
    is_due = history[..now + 1].last_items(ticks_to_tear).count(was => was) == ticks_to_tear
    expect if is_due { due == [0, 1] } else { due.is_empty() }
  }
}
