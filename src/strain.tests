import ./geometry { Vec3 }

// Returns a right triangle whose side 0 has the given length, and is 1 long at rest.
fn triangle(length: F32) -> Mesh {
  origin = Vec3 { x: 0.0, y: 0.0, z: 0.0 }
  Mesh.new([origin, Vec3 { ..origin, x: length }, Vec3 { ..origin, y: 10.0 }], [0, 1, 2])
}

const rest_lengths: [F64; 3] = [1.0, 10.0, 10.0]

test "a side that's exactly at its strength, or squeezed, isn't overstretched" {
  var strain = Strain.new(3)
  (strengths, material) = ([F32(0.25); 3], Material { ticks_to_tear: 1 })
  bearable = triangle(each(F32(0.1), 1.25))
  expect strain.record(bearable, rest_lengths, strengths, material).is_empty()
  expect strain.record(triangle(1.2501), rest_lengths, strengths, material) == [0, 1]
}

test "a side is due just at the end whose strength it has exceeded" {
  var strain = Strain.new(3)
  weak_end = each(0, 1)
  strengths = List.filled_by(3, corner => if corner == weak_end { F32(0.1) } else { 0.25 })
  due = strain.record(triangle(1.2), rest_lengths, strengths, Material { ticks_to_tear: 1 })
  expect due == [weak_end]
}

type Wait = u32 where 1 <= it <= 4

test "a side is due when its last ticks were all overstretched" (
  history: [Bool],
  ticks_to_tear: Wait,
) {
  var strain = Strain.new(3)
  (strengths, material) = ([F32(0.25); 3], Material { ticks_to_tear })
  for now, is_overstretched in history {
    shape = triangle(if is_overstretched { 1.5 } else { 1.0 })
    due = strain.record(shape, rest_lengths, strengths, material)
    is_due = history[..now + 1].last_items(ticks_to_tear).count(was => was) == ticks_to_tear
    expect if is_due { due == [0, 1] } else { due.is_empty() }
  }
}
