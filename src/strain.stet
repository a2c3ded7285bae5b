// Keeps track of how long each side has been too much for the point at each of its ends, which
// decides where cloth may tear.
import ./geometry { next_corner }
import ./material { Material }
import ./mesh { Mesh, ends, span }
import ./tear_rules { end_of }

pub type Strain {
  // For each pull, how many ticks in a row have ended with its side over its point's strength. The
  // count stops at `ticks_to_tear`.
  pub readonly ticks: List<u32>,
}

pub fn Strain.new(side_count: Size) -> Strain {
  Strain { ticks: List.filled(2 * side_count, u32(0)) }
}

// Returns what a count becomes, when a tick ends with its side at this length.
pub spec fn next_count(
  count: u32,
  length: F64,
  rest_length: F64,
  strength: F32,
  limit: u32,
) -> Int {
  is_overstretched = length > rest_length * (1.0 + F64(strength))
  if is_overstretched { min(count + 1, limit) } else { 0 }
}

// Returns the pulls whose count has reached the set number of ticks.
pub spec fn due_pulls(ticks: [u32], material: Material) -> [Int] {
  claim every pull in result {
    0 <= pull < ticks.size and ticks[pull] == material.ticks_to_tear
  }

  claim every pull, count in ticks {
    if count == material.ticks_to_tear { result.has(pull) }
  }

  range_list(0, ticks.size).filter(pull => ticks[pull] == material.ticks_to_tear)
}

// Counts the tick that has just ended, and returns the pulls that are now due to tear. There's a
// strength for each corner.
pub fn Strain.record(
  edit self,
  mesh: Mesh,
  rest_lengths: [F64],
  strengths: [F32],
  material: Material,
) -> List<Size> {
  spec sides = mesh.indices.size
  proved require @ticks.size == 2 * sides and rest_lengths.size == sides and strengths.size == sides
  proved require material.ticks_to_tear >= 1
  proved require every count in @ticks { count <= material.ticks_to_tear }
  claim @ticks.size == old @ticks.size
  claim every pull, count in @ticks {
    length = span(mesh.positions, ends(mesh.indices, pull / 2))
    (rest_length, strength) = (rest_lengths[pull / 2], strengths[end_of(pull)])
    count == next_count((old @ticks)[pull], length, rest_length, strength, material.ticks_to_tear)
  }

  claim result == due_pulls(@ticks, material)

  limit = material.ticks_to_tear
  for side, rest_length in rest_lengths {
    length = mesh.length(side)
    (start, end) = (2 * side, 2 * side + 1)
    @ticks[start] = counted(@ticks[start], length, rest_length, strengths[side], limit)
    @ticks[end] = counted(@ticks[end], length, rest_length, strengths[next_corner(side)], limit)
  }

  var due = List<Size>()
  for pull, count in @ticks {
    invariant due == range_list(0, pull).filter(done => @ticks[done] == material.ticks_to_tear)

    if count == material.ticks_to_tear { due.push(pull) }
  }

  due
}

fn counted(count: u32, length: F64, rest_length: F64, strength: F32, limit: u32) -> u32 {
  if not (length > rest_length * (1.0 + F64(strength))) { return 0 }
  if count < limit { count + 1 } else { limit }
}
