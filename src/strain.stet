// Keeps track of how long each side has been overstretched, which decides where cloth may tear.
import ./material { Material }
import ./mesh { Mesh, ends, span }

pub type Strain {
  // For each side, how many ticks in a row have ended with it overstretched. The count stops at
  // `ticks_to_tear`.
  pub readonly ticks: List<u32>,
}

pub fn Strain.new(side_count: Size) -> Strain { Strain { ticks: List.filled(side_count, u32(0)) } }

// Returns what a side's count becomes, when a tick ends with the side at this length.
pub spec fn next_count(count: u32, length: F64, rest_length: F64, material: Material) -> Int {
  is_overstretched = length > rest_length * (1.0 + F64(material.strength))
  if is_overstretched { min(count + 1, material.ticks_to_tear) } else { 0 }
}

// Returns the sides whose count has reached the set number of ticks.
pub spec fn due_sides(ticks: [u32], material: Material) -> [Int] {
  claim every side in result {
    0 <= side < ticks.size and ticks[side] == material.ticks_to_tear
  }

  claim every side, count in ticks {
    if count == material.ticks_to_tear { result.has(side) }
  }

  range_list(0, ticks.size).filter(side => ticks[side] == material.ticks_to_tear)
}

// Counts the tick that has just ended, and returns the sides that are now due to tear.
pub fn Strain.record(edit self, mesh: Mesh, rest_lengths: [F64], material: Material) -> List<Size> {
  proved require @ticks.size == mesh.indices.size and rest_lengths.size == mesh.indices.size
  proved require material.ticks_to_tear >= 1
  proved require every count in @ticks { count <= material.ticks_to_tear }
  claim @ticks.size == old @ticks.size
  claim every side, count in @ticks {
    length = span(mesh.positions, ends(mesh.indices, side))
    count == next_count((old @ticks)[side], length, rest_lengths[side], material)
  }

  claim result == due_sides(@ticks, material)

  for side in 0..@ticks.size {
    if mesh.length(side) > rest_lengths[side] * (1.0 + F64(material.strength)) {
      if @ticks[side] < material.ticks_to_tear { @ticks[side] += 1 }
    } else {
      @ticks[side] = 0
    }
  }

  var due = List<Size>()
  for side, count in @ticks {
    invariant due == range_list(0, side).filter(done => @ticks[done] == material.ticks_to_tear)

    if count == material.ticks_to_tear { due.push(side) }
  }

  due
}
