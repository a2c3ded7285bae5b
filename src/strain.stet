// Keeps track of how long each side has been overstretched, which decides where cloth may tear.
import ./material { Material }
import ./mesh { Mesh }

pub type Strain {
  // For each side, how many ticks in a row have ended with it overstretched. The count stops at
  // `ticks_to_tear`.
  pub readonly ticks: List<u32>,
}

pub fn Strain.new(side_count: Size) -> Strain { Strain { ticks: List.filled(side_count, u32(0)) } }

// Counts the tick that has just ended, and returns the sides that are now due to tear.
pub fn Strain.record(edit self, mesh: Mesh, rest_lengths: [F64], material: Material) -> List<Size> {
  var due = List<Size>()
  for side in 0..@ticks.size {
    if mesh.length(side) > rest_lengths[side] * (1.0 + F64(material.strength)) {
      if @ticks[side] < material.ticks_to_tear { @ticks[side] += 1 }
      if @ticks[side] >= material.ticks_to_tear { due.push(side) }
    } else {
      @ticks[side] = 0
    }
  }

  due
}
