// Pairs each side of a triangle with its *twin*, which is another's side along the same edge.
import ./mesh { Mesh }

pub type Twins {
  // For each side. Where three or more share an edge, they pair off.
  pub readonly of_side: List<Size?>,
}

pub fn Twins.new(mesh: Mesh) -> Twins {
  var of_side = List<Size?>.filled(mesh.indices.size, none), unpaired = Map<(u32, u32), Size>()
  for side in 0..mesh.indices.size {
    if unpaired.swap_remove(mesh.edge(side)) is some(twin) {
      (of_side[side], of_side[twin]) = (twin, side)
    } else {
      unpaired[mesh.edge(side)] = side
    }
  }

  Twins { of_side }
}

// Returns the edges of the sides that have no twin.
pub fn Twins.border(self, mesh: Mesh) -> List<(u32, u32)> {
  var edges = List<(u32, u32)>()
  for side, twin in @of_side {
    if twin is none { edges.push(mesh.edge(side)) }
  }

  edges
}

// Catches up with a mesh whose points have been split.
pub fn Twins.follow_tears(edit self, mesh: Mesh) {
  for side, edit twin in @of_side {
    if twin is some(other) and mesh.edge(side) != mesh.edge(other) { twin = none }
  }
}
