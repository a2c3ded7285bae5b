// Chooses where to split the cloth, given the sides that are due to tear.
//
// The corners that share a point are its *fan*. A cut gives part of a fan to a new point.
import ./fabric { Fabric }
import ./geometry { next_corner, opposite_corner }
import ./mesh { Cut, Mesh, all_at, is_end }

// Returns a cut at one end of each side that's due, the most stretched first. A side that touches
// the triangles around an earlier cut is left for the next tick, since that cut may relieve it.
// Otherwise a hard pull would turn the cloth to confetti.
pub fn choose_cuts(mesh: Mesh, fabric: Fabric, due: [Size]) -> List<Cut> {
  claim every cut in result { all_at(cut.corners, cut.point, mesh.indices) }
  claim every cut in result {
    any side in due {
      side < mesh.indices.size and is_end(cut.point, mesh.indices, side)
    }
  }

  var cuts = List<Cut>()
  if due.is_empty() { return cuts }

  fans = find_fans(mesh)
  var is_near_cut = List.filled(mesh.positions.size, false)
  for side in due.sorted_by(side => -mesh.length(side) / fabric.rest_lengths[side]) {
    far = next_corner(side)
    if is_near_cut[mesh.indices[side]] or is_near_cut[mesh.indices[far]] { continue }
    choice = better(
      choice_at(side, far, mesh, fabric, fans[mesh.indices[side]]),
      choice_at(far, side, mesh, fabric, fans[mesh.indices[far]]),
    ) else continue

    point = mesh.indices[choice.end]
    is_near_cut[point] = true
    for corner in fans[point] {
      for neighbor in neighbors(mesh, corner) { is_near_cut[neighbor] = true }
    }

    cuts.push(Cut { point, corners: choice.corners })
  }

  cuts
}

// A way to split one end of a side.
data Choice {
  end: Size,
  corners: List<Size>,
  // Whether any of the cloth that stays is behind the point, and so is pulling against the side.
  relieves: Bool,
  edges_opened: Size,
}

// Opening the fewest edges makes a rip run on from its tip, where it could have begun a new hole.
fn better(take a: Choice?, take b: Choice?) -> Choice? {
  first = a else return b
  second = b else return first
  if second.rank() < first.rank() { second } else { first }
}

fn Choice.rank(self) -> (Bool, Size) { (not @relieves, @edges_opened) }

// Returns how to split the point at corner `end`, across the side that goes to corner `toward`.
// That side goes with the new point. Returns none if no other triangle has the point.
fn choice_at(end: Size, toward: Size, mesh: Mesh, fabric: Fabric, fan: [Size]) -> Choice? {
  claim if result is some(choice) {
    choice.end == end and every corner in choice.corners { fan.has(corner) }
  }

  // If the point is all that joins two flaps, they just come apart.
  flap = joined_to(end, fan, mesh)
  if flap.size < fan.size {
    return Choice {
      end,
      corners: fan.filter(corner => flap.has(corner)),
      relieves: true,
      edges_opened: 0,
    }
  }

  hindmost =
    try fan.filter(corner => corner != end).min_by(corner => fabric.lead(corner, end, toward))
  behind = fan.filter(corner => corner != end and fabric.lead(corner, end, toward) < 0.0)
  staying = joined_to(hindmost, behind, mesh)
  corners = fan.filter(corner => not staying.has(corner))
  edges_opened = rim(corners, mesh).intersection(rim(staying.keys(), mesh)).size
  Choice { end, corners, relieves: not behind.is_empty(), edges_opened }
}

// Returns `start`, and those corners of a fan that can be reached from it across shared edges.
fn joined_to(start: Size, corners: [Size], mesh: Mesh) -> Set<Size> {
  var reached = Set<Size>.of([start]), waiting: List<Size> = [start]
  while waiting.pop() is some(from) {
    ends = neighbors(mesh, from)
    for corner in corners {
      if neighbors(mesh, corner).any(point => ends.has(point)) and not reached.has(corner) {
        reached.add(corner)
        waiting.push(corner)
      }
    }
  }

  reached
}

// Returns the other two points of a corner's triangle.
fn neighbors(mesh: Mesh, corner: Size) -> [u32; 2] {
  [mesh.indices[next_corner(corner)], mesh.indices[opposite_corner(corner)]]
}

fn rim(corners: [Size], mesh: Mesh) -> Set<u32> {
  var points = Set<u32>()
  for corner in corners { points.extend(neighbors(mesh, corner)) }
  points
}

// Returns each point's fan.
fn find_fans(mesh: Mesh) -> List<List<Size>> {
  claim result.size == mesh.positions.size
  claim every point, fan in result { all_at(fan, point, mesh.indices) }

  var fans = List.filled(mesh.positions.size, List<Size>())
  for corner, point in mesh.indices { fans[point].push(corner) }
  fans
}
