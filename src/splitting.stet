// Decides where one point splits: which corners of its fan go to the new point.
import ./fabric { Fabric }
import ./fans { joined_to, look_back, rim }
import ./geometry { opposite_pull, pulled_corner }
import ./mesh { Cut, Mesh, all_at }
import ./panels { Panels }
import ./tear_rules { end_of, fan_of, goes_with, is_at_stitch, is_loose, leaves, toward_of }

// Whether a cut is the right one for its pull.
pub spec fn is_sound(cut: Cut, mesh: Mesh, fabric: Fabric, panels: [Size]) -> Bool {
  opaque

  claim if result {
    cut.pull < 2 * mesh.indices.size and cut.point == mesh.indices[end_of(cut.pull)]
  }

  indices = mesh.indices
  cut.pull < 2 * indices.size
    and cut.point == indices[end_of(cut.pull)]
    and cut.is_opening == is_at_stitch(cut.pull, indices, panels)
    and cut.corners.has(end_of(cut.pull))
    and all_at(cut.corners, cut.point, indices)
    and leaves_some(cut, indices)
    and every corner in 0..indices.size {
      cut.corners.has(corner) == goes_with(corner, cut.pull, indices, fabric.rest_positions, panels)
    }
}

// Whether a cut's point keeps a corner.
pub spec fn leaves_some(cut: Cut, indices: [u32]) -> Bool {
  any corner, point in indices { point == cut.point and not cut.corners.has(corner) }
}

// Returns a cut that takes a pull's whole panel from its point, which is stitched.
pub fn open_seam(pull: Size, mesh: Mesh, fabric: Fabric, panels: Panels, fan: [Size]) -> Cut {
  proved require pull < 2 * mesh.indices.size and is_at_stitch(pull, mesh.indices, panels.numbers)
  proved require fan == fan_of(mesh.indices, mesh.indices[end_of(pull)])
  claim result.pull == pull and is_sound(result, mesh, fabric, panels.numbers)

  panel = panels.numbers[pulled_corner(pull)]
  corners = fan.filter(corner => panels.numbers[corner] == panel)
  Cut { point: mesh.point_of(pull), corners, pull, is_opening: true }
}

// Returns a cut through ordinary cloth at a pull, or at the opposite one if there's a choice and
// that is better.
pub fn tear_side(
  pull: Size,
  has_choice: Bool,
  mesh: Mesh,
  fabric: Fabric,
  panels: Panels,
  fans: [List<Size>],
) -> Cut? {
  spec indices = mesh.indices
  proved require fabric.rest_lengths.size == indices.size and pull < 2 * indices.size
  proved require fans.size == mesh.positions.size
    and every point, fan in fans { fan == fan_of(indices, point) }
  proved require not is_at_stitch(pull, indices, panels.numbers)
  proved require not has_choice or not is_at_stitch(opposite_pull(pull), indices, panels.numbers)
  claim if result is some(cut) {
    (cut.pull == pull or (has_choice and cut.pull == opposite_pull(pull)))
      and not cut.is_opening
      and is_sound(cut, mesh, fabric, panels.numbers)
  } else {
    is_loose(indices, pull)
  }

  var best = choice_at(pull, mesh, fabric, fans[mesh.point_of(pull)])
  if has_choice {
    opposite = opposite_pull(pull)
    best = better(best, choice_at(opposite, mesh, fabric, fans[mesh.point_of(opposite)]))
  }

  choice = try best
  Cut { point: mesh.point_of(choice.pull), corners: choice.corners, pull: choice.pull }
}

// A way to split one end of a side.
data Choice {
  pull: Size,
  corners: List<Size>,
  // Whether any of the cloth that stays is behind the point, and so is pulling against the side.
  relieves: Bool,
  edges_opened: Size,
}

// Opening the fewest edges makes a rip run on from its tip, where it could have begun a new hole.
fn better(take a: Choice?, take b: Choice?) -> Choice? {
  first = a else return b
  second = b else return first
  if second.rank() < first.rank() { second } else { first }
}

fn Choice.rank(self) -> (Bool, Size) { (not @relieves, @edges_opened) }

// Returns how to split a pull's point, across its side. That side goes with the new point. Returns
// none if no other triangle has the point.
fn choice_at(pull: Size, mesh: Mesh, fabric: Fabric, fan: [Size]) -> Choice? {
  proved require fabric.rest_lengths.size == mesh.indices.size and pull < 2 * mesh.indices.size
  proved require fan == fan_of(mesh.indices, mesh.indices[end_of(pull)])
  claim (result is none) == every corner in fan { corner == end_of(pull) }
  claim if result is some(choice) {
    choice.pull == pull and every corner in choice.corners { fan.has(corner) }
  }

  claim if result is some(choice) {
    choice.corners.has(end_of(pull)) and any corner in fan { not choice.corners.has(corner) }
  }

  claim if result is some(choice) {
    every corner in 0..mesh.indices.size {
      choice.corners.has(corner)
        == leaves(corner, end_of(pull), toward_of(pull), mesh.indices, fabric.rest_positions)
    }
  }

  (end, toward) = (pulled_corner(pull), pulled_corner(opposite_pull(pull)))

  // If the point is all that joins two flaps, they just come apart.
  flap = joined_to(end, fan, mesh)
  if fan.any(corner => not flap.has(corner)) {
    return Choice {
      pull,
      corners: fan.filter(corner => flap.has(corner)),
      relieves: true,
      edges_opened: 0,
    }
  }

  (hindmost, behind) = look_back(end, toward, fabric, fan)
  staying = joined_to(try hindmost, behind, mesh)
  corners = fan.filter(corner => not staying.has(corner))
  edges_opened = rim(corners, mesh).intersection(rim(staying.keys(), mesh)).size
  Choice { pull, corners, relieves: not behind.is_empty(), edges_opened }
}
