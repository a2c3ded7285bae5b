// Decides whose turn it is to tear, among the pulls that are due.
//
// Openings come first, and then the most stretched. A side that touches the triangles around an
// earlier cut waits for the next tick, since that cut may relieve it. Otherwise a hard pull would
// turn the cloth to confetti.
import ./fabric { Fabric }
import ./fans { neighbors }
import ./geometry { opposite_pull }
import ./mesh { Mesh }
import ./panels { Panels }
import ./tear_rules { are_beside, end_of, fan_of, outranks, stretch, toward_of }

// Returns the pulls that are due, in the order that they get their turns.
pub fn openings_first(due: [Size], mesh: Mesh, fabric: Fabric, panels: Panels) -> List<Size> {
  proved require fabric.rest_lengths.size == mesh.indices.size
    and every pull in due { pull < 2 * mesh.indices.size }
  proved require panels.fits(mesh)
  claim every pull in result { due.has(pull) }
  claim every pull in due { result.has(pull) }
  claim every index, pull in result {
    every earlier in 0..index {
      not outranks(pull, result[earlier], mesh.positions, mesh.indices, fabric, panels.numbers)
    }
  }

  openings = due.filter(pull => panels.stitched[mesh.point_of(pull)])
  others = due.filter(pull => not panels.stitched[mesh.point_of(pull)])
  worst_first(openings, mesh, fabric) + worst_first(others, mesh, fabric)
}

// Returns these pulls, the most stretched first.
fn worst_first(due: [Size], mesh: Mesh, fabric: Fabric) -> List<Size> {
  proved require fabric.rest_lengths.size == mesh.indices.size
    and every pull in due { pull < 2 * mesh.indices.size }
  claim every pull in result { due.has(pull) }
  claim every pull in due { result.has(pull) }
  claim every index, pull in result {
    every earlier in 0..index {
      not (stretch(result[earlier] / 2, mesh.positions, mesh.indices, fabric)
        < stretch(pull / 2, mesh.positions, mesh.indices, fabric))
    }
  }

  var ranked = due.map(pull => (mesh.length(pull / 2) / fabric.rest_lengths[pull / 2], pull))
  ranked.sort_by(pair => -pair.0)
  prove every pair in ranked {
    due.has(pair.1) and identical(pair.0, stretch(pair.1 / 2, mesh.positions, mesh.indices, fabric))
  }

  ranked.map(pair => pair.1)
}

// Whether either end of a pull's side is near a cut.
pub fn waits(pull: Size, is_near_cut: [Bool], mesh: Mesh) -> Bool {
  is_near_cut[mesh.point_of(pull)] or is_near_cut[mesh.point_of(opposite_pull(pull))]
}

pub fn all_wait(pulls: [Size], is_near_cut: [Bool], mesh: Mesh) -> Bool {
  proved require is_near_cut.size == mesh.positions.size
    and every pull in pulls { pull < 2 * mesh.indices.size }
  claim result == every pull in pulls {
    is_near_cut[mesh.indices[end_of(pull)]] or is_near_cut[mesh.indices[toward_of(pull)]]
  }

  pulls.all(pull => waits(pull, is_near_cut, mesh))
}

// Marks the points of the triangles around `point`.
pub fn mark_beside(edit marks: [Bool], point: u32, mesh: Mesh, fan: [Size]) {
  proved require fan == fan_of(mesh.indices, point) and not fan.is_empty()
  claim every other, mark in marks {
    mark == ((old marks)[other] or are_beside(mesh.indices, point, other))
  }

  marks[point] = true
  for index, corner in fan {
    invariant every other, mark in marks {
      mark
        == ((old marks)[other]
          or other == point
          or any done in fan[..index] { tear_rules.has_point(mesh.indices, done, other) })
    }

    for neighbor in neighbors(mesh, corner) { marks[neighbor] = true }
  }
}

// Returns for each point those of these pulls that are at it.
pub fn group_by_point(pulls: [Size], mesh: Mesh) -> List<List<Size>> {
  proved require every pull in pulls { pull < 2 * mesh.indices.size }
  claim are_grouped(result, pulls, mesh)

  var groups = List.filled(mesh.positions.size, List<Size>())
  for pull in pulls { groups[mesh.point_of(pull)].push(pull) }
  groups
}

spec fn are_grouped(groups: [List<Size>], pulls: [Size], mesh: Mesh) -> Bool {
  require every pull in pulls { pull < 2 * mesh.indices.size }

  groups.size == mesh.positions.size
    and (every pull in pulls { groups[mesh.indices[end_of(pull)]].has(pull) })
    and every point, group in groups {
      every pull in group { pulls.has(pull) and mesh.indices[end_of(pull)] == point }
    }
}
