// Tears the cloth, given the pulls that are due. src/turns.stet says whose turn it is, and
// src/splitting.stet how that point splits.
import ./fabric { Fabric }
import ./fans { find_fans }
import ./geometry { opposite_pull }
import ./mesh { Cut, Mesh, Tears, all_at, edited, only_follows }
import ./panels { Panels }
import ./splitting { is_sound, leaves_some, open_seam, tear_side }
import ./tear_rules {
  are_beside, end_of, fan_of, is_called_for, is_loose, is_near, is_worst, outranks, parts,
  tears_or_waits, toward_of,
}
import ./turns { all_wait, group_by_point, mark_beside, openings_first, waits }

// Tears a mesh at the pulls that are due.
pub fn tear(edit mesh: Mesh, fabric: Fabric, panels: Panels, due: [Size]) -> Tears {
  spec before = old mesh.indices
  spec first = old mesh.positions.size
  proved require fabric.rest_lengths.size == mesh.indices.size
    and every pull in due { pull < 2 * mesh.indices.size }
  proved require panels.fits(mesh)
  claim mesh.indices == edited(before, result.changes)
    and only_follows(before, mesh.indices, result.splits)
  claim every change in result.changes { change.corner < before.size }
  claim mesh.positions.size == first + result.splits.size
    and identical(mesh.positions[..first], old mesh.positions)
  claim every index, split in result.splits {
    split.point == first + index
      and split.source < first
      and identical(mesh.positions[split.point], mesh.positions[split.source])
  }

  claim every split in result.splits {
    mesh.indices.has(split.point) and mesh.indices.has(split.source)
  }

  claim every split in result.splits {
    is_called_for(split, due, old mesh.positions, before, mesh.indices, fabric, panels.numbers)
  }

  claim every index, split in result.splits {
    every earlier in 0..index {
      not are_beside(before, result.splits[earlier].source, split.source)
    }
  }

  claim every pull in due {
    is_loose(before, pull)
      or tears_or_waits(
        pull,
        due,
        result.splits,
        old mesh.positions,
        before,
        mesh.indices,
        fabric,
        panels.numbers,
      )
  }

  cuts = choose_cuts(mesh, fabric, panels, due)
  prove every cut in cuts {
    all_at(cut.corners, cut.point, before) and leaves_some(cut, before)
  }

  tears = mesh.tear(cuts)
  prove every index, cut in cuts {
    tears.splits[index].source == cut.point
      and due.has(cut.pull)
      and parts(
        tears.splits[index],
        cut.pull,
        before,
        mesh.indices,
        fabric.rest_positions,
        panels.numbers,
      )
  }

  tears
}

// Returns a cut for each side that's due and needn't wait, at an end where it's due.
fn choose_cuts(mesh: Mesh, fabric: Fabric, panels: Panels, due: [Size]) -> List<Cut> {
  spec indices = mesh.indices
  proved require fabric.rest_lengths.size == indices.size
    and every pull in due { pull < 2 * indices.size }
  proved require panels.fits(mesh)
  claim every cut in result {
    due.has(cut.pull) and is_sound(cut, mesh, fabric, panels.numbers)
  }

  claim every cut in result {
    not cut.is_opening or is_worst(cut.pull, due, mesh.positions, indices, fabric)
  }

  claim every index, cut in result {
    every earlier in 0..index { not are_beside(indices, result[earlier].point, cut.point) }
  }

  claim every pull in due {
    is_loose(indices, pull)
      or any cut in result { answers(cut, pull, mesh, fabric, panels.numbers) }
  }

  var cuts = List<Cut>()
  if due.is_empty() { return cuts }

  (fans, due_at) = (find_fans(mesh), group_by_point(due, mesh))
  var is_near_cut = List.filled(mesh.positions.size, false)
  order = openings_first(due, mesh, fabric, panels)
  for place, pull in order {
    invariant every done in order[..place] {
      is_loose(indices, done)
        or any cut in cuts { answers(cut, done, mesh, fabric, panels.numbers) }
    }

    // No pull that's still to come outranks a cut that has been made.
    invariant every cut in cuts {
      every later in place..order.size {
        not outranks(order[later], cut.pull, mesh.positions, indices, fabric, panels.numbers)
      }
    }

    invariant every point, is_near in is_near_cut {
      is_near == any cut in cuts { are_beside(indices, cut.point, point) }
    }

    // Once a stitched point has had a turn, all that's due there waits. So it opens at its first
    // pull or not at all, and that's its most stretched.
    invariant every done in order[..place] {
      here = indices[end_of(done)]
      not panels.stitched[here] or is_near_cut[here] or every other in due {
        indices[end_of(other)] != here or is_near_cut[indices[toward_of(other)]]
      }
    }

    prove if waits(pull, is_near_cut, mesh) {
      any cut in cuts { answers(cut, pull, mesh, fabric, panels.numbers) }
    }

    // These are what `take_turn` needs to know of the order.
    prove due_at[mesh.point_of(pull)].has(pull)
      and if due.has(opposite_pull(pull)) { order.has(opposite_pull(pull)) }

    cut = take_turn(pull, due_at, is_near_cut, mesh, fabric, panels, fans) else continue

    // These steps make the proof quicker.
    prove not is_near_cut[cut.point]
    prove if cut.is_opening { is_worst(pull, due, mesh.positions, indices, fabric) }
    prove answers(cut, pull, mesh, fabric, panels.numbers)

    mark_beside(edit is_near_cut, cut.point, mesh, fans[cut.point])
    cuts.push(cut)
  }

  cuts
}

// Returns the cut that's made in a pull's turn. There's none if it waits, or its point can't split.
fn take_turn(
  pull: Size,
  due_at: [List<Size>],
  is_near_cut: [Bool],
  mesh: Mesh,
  fabric: Fabric,
  panels: Panels,
  fans: [List<Size>],
) -> Cut? {
  proved require fabric.rest_lengths.size == mesh.indices.size and pull < 2 * mesh.indices.size
  proved require panels.fits(mesh) and is_near_cut.size == mesh.positions.size
  proved require fans.size == mesh.positions.size
    and every point, fan in fans { fan == fan_of(mesh.indices, point) }
  proved require every group in due_at {
    every other in group { other < 2 * mesh.indices.size }
  }

  // Openings have had their turns by the time that ordinary cloth gets one.
  spec far = mesh.point_of(opposite_pull(pull))
  proved require if panels.stitched[far] and due_at[far].has(opposite_pull(pull)) {
    panels.stitched[mesh.point_of(pull)] or waits(pull, is_near_cut, mesh)
  }

  point = mesh.point_of(pull)
  if panels.stitched[point] {
    if all_wait(due_at[point], is_near_cut, mesh) { return none }
    return open_seam(pull, mesh, fabric, panels, fans[point])
  }

  if waits(pull, is_near_cut, mesh) { return none }
  opposite = opposite_pull(pull)
  has_choice = due_at[mesh.point_of(opposite)].has(opposite)
  tear_side(pull, has_choice, mesh, fabric, panels, fans)
}

// Whether a cut is near a pull's side, and is for one that it doesn't outrank, which may be the
// same.
spec fn answers(cut: Cut, pull: Int, mesh: Mesh, fabric: Fabric, panels: [Size]) -> Bool {
  is_near(mesh.indices, cut.point, pull / 2)
    and not outranks(pull, cut.pull, mesh.positions, mesh.indices, fabric, panels)
}
