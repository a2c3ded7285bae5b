// Chooses where to split the cloth, given the pulls that are due to tear.
//
// The corners that share a point are its *fan*. A cut gives part of a fan to a new point.
import ./fabric { Fabric }
import ./geometry { Vec3, next_corner, opposite_corner, opposite_pull, pulled_corner }
import ./mesh { Cut, Mesh, Tears, all_at, edited, only_follows }
import ./panels { Panels }
import ./tear_rules {
  are_beside, behind_of, end_of, fan_of, goes_with, hindmost_of, is_at_stitch, is_closed, is_joined,
  is_loose, is_near, is_worst, leaves, outranks, parts, share_edge, stretch, tears_or_waits,
  toward_of,
}

// Tears a mesh at the pulls that are due.
pub fn tear(edit mesh: Mesh, fabric: Fabric, panels: Panels, due: [Size]) -> Tears {
  spec before = old mesh.indices
  spec first = old mesh.positions.size
  proved require fabric.rest_lengths.size == mesh.indices.size
    and every pull in due { pull < 2 * mesh.indices.size }
  proved require panels.fits(mesh)
  claim mesh.indices == edited(before, result.changes)
    and only_follows(before, mesh.indices, result.splits)
  claim every change in result.changes { change.corner < before.size }
  claim mesh.positions.size == first + result.splits.size
    and identical(mesh.positions[..first], old mesh.positions)
  claim every index, split in result.splits {
    split.point == first + index
      and split.source < first
      and identical(mesh.positions[split.point], mesh.positions[split.source])
  }

  claim every split in result.splits {
    mesh.indices.has(split.point) and mesh.indices.has(split.source)
  }

  claim every split in result.splits {
    any pull in due {
      parts(split, pull, before, mesh.indices, fabric.rest_positions, panels.numbers)
        and (not split.is_opening or is_worst(pull, due, old mesh.positions, before, fabric))
    }
  }

  claim every index, split in result.splits {
    every earlier in 0..index {
      not are_beside(before, result.splits[earlier].source, split.source)
    }
  }

  claim every pull in due {
    is_loose(before, pull)
      or tears_or_waits(
        pull,
        due,
        result.splits,
        old mesh.positions,
        before,
        mesh.indices,
        fabric,
        panels.numbers,
      )
  }

  cuts = choose_cuts(mesh, fabric, panels, due)
  prove every cut in cuts {
    all_at(cut.corners, cut.point, before) and leaves_some(cut, before)
  }

  tears = mesh.tear(cuts)
  prove every index, cut in cuts {
    tears.splits[index].source == cut.point
      and due.has(cut.pull)
      and parts(
        tears.splits[index],
        cut.pull,
        before,
        mesh.indices,
        fabric.rest_positions,
        panels.numbers,
      )
  }

  tears
}

// Returns a cut for each side that's due, at an end where it's due. Openings come first, and then
// the most stretched. A side that touches the triangles around an earlier cut is left for the next
// tick, since that cut may relieve it. Otherwise a hard pull would turn the cloth to confetti.
fn choose_cuts(mesh: Mesh, fabric: Fabric, panels: Panels, due: [Size]) -> List<Cut> {
  spec indices = mesh.indices
  proved require fabric.rest_lengths.size == indices.size
    and every pull in due { pull < 2 * indices.size }
  proved require panels.fits(mesh)
  claim every cut in result {
    due.has(cut.pull) and is_sound(cut, mesh, fabric, panels.numbers)
  }

  claim every cut in result {
    not cut.is_opening or is_worst(cut.pull, due, mesh.positions, indices, fabric)
  }

  claim every index, cut in result {
    every earlier in 0..index { not are_beside(indices, result[earlier].point, cut.point) }
  }

  claim every pull in due {
    is_loose(indices, pull)
      or any cut in result { answers(cut, pull, mesh, fabric, panels.numbers) }
  }

  var cuts = List<Cut>()
  if due.is_empty() { return cuts }

  (fans, due_at) = (find_fans(mesh), group_by_point(due, mesh))
  var is_near_cut = List.filled(mesh.positions.size, false)
  order = openings_first(due, mesh, fabric, panels)
  for place, pull in order {
    invariant every done in order[..place] {
      is_loose(indices, done)
        or any cut in cuts { answers(cut, done, mesh, fabric, panels.numbers) }
    }

    invariant every cut in cuts {
      due.has(cut.pull) and is_sound(cut, mesh, fabric, panels.numbers)
    }

    invariant every cut in cuts {
      not cut.is_opening or is_worst(cut.pull, due, mesh.positions, indices, fabric)
    }

    invariant every cut in cuts {
      every later in place..order.size {
        not outranks(order[later], cut.pull, mesh.positions, indices, fabric, panels.numbers)
      }
    }

    invariant every index, cut in cuts {
      every earlier in 0..index { not are_beside(indices, cuts[earlier].point, cut.point) }
    }

    invariant every point, is_near in is_near_cut {
      is_near == any cut in cuts { are_beside(indices, cut.point, point) }
    }

    // Once a stitched point has had a turn, all that's due there waits. So it opens at its first
    // pull or not at all, and that's its most stretched.
    invariant every done in order[..place] {
      here = indices[end_of(done)]
      not panels.stitched[here] or is_near_cut[here] or every other in due {
        indices[end_of(other)] != here or is_near_cut[indices[toward_of(other)]]
      }
    }

    point = mesh.point_of(pull)
    prove if waits(pull, is_near_cut, mesh) {
      any cut in cuts { answers(cut, pull, mesh, fabric, panels.numbers) }
    }

    prove due_at[point].has(pull)
    cut = if panels.stitched[point] {
      if all_wait(due_at[point], is_near_cut, mesh) { continue }
      prove not is_near_cut[point]
      prove is_worst(pull, due, mesh.positions, indices, fabric)
      open_seam(pull, mesh, fabric, panels, fans[point])
    } else {
      if waits(pull, is_near_cut, mesh) { continue }
      opposite = opposite_pull(pull)
      has_choice = due_at[mesh.point_of(opposite)].has(opposite)
      prove if has_choice { due.has(opposite) and order.has(opposite) }

      // If that end were stitched, it would have had its turn already, and this side would wait.
      prove if has_choice { not panels.stitched[mesh.point_of(opposite)] }
      tear_side(pull, has_choice, mesh, fabric, panels, fans) else continue
    }

    prove answers(cut, pull, mesh, fabric, panels.numbers)
    mark_beside(edit is_near_cut, cut.point, mesh, fans[cut.point])
    cuts.push(cut)
  }

  cuts
}

fn waits(pull: Size, is_near_cut: [Bool], mesh: Mesh) -> Bool {
  is_near_cut[mesh.point_of(pull)] or is_near_cut[mesh.point_of(opposite_pull(pull))]
}

fn all_wait(pulls: [Size], is_near_cut: [Bool], mesh: Mesh) -> Bool {
  proved require is_near_cut.size == mesh.positions.size
    and every pull in pulls { pull < 2 * mesh.indices.size }
  claim result == every pull in pulls {
    is_near_cut[mesh.indices[end_of(pull)]] or is_near_cut[mesh.indices[toward_of(pull)]]
  }

  pulls.all(pull => waits(pull, is_near_cut, mesh))
}

// Returns a cut that takes a pull's whole panel from its point, which is stitched.
fn open_seam(pull: Size, mesh: Mesh, fabric: Fabric, panels: Panels, fan: [Size]) -> Cut {
  proved require pull < 2 * mesh.indices.size and is_at_stitch(pull, mesh.indices, panels.numbers)
  proved require fan == fan_of(mesh.indices, mesh.indices[end_of(pull)])
  claim result.pull == pull and is_sound(result, mesh, fabric, panels.numbers)

  panel = panels.numbers[pulled_corner(pull)]
  corners = fan.filter(corner => panels.numbers[corner] == panel)
  Cut { point: mesh.point_of(pull), corners, pull, is_opening: true }
}

// Returns a cut through ordinary cloth at a pull, or at the opposite one if there's a choice and
// that is better.
fn tear_side(
  pull: Size,
  has_choice: Bool,
  mesh: Mesh,
  fabric: Fabric,
  panels: Panels,
  fans: [List<Size>],
) -> Cut? {
  spec indices = mesh.indices
  proved require fabric.rest_lengths.size == indices.size and pull < 2 * indices.size
  proved require fans.size == mesh.positions.size
    and every point, fan in fans { fan == fan_of(indices, point) }
  proved require not is_at_stitch(pull, indices, panels.numbers)
  proved require not has_choice or not is_at_stitch(opposite_pull(pull), indices, panels.numbers)
  claim if result is some(cut) {
    (cut.pull == pull or (has_choice and cut.pull == opposite_pull(pull)))
      and not cut.is_opening
      and is_sound(cut, mesh, fabric, panels.numbers)
  } else {
    is_loose(indices, pull)
  }

  var best = choice_at(pull, mesh, fabric, fans[mesh.point_of(pull)])
  if has_choice {
    opposite = opposite_pull(pull)
    best = better(best, choice_at(opposite, mesh, fabric, fans[mesh.point_of(opposite)]))
  }

  choice = try best
  Cut { point: mesh.point_of(choice.pull), corners: choice.corners, pull: choice.pull }
}

// Returns the pulls that are due, in the order that they get their turns.
fn openings_first(due: [Size], mesh: Mesh, fabric: Fabric, panels: Panels) -> List<Size> {
  proved require fabric.rest_lengths.size == mesh.indices.size
    and every pull in due { pull < 2 * mesh.indices.size }
  proved require panels.fits(mesh)
  claim every pull in result { due.has(pull) }
  claim every pull in due { result.has(pull) }
  claim every index, pull in result {
    every earlier in 0..index {
      not outranks(pull, result[earlier], mesh.positions, mesh.indices, fabric, panels.numbers)
    }
  }

  openings = due.filter(pull => panels.stitched[mesh.point_of(pull)])
  others = due.filter(pull => not panels.stitched[mesh.point_of(pull)])
  worst_first(openings, mesh, fabric) + worst_first(others, mesh, fabric)
}

// Returns these pulls, the most stretched first.
fn worst_first(due: [Size], mesh: Mesh, fabric: Fabric) -> List<Size> {
  proved require fabric.rest_lengths.size == mesh.indices.size
    and every pull in due { pull < 2 * mesh.indices.size }
  claim every pull in result { due.has(pull) }
  claim every pull in due { result.has(pull) }
  claim every index, pull in result {
    every earlier in 0..index {
      not (stretch(result[earlier] / 2, mesh.positions, mesh.indices, fabric)
        < stretch(pull / 2, mesh.positions, mesh.indices, fabric))
    }
  }

  var ranked = due.map(pull => (mesh.length(pull / 2) / fabric.rest_lengths[pull / 2], pull))
  ranked.sort_by(pair => -pair.0)
  prove every pair in ranked {
    due.has(pair.1) and identical(pair.0, stretch(pair.1 / 2, mesh.positions, mesh.indices, fabric))
  }

  ranked.map(pair => pair.1)
}

// Whether a cut is near a pull's side, and is for one that it doesn't outrank, which may be the
// same.
spec fn answers(cut: Cut, pull: Int, mesh: Mesh, fabric: Fabric, panels: [Size]) -> Bool {
  is_near(mesh.indices, cut.point, pull / 2)
    and not outranks(pull, cut.pull, mesh.positions, mesh.indices, fabric, panels)
}

// Whether a cut is the right one for its pull.
spec fn is_sound(cut: Cut, mesh: Mesh, fabric: Fabric, panels: [Size]) -> Bool {
  opaque

  claim if result {
    cut.pull < 2 * mesh.indices.size and cut.point == mesh.indices[end_of(cut.pull)]
  }

  indices = mesh.indices
  cut.pull < 2 * indices.size
    and cut.point == indices[end_of(cut.pull)]
    and cut.is_opening == is_at_stitch(cut.pull, indices, panels)
    and cut.corners.has(end_of(cut.pull))
    and all_at(cut.corners, cut.point, indices)
    and leaves_some(cut, indices)
    and every corner in 0..indices.size {
      cut.corners.has(corner) == goes_with(corner, cut.pull, indices, fabric.rest_positions, panels)
    }
}

// Whether a cut's point keeps a corner.
spec fn leaves_some(cut: Cut, indices: [u32]) -> Bool {
  any corner, point in indices { point == cut.point and not cut.corners.has(corner) }
}

// Marks the points of the triangles around `point`.
fn mark_beside(edit marks: [Bool], point: u32, mesh: Mesh, fan: [Size]) {
  proved require fan == fan_of(mesh.indices, point) and not fan.is_empty()
  claim every other, mark in marks {
    mark == ((old marks)[other] or are_beside(mesh.indices, point, other))
  }

  marks[point] = true
  for index, corner in fan {
    invariant every other, mark in marks {
      mark
        == ((old marks)[other]
          or other == point
          or any done in fan[..index] { tear_rules.has_point(mesh.indices, done, other) })
    }

    for neighbor in neighbors(mesh, corner) { marks[neighbor] = true }
  }
}

// A way to split one end of a side.
data Choice {
  pull: Size,
  corners: List<Size>,
  // Whether any of the cloth that stays is behind the point, and so is pulling against the side.
  relieves: Bool,
  edges_opened: Size,
}

// Opening the fewest edges makes a rip run on from its tip, where it could have begun a new hole.
fn better(take a: Choice?, take b: Choice?) -> Choice? {
  first = a else return b
  second = b else return first
  if second.rank() < first.rank() { second } else { first }
}

fn Choice.rank(self) -> (Bool, Size) { (not @relieves, @edges_opened) }

// Returns how to split a pull's point, across its side. That side goes with the new point. Returns
// none if no other triangle has the point.
fn choice_at(pull: Size, mesh: Mesh, fabric: Fabric, fan: [Size]) -> Choice? {
  proved require fabric.rest_lengths.size == mesh.indices.size and pull < 2 * mesh.indices.size
  proved require fan == fan_of(mesh.indices, mesh.indices[end_of(pull)])
  claim (result is none) == every corner in fan { corner == end_of(pull) }
  claim if result is some(choice) {
    choice.pull == pull and every corner in choice.corners { fan.has(corner) }
  }

  claim if result is some(choice) {
    choice.corners.has(end_of(pull)) and any corner in fan { not choice.corners.has(corner) }
  }

  claim if result is some(choice) {
    every corner in 0..mesh.indices.size {
      choice.corners.has(corner)
        == leaves(corner, end_of(pull), toward_of(pull), mesh.indices, fabric.rest_positions)
    }
  }

  (end, toward) = (pulled_corner(pull), pulled_corner(opposite_pull(pull)))

  // If the point is all that joins two flaps, they just come apart.
  flap = joined_to(end, fan, mesh)
  if fan.any(corner => not flap.has(corner)) {
    return Choice {
      pull,
      corners: fan.filter(corner => flap.has(corner)),
      relieves: true,
      edges_opened: 0,
    }
  }

  (hindmost, behind) = look_back(end, toward, fabric, fan)
  staying = joined_to(try hindmost, behind, mesh)
  corners = fan.filter(corner => not staying.has(corner))
  edges_opened = rim(corners, mesh).intersection(rim(staying.keys(), mesh)).size
  Choice { pull, corners, relieves: not behind.is_empty(), edges_opened }
}

// Returns the corner of a fan that's farthest behind the side from `end` to `toward`, and all of
// those that are behind it.
fn look_back(end: Size, toward: Size, fabric: Fabric, fan: [Size]) -> (Size?, List<Size>) {
  spec rest = fabric.rest_positions
  claim result.0 == hindmost_of(fan, end, toward, rest)
  claim result.1 == behind_of(fan, end, toward, rest)

  var hindmost: Size? = none, least = 0.0, behind = List<Size>()
  for index, corner in fan {
    invariant hindmost == hindmost_of(fan[..index], end, toward, rest)
    invariant if hindmost is some(best) {
      identical(least, tear_rules.lead(rest, best, end, toward))
    }

    if corner == end { continue }
    lead = fabric.lead(corner, end, toward)
    if lead < 0.0 { behind.push(corner) }
    if hindmost is none or lead < least { (hindmost, least) = (corner, lead) }
  }

  (hindmost, behind)
}

// Returns `start`, and those corners of a fan that can be reached from it across shared edges.
fn joined_to(start: Size, corners: [Size], mesh: Mesh) -> Set<Size> {
  claim result.has(start) and every corner in result { corner == start or corners.has(corner) }
  claim every corner: Size {
    result.has(corner) == is_joined(start, corner, corners, mesh.indices)
  }

  var reached = Set<Size>.of([start]), waiting: List<Size> = [start]
  while waiting.pop() is some(from) {
    invariant reached.has(start) and every corner in waiting { reached.has(corner) }
    invariant every corner in reached { corner == start or corners.has(corner) }
    invariant every corner in reached { is_joined(start, corner, corners, mesh.indices) }
    invariant every done in reached {
      waiting.has(done) or every corner in corners {
        if share_edge(mesh.indices, done, corner) { reached.has(corner) }
      }
    }

    ends = neighbors(mesh, from)
    for index, corner in corners {
      invariant reached.has(start)
        and reached.has(from)
        and every other in waiting { reached.has(other) }
      invariant every other in reached { other == start or corners.has(other) }
      invariant every other in reached { is_joined(start, other, corners, mesh.indices) }
      invariant every done in reached {
        done == from or waiting.has(done) or every other in corners {
          if share_edge(mesh.indices, done, other) { reached.has(other) }
        }
      }

      invariant every other in corners[..index] {
        if share_edge(mesh.indices, from, other) { reached.has(other) }
      }

      if neighbors(mesh, corner).any(point => ends.has(point)) and not reached.has(corner) {
        reached.add(corner)
        waiting.push(corner)
      }
    }
  }

  prove is_closed(reached.keys(), corners, mesh.indices)
  reached
}

// Returns the other two points of a corner's triangle.
fn neighbors(mesh: Mesh, corner: Size) -> [u32; 2] {
  [mesh.indices[next_corner(corner)], mesh.indices[opposite_corner(corner)]]
}

fn rim(corners: [Size], mesh: Mesh) -> Set<u32> {
  var points = Set<u32>()
  for corner in corners { points.extend(neighbors(mesh, corner)) }
  points
}

// Returns each point's fan.
fn find_fans(mesh: Mesh) -> List<List<Size>> {
  claim result.size == mesh.positions.size
  claim every point, fan in result { fan == fan_of(mesh.indices, point) }

  var fans = List.filled(mesh.positions.size, List<Size>())
  for corner, point in mesh.indices {
    invariant every other, fan in fans {
      fan == range_list(0, corner).filter(done => mesh.indices[done] == other)
    }

    fans[point].push(corner)
  }

  fans
}

// Returns for each point those of these pulls that are at it.
fn group_by_point(pulls: [Size], mesh: Mesh) -> List<List<Size>> {
  proved require every pull in pulls { pull < 2 * mesh.indices.size }
  claim are_grouped(result, pulls, mesh)

  var groups = List.filled(mesh.positions.size, List<Size>())
  for pull in pulls { groups[mesh.point_of(pull)].push(pull) }
  groups
}

spec fn are_grouped(groups: [List<Size>], pulls: [Size], mesh: Mesh) -> Bool {
  require every pull in pulls { pull < 2 * mesh.indices.size }

  groups.size == mesh.positions.size
    and (every pull in pulls { groups[mesh.indices[end_of(pull)]].has(pull) })
    and every point, group in groups {
      every pull in group { pulls.has(pull) and mesh.indices[end_of(pull)] == point }
    }
}
