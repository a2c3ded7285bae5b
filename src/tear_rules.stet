// Says where and how cloth has to tear. Only claims use this, and src/cutting.stet is held to it.
import ./fabric { Fabric }
import ./geometry { Vec3 }
import ./mesh { Split, ends, span }
import ./tailoring_rules { is_stitched }

// Returns the corner at which a side ends.
pub spec fn far_end(side: Int) -> Int { side / 3 * 3 + (side + 1) % 3 }

// Returns the corner that a pull is at.
pub spec fn end_of(pull: Int) -> Int {
  if pull % 2 == 0 { pull / 2 } else { far_end(pull / 2) }
}

// Returns the corner at the other end of a pull's side.
pub spec fn toward_of(pull: Int) -> Int {
  if pull % 2 == 0 { far_end(pull / 2) } else { pull / 2 }
}

// Whether the triangle at `corner` has this point.
pub spec fn has_point(indices: [u32], corner: Int, point: Int) -> Bool {
  first = corner / 3 * 3
  0 <= corner
    and first + 2 < indices.size
    and (indices[first] == point or indices[first + 1] == point or indices[first + 2] == point)
}

// Whether one triangle has both points.
pub spec fn are_beside(indices: [u32], a: Int, b: Int) -> Bool {
  any corner, point in indices { point == a and has_point(indices, corner, b) }
}

// Returns the corners that have this point.
pub spec fn fan_of(indices: [u32], point: Int) -> [Int] {
  claim every corner in result { 0 <= corner < indices.size and indices[corner] == point }
  claim every corner, other in indices {
    if other == point { result.has(corner) }
  }

  range_list(0, indices.size).filter(corner => indices[corner] == point)
}

// Whether the triangles at two corners of a fan have a second point in common.
pub spec fn share_edge(indices: [u32], a: Int, b: Int) -> Bool {
  if indices.size % 3 != 0 or not (0 <= a < indices.size and 0 <= b < indices.size) { return false }
  (a1, a2) = (indices[far_end(a)], indices[far_end(far_end(a))])
  (b1, b2) = (indices[far_end(b)], indices[far_end(far_end(b))])
  a1 == b1 or a1 == b2 or a2 == b1 or a2 == b2
}

// Whether a group already has each of `corners` that shares an edge with one of its own.
pub spec fn is_closed(group: [Size], corners: [Int], indices: [u32]) -> Bool {
  every member in group {
    every corner in corners {
      if share_edge(indices, member, corner) { group.has(corner) }
    }
  }
}

// Whether `to` can be reached from `from` across shared edges, by way of `corners`. It can if no
// closed group has the one without the other.
pub spec fn is_joined(from: Int, to: Int, corners: [Int], indices: [u32]) -> Bool {
  every group: List<Size> {
    if group.has(from) and is_closed(group, corners, indices) { group.has(to) }
  }
}

// How far the triangle at `corner` lies ahead of its point, looking from corner `from` to corner
// `to`. `rest` is where each corner is on the uncut cloth.
pub spec fn lead(rest: [Vec3], corner: Int, from: Int, to: Int) -> F64 {
  opaque

  if rest.size % 3 != 0 or any at in [corner, from, to] { at < 0 or at >= rest.size } { return 0.0 }
  here = rest[corner].widen()
  middle = (rest[far_end(corner)].widen() - here) + (rest[far_end(far_end(corner))].widen() - here)
  middle.normalize_or_zero().dot(rest[to].widen() - rest[from].widen())
}

// Whether no other triangle has a pull's point, which so can't split.
pub spec fn is_loose(indices: [u32], pull: Int) -> Bool {
  require indices.size % 3 == 0, 0 <= pull < 2 * indices.size

  every corner, point in indices { point != indices[end_of(pull)] or corner == end_of(pull) }
}

// Whether a point is in a triangle with either end of a side.
pub spec fn is_near(indices: [u32], point: Int, side: Int) -> Bool {
  indices.size % 3 == 0
    and 0 <= side < indices.size
    and (are_beside(indices, point, indices[side])
      or are_beside(indices, point, indices[far_end(side)]))
}

// Returns a side's length, as a multiple of its length at rest.
pub spec fn stretch(side: Int, positions: [Vec3], indices: [u32], fabric: Fabric) -> F64 {
  opaque

  if indices.size % 3 != 0 or side < 0 or side >= min(indices.size, fabric.rest_lengths.size) {
    return 0.0
  }

  (a, b) = ends(indices, side)
  if max(a, b) >= positions.size { return 0.0 }
  span(positions, (a, b)) / fabric.rest_lengths[side]
}

// Whether a pull is at a point that's stitched.
pub spec fn is_at_stitch(pull: Int, indices: [u32], panels: [Size]) -> Bool {
  0 <= end_of(pull) < indices.size and is_stitched(indices[end_of(pull)], indices, panels)
}

// Whether one pull comes before another. Openings come first, and then the most stretched.
pub spec fn outranks(
  a: Int,
  b: Int,
  positions: [Vec3],
  indices: [u32],
  fabric: Fabric,
  panels: [Size],
) -> Bool {
  opens = is_at_stitch(a, indices, panels)
  if opens != is_at_stitch(b, indices, panels) { return opens }
  stretch(b / 2, positions, indices, fabric) < stretch(a / 2, positions, indices, fabric)
}

// Whether no pull that's due at the same point is more stretched than this one.
pub spec fn is_worst(
  pull: Int,
  due: [Int],
  positions: [Vec3],
  indices: [u32],
  fabric: Fabric,
) -> Bool {
  opaque

  every other in due {
    indices.get(end_of(other)) != indices.get(end_of(pull))
      or not (stretch(pull / 2, positions, indices, fabric)
        < stretch(other / 2, positions, indices, fabric))
  }
}

// Whether a split is at a pull that's due, whose side it took to the new point, with just the
// corners that belong with it. An opening has to be at the most stretched of its point's.
pub spec fn is_called_for(
  split: Split,
  due: [Int],
  positions: [Vec3],
  before: [u32],
  after: [u32],
  fabric: Fabric,
  panels: [Size],
) -> Bool {
  opaque

  any pull in due {
    parts(split, pull, before, after, fabric.rest_positions, panels)
      and (not split.is_opening or is_worst(pull, due, positions, before, fabric))
  }
}

// Whether no panel of a stitched point has been divided.
pub spec fn keeps_panels_whole(before: [u32], after: [u32], panels: [Size]) -> Bool {
  every a, point in before {
    every b, other in before {
      if point == other and panels[a] == panels[b] and is_stitched(point, before, panels) {
        after[a] == after[b]
      }
    }
  }
}

// Whether a pull's side has torn, or else waits for a split beside it, at a pull that's also due
// and that it doesn't outrank.
pub spec fn tears_or_waits(
  pull: Int,
  due: [Int],
  splits: [Split],
  positions: [Vec3],
  before: [u32],
  after: [u32],
  fabric: Fabric,
  panels: [Size],
) -> Bool {
  opaque

  // So cloth never just goes on stretching, as long as there's anything to tear.
  claim if result { not splits.is_empty() }

  any split in splits {
    is_near(before, split.source, pull / 2) and any torn in due {
      parts(split, torn, before, after, fabric.rest_positions, panels)
        and not outranks(pull, torn, positions, before, fabric, panels)
    }
  }
}

// Whether a split is at this pull's point, and took just the right corners with its side. It's an
// opening exactly if that point was stitched.
pub spec fn parts(
  split: Split,
  pull: Int,
  before: [u32],
  after: [u32],
  rest: [Vec3],
  panels: [Size],
) -> Bool {
  end = end_of(pull)
  0 <= end < before.size
    and after.size == before.size
    and before[end] == split.source
    and after[end] == split.point
    and split.is_opening == is_at_stitch(pull, before, panels)
    and every corner, point in after {
      (point == split.point) == goes_with(corner, pull, before, rest, panels)
    }
}

// Whether a corner goes to the new point, when a pull splits its point. At a stitched point, just
// the pull's panel does.
pub spec fn goes_with(
  corner: Int,
  pull: Int,
  indices: [u32],
  rest: [Vec3],
  panels: [Size],
) -> Bool {
  end = end_of(pull)
  if is_at_stitch(pull, indices, panels) {
    0 <= corner < indices.size and indices[corner] == indices[end] and panels[corner] == panels[end]
  } else {
    leaves(corner, end, toward_of(pull), indices, rest)
  }
}

// The same for ordinary cloth, when the side from `end` to `toward` tears at `end`.
pub spec fn leaves(corner: Int, end: Int, toward: Int, indices: [u32], rest: [Vec3]) -> Bool {
  opaque

  if end < 0 or end >= indices.size { return false }
  fan = fan_of(indices, indices[end])
  if not fan.has(corner) { return false }

  // If the point is all that joins the side's flap to the rest, just that flap leaves.
  if any other in fan { not is_joined(end, other, fan, indices) } {
    return is_joined(end, corner, fan, indices)
  }

  // Otherwise all leave but the hindmost triangle, and those behind the point that are joined to
  // it.
  hindmost = hindmost_of(fan, end, toward, rest) else return false
  not is_joined(hindmost, corner, behind_of(fan, end, toward, rest), indices)
}

// Returns the corner other than `end` that has the least lead, or the first of them if there's a
// tie.
pub spec fn hindmost_of(fan: [Int], end: Int, toward: Int, rest: [Vec3]) -> Int? {
  claim if result is some(corner) {
    corner != end and fan.has(corner)
  } else {
    every corner in fan { corner == end }
  }

  last = fan.last() else return none
  earlier = hindmost_of(fan[..fan.size - 1], end, toward, rest)
  if last == end { return earlier }
  best = earlier else return last
  if lead(rest, last, end, toward) < lead(rest, best, end, toward) { last } else { best }
}

pub spec fn behind_of(fan: [Int], end: Int, toward: Int, rest: [Vec3]) -> [Int] {
  claim not result.has(end)

  fan.filter(corner => corner != end and lead(rest, corner, end, toward) < 0.0)
}
