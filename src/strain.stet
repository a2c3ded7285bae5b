// Keeps track of how long each side has been too much for the point at each of its ends, which
// decides where cloth may tear.
import ./geometry { next_corner, pulled_corner }
import ./mesh { Mesh, ends, span }
import ./panels { Panels }
import ./strengths { Strengths, is_over, longest }
import ./tear_rules { end_of, is_at_stitch }

// How many ticks in a row have ended with a side over each of a point's two strengths, up to
// `ticks_to_tear`. Both are always counted, since a side is judged by the one that its point has
// now, even for the ticks before a seam opened.
pub data Count { own: u32 = 0, stitched: u32 = 0 }

pub type Strain {
  // For each pull.
  pub readonly ticks: List<Count>,
}

pub fn Strain.new(side_count: Size) -> Strain {
  Strain { ticks: List.filled(2 * side_count, Count {}) }
}

// Returns what a count becomes, when a tick ends with its side at this length.
spec fn next_count(count: u32, length: F64, rest_length: F64, strength: F32, limit: u32) -> Int {
  if is_over(length, rest_length, strength) { min(count + 1, limit) } else { 0 }
}

// Whether a pull's counts have gone from `was` to `now` as they should.
pub spec fn is_counted(
  was: Count,
  now: Count,
  length: F64,
  rest_length: F64,
  own: F32,
  stitched: F32,
  limit: u32,
) -> Bool {
  now.own == next_count(was.own, length, rest_length, own, limit)
    and now.stitched == next_count(was.stitched, length, rest_length, stitched, limit)
}

// Whether a side has been over the strength that a pull's point has now for the set number of
// ticks.
pub spec fn is_due(pull: Int, ticks: [Count], indices: [u32], panels: [Size], limit: u32) -> Bool {
  count = ticks.get(pull) else return false
  (if is_at_stitch(pull, indices, panels) { count.stitched } else { count.own }) == limit
}

pub spec fn due_pulls(ticks: [Count], indices: [u32], panels: [Size], limit: u32) -> [Int] {
  claim every pull in result {
    0 <= pull < ticks.size and is_due(pull, ticks, indices, panels, limit)
  }

  claim every pull in 0..ticks.size {
    if is_due(pull, ticks, indices, panels, limit) { result.has(pull) }
  }

  range_list(0, ticks.size).filter(pull => is_due(pull, ticks, indices, panels, limit))
}

// Returns the counts, with the tick that has just ended.
pub fn Strain.after_tick(
  self,
  mesh: Mesh,
  rest_lengths: [F64],
  strengths: Strengths,
  limit: u32,
) -> Strain {
  proved require @ticks.size == 2 * mesh.indices.size and rest_lengths.size == mesh.indices.size
  proved require strengths.fits(rest_lengths)
  claim result.ticks.size == @ticks.size
  claim every pull, count in result.ticks {
    length = span(mesh.positions, ends(mesh.indices, pull / 2))
    (own, stitched) = (strengths.own[end_of(pull)], strengths.stitched[end_of(pull)])
    is_counted(@ticks[pull], count, length, rest_lengths[pull / 2], own, stitched, limit)
  }

  var ticks = List.filled(@ticks.size, Count {})
  for side, safe_length in strengths.safe_lengths {
    length = mesh.length(side)
    if length <= safe_length { continue }
    for (pull, corner) in [(2 * side, side), (2 * side + 1, next_corner(side))] {
      (was, rest_length) = (@ticks[pull], rest_lengths[side])
      ticks[pull] = Count {
        own: counted(was.own, length, rest_length, strengths.own[corner], limit),
        stitched: counted(was.stitched, length, rest_length, strengths.stitched[corner], limit),
      }
    }
  }

  Strain { ticks }
}

// Returns the pulls that are due to tear.
pub fn Strain.due(self, mesh: Mesh, panels: Panels, limit: u32) -> List<Size> {
  proved require @ticks.size == 2 * mesh.indices.size and panels.fits(mesh)
  claim result == due_pulls(@ticks, mesh.indices, panels.numbers, limit)

  var due = List<Size>()
  for pull, count in @ticks {
    invariant due == range_list(0, pull)
      .filter(done => is_due(done, @ticks, mesh.indices, panels.numbers, limit))

    if count.own != limit and count.stitched != limit { continue }
    is_stitched = panels.stitched[mesh.indices[pulled_corner(pull)]]
    if (if is_stitched { count.stitched } else { count.own }) == limit { due.push(pull) }
  }

  due
}

fn counted(count: u32, length: F64, rest_length: F64, strength: F32, limit: u32) -> u32 {
  if not (length > longest(rest_length, strength)) { return 0 }
  if count < limit { count + 1 } else { limit }
}
