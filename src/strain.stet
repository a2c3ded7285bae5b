// Keeps track of whether each side has been too much for the point at each of its ends, which
// decides where cloth may tear.
import ./mesh { Mesh }
import ./panels { Panels }
import ./recent { Recent }
import ./strengths { Strengths, is_over, longest }
import ./tailoring_rules { strength_now }
import ./tear_rules { end_of }

// It keeps lengths, and not counts of ticks, since a side is judged by the strength that its point
// has now, even for the ticks before that changed.
pub type Strain {
  pub readonly ticks_to_tear: u32,
  // How many ticks have ended.
  pub readonly tick_count: Size,
  // For each side. With the tick that's being judged, these make up `ticks_to_tear`.
  pub readonly sides: List<Recent>,
}
  claim @ticks_to_tear >= 1
  claim every side in @sides { side.fits(@tick_count, @ticks_to_tear - 1) }

pub fn Strain.new(side_count: Size, ticks_to_tear: u32) -> Strain {
  proved require ticks_to_tear >= 1

  Strain { ticks_to_tear, tick_count: 0, sides: List.filled(side_count, Recent.new()) }
}

// Whether each of a side's last `limit` lengths exceeds a strength.
pub spec fn has_been_over(lengths: [F64], rest_length: F64, strength: F32, limit: u32) -> Bool {
  lengths.size >= limit and every tick in lengths.size - limit..lengths.size {
    is_over(lengths[tick], rest_length, strength)
  }
}

// Whether a side has been over the strength that a pull's point has now for the set number of
// ticks, if one more ends with these lengths.
pub spec fn Strain.is_due(
  self,
  pull: Int,
  lengths: [F64],
  rest_lengths: [F64],
  strengths: Strengths,
  indices: [u32],
  panels: [Size],
) -> Bool {
  opaque

  require indices.size % 3 == 0, @sides.size == indices.size, 0 <= pull < 2 * indices.size
  require lengths.size == indices.size, rest_lengths.size == indices.size
  require every point in indices { point < strengths.own.size }

  strength = strength_now(indices[end_of(pull)], strengths, indices, panels)
  all = @sides[pull / 2].lengths + [lengths[pull / 2]]
  has_been_over(all, rest_lengths[pull / 2], strength, @ticks_to_tear)
}

// Returns the pulls that are due to tear, in a tick that ends with these lengths. It's recorded
// separately, since the step may yet be refused.
pub fn Strain.due(
  self,
  lengths: [F64],
  rest_lengths: [F64],
  strengths: Strengths,
  mesh: Mesh,
  panels: Panels,
) -> List<Size> {
  proved require @sides.size == mesh.indices.size and lengths.size == mesh.indices.size
  proved require rest_lengths.size == mesh.indices.size and panels.fits(mesh)
  proved require strengths.own.size == mesh.positions.size
  claim result == range_list(0, 2 * lengths.size)
    .filter(pull => @is_due(pull, lengths, rest_lengths, strengths, mesh.indices, panels.numbers))

  var due = List<Size>()
  for pull in 0..2 * lengths.size {
    invariant due == range_list(0, pull)
      .filter(done => @is_due(done, lengths, rest_lengths, strengths, mesh.indices, panels.numbers))

    (side, point) = (pull / 2, mesh.point_of(pull))
    strength = strengths.at(point, panels.stitched[point])
    if @is_overstrained(side, lengths[side], rest_lengths[side], strength) { due.push(pull) }
  }

  due
}

// Whether a side has been over a strength for long enough, if one more tick ends at this length.
fn Strain.is_overstrained(self, side: Size, length: F64, rest_length: F64, strength: F32) -> Bool {
  proved require side < @sides.size
  claim result
    == has_been_over(@sides[side].lengths + [length], rest_length, strength, @ticks_to_tear)

  bound = longest(rest_length, strength)
  length > bound and @tick_count >= @ticks_to_tear - 1 and @sides[side].has_exceeded(bound)
}

// Adds a tick that has ended with these lengths.
pub fn Strain.record(edit self, lengths: [F64]) {
  proved require lengths.size == @sides.size and every length in lengths { length >= 0.0 }
  claim @ticks_to_tear == old @ticks_to_tear and @sides.size == old @sides.size
  claim every side, recent in @sides {
    identical(recent.lengths, (old @sides)[side].lengths + [lengths[side]])
  }

  for side, edit recent in @sides { recent.add(@tick_count, lengths[side], @ticks_to_tear - 1) }
  @tick_count += 1
}
