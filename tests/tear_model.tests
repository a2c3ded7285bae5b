// A slow, plain account of how a step has to tear, which shares no code with the library's.
import /cloth { Tick }
import /src/geometry { Vec3 }
import /src/mesh { Split }
import /src/tailoring { Seam }
import ./helpers { distance }

// One end of a side, which runs from corner `at` to corner `toward`, or else back.
pub data End { at: Size, toward: Size }

// A cloth that's about to tear.
pub data Tearing {
  // The triangle list.
  before: List<u32>,
  // Where each point was on the uncut sheet.
  homes: List<Vec3>,
  // For each corner, its panel on the uncut sheet.
  panels: List<Size>,
  // The ends at which a side has been over the point's strength for long enough.
  due: List<End>,
}

pub fn Tearing.expect_rules(self, tick: Tick) {
  // Each split parts a side at an end where it's due, and no triangle has two.
  var torn = List<End>()
  for split in tick.splits {
    ends = @due.filter(end => @is_parted_by(end, split, tick))
    expect not ends.is_empty()
    expect tick.splits.count(other => @are_beside(other.source, split.source)) == 1
    torn += ends
  }

  // The splits are in their order of rank.
  for place in 1..tick.splits.size {
    earlier = torn.filter(end => @before[end.at] == tick.splits[place - 1].source)
    later = torn.filter(end => @before[end.at] == tick.splits[place].source)
    expect earlier.any(a => later.any(b => @rank(a, tick) >= @rank(b, tick)))
  }

  // A side that's due is torn itself, unless it has nothing to tear from, or has to wait for one
  // beside it that ranks at least as high.
  for end in @due {
    points = [@before[end.at], @before[end.toward]]
    is_loose = @fan(points[0]).size == 1
    waits = torn.any(other => {
      @rank(other, tick) >= @rank(end, tick)
        and points.any(point => @are_beside(point, @before[other.at]))
    })

    expect torn.has(end) or is_loose or waits
  }
}

// Whether a split is at this end, the other is no better, and just the corners have moved that
// should go with the side.
fn Tearing.is_parted_by(self, end: End, split: Split, tick: Tick) -> Bool {
  End { at, toward } = end
  if @before[at] != split.source { return false }

  moved =
    tick.changes.filter(change => change.point == split.point).map(change => Size(change.corner))
  if split.is_opening != @is_stitched(split.source) { return false }
  if split.is_opening {
    return moved.sorted() == @fan(split.source).filter(corner => @panels[corner] == @panels[at])
      and @due.all(
        other => @before[other.at] != split.source or @stretch(other, tick) <= @stretch(end, tick)
      )
  }

  has_choice = @due.has(End { at: toward, toward: at }) and not @leaving(toward, at).is_empty()
  moved.sorted() == @leaving(at, toward)
    and (not has_choice or @cost(at, toward) <= @cost(toward, at))
}

// Returns the corners that go to the new point, when a side that runs to `toward` tears at `end`.
fn Tearing.leaving(self, end: Size, toward: Size) -> List<Size> {
  fan = @fan(@before[end])
  flap = @flap(end, fan)
  if flap != fan { return flap }

  // What stays is the hindmost triangle, with all that it's joined to behind the point.
  others = fan.filter(corner => corner != end)
  hindmost = others.min_by(corner => @lead(corner, end, toward)) else return []
  behind = others.filter(corner => corner == hindmost or @lead(corner, end, toward) < 0.0)
  staying = @flap(hindmost, behind)
  fan.filter(corner => not staying.has(corner))
}

// It's best to tear at an end where the cloth pulls back, and then where the fewest edges open.
fn Tearing.cost(self, end: Size, toward: Size) -> (Bool, Size) {
  point = @before[end]
  fan = @fan(point)
  if @flap(end, fan) != fan { return (false, 0) }

  leaving = @leaving(end, toward)
  staying = fan.filter(corner => not leaving.has(corner))
  opened = Set.of(@before).count(other => {
    other != point
      and leaving.any(corner => @triangle_at(corner).has(other))
      and staying.any(corner => @triangle_at(corner).has(other))
  })

  (staying.all(corner => @lead(corner, end, toward) >= 0.0), opened)
}

fn Tearing.is_stitched(self, point: u32) -> Bool { is_stitched(point, @before, @panels) }

// Openings come first, and then the most stretched.
fn Tearing.rank(self, end: End, tick: Tick) -> (Bool, F64) {
  (@is_stitched(@before[end.at]), @stretch(end, tick))
}

fn Tearing.fan(self, point: u32) -> List<Size> {
  List<Size>.filled_by(@before.size, corner => corner).filter(corner => @before[corner] == point)
}

// Returns those corners of a fan whose triangles are joined to the one at `start`, edge to edge.
fn Tearing.flap(self, start: Size, fan: [Size]) -> List<Size> {
  var flap: List<Size> = [start]
  for _ in fan {
    flap = fan.filter(corner => flap.any(other => @share_edge(corner, other)))
  }

  flap
}

fn Tearing.share_edge(self, a: Size, b: Size) -> Bool {
  @triangle_at(a).count(point => @triangle_at(b).has(point)) >= 2
}

fn Tearing.are_beside(self, a: u32, b: u32) -> Bool {
  @fan(a).any(corner => @triangle_at(corner).has(b))
}

fn Tearing.triangle_at(self, corner: Size) -> [u32] { @before[corner / 3 * 3..corner / 3 * 3 + 3] }

// Says how far the middle of the triangle at `corner` is ahead of its point, along a side.
fn Tearing.lead(self, corner: Size, end: Size, toward: Size) -> F64 {
  (here, there) = (@homes[@before[end]].widen(), @homes[@before[toward]].widen())
  (a, b) = (@homes[@before[after(corner)]].widen(), @homes[@before[after(after(corner))]].widen())
  ((a - here) + (b - here)).normalize_or_zero().dot(there - here)
}

fn Tearing.stretch(self, end: End, tick: Tick) -> F64 {
  (a, b) = (@before[end.at], @before[end.toward])
  distance(tick.positions[a], tick.positions[b]) / distance(@homes[a], @homes[b])
}

pub fn after(corner: Size) -> Size { corner / 3 * 3 + (corner + 1) % 3 }

pub fn is_stitched(point: u32, indices: [u32], panels: [Size]) -> Bool {
  first = indices.find(point) else return false
  for corner, other in indices {
    if other == point and panels[corner] != panels[first] { return true }
  }

  false
}

// Labels each corner of a seam's point with the lowest corner of its panel, and the others with 0.
pub fn find_panels(indices: [u32], seams: [Seam]) -> List<Size> {
  var labels = List.filled(indices.size, Size(0))
  for point in Set.of(seams.flat_map(seam => copy seam.points)) {
    fan = List<Size>
      .filled_by(indices.size, corner => corner)
      .filter(corner => indices[corner] == point)
    for corner in fan { labels[corner] = corner }
    for _ in fan {
      for a in fan {
        for b in fan {
          shared = others(a, indices).filter(other => others(b, indices).has(other))
          if shared.any(other => not is_sewn(point, other, seams)) {
            labels[a] = min(labels[a], labels[b])
          }
        }
      }
    }
  }

  labels
}

fn others(corner: Size, indices: [u32]) -> List<u32> {
  [indices[after(corner)], indices[after(after(corner))]]
}

fn is_sewn(a: u32, b: u32, seams: [Seam]) -> Bool {
  for seam in seams {
    for next in 1..seam.points.size {
      step = seam.points[next - 1..=next]
      if step == [a, b] or step == [b, a] { return true }
    }
  }

  false
}
