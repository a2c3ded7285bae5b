// A slow, plain account of how a step has to tear, which shares no code with the library's.
import /cloth { Tick }
import /src/geometry { Vec3 }
import /src/mesh { Split }
import ./helpers { distance }

// A cloth that's about to tear.
pub data Tearing {
  // The triangle list.
  before: List<u32>,
  // Where each point was on the uncut sheet.
  homes: List<Vec3>,
  // The sides that have been overstretched for long enough.
  due: List<Size>,
}

pub fn Tearing.expect_rules(self, tick: Tick) {
  // Each split parts a side that's due, and no triangle has two.
  var torn = List<(Size, u32)>()
  for split in tick.splits {
    sides = @due.filter(side => @is_parted_by(side, split, tick))
    expect not sides.is_empty()
    expect tick.splits.count(other => @are_beside(other.source, split.source)) == 1
    torn += sides.map(side => (side, split.source))
  }

  // A side that's due is torn itself, unless it has nothing to tear from, or has to wait for one
  // beside it that's at least as strained.
  for side in @due {
    ends = [@before[side], @before[after(side)]]
    is_torn = torn.any(((other, _)) => other == side)
    is_loose = ends.all(end => @fan(end).size == 1)
    waits = torn.any(((other, source)) => {
      @stretch(other, tick) >= @stretch(side, tick) and ends.any(end => @are_beside(end, source))
    })

    expect is_torn or is_loose or waits
  }
}

// Whether a split is at the better end of a side, and moved just the corners that should go with
// that side.
fn Tearing.is_parted_by(self, side: Size, split: Split, tick: Tick) -> Bool {
  moved =
    tick.changes.filter(change => change.point == split.point).map(change => Size(change.corner))
  [(side, after(side)), (after(side), side)].any(((end, toward)) => {
    @before[end] == split.source
      and moved.sorted() == @leaving(end, toward)
      and (@leaving(toward, end).is_empty() or @cost(end, toward) <= @cost(toward, end))
  })
}

// Returns the corners that go to the new point, when a side that runs to `toward` tears at `end`.
fn Tearing.leaving(self, end: Size, toward: Size) -> List<Size> {
  fan = @fan(@before[end])
  flap = @flap(end, fan)
  if flap != fan { return flap }

  // What stays is the hindmost triangle, with all that it's joined to behind the point.
  others = fan.filter(corner => corner != end)
  hindmost = others.min_by(corner => @lead(corner, end, toward)) else return []
  behind = others.filter(corner => corner == hindmost or @lead(corner, end, toward) < 0.0)
  staying = @flap(hindmost, behind)
  fan.filter(corner => not staying.has(corner))
}

// It's best to tear at an end where the cloth pulls back, and then where the fewest edges open.
fn Tearing.cost(self, end: Size, toward: Size) -> (Bool, Size) {
  point = @before[end]
  fan = @fan(point)
  if @flap(end, fan) != fan { return (false, 0) }

  leaving = @leaving(end, toward)
  staying = fan.filter(corner => not leaving.has(corner))
  opened = Set.of(@before).count(other => {
    other != point
      and leaving.any(corner => @triangle_at(corner).has(other))
      and staying.any(corner => @triangle_at(corner).has(other))
  })

  (staying.all(corner => @lead(corner, end, toward) >= 0.0), opened)
}

fn Tearing.fan(self, point: u32) -> List<Size> {
  List<Size>.filled_by(@before.size, corner => corner).filter(corner => @before[corner] == point)
}

// Returns those corners of a fan whose triangles are joined to the one at `start`, edge to edge.
fn Tearing.flap(self, start: Size, fan: [Size]) -> List<Size> {
  var flap: List<Size> = [start]
  for _ in fan {
    flap = fan.filter(corner => flap.any(other => @share_edge(corner, other)))
  }

  flap
}

fn Tearing.share_edge(self, a: Size, b: Size) -> Bool {
  @triangle_at(a).count(point => @triangle_at(b).has(point)) >= 2
}

fn Tearing.are_beside(self, a: u32, b: u32) -> Bool {
  @fan(a).any(corner => @triangle_at(corner).has(b))
}

fn Tearing.triangle_at(self, corner: Size) -> [u32] { @before[corner / 3 * 3..corner / 3 * 3 + 3] }

// Says how far the middle of the triangle at `corner` is ahead of its point, along a side.
fn Tearing.lead(self, corner: Size, end: Size, toward: Size) -> F64 {
  (here, there) = (@homes[@before[end]].widen(), @homes[@before[toward]].widen())
  (a, b) = (@homes[@before[after(corner)]].widen(), @homes[@before[after(after(corner))]].widen())
  ((a - here) + (b - here)).normalize_or_zero().dot(there - here)
}

fn Tearing.stretch(self, side: Size, tick: Tick) -> F64 {
  (a, b) = (@before[side], @before[after(side)])
  distance(tick.positions[a], tick.positions[b]) / distance(@homes[a], @homes[b])
}

fn after(corner: Size) -> Size { corner / 3 * 3 + (corner + 1) % 3 }
