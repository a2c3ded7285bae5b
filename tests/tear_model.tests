// A slow, plain account of how a step has to tear, which shares no code with the library's.
import /cloth { Tick }
import /src/geometry { Vec3 }
import /src/mesh { Split }
import ./helpers { distance }

// One end of a side, which runs from corner `at` to corner `toward`, or else back.
pub data End { at: Size, toward: Size }

// A cloth that's about to tear.
pub data Tearing {
  // The triangle list.
  before: List<u32>,
  // Where each point was on the uncut sheet.
  homes: List<Vec3>,
  // The ends at which a side has been over the point's strength for long enough.
  due: List<End>,
}

pub fn Tearing.expect_rules(self, tick: Tick) {
  // Each split parts a side at an end where it's due, and no triangle has two.
  var torn = List<End>()
  for split in tick.splits {
    ends = @due.filter(end => @is_parted_by(end, split, tick))
    expect not ends.is_empty()
    expect tick.splits.count(other => @are_beside(other.source, split.source)) == 1
    torn += ends
  }

  // A side that's due is torn itself, unless it has nothing to tear from, or has to wait for one
  // beside it that's at least as strained.
  for end in @due {
    points = [@before[end.at], @before[end.toward]]
    is_loose = @fan(points[0]).size == 1
    waits = torn.any(other => {
      @stretch(other, tick) >= @stretch(end, tick)
        and points.any(point => @are_beside(point, @before[other.at]))
    })

    expect torn.has(end) or is_loose or waits
  }
}

// Whether a split is at this end, the other is no better, and just the corners have moved that
// should go with the side.
fn Tearing.is_parted_by(self, end: End, split: Split, tick: Tick) -> Bool {
  End { at, toward } = end
  if @before[at] != split.source { return false }

  moved =
    tick.changes.filter(change => change.point == split.point).map(change => Size(change.corner))
  has_choice = @due.has(End { at: toward, toward: at }) and not @leaving(toward, at).is_empty()
  moved.sorted() == @leaving(at, toward)
    and (not has_choice or @cost(at, toward) <= @cost(toward, at))
}

// Returns the corners that go to the new point, when a side that runs to `toward` tears at `end`.
fn Tearing.leaving(self, end: Size, toward: Size) -> List<Size> {
  fan = @fan(@before[end])
  flap = @flap(end, fan)
  if flap != fan { return flap }

  // What stays is the hindmost triangle, with all that it's joined to behind the point.
  others = fan.filter(corner => corner != end)
  hindmost = others.min_by(corner => @lead(corner, end, toward)) else return []
  behind = others.filter(corner => corner == hindmost or @lead(corner, end, toward) < 0.0)
  staying = @flap(hindmost, behind)
  fan.filter(corner => not staying.has(corner))
}

// It's best to tear at an end where the cloth pulls back, and then where the fewest edges open.
fn Tearing.cost(self, end: Size, toward: Size) -> (Bool, Size) {
  point = @before[end]
  fan = @fan(point)
  if @flap(end, fan) != fan { return (false, 0) }

  leaving = @leaving(end, toward)
  staying = fan.filter(corner => not leaving.has(corner))
  opened = Set.of(@before).count(other => {
    other != point
      and leaving.any(corner => @triangle_at(corner).has(other))
      and staying.any(corner => @triangle_at(corner).has(other))
  })

  (staying.all(corner => @lead(corner, end, toward) >= 0.0), opened)
}

fn Tearing.fan(self, point: u32) -> List<Size> {
  List<Size>.filled_by(@before.size, corner => corner).filter(corner => @before[corner] == point)
}

// Returns those corners of a fan whose triangles are joined to the one at `start`, edge to edge.
fn Tearing.flap(self, start: Size, fan: [Size]) -> List<Size> {
  var flap: List<Size> = [start]
  for _ in fan {
    flap = fan.filter(corner => flap.any(other => @share_edge(corner, other)))
  }

  flap
}

fn Tearing.share_edge(self, a: Size, b: Size) -> Bool {
  @triangle_at(a).count(point => @triangle_at(b).has(point)) >= 2
}

fn Tearing.are_beside(self, a: u32, b: u32) -> Bool {
  @fan(a).any(corner => @triangle_at(corner).has(b))
}

fn Tearing.triangle_at(self, corner: Size) -> [u32] { @before[corner / 3 * 3..corner / 3 * 3 + 3] }

// Says how far the middle of the triangle at `corner` is ahead of its point, along a side.
fn Tearing.lead(self, corner: Size, end: Size, toward: Size) -> F64 {
  (here, there) = (@homes[@before[end]].widen(), @homes[@before[toward]].widen())
  (a, b) = (@homes[@before[after(corner)]].widen(), @homes[@before[after(after(corner))]].widen())
  ((a - here) + (b - here)).normalize_or_zero().dot(there - here)
}

fn Tearing.stretch(self, end: End, tick: Tick) -> F64 {
  (a, b) = (@before[end.at], @before[end.toward])
  distance(tick.positions[a], tick.positions[b]) / distance(@homes[a], @homes[b])
}

pub fn after(corner: Size) -> Size { corner / 3 * 3 + (corner + 1) % 3 }
