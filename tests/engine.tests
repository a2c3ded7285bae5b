// Plays the part of an engine that trusts nothing. It keeps its own mesh and its own count of
// strain, from what each step returns, and holds every step to the rules in NOTES.md.
import /cloth { Cloth, Tick }
import /src/geometry { Vec3, Vector, nearest_weights }
import /src/material { Material }
import /src/mesh { Split }
import /src/repainting { PointStrength }
import /src/scene { Scene }
import /src/spheres { Sphere }
import /src/tailoring { Tailoring }
import ./helpers { Sheet, distance, never_tears }
import ./tear_model { End, Tearing, after, find_panels, is_stitched }

pub data Engine {
  cloth: Cloth,
  material: Material,
  indices: List<u32>,
  // Where each point was on the uncut sheet. It stands for a texture coordinate.
  homes: List<Vec3>,
  // The same for each corner, which should never change.
  corner_homes: List<Vec3>,
  // For each point. It's infinite for one that never tears.
  strengths: List<F32>,
  // For each point, the strengths of the seams through it.
  seam_strengths: List<List<F32>>,
  // For each corner, its panel on the uncut sheet.
  panels: List<Size>,
  // The length of each side, as each of the last `ticks_to_tear` ticks ended.
  lengths: List<List<F64>> = [],
  piece_numbers: List<u32>,
}

pub fn Engine.new(
  sheet: Sheet,
  material: Material = Material {},
  tailoring: Tailoring = Tailoring {},
) -> Engine {
  subject = Cloth.new_tailored(sheet.positions, sheet.indices, material, tailoring)
  Engine {
    piece_numbers: subject.piece_numbers(),
    cloth: subject,
    material,
    indices: sheet.indices,
    homes: sheet.positions,
    corner_homes: sheet.indices.map(point => sheet.positions[point]),
    seam_strengths: List.filled_by(sheet.positions.size, point => {
      through = tailoring.seams.filter(seam => seam.points.has(u32(point)))
      through.map(seam => limit_for(seam.strength))
    }),
    panels: find_panels(sheet.indices, tailoring.seams),
    strengths: if tailoring.strengths is some(painted) {
      painted.map(limit_for)
    } else {
      List.filled(sheet.positions.size, material.strength)
    },
  }
}

fn limit_for(strength: F32) -> F32 {
  if strength == never_tears { F32.infinity() } else { strength }
}

pub fn Engine.repaint(edit self, entries: [PointStrength]) {
  positions = copy @cloth.positions()
  @cloth.repaint(entries)
  for entry in entries { @strengths[entry.point] = limit_for(entry.strength) }
  expect @cloth.positions() == positions and @cloth.indices() == @indices
  expect @cloth.piece_numbers() == @piece_numbers
}

// Steps several times, and returns each split with its tick, counting from 1.
pub fn Engine.splits_in(edit self, ticks: Size, scene: Scene) -> List<(Int, Split)> {
  var splits = List<(Int, Split)>()
  for now in 1..=ticks {
    for split in @step(scene).splits { splits.push((now, split)) }
  }

  splits
}

pub fn Engine.step(edit self, scene: Scene) -> Tick {
  tick = @cloth.step(scene)
  for pin in scene.pins { expect tick.positions[pin.point] == pin.position }

  untorn = copy @indices
  due = @count_strain(tick.positions)
  Tearing { before: @indices, homes: @homes, panels: @panels, due }.expect_rules(tick)
  for split in tick.splits {
    expect split.point == @homes.size
    expect (tick.positions[split.point] == tick.positions[split.source])
      or is_pinned_in_sphere(split.source, scene)
    @homes.push(@homes[split.source])
    @strengths.push(@strengths[split.source])
    @seam_strengths.push(@seam_strengths[split.source])
  }

  for change in tick.changes { @indices[change.corner] = change.point }
  expect @indices == @cloth.indices() and tick.positions == @cloth.positions()
  expect @homes.size == tick.positions.size
  expect @indices.map(point => @homes[point]) == @corner_homes

  // Both halves of a split keep some cloth.
  for split in tick.splits {
    expect @indices.has(split.point) and @indices.has(split.source)
  }

  @expect_clear_of_spheres(tick, scene, untorn)
  @follow_pieces(tick, scene)
  tick
}

fn is_pinned_in_sphere(point: u32, scene: Scene) -> Bool {
  pin = scene.pins.first_where(pin => pin.point == point) else return false
  scene.spheres.any(sphere => distance(pin.position, sphere.to) <= sphere.radius)
}

// No point of a triangle is inside a sphere unless it's pinned, or deeper than that sphere overlaps
// another with cloth between them. That includes the new points.
fn Engine.expect_clear_of_spheres(self, tick: Tick, scene: Scene, untorn: [u32]) {
  for point in Set.of(@indices) {
    if scene.pins.any(pin => pin.point == point) { continue }
    position = tick.positions[point]
    for sphere in scene.spheres {
      // A position is rounded to 32 bits, and the way out of a sphere is worked out in 64.
      rounding = 1e-7 * position.widen().length()
        + 1e-11 * (sphere.to.widen().length() + sphere.radius)
        + 1e-44
      depth = sphere.radius - distance(position, sphere.to) - rounding
      expect depth <= 0.0 or scene.spheres.any(other => {
        depth <= overlap(sphere, other) and is_pinch(sphere, other, tick.positions, untorn)
      })
    }
  }
}

fn overlap(a: Sphere, b: Sphere) -> F64 { F64(a.radius) + F64(b.radius) - distance(a.to, b.to) }

// Whether some triangle has one of the spheres on each side of it, and either crosses the line
// between their centers, or is no farther from each than they overlap.
fn is_pinch(a: Sphere, b: Sphere, positions: [Vec3], indices: [u32]) -> Bool {
  (from, to) = (a.to.widen(), b.to.widen())
  rounding = 1e-6 * (1.0 + from.length())
  from != to and indices.chunks(3).any(points => {
    places = [
      positions[points[0]].widen(),
      positions[points[1]].widen(),
      positions[points[2]].widen(),
    ]
    normal = (places[1] - places[0]).cross(places[2] - places[0]).normalize_or_zero()
    (above, below) = (normal.dot(from - places[0]), normal.dot(to - places[0]))
    if min(above, below) > rounding or max(above, below) < -rounding { return false }

    crossing = from.mix(to, above / (above - below))
    reach = overlap(a, b) + rounding
    gap(places, crossing) < rounding
      or (gap(places, from) < a.radius + reach and gap(places, to) < b.radius + reach)
  })
}

fn gap(triangle: [Vector; 3], place: Vector) -> F64 {
  weights = nearest_weights(triangle, place)
  (triangle[0] * weights[0] + triangle[1] * weights[1] + triangle[2] * weights[2] - place).length()
}

fn Engine.follow_pieces(edit self, tick: Tick, scene: Scene) {
  for piece in tick.pieces {
    expect @piece_numbers.max() == piece.number - 1 and piece.triangles.is_sorted()
    for triangle in piece.triangles {
      expect @piece_numbers[triangle] == piece.parent
      @piece_numbers[triangle] = piece.number
    }

    expect @piece_numbers.has(piece.parent)
    expect piece.is_pinned == @is_pinned(piece.number, scene)
    expect not piece.is_pinned or @is_pinned(piece.parent, scene)
  }

  // Of two parts that are both pinned or both free, the larger keeps the number.
  for piece in tick.pieces {
    if piece.is_pinned != @is_pinned(piece.parent, scene) { continue }
    expect piece.triangles.size <= @piece_numbers.count(number => number == piece.parent)
  }

  expect @piece_numbers == @cloth.piece_numbers()

  // Two triangles have the same number exactly if they hang together.
  var label_of_number = Map<u32, u32>()
  labels = @label_points()
  for triangle, number in @piece_numbers {
    label = labels[@indices[3 * triangle]]
    expect label_of_number.get_or_insert(number, label) == label
  }

  expect Set.of(label_of_number.values()).size == label_of_number.size
}

fn Engine.is_pinned(self, number: u32, scene: Scene) -> Bool {
  for corner, point in @indices {
    if @piece_numbers[corner / 3] == number and scene.pins.any(pin => pin.point == point) {
      return true
    }
  }

  false
}

// Labels each point with the lowest point that it hangs together with, the slow and obvious way.
fn Engine.label_points(self) -> List<u32> {
  var labels = List.filled_by(@homes.size, point => u32(point))
  loop {
    before = copy labels
    for points in @indices.chunks(3) {
      lowest = min(labels[points[0]], min(labels[points[1]], labels[points[2]]))
      for point in points { labels[point] = lowest }
    }

    if labels == before { return labels }
  }
}

// Returns the ends at which a side has now been over the point's strength for long enough to tear.
fn Engine.count_strain(edit self, positions: [Vec3]) -> List<End> {
  @lengths.push(List.filled_by(@indices.size, side => {
    distance(positions[@indices[side]], positions[@indices[after(side)]])
  }))

  if @lengths.size < @material.ticks_to_tear { return [] }
  if @lengths.size > @material.ticks_to_tear { _ = @lengths.remove(0) }

  var due = List<End>()
  for side in 0..@indices.size {
    rest_length = distance(@corner_homes[side], @corner_homes[after(side)])
    for end in [End { at: side, toward: after(side) }, End { at: after(side), toward: side }] {
      limit = rest_length * (1.0 + F64(@strength_now(@indices[end.at])))
      if @lengths.all(lengths => lengths[side] > limit) { due.push(end) }
    }
  }

  due
}

fn Engine.strength_now(self, point: u32) -> F32 {
  weakest = @seam_strengths[point].min_by(strength => strength) else return @strengths[point]
  if is_stitched(point, @indices, @panels) {
    min(weakest, @strengths[point])
  } else {
    @strengths[point]
  }
}
