// Plays the part of an engine that trusts nothing. It keeps its own mesh and its own count of
// strain, from what each step returns, and holds every step to the rules in NOTES.md.
import /cloth { Cloth, Tick }
import /src/geometry { Vec3 }
import /src/material { Material }
import /src/scene { Scene }
import ./helpers { Sheet, distance }

pub data Engine {
  cloth: Cloth,
  material: Material,
  indices: List<u32>,
  // Where each point was on the uncut sheet. It stands for a texture coordinate.
  homes: List<Vec3>,
  // The same for each corner, which should never change.
  corner_homes: List<Vec3>,
  // For each side, how many ticks in a row it has been overstretched.
  overstretched_for: List<Int>,
}

pub fn Engine.new(sheet: Sheet, material: Material = Material {}) -> Engine {
  Engine {
    cloth: sheet.cloth(material),
    material,
    indices: sheet.indices,
    homes: sheet.positions,
    corner_homes: sheet.indices.map(point => sheet.positions[point]),
    overstretched_for: List.filled(sheet.indices.size, 0),
  }
}

pub fn Engine.step(edit self, scene: Scene) -> Tick {
  tick = @cloth.step(scene)
  for pin in scene.pins { expect tick.positions[pin.point] == pin.position }

  weak_points = @count_strain(tick.positions)
  for split in tick.splits {
    expect weak_points.has(split.source)
    expect split.point == @homes.size
      and tick.positions[split.point] == tick.positions[split.source]
    @homes.push(@homes[split.source])
  }

  for change in tick.changes { @indices[change.corner] = change.point }
  expect @indices == @cloth.indices() and tick.positions == @cloth.positions()
  expect @homes.size == tick.positions.size
  expect @indices.map(point => @homes[point]) == @corner_homes

  // Both halves of a split keep some cloth.
  for split in tick.splits {
    expect @indices.has(split.point) and @indices.has(split.source)
  }

  tick
}

// Returns the ends of the sides that have now been overstretched for long enough to tear.
fn Engine.count_strain(edit self, positions: [Vec3]) -> Set<u32> {
  var weak_points = Set<u32>()
  for side in 0..@indices.size {
    (a, b) = (@indices[side], @indices[side / 3 * 3 + (side + 1) % 3])
    limit = distance(@homes[a], @homes[b]) * (1.0 + F64(@material.strength))
    @overstretched_for[side] = if distance(positions[a], positions[b]) > limit {
      @overstretched_for[side] + 1
    } else {
      0
    }

    if @overstretched_for[side] >= @material.ticks_to_tear { weak_points.extend([a, b]) }
  }

  weak_points
}
