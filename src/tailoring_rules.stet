// Says what a Tailoring and a repaint mean. Only claims use this, and src/strengths.stet and
// src/panels.stet are held to it.
import ./material { Material }
import ./repainting { PointStrength }
import ./strengths { Strengths }
import ./tailoring { Seam, Tailoring }
import ./tear_rules { end_of, toward_of }

// Returns the strain that a strength from the artist can bear.
pub spec fn limit_of(strength: F32) -> F32 {
  if strength == F32.max_value() { F32.infinity() } else { strength }
}

// Returns a point's painted strength, or else the material's.
pub spec fn own_strength(point: Int, material: Material, tailoring: Tailoring) -> F32 {
  strengths = tailoring.strengths else return material.strength
  limit_of(strengths.get(point) else material.strength)
}

// Returns a point's own strength after a repaint. It's that of its last entry, or else what it was.
pub spec fn repainted_strength(point: Int, was: F32, entries: [PointStrength]) -> F32 {
  last = entries.last() else return was
  if last.point == point { return limit_of(last.strength) }
  repainted_strength(point, was, entries[..entries.size - 1])
}

// Whether a strength is the least of those of the seams through a point, or infinite if there are
// none.
pub spec fn is_seam_strength(strength: F32, point: Int, seams: [Seam]) -> Bool {
  (every seam in seams {
    not seam.points.has(point) or strength <= limit_of(seam.strength)
  })
    and (strength == F32.infinity() or any seam in seams {
      seam.points.has(point) and strength == limit_of(seam.strength)
    })
}

// Returns the strength that a point has now. Its seams only count while it's stitched.
pub spec fn strength_now(point: Int, strengths: Strengths, indices: [u32], panels: [Size]) -> F32 {
  require 0 <= point < strengths.own.size

  own = strengths.own[point]
  if is_stitched(point, indices, panels) { min(own, strengths.seams[point]) } else { own }
}

pub spec fn is_on_seam(point: u32, seams: [Seam]) -> Bool {
  any seam in seams { seam.points.has(point) }
}

// Whether a seam runs along the edge between two points.
pub spec fn is_sewn(a: u32, b: u32, seams: [Seam]) -> Bool {
  any seam in seams { runs_along(seam.points, a, b) }
}

// Whether a chain has two points in a row, in either order.
pub spec fn runs_along(chain: [u32], a: u32, b: u32) -> Bool {
  any next in 1..chain.size {
    (chain[next - 1] == a and chain[next] == b) or (chain[next - 1] == b and chain[next] == a)
  }
}

// Whether two pulls are at the same point, and nothing there parts their triangles. Either they're
// along the same edge and it isn't sewn, or the point is on no seam.
pub spec fn are_one_cloth(a: Int, b: Int, indices: [u32], seams: [Seam]) -> Bool {
  require indices.size % 3 == 0, 0 <= a < 2 * indices.size, 0 <= b < 2 * indices.size

  (point, far) = (indices[end_of(a)], indices[toward_of(a)])
  indices[end_of(b)] == point
    and (not is_on_seam(point, seams)
      or (indices[toward_of(b)] == far and not is_sewn(point, far, seams)))
}

// Whether there's a label for each corner, which is the same wherever two pulls are one cloth.
pub spec fn keeps_panels(labels: [Size], indices: [u32], seams: [Seam]) -> Bool {
  indices.size % 3 == 0 and labels.size == indices.size and every a in 0..2 * indices.size {
    every b in 0..2 * indices.size {
      if are_one_cloth(a, b, indices, seams) { labels[end_of(a)] == labels[end_of(b)] }
    }
  }
}

// Whether two corners are in one panel. They are if there's no way to label them differently
// without parting two that are one cloth.
pub spec fn share_panel(a: Int, b: Int, indices: [u32], seams: [Seam]) -> Bool {
  require 0 <= a < indices.size, 0 <= b < indices.size

  every labels: List<Size> {
    if keeps_panels(labels, indices, seams) { labels[a] == labels[b] }
  }
}

// Whether the corners at each point have the same number exactly if they're in one panel.
pub spec fn are_panels(numbers: [Size], indices: [u32], seams: [Seam]) -> Bool {
  opaque

  claim if result { numbers.size == indices.size }

  keeps_panels(numbers, indices, seams) and every a, point in indices {
    every b, other in indices {
      if point == other and numbers[a] == numbers[b] { share_panel(a, b, indices, seams) }
    }
  }
}

// Whether a point has triangles of more than one panel.
pub spec fn is_stitched(point: Int, indices: [u32], panels: [Size]) -> Bool {
  panels.size == indices.size and any a, first in indices {
    any b, second in indices {
      first == point and second == point and panels[a] != panels[b]
    }
  }
}
