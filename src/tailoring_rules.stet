// Says what a Tailoring means. Only claims use this, and src/strengths.stet and src/panels.stet are
// held to it.
import ./material { Material }
import ./tailoring { Seam, Tailoring }
import ./tear_rules { has_point }

// Returns the strain that a strength from the artist can bear.
pub spec fn limit_of(strength: F32) -> F32 {
  if strength == F32.max_value() { F32.infinity() } else { strength }
}

// Returns a point's painted strength, or else the material's.
pub spec fn own_strength(point: Int, material: Material, tailoring: Tailoring) -> F32 {
  strengths = tailoring.strengths else return material.strength
  limit_of(strengths.get(point) else material.strength)
}

// Whether a strength is the least of a point's own and those of the seams through it.
pub spec fn is_stitched_strength(strength: F32, own: F32, point: u32, seams: [Seam]) -> Bool {
  strength <= own
    and (every seam in seams {
      not seam.points.has(point) or strength <= limit_of(seam.strength)
    })
    and (strength == own or any seam in seams {
      seam.points.has(point) and strength == limit_of(seam.strength)
    })
}

pub spec fn is_on_seam(point: u32, seams: [Seam]) -> Bool {
  any seam in seams { seam.points.has(point) }
}

// Whether a seam runs along the edge between two points, in either direction.
pub spec fn is_sewn(a: u32, b: u32, seams: [Seam]) -> Bool {
  any seam in seams {
    any next in 1..seam.points.size {
      (from, to) = (seam.points[next - 1], seam.points[next])
      (from == a and to == b) or (from == b and to == a)
    }
  }
}

// Whether two corners have the same point, and no seam comes between them. Either their triangles
// share an edge there that isn't sewn, or the point is on no seam.
pub spec fn are_one_cloth(a: Int, b: Int, indices: [u32], seams: [Seam]) -> Bool {
  require 0 <= a < indices.size, 0 <= b < indices.size

  point = indices[a]
  indices[b] == point
    and (not is_on_seam(point, seams) or any other in indices {
      other != point
        and has_point(indices, a, other)
        and has_point(indices, b, other)
        and not is_sewn(point, other, seams)
    })
}

// Whether there's a label for each corner, which is the same for any two that are one cloth.
pub spec fn keeps_panels(labels: [Size], indices: [u32], seams: [Seam]) -> Bool {
  labels.size == indices.size and every a in 0..indices.size {
    every b in 0..indices.size {
      if are_one_cloth(a, b, indices, seams) { labels[a] == labels[b] }
    }
  }
}

// Whether two corners are in one panel. They are if there's no way to label them differently
// without parting two that are one cloth.
pub spec fn share_panel(a: Int, b: Int, indices: [u32], seams: [Seam]) -> Bool {
  require 0 <= a < indices.size, 0 <= b < indices.size

  every labels: List<Size> {
    if keeps_panels(labels, indices, seams) { labels[a] == labels[b] }
  }
}

// Whether the corners at each point have the same number exactly if they're in one panel.
pub spec fn are_panels(numbers: [Size], indices: [u32], seams: [Seam]) -> Bool {
  opaque

  claim if result { numbers.size == indices.size }

  keeps_panels(numbers, indices, seams) and every a, point in indices {
    every b, other in indices {
      if point == other and numbers[a] == numbers[b] { share_panel(a, b, indices, seams) }
    }
  }
}

// Whether a point has triangles of more than one panel.
pub spec fn is_stitched(point: Int, indices: [u32], panels: [Size]) -> Bool {
  panels.size == indices.size and any a, first in indices {
    any b, second in indices {
      first == point and second == point and panels[a] != panels[b]
    }
  }
}
