// How much strain each point can bear.
import ./material { Material, is_good_material }
import ./mesh { Mesh, Split }
import ./repainting { PointStrength }
import ./tailoring { Seam, Tailoring, is_good_tailoring }
import ./tailoring_rules { is_seam_strength, own_strength, repainted_strength }

pub type Strengths {
  // For each point, its own strength.
  pub readonly own: List<F32>,
  // For each point, the least strength of the seams through it. It's infinite if there are none.
  pub readonly seams: List<F32>,
}
  claim @seams.size == @own.size

pub fn Strengths.new(mesh: Mesh, material: Material, tailoring: Tailoring) -> Strengths {
  proved require is_good_material(material)
    and is_good_tailoring(tailoring, mesh.positions.size, mesh.indices)
  claim result.own.size == mesh.positions.size
  claim every point, own in result.own {
    identical(own, own_strength(point, material, tailoring))
      and is_seam_strength(result.seams[point], point, tailoring.seams)
  }

  own = if tailoring.strengths is some(painted) {
    painted.map(bearable)
  } else {
    List.filled(mesh.positions.size, material.strength)
  }

  Strengths { own, seams: weakest_seams(mesh.positions.size, tailoring.seams) }
}

// Returns the strength that a point has now.
pub fn Strengths.at(self, point: Size, is_stitched: Bool) -> F32 {
  if is_stitched { min(@own[point], @seams[point]) } else { @own[point] }
}

pub fn Strengths.repaint(edit self, entries: [PointStrength]) {
  proved require every entry in entries { entry.point < @own.size }
  claim identical(@seams, old @seams)
  claim every point, own in @own {
    identical(own, repainted_strength(point, (old @own)[point], entries))
  }

  for entry in entries { @own[entry.point] = bearable(entry.strength) }
}

// Gives each new point the strengths of its source.
pub fn Strengths.follow_tears(edit self, splits: [Split]) {
  proved require every split in splits { split.source < @own.size }
  claim @are_inherited(old self, splits)

  for split in splits {
    @own.push(@own[split.source])
    @seams.push(@seams[split.source])
  }
}

// Whether the old points have the strengths that they had, and each new one has its source's.
pub spec fn Strengths.are_inherited(self, before: Strengths, splits: [Split]) -> Bool {
  first = before.own.size
  @own.size == first + splits.size
    and identical(@own[..first], before.own)
    and identical(@seams[..first], before.seams)
    and every index, split in splits {
      split.source < first
        and identical(@own[first + index], before.own[split.source])
        and identical(@seams[first + index], before.seams[split.source])
    }
}

// Whether a side of this length exceeds a strength.
pub spec fn is_over(length: F64, rest_length: F64, strength: F32) -> Bool {
  length > rest_length * (1.0 + F64(strength))
}

// Returns the greatest length that's within a strength.
pub fn longest(rest_length: F64, strength: F32) -> F64 { rest_length * (1.0 + F64(strength)) }

// Returns for each point the least strength of the seams through it.
fn weakest_seams(point_count: Size, seams: [Seam]) -> List<F32> {
  proved require every seam in seams { seam.strength >= 0.0 }
  claim result.size == point_count
  claim every point, strength in result { is_seam_strength(strength, point, seams) }

  var least = List.filled(point_count, F32.infinity())
  for seam in seams {
    strength = bearable(seam.strength)
    spec before = least
    for place, point in seam.points {
      invariant every other, now in least {
        is_weaker = seam.points[..place].has(other) and strength < before[other]
        identical(now, if is_weaker { strength } else { before[other] })
      }

      if strength < least[point] { least[point] = strength }
    }
  }

  least
}

// The largest finite strength means "never", but a short edge can be stretched even further.
fn bearable(strength: F32) -> F32 {
  if strength == F32.max_value() { F32.infinity() } else { strength }
}
