// Says what a Tailoring means. Only claims use this, and src/strengths.stet is held to it.
import ./material { Material }
import ./tailoring { Tailoring }

// Returns the strain that a strength from the artist can bear.
pub spec fn limit_of(strength: F32) -> F32 {
  if strength == F32.max_value() { F32.infinity() } else { strength }
}

// Returns a point's painted strength, or else the material's.
pub spec fn own_strength(point: Int, material: Material, tailoring: Tailoring) -> F32 {
  strengths = tailoring.strengths else return material.strength
  limit_of(strengths.get(point) else material.strength)
}
