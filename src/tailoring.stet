// What the artist says about where a cloth may rip.
import ./geometry { is_from, is_zero_or_more }
import ./mesh { Mesh }

// Decides where a cloth rips, and doesn't change how it moves until then. Each strength is a
// strain, like the material's, and has to be finite and 0 or more. One of FLT_MAX is never
// exceeded.
pub data Tailoring {
  // A strength for each point, in place of the material's.
  strengths: [F32]? = none,
}

// Why a Tailoring was refused.
pub type BadTailoring =
  // There are strengths, but not one for each point.
  | wrong_strength_count
  // This point's strength is negative or not finite.
  | bad_strength(Size)

// Whether a Tailoring has none of the faults that BadTailoring lists.
pub spec fn is_good_tailoring(tailoring: Tailoring, point_count: Int) -> Bool {
  strengths = tailoring.strengths else return true
  strengths.size == point_count and every strength in strengths { is_from(strength, 0.0) }
}

pub fn Tailoring.check(self, mesh: Mesh) fails BadTailoring {
  claim succeeds == is_good_tailoring(self, mesh.positions.size)

  if @strengths is some(strengths) {
    if strengths.size != mesh.positions.size { fail :wrong_strength_count }
    if strengths.find_where(strength => not is_zero_or_more(strength)) is some(point) {
      fail :bad_strength(point)
    }
  }
}
