// What the engine says when it changes a cloth's strengths during play.
import ./geometry { is_from, is_zero_or_more }

// A new strength for a point, which may be one that tearing added. It's a strain, like the
// material's, and has to be finite and 0 or more. A strength of FLT_MAX is never exceeded.
pub data PointStrength { point: u32, strength: F32 }

// Why a repaint was refused, with the place in the list of its first bad entry. The cloth is then
// as it was.
pub type BadRepaint =
  // This entry names a point that isn't there.
  | missing_point(Size)
  // This entry's point is there, but its strength is negative or not finite.
  | bad_strength(Size)

// Whether no entry has a fault that BadRepaint lists.
pub spec fn is_good_repaint(entries: [PointStrength], point_count: Int) -> Bool {
  every entry in entries { entry.point < point_count and is_from(entry.strength, 0.0) }
}

// Whether a refusal names the first bad entry, and its fault.
pub spec fn is_first_fault(fault: BadRepaint, entries: [PointStrength], point_count: Int) -> Bool {
  index = match fault {
    :missing_point(at) | :bad_strength(at) => at
  }

  entry = entries.get(index) else return false
  is_good_repaint(entries[..index], point_count) and match fault {
    :missing_point(_) => entry.point >= point_count
    :bad_strength(_) => entry.point < point_count and not is_from(entry.strength, 0.0)
  }
}

pub fn check(entries: [PointStrength], point_count: Size) fails BadRepaint {
  claim succeeds == is_good_repaint(entries, point_count)
  claim if fails BadRepaint(fault) { is_first_fault(fault, entries, point_count) }

  for index, entry in entries {
    if entry.point >= point_count { fail :missing_point(index) }
    if not is_zero_or_more(entry.strength) { fail :bad_strength(index) }
  }
}
