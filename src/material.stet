// What a cloth is made of.
import ./geometry { is_from, is_positive, is_zero_or_more }

// How a cloth behaves. Every number has to be finite.
pub data Material {
  // Kilograms per square meter, above 0.
  density: F32 = 0.2,
  // How hard the cloth resists being stretched, in newtons per meter, above 0.
  stretch_stiffness: F32 = 30_000.0,
  // How hard it resists being folded, in newton meters, 0 or more. Try 1e-4 for silk and 0.05 for
  // leather.
  bend_stiffness: F32 = 2e-3,
  // How much it catches the air, 0 or more. A flat sheet has about 1.2, and at 0 there's no air.
  drag: F32 = 1.2,
  // How well it grips the spheres, 0 or more.
  friction: F32 = 0.4,
  // The strain that it can bear, 0 or more. At 0.25, a side that's more than a quarter longer than
  // at rest is overstretched. For cloth that never tears, use FLT_MAX.
  strength: F32 = 0.25,
  // How many steps in a row have to end with a side overstretched before it tears, at least 1.
  ticks_to_tear: u32 = 2,
  // How many times in each step the cloth is moved and corrected, at least 1. With too few, a
  // fine mesh is stretchier than its stiffness says.
  substeps: u32 = 42,
  // How many extra times in each substep the cloth around the pins is corrected, unless a piece's
  // pins are being pulled apart. It bears the whole load, so at 0 it's the first to stretch and
  // tear. With more passes or more pins, a narrower band gets them, and a piece of a few triangles
  // gets none.
  pin_passes: u32 = 3,
}

// The field of a Material that's out of range.
pub type BadMaterial =
  | density
  | stretch_stiffness
  | bend_stiffness
  | drag
  | friction
  | strength
  | ticks_to_tear
  | substeps

// Whether every field is in the range that its comment gives.
pub spec fn is_good_material(material: Material) -> Bool {
  is_from(material.density, 0.0)
    and material.density != 0.0
    and is_from(material.stretch_stiffness, 0.0)
    and material.stretch_stiffness != 0.0
    and is_from(material.bend_stiffness, 0.0)
    and is_from(material.drag, 0.0)
    and is_from(material.friction, 0.0)
    and is_from(material.strength, 0.0)
    and material.ticks_to_tear >= 1
    and material.substeps >= 1
}

pub fn Material.check(self) fails BadMaterial {
  claim succeeds == is_good_material(self)

  if not is_positive(@density) { fail :density }
  if not is_positive(@stretch_stiffness) { fail :stretch_stiffness }
  if not is_zero_or_more(@bend_stiffness) { fail :bend_stiffness }
  if not is_zero_or_more(@drag) { fail :drag }
  if not is_zero_or_more(@friction) { fail :friction }
  if not is_zero_or_more(@strength) { fail :strength }
  if @ticks_to_tear == 0 { fail :ticks_to_tear }
  if @substeps == 0 { fail :substeps }
}
