// What a cloth is made of.
import ./geometry { is_positive }

// How a cloth behaves. Every number has to be finite.
pub data Material {
  // Kilograms per square meter, above 0.
  density: F32 = 0.2,
  // How hard the cloth resists being stretched, in newtons per meter, above 0.
  stretch_stiffness: F32 = 2000.0,
  // How many times in each step the cloth is moved and corrected, at least 1. With too few, a
  // fine mesh is stretchier than its stiffness says.
  substeps: u32 = 16,
}

// The field of a Material that's out of range.
pub type BadMaterial = density | stretch_stiffness | substeps

pub fn Material.check(self) fails BadMaterial {
  if not is_positive(@density) { fail :density }
  if not is_positive(@stretch_stiffness) { fail :stretch_stiffness }
  if @substeps == 0 { fail :substeps }
}
