// What a cloth is made of.
import ./geometry { is_positive }

// How a cloth behaves. Every number has to be finite.
pub data Material {
  // Kilograms per square meter, above 0.
  density: F32 = 0.2,
  // How many times in each step the cloth is moved and corrected, at least 1.
  substeps: u32 = 16,
}

// The field of a Material that's out of range.
pub type BadMaterial = density | substeps

pub fn Material.check(self) fails BadMaterial {
  if not is_positive(@density) { fail :density }
  if @substeps == 0 { fail :substeps }
}
