// A point of the cloth, as the solver sees it during a step.
import ./geometry { Vector }

pub data Particle {
  position: Vector,
  // It's 0 for a point that the solver mustn't move, such as a pinned one.
  inverse_mass: F64,
}

pub fn Particle.is_free(self) -> Bool { @inverse_mass > 0.0 }
