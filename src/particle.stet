// A point of the cloth, as the solver sees it.
import ./geometry { Vector }

// What a point carries from one step to the next.
pub data Motion {
  position: Vector,
  velocity: Vector,
  // For how many more seconds its piece is settling around a sphere that appeared in it.
  settling_for: F64 = 0.0,
}

// A point during a step.
pub data Particle {
  position: Vector,
  // It's 0 for a point that the solver mustn't move, such as a pinned one.
  inverse_mass: F64,
}

pub fn Particle.is_free(self) -> Bool { @inverse_mass > 0.0 }
