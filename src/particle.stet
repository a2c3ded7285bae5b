// A point of the cloth, as the solver sees it.
import ./geometry { Vector }

// What a point carries from one step to the next.
pub data Motion { position: Vector, velocity: Vector }

// A point during a step.
pub data Particle {
  position: Vector,
  // It's 0 for a point that the solver mustn't move, such as a pinned one.
  inverse_mass: F64,
}

pub fn Particle.is_free(self) -> Bool { @inverse_mass > 0.0 }
