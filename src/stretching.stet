// Pulls each side of each triangle back toward its length at rest.
import ./geometry { next_corner }
import ./particle { Particle }

// Corrects every side once. `firmness` is a side's stiffness times the square of the substep.
pub fn correct(edit particles: [Particle], indices: [u32], rest_lengths: [F64], firmness: F64) {
  for side, rest_length in rest_lengths {
    (from, to) = (indices[side], indices[next_corner(side)])
    (a, b) = (particles[from], particles[to])
    span = b.position - a.position
    (squared, rest_squared) = (span.length_squared(), rest_length * rest_length)

    // Near the rest length, (squared - rest_squared) / (squared + rest_squared) is the share of the
    // span that's too long. It needs no square root, and is finite even if the two points meet.
    resistance = 1.0 + firmness * (a.inverse_mass + b.inverse_mass)
    pull = span * (firmness * (squared - rest_squared) / ((squared + rest_squared) * resistance))
    particles[from].position += pull * a.inverse_mass
    particles[to].position -= pull * b.inverse_mass
  }
}
