// Lets flat cloth fold when it's pushed together.
//
// Every force on such cloth is within its plane, so it would stay balanced there and be crushed.
// The least unevenness is enough to tip it over, and the solver does the rest.
import ./geometry { next_corner }
import ./mesh { Mesh }
import ./particle { Particle }

// A side is squashed if it's shorter than this share of its length at rest. A banner's own weight
// takes it down to 0.98, and cloth that only hangs should stay flat.
const squashed_share = 0.97

// As a share of a side's length. It's far too little to see.
const largest_nudge = 1e-4

// Moves the free point at the start of each squashed side a little out of its triangle's plane.
pub fn nudge(edit particles: [Particle], mesh: Mesh, rest_lengths: [F64]) {
  var is_nudged = List.filled(particles.size, false)
  for side, point in mesh.indices {
    span = particles[mesh.indices[next_corner(side)]].position - particles[point].position
    if span.length() >= squashed_share * rest_lengths[side] { continue }

    // A second nudge could undo the first, if its triangle is wound the other way.
    if is_nudged[point] or not particles[point].is_free() { continue }
    is_nudged[point] = true

    // The sine differs between neighbors, and unlike a random number it's the same in every run.
    distance = largest_nudge * rest_lengths[side] * F64(point).sin()
    particles[point].position += mesh.normal(side / 3) * distance
  }
}
