import ./geometry { next_corner }
import /tests/helpers { grid, jostled }

// Corrects one side, the plain way.
fn correct_plainly(edit particles: [Particle], mesh: Mesh, side: Size, firmness: F64, ease: F64) {
  (from, to) = (mesh.indices[side], mesh.indices[next_corner(side)])
  (a, b) = (particles[from], particles[to])
  span = b.position - a.position
  (now, rest) = (span.length_squared(), mesh.length(side) * mesh.length(side))
  resistance = 1.0 / firmness + ease * (a.inverse_mass + b.inverse_mass)
  pull = span * ((now - rest) / (now + rest) / resistance)
  particles[from].position += pull * a.inverse_mass
  particles[to].position -= pull * b.inverse_mass
}

test "batches give the same answer as one side at a time" (seed: u32) {
  sheet = grid(5, 4)
  rest = Mesh.new(sheet.positions, sheet.indices)
  all = all_batches(rest, rest.lengths()).map(batch => batch.weighted(side => F64(1 + side % 2)))
  ease = each(1.0, 1.5)
  var fast = jostled(sheet, seed), plain = jostled(sheet, seed)
  correct(edit fast, all, 0.7, ease)

  order = all.flat_map(batch => Set.of(batch.triangles).keys())
  expect order.sorted() == List.filled_by(rest.triangle_count(), triangle => triangle)
  for triangle in order {
    for side in 3 * triangle..3 * triangle + 3 {
      correct_plainly(edit plain, rest, side, 0.7 * F64(1 + side % 2), ease)
    }
  }

  for point, particle in fast {
    expect (particle.position - plain[point].position).length() < 1e-12
  }
}

test "one repeated pass is an ordinary one, with each side eased for its strain" (seed: u32) {
  sheet = grid(5, 4)
  rest = Mesh.new(sheet.positions, sheet.indices)
  all = all_batches(rest, rest.lengths())
  var repeated = jostled(sheet, seed), plain = jostled(sheet, seed)
  correct_repeatedly(edit repeated, all, 0.7, 1)

  for triangle in all.flat_map(batch => Set.of(batch.triangles).keys()) {
    for side in 3 * triangle..3 * triangle + 3 {
      (from, to) = (rest.indices[side], rest.indices[next_corner(side)])
      ratio = ((plain[to].position - plain[from].position).length() / rest.length(side)).powi(2)
      strain = (ratio - 1.0) / (ratio + 1.0)
      correct_plainly(edit plain, rest, side, 0.7, 1.0 + 4.0 / (1.0 + (6.0 * strain).powi(4)))
    }
  }

  for point, particle in repeated {
    expect (particle.position - plain[point].position).length() < 1e-12
  }
}
