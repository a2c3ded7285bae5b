import ./mesh { Cut }
import /tests/helpers { grid, jostled }

// Corrects one hinge, the plain way.
fn correct_plainly(edit particles: [Particle], hinge: Hinge, firmness: F64) {
  bend = fold(map_array(hinge.points, point => particles[point].position), hinge.weights)
  (now, rest) = (bend.length_squared(), hinge.rest_fold_squared)
  var resistance = 1.0 / firmness
  for k, point in hinge.points {
    resistance += particles[point].inverse_mass * hinge.weights[k].powi(2)
  }

  for k, point in hinge.points {
    share = particles[point].inverse_mass * hinge.weights[k] / resistance
    particles[point].position -= bend * ((now - rest) / (now + rest) * share)
  }
}

test "batches give the same answer as one hinge at a time" (seed: u32, rest_seed: u32) {
  sheet = grid(5, 4)
  rest = Mesh.new(
    jostled(sheet, rest_seed).map(particle => geometry.narrow(particle.position)),
    sheet.indices,
  )
  hinges = find_hinges(rest)
  all = find_batches(rest)
  var fast = jostled(sheet, seed), plain = jostled(sheet, seed)
  correct(edit fast, all, 0.01)

  // The grid has 29 inner edges.
  order = all.flat_map(batch => Set.of(batch.sides).keys())
  expect order.size == 29 and Set.of(order) == Set.of(hinges.map(hinge => hinge.sides))
  for sides in order {
    for hinge in hinges {
      if hinge.sides == sides { correct_plainly(edit plain, hinge, 0.01) }
    }
  }

  for point, particle in fast {
    expect (particle.position - plain[point].position).length() < 1e-12
  }
}

test "a hinge that's torn open at either end moves nothing" {
  sheet = grid(2, 2)
  var square = Mesh.new(sheet.positions, sheet.indices), all = find_batches(square)
  corner = each(1, 2, 3, 4)
  _ = square.tear([Cut { point: sheet.indices[corner], corners: [corner], pull: 2 * corner }])
  for edit batch in all { batch.follow_tears(square) }

  before = jostled(grid(5, 1), 1).map(particle => Particle { ..particle, inverse_mass: 1.0 })
  var after = copy before
  correct(edit after, all, 0.01)
  expect after == before
}
