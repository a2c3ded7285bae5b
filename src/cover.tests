import random
import ./mesh { Cut }
import /tests/helpers { grid }

fn Cover.triangles(self) -> List<Size> {
  @batches().flat_map(batch => Set.of(batch.triangles).keys())
}

fn expect_every_edge_pulled(cover: Cover, twins: Twins, mesh: Mesh) {
  var sides = Map<(u32, u32), F64>(), weights = Map<(u32, u32), F64>()
  for side in 0..mesh.indices.size { sides.get_or_insert(mesh.edge(side), 0.0) += 1.0 }
  for triangle in cover.triangles() {
    expect cover.has(triangle)
    for side in 3 * triangle..3 * triangle + 3 {
      weights.get_or_insert(mesh.edge(side), 0.0) += cover.weight(side, twins)
    }
  }

  expect weights == sides
}

test "each edge is pulled for all its sides, however the mesh is ordered and torn" (
  seed: u32,
  is_double_sided: Bool,
) {
  var rng = random.new(seed)
  sheet = grid(6, 5)
  faces = if is_double_sided { sheet.indices + sheet.indices.reversed() } else { sheet.indices }
  var triangles = List.filled_by(faces.size / 3, index => copy faces[3 * index..3 * index + 3])
  rng.shuffle(edit triangles)

  var torn = Mesh.new(sheet.positions, triangles.flat_map(points => points))
  rest_lengths = torn.lengths()
  var twins = Twins.new(torn), cover = Cover.new(torn, twins, rest_lengths)
  for _ in 0..20 {
    expect_every_edge_pulled(cover, twins, torn)
    corner = rng.below(torn.indices.size)
    _ = torn.tear([Cut { point: torn.indices[corner], corners: [corner], pull: 2 * corner }])
    twins.follow_tears(torn)
    cover.follow_tears(torn, twins, rest_lengths)
  }
}

test "a banner's cover has little more than half of its triangles" {
  sheet = grid(37, 25)
  banner = Mesh.new(sheet.positions, sheet.indices)
  cover = Cover.new(banner, Twins.new(banner), banner.lengths())
  expect cover.triangles().size * 100 < banner.triangle_count() * 55
}
