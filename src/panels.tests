import /tests/helpers { Sheet, grid }
import ./mesh { Cut }

// Returns how many triangles each panel at a point has, from the fewest.
fn panel_sizes(sheet: Sheet, chains: [List<u32>], point: u32) -> List<Int> {
  seams = chains.map(chain => Seam { points: chain, strength: 0.1 })
  panels = Panels.new(Mesh.new(sheet.positions, sheet.indices), seams)
  var sizes = Map<Size, Int>()
  for corner, other in sheet.indices {
    if other == point { sizes.increment(panels.numbers[corner]) }
  }

  expect panels.stitched[point] == (sizes.size > 1)
  sizes.values().sorted()
}

test "seams that pass through, meet or cross at a point divide its triangles" {
  sheet = grid(3, 3)
  expect panel_sizes(sheet, [[1, 4, 7]], 4) == [3, 3]
  expect panel_sizes(sheet, [[1, 4], [7, 4], [4, 1]], 4) == [3, 3]
  expect panel_sizes(sheet, [[1, 4, 7], [4, 5]], 4) == [1, 2, 3]
  expect panel_sizes(sheet, [[1, 4, 7], [3, 4, 5]], 4) == [1, 1, 2, 2]
  expect panel_sizes(sheet, [[1, 4]], 1) == [1, 2]
}

test "there's one panel at a seam's end inside the cloth, along the border, and off the seams" {
  sheet = grid(3, 3)
  expect panel_sizes(sheet, [[1, 4]], 4) == [6]
  expect panel_sizes(sheet, [[0, 1, 2]], 1) == [3]
  expect panel_sizes(sheet, [[1, 3, 4, 1]], 5) == [3]
}

test "flaps that meet at a point are panels only if it's on a seam" {
  sheet = Sheet { positions: grid(3, 3).positions, indices: [0, 3, 4, 0, 4, 1, 4, 7, 8, 4, 8, 5] }
  expect panel_sizes(sheet, [], 4) == [4]
  expect panel_sizes(sheet, [[3, 4]], 4) == [2, 2]
}

test "a point is stitched until it's down to one panel" {
  sheet = Sheet { positions: grid(3, 2).positions, indices: [0, 3, 4, 0, 4, 5, 0, 5, 2] }
  var fan = Mesh.new(sheet.positions, sheet.indices)
  var panels = Panels.new(fan, [Seam { points: [4, 0, 5], strength: 0.1 }])
  for (corner, stays_stitched) in [(3, true), (6, false)] {
    _ = fan.tear([Cut { point: 0, corners: [corner], pull: 2 * corner }])
    panels.follow_tears(fan)
    expect panels.stitched[0] == stays_stitched and not panels.stitched[fan.indices[corner]]
  }
}
