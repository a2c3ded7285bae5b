import /cloth { Cloth }
import /src/material { Material }
import /src/scene { Pin }
import /src/tailoring { Seam, Tailoring }
import ./engine { Engine }
import ./helpers { Sheet, at, grid, never_tears, opened, strip, strip_pins, weightless }

// Makes the strip with a good seam, and then this one.
fn with_second_seam(points: [u32], strength: F32 = 0.1) -> Cloth {
  sheet = strip()
  seams = [Seam { points: [1, 4], strength: 0.1 }, Seam { points, strength }]
  Cloth.new_tailored(sheet.positions, sheet.indices, Material {}, Tailoring { seams })
}

test "a bad seam is refused, with its fault and its place in the list" {
  expect with_second_seam([]) fails :tailoring(:short_seam(1))
  expect with_second_seam([1]) fails :tailoring(:short_seam(1))
  expect with_second_seam([1, 6]) fails :tailoring(:missing_point(1))
  expect with_second_seam([0, 4]) fails :tailoring(:missing_edge(1))
  expect with_second_seam([1, 1]) fails :tailoring(:missing_edge(1))
  expect with_second_seam([0, 1, 2, 3]) fails :tailoring(:missing_edge(1))

  strength = each(F32(-1.0), F32.nan(), F32.infinity())
  expect with_second_seam([1, 4], strength) fails :tailoring(:bad_seam_strength(1))
}

test "a seam may run either way, loop, double back or overlap another" {
  _ = with_second_seam([2, 1, 0])
  _ = with_second_seam([1, 3, 4, 1])
  _ = with_second_seam([4, 1, 4], each(F32(0.0), F32.max_value()))
}

test "a stitched point parts along its seam, and not across the side that's pulled" {
  // Both triangles of the right square leave, though just the edge from 4 to 5 is overstretched.
  seams = [Seam { points: [1, 4], strength: 0.25 }]
  var engine = Engine(strip(), tailoring: Tailoring { seams })
  pins = strip_pins([Pin { point: 5, position: at(2.3, -1.0, 0.0) }])
  expect engine.splits_in(2, weightless(pins)) == [(2, opened(6, 4))]
  expect engine.indices == [0, 3, 1, 1, 3, 4, 1, 6, 2, 2, 6, 5]
}

test "a point opens if any of its due edges needn't wait, and it's the worst one's panel that goes" {
  // Point 6 opens first, and is beside point 1. So the edge from 0 to 1 would wait by itself, but
  // the one from 0 to 5 is due too.
  positions = grid(4, 2, 1.0).positions
  sheet = Sheet { positions, indices: [0, 4, 1, 0, 5, 4, 1, 6, 2, 2, 6, 7] }
  seams = [Seam { points: [0, 4], strength: 10.0 }, Seam { points: [2, 6], strength: 10.0 }]
  strengths = List.filled_by(8, point => if point is 0 | 6 { F32(0.25) } else { never_tears })
  var engine = Engine(sheet, tailoring: Tailoring { strengths, seams })
  pulling = [
    Pin { point: 1, position: at(1.5, 0.0, 0.0) },
    Pin { point: 5, position: at(1.3, -1.3, 0.0) },
    Pin { point: 7, position: at(4.0, -1.0, 0.0) },
  ]
  scene = weightless(sheet.pins([0, 2, 4, 6]) + pulling)
  expect engine.splits_in(2, scene) == [(2, opened(8, 6)), (2, opened(9, 0))]
  expect engine.indices[..6] == [9, 4, 1, 0, 5, 4]
}
