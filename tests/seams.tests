import /cloth { Cloth }
import /src/material { Material }
import /src/tailoring { Seam, Tailoring }
import ./helpers { strip }

// Makes the strip with a good seam, and then this one.
fn with_second_seam(points: [u32], strength: F32 = 0.1) -> Cloth {
  sheet = strip()
  seams = [Seam { points: [1, 4], strength: 0.1 }, Seam { points, strength }]
  Cloth.new_tailored(sheet.positions, sheet.indices, Material {}, Tailoring { seams })
}

test "a bad seam is refused, with its fault and its place in the list" {
  expect with_second_seam([]) fails :tailoring(:short_seam(1))
  expect with_second_seam([1]) fails :tailoring(:short_seam(1))
  expect with_second_seam([1, 6]) fails :tailoring(:missing_point(1))
  expect with_second_seam([0, 4]) fails :tailoring(:missing_edge(1))
  expect with_second_seam([1, 1]) fails :tailoring(:missing_edge(1))
  expect with_second_seam([0, 1, 2, 3]) fails :tailoring(:missing_edge(1))

  strength = each(F32(-1.0), F32.nan(), F32.infinity())
  expect with_second_seam([1, 4], strength) fails :tailoring(:bad_seam_strength(1))
}

test "a seam may run either way, loop, double back or overlap another" {
  _ = with_second_seam([2, 1, 0])
  _ = with_second_seam([1, 3, 4, 1])
  _ = with_second_seam([4, 1, 4], each(F32(0.0), F32.max_value()))
}
