import /cloth { Cloth }
import /src/material { Material }
import /src/scene { Pin }
import /src/tailoring { Seam, Tailoring }
import ./engine { Engine }
import ./helpers {
  Sheet, at, grid, never_tears, opened, painted, pulling_right, strip, strip_pins, torn, weightless,
}

// Makes the strip with a good seam, and then this one.
fn with_second_seam(points: [u32], strength: F32 = 0.1) -> Cloth {
  sheet = strip()
  seams = [Seam { points: [1, 4], strength: 0.1 }, Seam { points, strength }]
  Cloth.new_tailored(sheet.positions, sheet.indices, Material {}, Tailoring { seams })
}

test "a bad seam is refused, with its fault and its place in the list" {
  expect with_second_seam([]) fails :tailoring(:short_seam(1))
  expect with_second_seam([1]) fails :tailoring(:short_seam(1))
  expect with_second_seam([1, 6]) fails :tailoring(:missing_point(1))
  expect with_second_seam([0, 4]) fails :tailoring(:missing_edge(1))
  expect with_second_seam([1, 1]) fails :tailoring(:missing_edge(1))
  expect with_second_seam([0, 1, 2, 3]) fails :tailoring(:missing_edge(1))

  strength = each(F32(-1.0), F32.nan(), F32.infinity())
  expect with_second_seam([1, 4], strength) fails :tailoring(:bad_seam_strength(1))
}

test "a seam may run either way, loop, double back or overlap another" {
  _ = with_second_seam([2, 1, 0])
  _ = with_second_seam([1, 3, 4, 1])
  _ = with_second_seam([4, 1, 4], each(F32(0.0), F32.max_value()))
}

test "a stitched point parts along its seam, and not across the side that's pulled" {
  // Both triangles of the right square leave, though just the edge from 4 to 5 is overstretched.
  seams = [Seam { points: [1, 4], strength: 0.25 }]
  var engine = Engine(strip(), tailoring: Tailoring { seams })
  pins = strip_pins([Pin { point: 5, position: at(2.3, -1.0, 0.0) }])
  expect engine.splits_in(2, weightless(pins)) == [(2, opened(6, 4))]
  expect engine.indices == [0, 3, 1, 1, 3, 4, 1, 6, 2, 2, 6, 5]
}

test "a point opens if any of its due edges needn't wait, and it's the worst one's panel that goes" {
  // Point 6 opens first, and is beside point 1. So the edge from 0 to 1 would wait by itself, but
  // the one from 0 to 5 is due too.
  positions = grid(4, 2, 1.0).positions
  sheet = Sheet { positions, indices: [0, 4, 1, 0, 5, 4, 1, 6, 2, 2, 6, 7] }
  seams = [Seam { points: [0, 4], strength: 10.0 }, Seam { points: [2, 6], strength: 10.0 }]
  strengths = List.filled_by(8, point => if point is 0 | 6 { F32(0.25) } else { never_tears })
  var engine = Engine(sheet, tailoring: Tailoring { strengths, seams })
  pulling = [
    Pin { point: 1, position: at(1.5, 0.0, 0.0) },
    Pin { point: 5, position: at(1.3, -1.3, 0.0) },
    Pin { point: 7, position: at(4.0, -1.0, 0.0) },
  ]
  scene = weightless(sheet.pins([0, 2, 4, 6]) + pulling)
  expect engine.splits_in(2, scene) == [(2, opened(8, 6)), (2, opened(9, 0))]
  expect engine.indices[..6] == [9, 4, 1, 0, 5, 4]
}

const down_the_middle: [u32; 2] = [1, 4]

test "a weak seam parts the strip in two, even through points that never tear" {
  strengths = painted([0, 1, 2, 3, 4, 5], each(F32(0.25), never_tears))
  seams = [Seam { points: down_the_middle, strength: 0.1 }]
  var engine = Engine(strip(), tailoring: Tailoring { strengths, seams })
  scene = weightless(strip_pins(pulling_right()))
  expect engine.splits_in(2, scene) == [(2, opened(6, 1))]

  third = engine.step(scene)
  expect third.splits == [opened(7, 4)]
  expect third.pieces is [piece] and piece.is_pinned and piece.triangles.size == 2
  expect engine.indices == [0, 3, 1, 1, 3, 4, 6, 7, 2, 2, 7, 5]
  expect engine.splits_in(7, scene).is_empty()
}

test "openings come before a tear that's more stretched, and leave ordinary cloth" {
  seams = [Seam { points: down_the_middle, strength: 0.1 }]
  var engine = Engine(strip(), tailoring: Tailoring { seams })
  pins = strip_pins(pulling_right() + [Pin { point: 0, position: at(0.0, 0.5, 0.0) }])
  expect engine.splits_in(10, weightless(pins))
    == [(2, opened(6, 1)), (3, opened(7, 4)), (4, torn(8, 3))]
  expect engine.indices[..3] == [0, 8, 1]
}

test "a seam along the border does nothing" {
  seams = [Seam { points: [0, 1, 2], strength: 0.1 }]
  var engine = Engine(strip(), tailoring: Tailoring { seams })
  expect engine.splits_in(10, weightless(strip_pins(pulling_right()))).is_empty()
}

test "a seam along the border does weaken a point that another seam has stitched" {
  middle = Seam { points: down_the_middle, strength: 0.5 }
  border = Seam { points: [0, 1, 2], strength: 0.1 }
  scene = weightless(strip_pins([Pin { point: 2, position: at(2.2, 0.0, 0.0) }]))
  var both = Engine(strip(), tailoring: Tailoring { seams: [middle, border] })
  expect both.splits_in(10, scene) == [(2, opened(6, 1))]
  expect both.indices[6..9] == [6, 4, 2]

  var one = Engine(strip(), tailoring: Tailoring { seams: [each(middle, border)] })
  expect one.splits_in(10, scene).is_empty()
}

test "once a seam has opened, just the ticks over the point's own strength count" {
  // Point 1 opens to the right in tick 3. Its edge to point 0 is over the seam's strength from the
  // start, and over the point's own from the tick that's chosen.
  (harder_from, tears_in) = each((1, 4), (2, 4), (3, 5), (4, 6))
  seams = [Seam { points: down_the_middle, strength: 0.1 }]
  strengths = painted([0, 2, 3, 4, 5], never_tears)
  sheet = Sheet { ..strip(), indices: [0, 3, 1, 1, 3, 4, 1, 4, 2] }
  var engine = Engine(sheet, Material { ticks_to_tear: 3 }, Tailoring { strengths, seams })
  for now in 1..=tears_in {
    left = Pin { point: 0, position: at(if now < harder_from { -0.2 } else { -0.3 }, 0.0, 0.0) }
    right = Pin { point: 2, position: at(2.4, -0.8, 0.0) }
    sources =
      engine.step(weightless(strip_pins([left, right]))).splits.filter(split => split.source == 1)
    expect sources.size == Int(now == 3 or now == tears_in)
  }
}

test "where seams cross, one panel leaves at a time, at the weaker strength" {
  sheet = grid(3, 3, 1.0)
  seams = [Seam { points: [1, 4, 7], strength: 0.1 }, Seam { points: [3, 4, 5], strength: 5.0 }]
  var engine = Engine(sheet, tailoring: Tailoring { seams })
  corners = [
    Pin { point: 2, position: at(2.03, 0.2, 0.0) },
    Pin { point: 6, position: at(-0.05, -2.2, 0.0) },
  ]
  scene = weightless(sheet.pins([0, 1, 3, 4, 5, 7, 8]) + corners)
  expect engine.splits_in(3, scene) == [(2, opened(9, 4)), (3, opened(10, 4))]
}
