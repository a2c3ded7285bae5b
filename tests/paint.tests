import /cloth { Cloth }
import /src/material { Material }
import /src/scene { Pin }
import /src/tailoring { Tailoring }
import ./engine { Engine }
import ./helpers { Sheet, at, grid, never_tears, painted, strip, strip_pins, torn, weightless }

test "a point that's painted weak splits where plain cloth holds" {
  pins = strip_pins([Pin { point: 2, position: at(2.15, 0.0, 0.0) }])
  var plain = Engine(strip())
  expect plain.splits_in(10, weightless(pins)).is_empty()

  (weak, third) = each((u32(1), [u32(6), 4, 2]), (2, [1, 4, 6]))
  var engine = Engine(strip(), tailoring: Tailoring { strengths: painted([weak], 0.1) })
  expect engine.splits_in(10, weightless(pins)) == [(2, torn(6, weak))]
  expect engine.indices[6..9] == third
}

test "points that are painted never just let their edges stretch" {
  strengths = painted([1, 2, 4, 5], never_tears)
  var engine = Engine(strip(), tailoring: Tailoring { strengths })
  pins = strip_pins([Pin { point: 2, position: at(3.0, 0.0, 0.0) }])
  expect engine.splits_in(10, weightless(pins)).is_empty()
}

test "never means never, even at a strain beyond the largest float" {
  sheet = grid(3, 2)
  var engine = Engine(sheet, tailoring: Tailoring { strengths: [never_tears; 6] })
  pins = sheet.pins([0, 1, 3, 4, 5]) + [Pin { point: 2, position: at(3e38, 0.0, 0.0) }]
  expect engine.splits_in(3, weightless(pins)).is_empty()
}

test "an edge that's due only at a point of one triangle just stretches" {
  var engine = Engine(strip(), tailoring: Tailoring { strengths: painted([5], 0.1) })
  pins = strip_pins([Pin { point: 5, position: at(2.15, -1.0, 0.0) }])
  expect engine.splits_in(10, weightless(pins)).is_empty()
}

test "a new point has its source's strength" {
  // Three triangles meet at point 0, and the first is pulled from the other two.
  positions = grid(3, 2, 1.0).positions
  sheet = Sheet { positions, indices: [0, 3, 4, 0, 4, 5, 0, 5, 2] }
  var engine = Engine(sheet, tailoring: Tailoring { strengths: painted([0], 0.1) })
  pins = sheet.pins([0, 3, 4, 5]) + [Pin { point: 2, position: at(2.4, 0.0, 0.0) }]
  expect engine.splits_in(2, weightless(pins)) == [(2, torn(6, 0))]

  held = weightless(pins + [Pin { point: 6, position: positions[0] }])
  expect engine.splits_in(2, held) == [(1, torn(7, 6))]
}

test "strengths are refused unless there's a good one for each point" {
  Sheet { positions, indices } = strip()
  too_few = Tailoring { strengths: List.filled(each(0, 5, 7), F32(0.25)) }
  expect Cloth.new_tailored(positions, indices, Material {}, too_few) fails :tailoring(
    :wrong_strength_count
  )

  bad = Tailoring { strengths: painted([3], each(F32(-1.0), F32.nan(), F32.infinity())) }
  expect Cloth.new_tailored(positions, indices, Material {}, bad) fails :tailoring(:bad_strength(3))
}
