import /src/material { Material }
import /src/scene { Pin }
import /src/tailoring { Seam, Tailoring }
import ./engine { Engine }
import ./helpers {
  Sheet, all_to, at, grid, never_tears, opened, painted, pulling_right, strip, strip_pins, torn,
  weightless,
}

// Returns the strip after three ticks at rest. So the ticks that follow are 4 to 12, though
// `splits_in` counts them from 1.
fn rested(tailoring: Tailoring = Tailoring {}) -> Engine {
  var engine = Engine(strip(), tailoring: tailoring)
  expect engine.splits_in(3, weightless(strip_pins([]))).is_empty()
  engine
}

fn point_2_at(x: F64) -> List<Pin> { strip_pins([Pin { point: 2, position: at(x, 0.0, 0.0) }]) }

test "a point that's repainted weak splits, if that's its last entry" {
  var engine = rested()
  engine.repaint(all_to([1], 0.5).first_items(each(0, 1)) + all_to([1], 0.1))
  expect engine.splits_in(9, weightless(point_2_at(2.15))) == [(2, torn(6, 1))]
  expect engine.indices[6..9] == [6, 4, 2]
}

test "an entry that's overruled does nothing, and nor does an empty list" {
  var engine = rested()
  engine.repaint((all_to([1], 0.1) + all_to([1], 0.5)).first_items(each(0, 2)))
  expect engine.splits_in(9, weightless(point_2_at(2.15))).is_empty()
}

test "points that are repainted never just let their edges stretch" {
  var engine = rested(Tailoring { strengths: painted([1], 0.1) })
  engine.repaint(all_to([1, 2, 4, 5], never_tears))
  expect engine.splits_in(9, weightless(point_2_at(3.0))).is_empty()
}

test "repainted never means never, even at a strain beyond the largest float" {
  sheet = grid(3, 2)
  var engine = Engine(sheet)
  engine.repaint(all_to([0, 1, 2, 3, 4, 5], never_tears))
  pins = sheet.pins([0, 1, 3, 4, 5]) + [Pin { point: 2, position: at(3e38, 0.0, 0.0) }]
  expect engine.splits_in(3, weightless(pins)).is_empty()
}

test "a seam keeps its strength when its points are repainted stronger" {
  var engine = rested(Tailoring { seams: [Seam { points: [1, 4], strength: 0.1 }] })
  engine.repaint(all_to([0, 1, 2, 3, 4, 5], never_tears))
  expect engine.splits_in(9, weightless(strip_pins(pulling_right())))
    == [(2, opened(6, 1)), (3, opened(7, 4))]
}

test "a stitched point that's repainted weaker than its seam opens" {
  var engine = rested(Tailoring { seams: [Seam { points: [1, 4], strength: 0.5 }] })
  engine.repaint(all_to([1], 0.1))
  expect engine.splits_in(9, weightless(strip_pins(pulling_right()))) == [(2, opened(6, 1))]
}

// Opens the strip's seam in ticks 1 to 3, and holds all eight points at rest in ticks 4 to 6.
// Returns it with the pins that then pull point 5.
fn parted(take engine: Engine) -> (Engine, List<Pin>) {
  expect engine.splits_in(3, weightless(strip_pins(pulling_right())))
    == [(2, opened(6, 1)), (3, opened(7, 4))]
  added = [
    Pin { point: 6, position: at(1.0, 0.0, 0.0) },
    Pin { point: 7, position: at(1.0, -1.0, 0.0) },
  ]
  expect engine.splits_in(3, weightless(strip_pins([]) + added)).is_empty()
  (engine, strip_pins([Pin { point: 5, position: at(2.15, -1.0, 0.0) }]) + added)
}

fn sewn() -> Engine {
  Engine(strip(), tailoring: Tailoring { seams: [Seam { points: [1, 4], strength: 0.1 }] })
}

test "a point that tearing added may be repainted" {
  var (engine, pins) = parted(sewn())
  engine.repaint(all_to([7], 0.1))
  expect engine.splits_in(6, weightless(pins)) == [(2, torn(8, 7))]
  expect engine.indices[9..] == [2, 8, 5]
}

test "repainting a source leaves alone the point that has split from it" {
  var (engine, pins) = parted(sewn())
  engine.repaint(all_to([4], 0.1))
  expect engine.splits_in(6, weightless(pins)).is_empty()
}

test "a new point gets the strength that its source was repainted to" {
  var whole = sewn()
  whole.repaint(all_to([4], 0.1))
  var (engine, pins) = parted(whole)
  engine.repaint(all_to([4], never_tears))
  expect engine.splits_in(6, weightless(pins)) == [(2, torn(8, 7))]
}

test "a list is refused for its first bad entry, and changes nothing" {
  var engine = rested()
  (good, worse) = (all_to([1], 0.1), all_to([7], -1.0).first_items(each(0, 1)))
  for strength in [F32(0.1), -1.0] {
    expect engine.repaint(good + all_to([6], strength) + worse) fails :missing_point(1)
  }

  for strength in [F32(-1.0), F32.nan(), F32.infinity()] {
    expect engine.repaint(good + all_to([3], strength) + worse) fails :bad_strength(1)
    expect engine.repaint(all_to([1], strength) + good) fails :bad_strength(0)
  }

  expect engine.splits_in(9, weightless(point_2_at(2.15))).is_empty()
}

test "taut cloth that's weakened tears in the next step, and not before" {
  var engine = Engine(strip())
  taut = weightless(point_2_at(2.15))
  expect engine.splits_in(3, taut).is_empty()
  engine.repaint(all_to([1], 0.1))
  expect engine.splits_in(3, taut) == [(1, torn(6, 1))]
}

test "once a point is strengthened, just the ticks over its new strength count" {
  // The first two ticks are over the old strength. The edge is over the new one from the tick
  // that's chosen.
  (harder_from, tears_in) = each((1, 3), (2, 4), (3, 5))
  strengths = painted([2], never_tears)
  var engine = Engine(strip(), Material { ticks_to_tear: 3 }, Tailoring { strengths })
  for now in 1..=tears_in {
    if now == 3 { engine.repaint(all_to([1], 0.32)) }
    tick = engine.step(weightless(point_2_at(if now < harder_from { 2.3 } else { 2.34 })))
    expect if now == tears_in { tick.splits == [torn(6, 1)] } else { tick.splits.is_empty() }
  }
}

test "a point that's repainted before every step still tears on time" {
  var engine = Engine(strip(), Material { ticks_to_tear: 3 })
  for now, strength in [F32(0.12), 0.11, 0.1] {
    engine.repaint(all_to([1], strength))
    expect engine.step(weightless(point_2_at(2.15))).splits.size == Int(now == 2)
  }
}

test "a repaint that's undone before the next step leaves no trace" {
  var engine = Engine(strip(), tailoring: Tailoring { strengths: painted([1], 0.1) })
  taut = weightless(point_2_at(2.15))
  expect engine.splits_in(1, taut).is_empty()
  engine.repaint(all_to([1], each(F32(0.0), never_tears)))
  engine.repaint(all_to([1], 0.1))
  expect engine.splits_in(3, taut) == [(1, torn(6, 1))]
}

test "a point that no triangle uses may be repainted" {
  var engine = Engine(Sheet { ..strip(), indices: [0, 3, 1, 1, 3, 4] })
  engine.repaint(all_to([2], 0.0))
  expect engine.splits_in(3, weightless(point_2_at(3.0))).is_empty()
}
