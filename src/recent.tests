type Length = Int where 0 <= it <= 5
type Kept = Size where it <= 6

test "a side has exceeded just what all of its last lengths have" (lengths: [Length], kept: Kept) {
  var recent = Recent.new()
  for tick, length in lengths {
    recent.add(tick, F64(length), kept)
    expect recent.lows.size <= kept
    for bound in -1..=5 {
      expect recent.has_exceeded(F64(bound))
        == lengths[..=tick].last_items(kept).all(was => was > bound)
    }
  }
}

test "a side that's still, or keeps coming back, is remembered in little room" {
  period = each(1, 7)
  var recent = Recent.new()
  for tick in 0..1000 {
    recent.add(tick, F64(tick % period), u32.max_value())
    expect recent.lows.size <= period
  }
}
