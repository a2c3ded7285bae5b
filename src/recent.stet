// Remembers how short a side has been in its last few ticks. That's enough to say whether it has
// been over a strength in all of them, even a strength that its point didn't have at the time.

// A side's length at the end of a tick.
data Low { tick: Size, length: F64 }

pub type Recent {
  // Just those recent lengths that are less than all the later ones, so the first is the least. A
  // list of them all would grow without end in cloth that takes billions of ticks to tear.
  lows: Deque<Low> = Deque(),
  // The length in every tick so far, counting from 0.
  pub readonly lengths: ProofOnly<List<F64>> = proof_only([]),
}

pub fn Recent.new() -> Recent { Recent {} }

// Whether `lows` is up to date for the last `kept` of this many ticks.
pub spec fn Recent.fits(self, tick_count: Int, kept: Int) -> Bool {
  (lows, start) = (@lows.items(), max(tick_count - kept, 0))
  @lengths.size == tick_count
    and are_lows(lows, @lengths, start)
    and tick_after(lows, start) == tick_count
}

// Whether each low is the least of the lengths after the one before it, or else from `start` on.
spec fn are_lows(lows: [Low], lengths: [F64], start: Int) -> Bool {
  require start >= 0

  every place, low in lows {
    from = if place == 0 { start } else { lows[place - 1].tick + 1 }
    start <= from <= low.tick < lengths.size
      and low.length == lengths[low.tick]
      and every tick in from..lengths.size { low.length <= lengths[tick] }
  }
}

spec fn tick_after(lows: [Low], start: Int) -> Int {
  if lows.last() is some(last) { last.tick + 1 } else { start }
}

// Adds the length in a tick, and forgets those from before the last `kept` ticks.
pub fn Recent.add(edit self, tick: Size, length: F64, kept: Size) {
  proved require @fits(tick, kept) and length >= 0.0
  claim @fits(tick + 1, kept) and identical(@lengths, old @lengths + [length])

  spec before = @lengths
  spec start = max(tick + 1 - kept, 0)
  @lengths = proof_only(@lengths + [length])
  if kept == 0 { return }
  if @lows.first() is some(first) and first.tick + kept <= tick { @lows.pop_front() }
  while @lows.last() is some(last) and last.length >= length {
    invariant identical(@lengths, before + [length]) and are_lows(@lows.items(), before, start)

    // The new length stands in for each low that it removes, and for all that those stood for.
    invariant every later in tick_after(@lows.items(), start)..tick { length <= before[later] }

    @lows.pop_back()
  }

  @lows.push_back(Low { tick, length })
}

// Whether the side was longer than this in each of the ticks that are kept.
pub fn Recent.has_exceeded(self, length: F64) -> Bool {
  least = @lows.first() else return true
  least.length > length
}
